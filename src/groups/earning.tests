import ../fixtures { spelled }

fn is_earned(conditions: Str, history: Str, taken: Size = 0) -> Bool {
  examples = spelled(history)
  remaining = List.filled_by(examples.size - taken, at => taken + at)
  has_sound_groups(Rule.parse("if {conditions} then +"), examples, remaining, 2)
}

test "a name in `is one of` needs two examples with the rule's label" {
  expect is_earned("x is one of (a, b)", "ap+ ap+ bp+ bp+ bp- bp- bp-")
  expect not is_earned("x is one of (a, b)", "ap+ ap+ ap+ bp+ bp- bp-")
}

test "a name in `is not one of` needs two with any other labels" {
  expect is_earned("x is not one of (a, b)", "ap- ap- bp- bp?")
  expect not is_earned("x is not one of (a, b)", "ap- ap- bp- bp+ bp+")
}

test "they have to reach the rule, and pass its other conditions" {
  expect not is_earned("x is one of (a, b)", "ap+ ap+ bp+ bp+", taken: 1)
  expect not is_earned("x is one of (a, b) and y is p", "ap+ ap+ bp+ bq+")
  expect not is_earned("x is one of (a, b) and y is one of (p, q)", "ap+ ap+ bp+ bq+ cq+")
}

test "a single name needn't earn its place" { expect is_earned("x is a and y is not q", "ap+ aq-") }
