import random
import ../fixtures { positions }

// Each group is a category of the field x, a label, and how many examples have the two.
fn examples_of(groups: [(Str, Str, Size)]) -> List<Example> {
  groups.flat_map(((x, label, count)) => {
    List.filled(count, Example { record: Map.of_pairs([("x", :category(x))]), label })
  })
}

// The mistakes that `if x is a then p` saves, or none if it isn't worth having.
fn saved_on(groups: [(Str, Str, Size)], min_coverage: Size = 0) -> Int? {
  examples = examples_of(groups)
  rule = Rule.parse("if x is a then p")
  assess(rule, examples, [Column.new("x", examples)], positions(examples), min_coverage)?.saved
}

test "a rule is dropped if another label is commoner among its examples, but not for a tie" {
  expect saved_on([("a", "p", 30), ("a", "q", 31), ("b", "r", 100)]) is none
  expect saved_on([("a", "p", 30), ("a", "q", 30), ("b", "r", 100)]) == 30
}

test "a rule for a rarer label has to save a mistake" {
  expect saved_on([("a", "p", 30), ("a", "q", 30), ("b", "q", 100)]) is none
  expect saved_on([("a", "p", 31), ("a", "q", 30), ("b", "q", 100)]) == 1
}

test "a rule for the commonest label needn't save any" {
  expect saved_on([("a", "p", 100), ("b", "p", 30), ("b", "q", 30)]) == 0
}

test "a rule is dropped if it covers too few examples" {
  expect saved_on([("a", "p", 30), ("b", "q", 100)], min_coverage: 30) == 30
  expect saved_on([("a", "p", 30), ("b", "q", 100)], min_coverage: 31) is none
}

test "even with no minimum, a rule is dropped if it covers no example, or all of them" {
  x = each("a", "b")
  expect saved_on([(x, "p", 100), (x, "q", 30)]) is none
}

// It takes three bits to state: one each for the label, the category and `is` or `is not`.
test "a rule has to explain more bits than it takes to state" {
  expect saved_on([("a", "p", 1), ("b", "q", 2)]) is none  // It explains 2.75 bits.
  expect saved_on([("a", "p", 1), ("b", "q", 3)]) == 1     // It explains 3.25.
}

// How many of 10 positives, and of 200 negatives, are held out.
fn held_out_at(percent: HeldOutPercent) -> Tally {
  examples = examples_of([("a", "q", 150), ("a", "p", 10), ("a", "r", 50)])
  var rng = random.new(0), held_out = Tally {}
  for case in split(examples, positions(examples), "p", percent, edit rng) {
    if case.is_held_out { held_out.add(case) }
  }

  held_out
}

test "the chosen share of the positives and of the negatives is held out, to the nearest one" {
  expect held_out_at(1) == Tally { positives: 0, negatives: 2 }
  expect held_out_at(33) == Tally { positives: 3, negatives: 66 }
  expect held_out_at(37) == Tally { positives: 4, negatives: 74 }
  expect held_out_at(99) == Tally { positives: 10, negatives: 198 }
}

// A try shows in the random numbers that its split uses up.
test "each label gets three tries, each with a fresh split" {
  examples = examples_of([("a", "p", 30), ("b", "q", 20)])
  var rng = random.new(0), expected = random.new(0)
  _ = next_rule(
    examples,
    [Column.new("x", examples)],
    positions(examples),
    Options {},
    each(Strategy.all),
    edit rng,
  )
  for label in ["p", "p", "p", "q", "q", "q"] {
    _ = split(examples, positions(examples), label, 33, edit expected)
  }

  expect rng.float() == expected.float()
}
