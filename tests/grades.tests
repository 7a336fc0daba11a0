// Histories where a label gets likelier as a number grows or shrinks.
import rulelist { Example, Options, learn }
import ./inputs { holding }
import ./reports { mistakes, wordings }

// Each x from 0 to 49 has 20 examples, and `denials` says how many of them are denied.
fn graded(denials: fn(Int) -> Int) -> List<Example> {
  List.filled_by(1000, at => Example {
    record: holding("x", F64(at / 20)),
    label: if at % 20 < denials(at / 20) { "deny" } else { "approve" },
  })
}

test "a rule that denies doesn't take in a band that's mostly approved" {
  band_start = each(27, 35)
  examples = graded(x => if x >= 45 { 20 } else if x >= band_start { 6 } else { 0 })
  expect wordings(learn(examples, Options { max_rules: each(1, 10) }))
    == ["if x >= 45 then deny", "otherwise approve"]
}

type Width = Int where 3 <= it <= 20
type Minority = Int where 0 <= it < 10

test "where one threshold is the best that any list can do, the list does as well" (
  sure: Width,
  doubtful: Width,
  denials: Minority,
  is_rising: Bool,
  seed: Int,
) {
  examples = graded(x => {
    from_end = if is_rising { 49 - x } else { x }
    if from_end < sure { 20 } else if from_end < sure + doubtful { denials } else { 0 }
  })

  expect mistakes(learn(examples, Options { max_rules: each(1, 10), seed })) == doubtful * denials
}

test "no rule is kept for records that would get its label anyway" {
  examples = graded(x => if x >= 48 { 20 } else if x >= 30 { 6 } else { 0 })
  expect wordings(learn(examples, Options { max_conditions: 1 }))
    == ["if x >= 48 then deny", "otherwise approve"]
}
