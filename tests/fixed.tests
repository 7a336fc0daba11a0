// The fixed rules, and the fallback that closes the list.
import rulelist { Example, learn }
import ./inputs { fixing, holding }

// The examples' x counts up from 0.
fn table_for(labels: [Str], wordings: [Str]) -> Text {
  examples =
    List.filled_by(labels.size, x => Example { record: holding("x", F64(x)), label: labels[x] })

  "{learn(examples, fixing(wordings))}"
}

test "fixed rules stay, even if they're wrong, repeated or unused" {
  fixed = ["if x>99.0   then c", "if x < 2 then b", "if x < 2 then b"]
  expect table_for(["a", "a", "d"], fixed) == """
    origin    covered  mistakes  rule
    fixed           0         0  if x>99.0   then c
    fixed           2         2  if x < 2 then b
    fixed           0         0  if x < 2 then b
    fallback        1         0  otherwise d
    """
}

test "if nothing is left, the fallback is the commonest label of all" {
  expect table_for(["a", "b", "b"], ["otherwise c"]).ends_with("0  otherwise b")
}

test "a tie for the fallback goes to the label that sorts first" {
  expect table_for(["b", "a", "c"], []).ends_with("2  otherwise a")
}
