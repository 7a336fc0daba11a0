import random
import ../deciding { label_for }
import ../records { Record }
import /tests/reports { row_wordings }

// Each entry is an amount, a vendor, a label, and how many examples have the three.
fn rounded_to_tens(wordings: [Str], history: [(Int, Str, Str, Int)]) -> List<Text> {
  examples = history.flat_map(((amount, vendor, label, count)) => List.filled(count, Example {
    record: Map.of_pairs([("amount", :number(F64(amount))), ("vendor", :category(vendor))]),
    label,
  }))

  rules = wordings.map(wording => Rule.parse(wording))
  options = Options { steps: Map.of_pairs([("amount", 10.0)]), min_coverage: 1 }
  row_wordings(draft_rounded(rules, examples, options))
}

test "of several thresholds, the first whose other multiple will do takes it, and no other does" {
  history = [(17, "p", "-", 1), (18, "p", "+", 2), (22, "p", "+", 2), (23, "p", "-", 1)]
  expect rounded_to_tens(["if amount > 17 and amount < 23 then +"], history)
    == ["if amount > 10 and amount < 20 then +"]
  expect rounded_to_tens(["if amount < 23 and amount > 17 then +"], history)
    == ["if amount < 30 and amount > 20 then +"]
  expect rounded_to_tens(["if amount > 17 and amount < 23 then +"], history + [(11, "p", "-", 2)])
    == ["if amount > 20 and amount < 30 then +"]
}

// The vendors p, q and r are the usual ones. No multiple of ten divides 26 from 28.
fn with_usual(rest: [(Int, Str, Str, Int)]) -> List<(Int, Str, Str, Int)> {
  [
    (26, "p", "-", 9),
    (28, "p", "+", 2),
    (50, "p", "+", 2),
    (50, "q", "+", 2),
    (50, "r", "+", 2),
  ].list() + rest
}

test "a name leaves its group if rounding takes away the examples that earned its place" {
  wording = "if amount > 27 and vendor is not one of (a, b) then +"
  expect rounded_to_tens([wording], with_usual([(50, "a", "-", 2), (28, "b", "-", 2)]))
    == ["if amount > 30 and vendor is not a then +"]
  expect rounded_to_tens([wording], with_usual([(28, "a", "-", 2), (28, "b", "-", 2)]))
    == ["if amount > 30 then +"]
}

test "a rule is left out if no name is left in its `is one of`" {
  wording = "if amount > 27 and vendor is one of (a, b) then +"
  history = [(26, "a", "-", 9), (28, "a", "+", 2), (28, "b", "+", 2), (50, "a", "+", 1)]
  expect rounded_to_tens([wording], history).is_empty()
}

test "a name also leaves if a rule above is rounded over its examples" {
  wordings = ["if amount < 26 then -", "if vendor is one of (a, b) then +"]
  history = [(25, "p", "-", 9), (28, "a", "+", 2), (50, "b", "+", 2), (50, "p", "-", 2)]
  expect rounded_to_tens(wordings, history) == ["if amount < 30 then -", "if vendor is b then +"]
}

test "a farther multiple that decides the same examples wins if it keeps an excluded name" {
  wording = "if amount > 27 and vendor is not one of (a, b) then +"
  usual = ["p", "q", "r"].map(vendor => (50, vendor, "+", 2))
  history = usual + [(10, "p", "-", 9), (50, "a", "-", 2), (28, "b", "-", 1), (50, "b", "-", 1)]
  expect rounded_to_tens([wording], history)
    == ["if amount > 20 and vendor is not one of (a, b) then +"]
}

// Records come in pairs, so a name has two backers or none. No multiple of ten divides 26 from 28.
test "whichever names leave its groups, a rule still decides its examples past the multiple" (
  seed: Int,
) {
  var rng = random.new(seed)
  forms = ["is one of (a, b, c)", "is not one of (d, e)", "is not one of (c, d, e)"]
  rule = Rule.parse("if n > 27 and x {forms[each(0..3)]} and y {forms[each(0..3)]} then +")
  examples = List
    .filled_by(12, at => {
      (x, y) = (rng.below(5), rng.below(5))
      record: Record = Map.of_pairs([
        ("n", :number(if at < 2 { 26.0 + F64(at * 2) } else { 50.0 })),
        ("x", :category(if at < 2 { "a" } else { "abcde"[x..x + 1] })),
        ("y", :category(if at < 2 { "a" } else { "abcde"[y..y + 1] })),
      ])

      Example { record, label: if rule.matches(record) { "+" } else { "-" } }
    })
    .repeat(2)

  options = Options { steps: Map.of_pairs([("n", 10.0)]), min_coverage: 1 }
  rows = draft_rounded([rule], examples, options)
  for example in examples.filter(example => example.record["n"] == :number(50.0)) {
    expect label_for(example.record, rows, "-") == example.label
  }
}
