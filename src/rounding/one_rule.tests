import random
import ../fixtures { conditions_of, positions }
import ../rules { Rule }

const tens: Map<Text, Step> = Map.of_pairs([("x", 10.0), ("y", 10.0)])

fn examples_at(points: [(Int, Int)]) -> List<Example> {
  points.map(((x, y)) => Example {
    record: Map.of_pairs([("x", :number(F64(x))), ("y", :number(F64(y)))]),
    label: "yes",
  })
}

// Rounds the conditions to tens, on examples with these values of x and y.
fn rounded(text: Str, points: [(Int, Int)]) -> Text? {
  examples = examples_at(points)
  found = try round_thresholds(conditions_of(text), tens, examples, positions(examples))
  Rule.new(found, "yes").wording.trim_prefix("if ").trim_suffix(" then yes")
}

fn rounded_on(text: Str, xs: [Int]) -> Text? { rounded(text, xs.map(x => (x, 0))) }

test "a multiple that covers the same cases wins over a nearer one" {
  expect rounded_on("x > 23", [22, 35]) == "x > 30"
  expect rounded_on("x <= 27", [15, 28]) == "x <= 20"
}

test "of several that do, the nearest wins, or the larger on a tie" {
  expect rounded_on("x > 43", [1, 99]) == "x > 40"
  expect rounded_on("x < 45", [1, 99]) == "x < 50"
  expect rounded_on("x >= 50", [1, 99]) == "x >= 50"
  expect rounded_on("x >= 43", [99]) == "x >= 40"
}

test "the equals sign comes or goes as it's needed" {
  expect rounded_on("x >= 26", [20, 26]) == "x > 20"
  expect rounded_on("x > 24", [24, 30]) == "x >= 30"
  expect rounded_on("x <= 24", [24, 30]) == "x < 30"
  expect rounded_on("x < 26", [20, 26]) == "x <= 20"
}

test "otherwise the nearest multiple keeps the comparison" {
  symbol = each("<", "<=", ">=", ">")
  expect rounded_on("x {symbol} 24", [20, 23, 25, 30]) == "x {symbol} 20"
  expect rounded_on("x {symbol} -25", [-30, -26, -24, -20]) == "x {symbol} -20"
}

test "a case that another condition excludes isn't in the way" {
  expect rounded("x >= 26 and y > 0", [(20, 1), (23, 0), (26, 1)]) == "x > 20 and y > 0"
}

test "two thresholds don't both let through a case that both excluded" {
  points: List<(Int, Int)> = [(35, 26), (35, 20), (10, 26), (22, 23)]
  expect rounded("x > 24 and y >= 26", points) == "x > 30 and y > 20"
  expect rounded("y >= 26 and x > 24", points) == "y > 20 and x > 30"
}

test "a threshold that changes the cases doesn't make another do so" {
  points: List<(Int, Int)> = [(25, 26), (23, 26), (25, 20), (23, 23)]
  expect rounded("x > 24 and y >= 26", points) == "x > 20 and y > 20"
}

test "a rule that covers nothing isn't rounded into one that does" {
  expect rounded_on("x > 24", [22, 23]) is none
}

fn every_test_on(side: thresholds.Side) -> List<Test> {
  all = Comparison.all.flat_map(
    comparison => List.filled_by(7, n => Test.compare(comparison, F64(n * 10 - 10)))
  )
  all.filter(tried => side_of(tried) == side)
}

test "if any multiples cover the same cases, the chosen ones do" (seed: Int) {
  var rng = random.new(seed)
  examples = examples_at(List.filled_by(6, _ => (rng.below(41), rng.below(41))))
  reaching = positions(examples)
  parts = ["x", rng.choice(["x", "y"]) else "y"].map(
    field => "{field} {["<", "<=", ">=", ">"][rng.below(4)]} {rng.below(41)}"
  )
  learned = conditions_of(parts.join(" and "))
  covered = passing_all(learned, examples, reaching)
  found = round_thresholds(learned, tens, examples, reaching)
  expect (found is none) == covered.is_empty()
  if found is not some(_) { return }

  [firsts, seconds] = learned.map(condition => {
    tests = every_test_on(side_of(condition.test) else panic("it's a comparison"))
    tests.map(tried => Condition { ..condition, test: tried })
  }) else panic("there are two conditions")

  choices = firsts.flat_map(first => seconds.map(second => [first, second].list()))
  exact = choices.filter(choice => passing_all(choice, examples, reaching) == covered)
  expect found is some(chosen) and choices.has(chosen) and (exact.is_empty() or exact.has(chosen))
}
