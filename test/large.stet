// Learns from far more records than the other tests do, starting from their CSV.
import random
import rulelist
import /tests/reports { wordings }

const record_count = 50_000
const fields_of_each_kind = 10

// One decision in ten is drawn at random, and the rest follow `policy`.
fn history(numeric: [Text], categorical: [Text]) -> Text {
  var rng = random.new(1), text = "{numeric.join(",")},{categorical.join(",")},decision\n"
  for _ in 0..record_count {
    numbers = numeric.map(_ => rng.below(1000))
    codes = categorical.map(_ => rng.below(5))
    label = if rng.chance(0.1) { ["a", "b", "c"][rng.below(3)] } else { policy(numbers, codes) }
    text.add("{(numbers + codes).map(n => "{n}").join(",")},{label}\n")
  }

  text
}

fn policy(numbers: [Int], codes: [Int]) -> Str {
  if numbers[0] < 500 and numbers[1] >= 600 { "a" } else if codes[2] == 3 { "b" } else { "c" }
}

fn main() -> u8 {
  numeric = List.filled_by(fields_of_each_kind, n => "n{n}")
  text = history(numeric, List.filled_by(fields_of_each_kind, n => "c{n}"))
  list = rulelist.learn(rulelist.read_csv(text, "decision", numeric.map(name => name[..])))
  Console.print("{list}")

  is_right = list.rows.sum(row => row.covered) == record_count
    and wordings(list) == ["if n0 < 500 and n1 >= 600 then a", "if c2 is 3 then b", "otherwise c"]
  if is_right { 0 } else { 1 }
}
