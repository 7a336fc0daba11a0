// Learns from twenty histories of 20,000 records, in which one record in 200 is blocked and denied.
// Other fields make denial likelier, but never likely.
import random
import rulelist { Example }
import /tests/reports { mistakes }

fn history(seed: Int) -> List<Example> {
  var rng = random.new(seed)
  List.filled_by(20_000, _ => {
    (a, b, c, is_blocked) = (rng.below(100), rng.below(100), rng.below(100), rng.chance(0.005))
    Example {
      record: Map.of_pairs([
        ("a", :number(F64(a))),
        ("b", :number(F64(b))),
        ("c", :number(F64(c))),
        ("blocked", :category(if is_blocked { "yes" } else { "no" })),
      ]),
      label: if is_blocked or rng.chance(0.45 * F64(a + b + c) / 300.0) { "deny" } else { "pay" },
    }
  })
}

fn main() -> u8 {
  var failures = 0
  for seed in 0..20 {
    examples = history(seed)
    blocked = examples.filter(example => example.record["blocked"] == :category("yes"))
    paid = mistakes(rulelist.learn(examples).recount(blocked))
    Console.print("History {seed} pays {paid} of {blocked.size} blocked records.")
    if paid > 0 { failures += 1 }
  }

  if failures == 0 { 0 } else { 1 }
}
