// Learns from 50,000 claims with steps, in at most twice the time that it takes without them.
import rulelist { Options }
import /tests/insurance { draw_claims }

fn main() -> u8 {
  examples = draw_claims(50_000, branches: 1000, noise: 0.03, seed: 1)
  start = Clock.monotonic()
  _ = rulelist.learn(examples)
  middle = Clock.monotonic()
  list =
    rulelist.learn(examples, Options { steps: Map.of_pairs([("amount", 150.0), ("tenure", 10.0)]) })

  (plain_time, stepped_time) = (middle - start, Clock.monotonic() - middle)
  Console.print("{list}\nThat took {stepped_time}, and {plain_time} without steps.")

  states = List.filled_by(12, state => "s{state.zero_pad(2)}").join(", ")
  is_right = list.rows.map(row => row.rule.wording) == [
    "if amount > 1050 and state is one of ({states}) then review",
    "if kind is one of (k0, k1, k2) and tenure < 50 then deny",
    "otherwise pay",
  ]
  if is_right and stepped_time <= plain_time * 2 { 0 } else { 1 }
}
