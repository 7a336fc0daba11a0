// Learns groups from 50,000 claims at 1,000 branches, in at most twice the time that it takes
// without groups.
import rulelist { Options }
import /tests/insurance { draw_claims }

fn main() -> u8 {
  examples = draw_claims(50_000, branches: 1000, noise: 0.03, seed: 1)
  start = Clock.monotonic()
  _ = rulelist.learn(examples, Options { max_group_size: 1 })
  middle = Clock.monotonic()
  list = rulelist.learn(examples)
  (plain_time, grouped_time) = (middle - start, Clock.monotonic() - middle)
  Console.print("{list}\nThat took {grouped_time}, and {plain_time} without groups.")

  states = List.filled_by(12, state => "s{state.zero_pad(2)}").join(", ")
  is_right = list.rows.map(row => row.rule.wording) == [
    "if amount > 1000 and state is one of ({states}) then review",
    "if kind is one of (k0, k1, k2) and tenure < 48 then deny",
    "otherwise pay",
  ]
  if is_right and grouped_time <= plain_time * 2 { 0 } else { 1 }
}
