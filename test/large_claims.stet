// Learns from 50,000 claims at 1,000 branches. Groups may at most double the time, and so may
// steps.
import rulelist { Example, Options }
import /tests/insurance { draw_claims }
import /tests/reports { wordings }

data Run { wordings: List<Text>, time: Duration }

fn timed(title: Str, examples: [Example], options: Options) -> Run {
  start = Clock.monotonic()
  list = rulelist.learn(examples, options)
  time = Clock.monotonic() - start
  Console.print("{title}, it took {time}.\n{list}")
  Run { wordings: wordings(list), time }
}

fn policy(amount: Int, tenure: Int) -> List<Text> {
  states = List.filled_by(12, state => "s{state.zero_pad(2)}").join(", ")
  [
    "if amount > {amount} and state is one of ({states}) then review",
    "if kind is one of (k0, k1, k2) and tenure < {tenure} then deny",
    "otherwise pay",
  ]
}

fn main() -> u8 {
  examples = draw_claims(50_000, branches: 1000, noise: 0.03, seed: 1)
  plain = timed("Without groups", examples, Options { max_group_size: 1 })
  grouped = timed("With groups", examples, Options {})
  stepped = timed("With groups and steps", examples, Options {
    steps: Map.of_pairs([("amount", 150.0), ("tenure", 10.0)]),
  })

  is_right = grouped.wordings == policy(1000, 48) and stepped.wordings == policy(1050, 50)
  is_quick = grouped.time <= plain.time * 2 and stepped.time <= grouped.time * 2
  if is_right and is_quick { 0 } else { 1 }
}
