// Rounding keeps the tiers of one number in their order.
import rulelist { Example, Options, Record, RuleList, Step, learn }

// A tier has the amounts under its limit that no earlier tier has.
fn tiered(amounts: [Int], tiers: [(Int, Str)], top: Str) -> List<Example> {
  amounts.map(amount => Example {
    record: holding(F64(amount)),
    label: tiers.first_where(tier => amount < tier.0)?.1 else top,
  })
}

fn holding(amount: F64) -> Record { Map.of_pairs([("amount", :number(amount))]) }

fn up_to(last: Size) -> List<Int> { List.filled_by(last, at => at + 1) }

fn stepping(step: Step, seed: Int) -> Options {
  Options { steps: Map.of_pairs([("amount", step)]), seed }
}

fn label_at(amount: Int, list: RuleList) -> Text { list.decide(holding(F64(amount))).label }

test "the largest amounts aren't paid when their tier is lost" {
  examples = tiered(up_to(2000), [(500, "pay"), (1760, "review")], "deny")
  list = learn(examples, stepping(500.0, each(0..10)))
  for amount in 0..=5000 { expect (label_at(amount, list) == "pay") == (amount < 500) }
}

test "nor do they go to any other tier that isn't beside theirs" {
  examples = tiered(up_to(1200), [(345, "pay"), (640, "review"), (1115, "refer")], "deny")
  list = learn(examples, stepping(250.0, each(0..10)))
  for amount in 751..=5000 { expect label_at(amount, list) is "refer" | "deny" }
}

test "no hole opens between two tiers" {
  examples = tiered(up_to(2000) + List.filled(99, 1000), [(500, "pay"), (1230, "review")], "deny")
  list = learn(examples, stepping(500.0, each(0..10)))
  expect [499, 500, 999, 1001].map(amount => label_at(amount, list))
    == ["pay", "review", "review", "deny"]
  expect label_at(1000, list) is "review" | "deny"
}
