// Rounding keeps the tiers of one number in their order.
import random { Rng }
import rulelist { Example, Options, Record, Rule, RuleList, learn }
import ./inputs { holding, stepping }
import ./reports { mistakes, summary }

// A tier has the amounts under its limit that no earlier tier has.
fn tiered(amounts: [Int], tiers: [(Int, Str)], top: Str) -> List<Example> {
  amounts.map(amount => Example {
    record: expense(F64(amount)),
    label: tiers.first_where(tier => amount < tier.0)?.1 else top,
  })
}

fn expense(amount: F64, blocked: Str = "no") -> Record {
  var record = holding("amount", amount)
  record["blocked"] = :category(blocked)
  record
}

fn up_to(last: Size) -> List<Int> { List.filled_by(last, at => at + 1) }

fn label_at(amount: Int, list: RuleList) -> Text { list.decide(expense(F64(amount))).label }

test "the largest amounts aren't paid when their tier is lost" {
  examples = tiered(up_to(2000), [(500, "pay"), (1760, "review")], "deny")
  list = learn(examples, stepping("amount", 500.0, each(0..10)))
  for amount in 0..=5000 { expect (label_at(amount, list) == "pay") == (amount < 500) }
}

test "nor do they go to any other tier that isn't beside theirs" {
  examples = tiered(up_to(1200), [(345, "pay"), (640, "review"), (1115, "refer")], "deny")
  list = learn(examples, stepping("amount", 250.0, each(0..10)))
  for amount in 751..=5000 { expect label_at(amount, list) is "refer" | "deny" }
}

test "a middle tier that's too narrow for the step goes to a tier beside it" {
  (examples, seed) = (tiered(up_to(2000), [(1201, "pay"), (1301, "review")], "deny"), each(0..10))
  expect summary(learn(examples, Options { seed })) == [
    "if amount <= 1200 then pay (1200, 0)",
    "if amount <= 1300 then review (100, 0)",
    "otherwise deny (700, 0)",
  ]
  expect summary(learn(examples, stepping("amount", 500.0, seed)))
    == ["if amount <= 1000 then pay (1000, 0)", "otherwise deny (1000, 300)"]
}

test "no hole opens between two tiers" {
  examples = tiered(up_to(2000) + List.filled(99, 1000), [(500, "pay"), (1230, "review")], "deny")
  list = learn(examples, stepping("amount", 500.0, each(0..10)))
  expect [499, 500, 999, 1001].map(amount => label_at(amount, list))
    == ["pay", "review", "review", "deny"]
  expect label_at(1000, list) is "review" | "deny"
}

test "nor does one open beside a rule for blocked records" {
  blocked =
    up_to(100).map(at => Example { record: expense(F64(at * 20), blocked: "yes"), label: "stop" })

  usual = tiered(up_to(2000) + List.filled(99, 1000), [(500, "pay"), (1230, "review")], "deny")
  list = learn(usual + blocked, stepping("amount", 500.0, each(0..10)))
  for example in blocked { expect list.decide(example.record).label == "stop" }
  expect [499, 500, 999, 1001, 5000].map(amount => label_at(amount, list))
    == ["pay", "review", "review", "deny", "deny"]
  expect label_at(1000, list) is "review" | "deny"
}

test "a fixed rule may take a middle tier, and only the tiers that it leaves are ordered" {
  fixed = Rule.parse("if amount >= 1020 and amount < 1200 then review")
  examples = tiered(up_to(2000), [(1020, "pay"), (1200, "review")], "deny")
  expect summary(learn(examples, Options {
    ..stepping("amount", 500.0, each(0..10)),
    fixed: [fixed],
  })) == ["{fixed} (180, 0)", "if amount > 1000 then deny (820, 19)", "otherwise pay (1000, 0)"]
}

test "the records in a hole don't outvote the rule that they'd fall to" {
  examples = tiered(up_to(2000) + List.filled(600, 1000), [(500, "pay"), (1230, "review")], "deny")
  list = learn(examples, stepping("amount", 500.0, each(0..10)))
  expect [499, 500, 1000, 1500].map(amount => label_at(amount, list))
    == ["pay", "review", "review", "deny"]
}

test "records with no amount keep their label when a tier goes" {
  no_amount = Example {
    record: Map.of_pairs([("amount", :missing), ("blocked", :category("no"))]),
    label: "ask",
  }

  examples =
    tiered(up_to(1900), [(1760, "review")], "deny") + List.filled(each(20, 3000), no_amount)
  list = learn(examples, stepping("amount", 500.0, each(0..10)))
  expect list.decide(no_amount.record).label == "ask"
  for amount in 0..=5000 by 50 { expect label_at(amount, list) == "review" }
}

const labels: List<Text> = ["pay", "review", "refer", "deny", "call", "hold"]

// There are up to seven tiers, and a label may come back. Some amounts have many records, and some
// have none.
fn drawn_tiers(edit rng: Rng) -> List<Example> {
  limits = List.filled_by(rng.between(1, 6), _ => rng.between(1, 200)).sorted()
  spacing = rng.between(1, 10)
  spread = List.filled_by(300, _ => rng.between(0, 200 / spacing) * spacing)
  heaps = List.filled_by(rng.below(4), _ => List.filled(rng.below(150), rng.between(0, 20) * 10))
  tiers = limits.map(limit => (limit, labels[rng.below(labels.size)][..]))
  tiered((spread + heaps.flatten()).sorted(), tiers, labels[rng.below(labels.size)])
}

// What else a history has, besides the tiers.
type Extra = nothing | blocked | blocked_by_hand | missing_amounts

fn Extra.examples(self, edit rng: Rng) -> List<Example> {
  List.filled_by(if self is :nothing { 0 } else { 40 }, _ => {
    var record = expense(F64(rng.between(0, 200)))
    if self is :missing_amounts {
      record["amount"] = :missing
    } else {
      record["blocked"] = :category("yes")
    }

    Example { record, label: "stop" }
  })
}

fn is_in_order(given: [Text], tiers: [Text]) -> Bool {
  var at = 0
  for label in given { at += tiers[at..].find(label) else return false }
  true
}

fn has_threshold_to_stop(row: rulelist.Row) -> Bool {
  row.rule.label == "stop" and row.rule.conditions.any(condition => condition.field == "amount")
}

test "reading up the amounts, a rounded list gives the tiers in their order" (seed: Int) {
  var rng = random.new(seed)
  (usual, extra) = (drawn_tiers(edit rng), each(Extra.all))
  examples = usual + extra.examples(edit rng)
  options = Options {
    fixed: if extra is :blocked_by_hand { [Rule.parse("if blocked is yes then stop")] } else { [] },
    min_coverage: [1, 5, 20][rng.below(3)],
    max_conditions: rng.between(1, 3),
  }

  // README.md leaves out lists that have a threshold just for the blocked records.
  plain = learn(examples, options)
  if mistakes(plain) > 0 or (extra is :blocked and plain.rows.any(has_threshold_to_stop)) { return }
  steps = stepping("amount", [10.0, 25.0, 40.0, 70.0][rng.below(4)], 0).steps
  list = learn(examples, Options { ..options, steps })
  given = List.filled_by(800, at => list.decide(expense(F64(at - 200) / 2.0)).label)
  expect is_in_order(given, usual.map(example => example.label))
}

// Each tier is at least two steps wide, so a multiple is left for each limit.
test "a tier that's wide enough stays, and only its edges change hands" (seed: Int) {
  var rng = random.new(seed), limits = List<Int>()
  for _ in 0..rng.between(1, 5) { limits.push((limits.last() else 0) + rng.between(20, 50)) }
  heap = List.filled(rng.below(200), limits[rng.below(limits.size)] / 10 * 10)
  tiers = List.filled_by(limits.size, at => (limits[at], labels[at][..]))
  examples = tiered(up_to(limits[limits.size - 1] + 30).repeat(3) + heap, tiers, "hold")
  if mistakes(learn(examples)) > 0 { return }

  list = learn(examples, stepping("amount", 10.0, 0))
  for amount in -100..400 {
    if limits.any(limit => (amount - limit).abs() <= 10) { continue }
    expect label_at(amount, list) == tiered([amount], tiers, "hold")[0].label
  }
}
