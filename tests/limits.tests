// Limits on one number for different kinds of record are each rounded by themselves, and a step
// changes no decision that it needn't.
import random { Rng }
import rulelist { Condition, Example, Options, RuleList, Step, learn }
import ./inputs { stepping }
import ./reports { mistakes, summary }

// Claims over `high` with no receipt are denied, gifts up to `low` are paid, and the rest reviewed.
fn claims(low: Int, high: Int, amounts_for: fn(Str, Str) -> List<Int>) -> List<Example> {
  var examples = List<Example>()
  for kind in ["gift", "hotel", "meal"] {
    for receipt in ["yes", "no"] {
      for amount in amounts_for(kind, receipt) {
        (is_denied, is_paid) = (receipt == "no" and amount > high, kind == "gift" and amount <= low)
        examples.push(Example {
          record: Map.of_pairs([
            ("kind", :category(kind)),
            ("receipt", :category(receipt)),
            ("amount", :number(F64(amount))),
          ]),
          label: if is_denied { "deny" } else if is_paid { "pay" } else { "review" },
        })
      }
    }
  }

  examples
}

// The amounts are evenly spaced, but no gift with no receipt lies between the limits.
fn history(low: Int, high: Int, spacing: Size = 10) -> List<Example> {
  amounts = List.filled_by(3000 / spacing, at => (at + 1) * spacing)
  claims(low, high, (kind, receipt) => {
    amounts.filter(amount => not (kind == "gift" and receipt == "no" and low < amount <= high))
  })
}

test "a list that's round already keeps its rules" {
  (examples, seed) = (history(500, 2000), each(0..10))
  plain = learn(examples, Options { seed })
  expect summary(plain) == [
    "if amount > 2000 and receipt is no then deny (300, 0)",
    "if amount <= 500 and kind is gift then pay (100, 0)",
    "otherwise review (1250, 0)",
  ]
  for step in [100.0, 500.0, 0.01] {
    expect learn(examples, stepping("amount", Step(step), seed)) == plain
  }
}

test "one limit isn't raised to meet the other" {
  (examples, seed) = (history(1000, 1500), each(0..10))
  expect summary(learn(examples, each(Options { seed }, stepping("amount", 100.0, seed)))) == [
    "if amount > 1500 and receipt is no then deny (450, 0)",
    "if amount <= 1000 and kind is gift then pay (200, 0)",
    "otherwise review (1100, 0)",
  ]
}

test "each limit takes a multiple that decides the same records" {
  expect summary(learn(history(500, 2000, spacing: 50), stepping("amount", 30.0, each(0..10)))) == [
    "if amount > 2010 and receipt is no then deny (60, 0)",
    "if amount <= 510 and kind is gift then pay (20, 0)",
    "otherwise review (250, 0)",
  ]
}

test "or else its own nearest multiple" {
  expect summary(learn(history(1030, 1530), stepping("amount", 100.0, each(0..10)))) == [
    "if amount >= 1500 and receipt is no then deny (449, 8)",
    "if amount < 1000 and kind is gift then pay (198, 0)",
    "otherwise review (1103, 8)",
  ]
}

test "the nearest multiples stay even if the tier between two limits closes" {
  amounts = List.filled_by(300, at => (at + 1) * 10) + List.filled(20, 1090)
  list = learn(claims(1060, 1130, (_, _) => amounts), stepping("amount", 100.0, 0))
  expect list.rows.size == 3
  for row in list.rows[..2] {
    expect row.rule.conditions[0].test is :compare(_, limit) and limit == 1100.0
  }
}

test "limits for two kinds of claim each go to their nearest multiple" {
  examples = List.filled_by(400, at => {
    (kind, limit, label) = [("hotel", 1380, "refer"), ("meal", 1120, "deny")][at / 200]
    amount = (at % 200 + 1) * 10
    Example {
      record: Map.of_pairs([("kind", :category(kind)), ("amount", :number(F64(amount)))]),
      label: if amount > limit { label } else { "pay" },
    }
  })

  expect summary(learn(examples, stepping("amount", 500.0, each(0..10)))) == [
    "if amount >= 1000 and kind is meal then deny (101, 13)",
    "if amount >= 1500 then refer (51, 0)",
    "otherwise pay (248, 11)",
  ]
}

// The amounts have to be the multiples of 50, and the step a whole number.
fn is_rounded_alone(rounded: Condition, learned: Condition, step: F64) -> Bool {
  :compare(comparison, threshold) = learned.test else return rounded == learned
  for amount in 50..3000 by 50 {
    ends = [F64(amount), F64(amount + 50)]
    passes = ends.map(end => learned.test.accepts(:number(end)))
    if passes[0] != passes[1] and (ends[0] / step).ceil() * step <= ends[1] {
      return passes == ends.map(end => rounded.test.accepts(:number(end)))
    }
  }

  rounded.test == :compare(comparison, (threshold / step).round() * step)
}

// Each limit is over a step from the ends, so its nearest multiple will do.
test "wherever two limits are, each is rounded as if it were the only one" (seed: Int) {
  var rng = random.new(seed)
  (low, step) = (rng.between(600, 1400), Step(F64(rng.between(1, 40) * 10)))
  examples = history(low, low + rng.between(50, 1000), spacing: 50)
  (plain, list) =
    (learn(examples, Options { seed }), learn(examples, stepping("amount", step, seed)))
  expect list.rows.size == plain.rows.size
  for at, row in plain.rows {
    for place, learned in row.rule.conditions {
      expect is_rounded_alone(list.rows[at].rule.conditions[place], learned, step)
    }
  }
}

test "limits that meet may part, if each needs its own multiple to decide the same records" {
  amounts = List.filled_by(60, at => (at + 1) * 50)
  examples = claims(1000, 1000, (kind, receipt) => {
    if kind != "gift" { return amounts }
    instead = if receipt == "yes" { 1010 } else { 1050 }
    amounts.map(amount => if amount == 1000 { instead } else { amount })
  })

  expect summary(learn(examples, stepping("amount", 30.0, each(0..10)))) == [
    "if amount > 1020 and receipt is no then deny (121, 0)",
    "if amount <= 990 and kind is gift then pay (38, 0)",
    "otherwise review (201, 0)",
  ]
}

// Each kind of claim has a few amounts of its own, so the gaps around the limits differ.
fn drawn_claims(edit rng: Rng) -> List<Example> {
  (low, high) = if rng.chance(0.5) { (100, 100) } else { (rng.below(200), rng.below(200)) }
  claims(low, high, (_, _) => List.filled_by(12, _ => rng.below(200)).repeat(3))
}

fn decisions(list: RuleList, examples: [Example]) -> List<Text> {
  examples.map(example => list.decide(example.record).label)
}

// Any threshold that's learned from whole amounts is a whole number.
test "a step that divides every threshold changes no decision" (seed: Int) {
  var rng = random.new(seed), examples = drawn_claims(edit rng)
  noise = [0.0, 0.2][rng.below(2)]
  for edit example in examples {
    if rng.chance(noise) { example.label = ["pay", "deny"][rng.below(2)] }
  }

  list = learn(examples, stepping("amount", [1.0, 0.5, 0.01][rng.below(3)], 0))
  expect decisions(list, examples) == decisions(learn(examples), examples)
}

// No multiple can separate two amounts that have the same ones around them.
fn multiples_around(example: Example, step: F64) -> (F64, F64) {
  :number(amount) = example.record["amount"] else panic("every claim has an amount")
  ((amount / step).floor(), (amount / step).ceil())
}

// Whether multiples can separate what each rule decides from what only its thresholds keep out.
fn can_round_exactly(list: RuleList, examples: [Example], step: F64) -> Bool {
  for at, row in list.rows {
    guards = row.rule.conditions.filter(condition => condition.field != "amount")
    decided = examples
      .filter(example => list.decide(example.record).row == at)
      .map(example => multiples_around(example, step))
    kept_out = examples.filter(example => {
      list.decide(example.record).row > at and guards.all(guard => guard.holds(example.record))
    })

    if kept_out.any(example => decided.has(multiples_around(example, step))) { return false }
  }

  true
}

// A rule that makes mistakes may be struck out once those below it are rounded, whatever the order.
test "nor does one with which every rule can decide the same records" (seed: Int) {
  var rng = random.new(seed)
  (examples, step) = (drawn_claims(edit rng), Step(F64(rng.between(2, 12))))
  plain = learn(examples)
  if mistakes(plain) > 0 or not can_round_exactly(plain, examples, step) { return }
  expect decisions(learn(examples, stepping("amount", step, 0)), examples)
    == decisions(plain, examples)
}
