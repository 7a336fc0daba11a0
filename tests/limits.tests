// Limits on one number for different kinds of record are each rounded by themselves.
import random
import rulelist { Condition, Example, Options, Step, learn }
import ./samples { summary }

fn stepping(step: Step, seed: Int) -> Options {
  Options { steps: Map.of_pairs([("amount", step)]), seed }
}

// Claims over `high` with no receipt are denied, gifts up to `low` are paid, and the rest reviewed.
fn claims(low: Int, high: Int, amounts_for: fn(Str, Str) -> List<Int>) -> List<Example> {
  var examples = List<Example>()
  for kind in ["gift", "hotel", "meal"] {
    for receipt in ["yes", "no"] {
      for amount in amounts_for(kind, receipt) {
        (is_denied, is_paid) = (receipt == "no" and amount > high, kind == "gift" and amount <= low)
        examples.push(Example {
          record: Map.of_pairs([
            ("kind", :category(kind)),
            ("receipt", :category(receipt)),
            ("amount", :number(F64(amount))),
          ]),
          label: if is_denied { "deny" } else if is_paid { "pay" } else { "review" },
        })
      }
    }
  }

  examples
}

// The amounts are evenly spaced, but no gift with no receipt lies between the limits.
fn history(low: Int, high: Int, spacing: Size = 10) -> List<Example> {
  amounts = List.filled_by(3000 / spacing, at => (at + 1) * spacing)
  claims(low, high, (kind, receipt) => {
    amounts.filter(amount => not (kind == "gift" and receipt == "no" and low < amount <= high))
  })
}

test "a list that's round already keeps its rules" {
  (examples, seed) = (history(500, 2000), each(0..10))
  plain = learn(examples, Options { seed })
  expect summary(plain) == [
    "if amount > 2000 and receipt is no then deny (300, 0)",
    "if amount <= 500 and kind is gift then pay (100, 0)",
    "otherwise review (1250, 0)",
  ]
  for step in [100.0, 500.0, 0.01] { expect learn(examples, stepping(Step(step), seed)) == plain }
}

test "one limit isn't raised to meet the other" {
  (examples, seed) = (history(1000, 1500), each(0..10))
  expect summary(learn(examples, each(Options { seed }, stepping(100.0, seed)))) == [
    "if amount > 1500 and receipt is no then deny (450, 0)",
    "if amount <= 1000 and kind is gift then pay (200, 0)",
    "otherwise review (1100, 0)",
  ]
}

test "each limit takes a multiple that decides the same records" {
  expect summary(learn(history(500, 2000, spacing: 50), stepping(30.0, each(0..10)))) == [
    "if amount > 2010 and receipt is no then deny (60, 0)",
    "if amount <= 510 and kind is gift then pay (20, 0)",
    "otherwise review (250, 0)",
  ]
}

test "or else its own nearest multiple" {
  expect summary(learn(history(1030, 1530), stepping(100.0, each(0..10)))) == [
    "if amount >= 1500 and receipt is no then deny (449, 8)",
    "if amount < 1000 and kind is gift then pay (198, 0)",
    "otherwise review (1103, 8)",
  ]
}

test "the nearest multiples stay even if the tier between two limits closes" {
  amounts = List.filled_by(300, at => (at + 1) * 10) + List.filled(20, 1090)
  list = learn(claims(1060, 1130, (_, _) => amounts), stepping(100.0, 0))
  expect list.rows.size == 3
  for row in list.rows[..2] {
    expect row.rule.conditions[0].test is :compare(_, limit) and limit == 1100.0
  }
}

// The amounts have to be the multiples of 50, and the step a whole number.
fn is_rounded_alone(rounded: Condition, learned: Condition, step: F64) -> Bool {
  :compare(comparison, threshold) = learned.test else return rounded == learned
  for amount in 50..3000 by 50 {
    ends = [F64(amount), F64(amount + 50)]
    passes = ends.map(end => learned.test.accepts(:number(end)))
    if passes[0] != passes[1] and (ends[0] / step).ceil() * step <= ends[1] {
      return passes == ends.map(end => rounded.test.accepts(:number(end)))
    }
  }

  rounded.test == :compare(comparison, (threshold / step).round() * step)
}

// Each limit is over a step from the ends, so its nearest multiple will do.
test "wherever two limits are, each is rounded as if it were the only one" (seed: Int) {
  var rng = random.new(seed)
  (low, step) = (rng.between(600, 1400), Step(F64(rng.between(1, 40) * 10)))
  examples = history(low, low + rng.between(50, 1000), spacing: 50)
  (plain, list) = (learn(examples, Options { seed }), learn(examples, stepping(step, seed)))
  expect list.rows.size == plain.rows.size
  for at, row in plain.rows {
    for place, learned in row.rule.conditions {
      expect is_rounded_alone(list.rows[at].rule.conditions[place], learned, step)
    }
  }
}

test "limits that meet may part, if each needs its own multiple to decide the same records" {
  amounts = List.filled_by(60, at => (at + 1) * 50)
  examples = claims(1000, 1000, (kind, receipt) => {
    if kind != "gift" { return amounts }
    instead = if receipt == "yes" { 1010 } else { 1050 }
    amounts.map(amount => if amount == 1000 { instead } else { amount })
  })

  expect summary(learn(examples, stepping(30.0, each(0..10)))) == [
    "if amount > 1020 and receipt is no then deny (121, 0)",
    "if amount <= 990 and kind is gift then pay (38, 0)",
    "otherwise review (201, 0)",
  ]
}
