// Learned thresholds come in the steps that the caller gives.
import json
import random
import rulelist { Example, Options, Rule, RuleList, Step, Value, learn }
import ./inputs { holding, stepping }
import ./reports { summary, wordings }
import ./samples { invoices, reviewing_over }

test "a threshold goes to the nearest multiple" {
  examples = reviewing_over(730)
  expect summary(learn(examples))
    == ["if amount > 730 then review (270, 0)", "otherwise pay (730, 0)"]
  expect summary(learn(examples, stepping("amount", 100.0)))
    == ["if amount > 700 then review (300, 30)", "otherwise pay (700, 0)"]
  expect summary(learn(examples, stepping("amount", 250.0)))
    == ["if amount > 750 then review (250, 0)", "otherwise pay (750, 20)"]
}

test "a tie goes to the larger multiple" {
  expect summary(learn(reviewing_over(750), stepping("amount", 100.0)))
    == ["if amount > 800 then review (200, 0)", "otherwise pay (800, 50)"]
}

test "the equals sign goes if a multiple then decides the same records" {
  expect wordings(learn(invoices()))[0].contains("amount >= 160")
  expect summary(learn(invoices(), stepping("amount", 50.0))) == [
    `if amount > 150 and vendor is not one of (v04, v09, "v17(old)") then review (270, 0)`,
    "otherwise pay (930, 0)",
  ]
}

test "multiples are decimal, and stay so once they're saved" {
  examples = List.filled_by(500, at => Example {
    record: holding("ratio", F64.from_decimal(at / 20 * 4, -2)),
    label: if at / 20 * 4 <= 32 { "deny" } else { "approve" },
  })

  expect wordings(learn(examples))[0].contains("ratio <= 0.34")
  list = learn(examples, stepping("ratio", 0.1))
  expect summary(list) == ["if ratio <= 0.3 then deny (160, 0)", "otherwise approve (340, 20)"]
  saved = json.decode<RuleList>(json.encode(list))
  expect saved.decide(holding("ratio", 0.3)).label == "deny"
  expect saved.decide(holding("ratio", 0.30000000000000004)).label == "approve"
}

test "negative multiples count, and so does zero" {
  examples = List.filled_by(1000, at => Example {
    record: holding("balance", F64(at - 500)),
    label: if at - 500 < -230 { "flag" } else { "fine" },
  })

  expect summary(learn(examples, stepping("balance", 100.0)))
    == ["if balance < -200 then flag (300, 30)", "otherwise fine (700, 0)"]
  expect summary(learn(examples, stepping("balance", 500.0)))
    == ["if balance < 0 then flag (500, 230)", "otherwise fine (500, 0)"]
}

test "a field with no step keeps its threshold" {
  examples = List.filled_by(2000, at => {
    (amount, days) = (at / 20 * 10 + 5, at % 20 + 1)
    Example {
      record: Map.of_pairs([("amount", :number(F64(amount))), ("days", :number(F64(days)))]),
      label: if amount > 730 and days > 13 { "review" } else { "pay" },
    }
  })

  expect summary(learn(examples, stepping("amount", 100.0)))
    == ["if amount > 700 and days >= 14 then review (210, 21)", "otherwise pay (1790, 0)"]
}

test "each of two fields is rounded to its own step" {
  examples = List.filled_by(3000, at => {
    (amount, days) = ((at / 30 + 1) * 10, at % 30 + 1)
    Example {
      record: Map.of_pairs([("amount", :number(F64(amount))), ("days", :number(F64(days)))]),
      label: if amount > 730 and days > 13 { "review" } else { "pay" },
    }
  })

  seed = each(0..10)
  expect summary(learn(examples, Options { seed }))
    == ["if amount >= 740 and days >= 14 then review (459, 0)", "otherwise pay (2541, 0)"]
  options = Options { steps: Map.of_pairs([("amount", 100.0), ("days", 5.0)]), seed }
  expect summary(learn(examples, options))
    == ["if amount >= 700 and days >= 15 then review (496, 64)", "otherwise pay (2504, 27)"]
}

test "a fixed rule isn't rounded, and the records that it takes aren't in the way" {
  fixed = Rule.parse("if amount <= 730 and amount > 690.5 then call")
  options = Options { ..stepping("amount", 100.0), fixed: [fixed] }
  expect summary(learn(reviewing_over(730), options))
    == ["{fixed} (40, 40)", "if amount > 700 then review (270, 0)", "otherwise pay (690, 0)"]
}

test "a fixed rule may have `!=` on a field with a step, and leave only missing values" {
  no_amount = Example { record: Map.of_pairs([("amount", :missing)]), label: "ask" }
  fixed = Rule.parse("if amount != 5 then pay")
  options = Options { ..stepping("amount", 100.0), fixed: [fixed], seed: each(0..10) }
  expect summary(learn(reviewing_over(700) + List.filled(20, no_amount), options))
    == ["{fixed} (999, 300)", "otherwise ask (21, 1)"]
}

test "before a rule is left out, it tries the multiple on the other side of its threshold" {
  (examples, seed) = (reviewing_over(750), each(0..10))
  options = stepping("amount", 100.0, seed)
  expect summary(learn(examples, Options { ..options, min_coverage: 220 }))
    == ["if amount > 700 then review (300, 50)", "otherwise pay (700, 0)"]
  expect summary(learn(examples, options))
    == ["if amount > 800 then review (200, 0)", "otherwise pay (800, 50)"]
  expect summary(learn(examples, stepping("amount", 1000.0, seed))) == ["otherwise pay (1000, 250)"]
}

test "a rule stays if either of the two multiples keeps the promises" (seed: Int) {
  var rng = random.new(seed)
  (limit, step) = (rng.between(550, 950), rng.between(1, 600))
  (examples, min_coverage) = (reviewing_over(limit), rng.between(1, 1000 - limit))
  learned = learn(examples, Options { min_coverage }).rows[0].rule
  condition = learned.conditions[0]
  :compare(comparison, threshold) = condition.test else panic("amounts are numbers")

  // A threshold that's a multiple already has no other side.
  multiples = [(threshold / F64(step)).floor(), (threshold / F64(step)).ceil()]
  would_do = multiples.any(count => {
    rule = Rule.parse("if amount {comparison.symbol} {count * F64(step)} then {learned.label}")
    decided = examples.filter(example => rule.matches(example.record))
    right = decided.count(example => example.label == rule.label)
    min_coverage <= decided.size < examples.size and right * 2 > decided.size
  })

  rounded = learn(examples, Options { ..stepping("amount", Step(F64(step))), min_coverage })
  expect rounded.rows.size == 2 or not would_do
}

test "the nearest multiple stays if it leaves the rule just the minimum" {
  options = stepping("amount", 250.0)
  expect summary(learn(reviewing_over(730), Options { ..options, min_coverage: 250 }))
    == ["if amount > 750 then review (250, 0)", "otherwise pay (750, 20)"]
  expect summary(learn(reviewing_over(730), Options { ..options, min_coverage: 251 }))
    == ["if amount > 500 then review (500, 230)", "otherwise pay (500, 0)"]
}

test "a rule is left out if with each multiple it decides nothing or everything, or is outvoted" {
  (limit, step) = each((960, 100.0), (730, 2000.0), (960, 800.0))
  expect summary(learn(reviewing_over(limit), stepping("amount", Step(step))))
    == ["otherwise pay (1000, {1000 - limit})"]
}

// From 160 up, s2 doesn't earn its place in the policy's first group, and without s2, nor do the
// names in its second.
fn two_group_history() -> List<Example> {
  var examples = List<Example>()
  for at in 0..2560 {
    (state, vendor, amount) = (at / 320, at / 40 % 8, (at / 2 % 20 + 1) * 10)
    if amount > 150 and ((state < 2 and vendor < 2) or (state == 2 and vendor >= 2)) { continue }
    examples.push(Example {
      record: Map.of_pairs([
        ("state", :category("s{state}")),
        ("vendor", :category("v{vendor}")),
        ("amount", :number(F64(amount))),
      ]),
      label: if amount >= 130 and state < 3 and vendor >= 2 { "review" } else { "pay" },
    })
  }

  examples
}

test "a rule with two groups loses the names that no longer earn their places, and stays" {
  options = stepping("amount", 80.0, each(0..10))
  expect summary(learn(two_group_history(), options)) == [
    "if amount >= 160 and state is one of (s0, s1) then review (120, 0)",
    "otherwise pay (2340, 108)",
  ]
}

test "what rounding gets wrong doesn't hide a smaller rule" {
  var examples = reviewing_over(each(750, 960))
  for at, edit example in examples {
    example.record["vendor"] = :category(if at % 50 == 0 { "new" } else { "known" })
    if at % 50 == 0 and example.label == "pay" { example.label = "call" }
  }

  list = learn(examples, stepping("amount", 100.0))
  for example in examples[..700] { expect list.decide(example.record).label == example.label }
}

test "a step is refused for a name that's no field, or for a field of categories" {
  expect learn(invoices(), stepping("amont", 50.0)) fails rulelist.UnknownStepField {
    field: "amont",
  }

  expect learn(invoices(), stepping("vendor", 50.0)) fails rulelist.StepForCategories {
    field: "vendor",
  }
}

test "there's no step of 0, -50, infinity or NaN to learn with" {
  expect Step.of(each(0.0, -50.0, F64.infinity(), F64.nan())) is none
}

test "a step for a forbidden field has no effect, whatever that field holds" {
  var examples = invoices()
  examples[0].record["vendor"] = each(Value.category("v01"), :number(F64.nan()))
  expect learn(examples, Options { ..stepping("vendor", 50.0), forbidden: ["vendor"] })
    == learn(examples, Options { forbidden: ["vendor"] })
}

test "a field whose values are all missing may have a step" {
  var examples = reviewing_over(730)
  for edit example in examples { example.record["days"] = :missing }
  expect learn(examples, stepping("days", 7.0)) == learn(examples)
}
