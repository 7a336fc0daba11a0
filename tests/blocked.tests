// Histories where every blocked record is denied, and other fields make denial likelier.
import random { Rng }
import rulelist { Example, Options, Record, Value, learn }
import ./reports { mistakes, summary }

fn example(combination: Int, blocked: Str, label: Str) -> Example {
  record: Record = Map.of_pairs([
    ("a", :number(F64(combination / 16))),
    ("b", :number(F64(combination / 4 % 4))),
    ("c", :number(F64(combination % 4))),
    ("blocked", :category(blocked)),
  ])

  Example { record, label }
}

// Each combination of a, b and c from 0 to 3 has `count` records that aren't blocked, and one that
// is.
fn history(count: Size) -> List<Example> {
  unblocked = List.filled_by(64 * count, at => {
    combination = at / count
    sum = combination / 16 + combination / 4 % 4 + combination % 4
    example(combination, "no", if at % count < count * sum / 20 { "deny" } else { "pay" })
  })

  unblocked + List.filled_by(64, combination => example(combination, "yes", "deny"))
}

test "no rule stays only to pay some of the blocked records" {
  options = Options { seed: each(0..10), max_rules: each(10, 3, 1) }
  expect summary(learn(history(100), options))
    == ["if blocked is yes then deny (64, 0)", "otherwise pay (6400, 1440)"]
}

test "64 blocked records are found among 12,864" {
  expect summary(learn(history(200), Options { seed: each(0..10) }))
    == ["if blocked is yes then deny (64, 0)", "otherwise pay (12800, 2880)"]
}

// Each is a way for one condition to pick out the blocked records.
type Sign = category | few_categories | any_but_one | high | low | absent | present

fn Sign.value(self, is_blocked: Bool, edit rng: Rng) -> Value {
  n = rng.below(100)
  match self {
    :category => :category(if is_blocked { "bad" } else { "{n}" })
    :few_categories => :category(if is_blocked { "bad {n % 3}" } else { "{n % 10}" })
    :any_but_one => :category(if is_blocked { "{n}" } else { "good" })
    :high => :number(F64(if is_blocked { n + 100 } else { n }))
    :low => :number(F64(if is_blocked { n - 100 } else { n }))
    :absent => if is_blocked { :missing } else { :number(F64(n)) }
    :present => if is_blocked { :number(F64(n)) } else { :missing }
  }
}

// The first 48 records are blocked. `top` is the highest chance that any other is denied.
fn drawn(sign: Sign, top: F64, seed: Int) -> List<Example> {
  var rng = random.new(seed)
  List.filled_by(4000, at => {
    (a, b) = (rng.below(10), rng.below(10))
    Example {
      record: Map.of_pairs([
        ("a", :number(F64(a))),
        ("b", :number(F64(b))),
        ("sign", sign.value(at < 48, edit rng)),
      ]),
      label: if at < 48 or rng.chance(top * F64(a + b) / 18.0) { "deny" } else { "pay" },
    }
  })
}

test "any one condition that's never wrong is found, even with room for only one rule" {
  seed = each(0..3)
  examples = drawn(each(Sign.all), 0.45, seed)
  list = learn(examples, Options { seed, max_rules: each(1, 10) })
  expect mistakes(list.recount(examples[..48])) == 0
}

test "where the other fields do make denial likely, no rule that they give pays its records" {
  seed = each(0..3)
  examples = drawn(each(Sign.all), each(0.8, 1.3), seed)
  expect mistakes(learn(examples, Options { seed }).recount(examples[..48])) == 0
}
