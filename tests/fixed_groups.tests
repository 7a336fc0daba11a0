// Groups of categories in the rules that a caller fixes.
import json
import rulelist {
  BadExample, BadField, Condition, Example, ForbiddenInFixedRule, Group, Options, Record, Rule,
  RuleList, Value, learn, read_csv,
}
import ./inputs { fixing }
import ./reports { summary }

fn expenses() -> List<Example> {
  text = """
    kind,decision
    meal,approve
    meal,reject
    taxi,approve
    "car, hired",approve
    flight,review
    hotel,reject
    ,reject
    """
  read_csv(text, "decision", [])
}

const approving = `if kind is one of (taxi,meal , "car, hired") then approve`
const reviewing = "if kind is not one of (hotel, meal) then review"

const no_learning = Options { max_rules: 0 }

fn of_kind(kind: Value) -> Record { Map.of_pairs([("kind", kind)]) }

test "fixed groups keep their words, and get their counts" {
  expect summary(learn(expenses(), fixing([approving, reviewing], no_learning)))
    == ["{approving} (4, 1)", "{reviewing} (1, 0)", "otherwise reject (2, 0)"]
}

test "they decide a new kind and a missing one, and refuse a number, saved or not" {
  learned = learn(expenses(), fixing([approving, reviewing], no_learning))
  list = each(learned, json.decode<RuleList>(json.encode(learned)))
  expect list.decide(of_kind(:category("train"))).label == "review"
  expect list.decide(of_kind(:missing)).label == "reject"
  expect list.decide(of_kind(:number(3.0))) fails BadField { field: "kind", flaw: :not_a_category }
  expect list.decide(Map()) fails BadField { field: "kind", flaw: :absent }
}

test "a group on a forbidden, numeric or absent field is refused" {
  options = fixing([each(approving, reviewing)], no_learning)
  forbidding = Options { ..options, forbidden: ["kind"] }
  expect learn(expenses(), forbidding) fails ForbiddenInFixedRule { field: "kind", .. }

  numeric = Example { record: of_kind(:number(3.0)), label: "a" }
  expect learn([numeric], options) fails BadExample { flaw: :not_a_category, .. }

  empty = Example { record: Map(), label: "a" }
  expect learn([empty], options) fails BadExample { flaw: :absent, .. }
}

test "a group may name a category that no record has, even one that's called missing" {
  list = learn(expenses(), fixing([`if kind is one of (meal, "missing") then a`], no_learning))
  expect list.decide(of_kind(:category("missing"))).row == 0
  expect list.decide(of_kind(:missing)).row == 1
}

test "a program can make a group and read its names, but can't make an empty one" {
  group = Group.of(["taxi", "meal"]) else panic("it has names")
  rule = Rule.new([Condition { field: "kind", test: :is_one_of(group) }], "approve")
  expect rule.wording == "if kind is one of (taxi, meal) then approve"
  expect rule.conditions[0].test is :is_one_of(names) and names == ["taxi", "meal"]
  expect Group.of([]) is none
}
