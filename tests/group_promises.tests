// Checks each learned group against what README.md says of one, by plain counting.
import json
import random { Rng }
import rulelist { Example, HeldOutPercent, Options, Record, Rule, RuleList, Test, Value, learn }
import ./reports { mistakes }

const fields: List<Text> = ["x", "y", "z"]
const names: List<Text> = ["b", "a", "A", "", "a,b", "(c)", "missing", "one", "é", "d e", "9", "10"]

// Each reason gives a label to some of the categories of two fields. Later names are rarer, so many
// have only one or two records in a rule.
fn tangle(count: Size, edit rng: Rng) -> List<Example> {
  values = names[..rng.between(3, names.size)].map(name => Value.category(name)) + [:missing]
  reasons = List.filled_by(
    3,
    _ => rng.sample(fields, 2)
      .map(field => (field, rng.sample(values, rng.between(1, values.size)))),
  )
  noise = F64(rng.below(3)) / 10.0
  List.filled_by(count, _ => {
    var record: Record = Map.of_pairs([("n", :number(F64(rng.below(9))))])
    for field in fields {
      record[field] = values[min(rng.below(values.size), rng.below(values.size * 2))]
    }

    reason = reasons.find_where(parts => parts.all(((field, wanted)) => wanted.has(record[field])))
    is_small = record["n"] is :number(n) and n < 2.0
    label = if rng.chance(noise) { rng.below(3) } else if is_small { 0 } else { reason else 0 }
    Example { record, label: "{label}" }
  })
}

fn names_in(tried: Test) -> List<Text> {
  match tried {
    :is_category(name) | :is_not_category(name) => [name]
    :is_one_of(group) | :is_not_one_of(group) => group
    else => []
  }
}

fn all_earn(group: [Text], is_listed: Bool, label: Str, judges: [(Text, Text)]) -> Bool {
  group.all(
    name => judges.count(((category, given)) => category == name and (given == label) == is_listed)
      >= 2
  )
}

// `reaching` has the examples that no earlier rule takes.
fn check_groups(rule: Rule, reaching: [Example], max_group_size: Size) {
  for at, condition in rule.conditions {
    group = names_in(condition.test)
    others = rule.conditions[..at] + rule.conditions[at + 1..]
    if max_group_size > 1 and not group.is_empty() {
      expect others.all(other => other.field != condition.field or names_in(other.test).is_empty())
    }

    if condition.test is not :is_one_of(_) | :is_not_one_of(_) { continue }
    expect 2 <= group.size <= max_group_size
    expect group == Set.of(group).keys().sorted()

    rest = Rule.new(others, rule.label)
    var judges = List<(Text, Text)>()
    for example in reaching {
      if rest.matches(example.record) and example.record[condition.field] is :category(name) {
        judges.push((name, example.label))
      }
    }

    is_listed = condition.test is :is_one_of(_)
    expect all_earn(group, is_listed, rule.label, judges)

    opposite = names.filter(name => not group.has(name) and judges.any(judge => judge.0 == name))
    if opposite.size == 1
        or (opposite.size > 1 and all_earn(opposite, not is_listed, rule.label, judges)) {
      expect group.size < opposite.size or (group.size == opposite.size and is_listed)
    }
  }
}

fn check_list(examples: [Example], options: Options) -> RuleList {
  list = learn(examples, options)
  for at, row in list.rows {
    if row.origin is not :learned { continue }
    reaching = examples.filter(
      example => not list.rows[..at].any(above => above.rule.matches(example.record))
    )
    check_groups(row.rule, reaching, options.max_group_size)
    expect reaching.count(example => row.rule.matches(example.record)) == row.covered
    expect row.covered >= options.min_coverage
      and row.rule.conditions.size <= options.max_conditions
  }

  expect json.decode<RuleList>(json.encode(list)).recount(examples) == list
  expect mistakes(list) <= mistakes(learn(examples, Options { ..options, max_rules: 0 }))
  list
}

type Few = Int where 0 <= it <= 6

test "every learned group keeps its promises, for any options" (
  seed: Int,
  is_fixed: Bool,
  max_group_size: Few?,
  max_conditions: Few,
  min_coverage: Few,
  held_out_percent: HeldOutPercent,
) {
  var rng = random.new(seed)
  _ = check_list(tangle(rng.between(20, 300), edit rng), Options {
    fixed: if is_fixed { [Rule.parse("if x is one of (b, 9, 10) and n > 3 then 1")] } else { [] },
    max_group_size: max_group_size else (1 << 56),
    max_conditions,
    min_coverage: min_coverage * 5,
    held_out_percent,
    seed,
  })
}

test "they do once a step has changed which records reach them" (seed: Int, step: Few) {
  var rng = random.new(seed)
  _ = check_list(tangle(rng.between(20, 300), edit rng), Options {
    steps: Map.of_pairs([("n", F64(step) + 1.5)]),
  })
}

test "they do with the usual options, under which most of these lists have a group" {
  var rng = random.new(0)
  lists = List.filled_by(40, _ => check_list(tangle(300, edit rng), Options {}))
  expect lists.count(list => "{list}".contains(" one of (")) > 20
}

test "they do where a rule that's dropped hands its examples down to a group" {
  var rng = random.new(1552)
  _ = check_list(tangle(rng.between(40, 500), edit rng), Options {
    max_group_size: 3,
    max_conditions: 2,
  })
}
