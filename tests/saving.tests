// A list that's learned in one program can be run in another.
import json
import rulelist { Condition, Group, Options, Rule, RuleList, learn }
import ./samples { loans }

test "a list reads back from its JSON" {
  list = learn(loans(500, 0.1, 1), Options { fixed: [Rule.parse(" if age<21.0 then \"ask Ann\"")] })
  expect json.decode<RuleList>(json.encode(list)) == list
}

test "any rule with a group reads back from its JSON, and from its printed words" (
  field: Text,
  group: Group,
  others: List<Condition>,
  label: Text,
) {
  grouped = Condition { field, test: each(:is_one_of(group), :is_not_one_of(group)) }
  rule = Rule.new(others + [grouped], label)
  expect json.decode<Rule>(json.encode(rule)) == rule
  expect Rule.parse("{rule}") == rule
}

const saved = `{"rows":[{"rule":"otherwise deny","origin":"fallback","covered":7,"mistakes":2}]}`

test "a rule is saved as its wording" { expect json.encode(json.decode<RuleList>(saved)) == saved }

test "a list is refused if it has a garbled rule, or could leave a record undecided" {
  damaged = each(
    saved.replace("otherwise", "else"),
    saved.replace("otherwise", "if age < 3 then"),
    `{"rows":[]}`,
  )
  expect json.decode<RuleList>(damaged) fails json.Error { .. }
}
