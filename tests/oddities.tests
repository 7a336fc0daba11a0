// The proofs don't rule out a panic in the search, so these tests give it awkward but valid input.
import json
import rulelist { Example, HeldOutPercent, Options, RuleList, Threshold, Value, learn }
import ./reports { mistakes }

type Few = Int where 0 <= it <= 3
type Copies = Int where 1 <= it <= 20

// Identical examples come in groups, so that there's enough evidence for rules.
data Group { number: Threshold?, category: Text?, label: Few, copies: Copies }

type Groups = List<Group> where 1 <= it.size <= 12

const labels: List<Text> = ["", "then", "a \"b\"\n", "é"]

fn examples_of(groups: [Group]) -> List<Example> {
  groups.flat_map(group => List.filled(group.copies, Example {
    record: Map.of_pairs([
      ("", group.number.map(n => Value.number(n)) else :missing),
      ("is not", group.category.map(name => Value.category(name)) else :missing),
      ("blank", :missing),
    ]),
    label: labels[group.label],
  }))
}

test "any numbers and names give a list that works the same once it's saved" (
  groups: Groups,
  min_coverage: Few,
  held_out_percent: HeldOutPercent,
  seed: Int,
) {
  examples = examples_of(groups)
  unlimited = Options { max_rules: 1 << 56, max_conditions: 1 << 56 }
  list = learn(examples, Options { ..unlimited, min_coverage, held_out_percent, seed })
  expect json.decode<RuleList>(json.encode(list)).recount(examples) == list
  for row in list.rows {
    expect row.rule.conditions.map(condition => condition.field).is_sorted()
    expect not row.rule.conditions.any(
      condition => condition.test is :compare(:equal | :unequal, _)
    )
  }
}

test "so does any step" (groups: Groups, step: rulelist.Step, min_coverage: Few) {
  examples = examples_of(groups)
  list = learn(examples, Options { steps: Map.of_pairs([("", step)]), min_coverage })
  expect json.decode<RuleList>(json.encode(list)).recount(examples) == list
}

test "any two numbers are told apart, however close or extreme" {
  sizes = [
    5e-324,
    1e-323,
    1.5e-323,
    0.3,
    0.1 + 0.2,
    1e22,
    F64.max_value().nextafter(0.0),
    F64.max_value(),
  ].list()
  numbers = sizes + sizes.map(size => -size) + [-0.0]
  for at, first in numbers {
    for second in numbers[..at] {
      examples = examples_of([
        Group { number: Threshold(first), category: none, label: 0, copies: 10 },
        Group { number: Threshold(second), category: none, label: 1, copies: 10 },
      ])

      saved = json.decode<RuleList>(json.encode(learn(examples)))
      expect mistakes(saved.recount(examples)) == 0
    }
  }
}
