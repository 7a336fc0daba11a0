// Learns a rule list, by adding one rule at a time below the fixed ones.
import random
import ./columns { Column }
import ./fields { allowed_fields }
import ./lists { Row, RuleList, close }
import ./options { Options }
import ./problems { ForbiddenInFixedRule, NoExamples }
import ./records { Example, commonest_label }
import ./search { next_rule }

pub fn learn(examples: [Example], options: Options) -> RuleList {
  usual_label = commonest_label(examples, left_by([], examples)) else fail NoExamples {}
  check_fixed_rules(options)
  columns = allowed_fields(examples, options.forbidden).map(field => Column.new(field, examples))

  var rows = options.fixed.map(rule => Row { rule, origin: :fixed })
  var rng = random.new(options.seed)
  for _ in 0..options.max_rules {
    rule = next_rule(examples, columns, left_by(rows, examples), options, edit rng) else break
    rows.push(Row { rule, origin: :learned })
  }

  // A rule just above the fallback changes no decision if it gives the same label.
  fallback = commonest_label(examples, left_by(rows, examples)) else usual_label
  while rows.size > options.fixed.size and rows[rows.size - 1].rule.label == fallback {
    _ = rows.pop()
  }

  close(rows, fallback).recount(examples)
}

// Returns the positions of the examples that match none of the rules.
fn left_by(rows: [Row], examples: [Example]) -> List<Int> {
  var left = List<Int>()
  for index, example in examples {
    if not rows.any(row => row.rule.matches(example.record)) { left.push(index) }
  }

  left
}

fn check_fixed_rules(options: Options) fails ForbiddenInFixedRule {
  for rule in options.fixed {
    for condition in rule.conditions {
      if options.forbidden.has(condition.field) {
        fail ForbiddenInFixedRule { field: condition.field, wording: rule.wording }
      }
    }
  }
}
