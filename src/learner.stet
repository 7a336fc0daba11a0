// Learns a rule list, by adding one rule at a time below the fixed ones.
import ./fields { allowed_fields }
import ./lists { Row, RuleList, close }
import ./problems { ForbiddenInFixedRule, NoExamples }
import ./records { Example, commonest_label }
import ./rules { Rule }

pub data Options {
  // These go at the top of the list, in this order.
  fixed: List<Rule> = [],
  // No rule may test these fields.
  forbidden: List<Text> = [],
}

pub fn learn(examples: [Example], options: Options) -> RuleList {
  everyone = List.filled_by(examples.size, index => index)
  usual_label = commonest_label(examples, everyone) else fail NoExamples {}
  check_fixed_rules(options)
  _ = allowed_fields(examples, options.forbidden)

  rows = options.fixed.map(rule => Row { rule, origin: :fixed })
  remaining =
    everyone.filter(index => not rows.any(row => row.rule.matches(examples[index].record)))
  close(rows, commonest_label(examples, remaining) else usual_label).recount(examples)
}

fn check_fixed_rules(options: Options) fails ForbiddenInFixedRule {
  for rule in options.fixed {
    for condition in rule.conditions {
      if options.forbidden.has(condition.field) {
        fail ForbiddenInFixedRule { field: condition.field, wording: rule.wording }
      }
    }
  }
}
