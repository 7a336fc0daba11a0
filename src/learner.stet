// Learns a rule list, by adding one rule at a time below the fixed ones.
import random
import ./deciding { left_by }
import ./drafts/drafts { adding_a_row, is_sound_draft, start_draft }
import ./drafts/finishing { finish }
import ./fields { allowed_fields, check_steps }
import ./harms { has_no_harmful_rule }
import ./lists { Row, RuleList, burden, can_run }
import ./meaning { has_flaw_at }
import ./options { Options }
import ./problems {
  BadExample, ForbiddenInFixedRule, NoExamples, StepForCategories, UnknownForbiddenField,
  UnknownStepField,
}
import ./promises {
  avoids, is_field, is_forbidden_in_rule, is_good_input, is_step_for_categories, keeps_promises,
  learns_in_steps,
}
import ./records { Example }
import ./rounding/whole_list { round_list }
import ./search/candidates { Strategy, next_rule }
import ./search/columns { Column, are_usable }
import ./search/never_wrong_rules { add_never_wrong_rules, turn_last_rule }

pub fn learn(examples: [Example], options: Options) -> RuleList {
  claim succeeds == is_good_input(examples, options)
  claim if fails BadExample { index, field, flaw } { has_flaw_at(examples, index, field, flaw) }
  claim if fails NoExamples {} { examples.is_empty() }
  claim if fails UnknownForbiddenField { field } {
    options.forbidden.has(field) and not is_field(field, examples)
  }

  claim if fails ForbiddenInFixedRule { field, wording } {
    is_forbidden_in_rule(field, wording, options)
  }

  claim if fails UnknownStepField { field } {
    options.steps.has(field) and not is_field(field, examples)
  }

  claim if fails StepForCategories { field } { is_step_for_categories(field, examples, options) }

  claim if succeeds {
    every example in examples { can_run(result.rows, example.record) }
  }

  claim if succeeds { keeps_promises(result.rows, examples, options) }
  claim if succeeds { has_no_harmful_rule(result.rows, examples) }
  claim if succeeds { learns_in_steps(result.rows, options) }

  if examples.is_empty() { fail NoExamples {} }
  check_fixed_rules(options)
  columns = allowed_fields(examples, options.forbidden).map(field => Column.new(field, examples))
  check_steps(examples, options)

  // A bold rule may sweep up examples that no later rule can then put right, and careful ones may
  // run out of room. Only the finished lists show which was better.
  bold = finish(cover(examples, columns, options, :bold), examples, options)
  careful = finish(cover(examples, columns, options, :careful), examples, options)
  found = if burden(careful) < burden(bold) { careful } else { bold }
  mended = add_never_wrong_rules(found, examples, columns, options)
  best = turn_last_rule(mended, examples, columns, options)

  // Rounding comes last. If the search saw the mistakes that it leaves, it would keep proposing the
  // threshold that mends them, and miss the smaller rules.
  round_list(best, examples, options)
}

// Returns the fixed rules, and then each rule that's learned from what those above it leave.
fn cover(
  examples: [Example],
  columns: [Column],
  options: Options,
  strategy: Strategy,
) -> List<Row> {
  proved require every rule in options.fixed { avoids(rule.conditions, options.forbidden) }
  proved require are_usable(columns, examples, options)
  claim is_sound_draft(result, examples, options)
  claim result.size <= options.fixed.size + options.max_rules

  var rows = start_draft(options)
  var rng = random.new(options.seed)
  for learned in 0..options.max_rules {
    invariant rows.size == options.fixed.size + learned
    invariant is_sound_draft(rows, examples, options)

    rule =
      next_rule(examples, columns, left_by(rows, examples), options, strategy, edit rng) else break
    row = Row { rule, origin: :learned }
    proof adding_a_row(rows, row, examples)
    rows.push(row)
  }

  rows
}

fn check_fixed_rules(options: Options) fails ForbiddenInFixedRule {
  claim succeeds == every rule in options.fixed { avoids(rule.conditions, options.forbidden) }
  claim if fails ForbiddenInFixedRule { field, wording } {
    is_forbidden_in_rule(field, wording, options)
  }

  for rule in options.fixed {
    for condition in rule.conditions {
      if options.forbidden.has(condition.field) {
        fail ForbiddenInFixedRule { field: condition.field, wording: rule.wording }
      }
    }
  }
}
