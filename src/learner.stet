// Learns a rule list, by adding one rule at a time below the fixed ones.
import random
import ./cases { cases_at }
import ./conditions { Condition }
import ./counting { count_as_decided, coverage_below, right_count, right_without, votes_below }
import ./deciding {
  decide_same_examples, decided_by, deciding_rows, give_same_labels, label_for, left_by,
}
import ./drafts/admission { admit, may_decide }
import ./fields { allowed_fields, check_steps }
import ./groups/earning { has_sound_groups }
import ./groups/shortening { is_shortened_from, shorten_groups }
import ./harms { gets_right, has_no_harmful_rule, is_harmful, mistake_count }
import ./lists {
  Row, RuleList, can_run, close, coverage_of, decides, first_match, gives_commonest_label,
  later_rows_change_nothing, votes_at,
}
import ./meaning { has_flaw_at }
import ./multiples { Step, is_on_step }
import ./options { Options }
import ./problems {
  BadExample, ForbiddenInFixedRule, NoExamples, StepForCategories, UnknownForbiddenField,
  UnknownStepField,
}
import ./promises {
  are_in_steps, avoids, can_test_all, decided_or_left, has_good_groups, has_no_forbidden_field,
  is_best_fallback, is_field, is_forbidden_in_rule, is_good_input, is_left, is_step_for_categories,
  keeps_promises, labels_agree, learns_in_steps, left_count, starts_with_fixed_rules, votes_left,
}
import ./records { Example, commonest_label, label_count, label_counts }
import ./rounding/one_rule { round_other_way, round_thresholds }
import ./rules { Rule }
import ./search/candidates { Strategy, next_rule }
import ./search/columns { Column }
import ./search/growth { tests_only }
import ./tiers/order { count_before_rounding, count_kept, lost_tier }
import ./tiers/placements { Placement }
import ./tiers/tiers { RowId, Tier, Tiers }

part drafts, mending, ordering, stepping, trimming

pub fn learn(examples: [Example], options: Options) -> RuleList {
  claim succeeds == is_good_input(examples, options)
  claim if fails BadExample { index, field, flaw } { has_flaw_at(examples, index, field, flaw) }
  claim if fails NoExamples {} { examples.is_empty() }
  claim if fails UnknownForbiddenField { field } {
    options.forbidden.has(field) and not is_field(field, examples)
  }

  claim if fails ForbiddenInFixedRule { field, wording } {
    is_forbidden_in_rule(field, wording, options)
  }

  claim if fails UnknownStepField { field } {
    options.steps.has(field) and not is_field(field, examples)
  }

  claim if fails StepForCategories { field } { is_step_for_categories(field, examples, options) }

  claim if succeeds {
    every example in examples { can_run(result.rows, example.record) }
  }

  claim if succeeds { keeps_promises(result.rows, examples, options) }
  claim if succeeds { has_no_harmful_rule(result.rows, examples) }
  claim if succeeds { learns_in_steps(result.rows, options) }

  if examples.is_empty() { fail NoExamples {} }
  check_fixed_rules(options)
  columns = allowed_fields(examples, options.forbidden).map(field => Column.new(field, examples))
  check_steps(examples, options)

  // A bold rule may sweep up examples that no later rule can then put right, and careful ones may
  // run out of room. Only the finished lists show which was better.
  bold = finish(cover(examples, columns, options, :bold), examples, options)
  careful = finish(cover(examples, columns, options, :careful), examples, options)
  found = if burden(careful) < burden(bold) { careful } else { bold }
  best = add_sure_rules(found, examples, columns, options)

  // Rounding comes last. If the search saw the mistakes that it leaves, it would keep proposing the
  // threshold that mends them, and miss the smaller rules.
  round_list(best, examples, options)
}

// Another condition to read is worth it if it saves more than one mistake.
fn burden(list: RuleList) -> Int {
  list.rows.sum(row => row.mistakes + row.rule.conditions.size)
}

fn total_mistakes(list: RuleList) -> Int { list.rows.sum(row => row.mistakes) }

fn learned_rules(finished: [Row], examples: [Example], options: Options) -> List<Rule> {
  proved require is_finished(finished, examples, options)
  claim result.size == finished.size - options.fixed.size - 1
  claim every rule in result { is_allowed(rule, examples, options) }

  finished[options.fixed.size..finished.size - 1].map(row => row.rule)
}

// Returns the fixed rules, and then each rule that's learned from what those above it leave.
fn cover(
  examples: [Example],
  columns: [Column],
  options: Options,
  strategy: Strategy,
) -> List<Row> {
  proved require every rule in options.fixed { avoids(rule.conditions, options.forbidden) }
  proved require every column in columns { not options.forbidden.has(column.field) }
  proved require every column in columns { column.agrees_with(examples) }
  claim is_sound_draft(result, examples, options)
  claim result.size <= options.fixed.size + options.max_rules

  var rows = options.fixed.map(rule => Row { rule, origin: :fixed })
  var rng = random.new(options.seed)
  for learned in 0..options.max_rules {
    invariant rows.size == options.fixed.size + learned
    invariant is_sound_draft(rows, examples, options)

    rule =
      next_rule(examples, columns, left_by(rows, examples), options, strategy, edit rng) else break
    row = Row { rule, origin: :learned }
    proof adding_a_row(rows, row, examples)
    rows.push(row)
  }

  rows
}

// Drops the needless rules, and adds the fallback and the counts.
fn finish(rows: [Row], examples: [Example], options: Options) -> RuleList {
  proved require is_sound_draft(rows, examples, options)
  proved require rows.size <= options.fixed.size + options.max_rules
  claim succeeds == every rule in options.fixed { can_test_all(rule.conditions, examples) }
  claim if fails BadExample { index, field, flaw } { has_flaw_at(examples, index, field, flaw) }
  claim if succeeds {
    every example in examples { can_run(result.rows, example.record) }
  }

  claim if succeeds { keeps_promises(result.rows, examples, options) }
  claim if succeeds { has_no_harmful_rule(result.rows, examples) }
  claim if succeeds and learns_in_steps(rows, options) { learns_in_steps(result.rows, options) }

  fallback = fallback_for(rows, examples)
  needed = trim(rows, fallback, examples, options)
  list = close(copy needed, fallback).recount(examples)

  prove every at in 0..needed.size {
    list.rows[at].covered == coverage_of(needed, at, examples)
      and gives_commonest_label(list.rows, at, examples)
        == gives_commonest_label(needed, at, examples)
  } by {
    later_rows_change_nothing(list.rows, needed, at, examples)
  }

  prove every at in options.fixed.size..needed.size {
    has_good_groups(list.rows[at].rule, list.rows[..at], examples, options.max_group_size)
  } by {
    groups_stay_good(needed[at].rule, needed[..at], list.rows[..at], examples, options)
  }

  prove every at in options.fixed.size..needed.size {
    not is_harmful(list.rows[..needed.size], at, fallback, examples)
  } by {
    same_rules_do_the_same_harm(list.rows[..needed.size], needed, at, fallback, examples)
  }

  proof same_rules_leave_the_same(list.rows[..needed.size], needed, examples)
  list
}

fn fallback_for(rows: [Row], examples: [Example]) -> Text {
  claim is_best_fallback(result, rows, examples)

  commonest_label(examples, left_by(rows, examples))
    else commonest_label(examples, left_by([], examples))
    else panic("`learn` refuses to start without examples")
}

fn check_fixed_rules(options: Options) fails ForbiddenInFixedRule {
  claim succeeds == every rule in options.fixed { avoids(rule.conditions, options.forbidden) }
  claim if fails ForbiddenInFixedRule { field, wording } {
    is_forbidden_in_rule(field, wording, options)
  }

  for rule in options.fixed {
    for condition in rule.conditions {
      if options.forbidden.has(condition.field) {
        fail ForbiddenInFixedRule { field: condition.field, wording: rule.wording }
      }
    }
  }
}
