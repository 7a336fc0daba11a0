// Puts a finished list's learned thresholds in the caller's steps.
part of learner

fn needs_rounding(rows: [Row], options: Options) -> Bool {
  claim result or learns_in_steps(rows, options)

  rows.any(
    row => row.origin is :learned
      and row.rule.conditions.any(
        condition => condition.test is :compare(_, _) and options.steps.has(condition.field)
      )
  )
}

// Returns the fixed rules, and each learned rule that still keeps the promises once it's rounded.
// Even a rule with nothing to round is checked again, since other examples may now reach it.
fn round_rules(finished: [Row], examples: [Example], options: Options) -> List<Row> {
  proved require keeps_promises(finished, examples, options)
  proved require every example in examples { can_run(finished, example.record) }
  claim is_sound_draft(result, examples, options) and result.size < finished.size
  claim learns_in_steps(result, options)

  var rows = options.fixed.map(rule => Row { rule, origin: :fixed })
  for at in options.fixed.size..finished.size - 1 {
    invariant is_sound_draft(rows, examples, options) and rows.size <= at
    invariant learns_in_steps(rows, options)

    rule = round_rule(finished[at].rule, examples, left_by(rows, examples), options) else continue
    row = Row { rule, origin: :learned }
    proof adding_a_row(rows, row, examples)
    rows.push(row)
  }

  rows
}

fn round_rule(learned: Rule, examples: [Example], reaching: [Int], options: Options) -> Rule? {
  proved require avoids(learned.conditions, options.forbidden)
  proved require can_test_all(learned.conditions, examples)
  claim if result is some(rule) {
    rule.conditions.size <= learned.conditions.size
      and avoids(rule.conditions, options.forbidden)
      and can_test_all(rule.conditions, examples)
      and are_in_steps(rule.conditions, options.steps)
      and max(options.min_coverage, 1) <= match_count(rule, examples, reaching) < reaching.size
      and has_commonest_label(rule, examples, reaching)
      and are_groups_backed(rule, examples, reaching, options.max_group_size)
  }

  cases = cases_at(reaching, learned.label, examples)
  rounded = try round_thresholds(learned.conditions, options.steps, examples, cases)
  rule = Rule.new(try shorten_groups(rounded, examples, cases), learned.label)
  if votes_if_allowed(rule, examples, reaching, options.min_coverage) is none { return none }
  if has_sound_groups(rule, examples, reaching, options.max_group_size) { rule } else { none }
}
