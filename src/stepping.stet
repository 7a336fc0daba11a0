// Puts a finished list's learned thresholds in the caller's steps.
part of learner

fn needs_rounding(rows: [Row], options: Options) -> Bool {
  rows.any(
    row => row.origin is :learned
      and row.rule.conditions.any(
        condition => condition.test is :compare(_, _) and options.steps.has(condition.field)
      )
  )
}

// Returns the fixed rules, and each learned rule that still keeps the promises once it's rounded.
// Even a rule with nothing to round is checked again, since other examples may now reach it.
fn round_rules(finished: [Row], examples: [Example], options: Options) -> List<Row> {
  var rows = options.fixed.map(rule => Row { rule, origin: :fixed })
  for learned in finished[options.fixed.size..finished.size - 1] {
    rule = round_rule(learned.rule, examples, left_by(rows, examples), options) else continue
    rows.push(Row { rule, origin: :learned })
  }

  rows
}

fn round_rule(learned: Rule, examples: [Example], reaching: [Int], options: Options) -> Rule? {
  cases = cases_at(reaching, learned.label, examples)
  rounded = try round_thresholds(learned.conditions, options.steps, examples, cases)
  needed = drop_idle_exclusions(rounded, examples, cases)
  rule = Rule.new(try shorten_groups(needed, examples, cases), learned.label)
  if votes_if_allowed(rule, examples, reaching, options.min_coverage) is none { return none }
  if has_sound_groups(rule, examples, reaching, options.max_group_size) { rule } else { none }
}
