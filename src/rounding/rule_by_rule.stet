// Rounds each of a list's learned rules by itself, from the top down.
import ../deciding { decide_same_examples, left_by }
import ../drafts/admission { admit, may_decide }
import ../drafts/drafts { adding_a_row, is_allowed, is_sound_draft, start_draft }
import ../drafts/finishing { finish, is_finished, is_rounded, learned_rules }
import ../lists { Row, RuleList }
import ../multiples { is_on_step }
import ../options { Options }
import ../promises { are_in_steps, avoids, learns_in_steps }
import ../records { Example }
import ../rules { Rule }
import ./one_rule { round_other_way, round_thresholds }

// `is_exact` is whether every rule decided the same examples once it was rounded.
pub data RoundedByRule { list: RuleList, is_exact: Bool }

pub fn round_rule_by_rule(
  finished: RuleList,
  examples: [Example],
  options: Options,
) -> RoundedByRule {
  proved require is_finished(finished.rows, examples, options)
  claim succeeds and is_rounded(result.list.rows, examples, options)
  claim if succeeds and not needs_rounding(finished.rows, options) {
    identical(result.list, finished) and result.is_exact
  }

  if not needs_rounding(finished.rows, options) {
    return RoundedByRule { list: finished, is_exact: true }
  }

  draft = draft_rounded(learned_rules(finished.rows, examples, options), examples, options)
  RoundedByRule {
    list: finish(draft, examples, options),
    is_exact: decide_same_examples(draft, finished.rows[..finished.rows.size - 1], examples),
  }
}

pub fn needs_rounding(rows: [Row], options: Options) -> Bool {
  claim result or learns_in_steps(rows, options)

  rows.any(
    row => row.origin is :learned
      and row.rule.conditions.any(
        condition => condition.test is :compare(_, threshold)
          and options.steps.get(condition.field) is some(step)
          and not is_on_step(threshold, step)
      )
  )
}

// Returns the fixed rules, and each of these that still keeps the promises once it's rounded. Even
// a rule with nothing to round is checked again, since other examples may now reach it.
pub fn draft_rounded(rules: [Rule], examples: [Example], options: Options) -> List<Row> {
  proved require every rule in options.fixed { avoids(rule.conditions, options.forbidden) }
  proved require every rule in rules { is_allowed(rule, examples, options) }
  claim is_sound_draft(result, examples, options) and result.size <= options.fixed.size + rules.size
  claim every row in result {
    row.origin is :fixed or are_in_steps(row.rule.conditions, options.steps)
  }

  var rows = start_draft(options)
  for at, learned in rules {
    invariant is_sound_draft(rows, examples, options) and rows.size <= options.fixed.size + at

    rule = round_rule(learned, examples, left_by(rows, examples), options) else continue
    row = Row { rule, origin: :learned }
    proof adding_a_row(rows, row, examples)
    rows.push(row)
  }

  rows
}

fn round_rule(learned: Rule, examples: [Example], reaching: [Int], options: Options) -> Rule? {
  proved require is_allowed(learned, examples, options)
  claim if result is some(rule) {
    is_allowed(rule, examples, options)
      and are_in_steps(rule.conditions, options.steps)
      and may_decide(rule, examples, reaching, options)
  }

  rounded = try round_thresholds(learned.conditions, options.steps, examples, reaching)
  if admit(rounded, learned.label, examples, reaching, options) is some(rule) { return rule }
  for at in 0..rounded.size {
    other = round_other_way(learned.conditions, rounded, at, options.steps) else continue
    if admit(other, learned.label, examples, reaching, options) is some(rule) { return rule }
  }

  none
}
