// A draft is the fixed rules and some learned ones, before they have a fallback or counts.
import ../counting { coverage_below, votes_below }
import ../deciding { left_by }
import ../lists { Row, coverage_of, gives_commonest_label, later_rows_change_nothing, votes_at }
import ../options { Options }
import ../promises {
  avoids, can_test_all, has_good_groups, has_no_forbidden_field, left_count,
  starts_with_fixed_rules,
}
import ../records { Example }
import ../rules { Rule }
import ./admission { admit, may_decide }

pub fn start_draft(options: Options) -> List<Row> {
  options.fixed.map(rule => Row { rule, origin: :fixed })
}

// Drafts the rules again after the list has changed, since other examples may now reach them. Each
// that no longer keeps the promises is left out.
pub fn recheck(rules: [Rule], examples: [Example], options: Options) -> List<Row> {
  proved require every rule in options.fixed { avoids(rule.conditions, options.forbidden) }
  proved require every rule in rules { is_allowed(rule, examples, options) }
  claim is_sound_draft(result, examples, options) and result.size <= options.fixed.size + rules.size

  var rows = start_draft(options)
  for at, learned in rules {
    invariant is_sound_draft(rows, examples, options) and rows.size <= options.fixed.size + at

    rule = readmit(learned, examples, left_by(rows, examples), options) else continue
    row = Row { rule, origin: :learned }
    proof adding_a_row(rows, row, examples)
    rows.push(row)
  }

  rows
}

// A rule that decides nothing goes, though losing names from `is not one of` might widen it.
fn readmit(learned: Rule, examples: [Example], reaching: [Int], options: Options) -> Rule? {
  proved require is_allowed(learned, examples, options)
  claim if result is some(rule) {
    is_allowed(rule, examples, options) and may_decide(rule, examples, reaching, options)
  }

  if not reaching.any(index => learned.matches(examples[index].record)) { return none }
  admit(learned.conditions, learned.label, examples, reaching, options)
}

pub spec fn is_sound_draft(rows: [Row], examples: [Example], options: Options) -> Bool {
  starts_with_fixed_rules(rows, options)
    and has_no_forbidden_field(rows, options)
    and (rows.size == options.fixed.size or left_count(rows, examples) > 0)
    and every at, row in rows {
      if at < options.fixed.size {
        row.origin is :fixed
      } else {
        row.origin is :learned
          and can_test_all(row.rule.conditions, examples)
          and row.rule.conditions.size <= options.max_conditions
          and coverage_of(rows, at, examples) >= max(options.min_coverage, 1)
          and gives_commonest_label(rows, at, examples)
          and has_good_groups(row.rule, rows[..at], examples, options.max_group_size)
      }
    }
}

// What has to hold of a learned rule, whichever examples reach it.
pub spec fn is_allowed(rule: Rule, examples: [Example], options: Options) -> Bool {
  rule.conditions.size <= options.max_conditions
    and avoids(rule.conditions, options.forbidden)
    and can_test_all(rule.conditions, examples)
}

// A new last row decides what it matches of the examples that were left, and disturbs no other.
pub proof fn adding_a_row(rows: [Row], row: Row, examples: [Example]) {
  spec longer = rows + [row]

  claim left_count(longer, examples)
    == left_count(rows, examples) - coverage_below(rows, row.rule, examples)
  claim coverage_of(longer, rows.size, examples) == coverage_below(rows, row.rule, examples)
  claim every label: Text {
    votes_at(longer, rows.size, label, examples) == votes_below(rows, row.rule, label, examples)
  }

  claim every at in 0..rows.size {
    coverage_of(longer, at, examples) == coverage_of(rows, at, examples)
      and gives_commonest_label(longer, at, examples) == gives_commonest_label(rows, at, examples)
  } by {
    later_rows_change_nothing(longer, rows, at, examples)
  }
}
