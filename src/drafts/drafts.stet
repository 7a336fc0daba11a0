// A draft is the fixed rules and some learned ones, before they have a fallback or counts.
import ../lists { Row, coverage_of, gives_commonest_label }
import ../options { Options }
import ../promises {
  avoids, can_test_all, has_good_groups, has_no_forbidden_field, left_count,
  starts_with_fixed_rules,
}
import ../records { Example }
import ../rules { Rule }

pub fn start_draft(options: Options) -> List<Row> {
  options.fixed.map(rule => Row { rule, origin: :fixed })
}

pub spec fn is_sound_draft(rows: [Row], examples: [Example], options: Options) -> Bool {
  starts_with_fixed_rules(rows, options)
    and has_no_forbidden_field(rows, options)
    and (rows.size == options.fixed.size or left_count(rows, examples) > 0)
    and every at, row in rows {
      if at < options.fixed.size {
        row.origin is :fixed
      } else {
        row.origin is :learned
          and can_test_all(row.rule.conditions, examples)
          and row.rule.conditions.size <= options.max_conditions
          and coverage_of(rows, at, examples) >= max(options.min_coverage, 1)
          and gives_commonest_label(rows, at, examples)
          and has_good_groups(row.rule, rows[..at], examples, options.max_group_size)
      }
    }
}

// What has to hold of a learned rule, whichever examples reach it.
pub spec fn is_allowed(rule: Rule, examples: [Example], options: Options) -> Bool {
  rule.conditions.size <= options.max_conditions
    and avoids(rule.conditions, options.forbidden)
    and can_test_all(rule.conditions, examples)
}
