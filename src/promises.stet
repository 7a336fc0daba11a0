// What `learn` promises of the rows that it returns.
import ./conditions { Condition }
import ./lists { Row, has_exact_counts }
import ./options { Options }
import ./records { Example }

pub spec fn keeps_promises(rows: [Row], examples: [Example], options: Options) -> Bool {
  has_exact_counts(rows, examples)
    and starts_with_fixed_rules(rows, options)
    and has_true_origins(rows, options)
    and has_no_forbidden_field(rows, options)
    and stays_within_limits(rows, options)
}

pub spec fn starts_with_fixed_rules(rows: [Row], options: Options) -> Bool {
  options.fixed.size <= rows.size
    and every at, rule in options.fixed { identical(rows[at].rule, rule) }
}

// Every row between the fixed rules and the fallback counts as learned, so none escapes the limits.
spec fn has_true_origins(rows: [Row], options: Options) -> Bool {
  options.fixed.size < rows.size and every at, row in rows {
    (row.origin is :fixed) == (at < options.fixed.size)
      and (row.origin is :fallback) == (at == rows.size - 1)
  }
}

pub spec fn has_no_forbidden_field(rows: [Row], options: Options) -> Bool {
  every row in rows { avoids(row.rule.conditions, options.forbidden) }
}

pub spec fn avoids(conditions: [Condition], forbidden: [Text]) -> Bool {
  every condition in conditions { not forbidden.has(condition.field) }
}

spec fn stays_within_limits(rows: [Row], options: Options) -> Bool {
  rows.size <= options.fixed.size + options.max_rules + 1 and every row in rows {
    if row.origin is :learned {
      row.covered >= options.min_coverage and row.rule.conditions.size <= options.max_conditions
    }
  }
}
