// What `learn` promises: which input it accepts, and what holds of the rows that it returns.
import ./conditions { Condition }
import ./lists {
  Row, coverage_of, decides, gives_commonest_label, has_exact_counts, mistakes_of, votes_at,
}
import ./meaning { can_test, is_finite }
import ./multiples { Step, is_multiple }
import ./options { Options }
import ./records { Example, Record, wins }
import ./rules { Rule }

pub spec fn is_good_input(examples: [Example], options: Options) -> Bool {
  not examples.is_empty()
    and has_good_fields(examples, options.forbidden)
    and has_good_steps(examples, options)
    and every rule in options.fixed {
      avoids(rule.conditions, options.forbidden) and can_test_all(rule.conditions, examples)
    }
}

// Each forbidden name is a field of some example, and all the other fields are usable.
pub spec fn has_good_fields(examples: [Example], forbidden: [Text]) -> Bool {
  every field: Text {
    if forbidden.has(field) {
      is_field(field, examples)
    } else {
      is_usable(field, examples) or not is_field(field, examples)
    }
  }
}

pub spec fn has_good_steps(examples: [Example], options: Options) -> Bool {
  every field, _ in options.steps {
    is_field(field, examples) and not is_step_for_categories(field, examples, options)
  }
}

// What a forbidden field holds doesn't count.
pub spec fn is_step_for_categories(field: Text, examples: [Example], options: Options) -> Bool {
  options.steps.has(field) and not options.forbidden.has(field) and has_category(field, examples)
}

// Whether the field is forbidden, and a fixed rule with this wording tests it.
pub spec fn is_forbidden_in_rule(field: Text, wording: Text, options: Options) -> Bool {
  options.forbidden.has(field) and any rule in options.fixed {
    rule.wording == wording and any condition in rule.conditions { condition.field == field }
  }
}

pub spec fn is_field(name: Str, examples: [Example]) -> Bool {
  any example in examples { example.record.has(name) }
}

pub spec fn is_usable(field: Str, examples: [Example]) -> Bool {
  not (has_number(field, examples) and has_category(field, examples))
    and every example in examples {
      example.record.get(field) is some(value) and is_finite(value)
    }
}

pub spec fn has_number(field: Str, examples: [Example]) -> Bool {
  any example in examples { example.record.get(field) is some(:number(_)) }
}

pub spec fn has_category(field: Str, examples: [Example]) -> Bool {
  any example in examples { example.record.get(field) is some(:category(_)) }
}

pub spec fn can_test_all(conditions: [Condition], examples: [Example]) -> Bool {
  every example in examples { can_test(conditions, example.record) }
}

pub spec fn keeps_promises(rows: [Row], examples: [Example], options: Options) -> Bool {
  has_exact_counts(rows, examples)
    and starts_with_fixed_rules(rows, options)
    and has_true_origins(rows, options)
    and has_no_forbidden_field(rows, options)
    and stays_within_limits(rows, options)
    and learns_good_groups(rows, examples, options)
    and has_best_labels(rows, examples)
    and has_best_fallback(rows, examples)
}

pub spec fn starts_with_fixed_rules(rows: [Row], options: Options) -> Bool {
  options.fixed.size <= rows.size
    and every at, rule in options.fixed { identical(rows[at].rule, rule) }
}

// Every row between the fixed rules and the fallback counts as learned, so none escapes the limits.
spec fn has_true_origins(rows: [Row], options: Options) -> Bool {
  options.fixed.size < rows.size and every at, row in rows {
    (row.origin is :fixed) == (at < options.fixed.size)
      and (row.origin is :fallback) == (at == rows.size - 1)
  }
}

pub spec fn has_no_forbidden_field(rows: [Row], options: Options) -> Bool {
  every row in rows { avoids(row.rule.conditions, options.forbidden) }
}

pub spec fn avoids(conditions: [Condition], forbidden: [Text]) -> Bool {
  every condition in conditions { not forbidden.has(condition.field) }
}

spec fn stays_within_limits(rows: [Row], options: Options) -> Bool {
  rows.size <= options.fixed.size + options.max_rules + 1 and every row in rows {
    if row.origin is :learned {
      row.covered >= max(options.min_coverage, 1)
        and row.rule.conditions.size <= options.max_conditions
    }
  }
}

pub spec fn learns_in_steps(rows: [Row], options: Options) -> Bool {
  every row in rows {
    row.origin is not :learned or are_in_steps(row.rule.conditions, options.steps)
  }
}

pub spec fn are_in_steps(conditions: [Condition], steps: Map<Text, Step>) -> Bool {
  every condition in conditions {
    if condition.test is :compare(_, threshold) and steps.get(condition.field) is some(step) {
      is_multiple(threshold, step)
    }
  }
}

// Whether the two lists give each example the same label.
pub spec fn labels_agree(a: [Row], b: [Row], examples: [Example]) -> Bool {
  every example in examples {
    every in_a: Int, in_b: Int {
      if decides(a, in_a, example.record) and decides(b, in_b, example.record) {
        a[in_a].rule.label == b[in_b].rule.label
      }
    }
  }
}

pub spec fn learns_good_groups(rows: [Row], examples: [Example], options: Options) -> Bool {
  every at, row in rows {
    row.origin is not :learned
      or has_good_groups(row.rule, rows[..at], examples, options.max_group_size)
  }
}

// Whether each of the rule's groups has an allowed size, and each name earns its place.
pub spec fn has_good_groups(rule: Rule, above: [Row], examples: [Example], max_size: Int) -> Bool {
  every place, condition in rule.conditions {
    if condition.test is :is_one_of(names) | :is_not_one_of(names) {
      2 <= names.size <= max_size
        and every name in names { backers_below(above, rule, place, name, examples) >= 2 }
    }
  }
}

pub spec fn backers_below(
  rows: [Row],
  rule: Rule,
  place: Int,
  name: Text,
  examples: [Example],
) -> Int {
  examples.count(example => backs(example, rule, place, name) and is_left(rows, example.record))
}

// Whether the example speaks for having the name in the group at this place in the rule.
pub spec fn backs(example: Example, rule: Rule, place: Int, name: Text) -> Bool {
  group = rule.conditions.get(place) else return false
  example.record.get(group.field) is some(:category(category))
    and category == name
    and (every at, other in rule.conditions { at == place or other.holds(example.record) })
    and if group.test is :is_one_of(_) {
      example.label == rule.label
    } else {
      example.label != rule.label
    }
}

spec fn has_best_labels(rows: [Row], examples: [Example]) -> Bool {
  every at, row in rows {
    row.origin is not :learned or gives_commonest_label(rows, at, examples)
  }
}

// The last learned rule has to leave the fallback some examples, and give another label.
spec fn has_best_fallback(rows: [Row], examples: [Example]) -> Bool {
  fallback = rows.last() else return false
  above = rows[..rows.size - 1]
  if above.last() is some(row) and row.origin is :learned {
    if left_count(above, examples) == 0 or row.rule.label == fallback.rule.label { return false }
  }

  is_best_fallback(fallback.rule.label, above, examples)
}

// The examples that the rows leave choose the label. If there are none, all the examples do.
pub spec fn is_best_fallback(label: Str, rows: [Row], examples: [Example]) -> Bool {
  if left_count(rows, examples) > 0 {
    wins_below(rows, label, examples)
  } else {
    wins_below([], label, examples)
  }
}

spec fn wins_below(rows: [Row], label: Str, examples: [Example]) -> Bool {
  every other: Text {
    wins(label, votes_left(rows, label, examples), other, votes_left(rows, other, examples))
  }
}

pub spec fn left_count(rows: [Row], examples: [Example]) -> Int {
  examples.count(example => is_left(rows, example.record))
}

pub spec fn votes_left(rows: [Row], label: Str, examples: [Example]) -> Int {
  examples.count(example => is_left(rows, example.record) and example.label == label)
}

pub spec fn is_left(rows: [Row], record: Record) -> Bool {
  every row in rows { not row.rule.matches(record) }
}

// A row decides each example that reaches it rightly or wrongly, or else leaves it to the next.
pub proof fn decided_or_left(rows: [Row], at: Int, examples: [Example]) {
  require 0 <= at < rows.size
  claim left_count(rows[..at], examples)
    == left_count(rows[..at + 1], examples) + coverage_of(rows, at, examples)
  claim coverage_of(rows, at, examples)
    == votes_at(rows, at, rows[at].rule.label, examples) + mistakes_of(rows, at, examples)
  claim every label: Text {
    votes_left(rows[..at], label, examples)
      == votes_left(rows[..at + 1], label, examples) + votes_at(rows, at, label, examples)
  }
}
