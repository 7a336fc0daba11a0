// What stays true of a draft when a row is added, removed or reworded.
import ../counting { right_without }
import ../groups/shortening { is_shortened_from }
import ../harms { gets_right, is_harmful, mistake_count }
import ../lists {
  Row, coverage_of, decides, gives_commonest_label, have_same_rules, later_rows_change_nothing,
  votes_at,
}
import ../options { Options }
import ../promises { has_good_groups, is_left, left_count, votes_left }
import ../records { Example }
import ../rules { Rule }
import ./drafts { is_sound_draft }

// Without a row, those above it decide the same, and those below it and the fallback no fewer.
pub proof fn removing_a_row(rows: [Row], gone: Int, examples: [Example]) {
  require 0 <= gone < rows.size

  spec shorter = rows[..gone] + rows[gone + 1..]

  claim left_count(shorter, examples) >= left_count(rows, examples)
  claim every at in gone..shorter.size {
    coverage_of(shorter, at, examples) >= coverage_of(rows, at + 1, examples)
  }

  claim every at in 0..gone {
    coverage_of(shorter, at, examples) == coverage_of(rows, at, examples)
      and gives_commonest_label(shorter, at, examples) == gives_commonest_label(rows, at, examples)
  } by {
    later_rows_change_nothing(shorter, rows, at, examples)
  }
}

// Without a row, only the examples that it decided can change from right to wrong, or back.
pub proof fn mistakes_without_a_row(rows: [Row], gone: Int, fallback: Str, examples: [Example]) {
  require 0 <= gone < rows.size
  claim mistake_count(rows[..gone] + rows[gone + 1..], fallback, examples)
      + right_without(rows, gone, fallback, examples)
    == mistake_count(rows, fallback, examples)
      + votes_at(rows, gone, rows[gone].rule.label, examples)
  decreases examples.size

  if examples.last() is some(last) {
    only_its_own_change(rows, gone, fallback, last)
    mistakes_without_a_row(rows, gone, fallback, examples[..examples.size - 1])
  }
}

proof fn only_its_own_change(rows: [Row], gone: Int, fallback: Str, example: Example) {
  require 0 <= gone < rows.size

  spec is_right_without = gets_right(rows[..gone] + rows[gone + 1..], fallback, example)

  claim if decides(rows, gone, example.record) {
    is_right_without == gets_right(rows[gone + 1..], fallback, example)
      and gets_right(rows, fallback, example) == (example.label == rows[gone].rule.label)
  } else {
    is_right_without == gets_right(rows, fallback, example)
  }
}

pub proof fn same_rules_leave_the_same(a: [Row], b: [Row], examples: [Example]) {
  require have_same_rules(a, b)
  claim left_count(a, examples) == left_count(b, examples)
  claim every label: Text {
    votes_left(a, label, examples) == votes_left(b, label, examples)
  }
}

pub proof fn same_rules_do_the_same_harm(
  a: [Row],
  b: [Row],
  at: Int,
  fallback: Str,
  examples: [Example],
) {
  require have_same_rules(a, b), 0 <= at < a.size
  claim is_harmful(a, at, fallback, examples) == is_harmful(b, at, fallback, examples)

  spec fewer_a = a[..at] + a[at + 1..]
  spec fewer_b = b[..at] + b[at + 1..]
  same_rules_err_alike(a, b, fallback, examples)
  same_rules_leave_the_same(fewer_a, fewer_b, examples)
  prove every later in 0..fewer_a.size {
    gives_commonest_label(fewer_a, later, examples)
      == gives_commonest_label(fewer_b, later, examples)
  } by {
    later_rows_change_nothing(fewer_a, fewer_b, later, examples)
  }
}

proof fn same_rules_err_alike(a: [Row], b: [Row], fallback: Str, examples: [Example]) {
  require have_same_rules(a, b)
  claim mistake_count(a, fallback, examples) == mistake_count(b, fallback, examples)
}

// A name that has earned its place keeps it if more examples reach its rule.
pub proof fn groups_stay_good(
  rule: Rule,
  before: [Row],
  after: [Row],
  examples: [Example],
  options: Options,
) {
  require has_good_groups(rule, before, examples, options.max_group_size)
  require every example in examples {
    if is_left(before, example.record) { is_left(after, example.record) }
  }

  claim has_good_groups(rule, after, examples, options.max_group_size)
}

// Whether each example is decided at the same position in both.
spec fn decide_alike(a: [Row], b: [Row], examples: [Example]) -> Bool {
  a.size == b.size and every at in 0..=a.size {
    every example in examples {
      is_left(a[..at], example.record) == is_left(b[..at], example.record)
    }
  }
}

// Swapping a rule for one that matches the same of the examples that reach it changes no count.
proof fn swapping_a_rule(rows: [Row], swapped: [Row], changed: Int, examples: [Example]) {
  require 0 <= changed < rows.size, swapped.size == rows.size
  require every at in 0..rows.size { at == changed or identical(rows[at].rule, swapped[at].rule) }
  require match_alike(rows[changed].rule, swapped[changed].rule, rows[..changed], examples)
  claim decide_alike(rows, swapped, examples)
  claim leave_alike(swapped, rows, examples)
  claim every at in 0..rows.size {
    coverage_of(swapped, at, examples) == coverage_of(rows, at, examples) and every label: Text {
      votes_at(swapped, at, label, examples) == votes_at(rows, at, label, examples)
    }
  }
}

spec fn match_alike(a: Rule, b: Rule, above: [Row], examples: [Example]) -> Bool {
  every example in examples {
    if is_left(above, example.record) { a.matches(example.record) == b.matches(example.record) }
  }
}

pub spec fn leave_alike(a: [Row], b: [Row], examples: [Example]) -> Bool {
  left_count(a, examples) == left_count(b, examples) and every label: Text {
    votes_left(a, label, examples) == votes_left(b, label, examples)
  }
}

pub spec fn is_good_twin(
  twin: Rule,
  rule: Rule,
  above: [Row],
  examples: [Example],
  max_group_size: Int,
) -> Bool {
  twin.label == rule.label
    and is_shortened_from(twin.conditions, rule.conditions)
    and match_alike(rule, twin, above, examples)
    and has_good_groups(twin, above, examples, max_group_size)
}

pub proof fn rewording_a_row(
  rows: [Row],
  reworded: [Row],
  changed: Int,
  examples: [Example],
  options: Options,
) {
  require is_sound_draft(rows, examples, options)
  require options.fixed.size <= changed < rows.size, reworded.size == rows.size
  require every at in 0..rows.size { at == changed or identical(rows[at], reworded[at]) }
  require reworded[changed].origin is :learned
  require is_good_twin(
    reworded[changed].rule,
    rows[changed].rule,
    rows[..changed],
    examples,
    options.max_group_size,
  )
  claim is_sound_draft(reworded, examples, options) and leave_alike(reworded, rows, examples)

  swapping_a_rule(rows, reworded, changed, examples)
  prove every at in options.fixed.size..rows.size {
    has_good_groups(reworded[at].rule, reworded[..at], examples, options.max_group_size)
  } by {
    groups_stay_good(reworded[at].rule, rows[..at], reworded[..at], examples, options)
  }
}
