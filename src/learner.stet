// Learns a rule list, by adding one rule at a time below the fixed ones.
import random
import ./columns { Column }
import ./fields { allowed_fields }
import ./lists {
  Row, RuleList, close, coverage_of, gives_commonest_label, later_rows_change_nothing, votes_at,
}
import ./options { Options }
import ./problems { ForbiddenInFixedRule, NoExamples }
import ./promises {
  avoids, can_test_all, has_no_forbidden_field, is_best_fallback, is_good_input, is_left,
  keeps_promises, left_count, starts_with_fixed_rules, votes_left,
}
import ./records { Example, commonest_label, label_count }
import ./rules { Rule }
import ./search { match_count, match_votes, next_rule }

pub fn learn(examples: [Example], options: Options) -> RuleList {
  claim succeeds == is_good_input(examples, options)
  claim if succeeds { keeps_promises(result.rows, examples, options) }

  usual_label = commonest_label(examples, left_by([], examples)) else fail NoExamples {}
  check_fixed_rules(options)
  columns = allowed_fields(examples, options.forbidden).map(field => Column.new(field, examples))
  rows = cover(examples, columns, options)
  fallback = commonest_label(examples, left_by(rows, examples)) else usual_label
  finish(rows, fallback, examples, options)
}

// Returns the fixed rules, and then each rule that's learned from what those above it leave.
fn cover(examples: [Example], columns: [Column], options: Options) -> List<Row> {
  proved require every rule in options.fixed { avoids(rule.conditions, options.forbidden) }
  proved require every column in columns { not options.forbidden.has(column.field) }
  proved require every column in columns { column.agrees_with(examples) }
  claim is_sound_draft(result, examples, options)
  claim result.size <= options.fixed.size + options.max_rules

  var rows = options.fixed.map(rule => Row { rule, origin: :fixed })
  var rng = random.new(options.seed)
  for learned in 0..options.max_rules {
    invariant rows.size == options.fixed.size + learned
    invariant is_sound_draft(rows, examples, options)

    rule = next_rule(examples, columns, left_by(rows, examples), options, edit rng) else break
    row = Row { rule, origin: :learned }
    proof adding_a_row(rows, row, examples)
    rows.push(row)
  }

  rows
}

// Adds the fallback and the counts.
fn finish(rows: [Row], fallback: Str, examples: [Example], options: Options) -> RuleList {
  proved require is_sound_draft(rows, examples, options)
  proved require rows.size <= options.fixed.size + options.max_rules
  proved require is_best_fallback(fallback, rows, examples)
  claim succeeds == every rule in options.fixed { can_test_all(rule.conditions, examples) }
  claim if succeeds { keeps_promises(result.rows, examples, options) }

  // A rule just above the fallback changes no decision if it gives the same label.
  var needed = rows.size
  while needed > options.fixed.size and rows[needed - 1].rule.label == fallback {
    invariant is_best_fallback(fallback, rows[..needed], examples)
    invariant needed == options.fixed.size or left_count(rows[..needed], examples) > 0

    needed -= 1
    proof dropping_a_row(rows, needed, examples)
  }

  list = close(rows[..needed], fallback).recount(examples)

  prove every at in 0..needed {
    list.rows[at].covered == coverage_of(rows, at, examples)
      and gives_commonest_label(list.rows, at, examples)
        == gives_commonest_label(rows, at, examples)
  } by {
    later_rows_change_nothing(list.rows, rows, at, examples)
  }

  proof same_rules_leave_the_same(list.rows[..needed], rows[..needed], examples)
  list
}

// Returns the positions of the examples that match none of the rules.
fn left_by(rows: [Row], examples: [Example]) -> List<Int> {
  claim result.size == left_count(rows, examples)
  claim every label: Text {
    label_count(label, examples, result) == votes_left(rows, label, examples)
  }

  claim every rule: Rule {
    match_count(rule, examples, result) == coverage_below(rows, rule, examples)
  }

  claim every rule: Rule {
    every label: Text {
      match_votes(rule, label, examples, result) == votes_below(rows, rule, label, examples)
    }
  }

  var left = List<Int>()
  for index, example in examples {
    invariant left.size == left_count(rows, examples[..index])
    invariant every label: Text {
      label_count(label, examples, left) == votes_left(rows, label, examples[..index])
    }

    invariant every rule: Rule {
      match_count(rule, examples, left) == coverage_below(rows, rule, examples[..index])
    }

    invariant every rule: Rule {
      every label: Text {
        match_votes(rule, label, examples, left)
          == votes_below(rows, rule, label, examples[..index])
      }
    }

    if not rows.any(row => row.rule.matches(example.record)) { left.push(index) }
  }

  left
}

fn check_fixed_rules(options: Options) fails ForbiddenInFixedRule {
  claim succeeds == every rule in options.fixed { avoids(rule.conditions, options.forbidden) }

  for rule in options.fixed {
    for condition in rule.conditions {
      if options.forbidden.has(condition.field) {
        fail ForbiddenInFixedRule { field: condition.field, wording: rule.wording }
      }
    }
  }
}

// What holds of the rows before they have a fallback or counts.
spec fn is_sound_draft(rows: [Row], examples: [Example], options: Options) -> Bool {
  starts_with_fixed_rules(rows, options)
    and has_no_forbidden_field(rows, options)
    and (rows.size == options.fixed.size or left_count(rows, examples) > 0)
    and every at, row in rows {
      if at < options.fixed.size {
        row.origin is :fixed
      } else {
        row.origin is :learned
          and can_test_all(row.rule.conditions, examples)
          and row.rule.conditions.size <= options.max_conditions
          and coverage_of(rows, at, examples) >= max(options.min_coverage, 1)
          and gives_commonest_label(rows, at, examples)
      }
    }
}

// How many examples a rule would decide if it came after these rows.
spec fn coverage_below(rows: [Row], rule: Rule, examples: [Example]) -> Int {
  examples.count(example => rule.matches(example.record) and is_left(rows, example.record))
}

// How many of those have the label.
spec fn votes_below(rows: [Row], rule: Rule, label: Str, examples: [Example]) -> Int {
  examples.count(
    example => example.label == label
      and rule.matches(example.record)
      and is_left(rows, example.record)
  )
}

// A new last row decides what it matches of the examples that were left, and disturbs no other.
proof fn adding_a_row(rows: [Row], row: Row, examples: [Example]) {
  spec longer = rows + [row]

  claim left_count(longer, examples)
    == left_count(rows, examples) - coverage_below(rows, row.rule, examples)
  claim coverage_of(longer, rows.size, examples) == coverage_below(rows, row.rule, examples)
  claim every label: Text {
    votes_at(longer, rows.size, label, examples) == votes_below(rows, row.rule, label, examples)
  }

  claim every at in 0..rows.size {
    coverage_of(longer, at, examples) == coverage_of(rows, at, examples)
      and gives_commonest_label(longer, at, examples) == gives_commonest_label(rows, at, examples)
  } by {
    later_rows_change_nothing(longer, rows, at, examples)
  }
}

// Without the row at this position, what it decided is left as well.
proof fn dropping_a_row(rows: [Row], at: Int, examples: [Example]) {
  require 0 <= at < rows.size
  claim left_count(rows[..at], examples) >= left_count(rows[..at + 1], examples)
  claim every label: Text {
    votes_left(rows[..at], label, examples)
      == votes_left(rows[..at + 1], label, examples) + votes_at(rows, at, label, examples)
  }
}

proof fn same_rules_leave_the_same(a: [Row], b: [Row], examples: [Example]) {
  require lists.have_same_rules(a, b)
  claim left_count(a, examples) == left_count(b, examples)
  claim every label: Text {
    votes_left(a, label, examples) == votes_left(b, label, examples)
  }
}
