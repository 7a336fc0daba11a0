// The terms and lemmas that the learner's proofs use for a list that isn't finished.
part of learner

// What holds of the rows before they have a fallback or counts.
spec fn is_sound_draft(rows: [Row], examples: [Example], options: Options) -> Bool {
  starts_with_fixed_rules(rows, options)
    and has_no_forbidden_field(rows, options)
    and (rows.size == options.fixed.size or left_count(rows, examples) > 0)
    and every at, row in rows {
      if at < options.fixed.size {
        row.origin is :fixed
      } else {
        row.origin is :learned
          and can_test_all(row.rule.conditions, examples)
          and row.rule.conditions.size <= options.max_conditions
          and coverage_of(rows, at, examples) >= max(options.min_coverage, 1)
          and gives_commonest_label(rows, at, examples)
      }
    }
}

// How many examples a rule would decide if it came after these rows.
spec fn coverage_below(rows: [Row], rule: Rule, examples: [Example]) -> Int {
  examples.count(example => rule.matches(example.record) and is_left(rows, example.record))
}

// How many of those have the label.
spec fn votes_below(rows: [Row], rule: Rule, label: Str, examples: [Example]) -> Int {
  examples.count(
    example => example.label == label
      and rule.matches(example.record)
      and is_left(rows, example.record)
  )
}

// Whether counting at these positions in the examples gives the same as counting what the rows
// leave of `seen`.
spec fn count_as_left(indexes: [Int], rows: [Row], examples: [Example], seen: [Example]) -> Bool {
  indexes.size == left_count(rows, seen)
    and (every label: Text {
      label_count(label, examples, indexes) == votes_left(rows, label, seen)
    })
    and every rule: Rule {
      match_count(rule, examples, indexes) == coverage_below(rows, rule, seen)
        and every label: Text {
          match_votes(rule, label, examples, indexes) == votes_below(rows, rule, label, seen)
        }
    }
}

// A new last row decides what it matches of the examples that were left, and disturbs no other.
proof fn adding_a_row(rows: [Row], row: Row, examples: [Example]) {
  spec longer = rows + [row]

  claim left_count(longer, examples)
    == left_count(rows, examples) - coverage_below(rows, row.rule, examples)
  claim coverage_of(longer, rows.size, examples) == coverage_below(rows, row.rule, examples)
  claim every label: Text {
    votes_at(longer, rows.size, label, examples) == votes_below(rows, row.rule, label, examples)
  }

  claim every at in 0..rows.size {
    coverage_of(longer, at, examples) == coverage_of(rows, at, examples)
      and gives_commonest_label(longer, at, examples) == gives_commonest_label(rows, at, examples)
  } by {
    later_rows_change_nothing(longer, rows, at, examples)
  }
}

// Without a row, those above it decide the same, and those below it and the fallback no fewer.
proof fn removing_a_row(rows: [Row], gone: Int, examples: [Example]) {
  require 0 <= gone < rows.size

  spec shorter = rows[..gone] + rows[gone + 1..]

  claim left_count(shorter, examples) >= left_count(rows, examples)
  claim every at in gone..shorter.size {
    coverage_of(shorter, at, examples) >= coverage_of(rows, at + 1, examples)
  }

  claim every at in 0..gone {
    coverage_of(shorter, at, examples) == coverage_of(rows, at, examples)
      and gives_commonest_label(shorter, at, examples) == gives_commonest_label(rows, at, examples)
  } by {
    later_rows_change_nothing(shorter, rows, at, examples)
  }
}

proof fn same_rules_leave_the_same(a: [Row], b: [Row], examples: [Example]) {
  require lists.have_same_rules(a, b)
  claim left_count(a, examples) == left_count(b, examples)
  claim every label: Text {
    votes_left(a, label, examples) == votes_left(b, label, examples)
  }
}
