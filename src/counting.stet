// The code counts over examples' positions, and the promises count over the examples themselves.
// These terms let the proofs say that the two agree.
import ./groups/earning { backer_count }
import ./harms { gets_right }
import ./lists { Row, decides, votes_at }
import ./promises { backers_below, is_left, left_count, votes_left }
import ./records { Example, label_count }
import ./rules { Rule }

// Whether counting at these positions in the examples gives the same as counting what the rows
// leave of `seen`.
pub spec fn count_as_left(
  indexes: [Int],
  rows: [Row],
  examples: [Example],
  seen: [Example],
) -> Bool {
  indexes.size == left_count(rows, seen)
    and (every label: Text {
      label_count(label, examples, indexes) == votes_left(rows, label, seen)
    })
    and (every rule: Rule, place: Int, name: Text {
      backer_count(rule, place, name, examples, indexes)
        == backers_below(rows, rule, place, name, seen)
    })
    and every rule: Rule {
      match_count(rule, examples, indexes) == coverage_below(rows, rule, seen)
        and every label: Text {
          match_votes(rule, label, examples, indexes) == votes_below(rows, rule, label, seen)
        }
    }
}

pub spec fn match_count(rule: Rule, examples: [Example], indexes: [Int]) -> Int {
  indexes.count(index => 0 <= index < examples.size and rule.matches(examples[index].record))
}

// How many of these examples match the rule and have the label.
pub spec fn match_votes(rule: Rule, label: Str, examples: [Example], indexes: [Int]) -> Int {
  indexes.count(
    index => 0 <= index < examples.size
      and rule.matches(examples[index].record)
      and examples[index].label == label
  )
}

// How many examples a rule would decide if it came after these rows.
pub spec fn coverage_below(rows: [Row], rule: Rule, examples: [Example]) -> Int {
  examples.count(example => rule.matches(example.record) and is_left(rows, example.record))
}

// How many of those have the label.
pub spec fn votes_below(rows: [Row], rule: Rule, label: Str, examples: [Example]) -> Int {
  examples.count(
    example => example.label == label
      and rule.matches(example.record)
      and is_left(rows, example.record)
  )
}

// Whether counting at these positions in the examples gives the same as counting what the row
// decides of `seen`.
pub spec fn count_as_decided(
  indexes: [Int],
  rows: [Row],
  at: Int,
  examples: [Example],
  seen: [Example],
) -> Bool {
  0 <= at < rows.size and every label: Text {
    label_count(label, examples, indexes) == votes_at(rows, at, label, seen)
      and right_count(rows[at + 1..], label, examples, indexes)
        == right_without(rows, at, label, seen)
  }
}

// How many of the examples at these positions the rows and the fallback get right.
pub spec fn right_count(rows: [Row], fallback: Str, examples: [Example], indexes: [Int]) -> Int {
  indexes.count(index => 0 <= index < examples.size and gets_right(rows, fallback, examples[index]))
}

// How many of the examples that a row decides would get the right label from the rows below it.
pub spec fn right_without(rows: [Row], at: Int, fallback: Str, examples: [Example]) -> Int {
  examples.count(
    example => decides(rows, at, example.record) and gets_right(rows[at + 1..], fallback, example)
  )
}
