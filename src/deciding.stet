// Runs rows on the examples, to see which of them each row decides.
import ./harms { gets_right }
import ./lists { Row, decides, deciding_row, first_match, votes_at }
import ./promises { labels_agree }
import ./records { Example, Record, label_count }

// Returns the position of the row that decides each example.
pub fn deciding_rows(rows: [Row], examples: [Example]) -> List<Size> {
  examples.map(example => deciding_row(rows, example.record))
}

pub fn label_for(record: Record, rows: [Row], fallback: Str) -> Str {
  if first_match(rows, record) is some(at) { rows[at].rule.label } else { fallback }
}

// Returns the positions of the examples that the rule at this position decides.
pub fn decided_by(rows: [Row], at: Size, examples: [Example]) -> List<Int> {
  require at < rows.size
  claim count_as_decided(result, rows, at, examples, examples)

  var decided = List<Int>()
  for index, example in examples {
    invariant count_as_decided(decided, rows, at, examples, examples[..index])

    // Its own rule is asked first, which spares most examples the rows above.
    if rows[at].rule.matches(example.record) and first_match(rows[..at], example.record) is none {
      decided.push(index)
    }
  }

  decided
}

// Whether counting at these positions in the examples gives the same as counting what the row
// decides of `seen`.
pub spec fn count_as_decided(
  indexes: [Int],
  rows: [Row],
  at: Int,
  examples: [Example],
  seen: [Example],
) -> Bool {
  0 <= at < rows.size and every label: Text {
    label_count(label, examples, indexes) == votes_at(rows, at, label, seen)
      and right_count(rows[at + 1..], label, examples, indexes)
        == right_without(rows, at, label, seen)
  }
}

// How many of the examples at these positions the rows and the fallback get right.
pub spec fn right_count(rows: [Row], fallback: Str, examples: [Example], indexes: [Int]) -> Int {
  indexes.count(index => 0 <= index < examples.size and gets_right(rows, fallback, examples[index]))
}

// How many of the examples that a row decides would get the right label from the rows below it.
pub spec fn right_without(rows: [Row], at: Int, fallback: Str, examples: [Example]) -> Int {
  examples.count(
    example => decides(rows, at, example.record) and gets_right(rows[at + 1..], fallback, example)
  )
}

// Whether each row decides the same examples as the one at its position in the other list.
pub fn decide_same_examples(a: [Row], b: [Row], examples: [Example]) -> Bool {
  examples.all(example => first_match(a, example.record) == first_match(b, example.record))
}

pub fn give_same_labels(a: [Row], b: [Row], examples: [Example]) -> Bool {
  claim result == labels_agree(a, b, examples)

  examples.all(example => give_same_label(a, b, example.record))
}

pub fn give_same_label(a: [Row], b: [Row], record: Record) -> Bool {
  a[deciding_row(a, record)].rule.label == b[deciding_row(b, record)].rule.label
}
