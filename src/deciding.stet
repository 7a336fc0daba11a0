// Runs rows on the examples, to see which of them each row decides.
import ./counting { count_as_decided, count_as_left }
import ./lists { Row, deciding_row, first_match }
import ./promises { labels_agree }
import ./records { Example, Record }

// Returns the position of the row that decides each example.
pub fn deciding_rows(rows: [Row], examples: [Example]) -> List<Size> {
  examples.map(example => deciding_row(rows, example.record))
}

pub fn label_for(record: Record, rows: [Row], fallback: Str) -> Str {
  if first_match(rows, record) is some(at) { rows[at].rule.label } else { fallback }
}

// Returns the positions of the examples that match none of the rules.
pub fn left_by(rows: [Row], examples: [Example]) -> List<Int> {
  claim count_as_left(result, rows, examples, examples)

  var left = List<Int>()
  for index, example in examples {
    invariant count_as_left(left, rows, examples, examples[..index])

    if first_match(rows, example.record) is none { left.push(index) }
  }

  left
}

// Returns the positions of the examples that the rule at this position decides.
pub fn decided_by(rows: [Row], at: Size, examples: [Example]) -> List<Int> {
  require at < rows.size
  claim count_as_decided(result, rows, at, examples, examples)

  var decided = List<Int>()
  for index, example in examples {
    invariant count_as_decided(decided, rows, at, examples, examples[..index])

    // Its own rule is asked first, which spares most examples the rows above.
    if rows[at].rule.matches(example.record) and first_match(rows[..at], example.record) is none {
      decided.push(index)
    }
  }

  decided
}

// Whether each row decides the same examples as the one at its position in the other list.
pub fn decide_same_examples(a: [Row], b: [Row], examples: [Example]) -> Bool {
  examples.all(example => first_match(a, example.record) == first_match(b, example.record))
}

pub fn give_same_labels(a: [Row], b: [Row], examples: [Example]) -> Bool {
  claim result == labels_agree(a, b, examples)

  examples.all(example => give_same_label(a, b, example.record))
}

pub fn give_same_label(a: [Row], b: [Row], record: Record) -> Bool {
  a[deciding_row(a, record)].rule.label == b[deciding_row(b, record)].rule.label
}
