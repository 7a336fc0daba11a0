// What must never happen to someone who relies on a learned list, whichever rules it has.
import ./lists { Row, RuleList, has_exact_counts }
import ./options { Options }
import ./promises { decided_or_left, is_left, keeps_promises, left_count, votes_left }
import ./records { Example }

// No example is lost, or counted twice.
pub spec fn counts_each_once(rows: [Row], examples: [Example]) -> Bool {
  rows.sum(row => row.covered) == examples.size
}

// From this position on, the rows make no more mistakes than `otherwise LABEL` would in their
// place.
pub spec fn is_no_worse_than(label: Str, rows: [Row], at: Int, examples: [Example]) -> Bool {
  0 <= at <= rows.size
    and rows[at..].sum(row => row.mistakes)
      <= examples.count(example => is_left(rows[..at], example.record) and example.label != label)
}

pub proof fn promises_prevent_harm(list: RuleList, examples: [Example], options: Options) {
  require keeps_promises(list.rows, examples, options)
  claim counts_each_once(list.rows, examples) by { covers_the_rest(list, 0, examples) }
  claim every label: Text {
    is_no_worse_than(label, list.rows, options.fixed.size, examples)
  } by {
    beats_one_label(label, list, options.fixed.size, examples, options)
  }
}

proof fn covers_the_rest(list: RuleList, at: Int, examples: [Example]) {
  require 0 <= at <= list.rows.size, has_exact_counts(list.rows, examples)
  claim list.rows[at..].sum(row => row.covered) == left_count(list.rows[..at], examples)
  decreases list.rows.size - at

  if at < list.rows.size {
    decided_or_left(list.rows, at, examples)
    covers_the_rest(list, at + 1, examples)
  }
}

proof fn beats_one_label(
  label: Text,
  list: RuleList,
  at: Int,
  examples: [Example],
  options: Options,
) {
  require options.fixed.size <= at < list.rows.size, keeps_promises(list.rows, examples, options)
  claim list.rows[at..].sum(row => row.mistakes)
    <= left_count(list.rows[..at], examples) - votes_left(list.rows[..at], label, examples)
  decreases list.rows.size - at

  decided_or_left(list.rows, at, examples)
  if at < list.rows.size - 1 {
    beats_one_label(label, list, at + 1, examples, options)
  } else {
    prove left_count(list.rows, examples) == 0
    prove every other: Text { votes_left(list.rows, other, examples) == 0 }
  }
}
