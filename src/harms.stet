// What must never happen to someone who relies on a learned list, whichever rules it has.
import ./lists { Row, RuleList, decides, gives_commonest_label, has_exact_counts }
import ./options { Options }
import ./promises {
  decided_or_left, is_best_fallback, is_left, keeps_promises, left_count, votes_left,
}
import ./records { Example }

// No example is lost, or counted twice.
pub spec fn counts_each_once(rows: [Row], examples: [Example]) -> Bool {
  rows.sum(row => row.covered) == examples.size
}

// From this position on, the rows make no more mistakes than `otherwise LABEL` would in their
// place.
pub spec fn is_no_worse_than(label: Str, rows: [Row], at: Int, examples: [Example]) -> Bool {
  0 <= at <= rows.size
    and rows[at..].sum(row => row.mistakes)
      <= examples.count(example => is_left(rows[..at], example.record) and example.label != label)
}

// Striking out a learned rule never leaves fewer mistakes, unless a rule below it or the fallback
// would then no longer give its examples' commonest label.
pub spec fn has_no_harmful_rule(rows: [Row], examples: [Example]) -> Bool {
  fallback = rows.last() else return false
  every at in 0..rows.size - 1 {
    rows[at].origin is not :learned
      or not is_harmful(rows[..rows.size - 1], at, fallback.rule.label, examples)
  }
}

pub spec fn is_harmful(rows: [Row], at: Int, fallback: Str, examples: [Example]) -> Bool {
  if not (0 <= at < rows.size) { return false }
  others = rows[..at] + rows[at + 1..]
  mistake_count(others, fallback, examples) < mistake_count(rows, fallback, examples)
    and is_best_fallback(fallback, others, examples)
    and every later in at..others.size { gives_commonest_label(others, later, examples) }
}

pub spec fn mistake_count(rows: [Row], fallback: Str, examples: [Example]) -> Int {
  examples.count(example => not gets_right(rows, fallback, example))
}

pub spec fn gets_right(rows: [Row], fallback: Str, example: Example) -> Bool {
  if is_left(rows, example.record) { return fallback == example.label }
  any at, row in rows {
    decides(rows, at, example.record) and row.rule.label == example.label
  }
}

pub proof fn promises_prevent_harm(list: RuleList, examples: [Example], options: Options) {
  require keeps_promises(list.rows, examples, options)
  claim counts_each_once(list.rows, examples) by { covers_the_rest(list, 0, examples) }
  claim every label: Text {
    is_no_worse_than(label, list.rows, options.fixed.size, examples)
  } by {
    beats_one_label(label, list, options.fixed.size, examples, options)
  }
}

proof fn covers_the_rest(list: RuleList, at: Int, examples: [Example]) {
  require 0 <= at <= list.rows.size, has_exact_counts(list.rows, examples)
  claim list.rows[at..].sum(row => row.covered) == left_count(list.rows[..at], examples)
  decreases list.rows.size - at

  if at < list.rows.size {
    decided_or_left(list.rows, at, examples)
    covers_the_rest(list, at + 1, examples)
  }
}

proof fn beats_one_label(
  label: Text,
  list: RuleList,
  at: Int,
  examples: [Example],
  options: Options,
) {
  require options.fixed.size <= at < list.rows.size, keeps_promises(list.rows, examples, options)
  claim list.rows[at..].sum(row => row.mistakes)
    <= left_count(list.rows[..at], examples) - votes_left(list.rows[..at], label, examples)
  decreases list.rows.size - at

  decided_or_left(list.rows, at, examples)
  if at < list.rows.size - 1 {
    beats_one_label(label, list, at + 1, examples, options)
  } else {
    prove left_count(list.rows, examples) == 0
    prove every other: Text { votes_left(list.rows, other, examples) == 0 }
  }
}
