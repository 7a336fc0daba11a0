// A finished rule list: running it, and counting what each rule decides.
import json { Json }
import ./meaning { can_test, has_flaw_at, shows_flaw }
import ./problems { BadExample, BadField }
import ./records { Example, Record }
import ./rules { Rule }

pub type Origin = fixed | learned | fallback

// `covered` counts the examples that the rule decides, so it leaves out those that an earlier rule
// takes. `mistakes` counts the covered examples that have another label.
pub data Row { rule: Rule, origin: Origin, covered: Int = 0, mistakes: Int = 0 }

pub type RuleList { pub readonly rows: List<Row> } where ends_with_catch_all(rows)

pub RuleList is Equal
pub RuleList is Json

// `row` is the position in `rows` of the rule that gave the label.
pub data Decision { label: Text, row: Int }

fn ends_with_catch_all(rows: [Row]) -> Bool {
  rows.last() is some(last) and last.rule.conditions.is_empty()
}

pub spec fn can_run(rows: [Row], record: Record) -> Bool {
  every row in rows { can_test(row.rule.conditions, record) }
}

// Whether the rule at this position is the first that the record matches.
pub spec fn decides(rows: [Row], at: Int, record: Record) -> Bool {
  0 <= at < rows.size
    and rows[at].rule.matches(record)
    and every earlier in 0..at { not rows[earlier].rule.matches(record) }
}

pub spec fn coverage_of(rows: [Row], at: Int, examples: [Example]) -> Int {
  examples.count(example => decides(rows, at, example.record))
}

pub spec fn mistakes_of(rows: [Row], at: Int, examples: [Example]) -> Int {
  examples.count(
    example => decides(rows, at, example.record) and example.label != rows[at].rule.label
  )
}

// How many of the examples that the rule at this position decides have the label.
pub spec fn votes_at(rows: [Row], at: Int, label: Str, examples: [Example]) -> Int {
  examples.count(example => decides(rows, at, example.record) and example.label == label)
}

pub spec fn gives_commonest_label(rows: [Row], at: Int, examples: [Example]) -> Bool {
  0 <= at < rows.size and every other: Text {
    votes_at(rows, at, other, examples) <= votes_at(rows, at, rows[at].rule.label, examples)
  }
}

pub spec fn has_exact_counts(rows: [Row], examples: [Example]) -> Bool {
  every at, row in rows {
    row.covered == coverage_of(rows, at, examples)
      and row.mistakes == mistakes_of(rows, at, examples)
  }
}

pub spec fn have_same_rules(a: [Row], b: [Row]) -> Bool {
  a.size == b.size and every at in 0..a.size {
    identical(a[at].rule, b[at].rule) and a[at].origin == b[at].origin
  }
}

// A rule's counts depend only on it and the rules above it.
pub proof fn later_rows_change_nothing(a: [Row], b: [Row], at: Int, examples: [Example]) {
  require 0 <= at < a.size, at < b.size
  require every above in 0..=at { identical(a[above].rule, b[above].rule) }
  claim coverage_of(a, at, examples) == coverage_of(b, at, examples)
  claim mistakes_of(a, at, examples) == mistakes_of(b, at, examples)
  claim every label: Text {
    votes_at(a, at, label, examples) == votes_at(b, at, label, examples)
  }

  claim gives_commonest_label(a, at, examples) == gives_commonest_label(b, at, examples)
}

// Closes the rows with a rule that gives the fallback label to whatever they leave.
pub fn close(take rows: List<Row>, fallback: Str) -> RuleList {
  rows.push(Row { rule: Rule.new([], fallback), origin: :fallback })
  RuleList { rows }
}

// Returns the position of the row that decides the record, or none if the rows all leave it.
pub fn first_match(rows: [Row], record: Record) -> Size? {
  rows.find_where(row => row.rule.matches(record))
}

// The rows have to end with a fallback.
pub fn deciding_row(rows: [Row], record: Record) -> Size {
  first_match(rows, record) else panic("the last rule always matches")
}

// Gives a record the label of the first rule that it matches. The record has to have every field
// that the list tests, with a value of the kind that's tested. Its other fields are ignored.
pub fn RuleList.decide(self, record: Record) -> Decision fails BadField {
  claim if succeeds {
    decides(@rows, result.row, record) and result.label == @rows[result.row].rule.label
  }

  claim succeeds == can_run(@rows, record)
  claim if fails BadField { field, flaw } { shows_flaw(record, field, flaw) }
  claim never panics
  claim terminates

  for row in @rows {
    for condition in row.rule.conditions {
      if condition.flaw_in(record) is some(flaw) { fail BadField { field: condition.field, flaw } }
    }
  }

  at = deciding_row(@rows, record)
  Decision { label: @rows[at].rule.label, row: at }
}

// Returns the same rules, with the counts that running them on these examples gives.
pub fn RuleList.recount(self, examples: [Example]) -> RuleList fails BadExample {
  claim if succeeds { have_same_rules(result.rows, @rows) }
  claim if succeeds { has_exact_counts(result.rows, examples) }
  claim succeeds == every example in examples { can_run(@rows, example.record) }
  claim if fails BadExample { index, field, flaw } { has_flaw_at(examples, index, field, flaw) }

  claim never panics
  claim terminates

  var covered = List.filled(@rows.size, 0), mistakes = List.filled(@rows.size, 0)
  for index, example in examples {
    // Each row's coverage is exact for the examples so far.
    invariant every at in 0..@rows.size { covered[at] == coverage_of(@rows, at, examples[..index]) }

    // So are its mistakes.
    invariant every at in 0..@rows.size {
      mistakes[at] == mistakes_of(@rows, at, examples[..index])
    }

    decision = @decide(example.record) catch e {
      fail BadExample { index, field: e.field, flaw: e.flaw }
    }

    covered[decision.row] += 1
    if decision.label != example.label { mistakes[decision.row] += 1 }
  }

  rows = List.filled_by(@rows.size, at => Row {
    ..@rows[at],
    covered: covered[at],
    mistakes: mistakes[at],
  })

  prove every at in 0..rows.size {
    covered[at] == coverage_of(rows, at, examples)
      and mistakes[at] == mistakes_of(rows, at, examples)
  } by {
    later_rows_change_nothing(rows, @rows, at, examples)
  }

  RuleList { rows }
}

pub fn total_mistakes(list: RuleList) -> Int { list.rows.sum(row => row.mistakes) }

// Another condition to read is worth it if it saves more than one mistake.
pub fn burden(list: RuleList) -> Int {
  list.rows.sum(row => row.mistakes + row.rule.conditions.size)
}

// The wording comes last, so that it never has to be padded or cut.
pub RuleList is Shown {
  fn text(self) -> Text {
    var lines = [table_line("origin", "covered", "mistakes", "rule")].list()
    for row in @rows {
      lines.push(table_line(row.origin.name, "{row.covered}", "{row.mistakes}", row.rule.wording))
    }

    lines.join("\n")
  }
}

fn table_line(origin: Str, covered: Str, mistakes: Str, rule: Str) -> Text {
  "{origin.pad_end(8)}  {covered.pad_start(7)}  {mistakes.pad_start(8)}  {rule}"
}
