import ../fixtures { learned_rows }
import /tests/reports { row_wordings }

test "every rule at the end that repeats the fallback is left out, but not one above another label" {
  examples = List.filled_by(5, x => Example {
    record: Map.of_pairs([("x", :number(F64(x)))]),
    label: if x == 1 { "b" } else { "a" },
  })

  wordings = ["if x < 1 then a", "if x < 2 then b", "if x < 3 then a", "if x < 4 then a"]
  rows = learned_rows(wordings)
  expect row_wordings(finish(rows, examples, Options { min_coverage: 1 }).rows)
    == ["if x < 1 then a", "if x < 2 then b", "otherwise a"]
}
