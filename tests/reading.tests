// Reading examples from CSV.
import csv
import rulelist { BadCsv, read_csv }

test "only the named columns are numbers, and the label isn't a field" {
  examples =
    read_csv("zip,verdict,amount\n01234,\"no, never\", 12.5\n ,yes,\n", "verdict", ["amount"])
  expect examples.map(example => example.label) == ["no, never", "yes"]
  expect examples[0].record.keys() == ["zip", "amount"]
  expect examples[0].record.values() == [:category("01234"), :number(12.5)]
  expect examples[1].record.values() == [:missing, :missing]
}

test "a spreadsheet's byte-order mark, semicolons and unnamed columns are accepted" {
  expect read_csv("\u{feff}x;y;;\r\n1;a;;\r\n", "y", ["x"], ';') == read_csv("x,y\n1,a", "y", ["x"])
}

test "a misspelled column is refused" {
  expect read_csv("x,y\n", "Y", []) fails BadCsv.no_such_column("Y")
  expect read_csv("x,y\n", "y", ["X"]) fails BadCsv.no_such_column("X")
  expect read_csv("", "y", []) fails BadCsv.no_such_column("y")
}

test "a bad row is refused, with its line" {
  expect read_csv("x,y\n1,a\n{each("n/a", "NaN", "1e999")},b", "y", [
    "x",
  ]) fails BadCsv.not_a_number(3, "x")
  expect read_csv("x,y\n1, ", "y", []) fails BadCsv.no_label(2)
  expect read_csv("x,y\n1", "y", []) fails csv.ParseError { line: 2, .. }
}
