// Reading examples from CSV.
import csv
import rulelist { BadCsv, Example, Record, Value, read_csv }

test "only the named columns are numbers, and the label isn't a field" {
  examples =
    read_csv("zip,verdict,amount\n01234,\"no, never\", 12.5\n ,yes,\n", "verdict", ["amount"])
  expect examples.map(example => example.label) == ["no, never", "yes"]
  expect examples[0].record.keys() == ["zip", "amount"]
  expect examples[0].record.values() == [:category("01234"), :number(12.5)]
  expect examples[1].record.values() == [:missing, :missing]
}

test "only numbers are trimmed, and names, categories and labels keep their spaces and case" {
  examples = read_csv(" Kind ,amount,y\n Big Meal ,\t12.5 , Ask Ann ", "y", ["amount"])
  expect examples[0].record.keys() == [" Kind ", "amount"]
  expect examples[0].record.values() == [:category(" Big Meal "), :number(12.5)]
  expect examples[0].label == " Ask Ann "
}

fn quoted(cell: Str) -> Text { "\"{cell.replace("\"", "\"\"")}\"" }

test "any cell is read as it was written, unless it's blank" (
  category: Text,
  number: rulelist.Threshold,
  label: Text,
) {
  text = "kind,amount,y\n{quoted(category)},{number},{quoted(label)}\n"
  if label.is_blank() {
    expect read_csv(text, "y", ["amount"]) fails BadCsv.no_label(2)
    return
  }

  kind: Value = if category.is_blank() { :missing } else { :category(category) }
  record: Record = Map.of_pairs([("kind", kind), ("amount", :number(number))])
  expect read_csv(text, "y", ["amount"]) == [Example { record, label }]
}

test "a spreadsheet's byte-order mark, semicolons and unnamed columns are accepted" {
  expect read_csv("\u{feff}x;y;;\r\n1;a;;\r\n", "y", ["x"], ';') == read_csv("x,y\n1,a", "y", ["x"])
}

test "a misspelled column is refused" {
  expect read_csv("x,y\n", "Y", []) fails BadCsv.no_such_column("Y")
  expect read_csv("x,y\n", "y", ["X"]) fails BadCsv.no_such_column("X")
  expect read_csv("", "y", []) fails BadCsv.no_such_column("y")
}

test "a bad row is refused, with its line" {
  expect read_csv("x,y\n1,a\n{each("n/a", "NaN", "1e999")},b", "y", [
    "x",
  ]) fails BadCsv.not_a_number(3, "x")
  expect read_csv("x,y\n1, ", "y", []) fails BadCsv.no_label(2)
  expect read_csv("x,y\n1", "y", []) fails csv.ParseError { line: 2, .. }
}

test "a refusal's line counts the line breaks in quoted cells" {
  above = "x,y\n1,\"ask\nAnn\"\n"
  expect read_csv(above + "2,", "y", ["x"]) fails BadCsv.no_label(4)
  expect read_csv(above + "two,a", "y", ["x"]) fails BadCsv.not_a_number(4, "x")
}

test "a repeated column is refused, so that neither hides the other" {
  expect read_csv(each("x,x,y", "x,y,y") + "\n1,2,3", "y", []) fails csv.ParseError { line: 1, .. }
}

test "a cell takes no longer to read when there are many columns" {
  names = List.filled_by(50_000, at => "x{at}")
  text = "{names.join(",")},y\n" + ("1,".repeat(names.size) + "a\n").repeat(20)
  examples = read_csv(text, "y", names.map(name => name[..]))
  expect examples.sum(example => example.record.count((_, value) => value == :number(1.0)))
    == 1_000_000
}
