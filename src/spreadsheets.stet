// Reads examples from CSV.
import csv
import ./quoting { quoted }
import ./records { Example, Record, Value }

pub type BadCsv =
  | no_such_column(column: Text)
  | not_a_number(line: Int, column: Text)
  | no_label(line: Int)

pub BadCsv is Shown {
  fn text(self) -> Text {
    match self {
      :no_such_column(column) => "there's no column named {quoted(column)}"
      :not_a_number(line, column) => "on line {line}, {quoted(column)} should be a number or blank"
      :no_label(line) => "on line {line}, the label is blank"
    }
  }
}

// The caller names the numeric columns, since a guess would take postcodes for amounts, or turn
// amounts into categories because of one typo.
pub fn read_csv(text: Str, label: Str, numeric: [Str], separator: csv.Separator) -> List<Example> {
  var reader = csv.named_reader(text, separator), examples = List<Example>()
  label_at = reader.names.find(label) else fail BadCsv.no_such_column(label)
  all_names = Set.of(reader.names)
  var numeric_names = Set<Text>()
  for column in numeric {
    if not all_names.has(column) { fail BadCsv.no_such_column(column) }
    numeric_names.add(column)
  }

  while reader.next() {
    if reader.row[label_at].is_blank() { fail BadCsv.no_label(reader.line) }
    var record = Record()
    for at, column in reader.names {
      if at == label_at or column.is_empty() { continue }
      record[column] = read_value(reader.row[at], numeric_names.has(column))
        else fail BadCsv.not_a_number(reader.line, column)
    }

    examples.push(Example { record, label: reader.row[label_at] })
  }

  examples
}

fn read_value(cell: Str, is_numeric: Bool) -> Value? {
  if cell.is_blank() { return :missing }
  if is_numeric { :number(try cell.trim().to_float()) } else { :category(cell) }
}
