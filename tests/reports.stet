// What the tests and the scripts read from a list.
import rulelist { Row, RuleList }

pub fn wordings(list: RuleList) -> List<Text> { row_wordings(list.rows) }

pub fn row_wordings(rows: [Row]) -> List<Text> { rows.map(row => row.rule.wording) }

// Each rule's wording, with its coverage and its mistakes.
pub fn summary(list: RuleList) -> List<Text> {
  list.rows.map(row => "{row.rule} ({row.covered}, {row.mistakes})")
}

pub fn mistakes(list: RuleList) -> Int { list.rows.sum(row => row.mistakes) }
