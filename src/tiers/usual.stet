// Picks the usual examples, which are the ones that a list's tiers are kept in order for. They pass
// the other conditions of every rule with a threshold, and get farthest past the rules with none.
import ../conditions { passing_all }
import ../deciding { give_same_label }
import ../lists { Row, deciding_row }
import ../records { Example, Record }
import ./cuts { Cut, has_cut, other_conditions }

pub type Usual {
  // The field that holds the amounts.
  pub readonly field: Text,
  // The usual examples, by rising amount.
  pub readonly points: List<Point>,
  // One of their records, which stands for them all in the other fields.
  sample: Record,
  // The positions of the examples that have an amount, but aren't usual.
  pub readonly others: List<Int>,
  // Whether the rules with thresholds change the label of any of those.
  pub readonly affects_others: Bool,
  // Whether any example has no amount.
  pub readonly has_missing: Bool,
}

// `index` is the example's position among all the examples.
pub data Point { index: Int, amount: F64, label: Text }

// How many usual examples are below a cut. Cuts of the same rank divide them alike.
pub type Rank = distinct Int

// The rows are the learned ones and the fallback, and `left` has the positions of the examples that
// reach them. Returns none if no example is usual.
pub fn Usual.of(rows: [Row], field: Str, examples: [Example], left: [Int]) -> Usual? {
  present = left.filter(index => amount_in(examples[index].record, field) is not none)
  required =
    rows.filter(row => has_cut(row.rule, field)).flat_map(row => other_conditions(row.rule, field))
  uncut = rows.filter(row => not has_cut(row.rule, field))
  usual = farthest_past(uncut, examples, passing_all(required, examples, present))

  var is_usual = List.filled(examples.size, false)
  for index in usual { is_usual[index] = true }
  others = present.filter(index => not is_usual[index])
  var points = usual.filter_map(index => Point {
    index,
    amount: try amount_in(examples[index].record, field),
    label: examples[index].label,
  })

  points.sort_by(point => point.amount)
  Usual {
    field,
    points,
    sample: examples[try usual.first()].record,
    affects_others: others.any(index => not give_same_label(rows, uncut, examples[index].record)),
    others,
    has_missing: present.size < left.size,
  }
}

pub fn amount_in(record: Record, field: Str) -> F64? {
  if record[field] is :number(amount) { amount } else { none }
}

// Returns those of these examples that get farthest down the rows.
fn farthest_past(rows: [Row], examples: [Example], indexes: [Int]) -> List<Int> {
  by_depth = indexes.group_by(index => deciding_row(rows, examples[index].record))
  if by_depth.keys().max() is some(deepest) { by_depth[deepest] } else { [] }
}

pub fn Usual.rank_of(self, cut: Cut) -> Rank {
  Rank(@points.partition_point(point => point.amount < cut.start()))
}

pub fn Usual.is_divided_at(self, rank: Rank) -> Bool { 0 < Int(rank) < @points.size }

pub fn Usual.just_below(self, rank: Rank) -> read Point { @points[Int(rank) - 1] }

pub fn Usual.just_above(self, rank: Rank) -> read Point { @points[Int(rank)] }

pub fn Usual.between(self, low: Cut, high: Cut) -> [Point] {
  @points[Int(@rank_of(low))..Int(@rank_of(high))]
}

// Returns the position of the row that decides a usual example with this amount. A rule with a
// threshold counts whatever its other conditions are, since rounding may take the sample's name out
// of its group.
pub fn Usual.row_for(self, amount: F64, rows: [Row]) -> Int {
  rows.find_where(row => row.rule.conditions.all(condition => {
    if condition.field == @field {
      condition.test.accepts(:number(amount))
    } else {
      has_cut(row.rule, @field) or condition.holds(@sample)
    }
  })) else panic("the last rule always matches")
}

pub fn Usual.label_for(self, amount: F64, rows: [Row]) -> Str {
  rows[@row_for(amount, rows)].rule.label
}
