// Finds the edges between a list's tiers. All the thresholds that lie between the same two usual
// amounts make one edge, and they move together.
import ../conditions { Condition, passing_all }
import ../lists { Row }
import ../multiples { Step }
import ../records { Example }
import ../rounding/one_rule { round_thresholds }
import ./cuts { Cut, cut_of, has_cut, other_conditions }
import ./usual { Rank, Usual, amount_in }

// `learned` is the threshold that the rest follow, and `rounded` is where that would go alone.
pub data Edge { rank: Rank, learned: Cut, rounded: Cut, has_bystanders: Bool = false }

// A threshold's `bystanders` are the examples that aren't usual, but that reach its rule and pass
// the conditions on other fields. So moving it may change their labels too.
data Limit { condition: Condition, cut: Cut, rank: Rank, bystanders: List<Int> }

// Returns the edges in rising order, with one at each end of the line. Returns none unless each
// threshold has usual examples on both sides, and those of the same rank are safe to join.
pub fn find_edges(rows: [Row], usual: Usual, step: Step, examples: [Example]) -> List<Edge>? {
  require has_no_equality(rows)

  ends = [Cut { number: -F64.infinity() }, Cut { number: F64.infinity() }]
  var edges = ends.map(end => Edge { rank: usual.rank_of(end), learned: end, rounded: end })

  // A threshold with bystanders is the least free to move, so it's the one to follow.
  for limit in limits_in(rows, usual, examples).sorted_by(limit => limit.bystanders.is_empty()) {
    if not usual.is_divided_at(limit.rank) { return none }
    if edges.first_where(edge => edge.rank == limit.rank) is some(edge) {
      if not may_join(limit.cut, edge, usual, step) { return none }
    } else {
      edges.push(Edge {
        rank: limit.rank,
        learned: limit.cut,
        rounded: limit.round(usual, step, examples),
        has_bystanders: not limit.bystanders.is_empty(),
      })
    }
  }

  edges.sorted_by(edge => edge.rank)
}

// Whether no rule has `=` or `!=`, which have no side to round from. No learned rule does.
pub fn has_no_equality(rows: [Row]) -> Bool {
  rows.all(row => {
    row.rule.conditions.all(condition => condition.test is not :compare(:equal | :unequal, _))
  })
}

// Returns every threshold, in the list's order.
fn limits_in(rows: [Row], usual: Usual, examples: [Example]) -> List<Limit> {
  var limits = List<Limit>(), reaching = copy usual.others
  for at, row in rows {
    required = other_conditions(row.rule, usual.field)
    for condition in row.rule.conditions {
      cut = cut_of(condition, usual.field) else continue
      bystanders = passing_all(required, examples, reaching)
      limits.push(Limit { condition, cut, rank: usual.rank_of(cut), bystanders })
    }

    if not rows[at + 1..].any(later => has_cut(later.rule, usual.field)) { break }
    reaching.retain(index => not row.rule.matches(examples[index].record))
  }

  limits
}

// Two thresholds that no usual example separates may still be separate limits for their bystanders.
// So those only join across a step at most, and if no other example's label depends on its amount.
fn may_join(cut: Cut, edge: Edge, usual: Usual, step: Step) -> Bool {
  if cut == edge.learned or not edge.has_bystanders { return true }
  (cut.number - edge.learned.number).abs() <= step and not usual.affects_others
}

// Of the multiples that divide the usual examples as before, one that spares the bystanders wins.
// Only the two usual examples beside the threshold matter, and the bystanders between them.
fn Limit.round(self, usual: Usual, step: Step, examples: [Example]) -> Cut {
  (below, above) = (usual.just_below(@rank), usual.just_above(@rank))
  beside = [below.index, above.index].list()
  between = @bystanders.filter(index => {
    amount_in(examples[index].record, usual.field) is some(amount)
      and below.amount < amount < above.amount
  })

  for_all = @round_alone(step, examples, beside + between)
  if usual.rank_of(for_all) == @rank { for_all } else { @round_alone(step, examples, beside) }
}

// Rounds the threshold as if it were a whole rule.
fn Limit.round_alone(self, step: Step, examples: [Example], reaching: [Int]) -> Cut {
  steps = Map.of_pairs([(@condition.field, step)])
  alone =
    round_thresholds([@condition], steps, examples, reaching) else panic("it passes an example")
  cut_of(alone[0], @condition.field) else panic("it's still a threshold")
}
