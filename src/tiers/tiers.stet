// Sees a list as tiers of one number, which can be moved without changing their order.
//
// All the thresholds that lie between the same two usual amounts make one edge, and they move
// together. An edge pushes along any that it meets, so a tier can close, but no hole can open.
import ../conditions { Condition, Threshold, all_hold }
import ../lists { Row }
import ../records { Example }
import ../rounding { round_thresholds }
import ../rules { Rule }
import ../steps { Step, multiple_opposite }
import ./cuts { Cut, asks_no_more, cut_of, cuts_in, has_cut, moved_to, other_conditions }
import ./usual { Rank, Usual, amount_in }

// `rows` are the learned ones and the fallback, before rounding. They're read as they'd decide the
// usual examples. The first and last edges are the ends of the line. Tier n lies between edges n
// and n + 1, and `owners` has the position of its rule.
pub type Tiers {
  step: Step,
  rows: List<Row>,
  pub readonly usual: Usual,
  edges: List<Edge> = [],
  owners: List<Int> = [],
}

// `learned` is the threshold that the rest follow, and `rounded` is where that would go alone.
data Edge { rank: Rank, learned: Cut, rounded: Cut, has_bystanders: Bool = false }

// A threshold's `bystanders` are the examples that aren't usual, but that reach its rule and pass
// the conditions on other fields. So moving it may change their labels too.
data Limit { condition: Condition, cut: Cut, bystanders: List<Int> }

// Returns none unless the rules have thresholds on just one field with a step, and the usual ones
// of the `left` examples lie on both sides of each, and are decided by each of those rules. The
// thresholds that no usual example separates also have to be safe to join.
pub fn Tiers.of(rows: [Row], steps: Map<Text, Step>, examples: [Example], left: [Int]) -> Tiers? {
  require rows.all(
    row => row.rule.conditions.all(
      condition => condition.test is not :compare(:equal | :unequal, _)
    )
  )

  [field] = steps.keys().filter(field => rows.any(row => has_cut(row.rule, field))) else return none
  var tiers = Tiers { step: steps[field], rows, usual: try Usual.of(rows, field, examples, left) }
  tiers.edges = try tiers.find_edges(examples, tiers.usual.others)
  tiers.owners = tiers.edges[1..].map(
    edge => tiers.usual.row_for(tiers.usual.points[Int(edge.rank) - 1].amount, rows)
  )
  for at, row in rows {
    if has_cut(row.rule, field) and not tiers.owners.has(at) { return none }
  }

  tiers
}

fn Tiers.find_edges(self, examples: [Example], others: [Int]) -> List<Edge>? {
  (bottom, top) = (Cut { number: -F64.infinity() }, Cut { number: F64.infinity() })
  var edges = [
    Edge { rank: 0, learned: bottom, rounded: bottom },
    Edge { rank: Rank(@usual.points.size), learned: top, rounded: top },
  ].list()

  // A threshold with bystanders is the least free to move, so it's the one to follow.
  for limit in @limits(examples, others).sorted_by(limit => limit.bystanders.is_empty()) {
    rank = @usual.rank_of(limit.cut)
    if rank == 0 or rank == Rank(@usual.points.size) { return none }
    if edges.first_where(edge => edge.rank == rank) is some(edge) {
      if not @may_join(limit.cut, edge) { return none }
    } else {
      edges.push(Edge {
        rank,
        learned: limit.cut,
        rounded: @round_edge(limit, examples),
        has_bystanders: not limit.bystanders.is_empty(),
      })
    }
  }

  edges.sorted_by(edge => edge.rank)
}

// Returns every threshold, in the list's order.
fn Tiers.limits(self, examples: [Example], others: [Int]) -> List<Limit> {
  var limits = List<Limit>(), reaching = copy others
  for row, Row { rule, .. } in @rows {
    guards = other_conditions(rule, @usual.field)
    for condition in rule.conditions {
      cut = cut_of(condition, @usual.field) else continue
      bystanders = reaching.filter(index => all_hold(guards, examples[index].record))
      limits.push(Limit { condition, cut, bystanders })
    }

    if not @rows[row + 1..].any(later => has_cut(later.rule, @usual.field)) { break }
    reaching.retain(index => not rule.matches(examples[index].record))
  }

  limits
}

// Two thresholds that no usual example separates may still be separate limits for their bystanders.
// So those only join across a step at most, and if no other example's label depends on its amount.
fn Tiers.may_join(self, cut: Cut, edge: Edge) -> Bool {
  if cut == edge.learned or not edge.has_bystanders { return true }
  (cut.number - edge.learned.number).abs() <= @step and not @usual.affects_others
}

// Of the multiples that divide the usual examples as before, one that spares the bystanders wins.
// Only the two usual examples beside the threshold matter, and the bystanders between them.
fn Tiers.round_edge(self, limit: Limit, examples: [Example]) -> Cut {
  rank = @usual.rank_of(limit.cut)
  (below, above) = (@usual.points[Int(rank) - 1], @usual.points[Int(rank)])
  beside = [below.index, above.index].list()
  between = limit.bystanders.filter(index => {
    amount_in(examples[index].record, @usual.field) is some(amount)
      and below.amount < amount < above.amount
  })

  for_all = @round_alone(limit, examples, beside + between)
  if @usual.rank_of(for_all) == rank { for_all } else { @round_alone(limit, examples, beside) }
}

// Rounds the threshold as if it were a whole rule, and these examples reached it.
fn Tiers.round_alone(self, limit: Limit, examples: [Example], indexes: [Int]) -> Cut {
  steps = Map.of_pairs([(@usual.field, @step)])
  alone =
    round_thresholds([limit.condition], steps, examples, indexes) else panic("it passes an example")
  cut_of(alone[0], @usual.field) else panic("it's still a threshold")
}

fn Tiers.edge_at(self, learned: Cut) -> Int {
  rank = @usual.rank_of(learned)
  @edges.find_where(edge => edge.rank == rank) else panic("each threshold has an edge")
}

fn Tiers.label_of(self, tier: Int) -> Str { @rows[@owners[tier]].rule.label }

// Neighbors with the same label count as one.
pub fn Tiers.count(self) -> Int { @owners.chunks_by(owner => @rows[owner].rule.label).size }

// Returns how many tiers these rules give, or none if they're out of order. A label only counts as
// a tier's within a step of that tier, since a hole may have the label of one that's far away.
pub fn Tiers.count_kept_by(self, rows: [Row]) -> Int? {
  starts = [-F64.infinity()].list()
    + rows.flat_map(row => cuts_in(row.rule, @usual.field)).map(cut => cut.start())
  var stretches = starts.sorted().map(start => (start, @usual.label_for(start, rows)))
  stretches.dedup_by(stretch => stretch.1)

  var tier = 0
  for at, (start, label) in stretches {
    end = stretches.get(at + 1)?.0 else F64.infinity()
    while @label_of(tier) != label
        or end < @edges[tier].learned.number - @step
        or start > @edges[tier + 1].learned.number + @step {
      tier += 1
      if tier == @owners.size { return none }
    }
  }

  stretches.size
}

// Returns a cut for each edge. Where two would cross, the one in the earlier rule pushes the other.
pub fn Tiers.rounded_cuts(self) -> List<Cut> {
  var cuts = @edges.map(edge => edge.learned)
  for learned in reverse @rows.flat_map(row => cuts_in(row.rule, @usual.field)) {
    edge = @edge_at(learned)
    cuts = moved(cuts, edge, @edges[edge].rounded)
  }

  cuts
}

fn moved(cuts: [Cut], edge: Int, to: Cut) -> List<Cut> {
  List.filled_by(cuts.size, at => {
    is_met = if at < edge { cuts[at].start() > to.start() } else { cuts[at].start() < to.start() }
    if at == edge or is_met { to } else { cuts[at] }
  })
}

fn is_open(tier: Int, cuts: [Cut]) -> Bool { cuts[tier].start() < cuts[tier + 1].start() }

// Whether the rule at this position had tiers, and they have all closed.
pub fn Tiers.is_shut_out(self, row: Int, cuts: [Cut]) -> Bool {
  @owners.has(row) and not @open_tiers(cuts).any(tier => @owners[tier] == row)
}

fn Tiers.open_tiers(self, cuts: [Cut]) -> List<Int> {
  List.filled_by(@owners.size, tier => tier).filter(tier => is_open(tier, cuts))
}

// Returns an open tier of a rule down to this position, to which `rows` give another label.
pub fn Tiers.lost_tier(self, last_row: Int, cuts: [Cut], rows: [Row]) -> Int? {
  @open_tiers(cuts).first_where(tier => {
    @owners[tier] <= last_row and @usual.label_for(cuts[tier].start(), rows) != @label_of(tier)
  })
}

// Moves each edge of a rule's tiers in turn to its other multiple. The rule's own thresholds come
// first, in its order. Ways in which it's plainly outvoted are left out, as they're slow to try.
pub fn Tiers.other_ways(self, row: Int, cuts: [Cut]) -> List<List<Cut>> {
  var tried = cuts_in(@rows[row].rule, @usual.field).map(learned => @edge_at(learned))
  for tier, owner in @owners {
    if owner == row {
      tried.push_unique(tier)
      tried.push_unique(tier + 1)
    }
  }

  tried.filter_map(edge => {
    Edge { learned, rounded, .. } = @edges[edge]
    other = try multiple_opposite(
      try Threshold.of(rounded.number),
      try Threshold.of(learned.number),
      @step,
    )
    way = moved(cuts, edge, Cut { ..learned, number: other })
    if @wins_its_tiers(row, way) { way } else { none }
  })
}

fn Tiers.wins_its_tiers(self, row: Int, cuts: [Cut]) -> Bool {
  var votes = Map<Text, Int>()
  for tier, owner in @owners {
    if owner != row { continue }
    for point in @usual.between(cuts[tier], cuts[tier + 1]) { votes.increment(point.label) }
  }

  votes.get(@rows[row].rule.label) is some(own) and votes.all((_, count) => count <= own)
}

// Gives a tier's amounts to the open tier above it, or to the one below. A tier that's alone can't
// close.
pub fn ways_to_close(tier: Int, cuts: [Cut]) -> List<List<Cut>> {
  (low, high) = (cuts[tier], cuts[tier + 1])
  [(high, low), (low, high)]
    .filter(((from, _)) => from.start().is_finite())
    .map(((from, to)) => cuts.map(cut => if cut.start() == from.start() { to } else { cut }))
}

// Returns one of the rules, with its thresholds at their edges' cuts, or none if it has thresholds
// and is shut out. A threshold goes if it's at an end of the line.
pub fn Tiers.move_thresholds(self, row: Int, rule: Rule, cuts: [Cut]) -> Rule? {
  claim if result is some(moved_rule) {
    moved_rule.conditions.size <= rule.conditions.size and every kept in moved_rule.conditions {
      any original in rule.conditions { asks_no_more(kept, original) }
    }
  }

  if not has_cut(rule, @usual.field) { return rule }
  if @is_shut_out(row, cuts) { return none }
  var conditions = rule.conditions.map(condition => @move_threshold(condition, cuts))

  // `is not missing` only stays where nothing else keeps out the examples with no amount.
  for at in reverse 0..conditions.size {
    is_needed = @usual.has_missing and conditions.count(other => other.field == @usual.field) == 1
    if conditions[at] == Condition { field: @usual.field, test: :is_not_missing }
        and not is_needed {
      _ = conditions.remove(at)
    }
  }

  Rule.new(conditions, rule.label)
}

fn Tiers.move_threshold(self, condition: Condition, cuts: [Cut]) -> Condition {
  claim asks_no_more(result, condition)

  learned = cut_of(condition, @usual.field) else return condition
  moved_to(cuts[@edge_at(learned)], condition)
}
