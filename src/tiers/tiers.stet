// Sees a list as tiers of one number, which can be moved without changing their order.
//
// An edge pushes along any that it meets, so a tier can close, but no hole can open.
import ../conditions { Condition, Threshold }
import ../lists { Row }
import ../records { Example }
import ../rules { Rule }
import ../steps { Step, multiple_opposite }
import ./cuts { Cut, asks_no_more, cut_of, cuts_in, has_cut, moved_to }
import ./edges { Edge, find_edges, has_no_equality }
import ./usual { Usual }

// `rows` are the learned ones and the fallback, before rounding. They're read as they'd decide the
// usual examples. The first and last edges are the ends of the line. Tier n lies between edges n
// and n + 1, and `owners` has the position of its rule.
pub type Tiers {
  step: Step,
  rows: List<Row>,
  pub readonly usual: Usual,
  edges: List<Edge>,
  owners: List<Int>,
}

// Returns none unless the rules have thresholds on just one field with a step, and the usual ones
// of the `left` examples lie on both sides of each, and are decided by each of those rules. The
// thresholds that no usual example separates also have to be safe to join.
pub fn Tiers.of(rows: [Row], steps: Map<Text, Step>, examples: [Example], left: [Int]) -> Tiers? {
  require has_no_equality(rows)

  [field] = steps.keys().filter(field => rows.any(row => has_cut(row.rule, field))) else return none
  usual = try Usual.of(rows, field, examples, left)
  edges = try find_edges(rows, usual, steps[field], examples)
  owners = edges[1..].map(edge => usual.row_for(usual.just_below(edge.rank).amount, rows))
  for at, row in rows {
    if has_cut(row.rule, field) and not owners.has(at) { return none }
  }

  Tiers { step: steps[field], rows, usual, edges, owners }
}

fn Tiers.edge_at(self, learned: Cut) -> Int {
  rank = @usual.rank_of(learned)
  @edges.find_where(edge => edge.rank == rank) else panic("each threshold has an edge")
}

fn Tiers.label_of(self, tier: Int) -> Str { @rows[@owners[tier]].rule.label }

// Neighbors with the same label count as one.
pub fn Tiers.count(self) -> Int { @owners.chunks_by(owner => @rows[owner].rule.label).size }

// Returns how many tiers these rules give, or none if they're out of order. A label only counts as
// a tier's within a step of that tier, since a hole may have the label of one that's far away.
pub fn Tiers.count_kept_by(self, rows: [Row]) -> Int? {
  starts = [-F64.infinity()].list()
    + rows.flat_map(row => cuts_in(row.rule, @usual.field)).map(cut => cut.start())
  var stretches = starts.sorted().map(start => (start, @usual.label_for(start, rows)))
  stretches.dedup_by(stretch => stretch.1)

  var tier = 0
  for at, (start, label) in stretches {
    end = stretches.get(at + 1)?.0 else F64.infinity()
    while @label_of(tier) != label
        or end < @edges[tier].learned.number - @step
        or start > @edges[tier + 1].learned.number + @step {
      tier += 1
      if tier == @owners.size { return none }
    }
  }

  stretches.size
}

// Returns a cut for each edge. Where two would cross, the one in the earlier rule pushes the other.
pub fn Tiers.rounded_cuts(self) -> List<Cut> {
  var cuts = @edges.map(edge => edge.learned)
  for learned in reverse @rows.flat_map(row => cuts_in(row.rule, @usual.field)) {
    edge = @edge_at(learned)
    cuts = moved(cuts, edge, @edges[edge].rounded)
  }

  cuts
}

fn moved(cuts: [Cut], edge: Int, to: Cut) -> List<Cut> {
  List.filled_by(cuts.size, at => {
    is_met = if at < edge { cuts[at].start() > to.start() } else { cuts[at].start() < to.start() }
    if at == edge or is_met { to } else { cuts[at] }
  })
}

fn is_open(tier: Int, cuts: [Cut]) -> Bool { cuts[tier].start() < cuts[tier + 1].start() }

// Whether the rule at this position had tiers, and they have all closed.
pub fn Tiers.is_shut_out(self, row: Int, cuts: [Cut]) -> Bool {
  @owners.has(row) and not @open_tiers(cuts).any(tier => @owners[tier] == row)
}

fn Tiers.open_tiers(self, cuts: [Cut]) -> List<Int> {
  List.filled_by(@owners.size, tier => tier).filter(tier => is_open(tier, cuts))
}

// Returns an open tier of a rule down to this position, to which `rows` give another label.
pub fn Tiers.lost_tier(self, last_row: Int, cuts: [Cut], rows: [Row]) -> Int? {
  @open_tiers(cuts).first_where(tier => {
    @owners[tier] <= last_row and @usual.label_for(cuts[tier].start(), rows) != @label_of(tier)
  })
}

// Moves each edge of a rule's tiers in turn to its other multiple. The rule's own thresholds come
// first, in its order. Ways in which it's plainly outvoted are left out, as they're slow to try.
pub fn Tiers.other_ways(self, row: Int, cuts: [Cut]) -> List<List<Cut>> {
  var tried = cuts_in(@rows[row].rule, @usual.field).map(learned => @edge_at(learned))
  for tier, owner in @owners {
    if owner == row {
      tried.push_unique(tier)
      tried.push_unique(tier + 1)
    }
  }

  tried.filter_map(edge => {
    Edge { learned, rounded, .. } = @edges[edge]
    other = try multiple_opposite(
      try Threshold.of(rounded.number),
      try Threshold.of(learned.number),
      @step,
    )
    way = moved(cuts, edge, Cut { ..learned, number: other })
    if @wins_its_tiers(row, way) { way } else { none }
  })
}

fn Tiers.wins_its_tiers(self, row: Int, cuts: [Cut]) -> Bool {
  var votes = Map<Text, Int>()
  for tier, owner in @owners {
    if owner != row { continue }
    for point in @usual.between(cuts[tier], cuts[tier + 1]) { votes.increment(point.label) }
  }

  votes.get(@rows[row].rule.label) is some(own) and votes.all((_, count) => count <= own)
}

// Gives a tier's amounts to the open tier above it, or to the one below. A tier that's alone can't
// close.
pub fn ways_to_close(tier: Int, cuts: [Cut]) -> List<List<Cut>> {
  (low, high) = (cuts[tier], cuts[tier + 1])
  [(high, low), (low, high)]
    .filter(((from, _)) => from.start().is_finite())
    .map(((from, to)) => cuts.map(cut => if cut.start() == from.start() { to } else { cut }))
}

// Returns one of the rules, with its thresholds at their edges' cuts, or none if it has thresholds
// and is shut out. A threshold goes if it's at an end of the line.
pub fn Tiers.move_thresholds(self, row: Int, rule: Rule, cuts: [Cut]) -> Rule? {
  claim if result is some(moved_rule) {
    moved_rule.conditions.size <= rule.conditions.size and every kept in moved_rule.conditions {
      any original in rule.conditions { asks_no_more(kept, original) }
    }
  }

  if not has_cut(rule, @usual.field) { return rule }
  if @is_shut_out(row, cuts) { return none }
  var conditions = rule.conditions.map(condition => @move_threshold(condition, cuts))

  // `is not missing` only stays where nothing else keeps out the examples with no amount.
  for at in reverse 0..conditions.size {
    is_needed = @usual.has_missing and conditions.count(other => other.field == @usual.field) == 1
    if conditions[at] == Condition { field: @usual.field, test: :is_not_missing }
        and not is_needed {
      _ = conditions.remove(at)
    }
  }

  Rule.new(conditions, rule.label)
}

fn Tiers.move_threshold(self, condition: Condition, cuts: [Cut]) -> Condition {
  claim asks_no_more(result, condition)

  learned = cut_of(condition, @usual.field) else return condition
  moved_to(cuts[@edge_at(learned)], condition)
}
