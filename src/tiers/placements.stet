// Moves the edges of tiers, and writes the rules that result. An edge pushes along any that it
// meets, so a tier can close, but no hole can open.
import ../conditions { Condition, Threshold }
import ../multiples { multiple_opposite }
import ../rules { Rule }
import ./cuts { Cut, asks_no_more, cut_of, has_cut, moved_to }
import ./edges { Edge }
import ./tiers { EdgeId, RowId, Tier, Tiers }

// Where each edge is put.
pub type Placement { pub readonly cuts: SideTable<EdgeId, Cut> }

// Puts each edge at its multiple. Where two would cross, the one in the earlier rule pushes the
// other.
pub fn Placement.rounded(tiers: Tiers) -> Placement {
  var placement = Placement { cuts: SideTable.filled_by(tiers.edges, edge => edge.learned) }
  for edge in reverse tiers.rows.flat_map(row => tiers.edges_in(row)) {
    placement = placement.moving(edge, tiers.edges[edge].rounded)
  }

  placement
}

fn Placement.moving(self, edge: EdgeId, to: Cut) -> Placement {
  var cuts = copy @cuts
  for at, edit cut in cuts.items {
    is_met = if EdgeId(at) < edge { cut.start() > to.start() } else { cut.start() < to.start() }
    if is_met { cut = to }
  }

  cuts[edge] = to
  Placement { cuts }
}

pub fn Placement.is_open(self, tier: Tier) -> Bool {
  @cuts[tier.low].start() < @cuts[tier.high].start()
}

// Whether the row had tiers, and they have all closed.
pub fn Placement.shuts_out(self, row: RowId, tiers: Tiers) -> Bool {
  owned = tiers.owned_by(row)
  not owned.is_empty() and not owned.any(tier => @is_open(tier))
}

// Moves each edge of a row's tiers in turn to its other multiple. The rule's own thresholds come
// first, in its order. Ways in which it's plainly outvoted are left out, as they're slow to try.
pub fn Placement.other_ways(self, row: RowId, tiers: Tiers) -> List<Placement> {
  var tried = tiers.edges_in(tiers.rows[row])
  for tier in tiers.owned_by(row) {
    tried.push_unique(tier.low)
    tried.push_unique(tier.high)
  }

  tried.filter_map(edge => {
    Edge { learned, rounded, .. } = tiers.edges[edge]
    other = try multiple_opposite(
      try Threshold.of(rounded.number),
      try Threshold.of(learned.number),
      tiers.step,
    )
    way = @moving(edge, Cut { ..learned, number: other })
    if way.lets_win(row, tiers) { way } else { none }
  })
}

// Whether the row's label is the commonest among the usual examples in its tiers.
fn Placement.lets_win(self, row: RowId, tiers: Tiers) -> Bool {
  var votes = Map<Text, Int>()
  for tier in tiers.owned_by(row) {
    for point in tiers.usual.between(@cuts[tier.low], @cuts[tier.high]) {
      votes.increment(point.label)
    }
  }

  votes.get(tiers.rows[row].rule.label) is some(own) and votes.all((_, count) => count <= own)
}

// Gives a tier's amounts to the open tier above it, or to the one below. A tier that's alone can't
// close.
pub fn Placement.ways_to_close(self, tier: Tier) -> List<Placement> {
  (low, high) = (@cuts[tier.low], @cuts[tier.high])
  [(high, low), (low, high)]
    .filter(((from, _)) => from.start().is_finite())
    .map(((from, to)) => Placement {
      cuts: SideTable.filled_by(@cuts.items, cut => if cut.start() == from.start() {
        to
      } else {
        cut
      }),
    })
}

// Returns the learned rules with their thresholds at their edges, less those that have a threshold
// and are shut out.
pub fn Placement.learned_rules(self, tiers: Tiers) -> List<Rule> {
  claim result.size <= max(tiers.rows.size - 1, 0)
  claim every moved in result {
    any row in tiers.rows { is_moved_from(moved, row.rule) }
  }

  var rules = List<Rule>()
  for at in 0..tiers.rows.size - 1 {
    rule = tiers.rows[at].rule
    if not has_cut(rule, tiers.usual.field) {
      rules.push(rule)
    } else if not @shuts_out(RowId(at), tiers) {
      rules.push(@move_thresholds(rule, tiers))
    }
  }

  rules
}

fn Placement.move_thresholds(self, rule: Rule, tiers: Tiers) -> Rule {
  claim is_moved_from(result, rule)

  field = tiers.usual.field
  var conditions = rule.conditions.map(condition => {
    learned = cut_of(condition, field) else return condition
    moved_to(@cuts[tiers.edge_at(learned)], condition)
  })

  // `is not missing` only stays where nothing else keeps out the examples with no amount.
  for at in reverse 0..conditions.size {
    is_needed = tiers.usual.has_missing and conditions.count(other => other.field == field) == 1
    if conditions[at] == Condition { field, test: :is_not_missing } and not is_needed {
      _ = conditions.remove(at)
    }
  }

  Rule.new(conditions, rule.label)
}

spec fn is_moved_from(moved: Rule, rule: Rule) -> Bool {
  moved.conditions.size <= rule.conditions.size and every kept in moved.conditions {
    any original in rule.conditions { asks_no_more(kept, original) }
  }
}
