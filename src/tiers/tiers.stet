// Sees a list as tiers of one number: stretches of amounts that one rule decides.
import ../lists { Row }
import ../multiples { Step }
import ../records { Example }
import ./cuts { Cut, cuts_in, has_cut }
import ./edges { Edge, find_edges, has_no_equality }
import ./usual { Usual }

pub type Tiers {
  // The learned rows and the fallback, before rounding.
  pub readonly rows: List<Row>,
  pub readonly usual: Usual,
  pub readonly step: Step,
  // The first and the last are the ends of the line.
  pub readonly edges: List<Edge>,
  // The tiers themselves, from the lowest amounts up.
  pub readonly rising: List<Tier>,
}

pub type RowId = index of Tiers.rows
pub type EdgeId = index of Tiers.edges

// The `owner` decides the usual examples between the two edges.
pub data Tier { low: EdgeId, high: EdgeId, owner: RowId }

// Returns none unless the rules have thresholds on just one field with a step, those make edges,
// and each rule that has one owns a tier. `left` has the positions of the examples that reach the
// rows.
pub fn Tiers.of(rows: [Row], steps: Map<Text, Step>, examples: [Example], left: [Int]) -> Tiers? {
  require has_no_equality(rows)
  claim if result is some(tiers) { identical(tiers.rows, rows) }

  [field] = steps.keys().filter(field => rows.any(row => has_cut(row.rule, field))) else return none
  usual = try Usual.of(rows, field, examples, left)
  edges = try find_edges(rows, usual, steps[field], examples)
  rising = List.filled_by(edges.size - 1, low => Tier {
    low: EdgeId(low),
    high: EdgeId(low + 1),
    owner: RowId(usual.row_for(usual.just_above(edges[low].rank).amount, rows)),
  })

  for at, row in rows {
    if has_cut(row.rule, field) and not rising.any(tier => tier.owner == RowId(at)) { return none }
  }

  Tiers { rows, usual, step: steps[field], edges, rising }
}

pub fn Tiers.label_of(self, tier: Tier) -> Str { @rows[tier.owner].rule.label }

pub fn Tiers.owned_by(self, row: RowId) -> List<Tier> { @rising.filter(tier => tier.owner == row) }

// Returns the edge that a learned threshold is part of.
pub fn Tiers.edge_at(self, learned: Cut) -> EdgeId {
  rank = @usual.rank_of(learned)
  EdgeId(@edges.find_where(edge => edge.rank == rank) else panic("each threshold has an edge"))
}

// Returns the edge of each of the row's thresholds, in the rule's order.
pub fn Tiers.edges_in(self, row: Row) -> List<EdgeId> {
  cuts_in(row.rule, @usual.field).map(learned => @edge_at(learned))
}
