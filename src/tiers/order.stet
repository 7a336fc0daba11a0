// Judges whether a rounded list still gives the tiers, and in their order. The `rounded` rows are
// its learned ones and its fallback.
import ../lists { Row }
import ./cuts { cuts_in }
import ./placements { Placement }
import ./tiers { RowId, Tier, Tiers }

// Neighbors with the same label count as one.
pub fn count_before_rounding(tiers: Tiers) -> Int {
  tiers.rising.chunks_by(tier => tiers.label_of(tier)).size
}

// Returns how many tiers the rows give, or none if they're out of order. A label only counts as a
// tier's within a step of that tier, since a hole may have the label of one that's far away.
pub fn count_kept(tiers: Tiers, rounded: [Row]) -> Int? {
  cuts = rounded.flat_map(row => cuts_in(row.rule, tiers.usual.field))
  starts = [-F64.infinity()].list() + cuts.map(cut => cut.start())
  var stretches = starts.sorted().map(start => (start, tiers.usual.label_for(start, rounded)))
  stretches.dedup_by(stretch => stretch.1)

  var ahead = tiers.rising[..]
  for at, (start, label) in stretches {
    end = stretches.get(at + 1)?.0 else F64.infinity()
    skipped = try ahead.find_where(tier => {
      tiers.label_of(tier) == label
        and end >= tiers.edges[tier.low].learned.number - tiers.step
        and start <= tiers.edges[tier.high].learned.number + tiers.step
    })

    ahead = ahead[skipped..]
  }

  stretches.size
}

// Returns an open tier of a row down to `last_row`, to which the rounded rows give another label.
pub fn lost_tier(tiers: Tiers, last_row: RowId, placement: Placement, rounded: [Row]) -> Tier? {
  tiers.rising.first_where(tier => {
    tier.owner <= last_row
      and placement.is_open(tier)
      and tiers.usual.label_for(placement.cuts[tier.low].start(), rounded) != tiers.label_of(tier)
  })
}
