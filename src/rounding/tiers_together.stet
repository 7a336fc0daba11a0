// Rounds a list by moving the edges of its tiers, so that they keep their order.
import ../drafts/drafts { is_allowed }
import ../drafts/finishing { finish, is_rounded, learned_and_fallback }
import ../lists { RuleList, total_mistakes }
import ../options { Options }
import ../promises { avoids, can_test_all }
import ../records { Example }
import ../tiers/order { lost_tier }
import ../tiers/placements { Placement }
import ../tiers/tiers { RowId, Tier, Tiers }
import ./rule_by_rule { draft_rounded }

// Works down the rules, to the fallback. One that loses its tiers tries their edges' other
// multiples. If none will do, each tier that's lost joins the neighbor that makes fewer mistakes.
pub fn round_tiers(tiers: Tiers, examples: [Example], options: Options) -> RuleList {
  proved require can_round(tiers, examples, options)
  claim succeeds and is_rounded(result.rows, examples, options)

  var best = attempt(Placement.rounded(tiers), tiers, examples, options)
  for row: RowId, _ in tiers.rows {
    invariant is_rounded(best.list.rows, examples, options)

    if best.keeps(row, tiers, options) { continue }
    for placement in best.placement.other_ways(row, tiers) {
      other = attempt(placement, tiers, examples, options)
      if other.keeps(row, tiers, options) {
        best = other
        break
      }
    }

    // This ends, since each pass closes a tier.
    while best.lost_tier(row, tiers, options) is some(tier) {
      best = best_attempt(best.placement.ways_to_close(tier), tiers, examples, options) else break
    }
  }

  best.list
}

// The list that comes of this placement of the edges, once every promise is kept.
data Attempt { placement: Placement, list: RuleList }

fn Attempt.lost_tier(self, last_row: RowId, tiers: Tiers, options: Options) -> Tier? {
  lost_tier(tiers, last_row, @placement, learned_and_fallback(@list.rows, options))
}

// Whether this rule still has a tier, and neither it nor a rule above it has lost an open one.
fn Attempt.keeps(self, row: RowId, tiers: Tiers, options: Options) -> Bool {
  not @placement.shuts_out(row, tiers) and @lost_tier(row, tiers, options) is none
}

// Returns the attempt with the fewest mistakes, or the first on a tie.
fn best_attempt(
  ways: [Placement],
  tiers: Tiers,
  examples: [Example],
  options: Options,
) -> Attempt? {
  proved require can_round(tiers, examples, options)
  claim succeeds and if result is some(best) { is_rounded(best.list.rows, examples, options) }

  var best: Attempt? = none
  for placement in ways {
    other = attempt(placement, tiers, examples, options)
    if best is some(rival) and total_mistakes(rival.list) <= total_mistakes(other.list) { continue }
    best = other
  }

  best
}

fn attempt(
  take placement: Placement,
  tiers: Tiers,
  examples: [Example],
  options: Options,
) -> Attempt {
  proved require can_round(tiers, examples, options)
  claim succeeds and is_rounded(result.list.rows, examples, options)

  moved = placement.learned_rules(tiers)
  Attempt { placement, list: finish(draft_rounded(moved, examples, options), examples, options) }
}

spec fn can_round(tiers: Tiers, examples: [Example], options: Options) -> Bool {
  tiers.rows.size <= options.max_rules + 1
    and (every row in tiers.rows { is_allowed(row.rule, examples, options) })
    and every rule in options.fixed {
      avoids(rule.conditions, options.forbidden) and can_test_all(rule.conditions, examples)
    }
}
