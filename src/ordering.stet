// Rounds a list so that the tiers of one number keep their order.
part of learner

// Rounds each rule by itself, unless that does damage which rounding the tiers together repairs.
// Where rounding needn't change any decision, the repair isn't worth one.
fn round_list(finished: RuleList, examples: [Example], options: Options) -> RuleList {
  proved require is_finished(finished.rows, examples, options)
  claim succeeds and is_rounded(result.rows, examples, options)
  claim if succeeds and not needs_rounding(finished.rows, options) {
    labels_agree(result.rows, finished.rows, examples)
  }

  by_rule = round_rule_by_rule(finished, examples, options)
  left = left_by(finished.rows[..options.fixed.size], examples)
  unrounded = learned_and_fallback(finished.rows, options)
  if Tiers.of(unrounded, options.steps, examples, left) is some(tiers)
      and damage_to(tiers, by_rule.list, options) is some(damage) {
    together = round_tiers(tiers, examples, options)
    if damage.is_repaired_by(together, tiers, options)
        and (not by_rule.is_exact or give_same_labels(together.rows, finished.rows, examples)) {
      return together
    }
  }

  by_rule.list
}

// Rules that are rounded one by one may no longer meet, and the amounts of one that's left out may
// fall to any rule below it, and outvote that one too.
type Damage = out_of_order | fewer_tiers(Score)

data Score { tiers_kept: Int, mistakes: Int }

// Losing a tier doesn't count if the thresholds are limits for other examples too.
fn damage_to(tiers: Tiers, by_rule: RuleList, options: Options) -> Damage? {
  tiers_kept =
    count_kept(tiers, learned_and_fallback(by_rule.rows, options)) else return :out_of_order
  if tiers_kept == count_before_rounding(tiers) or tiers.usual.affects_others { return none }
  :fewer_tiers(Score { tiers_kept, mistakes: total_mistakes(by_rule) })
}

fn Damage.is_repaired_by(self, together: RuleList, tiers: Tiers, options: Options) -> Bool {
  match self {
    :out_of_order => true
    :fewer_tiers(damaged) => {
      count_kept(tiers, learned_and_fallback(together.rows, options)) is some(tiers_kept)
        and tiers_kept > damaged.tiers_kept
        and total_mistakes(together) < damaged.mistakes
    }
  }
}

// The list that comes of this placement of the edges, once every promise is kept.
data Attempt { placement: Placement, list: RuleList }

fn Attempt.lost_tier(self, last_row: RowId, tiers: Tiers, options: Options) -> Tier? {
  lost_tier(tiers, last_row, @placement, learned_and_fallback(@list.rows, options))
}

// Whether this rule still has a tier, and neither it nor a rule above it has lost an open one.
fn Attempt.keeps(self, row: RowId, tiers: Tiers, options: Options) -> Bool {
  not @placement.shuts_out(row, tiers) and @lost_tier(row, tiers, options) is none
}

// Works down the rules, to the fallback. One that loses its tiers tries their edges' other
// multiples. If none will do, each tier that's lost joins the neighbor that makes fewer mistakes.
fn round_tiers(tiers: Tiers, examples: [Example], options: Options) -> RuleList {
  proved require can_redraft(tiers, examples, options)
  claim succeeds and is_rounded(result.rows, examples, options)

  var best = attempt(Placement.rounded(tiers), tiers, examples, options)
  for row: RowId, _ in tiers.rows {
    invariant is_rounded(best.list.rows, examples, options)

    if best.keeps(row, tiers, options) { continue }
    for placement in best.placement.other_ways(row, tiers) {
      other = attempt(placement, tiers, examples, options)
      if other.keeps(row, tiers, options) {
        best = other
        break
      }
    }

    // This ends, since each pass closes a tier.
    while best.lost_tier(row, tiers, options) is some(tier) {
      best = best_attempt(best.placement.ways_to_close(tier), tiers, examples, options) else break
    }
  }

  best.list
}

// Returns the attempt with the fewest mistakes, or the first on a tie.
fn best_attempt(
  ways: [Placement],
  tiers: Tiers,
  examples: [Example],
  options: Options,
) -> Attempt? {
  proved require can_redraft(tiers, examples, options)
  claim succeeds and if result is some(best) { is_rounded(best.list.rows, examples, options) }

  var best: Attempt? = none
  for placement in ways {
    other = attempt(placement, tiers, examples, options)
    if best is some(rival) and total_mistakes(rival.list) <= total_mistakes(other.list) { continue }
    best = other
  }

  best
}

fn attempt(
  take placement: Placement,
  tiers: Tiers,
  examples: [Example],
  options: Options,
) -> Attempt {
  proved require can_redraft(tiers, examples, options)
  claim succeeds and is_rounded(result.list.rows, examples, options)

  moved = placement.learned_rules(tiers)
  Attempt {
    placement,
    list: finish(redraft(moved, options.steps, examples, options), examples, options),
  }
}

spec fn is_rounded(rows: [Row], examples: [Example], options: Options) -> Bool {
  is_finished(rows, examples, options) and learns_in_steps(rows, options)
}

spec fn can_redraft(tiers: Tiers, examples: [Example], options: Options) -> Bool {
  tiers.rows.size <= options.max_rules + 1
    and (every row in tiers.rows { is_allowed(row.rule, examples, options) })
    and every rule in options.fixed {
      avoids(rule.conditions, options.forbidden) and can_test_all(rule.conditions, examples)
    }
}
