// Puts a finished list's learned thresholds in the caller's steps, in the better of two ways.
import ../deciding { give_same_labels, left_by }
import ../drafts/finishing { is_finished, is_rounded, learned_and_fallback }
import ../lists { RuleList, total_mistakes }
import ../options { Options }
import ../promises { labels_agree }
import ../records { Example }
import ../tiers/order { count_before_rounding, count_kept }
import ../tiers/tiers { Tiers }
import ./rule_by_rule { needs_rounding, round_rule_by_rule }
import ./tiers_together { round_tiers }

// Rounds each rule by itself, unless that does damage which rounding the tiers together repairs.
// Where rounding needn't change any decision, the repair isn't worth one.
pub fn round_list(finished: RuleList, examples: [Example], options: Options) -> RuleList {
  proved require is_finished(finished.rows, examples, options)
  claim succeeds and is_rounded(result.rows, examples, options)
  claim if succeeds and not needs_rounding(finished.rows, options) {
    labels_agree(result.rows, finished.rows, examples)
  }

  by_rule = round_rule_by_rule(finished, examples, options)
  left = left_by(finished.rows[..options.fixed.size], examples)
  unrounded = learned_and_fallback(finished.rows, options)
  if Tiers.of(unrounded, options.steps, examples, left) is some(tiers)
      and damage_to(tiers, by_rule.list, options) is some(damage) {
    together = round_tiers(tiers, examples, options)
    if damage.is_repaired_by(together, tiers, options)
        and (not by_rule.is_exact or give_same_labels(together.rows, finished.rows, examples)) {
      return together
    }
  }

  by_rule.list
}

// Rules that are rounded one by one may no longer meet, and the amounts of one that's left out may
// fall to any rule below it, and outvote that one too.
type Damage = out_of_order | fewer_tiers(Score)

data Score { tiers_kept: Int, mistakes: Int }

// Losing a tier doesn't count if the thresholds are limits for other examples too.
fn damage_to(tiers: Tiers, by_rule: RuleList, options: Options) -> Damage? {
  tiers_kept =
    count_kept(tiers, learned_and_fallback(by_rule.rows, options)) else return :out_of_order
  if tiers_kept == count_before_rounding(tiers) or tiers.usual.affects_others { return none }
  :fewer_tiers(Score { tiers_kept, mistakes: total_mistakes(by_rule) })
}

fn Damage.is_repaired_by(self, together: RuleList, tiers: Tiers, options: Options) -> Bool {
  match self {
    :out_of_order => true
    :fewer_tiers(damaged) => {
      count_kept(tiers, learned_and_fallback(together.rows, options)) is some(tiers_kept)
        and tiers_kept > damaged.tiers_kept
        and total_mistakes(together) < damaged.mistakes
    }
  }
}
