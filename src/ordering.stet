// Rounds a list so that the tiers of one number keep their order.
part of learner

// Rounds each rule by itself, unless the tiers are better rounded together.
fn round_list(finished: RuleList, examples: [Example], options: Options) -> RuleList {
  proved require is_finished(finished.rows, examples, options)
  claim succeeds and is_rounded(result.rows, examples, options)
  claim if succeeds and not needs_rounding(finished.rows, options) {
    give_same_labels(result.rows, finished.rows, examples)
  }

  rules = learned_rules(finished.rows, examples, options)
  var one_by_one = copy finished, is_exact = true
  if needs_rounding(finished.rows, options) {
    draft = redraft(rules, options.steps, examples, options)
    one_by_one = finish(draft, examples, options)
    is_exact = decide_same_examples(draft, finished.rows[..finished.rows.size - 1], examples)
  }

  as_tiers = better_as_tiers(finished.rows, one_by_one, examples, options) else return one_by_one

  // Where rounding needn't change any decision, the order isn't worth one.
  if is_exact and not give_same_labels(as_tiers.rows, finished.rows, examples) {
    one_by_one
  } else {
    as_tiers
  }
}

// Rules that are rounded one by one may no longer meet, and the amounts of one that's left out may
// fall to any rule below it, and outvote that one too. So if that puts the tiers out of order, this
// returns the list that's rounded as tiers. It also does if a tier is lost needlessly, unless the
// thresholds are limits for other examples too.
fn better_as_tiers(
  finished: [Row],
  one_by_one: RuleList,
  examples: [Example],
  options: Options,
) -> RuleList? {
  proved require is_finished(finished, examples, options)
  claim succeeds and if result is some(list) { is_rounded(list.rows, examples, options) }

  left = left_by(finished[..options.fixed.size], examples)
  tiers = try Tiers.of(learned_and_fallback(finished, options), options.steps, examples, left)
  kept = count_kept(tiers, learned_and_fallback(one_by_one.rows, options))
    else return round_tiers(tiers, examples, options)
  if kept == count_before_rounding(tiers) or tiers.usual.affects_others { return none }

  as_tiers = round_tiers(tiers, examples, options)
  keeps_more =
    count_kept(tiers, learned_and_fallback(as_tiers.rows, options)) is some(more) and more > kept
  if keeps_more and total_mistakes(as_tiers) < total_mistakes(one_by_one) { as_tiers } else { none }
}

// Whether each row decides the same examples as the one at its position in the other list.
fn decide_same_examples(a: [Row], b: [Row], examples: [Example]) -> Bool {
  examples.all(example => {
    a.find_where(row => row.rule.matches(example.record))
      == b.find_where(row => row.rule.matches(example.record))
  })
}

fn give_same_labels(a: [Row], b: [Row], examples: [Example]) -> Bool {
  examples.all(example => {
    a.first_where(row => row.rule.matches(example.record))?.rule.label
      == b.first_where(row => row.rule.matches(example.record))?.rule.label
  })
}

fn learned_and_fallback(rows: [Row], options: Options) -> [Row] { rows[options.fixed.size..] }

// The list that comes of this placement of the edges, once every promise is kept.
data Attempt { placement: Placement, list: RuleList }

fn Attempt.lost_tier(self, last_row: RowId, tiers: Tiers, options: Options) -> Tier? {
  lost_tier(tiers, last_row, @placement, learned_and_fallback(@list.rows, options))
}

// Whether this rule still has a tier, and neither it nor a rule above it has lost an open one.
fn Attempt.keeps(self, row: RowId, tiers: Tiers, options: Options) -> Bool {
  not @placement.shuts_out(row, tiers) and @lost_tier(row, tiers, options) is none
}

// Works down the rules, to the fallback. One that loses its tiers tries their edges' other
// multiples. If none will do, each tier that's lost joins the neighbor that makes fewer mistakes.
fn round_tiers(tiers: Tiers, examples: [Example], options: Options) -> RuleList {
  proved require can_redraft(tiers, examples, options)
  claim succeeds and is_rounded(result.rows, examples, options)

  var best = attempt(Placement.rounded(tiers), tiers, examples, options)
  for row: RowId, _ in tiers.rows {
    invariant is_rounded(best.list.rows, examples, options)

    if best.keeps(row, tiers, options) { continue }
    for placement in best.placement.other_ways(row, tiers) {
      other = attempt(placement, tiers, examples, options)
      if other.keeps(row, tiers, options) {
        best = other
        break
      }
    }

    // This ends, since each pass closes a tier.
    while best.lost_tier(row, tiers, options) is some(tier) {
      best = best_attempt(best.placement.ways_to_close(tier), tiers, examples, options) else break
    }
  }

  best.list
}

// Returns the attempt with the fewest mistakes, or the first on a tie.
fn best_attempt(
  ways: [Placement],
  tiers: Tiers,
  examples: [Example],
  options: Options,
) -> Attempt? {
  proved require can_redraft(tiers, examples, options)
  claim succeeds and if result is some(best) { is_rounded(best.list.rows, examples, options) }

  var best: Attempt? = none
  for placement in ways {
    other = attempt(placement, tiers, examples, options)
    if best is some(rival) and total_mistakes(rival.list) <= total_mistakes(other.list) { continue }
    best = other
  }

  best
}

fn attempt(
  take placement: Placement,
  tiers: Tiers,
  examples: [Example],
  options: Options,
) -> Attempt {
  proved require can_redraft(tiers, examples, options)
  claim succeeds and is_rounded(result.list.rows, examples, options)

  moved = placement.learned_rules(tiers)
  Attempt {
    placement,
    list: finish(redraft(moved, options.steps, examples, options), examples, options),
  }
}

spec fn is_rounded(rows: [Row], examples: [Example], options: Options) -> Bool {
  is_finished(rows, examples, options) and learns_in_steps(rows, options)
}

spec fn can_redraft(tiers: Tiers, examples: [Example], options: Options) -> Bool {
  tiers.rows.size <= options.max_rules + 1
    and (every row in tiers.rows { is_allowed(row.rule, examples, options) })
    and every rule in options.fixed {
      avoids(rule.conditions, options.forbidden) and can_test_all(rule.conditions, examples)
    }
}
