// Finds the next rule for the examples that the rules so far have left.
import random { Rng }
import ../cases { Case, cases_at }
import ../conditions { Condition }
import ../counting { match_count }
import ../drafts/admission { has_commonest_label, votes_if_allowed }
import ../groups/choices { choice_of }
import ../groups/earning { are_groups_backed, has_sound_groups }
import ../groups/shortening { shorten_groups }
import ../information { Tally, bits_to_choose, evidence }
import ../options { HeldOutPercent, Options, allows_groups }
import ../records { Example, label_counts, most_votes }
import ../rules { Rule }
import ./columns { Column, column_for }
import ./growth { grow, tests_only }
import ./pruning { is_surer_than, prune }
import ./settling { settle }

// With one split, an unlucky choice of held-out examples could spoil a rule or end the list early.
const splits_per_rule = 3

// `saved` is how many fewer mistakes the list makes with this rule than without it. `net_bits` is
// how much more it explains than it takes to state. `sureness` is how many times rarer the other
// labels are among its examples than among all that remain.
data Candidate { rule: Rule, coverage: Int, saved: Int, net_bits: F64, sureness: F64 }

// Whether the next rule should be the one that saves the most mistakes, or the surest.
pub type Strategy = bold | careful

// Grows and prunes rules for each label, and returns the best that's worth having.
pub fn next_rule(
  examples: [Example],
  columns: [Column],
  remaining: [Int],
  options: Options,
  strategy: Strategy,
  edit rng: Rng,
) -> Rule? {
  claim if result is some(rule) { is_admissible(rule, examples, columns, remaining, options) }

  counts = label_counts(examples, remaining)
  var candidates = List<Candidate>()
  for label in counts.keys().sorted_by(label => (-counts[label], label[..])) {
    invariant every candidate in candidates {
      is_admissible(candidate.rule, examples, columns, remaining, options)
    }

    if is_too_rare(counts[label], candidates) { break }
    for _ in 0..splits_per_rule {
      cases = split(examples, remaining, label, options.held_out_percent, edit rng)
      for draft in propose(cases, examples, columns, options) {
        if try_conditions(draft, cases, label, examples, columns, remaining, options)
            is some(found) {
          candidates.push(found)
        }
      }
    }
  }

  // A rule ties with its opposite. The narrower one wins, leaving the usual label to the fallback.
  candidates.max_by(candidate => {
    sureness = if strategy is :careful { candidate.sureness } else { 0.0 }
    (sureness, candidate.saved, candidate.net_bits, -candidate.coverage)
  })?.rule
}

// Grows and prunes one rule's conditions, and settles its groups. If that makes it wider but less
// sure, both versions are returned, for the strategy to choose between.
fn propose(
  cases: [Case],
  examples: [Example],
  columns: [Column],
  options: Options,
) -> List<List<Condition>> {
  claim every draft in result {
    draft.size <= options.max_conditions and tests_only(draft, columns)
  }

  grown = grow(examples, columns, cases, options)
  pruned = prune(grown, examples, cases)
  if not allows_groups(options) { return [pruned] }
  settled = settle(:groups, pruned, examples, columns, cases, options)
  if is_surer_than(pruned, settled, examples, cases) { [settled, pruned] } else { [settled] }
}

// Makes the conditions into a rule for the label, and returns it if it's worth having.
fn try_conditions(
  pruned: [Condition],
  cases: [Case],
  label: Str,
  examples: [Example],
  columns: [Column],
  remaining: [Int],
  options: Options,
) -> Candidate? {
  proved require pruned.size <= options.max_conditions and tests_only(pruned, columns)
  claim if result is some(found) {
    is_admissible(found.rule, examples, columns, remaining, options)
  }

  settled = settle(:thresholds, pruned, examples, columns, cases, options)

  // The clearest threshold may take in a band where other labels are commoner, so the settled
  // rule gives way if it saves fewer mistakes.
  var versions = [settled].list(), best: Candidate? = none
  versions.push_unique(pruned)
  for version in versions {
    conditions = shorten_groups(version, examples, cases) else continue

    // The order in which the conditions were grown is an accident of the split.
    rule = Rule.new(conditions.sorted_by(condition => condition.field[..]), label)
    candidate = assess(rule, examples, columns, remaining, options.min_coverage) else continue
    if best is some(rival) and rival.saved >= candidate.saved { continue }
    if has_sound_groups(candidate.rule, examples, remaining, options.max_group_size) {
      best = candidate
    }
  }

  best
}

pub spec fn is_admissible(
  rule: Rule,
  examples: [Example],
  columns: [Column],
  remaining: [Int],
  options: Options,
) -> Bool {
  rule.conditions.size <= options.max_conditions
    and tests_only(rule.conditions, columns)
    and match_count(rule, examples, remaining) >= options.min_coverage
    and 0 < match_count(rule, examples, remaining) < remaining.size
    and has_commonest_label(rule, examples, remaining)
    and are_groups_backed(rule, examples, remaining, options.max_group_size)
}

// A label needs an example to grow on and another to prune against. And its rule can't save more
// mistakes than the label has examples.
fn is_too_rare(example_count: Int, rivals: [Candidate]) -> Bool {
  example_count < 2 or rivals.any(rival => rival.saved > example_count)
}

// Holds out the same share of the positives as of the negatives, so a rare label is on both sides.
fn split(
  examples: [Example],
  remaining: [Int],
  label: Str,
  percent: HeldOutPercent,
  edit rng: Rng,
) -> List<Case> {
  var cases = cases_at(remaining, label, examples)
  for is_positive in [true, false] {
    group = List.filled_by(cases.size, at => at).filter(at => cases[at].is_positive == is_positive)
    for at in rng.sample(group, (group.size * percent + 50) / 100) { cases[at].is_held_out = true }
  }

  cases
}

// Runs a rule on the remaining examples, and returns none if it isn't worth having.
fn assess(
  take rule: Rule,
  examples: [Example],
  columns: [Column],
  remaining: [Int],
  min_coverage: Size,
) -> Candidate? {
  claim if result is some(candidate) {
    identical(candidate.rule, old rule)
      and match_count(old rule, examples, remaining) >= min_coverage
      and 0 < match_count(old rule, examples, remaining) < remaining.size
      and has_commonest_label(old rule, examples, remaining)
  }

  inside = try votes_if_allowed(rule, examples, remaining, min_coverage)
  all = label_counts(examples, remaining)
  var outside = copy all
  for label, count in inside { outside[label] -= count }
  covered = tally_for(rule.label, inside)

  // The best of many rules looks good by chance alone, so it has to explain more than it costs.
  explained = evidence(covered, tally_for(rule.label, outside))
  net_bits = explained - bits_to_state(rule, columns, all.size)
  if net_bits <= 0.0 { return none }

  // A rule for the commonest label may save nothing yet, but clear the way for a later one.
  saved = covered.positives + most_votes(outside) - most_votes(all)
  if saved == 0 and all.get(rule.label) != most_votes(all) { return none }

  // Adding one example of each sort keeps a tiny rule from looking perfect.
  share_wrong = (F64(covered.negatives) + 1.0) / (F64(covered.total()) + 2.0)
  sureness = F64(tally_for(rule.label, all).negatives) / F64(remaining.size) / share_wrong
  Candidate { rule, coverage: covered.total(), saved, net_bits, sureness }
}

fn tally_for(label: Str, counts: Map<Text, Int>) -> Tally {
  positives = counts.get(label) else 0
  Tally { positives, negatives: counts.values().sum() - positives }
}

// The bits that it takes to pick the label, and each condition's field, values and direction.
fn bits_to_state(rule: Rule, columns: [Column], label_count: Int) -> F64 {
  var bits = F64(label_count).log2()
  for condition in rule.conditions {
    column = column_for(condition.field, columns)
    named = choice_of(condition.test)?.names.size else 1
    bits += F64(columns.size).log2() + bits_to_choose(named, column.value_count()) + 1.0
  }

  bits
}
