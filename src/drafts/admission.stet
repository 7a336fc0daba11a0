// Checks that a rule would keep the promises on the examples that reach it.
import ../cases { cases_at }
import ../conditions { Condition }
import ../counting { match_count, match_votes }
import ../groups/earning { are_groups_backed, has_sound_groups }
import ../groups/shortening { is_shortened_from, shorten_groups }
import ../options { Options }
import ../records { Example, label_count, label_counts, most_votes }
import ../rules { Rule }

// Makes the conditions into a rule, less the names that don't earn their places, if it may decide
// its examples.
pub fn admit(
  conditions: [Condition],
  label: Str,
  examples: [Example],
  reaching: [Int],
  options: Options,
) -> Rule? {
  claim if result is some(rule) {
    is_shortened_from(rule.conditions, conditions) and may_decide(rule, examples, reaching, options)
  }

  cases = cases_at(reaching, label, examples)
  rule = Rule.new(try shorten_groups(conditions, examples, cases), label)
  if votes_if_allowed(rule, examples, reaching, options.min_coverage) is none { return none }
  if has_sound_groups(rule, examples, reaching, options.max_group_size) { rule } else { none }
}

// Counts the labels of the remaining examples that the rule matches. Returns none if it matches too
// few or all of them, or if another label is commoner than its own.
pub fn votes_if_allowed(
  rule: Rule,
  examples: [Example],
  remaining: [Int],
  min_coverage: Size,
) -> Map<Text, Int>? {
  claim if result is not none {
    match_count(rule, examples, remaining) >= min_coverage
      and 0 < match_count(rule, examples, remaining) < remaining.size
      and has_commonest_label(rule, examples, remaining)
  }

  matched = remaining.filter(index => rule.matches(examples[index].record))
  if matched.size < min_coverage { return none }
  if matched.is_empty() or matched.size == remaining.size { return none }

  prove every label: Text {
    label_count(label, examples, matched) == match_votes(rule, label, examples, remaining)
  }

  votes = label_counts(examples, matched)
  if (votes.get(rule.label) else 0) < most_votes(votes) { none } else { votes }
}

pub spec fn may_decide(rule: Rule, examples: [Example], reaching: [Int], options: Options) -> Bool {
  max(options.min_coverage, 1) <= match_count(rule, examples, reaching) < reaching.size
    and has_commonest_label(rule, examples, reaching)
    and are_groups_backed(rule, examples, reaching, options.max_group_size)
}

pub spec fn has_commonest_label(rule: Rule, examples: [Example], indexes: [Int]) -> Bool {
  every other: Text {
    match_votes(rule, other, examples, indexes) <= match_votes(rule, rule.label, examples, indexes)
  }
}
