// Improves a finished list with rules of one condition that are never wrong. It adds those that
// growing missed, and turns the last rule round if growing found only the opposite of one.
import ../cases { cases_at }
import ../conditions { Condition }
import ../deciding { decided_by, deciding_rows, left_by }
import ../drafts/drafts { is_allowed, recheck }
import ../drafts/finishing { fallback_for, finish, is_finished, learned_rules }
import ../drafts/trimming { saved_by }
import ../lists { Row, RuleList, burden, total_mistakes }
import ../options { Options }
import ../records { Example, label_counts }
import ../rules { Rule }
import ./columns { Column, are_usable }
import ./growth { tests_only }
import ./never_wrong_tests { never_wrong_tests }

// No held-out examples bear such a rule out, so it has to explain this much more than it takes to
// state. Chance does that about one time in ten thousand, at most.
const bits_beyond_chance = 14.0

// Works down the list, and tries one rule in each place. Growing can miss one, since a broad
// condition that only makes a label likelier gains more, and a broad rule can take its examples
// first.
pub fn add_never_wrong_rules(
  take found: RuleList,
  examples: [Example],
  columns: [Column],
  options: Options,
) -> RuleList {
  proved require is_finished(found.rows, examples, options)
  proved require are_usable(columns, examples, options)
  claim succeeds and is_finished(result.rows, examples, options)

  if options.max_conditions == 0 { return found }
  var list = found, deciders = deciding_rows(list.rows, examples), at: Int = options.fixed.size
  while at < list.rows.size {
    reaching = decided_from(at, deciders)
    wrong = reaching.filter(index => list.rows[deciders[index]].rule.label != examples[index].label)
    if never_wrong_rule(examples, columns, reaching, wrong, options) is some(rule)
        and with_rule(list.rows, at, rule, examples, options) is some(mended)
        and total_mistakes(mended) < total_mistakes(list) {
      list = mended
      deciders = deciding_rows(list.rows, examples)
    }

    at += 1
  }

  list
}

// Swaps the last learned rule for one that's never wrong and decides the fallback's examples, if
// those are the fewer. The fallback then has the usual label.
pub fn turn_last_rule(
  take list: RuleList,
  examples: [Example],
  columns: [Column],
  options: Options,
) -> RuleList {
  proved require is_finished(list.rows, examples, options)
    and are_usable(columns, examples, options)
  claim succeeds and is_finished(result.rows, examples, options)

  last = list.rows.size - 2
  if options.max_conditions == 0 or last < options.fixed.size { return list }
  if list.rows[last].covered <= list.rows[last + 1].covered { return list }

  reaching = left_by(list.rows[..last], examples)
  left = reaching.filter(index => not list.rows[last].rule.matches(examples[index].record))
  rule = never_wrong_rule(examples, columns, reaching, left, options) else return list
  turned = with_rule(list.rows, last, rule, examples, options) else return list
  if total_mistakes(turned) <= total_mistakes(list) and burden(turned) <= burden(list) {
    turned
  } else {
    list
  }
}

// Returns the positions of the examples that reach this row.
fn decided_from(at: Int, deciders: [Size]) -> List<Int> {
  List.filled_by(deciders.size, index => index).filter(index => deciders[index] >= at)
}

// Returns the rule that decides the most of the `wanted` examples, of those with one condition that
// are never wrong on the `reaching` ones.
fn never_wrong_rule(
  examples: [Example],
  columns: [Column],
  reaching: [Int],
  wanted: [Int],
  options: Options,
) -> Rule? {
  claim if result is some(rule) {
    rule.conditions.size == 1 and tests_only(rule.conditions, columns)
  }

  counts = label_counts(examples, reaching)
  wanted_by_label = wanted.group_by(index => examples[index].label)

  // These are the bits to pick the label, the field and the direction.
  min_bits = bits_beyond_chance + F64(counts.size).log2() + F64(columns.size).log2() + 1.0
  var best: Rule? = none, most_decided = 0
  for label in wanted_by_label.keys()
      .sorted_by(label => (-wanted_by_label[label].size, label[..])) {
    own = wanted_by_label[label]
    if own.size <= most_decided { break }
    if counts[label] < options.min_coverage { continue }
    cases = cases_at(reaching, label, examples)
    for column in columns {
      for test in never_wrong_tests(column, cases, min_bits, options) {
        condition = Condition { field: column.field, test }
        decided = own.count(index => condition.holds(examples[index].record))
        if decided > most_decided {
          best = Rule.new([condition], label)
          most_decided = decided
        }
      }
    }
  }

  best
}

// Puts a rule into a finished list. If there's no room, the rule that saves the fewest mistakes
// goes, or none is returned if that's the new one.
fn with_rule(
  finished: [Row],
  at: Int,
  rule: Rule,
  examples: [Example],
  options: Options,
) -> RuleList? {
  proved require is_finished(finished, examples, options)
    and options.fixed.size <= at < finished.size
  proved require is_allowed(rule, examples, options)
  claim succeeds and if result is some(list) { is_finished(list.rows, examples, options) }

  var rules = learned_rules(finished, examples, options)
  rules.insert(at - options.fixed.size, rule)
  if rules.size > options.max_rules {
    weakest = find_weakest(rules, finished[..options.fixed.size], examples)
    if weakest == at - options.fixed.size { return none }
    _ = rules.remove(weakest)
  }

  finish(recheck(rules, examples, options), examples, options)
}

// Returns the position of the rule that saves the fewest mistakes, or the first on a tie.
fn find_weakest(rules: [Rule], fixed: [Row], examples: [Example]) -> Size {
  require not rules.is_empty()

  rows = fixed + rules.map(rule => Row { rule, origin: :learned })
  fallback = fallback_for(rows, examples)
  savings = List.filled_by(rules.size, place => {
    at = fixed.size + place
    saved_by(rows, at, fallback, examples, decided_by(rows, at, examples))
  })

  savings.find_min_by(saved => saved) else panic("there's a rule")
}
