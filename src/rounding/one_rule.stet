// Moves a learned rule's thresholds to whole multiples of their fields' steps.
import ../conditions { Comparison, Condition, Test, Threshold, passing_all }
import ../multiples { Step, is_multiple, multiple_opposite, multiples_around }
import ../promises { are_in_steps }
import ../records { Example }
import ../thresholds { side_of }

// How far a threshold can move and change nothing. `inside` is the last number that its comparison
// has to pass, and `outside` the first that it mustn't.
data Leeway { inside: Threshold, outside: Threshold? = none }

// Each threshold goes to a multiple with which the rule covers the same of the `reaching` examples,
// or else to the nearest. Their labels play no part. Returns none if the rule covers none of them.
pub fn round_thresholds(
  learned: [Condition],
  steps: Map<Text, Step>,
  examples: [Example],
  reaching: [Int],
) -> List<Condition>? {
  require learned.all(condition => condition.test is not :compare(:equal | :unequal, _))
  claim if result is some(rounded) {
    differ_only_in_thresholds(rounded, learned) and are_in_steps(rounded, steps)
  }

  covered = passing_all(learned, examples, reaching)
  if covered.is_empty() { return none }

  // An example that two conditions exclude can be let through by only one. If any multiples will do
  // for all the thresholds at once, the tightest will, and starting there leaves room for each.
  tight = learned.map(condition => tighten(condition, steps, examples, covered) else condition)
  is_tight_alike = passing_all(tight, examples, reaching).size == covered.size

  // `alike` always covers the same examples, so it gets only the multiples that change nothing.
  var alike = if is_tight_alike { tight } else { copy learned }, rounded = copy learned
  for at, condition in learned {
    step = steps.get(condition.field) else continue
    :compare(comparison, threshold) = condition.test else continue
    others = alike[..at] + alike[at + 1..]
    leeway = leeway_of(alike[at], examples, passing_all(others, examples, reaching))

    // The names in `is not one of` earn their places on examples that the rule doesn't cover, so a
    // multiple that still passes those comes first.
    ungrouped = others.filter(other => other.test is not :is_not_one_of(_))
    inside = leeway_of(condition, examples, passing_all(ungrouped, examples, reaching)).inside
    found = test_in(Leeway { ..leeway, inside }, comparison, threshold, step)
      else test_in(leeway, comparison, threshold, step)
    if found is some(test) {
      alike[at].test = test
      rounded[at].test = test
    } else {
      rounded[at].test = :compare(comparison, multiples_around(threshold, step)[0])
    }
  }

  rounded
}

// Returns the rounded conditions, with the threshold at this position moved to the multiple on its
// other side, if it has one.
pub fn round_other_way(
  learned: [Condition],
  rounded: [Condition],
  at: Size,
  steps: Map<Text, Step>,
) -> List<Condition>? {
  proved require at < learned.size
  proved require differ_only_in_thresholds(rounded, learned) and are_in_steps(rounded, steps)
  claim if result is some(other) {
    differ_only_in_thresholds(other, learned) and are_in_steps(other, steps)
  }

  :compare(comparison, threshold) = learned[at].test else return none
  :compare(_, chosen) = rounded[at].test else return none
  multiple = try multiple_opposite(chosen, threshold, try steps.get(learned[at].field))
  var other = copy rounded
  other[at].test = :compare(comparison, multiple)
  other
}

spec fn differ_only_in_thresholds(a: [Condition], b: [Condition]) -> Bool {
  a.size == b.size and every at in 0..a.size {
    a[at].field == b[at].field
      and (identical(a[at].test, b[at].test)
        or (a[at].test is :compare(_, _) and b[at].test is :compare(_, _)))
  }
}

// Returns the condition at the multiple that passes the covered examples and as little else as it
// can.
fn tighten(
  condition: Condition,
  steps: Map<Text, Step>,
  examples: [Example],
  covered: [Int],
) -> Condition? {
  step = try steps.get(condition.field)
  strict: Comparison = if (try side_of(condition.test)) is :lower { :below } else { :above }
  leeway = leeway_of(condition, examples, covered)
  Condition { ..condition, test: try test_in(leeway, strict, leeway.inside, step) }
}

// The condition has to be a comparison that some of the examples pass.
fn leeway_of(condition: Condition, examples: [Example], indexes: [Int]) -> Leeway {
  var passed = List<Threshold>(), failed = List<Threshold>()
  for index in indexes {
    :number(n) = examples[index].record[condition.field] else continue
    if condition.test.accepts(:number(n)) { passed.push(n) } else { failed.push(n) }
  }

  side = side_of(condition.test) else panic("no learned rule has = or !=")
  (inside, outside) = match side {
    :lower => (passed.max(), failed.min())
    :upper => (passed.min(), failed.max())
  }

  Leeway { inside: inside else panic("the rule covers an example"), outside }
}

// Returns the comparison at the multiple in the leeway that's nearest to the threshold, if there's
// one. It gains or loses its equals sign only if it has to.
fn test_in(leeway: Leeway, comparison: Comparison, threshold: Threshold, step: Step) -> Test? {
  claim if result is some(test) { test is :compare(_, found) and is_multiple(found, step) }

  // Rounding the other conditions may have narrowed the leeway, and left the threshold beyond it.
  learned = Test.compare(comparison, threshold)
  start = if leeway.outside is some(edge) and learned.accepts(:number(edge)) {
    edge
  } else {
    threshold
  }

  for multiple in multiples_around(start, step) {
    for tried in [comparison, toggle_equals(comparison)] {
      test = Test.compare(tried, multiple)
      if leeway.is_divided_by(test) { return test }
    }
  }

  none
}

fn Leeway.is_divided_by(self, test: Test) -> Bool {
  test.accepts(:number(@inside)) and not (@outside is some(n) and test.accepts(:number(n)))
}

table toggle_equals(comparison: Comparison) -> Comparison {
  :below    => :at_most
  :at_most  => :below
  :at_least => :above
  :above    => :at_least
  :equal    => :equal
  :unequal  => :unequal
}
