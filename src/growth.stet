// Grows a rule's conditions, one at a time, by information gain.
import ./columns { Column, column_for }
import ./conditions { Condition, all_hold }
import ./information { Case }
import ./records { Example }
import ./thresholds { side_of }

// Excluding a single case gains at most log2(e) bits, about 1.44. Asking for more stops a rule from
// listing its exceptions one by one, such as by their ids.
const min_gain = 1.5

// Adds the condition that gains the most, until none gains enough or the rule is full.
pub fn grow(
  examples: [Example],
  columns: [Column],
  cases: [Case],
  max_conditions: Size,
  min_coverage: Size,
) -> List<Condition> {
  claim result.size <= max_conditions
  claim tests_only(result, columns)

  var conditions = List<Condition>(), covered = copy cases
  while conditions.size < max_conditions {
    next = best_condition(columns, covered, min_coverage) else break
    covered = covered_by([next], examples, covered)
    conditions.retain(earlier => not tightens(next, earlier))
    conditions.push(next)
  }

  conditions
}

// Moves each threshold to where it best divides the cases that the other conditions let through.
// Growth didn't see the held-out cases or the later conditions, and on noisy labels it tends to
// give up good cases for a slightly purer rule.
pub fn settle_thresholds(
  pruned: [Condition],
  examples: [Example],
  columns: [Column],
  cases: [Case],
  min_coverage: Size,
) -> List<Condition> {
  require pruned.all(condition => columns.any(column => column.field == condition.field))
  claim result.size == pruned.size
  claim every at, condition in result { condition.field == pruned[at].field }
  claim if tests_only(pruned, columns) { tests_only(result, columns) }

  everything = cases.map(case => Case { ..case, is_held_out: false })
  var conditions = copy pruned
  for at, condition in pruned {
    side = side_of(condition.test) else continue
    covered = covered_by(conditions[..at] + conditions[at + 1..], examples, everything)
    column = column_for(condition.field, columns)
    if column.clearest_threshold(covered, side, min_coverage) is some(settled) {
      conditions[at].test = settled
    }
  }

  conditions
}

pub spec fn tests_only(conditions: [Condition], columns: [Column]) -> Bool {
  every condition in conditions {
    any column in columns {
      column.field == condition.field and column.offers(condition.test)
    }
  }
}

pub fn covered_by(conditions: [Condition], examples: [Example], cases: [Case]) -> List<Case> {
  cases.filter(case => all_hold(conditions, examples[case.index].record))
}

fn best_condition(columns: [Column], cases: [Case], min_coverage: Size) -> Condition? {
  claim if result is some(condition) {
    any column in columns {
      column.field == condition.field and column.offers(condition.test)
    }
  }

  var best: Condition? = none, best_gain = min_gain
  for column in columns {
    if column.best_test(cases, min_coverage) is some(found) and found.bits > best_gain {
      best = Condition { field: column.field, test: found.test }
      best_gain = found.bits
    }
  }

  best
}

// A new condition always excludes something, so `x > 5` after `x > 3` can take its place.
fn tightens(next: Condition, earlier: Condition) -> Bool {
  next.field == earlier.field and side_of(next.test) is some(side) and side_of(earlier.test) == side
}
