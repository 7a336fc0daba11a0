// Grows a rule's conditions, one at a time, by information gain.
import ../cases { Case, covered_by }
import ../conditions { Condition, names_categories }
import ../groups/choices { Room, choice_of }
import ../records { Example }
import ../thresholds { side_of }
import ./columns { Column, column_for }

// Excluding a single case gains at most log2(e) bits, about 1.44. Asking for more stops a rule from
// listing its exceptions one by one, such as by their ids.
const min_gain = 1.5

// Adds the condition that gains the most, until none gains enough or the rule is full.
pub fn grow(
  examples: [Example],
  columns: [Column],
  cases: [Case],
  max_conditions: Size,
  min_coverage: Size,
  max_group_size: Size,
) -> List<Condition> {
  claim result.size <= max_conditions
  claim tests_only(result, columns)

  var conditions = List<Condition>(), covered = copy cases
  while conditions.size < max_conditions {
    next = best_condition(columns, covered, conditions, min_coverage, max_group_size) else break
    covered = covered_by([next], examples, covered)
    conditions.retain(earlier => not tightens(next, earlier))
    if max_group_size > 1 { merge_into(edit conditions, next) } else { conditions.push(next) }
  }

  conditions
}

// Adds a condition, so that only one names its field's categories.
fn merge_into(edit conditions: List<Condition>, next: Condition) {
  if choice_of(next.test) is some(narrower)
      and find_naming(next.field, conditions) is some(at)
      and choice_of(conditions[at].test) is some(earlier) {
    conditions[at].test = earlier.narrowed_by(narrower).to_test()
  } else {
    conditions.push(next)
  }
}

// Returns the position of the condition that names some of the field's categories.
fn find_naming(field: Str, conditions: [Condition]) -> Int? {
  conditions.find_where(condition => condition.field == field and names_categories(condition.test))
}

// The names that a rule excludes from one field all have to fit in one group.
fn room_for(field: Str, conditions: [Condition], max_group_size: Size) -> Room {
  if max_group_size <= 1 { return Room {} }
  var room = Room { to_include: max_group_size, to_exclude: max_group_size }
  if find_naming(field, conditions) is some(at)
      and choice_of(conditions[at].test) is some(earlier)
      and earlier.form is :excluding {
    room.to_exclude -= earlier.names.size
  }

  room
}

// Moves each threshold to where it best divides the cases that the other conditions let through.
// Growth didn't see the held-out cases or the later conditions, and on noisy labels it tends to
// give up good cases for a slightly purer rule.
pub fn settle_thresholds(
  pruned: [Condition],
  examples: [Example],
  columns: [Column],
  cases: [Case],
  min_coverage: Size,
) -> List<Condition> {
  require pruned.all(condition => columns.any(column => column.field == condition.field))
  claim result.size == pruned.size
  claim every at, condition in result { condition.field == pruned[at].field }
  claim if tests_only(pruned, columns) { tests_only(result, columns) }

  everything = cases.map(case => Case { ..case, is_held_out: false })
  var conditions = copy pruned
  for at, condition in pruned {
    side = side_of(condition.test) else continue
    covered = covered_by(conditions[..at] + conditions[at + 1..], examples, everything)
    column = column_for(condition.field, columns)
    if column.clearest_threshold(covered, side, min_coverage) is some(settled) {
      conditions[at].test = settled
    }
  }

  conditions
}

// Chooses each condition's categories afresh, on the cases that the other conditions let through.
// Growth may have missed a small category, or have had only one with enough cases held out.
pub fn settle_groups(
  pruned: [Condition],
  examples: [Example],
  columns: [Column],
  cases: [Case],
  min_coverage: Size,
  max_group_size: Size,
) -> List<Condition> {
  require pruned.all(condition => columns.any(column => column.field == condition.field))
  claim result.size == pruned.size
  claim if tests_only(pruned, columns) { tests_only(result, columns) }

  everything = cases.map(case => Case { ..case, is_held_out: false })
  var conditions = copy pruned
  for at, condition in pruned {
    if not names_categories(condition.test) { continue }
    covered = covered_by(conditions[..at] + conditions[at + 1..], examples, everything)
    column = column_for(condition.field, columns)
    if column.clearest_group(covered, min_coverage, max_group_size) is some(settled) {
      conditions[at].test = settled
    }
  }

  conditions
}

pub spec fn tests_only(conditions: [Condition], columns: [Column]) -> Bool {
  every condition in conditions {
    any column in columns {
      column.field == condition.field and column.offers(condition.test)
    }
  }
}

fn best_condition(
  columns: [Column],
  cases: [Case],
  earlier: [Condition],
  min_coverage: Size,
  max_group_size: Size,
) -> Condition? {
  claim if result is some(condition) {
    any column in columns {
      column.field == condition.field and column.offers(condition.test)
    }
  }

  var best: Condition? = none, best_gain = min_gain
  for column in columns {
    room = room_for(column.field, earlier, max_group_size)
    if column.best_test(cases, min_coverage, room) is some(found) and found.bits > best_gain {
      best = Condition { field: column.field, test: found.test }
      best_gain = found.bits
    }
  }

  best
}

// A new condition always excludes something, so `x > 5` after `x > 3` can take its place.
fn tightens(next: Condition, earlier: Condition) -> Bool {
  next.field == earlier.field and side_of(next.test) is some(side) and side_of(earlier.test) == side
}
