// Grows a rule's conditions, one at a time, by information gain.
import ../cases { Case, covered_by }
import ../conditions { Condition, names_categories }
import ../groups/choices { Room, choice_of }
import ../options { Options, allows_groups }
import ../records { Example }
import ../thresholds { side_of }
import ./columns { Column }

// Excluding a single case gains at most log2(e) bits, about 1.44. Asking for more stops a rule from
// listing its exceptions one by one, such as by their ids.
const min_gain = 1.5

// Adds the condition that gains the most, until none gains enough or the rule is full.
pub fn grow(
  examples: [Example],
  columns: [Column],
  cases: [Case],
  options: Options,
) -> List<Condition> {
  claim result.size <= options.max_conditions
  claim tests_only(result, columns)

  var conditions = List<Condition>(), covered = copy cases
  while conditions.size < options.max_conditions {
    next = best_condition(columns, covered, conditions, options) else break
    covered = covered_by([next], examples, covered)
    conditions.retain(earlier => not tightens(next, earlier))
    if allows_groups(options) { merge_into(edit conditions, next) } else { conditions.push(next) }
  }

  conditions
}

// Adds a condition, so that only one names its field's categories.
fn merge_into(edit conditions: List<Condition>, next: Condition) {
  if choice_of(next.test) is some(narrower)
      and find_naming(next.field, conditions) is some(at)
      and choice_of(conditions[at].test) is some(earlier) {
    conditions[at].test = earlier.narrowed_by(narrower).to_test()
  } else {
    conditions.push(next)
  }
}

// Returns the position of the condition that names some of the field's categories.
fn find_naming(field: Str, conditions: [Condition]) -> Int? {
  conditions.find_where(condition => condition.field == field and names_categories(condition.test))
}

// The names that a rule excludes from one field all have to fit in one group.
fn room_for(field: Str, conditions: [Condition], options: Options) -> Room {
  if not allows_groups(options) { return Room {} }
  var room = Room { to_include: options.max_group_size, to_exclude: options.max_group_size }
  if find_naming(field, conditions) is some(at)
      and choice_of(conditions[at].test) is some(earlier)
      and earlier.form is :excluding {
    room.to_exclude -= earlier.names.size
  }

  room
}

pub spec fn tests_only(conditions: [Condition], columns: [Column]) -> Bool {
  every condition in conditions {
    any column in columns {
      column.field == condition.field and column.offers(condition.test)
    }
  }
}

fn best_condition(
  columns: [Column],
  cases: [Case],
  earlier: [Condition],
  options: Options,
) -> Condition? {
  claim if result is some(condition) {
    any column in columns {
      column.field == condition.field and column.offers(condition.test)
    }
  }

  var best: Condition? = none, best_gain = min_gain
  for column in columns {
    room = room_for(column.field, earlier, options)
    if column.best_test(cases, options.min_coverage, room) is some(found)
        and found.bits > best_gain {
      best = Condition { field: column.field, test: found.test }
      best_gain = found.bits
    }
  }

  best
}

// A new condition always excludes something, so `x > 5` after `x > 3` can take its place.
fn tightens(next: Condition, earlier: Condition) -> Bool {
  next.field == earlier.field and side_of(next.test) is some(side) and side_of(earlier.test) == side
}
