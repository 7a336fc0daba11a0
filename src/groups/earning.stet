// Checks that a proposed rule's groups are of an allowed size, and that each name earns its place.
import ../conditions { Condition }
import ../promises { backs }
import ../records { Example, Record }
import ../rules { Rule }

// The fewest examples that have to speak for a name.
pub const min_backers = 2

pub spec fn backer_count(
  rule: Rule,
  place: Int,
  name: Text,
  examples: [Example],
  indexes: [Int],
) -> Int {
  indexes.count(index => 0 <= index < examples.size and backs(examples[index], rule, place, name))
}

pub spec fn are_groups_backed(
  rule: Rule,
  examples: [Example],
  indexes: [Int],
  max_size: Int,
) -> Bool {
  every place, condition in rule.conditions {
    if condition.test is :is_one_of(names) | :is_not_one_of(names) {
      2 <= names.size <= max_size
        and every name in names { backer_count(rule, place, name, examples, indexes) >= 2 }
    }
  }
}

// `remaining` has the positions of the examples that reach the rule.
pub fn has_sound_groups(
  rule: Rule,
  examples: [Example],
  remaining: [Int],
  max_group_size: Size,
) -> Bool {
  claim result == are_groups_backed(rule, examples, remaining, max_group_size)

  for at, condition in rule.conditions {
    (:is_one_of(names) | :is_not_one_of(names)) = condition.test else continue
    if not (2 <= names.size <= max_group_size) { return false }
    counts = backer_counts(rule, at, examples, remaining)
    if names.any(name => (counts.get(name) else 0) < min_backers) { return false }
  }

  true
}

// Counts, for each category, the examples that speak for naming it in the group at this position.
fn backer_counts(rule: Rule, at: Size, examples: [Example], remaining: [Int]) -> Map<Text, Int> {
  require at < rule.conditions.size
  claim every name: Text {
    (result.get(name) else 0) == backer_count(rule, at, name, examples, remaining)
  }

  group = rule.conditions[at]
  var counts = Map<Text, Int>()
  for index in remaining {
    example = examples[index]
    if (example.label == rule.label) == (group.test is :is_one_of(_))
        and others_hold(rule.conditions, at, example.record)
        and example.record.get(group.field) is some(:category(name)) {
      counts.increment(name)
    }
  }

  counts
}

fn others_hold(conditions: [Condition], skipped: Int, record: Record) -> Bool {
  claim result == every at, other in conditions { at == skipped or other.holds(record) }

  for at, condition in conditions {
    if at != skipped and not condition.holds(record) { return false }
  }

  true
}
