// Words each of a rule's groups in as few names as will do.
import ../cases { Case, covered_by }
import ../conditions { Condition, Group, Test, names_categories }
import ../information { Tally }
import ../records { Example }
import ./choices { Choice, Form, choice_of }
import ./earning { min_backers }

// The group at this position in a rule, and the tally of each category among the cases that pass
// the rule's other conditions.
data Judged { at: Size, group: Choice, tallies: Map<Text, Tally> }

// Drops the names that don't earn their places, and puts each group in its shorter form. The rule
// can do without an `is not one of` that has no name left, but none is returned for `is one of`.
pub fn shorten_groups(draft: [Condition], examples: [Example], cases: [Case]) -> List<Condition>? {
  claim if result is some(shortened) { is_shortened_from(shortened, draft) }

  // A change to one group changes the cases that the others are judged on, so it starts again. That
  // ends, since each change loses a name, a `not` or a group, and none adds a name.
  var conditions = copy draft
  loop {
    (at, test) = next_change(conditions, examples, cases) else return conditions
    match test {
      some(shorter) => conditions[at].test = shorter
      none if conditions[at].test is :is_not_one_of(_) => _ = conditions.remove(at)
      none => return none
    }
  }
}

pub spec fn is_shortened_from(shortened: [Condition], draft: [Condition]) -> Bool {
  shortened.size <= draft.size and every kept in shortened {
    any original in draft {
      kept.field == original.field
        and (identical(kept.test, original.test)
          or (names_categories(kept.test) and names_categories(original.test)))
    }
  }
}

// Returns the position of a group that has to change, and its new test if it has a name left.
fn next_change(conditions: [Condition], examples: [Example], cases: [Case]) -> (Size, Test?)? {
  claim if result is some((at, test)) {
    at < conditions.size
      and names_categories(conditions[at].test)
      and if test is some(shorter) { names_categories(shorter) }
  }

  var groups = List<Judged>()
  for at, condition in conditions {
    if condition.test is :is_one_of(_) | :is_not_one_of(_)
        and choice_of(condition.test) is some(group) {
      covered = covered_by(conditions[..at] + conditions[at + 1..], examples, cases)
      groups.push(Judged {
        at,
        group,
        tallies: category_tallies(condition.field, examples, covered),
      })
    }
  }

  // Names leave `is not one of` first, which can only help the other groups' names. A last name
  // stays in its group until all are settled, so that it still has to earn its place.
  for form in [Form.excluding, Form.including] {
    for Judged { at, group, tallies } in groups {
      earned = earners(group, tallies)
      if group.form != form or earned == group.names { continue }
      names = Group.of(earned) else return (at, none)
      return (at, if form is :including { :is_one_of(names) } else { :is_not_one_of(names) })
    }
  }

  for Judged { at, group, tallies } in groups {
    shorter = shorter_form(group, tallies)
    if shorter != group or group.names.size == 1 { return (at, shorter.to_test()) }
  }

  none
}

// Returns the tally of each category that some of the cases have, held out or not.
fn category_tallies(field: Str, examples: [Example], cases: [Case]) -> Map<Text, Tally> {
  var tallies = Map<Text, Tally>()
  for case in cases {
    if examples[case.index].record.get(field) is some(:category(name)) {
      tallies.get_or_insert(name, Tally {}).add(case)
    }
  }

  tallies
}

fn shorter_form(group: Choice, tallies: Map<Text, Tally>) -> Choice {
  opposite = Choice {
    form: if group.form is :including { :excluding } else { :including },
    names: tallies.keys().filter(name => not group.names.has(name)),
  }

  // A single name isn't a group, so it needn't earn its place.
  would_do = opposite.names.size == 1
    or (opposite.names.size > 1 and earners(opposite, tallies) == opposite.names)
  is_preferred = opposite.names.size < group.names.size
    or (opposite.names.size == group.names.size and opposite.form is :including)
  if would_do and is_preferred { opposite } else { group }
}

fn earners(group: Choice, tallies: Map<Text, Tally>) -> List<Text> {
  group.names.filter(
    name => tallies.get(name) is some(tally) and group.form.backers(tally) >= min_backers
  )
}
