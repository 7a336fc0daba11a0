// Words each of a rule's groups in as few names as will do.
import ./conditions { Condition, names_categories }
import ./earning { min_backers }
import ./groups { Choice, choice_of }
import ./growth { covered_by }
import ./information { Case, Tally }
import ./records { Example }

// Drops the names that don't earn their places, and puts each group in its shorter form. Returns
// none if a group has no name left.
pub fn shorten_groups(draft: [Condition], examples: [Example], cases: [Case]) -> List<Condition>? {
  claim if result is some(shortened) { differ_only_in_names(shortened, draft) }

  // A change to one group changes the cases that the others are judged on, so it starts again. That
  // ends, since each change loses a name or a `not`, and none adds a name.
  var conditions = copy draft, at = 0
  while at < conditions.size {
    if choice_of(conditions[at].test) is some(group) and group.names.size > 1 {
      covered = covered_by(conditions[..at] + conditions[at + 1..], examples, cases)
      shorter = shorten(group, category_tallies(conditions[at].field, examples, covered))
      if shorter.names.is_empty() { return none }
      if shorter != group {
        conditions[at].test = shorter.to_test()
        at = 0
        continue
      }
    }

    at += 1
  }

  conditions
}

// Takes out each `is not one of` in which no name earns its place, since the rule can do without
// it.
pub fn drop_idle_exclusions(
  draft: [Condition],
  examples: [Example],
  cases: [Case],
) -> List<Condition> {
  claim result.size <= draft.size
  claim every kept in result {
    any original in draft { identical(original, kept) }
  }

  var conditions = copy draft
  for at in reverse 0..draft.size {
    :is_not_one_of(names) = draft[at].test else continue
    others = conditions[..at] + conditions[at + 1..]
    tallies = category_tallies(draft[at].field, examples, covered_by(others, examples, cases))
    if earners(Choice { form: :excluding, names }, tallies).is_empty() { conditions = others }
  }

  conditions
}

pub spec fn differ_only_in_names(a: [Condition], b: [Condition]) -> Bool {
  a.size == b.size and every at in 0..a.size {
    a[at].field == b[at].field
      and (identical(a[at].test, b[at].test)
        or (names_categories(a[at].test) and names_categories(b[at].test)))
  }
}

// Returns the tally of each category that some of the cases have, held out or not.
fn category_tallies(field: Str, examples: [Example], cases: [Case]) -> Map<Text, Tally> {
  var tallies = Map<Text, Tally>()
  for case in cases {
    if examples[case.index].record.get(field) is some(:category(name)) {
      tallies.get_or_insert(name, Tally {}).add(case)
    }
  }

  tallies
}

fn shorten(group: Choice, tallies: Map<Text, Tally>) -> Choice {
  earned = Choice { ..group, names: earners(group, tallies) }
  opposite = Choice {
    form: if group.form is :including { :excluding } else { :including },
    names: tallies.keys().filter(name => not earned.names.has(name)),
  }

  // A single name isn't a group, so it needn't earn its place.
  would_do = opposite.names.size == 1
    or (opposite.names.size > 1 and earners(opposite, tallies) == opposite.names)
  is_preferred = opposite.names.size < earned.names.size
    or (opposite.names.size == earned.names.size and opposite.form is :including)
  if would_do and is_preferred { opposite } else { earned }
}

fn earners(group: Choice, tallies: Map<Text, Tally>) -> List<Text> {
  group.names.filter(
    name => tallies.get(name) is some(tally) and group.form.backers(tally) >= min_backers
  )
}
