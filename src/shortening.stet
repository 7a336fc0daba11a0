// Words each of a rule's groups in as few names as will do.
import ./columns { Column, column_for }
import ./conditions { Condition }
import ./earning { min_backers }
import ./groups { Choice, choice_of }
import ./growth { covered_by, tests_only }
import ./information { Case, Tally }
import ./records { Example }

// Drops the names that don't earn their places, and puts each group in its shorter form. Returns
// none if a group has no name left.
pub fn shorten_groups(
  draft: [Condition],
  examples: [Example],
  columns: [Column],
  cases: [Case],
) -> List<Condition>? {
  claim if result is some(shortened) {
    shortened.size == draft.size
      and if tests_only(draft, columns) { tests_only(shortened, columns) }
  }

  // A change to one group changes the cases that the others are judged on, so it starts again. That
  // ends, since each change loses a name or a `not`, and none adds a name.
  var conditions = copy draft, at = 0
  while at < conditions.size {
    if choice_of(conditions[at].test) is some(group) and group.names.size > 1 {
      covered = covered_by(conditions[..at] + conditions[at + 1..], examples, cases)
      shorter = shorten(group, column_for(conditions[at].field, columns).tallies(covered))
      if shorter.names.is_empty() { return none }
      if shorter != group {
        conditions[at].test = shorter.to_test()
        at = 0
        continue
      }
    }

    at += 1
  }

  conditions
}

fn shorten(group: Choice, tallies: Map<Text, Tally>) -> Choice {
  earned = Choice { ..group, names: earners(group, tallies) }
  opposite = Choice {
    form: if group.form is :including { :excluding } else { :including },
    names: tallies.keys().filter(name => not earned.names.has(name)),
  }

  // A single name isn't a group, so it needn't earn its place.
  would_do = opposite.names.size == 1
    or (opposite.names.size > 1 and earners(opposite, tallies) == opposite.names)
  is_preferred = opposite.names.size < earned.names.size
    or (opposite.names.size == earned.names.size and opposite.form is :including)
  if would_do and is_preferred { opposite } else { earned }
}

fn earners(group: Choice, tallies: Map<Text, Tally>) -> List<Text> {
  group.names.filter(
    name => tallies.get(name) is some(tally) and group.form.backers(tally) >= min_backers
  )
}
