// Chooses a pruned rule's thresholds or groups afresh, on all the cases. Growth didn't see the
// held-out cases or the later conditions. It may have missed a small category, and on noisy labels
// it tends to give up good cases for a slightly purer rule.
import ../cases { Case, covered_by }
import ../conditions { Condition, Test, names_categories }
import ../options { Options }
import ../records { Example }
import ../thresholds { side_of }
import ./columns { Column, column_for }
import ./growth { tests_only }

// Which of a rule's conditions to settle.
pub type Kind = thresholds | groups

fn Kind.includes(self, test: Test) -> Bool {
  match self {
    :thresholds => side_of(test) is not none
    :groups => names_categories(test)
  }
}

// Gives each condition of the kind the test that best divides the cases that the others let
// through.
pub fn settle(
  kind: Kind,
  pruned: [Condition],
  examples: [Example],
  columns: [Column],
  cases: [Case],
  options: Options,
) -> List<Condition> {
  require pruned.all(condition => columns.any(column => column.field == condition.field))
  claim result.size == pruned.size
  claim every at, condition in result { condition.field == pruned[at].field }
  claim if tests_only(pruned, columns) { tests_only(result, columns) }

  everything = cases.map(case => Case { ..case, is_held_out: false })
  var conditions = copy pruned
  for at, condition in pruned {
    if not kind.includes(condition.test) { continue }
    covered = covered_by(conditions[..at] + conditions[at + 1..], examples, everything)
    column = column_for(condition.field, columns)
    clearest = match side_of(condition.test) {
      some(side) => column.clearest_threshold(covered, side, options.min_coverage)
      none => column.clearest_group(covered, options.min_coverage, options.max_group_size)
    }

    if clearest is some(settled) { conditions[at].test = settled }
  }

  conditions
}
