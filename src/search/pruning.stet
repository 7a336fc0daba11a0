// Removes the conditions that the held-out cases don't bear out.
import ../cases { Case }
import ../conditions { Condition, all_hold }
import ../information { Tally, evidence }
import ../records { Example }

// A condition that has nothing to do with the label shows this many bits about one time in twenty.
const min_evidence = 1.95

// Drops the weakest condition until all are borne out. It may be any of them, and not just the
// last, since later ones can make it needless. They go one at a time, as two may stand in for each
// other.
pub fn prune(grown: [Condition], examples: [Example], cases: [Case]) -> List<Condition> {
  claim result.size <= grown.size
  claim every kept in result {
    any original in grown { identical(original, kept) }
  }

  var conditions = copy grown
  loop {
    decreases conditions.size

    bits = evidence_for_each(conditions, examples, cases)
    weakest = bits.find_min_by(amount => amount) else break
    if bits[weakest] >= min_evidence { break }
    _ = conditions.remove(weakest)
  }

  conditions
}

// Whether the held-out cases bear out leaving out those that only the rival conditions cover.
pub fn is_surer_than(
  conditions: [Condition],
  rival: [Condition],
  examples: [Example],
  cases: [Case],
) -> Bool {
  var covered = Tally {}, left_out = Tally {}
  for case in cases {
    if not case.is_held_out { continue }
    record = examples[case.index].record
    if all_hold(conditions, record) {
      covered.add(case)
    } else if all_hold(rival, record) {
      left_out.add(case)
    }
  }

  evidence(covered, left_out) >= min_evidence
}

// Compares the held-out cases that the rule covers with those that each condition alone excludes.
fn evidence_for_each(conditions: [Condition], examples: [Example], cases: [Case]) -> List<F64> {
  var covered = Tally {}, excluded = List.filled(conditions.size, Tally {})
  for case in cases {
    if not case.is_held_out { continue }
    record = examples[case.index].record
    match conditions.find_where(condition => not condition.holds(record)) {
      none => covered.add(case)
      some(at) => if all_hold(conditions[at + 1..], record) { excluded[at].add(case) }
    }
  }

  excluded.map(tally => evidence(covered, tally))
}
