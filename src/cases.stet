// The examples, as they're seen while a rule for one label is learned.
import ./conditions { Condition, all_hold }
import ./records { Example }

// `index` is the example's position among the examples, and it's positive if it has the label.
pub data Case { index: Int, is_positive: Bool, is_held_out: Bool }

pub fn cases_at(indexes: [Int], label: Str, examples: [Example]) -> List<Case> {
  indexes.map(index => Case {
    index,
    is_positive: examples[index].label == label,
    is_held_out: false,
  })
}

pub fn covered_by(conditions: [Condition], examples: [Example], cases: [Case]) -> List<Case> {
  cases.filter(case => all_hold(conditions, examples[case.index].record))
}
