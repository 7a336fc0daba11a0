// Reads the thresholds on one field as cuts in the number line, and writes cuts back as thresholds.
import ../conditions { Comparison, Condition, Threshold }
import ../rules { Rule }
import ../thresholds { side_of }

// A place just before or just after a number. It's infinite at the ends of the line.
pub data Cut { number: F64, is_after: Bool = false }

// The lowest amount that's above the cut.
pub fn Cut.start(self) -> F64 {
  if @is_after { @number.nextafter(F64.infinity()) } else { @number }
}

pub fn cut_of(condition: Condition, field: Str) -> Cut? {
  if condition.field != field { return none }
  :compare(comparison, number) = condition.test else return none
  Cut { number, is_after: comparison is :at_most | :above }
}

pub fn cuts_in(rule: Rule, field: Str) -> List<Cut> {
  rule.conditions.filter_map(condition => cut_of(condition, field))
}

pub fn has_cut(rule: Rule, field: Str) -> Bool {
  rule.conditions.any(condition => cut_of(condition, field) is not none)
}

pub fn other_conditions(rule: Rule, field: Str) -> List<Condition> {
  rule.conditions.filter(condition => condition.field != field)
}

// Returns the comparison with its threshold at the cut. At an end of the line, all that's left of
// it is `is not missing`.
pub fn moved_to(cut: Cut, condition: Condition) -> Condition {
  require condition.test is :compare(_, _)
  claim asks_no_more(result, condition)

  threshold = Threshold.of(cut.number) else return Condition { ..condition, test: :is_not_missing }
  comparison: Comparison = if side_of(condition.test) == :lower {
    if cut.is_after { :at_most } else { :below }
  } else {
    if cut.is_after { :above } else { :at_least }
  }

  Condition { ..condition, test: :compare(comparison, threshold) }
}

// Whether any record that can be asked the original condition can be asked this one.
pub spec fn asks_no_more(condition: Condition, original: Condition) -> Bool {
  condition.field == original.field
    and (identical(condition.test, original.test)
      or (original.test is :compare(_, _) and condition.test is :compare(_, _) | :is_not_missing))
}
