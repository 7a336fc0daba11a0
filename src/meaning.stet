// What a rule means, as README.md gives it. The claims hold the code to these definitions, so they
// mustn't call it.
import ./conditions { Comparison, Condition, Test }
import ./problems { Flaw }
import ./records { Example, Record, Value }

// Whether the record can be asked all of these conditions.
pub spec fn can_test(conditions: [Condition], record: Record) -> Bool {
  every condition in conditions {
    record.get(condition.field) is some(value) and suits(value, condition.test)
  }
}

spec fn suits(value: Value, test: Test) -> Bool {
  is_finite(value) and match test {
    :compare(_, _) => value is not :category(_)
    :is_category(_) | :is_not_category(_) => value is not :number(_)
    :is_one_of(_) | :is_not_one_of(_) => value is not :number(_)
    :is_missing | :is_not_missing => true
  }
}

pub spec fn is_finite(value: Value) -> Bool {
  if value is :number(n) { n.is_finite() } else { true }
}

// Whether a refusal's complaint about a field fits what the record has there.
pub spec fn shows_flaw(record: Record, field: Text, flaw: Flaw) -> Bool {
  match flaw {
    :absent => not record.has(field)
    :not_a_number => record.get(field) is some(:category(_))
    :not_a_category => record.get(field) is some(:number(_))
    :not_finite => record.get(field) is some(value) and not is_finite(value)
  }
}

pub spec fn has_flaw_at(examples: [Example], index: Int, field: Text, flaw: Flaw) -> Bool {
  examples.get(index) is some(example) and shows_flaw(example.record, field, flaw)
}

// Whether all of the conditions are true of a record that can be asked them.
pub spec fn are_true_of(conditions: [Condition], record: Record) -> Bool {
  every condition in conditions {
    record.get(condition.field) is some(value) and passes(value, condition.test)
  }
}

spec fn passes(value: Value, test: Test) -> Bool {
  if value is :missing { return test is :is_missing }
  match (value, test) {
    (_, :is_not_missing) => true
    (:category(name), :is_category(other)) => name == other
    (:category(name), :is_not_category(other)) => name != other
    (:category(name), :is_one_of(group)) => any other in group { name == other }
    (:category(name), :is_not_one_of(group)) => every other in group { name != other }
    (:number(n), :compare(comparison, threshold)) => is_within(n, comparison, threshold)
    else => false
  }
}

spec fn is_within(n: F64, comparison: Comparison, threshold: F64) -> Bool {
  if n < threshold {
    comparison is :below | :at_most | :unequal
  } else if n > threshold {
    comparison is :above | :at_least | :unequal
  } else {
    comparison is :at_most | :equal | :at_least
  }
}
