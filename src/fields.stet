// Finds the fields that rules may be learned from, and checks their values.
import ./meaning { has_flaw_at }
import ./options { Options }
import ./problems { BadExample, Flaw, StepForCategories, UnknownForbiddenField, UnknownStepField }
import ./promises {
  has_category, has_good_fields, has_good_steps, has_number, is_field, is_step_for_categories,
  is_usable,
}
import ./records { Example, Value }

// The names are sorted, so that ties don't depend on the order of a record's entries. The values of
// forbidden fields are never looked at.
pub fn allowed_fields(examples: [Example], forbidden: [Text]) -> List<Text> {
  claim succeeds == has_good_fields(examples, forbidden)
  claim if fails BadExample { index, field, flaw } { has_flaw_at(examples, index, field, flaw) }
  claim if fails UnknownForbiddenField { field } {
    forbidden.has(field) and not is_field(field, examples)
  }

  claim if succeeds {
    every field in result { not forbidden.has(field) and is_usable(field, examples) }
  }

  names = field_names(examples)
  for field in forbidden {
    if not names.has(field) { fail UnknownForbiddenField { field } }
  }

  fields = names.keys().sorted().filter(field => not forbidden.has(field))
  for field in fields { check_field(examples, field) }
  fields
}

pub fn check_steps(examples: [Example], options: Options) {
  claim succeeds == has_good_steps(examples, options)
  claim if fails UnknownStepField { field } {
    options.steps.has(field) and not is_field(field, examples)
  }

  claim if fails StepForCategories { field } { is_step_for_categories(field, examples, options) }

  for field, _ in options.steps {
    if not examples.any(example => example.record.has(field)) { fail UnknownStepField { field } }
    if options.forbidden.has(field) { continue }
    if examples.any(example => example.record.get(field) is some(:category(_))) {
      fail StepForCategories { field }
    }
  }
}

fn field_names(examples: [Example]) -> Set<Text> {
  claim every name: Text { result.has(name) == is_field(name, examples) }

  var names = Set<Text>()
  for index, example in examples {
    invariant every name: Text { names.has(name) == is_field(name, examples[..index]) }

    for field, _ in example.record { names.add(field) }
  }

  names
}

// Every example has to have the field, and its first value settles whether it's numeric.
fn check_field(examples: [Example], field: Str) fails BadExample {
  claim succeeds == is_usable(field, examples)
  claim if fails BadExample { index, field: named, flaw } {
    has_flaw_at(examples, index, named, flaw)
  }

  var first = Value.missing
  for index, example in examples {
    invariant (first is :number(_)) == has_number(field, examples[..index])
    invariant (first is :category(_)) == has_category(field, examples[..index])

    value = example.record.get(field) else fail BadExample { index, field, flaw: :absent }
    if flaw_of(value, first) is some(flaw) { fail BadExample { index, field, flaw } }
    if first is :missing { first = value }
  }
}

fn flaw_of(value: Value, first: Value) -> Flaw? {
  match value {
    :number(n) if not n.is_finite() => :not_finite
    :number(_) if first is :category(_) => :not_a_category
    :category(_) if first is :number(_) => :not_a_number
    else => none
  }
}
