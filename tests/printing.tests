// Names come from the records, so nothing that prints one may trust it.
import rulelist { BadCsv, BadExample, Condition, ForbiddenInFixedRule, Rule, UnknownForbiddenField }

fn check_printing(name: Text) {
  tests: List<rulelist.Test> = [:is_category(name), :is_one_of([name, name])]
  rule = Rule.new(tests.map(tried => Condition { field: name, test: tried }), name)
  expect Rule.parse(rule.wording) == rule

  for printed in [
    "{rule}",
    "{BadExample { index: 0, field: name, flaw: :absent }}",
    "{UnknownForbiddenField { field: name }}",
    "{rulelist.UnknownStepField { field: name }}",
    "{rulelist.StepForCategories { field: name }}",
    "{ForbiddenInFixedRule { field: name, wording: rule.wording }}",
    "{BadCsv.no_such_column(name)}",
    "{BadCsv.not_a_number(1, name)}",
  ] {
    expect not printed.char_list().any(c => c.is_unsafe_to_print())
  }
}

test "any name is printed safely, and reads back" (name: Text) { check_printing(name) }

test "so is each character that's unsafe to print" {
  for code in 0..=0x10ffff {
    if Char.of(u32(code)) is some(c) and c.is_unsafe_to_print() { check_printing("\\{c}a") }
  }
}
