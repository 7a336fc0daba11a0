// Each refusal says what's wrong, and where.
import rulelist {
  BadCsv, BadExample, Flaw, ForbiddenInFixedRule, NoExamples, UnknownForbiddenField,
}

fn message_for(flaw: Flaw) -> Text { "{BadExample { index: 7, field: "age", flaw }}" }

test "a bad example's message names it, its field and the flaw" {
  start = `in example 7, the field "age"`
  hint = "(if it has no value, give it as :missing)"
  expect message_for(:not_a_number) == "{start} should be a number"
  expect message_for(:not_a_category) == "{start} should be a category"
  expect message_for(:absent) == "{start} isn't in the record {hint}"
  expect message_for(:not_finite) == "{start} is NaN or infinite {hint}"
}

test "a bad request's message names the field and the rule" {
  expect "{NoExamples {}}" == "there are no examples to learn from"
  expect "{UnknownForbiddenField { field: "Age" }}"
    == `the field "Age" is forbidden, but no example has it`
  expect "{ForbiddenInFixedRule { field: "age", wording: "if age > 3 then no" }}"
    == "the fixed rule `if age > 3 then no` tests the forbidden field \"age\""
}

test "a bad step's message names the field" {
  expect "{rulelist.UnknownStepField { field: "amont" }}"
    == `the field "amont" has a step, but no example has it`
  expect "{rulelist.StepForCategories { field: "vendor" }}"
    == `the field "vendor" has a step, but it holds categories`
}

test "a bad CSV's message names the line and the column" {
  expect "{BadCsv.no_such_column("Age")}" == `there's no column named "Age"`
  expect "{BadCsv.not_a_number(3, "age")}" == `on line 3, "age" should be a number or blank`
  expect "{BadCsv.no_label(3)}" == "on line 3, the label is blank"
}

test "a name in a message is escaped" {
  expect "{BadCsv.no_such_column("a\"\n")}" == `there's no column named "a\"\n"`
}
