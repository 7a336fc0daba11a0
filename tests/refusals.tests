// What `learn` refuses, as its callers see it.
import rulelist { BadExample, Example, Options, Value, learn }
import ./inputs { fixing }
import ./reports { wordings }

fn with_ages(ages: [Value]) -> List<Example> {
  ages.map(age => Example { record: Map.of_pairs([("age", age)]), label: "yes" })
}

test "there has to be an example" { expect learn([]) fails rulelist.NoExamples {} }

test "a field holds one kind of value" {
  expect learn(with_ages([:missing, :number(1.0), :category("1")])) fails BadExample {
    index: 2,
    field: "age",
    flaw: :not_a_number,
  }

  expect learn(with_ages([:category("1"), :missing, :number(1.0)])) fails BadExample {
    index: 2,
    field: "age",
    flaw: :not_a_category,
  }
}

test "numbers are finite" {
  expect learn(with_ages([:number(each(F64.nan(), F64.infinity()))])) fails BadExample {
    index: 0,
    field: "age",
    flaw: :not_finite,
  }
}

test "every example has every field" {
  expect learn([Example { record: Map(), label: "no" }] + with_ages([:missing])) fails BadExample {
    index: 0,
    field: "age",
    flaw: :absent,
  }
}

test "a fixed rule that doesn't fit the records is refused" {
  examples = with_ages([:number(30.0)])
  expect learn(examples, fixing(["if Age > 3 then no"])) fails BadExample {
    index: 0,
    field: "Age",
    flaw: :absent,
  }

  expect learn(examples, fixing(["if age is 30 then no"])) fails BadExample {
    index: 0,
    field: "age",
    flaw: :not_a_category,
  }
}

test "a misspelled forbidden field is refused" {
  expect learn(with_ages([:missing]), Options {
    forbidden: ["Age"],
  }) fails rulelist.UnknownForbiddenField { field: "Age" }
}

test "a fixed rule can't test a forbidden field" {
  options = Options { ..fixing(["if age > 3 then no"]), forbidden: ["age"] }
  expect learn(with_ages([:missing]), options) fails rulelist.ForbiddenInFixedRule {
    field: "age",
    wording: "if age > 3 then no",
  }
}

test "a forbidden field may hold anything" {
  list = learn(with_ages([:number(F64.nan()), :category("old")]), Options { forbidden: ["age"] })
  expect wordings(list) == ["otherwise yes"]
}
