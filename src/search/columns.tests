import ../records { Value }

type Digit = u8 where it <= 5

data Drawn { digit: Digit?, is_positive: Bool, is_held_out: Bool }

fn column_of(values: [Value]) -> Column {
  Column.new("x", values.map(value => Example { record: Map.of_pairs([("x", value)]), label: "" }))
}

// The first few values are the positive ones.
fn best_for(values: [Value], positives: Int, min_coverage: Int = 1) -> Test? {
  cases = List.filled_by(values.size, index => Case {
    index,
    is_positive: index < positives,
    is_held_out: false,
  })

  column_of(values).best_test(cases, min_coverage, Room {})?.test
}

test "each kind of test is found where it fits" {
  (a, b, c) = (Value.category("a"), Value.category("b"), Value.category("c"))
  expect best_for([b, a], 1) == :is_category("b")
  expect best_for([a, b, c], 2) == :is_not_category("c")
  expect best_for([:missing, a], 1) == :is_missing
  expect best_for([a, b, :missing], 2) == :is_not_missing
  expect best_for([:number(12.0), :number(7.0)], 1) == :compare(:above, 10.0)
}

test "a threshold gives way to the minimum coverage" {
  values = [1.0, 3.0, 5.0, 7.0].map(n => Value.number(n))
  expect best_for(values, 1, min_coverage: 3) == :compare(:at_most, 6.0)
  expect best_for(values, 1, min_coverage: 4) is none
}

test "the two zeros are one number" { expect best_for([:number(-0.0), :number(0.0)], 1) is none }

// Works out a test's gain from its definition, by running the test on each value.
fn plain_gain(tried: Test, values: [Value], cases: [Case]) -> F64 {
  growing = cases.filter(case => not case.is_held_out)
  kept = growing.filter(case => tried.accepts(values[case.index]))
  positives = F64(kept.count(case => case.is_positive))
  if positives == 0.0 { return 0.0 }
  share_before = F64(growing.count(case => case.is_positive)) / F64(growing.size)
  positives * (positives / F64(kept.size) / share_before).log2()
}

fn keeps_enough(tried: Test, values: [Value], cases: [Case], minimum: Int) -> Bool {
  kept = cases.filter(case => tried.accepts(values[case.index]))
  kept.size >= minimum
    and kept.count(case => case.is_held_out) * cases.size * 3
      >= cases.count(case => case.is_held_out) * kept.size * 2
}

fn every_test() -> List<Test> {
  var tests: List<Test> = [:is_missing, :is_not_missing]
  for n in 0..=5 {
    tests.extend([:compare(:at_most, F64(n)), :compare(:at_least, F64(n))])
    tests.extend([:is_category("{n}"), :is_not_category("{n}")])
  }

  tests
}

test "no test that covers enough gains more" (
  drawn: List<Drawn>,
  is_numeric: Bool,
  minimum: Digit,
) {
  values = drawn.map(one => match one.digit {
    some(n) if is_numeric => Value.number(F64(n))
    some(n) => Value.category("{n}")
    none => Value.missing
  })

  cases = List.filled_by(drawn.size, index => Case {
    index,
    is_positive: drawn[index].is_positive,
    is_held_out: drawn[index].is_held_out,
  })

  best = column_of(values).best_test(cases, minimum, Room {})
  if best is some(found) {
    expect keeps_enough(found.test, values, cases, minimum)
    expect (plain_gain(found.test, values, cases) - found.bits).abs() < 1e-9
  }

  for rival in every_test() {
    if not keeps_enough(rival, values, cases, minimum) { continue }
    expect plain_gain(rival, values, cases) < (best?.bits else 0.0) + 1e-9
  }
}
