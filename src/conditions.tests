fn passing(comparison: Comparison) -> List<Int> {
  [4, 5, 6].filter(n => Test.compare(comparison, 5.0).accepts(:number(F64(n))))
}

test "each comparison takes the right side of its threshold" {
  expect passing(:below) == [4]
  expect passing(:at_most) == [4, 5]
  expect passing(:equal) == [5]
  expect passing(:unequal) == [4, 6]
  expect passing(:at_least) == [5, 6]
  expect passing(:above) == [6]
}

test "categories are compared exactly" {
  expect Test.is_category("north").accepts(:category("north"))
  expect not Test.is_category("north").accepts(:category("North"))
  expect Test.is_not_category("north").accepts(:category("North"))
  expect not Test.is_not_category("north").accepts(:category("north"))
}

test "a group holds for its own categories, and its opposite for any other" {
  (name, is_listed) = each(("north", true), ("east", true), ("North", false), ("", false))
  expect Test.is_one_of(["north", "east"]).accepts(:category(name)) == is_listed
  expect Test.is_not_one_of(["north", "east"]).accepts(:category(name)) != is_listed
}

test "a missing value passes only the test for it" {
  expect Test.is_missing.accepts(:missing)
  expect not Test.is_not_missing.accepts(:missing)
  expect not Test.is_category("").accepts(:missing)
  expect not Test.is_not_category("north").accepts(:missing)
  expect not Test.is_one_of(["missing", ""]).accepts(:missing)
  expect not Test.is_not_one_of(["north"]).accepts(:missing)
  expect not Test.compare(each(Comparison.all), 0.0).accepts(:missing)
}

test "zero and an empty category aren't missing" {
  value = each(Value.number(0.0), Value.category(""))
  expect Test.is_not_missing.accepts(value) and not Test.is_missing.accepts(value)
}

test "every condition has to hold, each of its own field" {
  record: Record = Map.of_pairs([("age", Value.number(30.0)), ("region", Value.missing)])
  adult = Condition { field: "age", test: :compare(:at_least, 18.0) }
  located = Condition { field: "region", test: :is_not_missing }
  expect all_hold([], record) and all_hold([adult], record)
  expect not all_hold([adult, located], record)
}
