test "a handwritten rule keeps its spacing and the spelling of its numbers" {
  wording = ` if amount>5000.00   and "home region" is not "New York" then review `
  rule = Rule.parse(wording)
  expect rule.wording == wording and "{rule}" == wording
  expect rule.label == "review"
  expect rule.conditions == [
    Condition { field: "amount", test: :compare(:above, 5000.0) },
    Condition { field: "home region", test: :is_not_category("New York") },
  ]
}

fn test_of(text: Str) -> Test { Rule.parse("if x {text} then y").conditions[0].test }

test "each symbol is read as its own comparison" {
  expect test_of("< 5") == :compare(:below, 5.0)
  expect test_of("<= 5") == :compare(:at_most, 5.0)
  expect test_of("= 5") == :compare(:equal, 5.0)
  expect test_of("!= 5") == :compare(:unequal, 5.0)
  expect test_of(">= 5") == :compare(:at_least, 5.0)
  expect test_of("> 5") == :compare(:above, 5.0)
}

test "a keyword is a category only in quotes" {
  expect test_of("is missing") == :is_missing
  expect test_of("is not missing") == :is_not_missing
  expect test_of(`is "missing"`) == :is_category("missing")
  expect test_of("is notable") == :is_category("notable")
  expect test_of("is not-paid") == :is_category("not-paid")
}

test "a new rule quotes only the names that need it" {
  rule = Rule.new(
    [
      Condition { field: "größe", test: :compare(:at_most, -1.5) },
      Condition { field: "a<b", test: :is_category("not") },
      Condition { field: "", test: :is_missing },
    ],
    "ask\nAnn",
  )
  expect rule.wording == `if größe <= -1.5 and "a<b" is "not" and "" is missing then "ask\nAnn"`
  expect Rule.new([], "approve").wording == "otherwise approve"
}

test "every keyword is quoted, and a control character is escaped" {
  keyword = each("if", "and", "then", "otherwise", "is", "not", "missing")
  expect Rule.new([], keyword).wording == "otherwise \"{keyword}\""
  expect Rule.new([], "a\u{1b}b").wording == `otherwise "a\u001bb"`
}

test "any rule reads back from its wording" (conditions: List<Condition>, label: Text) {
  rule = Rule.new(conditions, label)
  expect Rule.parse(rule.wording) == rule
}

test "awkward names read back" {
  name: Text = each("and", "then", "missing", "not", "\"", "a\\", "\u{a0}", "\u{feff}a", "12")
  rule = Rule.new([Condition { field: name, test: :is_category(name) }], name)
  expect Rule.parse(rule.wording) == rule
}

test "a mistake is refused, with where it is" {
  expect Rule.parse("") fails ParseError { offset: 0, .. }
  expect Rule.parse("if age == 3 then a") fails ParseError { offset: 7, .. }
  expect Rule.parse("if age = old then a") fails ParseError { offset: 9, .. }
  expect Rule.parse("if age > 1e999 then a") fails ParseError { offset: 9, .. }
  expect Rule.parse("if age > {each("NaN", "inf")} then a") fails ParseError { offset: 9, .. }
  expect Rule.parse("if age > 5,000 then a") fails ParseError { offset: 9, .. }
  expect Rule.parse("if a is b or c then d") fails ParseError { offset: 10, .. }
  expect Rule.parse("if a is b then") fails ParseError { offset: 14, .. }
  expect Rule.parse("if a is b then ask Ann") fails ParseError { offset: 19, .. }
  expect Rule.parse(`if a is "b then c`) fails ParseError { offset: 8, .. }
}

test "any text is either refused or kept as it is" (rest: Text) {
  wording = each("", "otherwise ", "if a ", "otherwise \"", "if a is one of (") + rest
  rule = Rule.parse(wording) catch _ { return }
  expect rule.wording == wording
}

test "a name can't reverse the rest of its line, or send a terminal a command" {
  expect Rule.new([], "a\u{202e}b\u{9b}2J").wording == `otherwise "a\u202eb\u009b2J"`
}

test "a group keeps its names as they're written, and needs no spaces" {
  expect test_of("is one of (meal)") == :is_one_of(["meal"])
  expect test_of("is one of (meal, meal)") == :is_one_of(["meal", "meal"])
  expect test_of(`is one of (meal, "missing")`) == :is_one_of(["meal", "missing"])
  expect test_of(`is not one of ( b,"a, (c)" , missingno )`)
    == :is_not_one_of(["b", "a, (c)", "missingno"])
  expect Rule.parse("if x is one of(a,b)and y is not one of(c)then z").conditions
    == Rule.parse("if x is one of (a, b) and y is not one of (c) then z").conditions
}

fn refusal_of(group: Str) -> Text {
  start = "if kind is one of "
  _ = Rule.parse("{start}{group} then a") catch e { return "{e.offset - start.size}: {e.message}" }
  "accepted"
}

test refusal_of {
  "()"              => "1: expected a category"
  "(meal,)"         => "6: expected a category"
  "(,meal)"         => "1: expected a category"
  "(meal,,taxi)"    => "6: expected a category"
  "(meal taxi)"     => "6: expected `,` or `)`"
  "(meal, taxi"     => "12: expected `,` or `)`"
  "(v17(old))"      => "4: expected `,` or `)`"
  "(meal))"         => "6: expected `and` or `then`"
  "meal, taxi"      => "0: expected `(`"
  "(meal, missing)" => "7: a group can't hold `missing` (quote it, if it's a category)"
  "(missing,meal)"  => "1: a group can't hold `missing` (quote it, if it's a category)"
}

test "outside a group, `one`, `of`, commas and parentheses are plain names" {
  conditions = [
    Condition { field: "size", test: :is_category("one") },
    Condition { field: "of", test: :is_not_category("a,b") },
  ].list()
  expect Rule.parse("if size is one and of is not a,b then (x)") == Rule.new(conditions, "(x)")
}

test "inside a group, a name with a comma or a parenthesis is quoted too" {
  group: Group = ["CA", "New York", "a,b", "(", ")", "missing", "one", "CA"]
  expect Rule.new([Condition { field: "f(x)", test: :is_not_one_of(group) }], "a,b").wording
    == `if f(x) is not one of (CA, "New York", "a,b", "(", ")", "missing", one, CA) then a,b`
}

const pieces: List<Text> = [
  "",
  "a",
  "one",
  "of",
  "not",
  "then",
  "missing",
  ",",
  "(",
  ")",
  "\"",
  "\\",
  " ",
  "\u{a0}",
  "=",
]

test "every name that's made of two awkward pieces reads back, in a group and out of one" {
  for name in pieces.flat_map(first => pieces.map(second => first + second)) {
    tests: List<Test> = [
      :is_category(name),
      :is_not_category(name),
      :is_one_of([name]),
      :is_not_one_of([name, "a", name]),
    ]
    rule = Rule.new(tests.map(tried => Condition { field: name, test: tried }), name)
    expect Rule.parse(rule.wording) == rule
  }
}
