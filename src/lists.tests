import ./records { Value }

fn by_amount() -> RuleList {
  close(
    [
      Row { rule: Rule.parse("if amount>100.0 then deny"), origin: :fixed },
      Row { rule: Rule.parse("if amount > 10 and kind is not tool then review"), origin: :learned },
    ],
    "approve",
  )
}

fn purchase(amount: Value, kind: Value = :category("meal")) -> Record {
  Map.of_pairs([("amount", amount), ("kind", kind)])
}

fn decided(amount: F64, label: Str) -> Example {
  Example { record: purchase(:number(amount)), label }
}

fn history() -> List<Example> {
  [decided(500.0, "deny"), decided(200.0, "review"), decided(100.0, "review")]
}

test "the first rule that matches decides" {
  list = by_amount()
  expect list.decide(purchase(:number(101.0))) == Decision { label: "deny", row: 0 }
  expect list.decide(purchase(:number(100.0))) == Decision { label: "review", row: 1 }
  expect list.decide(purchase(:missing)) == Decision { label: "approve", row: 2 }
}

test "a record that the rules can't test is refused, and doesn't fall through" {
  list = by_amount()
  expect list.decide(Map()) fails BadField { field: "amount", flaw: :absent }
  expect list.decide(purchase(:category("500"))) fails BadField { flaw: :not_a_number, .. }
  expect list.decide(purchase(:number(F64.nan()))) fails BadField { flaw: :not_finite, .. }
  expect list.decide(purchase(:number(F64.infinity()))) fails BadField { flaw: :not_finite, .. }
  expect list.decide(purchase(:missing, :number(1.0))) fails BadField { flaw: :not_a_category, .. }
}

test "the table counts a record only for the rule that decides it" {
  expect "{by_amount().recount(history())}" == """
    origin    covered  mistakes  rule
    fixed           2         1  if amount>100.0 then deny
    learned         1         0  if amount > 10 and kind is not tool then review
    fallback        0         0  otherwise approve
    """
}

test "a recount forgets the old counts" {
  expect by_amount().recount(history()).recount([]) == by_amount()
}

test "a recount names the example that it can't run" {
  examples = history() + [Example { record: Map(), label: "deny" }]
  expect by_amount().recount(examples) fails BadExample { index: 3, field: "amount", flaw: :absent }
}
