import ../fixtures { learned_rows, spelled }

test "in a full list, a rule that's never wrong takes the place of one that saves fewer mistakes" {
  count = each(15, 25)
  examples =
    spelled("ppa ".repeat(30) + "qpb ".repeat(count) + "rpc ".repeat(20) + "spd ".repeat(99))
  wordings = ["if x is p then a", "if x is q then b"]
  rows = learned_rows(wordings)
  options = Options { max_rules: 2 }
  found = finish(rows, examples, options)
  list = add_never_wrong_rules(found, examples, [Column.new("x", examples)], options)
  expect list.rows.map(row => row.rule.label).join("") == if count < 20 { "cad" } else { "abd" }
}
