import ../fixtures { spelled }
import /tests/reports { row_wordings }

fn rechecked(wordings: [Str], history: Str) -> List<Text> {
  rules = wordings.map(wording => Rule.parse(wording))
  row_wordings(recheck(rules, spelled(history), Options { min_coverage: 1 }))
}

test "a name leaves its group if a rule above now takes its examples" {
  expect rechecked(["if y is q then ?", "if x is one of (a, b) then +"], "ap+ ap+ bq? bq? cp-")
    == ["if y is q then ?", "if x is a then +"]
}

test "a rule that no longer decides anything isn't widened into one that does" {
  expect rechecked(["if x is not one of (a, b) then +"], "ap+ bp- bp-").is_empty()
}
