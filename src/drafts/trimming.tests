import ../fixtures { learned_rows, spelled }
import /tests/reports { row_wordings }

fn trimmed(history: Str, wordings: [Str], fallback: Str) -> List<Text> {
  examples = spelled(history)
  rows = learned_rows(wordings)
  row_wordings(trim(rows, fallback, examples, Options { min_coverage: 1 }))
}

test "a rule that changes no decision stays if its mistakes would outvote a later rule" {
  wordings = ["if x is p then a", "if y is p then a", "if x is r then b"]
  others = "pqa pqa pqa qpa rqb qqa"
  expect trimmed("ppb {others}", wordings, "a") == ["if x is r then b"]

  // Now the second rule is needed, and decides two examples. A tie doesn't outvote it.
  expect trimmed("rpa ppb ppb {others}", wordings, "a") == ["if y is p then a", "if x is r then b"]
  expect trimmed("rpa ppb ppb ppb {others}", wordings, "a").size == 3
}

test "it also stays if they would outvote the fallback" {
  wordings = ["if x is p then a", "if y is p then a", "if x is r then b"]
  others = "ppa ppa rpa rqb qqa"
  expect trimmed("pqb {others}", wordings, "a") == ["if y is p then a", "if x is r then b"]
  expect trimmed("pqb pqb {others}", wordings, "a").size == 3
}

test "a rule goes if the list makes fewer mistakes without it, but not for a tie" {
  wordings = ["if x is p then a", "if y is p then b"]
  others = "pqa pqa qpb qpb qqa"
  expect trimmed("ppb {others}", wordings, "a") == ["if y is p then b"]
  expect trimmed("ppa ppb {others}", wordings, "a").size == 2
}

test "a group takes its shorter form if a dropped rule's examples let those names earn their places" {
  wordings = ["if y is q then -", "if x is one of (a, b, c) then +"]
  history = "ap+ ap+ bp+ bp+ cp+ cp+ dp- dp- ep- eq-"
  expect trimmed(history, wordings, "-") == ["if x is not one of (d, e) then +"]
}
