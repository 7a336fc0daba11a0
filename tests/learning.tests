// How good the learned rules are.
import rulelist { Example, Options, Rule, learn, read_csv }
import ./reports { mistakes, wordings }
import ./samples { loans }

test "a clean history gives back its policy" {
  expect wordings(learn(loans(3000, 0.0, 1))) == [
    "if score < 400 then deny",
    "if score is missing then review",
    "if amount > 30000 and home is rented then deny",
    "otherwise approve",
  ]
}

test "a noisy history gives a short list that holds up on new records" {
  list = learn(loans(2000, 0.15, each(0..5)))
  expect list.rows.size == 4
  expect mistakes(list.recount(loans(1000, 0.0, 99))) <= 10
}

// Now and then, random labels do show a strong pattern. With seed 3, it's `age < 55`.
test "labels that are all noise give a rule at most one time in twenty" {
  lists = List.filled_by(20, seed => learn(loans(1000, 1.0, seed), Options { min_coverage: 1 }))
  expect lists.count(list => list.rows.size > 1) <= 1
}

test "with room for one rule, it's the one that saves the most mistakes" {
  list = learn(loans(3000, 0.0, 1), Options { max_rules: 1 })
  expect wordings(list) == ["if score < 400 then deny", "otherwise approve"]
}

test "that's so even if another rule would be surer" {
  mostly_p = "a,p\na,p\na,p\na,q\n".repeat(100)
  examples =
    read_csv("x,y\n" + mostly_p + "b,q\n".repeat(2000) + "c,q\nc,q\nc,p\n".repeat(100), "y", [])
  expect wordings(learn(examples, Options { max_rules: 1 })) == ["if x is a then p", "otherwise q"]
}

test "what a fixed rule decides isn't learned again, even if it's wrong" {
  fixed = [Rule.parse("if score < 400 then ask"), Rule.parse("if home is rented then ask")].list()
  list = learn(loans(1000, 0.0, 1), Options { fixed })
  expect wordings(list)[2..] == ["if score is missing then review", "otherwise approve"]
}

test "the largest limits change nothing once the policy is found" {
  examples = loans(1000, 0.0, 1)
  expect learn(examples, Options { max_rules: 1 << 56, max_conditions: 1 << 56 }) == learn(examples)
}

// Has each pair of x and y from 0 to 19.
fn grid(is_yes: fn(Int, Int) -> Bool) -> List<Example> {
  List.filled_by(400, at => Example {
    record: Map.of_pairs([("x", :number(F64(at % 20))), ("y", :number(F64(at / 20)))]),
    label: if is_yes(at % 20, at / 20) { "yes" } else { "no" },
  })
}

test "a rule may cover exactly the minimum" {
  examples = grid((x, y) => x < 5 and y < 6)
  exact = learn(examples, Options { min_coverage: 30 }).rows[0]
  expect (exact.rule.label, exact.covered, exact.mistakes) == ("yes", 30, 0)
  expect learn(examples, Options { min_coverage: 31 }).rows[0].covered > 30
}

test "a rule that would cover too few is widened, and not given up" {
  options = Options { min_coverage: 31, max_rules: 1 }
  expect wordings(learn(grid((x, y) => x < 5 and y < 6), options))[0]
    == "if x < 5 and y < 7 then yes"

  text = "u,v,y\n" + "a,a,p\n".repeat(30) + "a,b,q\n".repeat(15) + "b,a,q\n".repeat(100)
  examples = read_csv(text, "y", [])
  expect wordings(learn(examples))[0] == "if u is a and v is a then p"
  expect wordings(learn(examples, options))[0] == "if u is a then p"
}

test "a rule can exclude several categories of one field" {
  others = List.filled_by(30, x => "{x},p\n".repeat(5)).join("")
  examples = read_csv("x,y\n" + others + "a,q\nb,q\n".repeat(100), "y", [])
  expect wordings(learn(examples)) == ["if x is not one of (a, b) then p", "otherwise q"]
  expect wordings(learn(examples, Options { max_group_size: each(0, 1) }))
    == ["if x is not a and x is not b then p", "otherwise q"]
}

test "short rules work together where one long rule isn't allowed" {
  list = learn(grid((x, y) => x < 8 and y < 8), Options { max_conditions: 1 })
  expect list.rows.size == 3 and mistakes(list) == 0
}

test "a last rule that only repeats the fallback is left out" {
  list = learn(grid((x, y) => x < 8 and y < 8), Options { max_conditions: 1, max_rules: 1 })
  expect wordings(list) == ["otherwise no"]
}

test "a rare label gets its rule, after the common ones" {
  text = "x,y\n" + "a,p\n".repeat(2000) + "b,rare\n".repeat(5) + "c,q\n".repeat(1000)
  expect wordings(learn(read_csv(text, "y", [])))
    == ["if x is a then p", "if x is b then rare", "otherwise q"]
}

test "two examples are enough for a label to get a rule" {
  text = "x,y\n" + "a,p\n".repeat(2) + "b,q\n".repeat(100)
  expect wordings(learn(read_csv(text, "y", []), Options { min_coverage: 1 }))
    == ["if x is a then p", "otherwise q"]
}

test "no time is spent on thousands of labels that each come up once" {
  var examples = loans(10_000, 0.0, 1)
  for index in 0..examples.size { examples[index].label = "{index}" }
  expect wordings(learn(examples)) == ["otherwise 0"]
}
