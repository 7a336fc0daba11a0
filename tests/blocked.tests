// Histories where every blocked record is denied, and other fields make denial likelier but never
// likely.
import rulelist { Example, Options, Record, learn }
import ./samples { summary }

fn example(combination: Int, blocked: Str, label: Str) -> Example {
  record: Record = Map.of_pairs([
    ("a", :number(F64(combination / 16))),
    ("b", :number(F64(combination / 4 % 4))),
    ("c", :number(F64(combination % 4))),
    ("blocked", :category(blocked)),
  ])

  Example { record, label }
}

// Each combination of a, b and c from 0 to 3 has `count` records that aren't blocked, and one that
// is.
fn history(count: Size) -> List<Example> {
  unblocked = List.filled_by(64 * count, at => {
    combination = at / count
    sum = combination / 16 + combination / 4 % 4 + combination % 4
    example(combination, "no", if at % count < count * sum / 20 { "deny" } else { "pay" })
  })

  unblocked + List.filled_by(64, combination => example(combination, "yes", "deny"))
}

test "no rule stays only to pay some of the blocked records" {
  options = Options { seed: each(0..10), max_rules: each(10, 3, 1) }
  expect summary(learn(history(100), options))
    == ["if blocked is yes then deny (64, 0)", "otherwise pay (6400, 1440)"]
}

test "64 blocked records are found among 12,864" {
  expect summary(learn(history(200), Options { seed: each(0..10) }))
    == ["if blocked is yes then deny (64, 0)", "otherwise pay (12800, 2880)"]
}
