import ../cases { cases_at }
import ../fixtures { conditions_of, positions, spelled }

fn shortened(draft: Str, history: Str) -> List<Condition>? {
  examples = spelled(history)
  shorten_groups(conditions_of(draft), examples, cases_at(positions(examples), "+", examples))
}

test "a name that doesn't earn its place is dropped" {
  history = "ap+ ap+ bp+ bp- cp- cp- dp- ep+"
  expect shortened("x is one of (a, b, z)", history) == conditions_of("x is a")
  expect shortened("x is not one of (b, c, d)", history) == conditions_of("x is not c")
  expect shortened("x is one of (b, e)", history) is none
}

test "the form with fewer names is chosen, and `is one of` on a tie" {
  history = "ap+ bp+ cp- dp- ".repeat(2)
  draft = each("x is one of (a, b, e)", "x is not one of (c, d)")
  expect shortened(draft, history) == conditions_of("x is one of (a, b)")
  expect shortened(draft, history + "ep+ ep+") == conditions_of("x is not one of (c, d)")
}

test "the shorter form won't do if it's a group with a name that doesn't earn its place" {
  (draft, history) = ("x is one of (a, b, c)", "ap+ bp+ cp+ ".repeat(2))
  expect shortened(draft, history + "dp- ep- ep-") == conditions_of(draft)
  expect shortened(draft, history + "dp-") == conditions_of("x is not d")
}

test "a name that goes from one group can cost a name in an earlier group its place" {
  history = "ap+ ap+ bp+ bq+ cp- dp- ar- as-"
  expect shortened("x is one of (a, b) and y is one of (p, q)", history)
    == conditions_of("x is a and y is p")
}

test "so can it cost the last name in `is not one of`, which then goes" {
  history = "ap+ ap+ bp+ bp+ cq- cq- dp- ep- fp-"
  (group, exclusion) = ("x is one of (a, b, c)", "y is not one of (q, r)")
  draft = each("{group} and {exclusion}", "{exclusion} and {group}")
  expect shortened(draft, history) == conditions_of("x is one of (a, b)")
}
