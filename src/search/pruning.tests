import ../fixtures { Grid, conditions_of }

// The growing cases favor both conditions of `x >= 5 and y < 3`, and should have no say.
fn pruned(grown: Str, held_out: fn(Int, Int) -> Bool) -> List<Condition> {
  points = Grid.new((x, y) => x >= 5 and y < 3, held_out)
  prune(conditions_of(grown), points.examples, points.cases)
}

test "conditions that the held-out cases bear out are kept" {
  expect pruned("x >= 5 and y < 3", (x, y) => x >= 5 and y < 3) == conditions_of("x >= 5 and y < 3")
}

test "a condition that they don't bear out is dropped, wherever it stands" {
  expect pruned("x >= 5 and y < 3", (x, _) => x >= 5) == conditions_of("x >= 5")
  expect pruned("x >= 5 and y < 3", (_, y) => y < 3) == conditions_of("y < 3")
}

test "one stray case isn't enough to keep a condition" {
  expect pruned("x >= 5 and y < 3", (x, y) => x >= 5 and (x, y) != (9, 9))
    == conditions_of("x >= 5")
}

// Of the 35 cases that only `y < 3` excludes, three negatives show 1.6 bits, and four show 2.2.
test "a condition stays once chance is unlikely to explain it" {
  grown = "x >= 5 and y < 3"
  expect pruned(grown, (x, y) => x >= 5 and (x < 9 or y < 7)) == conditions_of("x >= 5")
  expect pruned(grown, (x, y) => x >= 5 and (x < 9 or y < 6)) == conditions_of(grown)
}

test "of two conditions that say the same, one stays" {
  expect pruned("x > 4 and x >= 5", (x, _) => x >= 5) == conditions_of("x >= 5")
}

test "nothing is left of a rule that they contradict" {
  expect pruned("x >= 5 and y < 3", (x, _) => x < 5).is_empty()
}

fn is_surer(conditions: Str, rival: Str, held_out: fn(Int, Int) -> Bool) -> Bool {
  points = Grid.new((x, _) => x >= 7, held_out)
  is_surer_than(conditions_of(conditions), conditions_of(rival), points.examples, points.cases)
}

test "a narrower rule is surer only if the held-out cases say so" {
  expect is_surer("x >= 7", "x >= 5", (x, _) => x >= 7)
  expect not is_surer("x >= 7", "x >= 5", (x, y) => x >= 5 and (x, y) != (5, 0))
  expect not is_surer(each("x >= 5", "x >= 7"), "x >= 7", (x, _) => x >= 7)
}
