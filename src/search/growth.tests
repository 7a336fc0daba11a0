import ../fixtures { Grid, conditions_of, corner }

// No held-out case is positive, which would spoil each rule here if their labels were used.
fn grown(
  truth: fn(Int, Int) -> Bool,
  max_conditions: Size,
  min_coverage: Size = 1,
) -> List<Condition> {
  points = Grid.new(truth, (_, _) => false)
  grow(points.examples, points.columns, points.cases, Options { max_conditions, min_coverage })
}

test "the most informative condition comes first, and a pure rule stops growing" {
  expect grown(corner, 9) == conditions_of("y < 3 and x >= 5")
}

test "a full rule stops growing" {
  expect grown(corner, 1) == conditions_of("y < 3")
  expect grown(corner, 0).is_empty()
}

test "a rule stays wide enough for the minimum, counting the held-out cases" {
  expect grown(corner, 9, min_coverage: 30) == conditions_of("y < 3 and x >= 5")
  expect grown(corner, 9, min_coverage: 31) == conditions_of("y < 3 and x >= 4")
}

test "a tighter threshold replaces the looser one" {
  steps = grown((x, y) => (x >= 8 and y < 5) or (x == 7 and y % 2 == 1), 9)
  expect steps == conditions_of("y < 5 and x >= 8")
}

test "nothing is grown when the cases all agree" {
  answer = each(true, false)
  expect grown((_, _) => answer, 9).is_empty()
}

test "a rule doesn't list its exceptions by their ids" {
  examples = List.filled_by(20, id => Example {
    record: Map.of_pairs([("id", :category("{id}"))]),
    label: "",
  })

  cases = List.filled_by(20, index => Case { index, is_positive: index > 0, is_held_out: false })
  options = Options { max_conditions: 9, min_coverage: 1, max_group_size: each(1, 15) }
  expect grow(examples, [Column.new("id", examples)], cases, options).is_empty()
}

fn merged(earlier: Str, next: Str) -> List<Condition> {
  var conditions = conditions_of(earlier)
  merge_into(edit conditions, conditions_of(next)[0])
  conditions
}

test "a field's categories are named in one condition" {
  expect merged("x is not b and y is a", "x is not a")
    == conditions_of("x is not one of (a, b) and y is a")
  expect merged("x is not one of (a, b)", "x is c") == conditions_of("x is c")
  expect merged("x is one of (a, b, c)", "x is not b") == conditions_of("x is one of (a, c)")
  expect merged("x is one of (a, b)", "x is not b") == conditions_of("x is a")
  expect merged("x is not missing", "x is not b")
    == conditions_of("x is not missing and x is not b")
}

test "only the names that a rule excludes from the same field use up its room" {
  conditions = conditions_of("x is not one of (a, b) and y is one of (a, b)")
  options = Options { max_group_size: 3 }
  expect room_for("x", conditions, options) == Room { to_include: 3, to_exclude: 1 }
  expect room_for(each("y", "z"), conditions, options) == Room { to_include: 3, to_exclude: 3 }
}
