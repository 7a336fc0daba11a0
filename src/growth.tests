import ./grid { Grid, conditions_of }

// No held-out case is positive, which would spoil each rule here if their labels were used.
fn grown(
  truth: fn(Int, Int) -> Bool,
  max_conditions: Size,
  min_coverage: Size = 1,
) -> List<Condition> {
  points = Grid.new(truth, (_, _) => false)
  grow(points.examples, points.columns, points.cases, max_conditions, min_coverage)
}

fn corner(x: Int, y: Int) -> Bool { x >= 5 and y < 3 }

test "the most informative condition comes first, and a pure rule stops growing" {
  expect grown(corner, 9) == conditions_of("y < 3 and x >= 5")
}

test "a full rule stops growing" {
  expect grown(corner, 1) == conditions_of("y < 3")
  expect grown(corner, 0).is_empty()
}

test "a rule stays wide enough for the minimum, counting the held-out cases" {
  expect grown(corner, 9, min_coverage: 30) == conditions_of("y < 3 and x >= 5")
  expect grown(corner, 9, min_coverage: 31) == conditions_of("y < 3 and x >= 4")
}

test "a tighter threshold replaces the looser one" {
  steps = grown((x, y) => (x >= 8 and y < 5) or (x == 7 and y % 2 == 1), 9)
  expect steps == conditions_of("y < 5 and x >= 8")
}

test "nothing is grown when the cases all agree" {
  answer = each(true, false)
  expect grown((_, _) => answer, 9).is_empty()
}

test "a rule doesn't list its exceptions by their ids" {
  examples = List.filled_by(20, id => Example {
    record: Map.of_pairs([("id", :category("{id}"))]),
    label: "",
  })

  cases = List.filled_by(20, index => Case { index, is_positive: index > 0, is_held_out: false })
  expect grow(examples, [Column.new("id", examples)], cases, 9, 1).is_empty()
}

fn settled(pruned: Str, min_coverage: Size) -> List<Condition> {
  points = Grid.new(corner, corner)
  settle_thresholds(
    conditions_of(pruned),
    points.examples,
    points.columns,
    points.cases,
    min_coverage,
  )
}

test "thresholds that are too tight or too loose move to the boundary" {
  expect settled("x > 7 and y < 5", 1) == conditions_of("x >= 5 and y < 3")
}

test "a threshold stops short of the boundary to keep the minimum" {
  expect settled("x >= 5 and y < 6", 50) == conditions_of("x >= 5 and y < 5")
}

test "the held-out cases have a say in where a threshold settles" {
  points = Grid.new((_, _) => false, (x, _) => x >= 5)
  expect settle_thresholds(conditions_of("x > 7"), points.examples, points.columns, points.cases, 1)
    == conditions_of("x >= 5")
}
