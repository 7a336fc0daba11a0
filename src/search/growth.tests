import ../grid { Grid, cases_for, conditions_of, spelled }

// No held-out case is positive, which would spoil each rule here if their labels were used.
fn grown(
  truth: fn(Int, Int) -> Bool,
  max_conditions: Size,
  min_coverage: Size = 1,
) -> List<Condition> {
  points = Grid.new(truth, (_, _) => false)
  grow(points.examples, points.columns, points.cases, max_conditions, min_coverage, 15)
}

fn corner(x: Int, y: Int) -> Bool { x >= 5 and y < 3 }

test "the most informative condition comes first, and a pure rule stops growing" {
  expect grown(corner, 9) == conditions_of("y < 3 and x >= 5")
}

test "a full rule stops growing" {
  expect grown(corner, 1) == conditions_of("y < 3")
  expect grown(corner, 0).is_empty()
}

test "a rule stays wide enough for the minimum, counting the held-out cases" {
  expect grown(corner, 9, min_coverage: 30) == conditions_of("y < 3 and x >= 5")
  expect grown(corner, 9, min_coverage: 31) == conditions_of("y < 3 and x >= 4")
}

test "a tighter threshold replaces the looser one" {
  steps = grown((x, y) => (x >= 8 and y < 5) or (x == 7 and y % 2 == 1), 9)
  expect steps == conditions_of("y < 5 and x >= 8")
}

test "nothing is grown when the cases all agree" {
  answer = each(true, false)
  expect grown((_, _) => answer, 9).is_empty()
}

test "a rule doesn't list its exceptions by their ids" {
  examples = List.filled_by(20, id => Example {
    record: Map.of_pairs([("id", :category("{id}"))]),
    label: "",
  })

  cases = List.filled_by(20, index => Case { index, is_positive: index > 0, is_held_out: false })
  expect grow(examples, [Column.new("id", examples)], cases, 9, 1, each(1, 15)).is_empty()
}

fn settled(pruned: Str, min_coverage: Size) -> List<Condition> {
  points = Grid.new(corner, corner)
  settle_thresholds(
    conditions_of(pruned),
    points.examples,
    points.columns,
    points.cases,
    min_coverage,
  )
}

test "thresholds that are too tight or too loose move to the boundary" {
  expect settled("x > 7 and y < 5", 1) == conditions_of("x >= 5 and y < 3")
}

test "a threshold stops short of the boundary to keep the minimum" {
  expect settled("x >= 5 and y < 6", 50) == conditions_of("x >= 5 and y < 5")
}

test "the held-out cases have a say in where a threshold settles" {
  points = Grid.new((_, _) => false, (x, _) => x >= 5)
  expect settle_thresholds(conditions_of("x > 7"), points.examples, points.columns, points.cases, 1)
    == conditions_of("x >= 5")
}

fn merged(earlier: Str, next: Str) -> List<Condition> {
  var conditions = conditions_of(earlier)
  merge_into(edit conditions, conditions_of(next)[0])
  conditions
}

test "a field's categories are named in one condition" {
  expect merged("x is not b and y is a", "x is not a")
    == conditions_of("x is not one of (a, b) and y is a")
  expect merged("x is not one of (a, b)", "x is c") == conditions_of("x is c")
  expect merged("x is one of (a, b, c)", "x is not b") == conditions_of("x is one of (a, c)")
  expect merged("x is one of (a, b)", "x is not b") == conditions_of("x is a")
  expect merged("x is not missing", "x is not b")
    == conditions_of("x is not missing and x is not b")
}

test "only the names that a rule excludes from the same field use up its room" {
  conditions = conditions_of("x is not one of (a, b) and y is one of (a, b)")
  expect room_for("x", conditions, 3) == Room { to_include: 3, to_exclude: 1 }
  expect room_for(each("y", "z"), conditions, 3) == Room { to_include: 3, to_exclude: 3 }
}

// Each category of x is given as its positives and its negatives, and all of them are held out.
fn regrouped(pruned: Str, tallies: [(Size, Size)], max_group_size: Size = 15) -> List<Condition> {
  var history = ""
  for at, (positives, negatives) in tallies {
    history.add("{at}p+ ".repeat(positives) + "{at}p- ".repeat(negatives))
  }

  examples = spelled(history)
  cases = cases_for("+", examples).map(case => Case { ..case, is_held_out: true })
  settle_groups(
    conditions_of(pruned),
    examples,
    [Column.new("x", examples)],
    cases,
    1,
    max_group_size,
  )
}

test "settling takes in the categories that growth missed, as far as there's room" {
  tallies: List<(Size, Size)> = [(5, 0), (9, 0), (7, 0), (0, 20), (0, 20), (0, 20), (0, 20), (0, 1)]
  expect regrouped("x is 0", tallies) == conditions_of("x is one of (0, 1, 2)")
  expect regrouped("x is 0", tallies, 2) == conditions_of("x is one of (1, 2)")
}

test "it drops a category that hardly stands out" {
  expect regrouped("x is one of (0, 1, 2)", [
    (30, 0),
    (30, 0),
    (3, 2),
    (9, 21),
    (9, 21),
    (9, 21),
    (0, 1),
  ]) == conditions_of("x is one of (0, 1)")
}
