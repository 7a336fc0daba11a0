import ../cases { cases_at }
import ../fixtures { Grid, conditions_of, corner, positions, spelled }

fn settled(pruned: Str, points: Grid, min_coverage: Size) -> List<Condition> {
  options = Options { min_coverage }
  settle(:thresholds, conditions_of(pruned), points.examples, points.columns, points.cases, options)
}

test "thresholds that are too tight or too loose move to the boundary" {
  expect settled("x > 7 and y < 5", Grid.new(corner, corner), 1)
    == conditions_of("x >= 5 and y < 3")
}

test "a threshold stops short of the boundary to keep the minimum" {
  expect settled("x >= 5 and y < 6", Grid.new(corner, corner), 50)
    == conditions_of("x >= 5 and y < 5")
}

test "the held-out cases have a say in where a threshold settles" {
  points = Grid.new((_, _) => false, (x, _) => x >= 5)
  expect settled("x > 7", points, 1) == conditions_of("x >= 5")
}

// Each category of x is given as its positives and its negatives, and all of them are held out.
fn regrouped(pruned: Str, tallies: [(Size, Size)], max_group_size: Size = 15) -> List<Condition> {
  var history = ""
  for at, (positives, negatives) in tallies {
    history.add("{at}p+ ".repeat(positives) + "{at}p- ".repeat(negatives))
  }

  examples = spelled(history)
  cases =
    cases_at(positions(examples), "+", examples).map(case => Case { ..case, is_held_out: true })
  options = Options { min_coverage: 1, max_group_size }
  settle(:groups, conditions_of(pruned), examples, [Column.new("x", examples)], cases, options)
}

test "settling takes in the categories that growth missed, as far as there's room" {
  tallies: List<(Size, Size)> = [(5, 0), (9, 0), (7, 0), (0, 20), (0, 20), (0, 20), (0, 20), (0, 1)]
  expect regrouped("x is 0", tallies) == conditions_of("x is one of (0, 1, 2)")
  expect regrouped("x is 0", tallies, 2) == conditions_of("x is one of (1, 2)")
}

test "it drops a category that hardly stands out" {
  expect regrouped("x is one of (0, 1, 2)", [
    (30, 0),
    (30, 0),
    (3, 2),
    (9, 21),
    (9, 21),
    (9, 21),
    (0, 1),
  ]) == conditions_of("x is one of (0, 1)")
}
