// One field of all the examples, indexed so that one pass over some cases finds its best test.
import ../cases { Case }
import ../conditions { Test, Threshold, names_categories }
import ../groups/choices { Choice, Form, Room }
import ../groups/earning { min_backers }
import ../information { Tally, bits_to_choose, evidence, gain }
import ../options { Options }
import ../promises { has_category, has_number, is_usable }
import ../records { Example }
import ../thresholds { Side, separating_test }

part group_picks, never_wrong_tests

// The field's different values are in `numbers` or in `categories`, in rising order. `levels` has
// the position there of each example's value, and the position after the last if it's missing.
pub type Column {
  pub readonly field: Text,
  numbers: List<Threshold>,
  categories: List<Text>,
  levels: List<Int>,
}

pub data ScoredTest { test: Test, bits: F64 }

// Held-out cases count toward a test's coverage, but their labels aren't looked at.
data Bin { coverage: Int = 0, growing: Tally = Tally {} }

fn Bin.plus(self, other: Bin) -> Bin {
  Bin { coverage: @coverage + other.coverage, growing: @growing.plus(other.growing) }
}

fn Bin.minus(self, part: Bin) -> Bin {
  Bin { coverage: @coverage - part.coverage, growing: @growing.minus(part.growing) }
}

fn Bin.held_out(self) -> Int { @coverage - @growing.total() }

// `bins` has one for each of the column's values.
data Histogram { bins: List<Bin>, missing: Bin, all: Bin }

// Whether the column has values of the kind that the test asks about.
pub spec fn Column.offers(self, test: Test) -> Bool {
  match test {
    :compare(_, _) => not @numbers.is_empty()
    :is_category(_) | :is_not_category(_) => not @categories.is_empty()
    :is_one_of(_) | :is_not_one_of(_) => not @categories.is_empty()
    :is_missing | :is_not_missing => true
  }
}

// Whether the column's field is usable, and holds the same kind of value as the column does.
pub spec fn Column.agrees_with(self, examples: [Example]) -> Bool {
  is_usable(@field, examples)
    and (@numbers.is_empty() or has_number(@field, examples))
    and (@categories.is_empty() or has_category(@field, examples))
}

pub spec fn are_usable(columns: [Column], examples: [Example], options: Options) -> Bool {
  every column in columns {
    not options.forbidden.has(column.field) and column.agrees_with(examples)
  }
}

// The field has to be one that `allowed_fields` returned for these examples.
pub fn Column.new(field: Str, examples: [Example]) -> Column {
  require examples.all(example => example.record.has(field))
  claim result.field == field
  claim if is_usable(field, examples) { result.agrees_with(examples) }

  values = examples.map(example => example.record[field])
  var numbers = List<Threshold>(), names = Set<Text>()
  for value in values {
    match value {
      :number(n) => numbers.push(Threshold(n))
      :category(name) => names.add(name)
      :missing => {}
    }
  }

  numbers.sort()
  numbers.dedup()
  categories = names.keys().sorted()
  levels = values.map(value => match value {
    :number(n) => numbers.partition_point(other => other < n)
    :category(name) => categories.partition_point(other => other < name)
    :missing => numbers.size + categories.size
  })

  Column { field, numbers, categories, levels }
}

pub fn column_for(field: Str, columns: [Column]) -> read Column {
  columns.first_where(column => column.field == field)
    else panic("rules are grown from the columns")
}

pub fn Column.value_count(self) -> Int { @numbers.size + @categories.size }

// Returns the test with the most gain on the growing cases, of those that keep enough cases. Of
// many groups some would gain by chance, so only the clearest of each form is tried.
pub fn Column.best_test(self, cases: [Case], min_coverage: Int, room: Room) -> ScoredTest? {
  claim if result is some(best) { @offers(best.test) }

  histogram = @histogram(cases)
  present = histogram.all.minus(histogram.missing)
  var contest = Contest { measure: :gain, all: histogram.all, min_coverage }

  // A tie goes to the earlier entry, so `is yes` is preferred to `is not no`.
  for level, name in @categories {
    contest.enter(histogram.bins[level], () => :is_category(name))
  }

  contest.enter(histogram.missing, () => :is_missing)
  contest.enter(present, () => :is_not_missing)
  if room.to_exclude > 0 {
    for level, name in @categories {
      contest.enter(present.minus(histogram.bins[level]), () => :is_not_category(name))
    }
  }

  for (form, max_names) in [(Form.including, room.to_include), (Form.excluding, room.to_exclude)] {
    if @categories.is_empty() or max_names <= 1 { continue }
    if contest.clearest_pick(histogram, form, max_names) is some(pick) {
      contest.keep_if_best(pick.kept, () => pick.to_test(@categories))
    }
  }

  for side in Side.all { contest.enter_thresholds(@numbers, histogram.bins, side) }
  contest.best
}

// Returns the threshold with the most evidence for it, of those that keep enough cases on that
// side.
pub fn Column.clearest_threshold(self, cases: [Case], side: Side, min_coverage: Int) -> Test? {
  claim if result is some(clearest) { @offers(clearest) }

  histogram = @histogram(cases)
  var contest = Contest { measure: :evidence, all: histogram.all, min_coverage }
  contest.enter_thresholds(@numbers, histogram.bins, side)
  contest.best?.test
}

fn Column.histogram(self, cases: [Case]) -> Histogram {
  var bins = List.filled(@value_count() + 1, Bin {}), all = Bin {}
  for case in cases {
    edit bin = bins[@levels[case.index]]
    bin.coverage += 1
    if not case.is_held_out { bin.growing.add(case) }
  }

  for bin in bins { all = all.plus(bin) }
  missing = bins.remove(@value_count())
  Histogram { bins, missing, all }
}

type Measure = gain | evidence

// Keeps the best of the tests that are entered.
data Contest { measure: Measure, all: Bin, min_coverage: Int, best: ScoredTest? = none }

// A test has to keep the minimum, and at least two thirds of the usual share of those have to be
// held out. Otherwise, of many small groups, the winner would be the one with nothing left to bear
// it out.
fn Contest.is_enough(self, kept: Bin) -> Bool {
  kept.coverage >= @min_coverage
    and i128(kept.held_out()) * @all.coverage * 3 >= i128(@all.held_out()) * kept.coverage * 2
}

fn Contest.score(self, kept: Tally) -> F64 {
  match @measure {
    :gain => gain(kept, @all.growing)
    :evidence => evidence(kept, @all.growing.minus(kept))
  }
}

fn Contest.enter(edit self, kept: Bin, make_test: fn() -> Test) {
  if @is_enough(kept) { @keep_if_best(kept, make_test) }
}

fn Contest.keep_if_best(edit self, kept: Bin, make_test: fn() -> Test) {
  bits = @score(kept.growing)
  if bits > (@best?.bits else 0.0) { @best = ScoredTest { test: make_test(), bits } }
}

// Takes in the numbers one by one from that side, and enters the best place to stop.
fn Contest.enter_thresholds(edit self, numbers: [Threshold], bins: [Bin], side: Side) {
  claim identical(@best, old @best)
    or (not numbers.is_empty() and @best is some(entered) and entered.test is :compare(_, _))

  var kept = Bin {}, last_kept: Threshold? = none, best: Gap? = none, best_bits = 0.0
  for step in 0..numbers.size {
    level = if side is :lower { step } else { numbers.size - 1 - step }
    if last_kept is some(inside) and @is_enough(kept) {
      // A number that no growing case has is left in the gap, which allows a rounder threshold.
      if bins[level].growing.total() == 0 {
        kept = kept.plus(bins[level])
        continue
      }

      bits = @score(kept.growing)
      if bits > best_bits {
        best = Gap { inside, outside: numbers[level], kept }
        best_bits = bits
      }
    }

    kept = kept.plus(bins[level])
    last_kept = numbers[level]
  }

  if best is some(gap) {
    @enter(gap.kept, () => separating_test(gap.inside, gap.outside))
  }
}

// Any threshold between `inside` and `outside` keeps enough. `kept` also counts the held-out cases
// in the gap, which it may not keep.
data Gap { inside: Threshold, outside: Threshold, kept: Bin }
