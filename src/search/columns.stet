// One field of all the examples, indexed so that one pass over some cases finds its best test.
import ../cases { Case }
import ../conditions { Test, Threshold, names_categories }
import ../groups/choices { Form, Room }
import ../information { gain }
import ../options { Options }
import ../promises { has_category, has_number, is_usable }
import ../records { Example }
import ../thresholds { Side }
import ./group_picks { clearest_pick }
import ./histograms { Bin, Gap, Histogram }

// The field's different values are in `numbers` or in `categories`, in rising order. `levels` has
// the position there of each example's value, and the position after the last if it's missing.
pub type Column {
  pub readonly field: Text,
  pub readonly numbers: List<Threshold>,
  pub readonly categories: List<Text>,
  levels: List<Int>,
}

pub data ScoredTest { test: Test, bits: F64 }

// Whether the column has values of the kind that the test asks about.
pub spec fn Column.offers(self, test: Test) -> Bool {
  match test {
    :compare(_, _) => not @numbers.is_empty()
    :is_category(_) | :is_not_category(_) => not @categories.is_empty()
    :is_one_of(_) | :is_not_one_of(_) => not @categories.is_empty()
    :is_missing | :is_not_missing => true
  }
}

// Whether the column's field is usable, and holds the same kind of value as the column does.
pub spec fn Column.agrees_with(self, examples: [Example]) -> Bool {
  is_usable(@field, examples)
    and (@numbers.is_empty() or has_number(@field, examples))
    and (@categories.is_empty() or has_category(@field, examples))
}

pub spec fn are_usable(columns: [Column], examples: [Example], options: Options) -> Bool {
  every column in columns {
    not options.forbidden.has(column.field) and column.agrees_with(examples)
  }
}

// The field has to be one that `allowed_fields` returned for these examples.
pub fn Column.new(field: Str, examples: [Example]) -> Column {
  require examples.all(example => example.record.has(field))
  claim result.field == field
  claim if is_usable(field, examples) { result.agrees_with(examples) }

  values = examples.map(example => example.record[field])
  var numbers = List<Threshold>(), names = Set<Text>()
  for value in values {
    match value {
      :number(n) => numbers.push(Threshold(n))
      :category(name) => names.add(name)
      :missing => {}
    }
  }

  numbers.sort()
  numbers.dedup()
  categories = names.keys().sorted()
  levels = values.map(value => match value {
    :number(n) => numbers.partition_point(other => other < n)
    :category(name) => categories.partition_point(other => other < name)
    :missing => numbers.size + categories.size
  })

  Column { field, numbers, categories, levels }
}

pub fn column_for(field: Str, columns: [Column]) -> read Column {
  columns.first_where(column => column.field == field)
    else panic("rules are grown from the columns")
}

pub fn Column.value_count(self) -> Int { @numbers.size + @categories.size }

// Returns the test with the most gain on the growing cases, of those that keep enough cases. Of
// many groups some would gain by chance, so only the clearest of each form is tried.
pub fn Column.best_test(self, cases: [Case], min_coverage: Int, room: Room) -> ScoredTest? {
  claim if result is some(best) { @offers(best.test) }

  histogram = @histogram(cases, min_coverage)
  present = histogram.present()
  var contest = Contest { measure: :gain, histogram }

  // A tie goes to the earlier entry, so `is yes` is preferred to `is not no`.
  for level, name in @categories {
    contest.enter(histogram.bins[level], () => :is_category(name))
  }

  contest.enter(histogram.missing, () => :is_missing)
  contest.enter(present, () => :is_not_missing)
  if room.to_exclude > 0 {
    for level, name in @categories {
      contest.enter(present.minus(histogram.bins[level]), () => :is_not_category(name))
    }
  }

  for (form, max_names) in [(Form.including, room.to_include), (Form.excluding, room.to_exclude)] {
    if @categories.is_empty() or max_names <= 1 { continue }
    if clearest_pick(histogram, form, max_names) is some(pick) {
      contest.keep_if_best(pick.kept, () => pick.to_test(@categories))
    }
  }

  for side in Side.all { contest.enter_thresholds(@numbers, side) }
  contest.best
}

// Returns the threshold with the most evidence for it, of those that keep enough cases on that
// side.
pub fn Column.clearest_threshold(self, cases: [Case], side: Side, min_coverage: Int) -> Test? {
  claim if result is some(clearest) { @offers(clearest) }

  histogram = @histogram(cases, min_coverage)
  var contest = Contest { measure: :evidence, histogram }
  contest.enter_thresholds(@numbers, side)
  contest.best?.test
}

// Returns the clearest test of the column's categories, of those that keep enough cases.
pub fn Column.clearest_group(self, cases: [Case], min_coverage: Int, max_names: Size) -> Test? {
  claim if result is some(clearest) { names_categories(clearest) }

  histogram = @histogram(cases, min_coverage)
  picks = Form.all.filter_map(form => clearest_pick(histogram, form, max_names))
  picks.max_by(pick => pick.net_bits).map(pick => pick.to_test(@categories))
}

pub fn Column.histogram(self, cases: [Case], min_coverage: Int) -> Histogram {
  var bins = List.filled(@value_count() + 1, Bin {}), all = Bin {}
  for case in cases {
    edit bin = bins[@levels[case.index]]
    bin.coverage += 1
    if not case.is_held_out { bin.growing.add(case) }
  }

  for bin in bins { all = all.plus(bin) }
  missing = bins.remove(@value_count())
  Histogram { bins, missing, all, min_coverage }
}

type Measure = gain | evidence

// Keeps the best of the tests that are entered.
data Contest { measure: Measure, histogram: read Histogram, best: ScoredTest? = none }

fn Contest.score(self, kept: Bin) -> F64 {
  match @measure {
    :gain => gain(kept.growing, @histogram.all.growing)
    :evidence => @histogram.explained_by(kept)
  }
}

fn Contest.enter(edit self, kept: Bin, make_test: fn() -> Test) {
  if @histogram.is_enough(kept) { @keep_if_best(kept, make_test) }
}

fn Contest.keep_if_best(edit self, kept: Bin, make_test: fn() -> Test) {
  bits = @score(kept)
  if bits > (@best?.bits else 0.0) { @best = ScoredTest { test: make_test(), bits } }
}

// Enters the best threshold that keeps the numbers on that side.
fn Contest.enter_thresholds(edit self, numbers: [Threshold], side: Side) {
  claim identical(@best, old @best)
    or (not numbers.is_empty() and @best is some(entered) and entered.test is :compare(_, _))

  if numbers.is_empty() { return }
  var best: Gap? = none, best_bits = 0.0
  for gap in @histogram.gaps_from(side) {
    bits = @score(gap.kept)
    if bits > best_bits {
      best = gap
      best_bits = bits
    }
  }

  if best is some(gap) { @enter(gap.kept, () => gap.to_test(numbers)) }
}
