// Finds the tests of a column that only positive cases pass, far beyond what chance would explain.
part of columns

// Returns the widest such tests of each kind. Each keeps enough cases, and explains `min_bits` more
// than it takes to name its categories. No case may be held out.
pub fn Column.never_wrong_tests(
  self,
  cases: [Case],
  min_coverage: Int,
  max_group_size: Size,
  min_bits: F64,
) -> List<Test> {
  claim every found in result { @offers(found) }

  histogram = @histogram(cases)
  bar = Bar { all: histogram.all.growing, min_coverage, min_bits }
  var tests = List<Test>()
  if bar.is_cleared_by(histogram.missing) { tests.push(:is_missing) }
  if bar.is_cleared_by(histogram.all.minus(histogram.missing)) { tests.push(:is_not_missing) }
  if not @categories.is_empty() {
    for pick in bar.never_wrong_picks(histogram, max(max_group_size, 1)) {
      tests.push(pick.to_test(@categories))
    }
  } else if not @numbers.is_empty() {
    for side in Side.all {
      if bar.never_wrong_end(@numbers, histogram.bins, side) is some(found) { tests.push(found) }
    }
  }

  tests
}

data Bar { all: Tally, min_coverage: Int, min_bits: F64 }

fn Bar.explained_by(self, kept: Bin) -> F64 { evidence(kept.growing, @all.minus(kept.growing)) }

fn Bar.is_cleared_by(self, kept: Bin) -> Bool {
  kept.growing.negatives == 0
    and kept.coverage >= @min_coverage
    and @explained_by(kept) >= @min_bits
}

// Takes in the numbers from that side, as far as the first that a negative case has. There's only
// one such place, so it takes no bits to name.
fn Bar.never_wrong_end(self, numbers: [Threshold], bins: [Bin], side: Side) -> Test? {
  claim if result is some(found) { found is :compare(_, _) }

  var kept = Bin {}, last_kept: Threshold? = none
  for step in 0..numbers.size {
    level = if side is :lower { step } else { numbers.size - 1 - step }
    if bins[level].growing.negatives > 0 {
      if not @is_cleared_by(kept) { return none }
      return separating_test(try last_kept, numbers[level])
    }

    kept = kept.plus(bins[level])
    if bins[level].coverage > 0 { last_kept = numbers[level] }
  }

  none
}

// Tries the clearest group of the categories that have no negative case, each of them alone, and
// excluding all the others.
fn Bar.never_wrong_picks(self, histogram: Histogram, max_names: Size) -> List<Pick> {
  bins = histogram.bins
  levels = List.filled_by(bins.size, level => level).filter(level => bins[level].coverage > 0)
  mixed = levels.filter(level => bins[level].growing.negatives > 0)
  unmixed = levels
    .filter(level => bins[level].growing.negatives == 0 and bins[level].coverage >= min_backers)
    .sorted_by(level => -bins[level].coverage)

  groups = List.filled_by(
    min(unmixed.size, max_names),
    last => @pick(:including, unmixed[..last + 1], histogram, levels.size),
  )

  var picks = unmixed.map(level => @pick(:including, [level], histogram, levels.size))
  if groups.max_by(group => group.net_bits) is some(clearest) { picks.push(clearest) }
  if 1 <= mixed.size <= max_names { picks.push(@pick(:excluding, mixed, histogram, levels.size)) }
  picks.filter(pick => pick.kept.coverage >= @min_coverage and pick.net_bits >= @min_bits)
}

fn Bar.pick(self, form: Form, levels: [Int], histogram: Histogram, choices: Int) -> Pick {
  var named = Bin {}
  for level in levels { named = named.plus(histogram.bins[level]) }
  kept = if form is :including {
    named
  } else {
    histogram.all.minus(histogram.missing).minus(named)
  }

  Pick { form, levels, kept, net_bits: @explained_by(kept) - bits_to_choose(levels.size, choices) }
}
