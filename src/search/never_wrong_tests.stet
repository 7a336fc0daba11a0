// Finds the tests of a column that only positive cases pass, far beyond what chance would explain.
import ../cases { Case }
import ../conditions { Test }
import ../groups/choices { Form }
import ../groups/earning { min_backers }
import ../information { bits_to_choose }
import ../options { Options }
import ../thresholds { Side }
import ./columns { Column }
import ./group_picks { Pick }
import ./histograms { Bin, Gap, Histogram }

// Returns the widest such tests of each kind. Each keeps enough cases, and explains `min_bits` more
// than it takes to name its categories. No case may be held out.
pub fn never_wrong_tests(
  column: Column,
  cases: [Case],
  min_bits: F64,
  options: Options,
) -> List<Test> {
  claim every found in result { column.offers(found) }

  histogram = column.histogram(cases, options.min_coverage)
  var tests = List<Test>()
  if is_never_wrong(histogram.missing, histogram, min_bits) { tests.push(:is_missing) }
  if is_never_wrong(histogram.present(), histogram, min_bits) { tests.push(:is_not_missing) }
  if not column.categories.is_empty() {
    for pick in never_wrong_picks(histogram, max(options.max_group_size, 1), min_bits) {
      tests.push(pick.to_test(column.categories))
    }
  } else {
    for side in Side.all {
      if never_wrong_end(histogram, side, min_bits) is some(gap) {
        tests.push(gap.to_test(column.numbers))
      }
    }
  }

  tests
}

fn is_never_wrong(kept: Bin, histogram: Histogram, min_bits: F64) -> Bool {
  kept.growing.negatives == 0
    and histogram.is_enough(kept)
    and histogram.explained_by(kept) >= min_bits
}

// Tries the gap before the first number from that side that a negative case has. There's only one
// such place, so it takes no bits to name.
fn never_wrong_end(histogram: Histogram, side: Side, min_bits: F64) -> Gap? {
  gap = try histogram.gaps_from(side).first_where(gap => {
    gap.kept.plus(histogram.bins[gap.outside]).growing.negatives > 0
  })

  if is_never_wrong(gap.kept, histogram, min_bits) { gap } else { none }
}

// Tries the clearest group of the categories that have no negative case, each of them alone, and
// excluding all the others.
fn never_wrong_picks(histogram: Histogram, max_names: Size, min_bits: F64) -> List<Pick> {
  bins = histogram.bins
  levels = List.filled_by(bins.size, level => level).filter(level => bins[level].coverage > 0)
  mixed = levels.filter(level => bins[level].growing.negatives > 0)
  unmixed = levels
    .filter(level => bins[level].growing.negatives == 0 and bins[level].coverage >= min_backers)
    .sorted_by(level => -bins[level].coverage)

  groups = List.filled_by(
    min(unmixed.size, max_names),
    last => pick_of(:including, unmixed[..last + 1], histogram, levels.size),
  )

  var picks = unmixed.map(level => pick_of(:including, [level], histogram, levels.size))
  if groups.max_by(group => group.net_bits) is some(clearest) { picks.push(clearest) }
  if 1 <= mixed.size <= max_names {
    picks.push(pick_of(:excluding, mixed, histogram, levels.size))
  }

  picks.filter(pick => histogram.is_enough(pick.kept) and pick.net_bits >= min_bits)
}

fn pick_of(form: Form, levels: [Int], histogram: Histogram, choices: Int) -> Pick {
  var named = Bin {}
  for level in levels { named = named.plus(histogram.bins[level]) }
  kept = histogram.kept_by(form, named)
  net_bits = histogram.explained_by(kept) - bits_to_choose(levels.size, choices)
  Pick { form, levels, kept, net_bits }
}
