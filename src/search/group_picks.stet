// Finds the categories of a column that stand out from the rest by more than chance would explain.
import ../conditions { Test }
import ../groups/choices { Choice, Form }
import ../groups/earning { min_backers }
import ../information { bits_to_choose }
import ./histograms { Bin, Histogram }

// `levels` has the positions of the categories to name. `net_bits` is how much more they explain
// than it takes to name them.
pub data Pick { form: Form, levels: List<Int>, kept: Bin, net_bits: F64 }

pub fn Pick.to_test(self, categories: [Text]) -> Test {
  Choice { form: @form, names: @levels.map(level => categories[level]) }.to_test()
}

// Names the categories one by one, strongest first, and returns the best place to stop. Each name
// has to pay for itself, so one that's only lucky doesn't get in along with the true ones.
pub fn clearest_pick(histogram: Histogram, form: Form, max_names: Size) -> Pick? {
  // This leaves out ids, which could never earn a place.
  var levels = List<Int>()
  for level, bin in histogram.bins {
    if bin.coverage >= min_backers { levels.push(level) }
  }

  present = histogram.present()
  if present.growing.total() == 0 { return none }
  usual_share = F64(form.backers(present.growing)) / F64(present.growing.total())

  // The low bar puts large categories first, and the high one puts pure ones first.
  var best: Pick? = none
  for bar in [usual_share, (usual_share + 1.0) / 2.0] {
    ranked = rank(levels, histogram.bins, form, bar)
    var named = Bin {}
    for at, level in ranked.first_items(max_names) {
      named = named.plus(histogram.bins[level])
      kept = histogram.kept_by(form, named)
      if not is_enough_for(at + 1, kept, histogram) { continue }
      net_bits = histogram.explained_by(kept) - bits_to_choose(at + 1, levels.size)
      if net_bits > (best?.net_bits else 0.0) {
        best = Pick { form, levels: ranked[..at + 1], kept, net_bits }
      }
    }
  }

  best
}

// The strongest of many small categories are those with the fewest cases held out, so a group of
// them seldom has the usual share. A couple of held-out cases can still bear it out.
fn is_enough_for(name_count: Int, kept: Bin, histogram: Histogram) -> Bool {
  histogram.is_enough(kept)
    or (name_count > 1 and kept.coverage >= histogram.min_coverage and kept.held_out() >= 2)
}

// Returns the categories whose share of backers reaches the bar, by how many they have to spare.
// Those that couldn't earn a place, whatever their held-out labels are, are left out. Those whose
// cases are all held out come last, in case the minimum can't be reached without them.
fn rank(levels: [Int], bins: [Bin], form: Form, bar: F64) -> List<Int> {
  var ranked = List<(F64, Int)>()
  for level in levels {
    backers = form.backers(bins[level].growing)
    spare = F64(backers) - bar * F64(bins[level].growing.total())
    if spare >= 0.0 and backers + bins[level].held_out() >= min_backers {
      ranked.push((spare, level))
    }
  }

  ranked.sort_by(((spare, _)) => -spare)
  ranked.map(((_, level)) => level)
}
