// Finds the categories of a column that stand out from the rest by more than chance would explain.
part of columns

// Returns the clearest test of the column's categories, of those that keep enough cases.
pub fn Column.clearest_group(self, cases: [Case], min_coverage: Int, max_names: Size) -> Test? {
  claim if result is some(clearest) { names_categories(clearest) }

  histogram = @histogram(cases)
  contest = Contest { measure: :evidence, all: histogram.all, min_coverage }
  picks = Form.all.filter_map(form => contest.clearest_pick(histogram, form, max_names))
  picks.max_by(pick => pick.net_bits).map(pick => pick.to_test(@categories))
}

// `levels` has the positions of the categories to name. `net_bits` is how much more they explain
// than it takes to name them.
data Pick { form: Form, levels: List<Int>, kept: Bin, net_bits: F64 }

fn Pick.to_test(self, categories: [Text]) -> Test {
  Choice { form: @form, names: @levels.map(level => categories[level]) }.to_test()
}

// Names the categories one by one, strongest first, and returns the best place to stop. Each name
// has to pay for itself, so one that's only lucky doesn't get in along with the true ones.
fn Contest.clearest_pick(self, histogram: Histogram, form: Form, max_names: Size) -> Pick? {
  // This leaves out ids, which could never earn a place.
  var levels = List<Int>()
  for level, bin in histogram.bins {
    if bin.coverage >= min_backers { levels.push(level) }
  }

  present = histogram.all.minus(histogram.missing)
  if present.growing.total() == 0 { return none }
  usual_share = F64(form.backers(present.growing)) / F64(present.growing.total())

  // The low bar puts large categories first, and the high one puts pure ones first.
  var best: Pick? = none
  for bar in [usual_share, (usual_share + 1.0) / 2.0] {
    ranked = rank(levels, histogram.bins, form, bar)
    var named = Bin {}
    for at, level in ranked.first_items(max_names) {
      named = named.plus(histogram.bins[level])
      kept = if form is :including { named } else { present.minus(named) }
      if not @is_enough_for(at + 1, kept) { continue }
      explained = evidence(kept.growing, @all.growing.minus(kept.growing))
      net_bits = explained - bits_to_choose(at + 1, levels.size)
      if net_bits > (best?.net_bits else 0.0) {
        best = Pick { form, levels: ranked[..at + 1], kept, net_bits }
      }
    }
  }

  best
}

// The strongest of many small categories are those with the fewest cases held out, so a group of
// them seldom has the usual share. A couple of held-out cases can still bear it out.
fn Contest.is_enough_for(self, name_count: Int, kept: Bin) -> Bool {
  @is_enough(kept) or (name_count > 1 and kept.coverage >= @min_coverage and kept.held_out() >= 2)
}

// Returns the categories whose share of backers reaches the bar, by how many they have to spare.
// Those that couldn't earn a place, whatever their held-out labels are, are left out. Those whose
// cases are all held out come last, in case the minimum can't be reached without them.
fn rank(levels: [Int], bins: [Bin], form: Form, bar: F64) -> List<Int> {
  var ranked = List<(F64, Int)>()
  for level in levels {
    backers = form.backers(bins[level].growing)
    spare = F64(backers) - bar * F64(bins[level].growing.total())
    if spare >= 0.0 and backers + bins[level].held_out() >= min_backers {
      ranked.push((spare, level))
    }
  }

  ranked.sort_by(((spare, _)) => -spare)
  ranked.map(((_, level)) => level)
}
