// Counts some cases by their values in one field, and measures what a test of that field would
// keep.
import ../conditions { Test, Threshold }
import ../groups/choices { Form }
import ../information { Tally, evidence }
import ../thresholds { Side, separating_test }

// Held-out cases count toward a test's coverage, but their labels aren't looked at.
pub data Bin { coverage: Int = 0, growing: Tally = Tally {} }

pub fn Bin.plus(self, other: Bin) -> Bin {
  Bin { coverage: @coverage + other.coverage, growing: @growing.plus(other.growing) }
}

pub fn Bin.minus(self, part: Bin) -> Bin {
  Bin { coverage: @coverage - part.coverage, growing: @growing.minus(part.growing) }
}

pub fn Bin.held_out(self) -> Int { @coverage - @growing.total() }

// `bins` has one for each of the field's values, in rising order. `min_coverage` is the fewest
// cases that a test may keep.
pub data Histogram { bins: List<Bin>, missing: Bin, all: Bin, min_coverage: Int }

pub fn Histogram.present(self) -> Bin { @all.minus(@missing) }

// Returns what a test keeps, given the cases of the categories that it names.
pub fn Histogram.kept_by(self, form: Form, named: Bin) -> Bin {
  if form is :including { named } else { @present().minus(named) }
}

// A test has to keep the minimum, and at least two thirds of the usual share of those have to be
// held out. Otherwise, of many small groups, the winner would be the one with nothing left to bear
// it out.
pub fn Histogram.is_enough(self, kept: Bin) -> Bool {
  kept.coverage >= @min_coverage
    and i128(kept.held_out()) * @all.coverage * 3 >= i128(@all.held_out()) * kept.coverage * 2
}

pub fn Histogram.explained_by(self, kept: Bin) -> F64 {
  evidence(kept.growing, @all.growing.minus(kept.growing))
}

// A place for a threshold, between the bins at `inside` and `outside`. `kept` also counts the
// held-out cases in any bins between those, which the threshold may not keep.
pub data Gap { inside: Int, outside: Int, kept: Bin }

pub fn Gap.to_test(self, numbers: [Threshold]) -> Test {
  claim result is :compare(_, _) and not numbers.is_empty()

  separating_test(numbers[@inside], numbers[@outside])
}

// Takes in the numbers one by one from that side, and gives each gap that keeps enough cases.
pub fn Histogram.gaps_from(self, side: Side) -> Gaps { Gaps { histogram: self, side } }

pub type Gaps {
  histogram: read Histogram,
  side: Side,
  taken: Int = 0,
  kept: Bin = Bin {},
  inside: Int? = none,
}

pub Gaps is Iterator {
  fn next(edit self) -> Gap? {
    bins = @histogram.bins
    while @taken < bins.size {
      level = if @side is :lower { @taken } else { bins.size - 1 - @taken }
      @taken += 1
      if bins[level].coverage == 0 { continue }

      kept = @kept
      @kept = kept.plus(bins[level])
      if @inside is some(inside) and @histogram.is_enough(kept) {
        // A number that no growing case has is left in the gap, which allows a rounder threshold.
        if bins[level].growing.total() == 0 { continue }
        @inside = level
        return Gap { inside, outside: level, kept }
      }

      @inside = level
    }

    none
  }
}
