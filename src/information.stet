// Measures, in bits, how much a test says about whether an example has a label.
import ./cases { Case }

pub data Tally { positives: Int = 0, negatives: Int = 0 }

pub fn Tally.total(self) -> Int { @positives + @negatives }

pub fn Tally.add(edit self, case: Case) {
  @positives += Int(case.is_positive)
  @negatives += Int(not case.is_positive)
}

pub fn Tally.plus(self, other: Tally) -> Tally {
  Tally { positives: @positives + other.positives, negatives: @negatives + other.negatives }
}

pub fn Tally.minus(self, part: Tally) -> Tally {
  Tally { positives: @positives - part.positives, negatives: @negatives - part.negatives }
}

// Whether a larger share of this one is positive. That's false if either is empty.
fn Tally.is_purer_than(self, other: Tally) -> Bool {
  i128(@positives) * other.total() > i128(other.positives) * @total()
}

// FOIL's information gain: the bits that are saved on the positives that a test keeps.
pub fn gain(kept: Tally, all: Tally) -> F64 {
  if not kept.is_purer_than(all) { return 0.0 }
  F64(kept.positives)
    * (surprise(all.positives, all.total()) - surprise(kept.positives, kept.total()))
}

// The bits that are saved on all the cases by knowing which were kept, if the kept ones are the
// more often positive. It's the log of a likelihood ratio, so it also says how unlikely that is by
// chance.
pub fn evidence(kept: Tally, excluded: Tally) -> F64 {
  if not kept.is_purer_than(excluded) { return 0.0 }
  kept.plus(excluded).bits() - (kept.bits() + excluded.bits())
}

// The bits that it takes to say which of the cases are positive.
fn Tally.bits(self) -> F64 {
  if @positives == 0 or @negatives == 0 { return 0.0 }
  F64(@positives) * surprise(@positives, @total())
    + F64(@negatives) * surprise(@negatives, @total())
}

// The bits that it takes to say how many of some values are chosen, and which.
pub fn bits_to_choose(chosen: Int, total: Int) -> F64 {
  var bits = 2.0 * F64(chosen).log2()
  for done in 0..chosen { bits += surprise(done + 1, total - done) }
  bits
}

fn surprise(count: Int, total: Int) -> F64 { (F64(total) / F64(count)).log2() }
