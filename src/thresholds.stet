// Chooses thresholds that are easy to read, such as 5000 for the gap from 4987.2 to 5012.9.
import ./conditions { Test, Threshold }

// The numbers that a comparison lets through.
pub type Side = lower | upper

pub fn side_of(test: Test) -> Side? {
  :compare(comparison, _) = test else return none
  match comparison {
    :below | :at_most => :lower
    :above | :at_least => :upper
    :equal | :unequal => none
  }
}

// Returns a comparison that `inside` passes and `outside` doesn't.
pub fn separating_test(inside: Threshold, outside: Threshold) -> Test {
  require inside != outside
  claim result.accepts(:number(inside)) and not result.accepts(:number(outside))

  if inside < outside {
    threshold = roundest_between(inside, outside)
    :compare(if threshold == outside { :below } else { :at_most }, threshold)
  } else {
    threshold = roundest_between(outside, inside)
    :compare(if threshold == inside { :at_least } else { :above }, threshold)
  }
}

// Rounds the midpoint to as few digits as will keep it in the range.
fn roundest_between(low: Threshold, high: Threshold) -> Threshold {
  require low < high
  claim low <= result <= high

  if low <= 0.0 <= high { return 0.0 }

  // The ends are halved first, since their sum could overflow.
  (digits, exponent) = (low / 2.0 + high / 2.0).decimal_digits() else panic("a midpoint is finite")
  for dropped in reverse 0..18 {
    unit = Int(10).pow(dropped)
    rounded = F64.from_decimal((digits + unit / 2).floor_div(unit), exponent + dropped)
    if low <= rounded <= high { return Threshold(rounded) }
  }

  high  // Halving the very smallest floats is inexact, so it can miss the range.
}
