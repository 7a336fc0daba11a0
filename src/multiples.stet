// Finds the whole multiples of a step. It works in decimal, on numbers as they're printed, so three
// steps of 0.1 make 0.3, and 0.35 is just halfway from there to 0.4.
import big { Integer }
import ./conditions { Threshold }

pub type Step = F64 where it.is_finite() and it > 0.0

pub spec fn is_multiple(number: Threshold, step: Step) -> Bool {
  any count: Integer { identical(multiple(count, step), some(number)) }
}

// Returns the multiples on each side of the number, with the nearer first, or the larger on a tie.
// One that's too large for a float is left out.
pub fn multiples_around(number: Threshold, step: Step) -> List<Threshold> {
  claim every found in result { is_multiple(found, step) }

  exponent = min(decimal(number).1, decimal(step).1)
  unit = scaled(step, exponent)
  division = scaled(number, exponent).div_rem_floor(unit) else panic("a step is above zero")
  (below, above) = (division.quotient, division.quotient.add_int(1))
  is_below_nearer = division.remainder.mul_int(2).compare(unit) < 0
  counts = if is_below_nearer { [below, above] } else { [above, below] }
  counts.filter_map(count => multiple(count, step))
}

pub fn is_on_step(number: Threshold, step: Step) -> Bool {
  claim if result { is_multiple(number, step) }

  multiples_around(number, step).any(found => found.bits() == number.bits())
}

// Returns the nearest multiple on the other side of the number from the chosen one. A number that's
// a multiple itself has no other side.
pub fn multiple_opposite(chosen: Threshold, number: Threshold, step: Step) -> Threshold? {
  claim if result is some(found) { is_multiple(found, step) }

  multiples_around(number, step)
    .first_where(other => other < number < chosen or chosen < number < other)
}

// Returns the float that's closest to this many steps, if it's finite.
fn multiple(count: Integer, step: Step) -> Threshold? {
  (digits, exponent) = decimal(step)
  Threshold.of(try "{count.mul_int(digits)}e{exponent}".to_float())
}

// Returns how many times ten to this power goes into the number.
fn scaled(number: Threshold, exponent: Int) -> Integer {
  (digits, own_exponent) = decimal(number)
  Integer.from_int(10).pow(own_exponent - exponent).mul_int(digits)
}

fn decimal(number: Threshold) -> (Int, Int) {
  number.decimal_digits() else panic("a finite number has digits")
}
