test "a step is a finite number above zero" {
  expect Step.of(each(0.0, -0.0, -50.0, F64.infinity(), F64.nan())) is none
  expect Step.of(each(5e-324, 0.05, 500.0, F64.max_value())) is not none
}

test "the nearer multiple comes first" {
  expect multiples_around(730.0, 100.0) == [700.0, 800.0]
  expect multiples_around(730.0, 250.0) == [750.0, 500.0]
  expect multiples_around(-230.0, 100.0) == [-200.0, -300.0]
  expect multiples_around(700.0, 100.0) == [700.0, 800.0]
}

test "a tie goes to the larger, as the numbers are printed" {
  expect multiples_around(750.0, 100.0) == [800.0, 700.0]
  expect multiples_around(-250.0, 100.0) == [-200.0, -300.0]
  expect multiples_around(0.35, 0.1) == [0.4, 0.3]  // As floats, 0.35 / 0.1 is under 3.5.
}

test "zero is a multiple, and has no sign" {
  expect "{multiples_around(each(-30.0, -0.0, 30.0), 100.0)[0]}" == "0"
}

test "a multiple that's too large for a float is left out" {
  expect multiples_around(1.7e308, 1e308) == [1e308]
  expect multiples_around(-1.7e308, 1e308) == [-1e308]
}

test "a multiple with too many digits becomes the closest float" {
  expect multiples_around(F64.max_value(), 5e-324)[0] == F64.max_value()
  expect multiples_around(730.0, 1.0 / 3.0)[0] == 729.999999999999927
}

type Digits = Int where -999_999 <= it <= 999_999
type Unit = Int where 1 <= it <= 9999
type Exponent = Int where -300 <= it <= 300

test "it agrees with whole numbers, wherever the point is" (n: Digits, unit: Unit, at: Exponent) {
  below = n - n.floor_mod(unit)
  around = [below + unit, below].sorted_by(whole => (whole - n).abs())
  expect multiples_around(Threshold(F64.from_decimal(n, at)), Step(F64.from_decimal(unit, at)))
    == around.map(whole => Threshold(F64.from_decimal(whole, at)))
}

test "any number has a nearest multiple" (number: Threshold, step: Step) {
  around = multiples_around(number, step)
  expect around.size == 1 or min(around[0], around[1]) <= number <= max(around[0], around[1])
}

test "a number is on a step just when it's a decimal multiple" (cents: i32, step: u8) {
  (number, unit) = (Threshold(F64.from_decimal(cents, -2)), Int(step) + 1)
  expect is_on_step(number, Step(F64.from_decimal(unit, -2))) == (Int(cents) % unit == 0)
}

test "every multiple is on its step" (number: Threshold, step: Step) {
  expect multiples_around(number, step).all(found => is_on_step(found, step))
}
