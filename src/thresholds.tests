test "a threshold is the roundest number in the gap" {
  expect separating_test(4987.2, 5012.9) == :compare(:at_most, 5000.0)
  expect separating_test(-4987.2, -5012.9) == :compare(:above, -5000.0)
  expect separating_test(0.31, 0.28) == :compare(:above, 0.3)
  expect separating_test(-3.0, 900.0) == :compare(:at_most, 0.0)
}

test "an end of the gap will do, with the comparison that fits" {
  expect separating_test(99.0, 100.0) == :compare(:below, 100.0)
  expect separating_test(100.0, 99.0) == :compare(:at_least, 100.0)
  expect separating_test(100.0, 101.0) == :compare(:at_most, 100.0)
  expect separating_test(101.0, 100.0) == :compare(:above, 100.0)
}

test "even neighboring floats are told apart" {
  a = each(5e-324, 1e-323, 0.1, -1e22, F64.max_value(), -F64.max_value())
  b = a.nextafter(0.0)
  (inside, outside) = each((a, b), (b, a))
  found = separating_test(inside, outside)
  expect found.accepts(:number(inside)) and not found.accepts(:number(outside))
  expect side_of(found) == if inside < outside { Side.lower } else { Side.upper }
}

type Digits = Int where 1 <= it <= 999_999
type Exponent = Int where -300 <= it <= 300

test "no number in the gap is rounder" (low: Digits, width: Digits, exponent: Exponent) {
  // The roundest are the multiples of the largest power of ten that has any in the gap.
  var unit = 10_000_000
  while low.round_up(unit) > low + width { unit /= 10 }
  roundest = List.filled_by(10, n => low.round_up(unit) + n * unit).filter(n => n <= low + width)

  sign = each(1, -1)
  inside = Threshold(F64.from_decimal(sign * low, exponent))
  outside = Threshold(F64.from_decimal(sign * (low + width), exponent))
  expect separating_test(inside, outside) is :compare(_, threshold)
    and roundest.any(digits => F64.from_decimal(sign * digits, exponent) == threshold)
}
