fn tally(positives: Int, negatives: Int) -> Tally { Tally { positives, negatives } }

test "gain is a bit for each kept positive, each time their share doubles" {
  expect gain(tally(4, 4), tally(8, 24)) == 4.0
  expect gain(tally(3, 0), tally(8, 24)) == 6.0
}

test "a test that keeps nothing, or a worse share, gains nothing" {
  expect gain(each(tally(0, 0), tally(1, 3), tally(1, 9)), tally(8, 24)) == 0.0
}

test "evidence is the entropy that a split removes" {
  expect evidence(tally(5, 0), tally(0, 5)) == 10.0
  expect evidence(tally(3, 1), tally(1, 3)).to_fixed(3) == "1.510"
}

test "there's no evidence for a test that excludes nothing, or the better cases" {
  expect evidence(tally(1, 3), each(tally(0, 0), tally(2, 6), tally(3, 1))) == 0.0
}

test "choosing one of eight takes three bits, and choosing more also takes saying how many" {
  expect bits_to_choose(1, 8) == 3.0
  expect (bits_to_choose(4, 8) - (4.0 + F64(70).log2())).abs() < 1e-9
}
