fn halving(ages: Size) -> List<Rate> { List.filled(ages, Rate { kept: 0.5, intakes: 1 }) }

test "a row is projected from its latest count" {
  expect levels([100, 90], halving(4)) == [100.0, 90.0, 45.0, 22.5]
}

test "a projection doesn't start from a flagged count" {
  expect levels([100, 900], halving(3)) == [100.0, 50.0, 25.0]
}

test "a gap is never filled with less than a later count" {
  expect levels([100, none, none, 40], halving(4)) == [100.0, 50.0, 40.0, 40.0]
}

test "a flagged count is filled as a gap is, and blanks before the first count take that count" {
  expect levels([100, 900, 70], halving(3)) == [100.0, 70.0, 70.0]
  expect levels([100, 900, 30], halving(3)) == [100.0, 50.0, 30.0]
  expect levels([none, none, 80], halving(4)) == [80.0, 80.0, 80.0, 40.0]
}

test "a row shows what was typed, and is unknown before its first count" {
  counts: List<Count?> = [none, 80, 90]
  expect figures(counts, levels(counts, halving(4)), 4)
    == [:unknown, :typed(80), :flagged(90, :too_high), :projected(20.0)]
}

test "nothing is projected without rates, or without a count" {
  expect figures([10], [], 2) == [:typed(10), :unknown]
  expect figures([none], levels([none], halving(2)), 2) == [:unknown, :unknown]
}
