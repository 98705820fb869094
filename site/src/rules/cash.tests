test "a total that shows as zero needs no cash" {
  expect shortfall([]) is none and shortfall([0.0, 5.0]) is none and shortfall([-0.49, 3.0]) is none
  expect shortfall([-0.5]) == Shortfall { amount: 1.0, deepest: 0, recovered: none }
}

test "of two totals that show the same, the earlier is the deepest" {
  expect shortfall([-7.6, -8.4, -0.4]) == Shortfall { amount: 8.0, deepest: 0, recovered: 2 }
}

test "cash isn't recovered until the total stays at or above zero" {
  expect shortfall([-9.0, 4.0, -2.0, 0.0, 1.0])
    == Shortfall { amount: 9.0, deepest: 0, recovered: 3 }
  expect shortfall([6.0, -2.0, 4.0, -3.0]) == Shortfall { amount: 3.0, deepest: 3, recovered: none }
}
