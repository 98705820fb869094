import ./fixtures { gap, small_rows, triangle_of }

fn kept(counts: [List<Int>], excluded: [Scope], ages: Size) -> List<F64> {
  (rates(triangle_of(counts), excluded, ages) else []).map(rate => F64(rate.kept))
}

test "intakes are pooled by their size, and the last rate carries on" {
  expect kept(small_rows, [], 4) == [1.0, 0.5, 0.75, 0.75]
  found = rates(triangle_of(small_rows), [], 4) else []
  expect found.map(rate => rate.intakes) == [0, 2, 1, 0]
  expect curve(found) == [1.0, 0.5, 0.375, 0.28125]
}

test "an exclusion leaves out the losses in its cells, and no others" {
  expect kept(small_rows, [:intake(1)], 3) == [1.0, 0.8, 0.75]
  expect kept(small_rows, [:cell(Place { row: 0, age: 1 })], 3) == [1.0, 0.4, 0.75]
  expect kept(small_rows, [:month(2)], 3) == [1.0, 0.8, 0.8]
}

test "nothing is learned from a blank, a flagged count or an empty group" {
  expect kept([[100, gap, 10], [50, 60], [40]], [], 3) == []
  expect kept([[100, 200, 10, 5], [0, 0, 0]], [], 4) == [1.0, 0.5, 0.5, 0.5]
  expect kept(small_rows, [:intake(0), :intake(1)], 3) == []
}

test "ages past the triangle pool the last three that were measured" {
  expect kept([[1000, 500, 100, 60, 40, 20]], [], 7)[6] == 120.0 / 200.0
}

test "an age with no evidence borrows from before it, then from after it, then from month 1" {
  falling: List<List<Int>> = [[1000, 500, 400, 300, 200, 100, 10, 0]]
  expect kept(falling, [:month(4)], 8)[4] == 700.0 / 900.0
  expect kept(falling, [:month(5), :month(7)], 8)[7] == 510.0 / 800.0
  expect kept(falling, [:month(1)], 8)[1] == 900.0 / 1200.0
  expect kept(falling, [:month(2), :month(4)], 8)[2] == 410.0 / 700.0
  expect kept([[1000, 500, gap]], [], 4) == [1.0, 0.5, 0.5, 0.5]
}

test "cells that pass from the future into the past don't change the estimates" {
  var later = triangle_of(small_rows)
  later.add_month()
  later.add_month()
  expect rates(later, [], 9) == rates(triangle_of(small_rows), [], 9)
}
