import ./fixtures { triangle_of }

test "a row slides right by its position when the columns are calendar months" {
  counts = triangle_of([[100, 80, 60], [50, 40], [30]])
  by_age = Layout.age.cells(counts, 1, [50.0, 40.0, 30.0], 1)
  by_month = Layout.calendar.cells(counts, 1, [50.0, 40.0, 30.0], 1)
  expect by_age.filter_map(cell => cell?.figure) == [:typed(50), :typed(40), :projected(30.0)]
  expect by_month[0] is none and by_month[1..] == by_age
}
