import ./fixtures { triangle_of }

test "a row slides right by its position when the columns are calendar months" {
  counts = triangle_of([[100, 80, 60], [50, 40], [30]])
  by_age = Layout.age.cells(counts, 1, [50.0, 40.0, 30.0], 1)
  by_month = Layout.calendar.cells(counts, 1, [50.0, 40.0, 30.0], 1)
  expect by_age.filter_map(cell => cell?.figure) == [:typed(50), :typed(40), :projected(30.0)]
  expect by_month[0] is none and by_month[1..] == by_age
}

test "a row is projected up to the last column, whichever the layout" {
  counts = triangle_of([[100, 80, 60], [50, fixtures.gap], [30]])
  levels: List<Level> = [50.0, 40.0, 30.0, 20.0, 10.0, 5.0]
  shown = each(Layout.age, Layout.calendar).cells(counts, 1, levels, 4)
  figures = shown.filter_map(cell => cell?.figure)
  expect figures.size == if shown[0] is none { 6 } else { 5 }
  expect figures[1..] == levels[1..figures.size].map(level => Figure.projected(level))
}
