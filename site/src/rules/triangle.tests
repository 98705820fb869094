import ./fixtures { gap, triangle_of }

fn flagged(counts: List<Int>) -> List<Size> { triangle_of([counts]).intakes[0].flagged_ages() }

test "a count is flagged if it is above any earlier one" {
  expect flagged([100, 80, 80, 0, 0]) == []
  expect flagged([100, 101]) == [1]
  expect flagged([100, 80, 95, 90, 70]) == [2, 3]
  expect flagged([gap, 80, gap, 81]) == [3]
}

test "adding a month adds a blank diagonal and a row" {
  var grown = triangle_of([[100, 80], [50]])
  grown.add_month()
  expect grown == triangle_of([[100, 80, gap], [50, gap], [gap]])
}

test "a saved triangle reads back, unless its shape is wrong" {
  saved = triangle_of([[100, gap], [50]])
  text = json.encode(saved)
  expect json.try_decode<Triangle>(text) == saved
  expect json.try_decode<Triangle>(text.replace("[50]", "[50,40]")) is none
}
