import ./fixtures { gap, triangle_of }

test "adding a month adds a blank diagonal and a row" {
  var grown = triangle_of([[100, 80], [50]])
  grown.add_month()
  expect grown == triangle_of([[100, 80, gap], [50, gap], [gap]])
}

test "the months after the last row get empty rows" {
  var filled = triangle_of([[100, 80, 60, 50], [gap, gap, gap]])
  for _ in 0..2 {
    filled.add_missing_rows()
    expect filled == triangle_of([[100, 80, 60, 50], [gap, gap, gap], [gap, gap], [gap]])
  }
}

test "a saved triangle reads back, unless its shape is wrong" {
  saved = triangle_of([[100, gap], [50]])
  text = json.encode(saved)
  expect json.try_decode<Triangle>(text) == saved
  expect json.try_decode<Triangle>(text.replace("[50]", "[50,40]")) is none
}
