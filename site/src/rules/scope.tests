// Three months of a triangle, with an x in each cell that is covered.
fn picture(scopes: [Scope]) -> List<Text> {
  List.filled_by(3, row => {
    marks = List.filled_by(3 - row, age => is_covered(scopes, Place { row, age }))
    marks.map(is_marked => Text(if is_marked { "x" } else { "." })).join("")
  })
}

test "an intake is a row, a month is a diagonal, and a cell is only itself" {
  expect picture([]) == ["...", "..", "."]
  expect picture([:intake(1)]) == ["...", "xx", "."]
  expect picture([:month(1)]) == [".x.", "x.", "."]
  expect picture([:cell(Place { row: 0, age: 1 })]) == [".x.", "..", "."]
  expect picture([:intake(1), :month(2)]) == ["..x", "xx", "x"]
}
