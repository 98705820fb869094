import ./fixtures { gap, triangle_of }

const rows: List<List<Int>> = [[100, 80, 60], [300, 120], [40]]

fn paste(lines: [List<Text>], columns: Layout) -> Triangle {
  pasted(triangle_of(rows), lines, Place { row: 0, age: 1 }, columns)
}

test "a block goes straight down the columns that are shown" {
  expect paste([["1", "2"], ["3"]], :age) == triangle_of([[100, 1, 2], [300, 3], [40]])
  expect paste([["1", "2"], ["3", "4"], ["", "5"]], :calendar)
    == triangle_of([[100, 1, 2], [3, 4], [5]])
}

test "a blank or a projection clears its cell, and may lie outside the triangle" {
  expect paste([["", "~55", "~41"], ["0"], ["-"], [""]], :age)
    == triangle_of([[100, gap, gap], [300, 0], [40]])
}

test "a count in the future, below the last row or before its sign-up month is refused" {
  expect paste([["1", "2", "0"]], :age) fails Unreadable { .. }
  expect paste([[""], [""], [""], ["1"]], :age) fails Unreadable { .. }
  expect paste([["1"], ["2"], ["3"]], :calendar) fails Unreadable { .. }
}

test "no count is taken for a month, however it is written" (count: triangle.Count) {
  written = count.with_commas()
  expect is_block([["{count}", written, written.replace(",", "."), "{written}.00"]])
}

test "1,005.00 is a count, and not the first of May 2000" {
  expect is_block([[each("1,005.00", "13.005,00", "1 012.00")]])
  expect not is_block([[each("1.5.00", "1/5/2000")]])
}
