import ./fixtures { gap, small_rows, triangle_of }

fn paste(lines: [List<Text>], layout: Layout) -> Triangle {
  Block(lines, Place { row: 0, age: 1 }, layout).pasted_over(triangle_of(small_rows)).counts
}

test "a block goes straight down the columns that are shown" {
  expect paste([["1", "2"], ["3"]], :age) == triangle_of([[100, 1, 2], [300, 3], [40]])
  expect paste([["1", "2"], ["3", "4"], ["", "5"]], :calendar)
    == triangle_of([[100, 1, 2], [3, 4], [5]])
}

test "a blank or a projection clears its cell, and may lie outside the triangle" {
  expect paste([["", "~55", "~41"], ["0"], ["-"], [""]], :age)
    == triangle_of([[100, gap, gap], [300, 0], [40]])
}

test "a count in the future, below the last row or before its sign-up month is refused" {
  expect paste([["1", "2", "0"]], :age) fails Unreadable { .. }
  expect paste([[""], [""], [""], ["1"]], :age) fails Unreadable { .. }
  expect paste([["1"], ["2"], ["3"]], :calendar) fails Unreadable { .. }
}

test "cancellations follow on from the cell to their left, or from what was just pasted there" {
  expect paste([["-10", "−5"], ["-300"]], :age) == triangle_of([[100, 90, 85], [300, 0], [40]])
  expect paste([["-10", "70"], ["200", "-1"], ["−", "5"]], :calendar)
    == triangle_of([[100, 90, 70], [200, 199], [5]])

  // The 80 that is pasted over would have been too few, and then enough.
  expect paste([["95", "-90"]], :age) == triangle_of([[100, 95, 5], [300, 120], [40]])
  expect paste([["-95", "-6"]], :age) fails Unreadable { .. }
}

test "cancellations are refused after a pasted blank, as sign-ups and outside the triangle" {
  expect paste([[each("", "-", "~80"), "-5"]], :age) fails Unreadable { .. }
  expect paste([["-5"], ["-0"]], :calendar) fails Unreadable { .. }
  expect paste([["1", "1", "-0"]], :age) fails Unreadable { .. }
  expect paste([[""], [""], ["-0"]], :calendar) fails Unreadable { .. }
}

type Loss = Int where 0 <= it <= 1500

test "a block is pasted the same, whichever of its counts are given as cancellations" (
  months: [[(Loss, Bool); 3]; 3],
  layout: Layout,
) {
  start = triangle_of(List.filled_by(3, row => [5000, 4900, 4800, 4700, 4600, 4500][..6 - row]))
  var plain = List<List<Text>>(), mixed = List<List<Text>>()
  for row, losses in months {
    var paying = if layout == :age { 5000 } else { 4800 + 100 * row }
    plain.push([])
    mixed.push([])
    for (lost, is_canceled) in losses {
      paying -= lost
      plain[row].push("{paying}")
      mixed[row].push(if is_canceled { "-{lost.with_commas()}" } else { "{paying}" })
    }
  }

  corner = Place { row: 0, age: if layout == :age { 1 } else { 3 } }
  expect Block(mixed, corner, layout).pasted_over(start)
    == Block(plain, corner, layout).pasted_over(start)
}

table Written | text: Str {
  nobody      | "-0"
  few         | "-7"
  too_many    | "−9,000"
  paying      | "450"
  blank       | ""
  minus       | "-"
}

table Zero | text: Str {
  plain    | "0"
  padded   | " 00 "
  decimal  | "0.00"
}

type Index = Int where 0 <= it < 3

// This is none if the block is refused.
fn outcome(lines: [List<Text>], corner: Place, layout: Layout) -> Triangle? {
  start = triangle_of([[900, 800, 700, 600, 500], [900, 800, gap, 600], [900, 800, 700], [900, 0]])
  result = Block(lines, corner, layout).pasted_over(start) catch _ { return none }
  result.counts
}

test "a block with cancellations gives the same counts, whether nobody canceled is 0 or -0" (
  cells: [[(Written, Zero?); 2]; 2],
  age: Index,
  layout: Layout,
) {
  // This cell keeps its minus, so that the block has cancellations.
  kept = each((0, 0), (0, 1), (1, 0), (1, 1))
  var signed = cells.map(line => line.map(cell => Text(cell.0.text)))
  signed[kept.0][kept.1] = each("-7", "-0")
  var unsigned = copy signed
  for down, line in cells {
    for across, (_, written) in line {
      is_sign_ups = age + across == if layout == :calendar { down } else { 0 }
      if written is some(zero) and (down, across) != kept {
        signed[down][across] = if is_sign_ups { "0" } else { "-0" }
        unsigned[down][across] = zero.text
      }
    }
  }

  corner = Place { row: 0, age }
  expect outcome(unsigned, corner, layout) == outcome(signed, corner, layout)
}

test "no count is taken for a month, however it is written" (count: triangle.Count) {
  written = count.with_commas()
  expect is_block([["{count}", written, written.replace(",", "."), "{written}.00"]])
  expect is_block([["-{count}", "−{written}", "-{written.replace(",", ".")}", "-{written}.00"]])
}

test "1,005.00 is a count, and not the first of May 2000" {
  expect is_block([[each("1,005.00", "13.005,00", "1 012.00")]])
  expect is_block([[each("-1,005.00", "-13.005,00", "-1 012.00")]])
  expect not is_block([[each("1.5.00", "1/5/2000")]])
}
