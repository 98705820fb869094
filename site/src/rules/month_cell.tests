import ./fixtures { beside_its_month, d_ending_in, d_rows, refusal, table_d, triangle_of }
import ./importing

test "a month may be written in many ways" {
  written = each(
    "2026-03",
    "2026/3",
    "2026-03-01T00:00:00Z",
    "03/2026",
    "Mar 2026",
    "MARCH 2026",
    "Mar-26",
    "Mar ’26",
    "1 March 2026",
    "Mar 1, 2026",
    "3/1/2026",
    "01/03/26",
    "31.03.2026",
  )
  expect read(written) == YearMonth { year: 2026, month: 3 }
  expect read("June 2026") == YearMonth { year: 2026, month: 6 }
}

test "what might not be a month is refused" {
  expect read(
    each("", "March", "2026", "2026-13", "3/4/2026", "1,204", "12.50", "Month 12", "9999-12")
  ) is none
}

test "no text makes the reader of months panic" (text: Text) { _ = read(text) }

test "a count that shares a cell with its month is refused, and the cell is quoted" {
  last = each(
    "2026-03, 600",
    "2026-03, 12",
    "2026-03 12",
    "2026-03-01, 600",
    "3/1/2026, 600",
    "Mar 2026, 60",
  )
  expect refusal(d_ending_in(last)) == beside_its_month(last)
}

test "a date that could hide a count is refused, and quoted" {
  march = each("Mar 31, 26", "1.3.2026 12.00")
  expect refusal(d_ending_in("{march}\t600")) == beside_its_month(march)
}

test "one missed comma doesn't shift a row" {
  expect refusal(table_d.replace(",1000,800,720", " 1000, 800, 720"))
    == beside_its_month("2026-01 1000")
}

test "a month may have its day and its time" {
  march = each(
    "2026-03-01 00:00:00",
    "2026-03-01T00:00:00Z",
    "2026-03-01 00:00:00.000 +0100",
    "3/1/2026 0:00",
    "March 1, 2026",
    "March 1, 2026, 12:00 AM",
  )
  expect importing.read(d_ending_in("{march}\t600")).counts == triangle_of(d_rows)
}

const marches: List<Text> = [
  "2026-03", "2026/3", "2026 March", "2026-Mar-01", "2026-03-31", "2026.03.01", "03/2026",
  "Mar 2026", "March, 2026", "Mar-26", "Mar 26", "Mar ’26", "1 March 2026", "1st March 2026",
  "31-Mar-26", "1 Mar 26", "Mar 1, 2026", "March 31st, 2026", "Mar-01-26", "3/1/2026", "01/03/26",
  "31.03.2026", "1. 3. 2026", "Cohort Mar 2026", "2026-03 (spring)",
]

const times: List<Text> = [
  " 0:00", " 00:00:00", "T00:00:00Z", "T000000Z", " 23:59:59.999999", " 00:00:00,000",
  " 00:00:00.000 +0100", "T00:00:00-05:00", " 00:00:00+00", " 00:00 UTC+1", ", 12:00 AM",
  " 12:00:00\u{202f}a.m.", " at 9 PM", " 0.00", " 09.30.00", " 00h00",
]

// Each way to write March 2026, with and without a time of day. Not every date can take a T.
fn month_cells() -> List<Text> {
  days: List<Text> = ["2026-03-01", "3/1/2026", "1 March 2026", "March 31, 2026", "31.03.26"]
  with_times = days.flat_map(day => times.map(time_of_day => day + time_of_day))
  marches + with_times.filter(cell => read(cell) is not none)
}

test "however a month is written, its row is read whole" {
  march = each(month_cells())
  expect importing.read(d_ending_in("{march}\t600")).counts == triangle_of(d_rows)
}

table Slip | text: Str {
  comma    | ","
  listed   | ", "
  space    | " "
  no_break | "\u{a0}"
  other    | ";"
  dash     | " - "
  far      | "                                        "
}

// Tables with the cell as a month's: last, first, with no header, in a later column, and where its
// row could pass for a header of ages.
fn tables_with(cell: Str) -> List<Text> {
  [
    d_ending_in(cell),
    "Month\t0\t1\n{cell}\t400\n2026-04\t300",
    "{cell}\t400\t300\n2026-04\t300\t200",
    "Notes,Month,0,1\n,2026-02,500,400\n,\"{cell}\",400",
    "{cell}\t1\t1\n2026-04\t300\t200",
    "{cell}\t9\tpromo\n2026-04\t300",
  ]
}

test "no count is lost in its month's cell, whatever sets it off and wherever the row stands" {
  set_time_limit(120s)
  march = each(month_cells())
  for slip in Slip.all {
    for count in [
      "0", "1", "12", "31", "60", "600", "1200", "2026", "1,200", "1.200", "12.00", "9, 8",
    ] {
      cell = march + slip.text + count

      // This is just a date, the twenty-sixth of March.
      if march == "Mar 26" and count == "2026" and slip != :other { continue }
      for text in tables_with(cell) { expect refusal(text) == beside_its_month(cell) }
    }
  }
}

test "a number that can't be the day is refused wherever it stands in the cell" {
  cell = each(
    "2026-03-600",
    "2026-03-45",
    "600 Mar 2026",
    "Mar 600 2026",
    "(12) Mar 2026",
    "2026-03 (n=600)",
    "2026 03 01",
    "3/26, 12",
    "2026-03-01 12:600",
    "2026-03-01 00:00 +600",
    "2026-03 12 Americas",
  )
  expect refusal(d_ending_in("{cell}\t400")) == beside_its_month(cell)
}

test "a calendar month's heading can't hide a number either" {
  heading = each("2026-02 400", "2026-02 2026-03", "Feb 2026, 60")
  expect refusal("Month\t2026-01\t{heading}\n2026-01\t500\t410") == beside_its_month(heading)
}

test "a title in a header's corner, or a column that is left out, may have any numbers" {
  text = each(
    "Jan 2026 to Feb 2026,Sign-ups,1\n2026-01,500,410",
    "Jan 2026 to Feb 2026,M0,M1\n2026-01,500,410",
    "Cohorts of 2026 (12),0,1\n2026-01,500,410",
    "Month,0,1,Notes\n2026-01,500,410,2026-02 7 refunds",
  )
  expect importing.read(text).counts == triangle_of([[500, 410]])
}
