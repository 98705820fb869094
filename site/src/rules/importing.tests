import time
import ./fixtures { beside_its_month, d_ending_in, gap, refusal, triangle_of }
import ./table_building { Column, Counted, OtherLabel, Position, Stray, as_cells, put, table_of }
import ./triangle { Count, Money, Place }

test "the same counts are read from each usual shape of table" {
  text = each(
    "2026-01,1200,800,600\n2026-02,500,400\n2026-03,300",
    "2026-03;300\r\n\r\n2026-02;500;400\r\n2026-01;1.200;800;600\r\n",
    "Cohort\tSize\tM1\tM2\nJan 2026\t1,200\t800\t600\nFeb 2026\t500\t400\t-\nMar 2026\t300\t\t",
    ",Users,0,1,2,Total\n2026-01,1200,1200,800,600,2600\n2026-02,500,500,400,,900\n2026-03,300,300\nTotal,2000",
    ",Jan-26,Feb-26,Mar-26\nJan-26,1200,800,600\nFeb-26,0,500,400\nMar-26,,,300",
    "2026-01,1200,800,600\n2026-02,,500,400\n2026-03,,,300",
    "2026-01,1200,800,600\n2026-02,500,400,0\n2026-03,300,0,0",
    "2026-01,1200,800,600,~450\n2026-02,500,400,~300\n2026-03,300,~212",
  )
  expect read(text).counts == triangle_of([[1200, 800, 600], [500, 400], [300]])
}

test "a missing month or cell stays blank, and a growing count is kept as it is" {
  expect read("2026-01,10,,12\n2026-03,5").counts == triangle_of([[10, gap, 12], [gap], [5]])
  expect read("Month,1,2\n2026-01,9,8").counts == triangle_of([[gap, 9, 8]])
}

test "only zeros past the latest month are dropped, and they can be kept" {
  text = "2026-01,10,0,0\n2026-02,5,0"
  expect read(text).counts == triangle_of([[10, 0], [5]]) and read(text).trailing_zeros == 2
  expect read(text, keeps_trailing_zeros: true).counts == triangle_of([[10, 0, 0], [5, 0]])
}

test "zeros that pad the future are blank, though the months to come have rows too" {
  text = "2026-01,500,410,0\n2026-02,620,0,0\n" + each("2026-03,0,0,0", "2026-03")
  expect read(text).counts == triangle_of([[500, 410], [620]])
}

test "a guess at a month to come doesn't make a sheet a download" {
  expect read("Month,Sign-ups,1\n2026-01,500,410\n2026-02,620,0\n2026-03,~600").counts
    == triangle_of([[500, 410], [620]])
}

test "a ~ in the last note doesn't make the padding real" {
  expect read("Month,0,1,Notes\n2026-01,500,410\n2026-02,620,0,~5 refunds").counts
    == triangle_of([[500, 410], [620]])
}

test "an unclear table is refused, with the reason" {
  expect refusal(each("", "hello")).starts_with("No counts were found.")
  expect refusal("2026-01 10 8") == beside_its_month("2026-01 10 8")
  expect refusal("2026-01,9\nSpring,5").starts_with("“Spring” isn’t a sign-up month.")
  expect refusal("Jna 2026,9,8\nFeb 2026,5").starts_with("“Jna 2026” isn’t a sign-up month.")
  expect refusal("Report,,\nMonth,Jan 2026,Feb 2026\n2026-01,9,8").starts_with("“Month” isn’t a")
  expect refusal("2026-01,100%").starts_with("2026-01: “100%” is a percentage")
  expect refusal("2026-01,9\nJan 2026,5") == "There are two rows for 2026-01."
  expect refusal(",Size,0\n2026-01,9,8") == "2026-01: month 0 is given as both 9 and 8."
  expect refusal(",0\n2026-01,9,8") == "2026-01: “8” is in a column that has no heading."
  expect refusal(",2025-12\n2026-01,9") == "2026-01: 9 are counted before they signed up."
  expect refusal("2026-01,9\n2036-01,5") == placing.too_long().message
  expect refusal(",9223372036854775807\n2026-01,9") == "2026-01: {placing.too_long().message}"
  expect refusal("2026-01,9\n2035-12,5") == "accepted"
}

table Piece | text: Str {
  january   | "2026-01"
  march     | "Mar 2026"
  zero      | "0"
  seven     | "7"
  spend     | "Spend"
  sign_ups  | "Sign-ups"
  total     | "Total"
  comma     | ","
  tab       | "\t"
  quote     | "\""
  newline   | "\n"
}

test "no jumble of cells makes the reader panic" (pieces: List<Piece>) {
  _ = refusal(pieces.map(piece => Text(piece.text)).join(""))
}

table Separator | text: Str {
  comma         | ","
  semicolon     | ";"
  tab           | "\t"
}

// The rows run across a new year.
const sign_up_months: List<Text> = ["2025-11", "Dec 2025", "01/2026", "Feb-26"]

// Removes months from the latest back, until one has a count of at least `least` or is the first.
fn up_to_last_count(take counts: Triangle, least: Int) -> Triangle {
  for month in reverse 1..counts.months {
    diagonal = List.filled_by(month + 1, row => Place { row, age: month - row })
    if diagonal.any(place => counts.count(place) is some(count) and count >= least) { break }
    counts.remove_month()
  }

  counts
}

test "every count and ad spend lands in its own place, however the table is laid out" (
  typed: [[Count?; 4]; 4],
  spends: [Money?; 4],
  layout: Layout,
  separator: Separator,
  first_row: Position,
  size_at: Position,
  spend_at: Position,
  others: List<(Position, OtherLabel, [Stray; 4])>,
) {
  var expected = Triangle.blank(time.YearMonth { year: 2025, month: 11 }, 4, 4)
  var columns: List<Column> = [Column { label: "Month", cells: sign_up_months }]
  for at, month in sign_up_months {
    columns.push(Column {
      label: if layout == :age { "M{at}" } else { month },
      cells: ["", "", "", ""],
    })
  }

  for row in 0..4 {
    expected.set_ad_spend(row, spends[row])
    for age in 0..4 - row {
      count = typed[row][age] else continue
      expected.set_count(Place { row, age }, count)
      columns[1 + if layout == :age { age } else { row + age }].cells[row] = "{count}"
    }
  }

  put(edit columns, size_at, "Sign-ups", typed.map(row => row[0].map(it => "{it}") else ""))
  put(edit columns, spend_at, "Ad spend", as_cells(spends))
  for (at, label, cells) in others {
    put(edit columns, at, label.text, cells.map(cell => Text(cell.text)))
  }

  for edit column in columns {
    column.cells = column.cells[first_row % 4..] + column.cells[..first_row % 4]
  }

  text = table_of(columns).replace(",", separator.text)
  if expected.intakes.any(intake => intake.has_counts()) {
    expect read(text, keeps_trailing_zeros: true).counts == up_to_last_count(expected, least: 0)
    expect read(text).counts == up_to_last_count(expected, least: 1) and read(text).layout == layout
  } else {
    expect refusal(text).starts_with("No counts were found.")
  }
}

table Filler | text: Str {
  empty      | ""
  dash       | "-"
  guess      | "~600"
}

// This goes past the ten years that a table may span.
type MonthsAhead = Int where 1 <= it <= 150

test "empty rows for months to come change nothing, wherever they stand" (
  counted: Counted,
  separator: Separator,
  keeps_zeros: Bool,
  added: List<(MonthsAhead, Position, Filler, Position)>,
) {
  text = each(counted.text, "2026-01,500,410,365", "2026-01,9,8\n2026-02,,5", "2026-01,9,0,~0")
  before = read(text, keeps_zeros)
  var lines = text.lines().map(line => Text(line))
  top = if text.starts_with("2026") { 0 } else { 1 }
  for (ahead, at, filler, width) in added {
    month = before.counts.month(before.counts.latest() + ahead)
    lines.insert(top + at % (lines.size + 1 - top), "{month}" + ",{filler.text}".repeat(width % 4))
  }

  expect read(lines.join("\n").replace(",", separator.text), keeps_zeros).counts == before.counts
}

test "a table is refused for its headings first, then for its months, and then for its counts" {
  text = d_ending_in("2026-03, 600").replace("800", "lots")
  expect refusal(text) == beside_its_month("2026-03, 600")
  expect refusal(text.replace("\t2\n", "\t2\tSpend\tAd cost\n"))
    == "“Spend” and “Ad cost” could each be the ad spend. Keep just one such heading."
}
