import time
import ./fixtures { beside_its_month, d_ending_in, gap, refusal, triangle_of }
import ./table_building { Column, Counted, OtherLabel, Position, Stray, as_cells, put, table_of }
import ./triangle { Count, Money, Place }

test "the same counts are read from each usual shape of table" {
  text = each(
    "2026-01,1200,800,600\n2026-02,500,400\n2026-03,300",
    "2026-03;300\r\n\r\n2026-02;500;400\r\n2026-01;1.200;800;600\r\n",
    "Cohort\tSize\tM1\tM2\nJan 2026\t1,200\t800\t600\nFeb 2026\t500\t400\t-\nMar 2026\t300\t\t",
    ",Users,0,1,2,Total\n2026-01,1200,1200,800,600,2600\n2026-02,500,500,400,,900\n2026-03,300,300\nTotal,2000",
    ",Jan-26,Feb-26,Mar-26\nJan-26,1200,800,600\nFeb-26,0,500,400\nMar-26,,,300",
    "2026-01,1200,800,600\n2026-02,,500,400\n2026-03,,,300",
    "2026-01,1200,800,600\n2026-02,500,400,0\n2026-03,300,0,0",
    "2026-01,1200,800,600,~450\n2026-02,500,400,~300\n2026-03,300,~212",
  )
  expect read(text).counts == triangle_of([[1200, 800, 600], [500, 400], [300]])
}

test "a missing month or cell stays blank, and a growing count is kept as it is" {
  expect read("2026-01,10,,12\n2026-03,5").counts == triangle_of([[10, gap, 12], [gap], [5]])
  expect read("Month,1,2\n2026-01,9,8").counts == triangle_of([[gap, 9, 8]])
}

test "only zeros past the latest month are dropped, and they can be kept" {
  text = "2026-01,10,0,0\n2026-02,5,0"
  expect read(text).counts == triangle_of([[10, 0], [5]]) and read(text).trailing_zeros == 2
  expect read(text, keeps_trailing_zeros: true).counts == triangle_of([[10, 0, 0], [5, 0]])
}

test "zeros that pad the future are blank, though the months to come have rows too" {
  text = "2026-01,500,410,0\n2026-02,620,0,0\n" + each("2026-03,0,0,0", "2026-03")
  expect read(text).counts == triangle_of([[500, 410], [620]])
}

test "an empty row at the top doesn't hide that the cells are split by semicolons" {
  expect read("2026-04\n2026-01;500;410;365").counts == triangle_of([[500, 410, 365]])
}

test "a guess at a month to come doesn't make a sheet a download" {
  expect read("Month,Sign-ups,1\n2026-01,500,410\n2026-02,620,0\n2026-03,~600").counts
    == triangle_of([[500, 410], [620]])
}

test "a ~ in the last note doesn't make the padding real" {
  expect read("Month,0,1,Notes\n2026-01,500,410\n2026-02,620,0,~5 refunds").counts
    == triangle_of([[500, 410], [620]])
}

test "a cost isn't read as a count, whatever the months are headed" {
  corner = each("Total", "Advertising month")
  label = each("Cost", "Marketing")
  expect read("{corner},Sign-ups,1,{label}\n2026-01,500,410,40").counts == triangle_of([[500, 410]])
}

test "a header of ages is kept though it begins with Total, and a line of totals isn't" {
  rows = "\n2026-01,410,365\n2026-02,498"
  expect read(each("Total,1,2", "Total,M1,M2,Notes", "Total,1,2,Cost") + rows).counts
    == triangle_of([[gap, 410, 365], [gap, 498]])
  expect read(each("Total,908,365", "Average,454,455", "Average,2000.10") + rows).counts
    == triangle_of([[410, 365], [498]])
  expect read("Total,Feb 2026,Mar 2026\n2026-01,410,365").counts == triangle_of([[gap, 410, 365]])
}

test "a header of words is kept though it begins with Total" {
  expect read("Total,Customers,Marketing\n2026-01,500,410").counts == triangle_of([[500]])
}

test "a cost before the months doesn't decide which rows are totals" {
  expect read("Cost basis,Month,0\naverage,2026-01,500\n,Total,500").counts == triangle_of([[500]])
}

test "an unclear table is refused, with the reason" {
  expect refusal(each("", "hello")).starts_with("No counts were found.")
  expect refusal("2026-01 10 8") == beside_its_month("2026-01 10 8")
  expect refusal("2026-01,9\nSpring,5").starts_with("“Spring” isn’t a sign-up month.")
  expect refusal("Jna 2026,9,8\nFeb 2026,5").starts_with("“Jna 2026” isn’t a sign-up month.")
  expect refusal("Report,,\nMonth,Jan 2026,Feb 2026\n2026-01,9,8").starts_with("“Month” isn’t a")
  expect refusal("2026-01,100%").starts_with("2026-01: “100%” is a percentage")
  expect refusal("2026-01,9\nJan 2026,5") == "There are two rows for 2026-01."
  expect refusal(",Size,0\n2026-01,9,8") == "2026-01: month 0 is given as both 9 and 8."
  expect refusal(",0\n2026-01,9,8") == "2026-01: “8” is in a column that has no heading."
  expect refusal(",2025-12\n2026-01,9") == "2026-01: 9 are counted before they signed up."
  expect refusal("2026-01,9\n2036-01,5") == placing.too_long().message
  expect refusal(",9223372036854775807\n2026-01,9") == "2026-01: {placing.too_long().message}"
  expect refusal("2026-01,9\n2035-12,5") == "accepted"
}

test "a first row whose month is misspelled isn't a header, though nobody in it has left" {
  expect refusal("Jna 2026,5,5\nFeb 2026,4").starts_with("“Jna 2026” isn’t a sign-up month.")
}

// A row that begins with 0 or 1, and never falls, can't be told from a header of ages.
type Several = Int where 2 <= it <= 9

test "a row whose month can't be read is refused by name, whatever its counts and its place" (
  sign_ups: Several,
  later: List<Several?>,
) {
  label = each("Jna 2026", "Earlier", "")
  var lines: List<Text> = ["Feb 2026,4", "Mar 2026,6"]
  cells = later.map(count => count.map(it => ",{it}") else ",-").join("")
  lines.insert(each(0..3), "{label},{sign_ups}{cells}")
  expect refusal(lines.join("\n")).starts_with("“{label}” isn’t a sign-up month.")
}

test "a header's ages may start late if it has a label" {
  expect read(each("Month,2,3", "Began,M2,M3") + "\n2026-01,9,8").counts
    == triangle_of([[gap, gap, 9, 8]])
}

test "ditto marks in a column of notes don't swallow a row unnoticed" {
  separator = each("\t", ",")
  start = "Month,Sign-ups,Notes\n2026-01,500,promo\n2026-02,620,"
  expect refusal((start + "\"\n2026-03,580,\"").replace(",", separator))
    == "The row for 2026-03 is inside another cell’s quotation marks. Take those out."
  expect read((start + "\"ended\nMar 2026, or so\"\n2026-03,580").replace(",", separator)).counts
    == triangle_of([[500, gap, gap], [620], [580]])
}

table Piece | text: Str {
  january   | "2026-01"
  march     | "Mar 2026"
  zero      | "0"
  seven     | "7"
  spend     | "Spend"
  sign_ups  | "Sign-ups"
  total     | "Total"
  comma     | ","
  tab       | "\t"
  quote     | "\""
  newline   | "\n"
}

test "no jumble of cells makes the reader panic" (pieces: List<Piece>) {
  _ = refusal(pieces.map(piece => Text(piece.text)).join(""))
}

test "the column that is headed as the months has them, wherever it stands" {
  text = each(
    "Launched,Month,Sign-ups,1\n2025-10-03,2026-01,500,410\n2025-12-20,2026-02,620",
    "Marketing,Cohort,Sign-ups,1\n2000.10,2026-01,500,410\n2000.11,2026-02,620",
    "Sign-ups,Signed up,1\n500,2026-01,410\n620,2026-02",
    "Launched,0,1,Month\n2025-10-03,500,410,2026-01\n2025-12-20,620,,2026-02",
    ",0,1,Launched\n2026-01,500,410,2025-10-03\n2026-02,620,,2025-12-20",
    "Marketing,,0,1\n2152.01,2026-01,500,410\n,2026-02,620",
    "Cohort,Began,Sign-ups,1\nWinter,2026-01,500,410\nSpring,2026-02,620",
  )
  expect read(text).counts == triangle_of([[500, 410], [620]])
}

test "a column of launch dates isn't taken for the months" {
  expect refusal("Launched,Began,Sign-ups,1\n2025-10-03,2026-01,500,410\n2025-12-20,2026-02,620")
    == "“Launched” and “Began” could each be the sign-up months. Keep just one such column."
}

table DateLabel | text: Str     | is_for_months: Bool {
  month         | "Month"       | true
  cohort        | " COHORT"     | true
  began         | "Began"       | false
  last_seen     | "Last seen"   | false
  cost          | "Spend month" | false
}

test "no other dates replace the months, and the table is refused unless their headings settle it" (
  counted: Counted,
  own: DateLabel,
  others: List<(Position, DateLabel, [Stray; 2])>,
) {
  var columns = counted.columns(), rivals = List<DateLabel>()
  columns[0].label = own.text
  for (at, label, cells) in others {
    // A column that is headed as the months, and has some, is rightly taken for them.
    if label.is_for_months and not own.is_for_months { continue }
    put(edit columns, at, label.text, cells.map(cell => Text(cell.text)))
    has_dates = cells.has(:date) or (cells.has(:like_a_month) and label != :cost)
    if has_dates and label.is_for_months == own.is_for_months { rivals.push(label) }
  }

  if rivals.is_empty() {
    expect read(table_of(columns)).counts == read(counted.text).counts
  } else {
    for label in rivals + [own] {
      expect refusal(table_of(columns)).contains("“{label.text.trim()}”")
    }
  }
}

const some_labels: List<Text> = [
  "Sign-ups", "Customers", "Ad spend", "Cost", "Marketing", "Week 1", "M3", "Apr 2026",
]

test "a table reads the same under a corner of Total as under Month" (
  first: Position,
  second: Position,
) {
  labels = [first, second].map(at => some_labels[at % some_labels.size])
  rest = ",{labels.join(",")}\n2026-01,5,5"
  text = each("Total", "Average") + rest
  expect refusal(text) == refusal("Month" + rest)
  if refusal(text) == "accepted" { expect read(text) == read("Month" + rest) }
}

table Separator | text: Str {
  comma         | ","
  semicolon     | ";"
  tab           | "\t"
}

// The rows run across a new year.
const sign_up_months: List<Text> = ["2025-11", "Dec 2025", "01/2026", "Feb-26"]

// Removes months from the latest back, until one has a count of at least `least` or is the first.
fn up_to_last_count(take counts: Triangle, least: Int) -> Triangle {
  for month in reverse 1..counts.months {
    diagonal = List.filled_by(month + 1, row => Place { row, age: month - row })
    if diagonal.any(place => counts.count(place) is some(count) and count >= least) { break }
    counts.remove_month()
  }

  counts
}

test "every count and ad spend lands in its own place, however the table is laid out" (
  typed: [[Count?; 4]; 4],
  spends: [Money?; 4],
  layout: Layout,
  separator: Separator,
  first_row: Position,
  size_at: Position,
  spend_at: Position,
  others: List<(Position, OtherLabel, [Stray; 4])>,
) {
  var expected = Triangle.blank(time.YearMonth { year: 2025, month: 11 }, 4, 4)
  var columns: List<Column> = [Column { label: "Month", cells: sign_up_months }]
  for at, month in sign_up_months {
    columns.push(Column {
      label: if layout == :age { "M{at}" } else { month },
      cells: ["", "", "", ""],
    })
  }

  for row in 0..4 {
    expected.set_ad_spend(row, spends[row])
    for age in 0..4 - row {
      count = typed[row][age] else continue
      expected.set_count(Place { row, age }, count)
      columns[1 + if layout == :age { age } else { row + age }].cells[row] = "{count}"
    }
  }

  put(edit columns, size_at, "Sign-ups", typed.map(row => row[0].map(it => "{it}") else ""))
  put(edit columns, spend_at, "Ad spend", as_cells(spends))
  for (at, label, cells) in others {
    put(edit columns, at, label.text, cells.map(cell => Text(cell.text)))
  }

  for edit column in columns {
    column.cells = column.cells[first_row % 4..] + column.cells[..first_row % 4]
  }

  text = table_of(columns).replace(",", separator.text)
  if expected.intakes.any(intake => intake.has_counts()) {
    expect read(text, keeps_trailing_zeros: true).counts == up_to_last_count(expected, least: 0)
    expect read(text).counts == up_to_last_count(expected, least: 1) and read(text).layout == layout
  } else {
    expect refusal(text).starts_with("No counts were found.")
  }
}

table Filler | text: Str {
  empty      | ""
  dash       | "-"
  guess      | "~600"
}

// This goes past the ten years that a table may span.
type MonthsAhead = Int where 1 <= it <= 150

test "empty rows for months to come change nothing, wherever they stand" (
  counted: Counted,
  separator: Separator,
  keeps_zeros: Bool,
  added: List<(MonthsAhead, Position, Filler, Position)>,
) {
  text = each(counted.text, "2026-01,500,410,365", "2026-01,9,8\n2026-02,,5", "2026-01,9,0,~0")
  before = read(text, keeps_zeros)
  var lines = text.lines().map(line => Text(line))
  top = if text.starts_with("2026") { 0 } else { 1 }
  for (ahead, at, filler, width) in added {
    month = before.counts.month(before.counts.latest() + ahead)
    lines.insert(top + at % (lines.size + 1 - top), "{month}" + ",{filler.text}".repeat(width % 4))
  }

  expect read(lines.join("\n").replace(",", separator.text), keeps_zeros).counts == before.counts
}

test "a table is refused for its headings first, then for its months, and then for its counts" {
  text = d_ending_in("2026-03, 600").replace("800", "lots")
  expect refusal(text) == beside_its_month("2026-03, 600")
  expect refusal(text.replace("\t2\n", "\t2\tSpend\tAd cost\n"))
    == "“Spend” and “Ad cost” could each be the ad spend. Keep just one such heading."
}
