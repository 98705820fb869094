import ./fixtures { gap, refusal, triangle_of }
import ./importing { read }
import ./table_building { Counted, Position, Stray, put, table_of }

test "a cost isn't read as a count, whatever the months are headed" {
  corner = each("Total", "Advertising month")
  label = each("Cost", "Marketing")
  expect read("{corner},Sign-ups,1,{label}\n2026-01,500,410,40").counts == triangle_of([[500, 410]])
}

test "a header of ages is kept though it begins with Total, and a line of totals isn't" {
  rows = "\n2026-01,410,365\n2026-02,498"
  expect read(each("Total,1,2", "Total,M1,M2,Notes", "Total,1,2,Cost") + rows).counts
    == triangle_of([[gap, 410, 365], [gap, 498]])
  expect read(each("Total,908,365", "Average,454,455", "Average,2000.10") + rows).counts
    == triangle_of([[410, 365], [498]])
  expect read("Total,Feb 2026,Mar 2026\n2026-01,410,365").counts == triangle_of([[gap, 410, 365]])
}

test "a header of words is kept though it begins with Total" {
  expect read("Total,Customers,Marketing\n2026-01,500,410").counts == triangle_of([[500]])
}

test "a cost before the months doesn't decide which rows are totals" {
  expect read("Cost basis,Month,0\naverage,2026-01,500\n,Total,500").counts == triangle_of([[500]])
}

test "a first row whose month is misspelled isn't a header, though nobody in it has left" {
  expect refusal("Jna 2026,5,5\nFeb 2026,4").starts_with("“Jna 2026” isn’t a sign-up month.")
}

// A row that begins with 0 or 1, and never falls, can't be told from a header of ages.
type Several = Int where 2 <= it <= 9

test "a row whose month can't be read is refused by name, whatever its counts and its place" (
  sign_ups: Several,
  later: List<Several?>,
) {
  label = each("Jna 2026", "Earlier", "")
  var lines: List<Text> = ["Feb 2026,4", "Mar 2026,6"]
  cells = later.map(count => count.map(it => ",{it}") else ",-").join("")
  lines.insert(each(0..3), "{label},{sign_ups}{cells}")
  expect refusal(lines.join("\n")).starts_with("“{label}” isn’t a sign-up month.")
}

test "a header's ages may start late if it has a label" {
  expect read(each("Month,2,3", "Began,M2,M3") + "\n2026-01,9,8").counts
    == triangle_of([[gap, gap, 9, 8]])
}

test "the column that is headed as the months has them, wherever it stands" {
  text = each(
    "Launched,Month,Sign-ups,1\n2025-10-03,2026-01,500,410\n2025-12-20,2026-02,620",
    "Marketing,Cohort,Sign-ups,1\n2000.10,2026-01,500,410\n2000.11,2026-02,620",
    "Sign-ups,Signed up,1\n500,2026-01,410\n620,2026-02",
    "Launched,0,1,Month\n2025-10-03,500,410,2026-01\n2025-12-20,620,,2026-02",
    ",0,1,Launched\n2026-01,500,410,2025-10-03\n2026-02,620,,2025-12-20",
    "Marketing,,0,1\n2152.01,2026-01,500,410\n,2026-02,620",
    "Cohort,Began,Sign-ups,1\nWinter,2026-01,500,410\nSpring,2026-02,620",
  )
  expect read(text).counts == triangle_of([[500, 410], [620]])
}

test "a column of launch dates isn't taken for the months" {
  expect refusal("Launched,Began,Sign-ups,1\n2025-10-03,2026-01,500,410\n2025-12-20,2026-02,620")
    == "“Launched” and “Began” could each be the sign-up months. Keep just one such column."
}

table DateLabel | text: Str     | is_for_months: Bool {
  month         | "Month"       | true
  cohort        | " COHORT"     | true
  began         | "Began"       | false
  last_seen     | "Last seen"   | false
  cost          | "Spend month" | false
}

test "no other dates replace the months, and the table is refused unless their headings settle it" (
  counted: Counted,
  own: DateLabel,
  others: List<(Position, DateLabel, [Stray; 2])>,
) {
  var columns = counted.columns(), rivals = List<DateLabel>()
  columns[0].label = own.text
  for (at, label, cells) in others {
    // A column that is headed as the months, and has some, is rightly taken for them.
    if label.is_for_months and not own.is_for_months { continue }
    put(edit columns, at, label.text, cells.map(cell => Text(cell.text)))
    has_dates = cells.has(:date) or (cells.has(:like_a_month) and label != :cost)
    if has_dates and label.is_for_months == own.is_for_months { rivals.push(label) }
  }

  if rivals.is_empty() {
    expect read(table_of(columns)).counts == read(counted.text).counts
  } else {
    for label in rivals + [own] {
      expect refusal(table_of(columns)).contains("“{label.text.trim()}”")
    }
  }
}

const some_labels: List<Text> = [
  "Sign-ups", "Customers", "Ad spend", "Cost", "Marketing", "Week 1", "M3", "Apr 2026",
]

test "a table reads the same under a corner of Total as under Month" (
  first: Position,
  second: Position,
) {
  labels = [first, second].map(at => some_labels[at % some_labels.size])
  rest = ",{labels.join(",")}\n2026-01,5,5"
  text = each("Total", "Average") + rest
  expect refusal(text) == refusal("Month" + rest)
  if refusal(text) == "accepted" { expect read(text) == read("Month" + rest) }
}
