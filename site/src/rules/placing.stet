// Puts a table's cells into a triangle, once it is known what each column holds.
import time { YearMonth }
import ./month_cell
import ./reading { Unreadable }
import ./triangle { Count, Money, MonthCount, Place, Triangle }
import ./vocabulary { Heading }

part proofs/placing
part proofs/left_out

// `dropped` has the months of the rows that are yet to come.
pub data Placed { counts: Triangle, trailing_zeros: Int, dropped: List<YearMonth> }

// What a table keeps after the last month in which anyone is counted. A kept zero is a count, so
// the rows up to its month stay too.
pub data Keeps { zeros: Bool, rows: Bool }

// `counts` is keyed by age.
data Row { month: YearMonth, counts: Map<Int, Count> = Map(), ad_spend: Money? = none }

spec fn heading_of(headings: [Heading], column: Int) -> Heading {
  if 1 <= column <= headings.size { headings[column - 1] } else { :missing }
}

spec fn months_between(from: YearMonth, to: YearMonth) -> Int {
  12 * (to.year - from.year) + to.month - from.month
}

// The age that a column stands for, in the line of those who signed up in `start`.
spec fn age_under(heading: Heading, start: YearMonth) -> Int? {
  match heading {
    :age(age) => age
    :month(month) => months_between(start, month)
    :ad_spend | :left_out | :missing => none
  }
}

// The next four are what one cell says. The claims hold however its text is read.
spec fn is_filled(cell: Str) -> Bool {
  opaque

  reading.is_blank(cell) returns _ and not reading.is_blank(cell)
}

spec fn count_in(cell: Str) -> Count? {
  opaque

  if is_filled(cell) and reading.entry(cell) returns count { count } else { none }
}

spec fn money_in(cell: Str) -> Money? {
  opaque

  if reading.money(cell) returns _ { reading.money(cell) } else { none }
}

spec fn month_in(line: [Text]) -> YearMonth? {
  opaque

  if line.size > 0 and month_cell.sign_up_month(line[0]) returns _ {
    month_cell.sign_up_month(line[0])
  } else {
    none
  }
}

// Whether some column of the line gives this count for this age.
spec fn gives_count(
  line: [Text],
  headings: [Heading],
  start: YearMonth,
  age: Int,
  count: Count,
) -> Bool {
  any column in 1..line.size {
    age_under(heading_of(headings, column), start) == age and count_in(line[column]) == count
  }
}

// What the line has under the heading for the ad spend, in the columns before `end`.
spec fn spend_in(line: [Text], headings: [Heading], end: Int) -> Money? {
  require end <= line.size

  if end <= 1 { return none }
  is_spend = heading_of(headings, end - 1) == :ad_spend and is_filled(line[end - 1])
  if is_spend { money_in(line[end - 1]) } else { spend_in(line, headings, end - 1) }
}

// Whether a month after the first is yet to come, since nobody is counted in it or in a later one.
spec fn is_to_come(counts: Triangle, month: Int) -> Bool {
  opaque

  month > 0 and every cell: Place {
    cell.row + cell.age < month or (counts.count(cell) else 0) == 0
  }
}

spec fn has_no_padding(counts: Triangle) -> Bool {
  every cell: Place {
    counts.count(cell) is none or not is_to_come(counts, cell.row + cell.age)
  }
}

// Whether a count is in its place, or else is a zero that may be dropped as padding.
spec fn has_count(counts: Triangle, row: Size, age: Int, count: Count, keeps: Keeps) -> Bool {
  (0 <= age < counts.months - row and counts.count(Place { row, age }) == count)
    or (count == 0 and not keeps.zeros and is_to_come(counts, row + age))
}

// Whether a row is there with its ad spend, or else may be dropped for coming after the latest
// month.
spec fn has_row(counts: Triangle, row: Int, spend: Money?, keeps: Keeps) -> Bool {
  (0 <= row < counts.intakes.size and counts.intakes[row].ad_spend == spend)
    or (not keeps.rows and row >= counts.months)
}

// Whether the triangle has the line's row and all of its counts, each in its own place. Only a zero
// may be missing, if it comes before the sign-ups or pads a month to come.
spec fn has_line(counts: Triangle, line: [Text], headings: [Heading], keeps: Keeps) -> Bool {
  opaque

  start = month_in(line) else return false
  row = months_between(counts.first_month, start)
  has_row(counts, row, spend_in(line, headings, line.size), keeps)
    and every column in 1..line.size {
      if age_under(heading_of(headings, column), start) is some(age)
          and count_in(line[column]) is some(count) {
        if age < 0 { count == 0 } else { has_count(counts, row, age, count, keeps) }
      }
    }
}

// Whether this is the row's line, and gives its ad spend and every count that it has.
spec fn is_source_of(line: [Text], headings: [Heading], counts: Triangle, row: Int) -> Bool {
  opaque

  start = month_in(line) else return false
  months_between(counts.first_month, start) == row
    and 0 <= row < counts.intakes.size
    and counts.intakes[row].ad_spend == spend_in(line, headings, line.size)
    and every cell: Place {
      if cell.row == row and counts.count(cell) is some(count) {
        gives_count(line, headings, start, cell.age, count)
      }
    }
}

spec fn is_blank_row(counts: Triangle, row: Size) -> Bool {
  row < counts.intakes.size
    and counts.intakes[row].ad_spend is none
    and every cell: Place { cell.row != row or counts.count(cell) is none }
}

// Whether the latest month is the first or has a count. A zero or a row alone will do only if kept.
spec fn ends_with_data(counts: Triangle, keeps: Keeps) -> Bool {
  counts.months == 1 or (keeps.rows and counts.months == counts.intakes.size) or any cell: Place {
    cell.row + cell.age == counts.months - 1
      and counts.count(cell) is some(count)
      and (keeps.zeros or count > 0)
  }
}

// Whether the triangle has every line and nothing else, with no spare row or month at either end.
spec fn is_table_of(
  counts: Triangle,
  lines: [List<Text>],
  headings: [Heading],
  keeps: Keeps,
) -> Bool {
  opaque

  has_all = every line in lines { has_line(counts, line, headings, keeps) }
  has_no_more = every row in 0..counts.intakes.size {
    is_gap = 0 < row < counts.intakes.size - 1 and is_blank_row(counts, row)
    is_gap or any line in lines { is_source_of(line, headings, counts, row) }
  }

  has_all and has_no_more and ends_with_data(counts, keeps)
}

// Each line begins with its sign-up month, and `headings` are for the cells after that.
pub fn place(lines: [List<Text>], headings: [Heading], keeps: Keeps) -> Placed {
  claim if succeeds { is_table_of(result.counts, lines, headings, keeps) }

  // Unless the person says so, zeros never make it seem that everyone has left.
  claim if succeeds and not keeps.zeros { has_no_padding(result.counts) }

  // Nor does the outlook start from a month that is yet to come.
  claim if succeeds and not keeps.zeros and not keeps.rows {
    not is_to_come(result.counts, result.counts.months - 1)
  }

  var rows = lines.map(line => read_row(line, headings))
  if rows.all(row => row.counts.is_empty()) {
    fail Unreadable {
      message: "No counts were found. Start each row with its sign-up month, and put tabs or commas between cells.",
    }
  }

  rows.sort_by(row => row.month)

  // Months to come may have rows too, so only a count above zero shows that a month has happened.
  last_counted = latest_month(rows, least: 1)
  trimmed = without_trailing_zeros(rows, last_counted)
  counts = assemble(if keeps.zeros { rows } else { trimmed }, keeps)
  prove are_kept_in(rows, counts, keeps) and (keeps.zeros or has_no_padding(counts)) by {
    if keeps.zeros {
      whole_rows_are_kept(rows, counts, keeps)
    } else {
      cut_rows_are_kept(rows, trimmed, counts, last_counted, keeps)
    }
  }

  proof lines_arrive(lines, headings, rows, counts, keeps)
  Placed {
    counts,
    trailing_zeros: rows.sum(row => row.counts.size) - trimmed.sum(row => row.counts.size),
    dropped: rows
      .map(row => row.month)
      .filter(month => counts.first_month.months_until(month) >= counts.months),
  }
}

// A table gives the same triangle with a column that is left out as it does without it, wherever
// that column stands and whatever it holds.
pub proof fn left_out_column_changes_nothing(
  lines: [List<Text>],
  headings: [Heading],
  wider_lines: [List<Text>],
  wider_headings: [Heading],
  column: Size,
  keeps: Keeps,
) {
  require 1 <= column <= wider_headings.size and wider_headings[column - 1] == :left_out
  require headings == wider_headings.without(column - 1) and lines.size == wider_lines.size
  require every at, wider in wider_lines {
    if column < wider.size { lines[at] == wider.without(column) } else { lines[at] == wider }
  }

  claim if place(lines, headings, keeps) returns narrow
      and place(wider_lines, wider_headings, keeps) returns wide {
    narrow.counts.differs_only_in_counts(wide.counts)
      and every cell: Place { narrow.counts.count(cell) == wide.counts.count(cell) }
  }

  prove every at, wider in wider_lines {
    is_repeated_by(lines[at], headings, wider, wider_headings)
      and is_repeated_by(wider, wider_headings, lines[at], headings)
  } by {
    says_the_same(lines[at], headings, wider, wider_headings, column)
  }

  if place(lines, headings, keeps) returns narrow
      and place(wider_lines, wider_headings, keeps) returns wide {
    (a, b) = (narrow.counts, wide.counts)
    rows_are_repeated(a, lines, headings, b, wider_lines, wider_headings, keeps)
    rows_are_repeated(b, wider_lines, wider_headings, a, lines, headings, keeps)
    one_triangle(a, b, keeps)
  }
}

fn read_row(line: [Text], headings: [Heading]) -> Row {
  claim if succeeds { result.is_read_from(line, headings) }

  label = month_cell.row_label(line[0])
  month = month_cell.sign_up_month(line[0]) else fail Unreadable {
    message: "“{label}” isn’t a sign-up month. Write one as 2026-03 or Mar 2026.",
  }

  var row = Row { month }
  for column, cell in line[1..] {
    invariant row.month == month and row.ad_spend == spend_in(line, headings, column + 1)
    invariant every age, count in row.counts {
      0 <= age <= 240 and gives_count(line, headings, month, age, count)
    }

    invariant every done in 1..column + 1 { row.has_cell(line[done], heading_of(headings, done)) }

    prove cell == line[column + 1]
    prove (headings.get(column) else Heading.missing) == heading_of(headings, column + 1)
    if reading.is_blank(cell) { continue }
    row.add(cell, headings.get(column) else Heading.missing) catch problem {
      fail Unreadable { message: "{label}: {problem.message}" }
    }
  }

  row
}

fn Row.add(edit self, cell: Str, heading: Heading) {
  proved require is_filled(cell)

  // Whatever is in a column that is left out, it changes nothing and gets nothing refused.
  claim if heading == :left_out { succeeds and identical(self, old self) }
  claim if heading == :missing { fails }
  claim @month == old @month
  claim if succeeds {
    if heading == :ad_spend {
      @ad_spend == money_in(cell) and @ad_spend is not none
    } else {
      @ad_spend == old @ad_spend
    }
  }

  claim if succeeds { @has_cell(cell, heading) }
  claim every age, count in old @counts { @counts.get(age) == count }
  claim every age, count in @counts {
    (old @counts).get(age) == count
      or (0 <= age <= 240 and age_under(heading, @month) == age and count_in(cell) == count)
  }

  match heading {
    :age(age) => @add_count(cell, age)
    :month(month) => @add_count(cell, @month.months_until(month))
    :ad_spend => {
      @ad_spend = reading.money(cell)
        else fail Unreadable { message: "“{cell}” isn’t an amount of money." }
    }
    :missing => fail Unreadable { message: "“{cell}” is in a column that has no heading." }
    :left_out => {}
  }
}

fn Row.add_count(edit self, cell: Str, age: Int) {
  entry = reading.entry(cell) catch problem { fail Unreadable { message: problem.message() } }
  count = entry else return
  if age < 0 and count == 0 { return }
  if age < 0 {
    fail Unreadable { message: "{count} are counted before they signed up." }
  }

  if age > 2 * triangle.max_months { fail too_long() }
  if @counts.get(age) is some(other) and other != count {
    fail Unreadable { message: "month {age} is given as both {other} and {count}." }
  }

  @counts[age] = count
}

// Drops the zeros that are dated after every other count.
fn without_trailing_zeros(take rows: List<Row>, latest: Int) -> List<Row> {
  proved require is_latest(rows, latest, 1)

  claim are_cut_from(result, old rows, latest)

  first = rows[0].month
  for edit row in rows {
    start = first.months_until(row.month)
    row.counts.retain((age, _) => start + age <= latest)
  }

  rows
}

// The number of the last month that has a count of at least `least`.
fn latest_month(rows: [Row], least: Int = 0) -> Int {
  claim is_latest(rows, result, least)

  var latest = 0
  for row in rows {
    start = rows[0].month.months_until(row.month)
    for age, count in row.counts {
      if count >= least { latest = max(latest, start + age) }
    }
  }

  latest
}

fn assemble(rows: [Row], keeps: Keeps) -> Triangle {
  proved require every later in 0..rows.size {
    every earlier in 0..later { months_between(rows[earlier].month, rows[later].month) >= 0 }
  }

  proved require every row in rows {
    every age, _ in row.counts { age >= 0 }
  }

  claim if succeeds { is_assembled_from(result, rows, keeps) }

  first = rows[0].month

  // A row that is dated after every count is yet to come.
  last_counted = latest_month(rows)
  last = rows.last_where(row => keeps.rows or first.months_until(row.month) <= last_counted)
    else panic("the first row is never dropped")
  last_row = first.months_until(last.month)
  months = MonthCount.of(max(last_counted, last_row) + 1) else fail too_long()
  var counts = Triangle.blank(first, months, last_row + 1)
  for position, given in rows {
    invariant every done in 0..position { rows[done].is_placed_in(counts, keeps) }
    invariant every row in 0..counts.intakes.size {
      is_blank_row(counts, row)
        or any done in 0..position { months_between(first, rows[done].month) == row }
    }

    row = first.months_until(given.month)
    if row > last_row { continue }

    if position > 0 and rows[position - 1].month == given.month {
      fail Unreadable { message: "There are two rows for {given.month}." }
    }

    prove every done in 0..position { months_between(first, rows[done].month) < row }
    spec before = counts
    counts.set_ad_spend(row, given.ad_spend)
    prove is_blank_row(before, row)
    for age, count in given.counts {
      invariant every other: Place {
        counts.count(other)
          == if other.row == row and not _rest.has(other.age) {
            given.counts.get(other.age)
          } else {
            before.count(other)
          }
      }

      counts.set_count(Place { row, age }, count)
    }
  }

  counts
}

pub fn too_long() -> Unreadable {
  Unreadable {
    message: "The table spans more than {triangle.max_months} months. Check its dates and headings.",
  }
}
