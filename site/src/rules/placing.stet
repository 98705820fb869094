// Puts a table's cells into a triangle, once it is known what each column holds.
import time { YearMonth }
import ./reading
import ./triangle { Count, Money, MonthCount, Place, Triangle }

pub data Unreadable { message: Text }

pub data Placed { counts: Triangle, trailing_zeros: Int }

// What a column holds. `left_out` is for totals, notes and other costs.
pub type Heading = age(Int) | month(YearMonth) | ad_spend | left_out | missing

// `counts` is keyed by age.
data Row { month: YearMonth, counts: Map<Int, Count> = Map(), ad_spend: Money? = none }

// Each line begins with its sign-up month, and `headings` are for the cells after that.
pub fn place(lines: [List<Text>], headings: [Heading], keeps_trailing_zeros: Bool) -> Placed {
  var rows = lines.map(line => read_row(line, headings))
  if rows.all(row => row.counts.is_empty()) {
    fail Unreadable {
      message: "No counts were found. Start each row with its sign-up month, and put tabs or commas between cells.",
    }
  }

  rows.sort_by(row => row.month)
  trimmed = without_trailing_zeros(rows)
  Placed {
    trailing_zeros: rows.sum(row => row.counts.size) - trimmed.sum(row => row.counts.size),
    counts: assemble(if keeps_trailing_zeros { rows } else { trimmed }),
  }
}

fn read_row(line: [Text], headings: [Heading]) -> Row {
  label = line[0].trim().first_bytes(40)
  month = reading.month(label) else fail Unreadable {
    message: "“{label}” isn’t a sign-up month. Write one as 2026-03 or Mar 2026.",
  }

  var row = Row { month }
  for column, cell in line[1..] {
    if reading.is_blank(cell) { continue }
    row.add(cell, headings.get(column) else Heading.missing) catch problem {
      fail Unreadable { message: "{label}: {problem.message}" }
    }
  }

  row
}

fn Row.add(edit self, cell: Str, heading: Heading) {
  match heading {
    :age(age) => @add_count(cell, age)
    :month(month) => @add_count(cell, @month.months_until(month))
    :ad_spend => {
      @ad_spend = reading.money(cell)
        else fail Unreadable { message: "“{cell}” isn’t an amount of money." }
    }
    :missing => fail Unreadable { message: "“{cell}” is in a column that has no heading." }
    :left_out => {}
  }
}

fn Row.add_count(edit self, cell: Str, age: Int) {
  entry = reading.entry(cell) catch problem { fail Unreadable { message: problem.message() } }
  count = entry else return
  if age < 0 and count == 0 { return }
  if age < 0 {
    fail Unreadable { message: "{count} are counted before they signed up." }
  }

  if age > 2 * triangle.max_months { fail too_long() }
  if @counts.get(age) is some(other) and other != count {
    fail Unreadable { message: "month {age} is given as both {other} and {count}." }
  }

  @counts[age] = count
}

// Drops the zeros that are dated after every sign-up month and every other count.
fn without_trailing_zeros(take rows: List<Row>) -> List<Row> {
  first = rows[0].month
  latest = latest_month(rows, least: 1)
  for edit row in rows {
    start = first.months_until(row.month)
    row.counts.retain((age, _) => start + age <= latest)
  }

  rows
}

// The number of the last month that has a row, or a count of at least `least`.
fn latest_month(rows: [Row], least: Int = 0) -> Int {
  var latest = 0
  for row in rows {
    start = rows[0].month.months_until(row.month)
    latest = max(latest, start)
    for age, count in row.counts {
      if count >= least { latest = max(latest, start + age) }
    }
  }

  latest
}

fn assemble(rows: [Row]) -> Triangle {
  first = rows[0].month
  months = MonthCount.of(latest_month(rows) + 1) else fail too_long()
  var counts = Triangle.blank(first, months, first.months_until(rows[rows.size - 1].month) + 1)
  for position, given in rows {
    if position > 0 and rows[position - 1].month == given.month {
      fail Unreadable { message: "There are two rows for {given.month}." }
    }

    row = first.months_until(given.month)
    counts.set_ad_spend(row, given.ad_spend)
    for age, count in given.counts { counts.set_count(Place { row, age }, count) }
  }

  counts
}

pub fn too_long() -> Unreadable {
  Unreadable {
    message: "The table spans more than {triangle.max_months} months. Check its dates and headings.",
  }
}
