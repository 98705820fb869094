// Reads a whole table that was pasted or opened. One that is unclear anywhere is refused.
import csv
import time { YearMonth }
import unicode
import ./layout { Layout }
import ./reading
import ./triangle { Count, Money, MonthCount, Place, Triangle }
import ./wording

const ad_spend_labels = [
  "ad spend", "spend", "ad cost", "advertising", "advertising spend", "advertising cost",
  "marketing spend",
]

const currency_endings = ["($)", "(€)", "(£)"]

pub data Unreadable { message: Text }

pub data Imported {
  counts: Triangle,
  layout: Layout,
  trailing_zeros: Int,
  ad_spend_label: Text?,
  left_out_labels: List<Text>,
}

// What a column holds. `left_out` is for totals, notes and other costs.
type Heading = age(Int) | month(YearMonth) | ad_spend | left_out | missing

// `counts` is keyed by age.
data Row { month: YearMonth, counts: Map<Int, Count> = Map(), ad_spend: Money? = none }

// Many exports fill the future with zeros. Unless `keeps_trailing_zeros`, those are read as blank.
pub fn read(text: Str, keeps_trailing_zeros: Bool = false) -> Imported {
  var lines = without_summaries(with_months_first(split(text)))
  has_header = lines.first() is some(first) and is_header(first)
  labels: List<Text> = if has_header {
    lines.remove(0)[1..].map(label => Text(unicode.trim(label)))
  } else {
    []
  }

  headings = if has_header { read_header(labels) } else { guess_headings(lines) }
  var rows = lines.map(line => read_row(line, headings))
  if rows.all(row => row.counts.is_empty()) {
    fail Unreadable {
      message: "No counts were found. Start each row with its sign-up month, and put tabs or commas between cells.",
    }
  }

  rows.sort_by(row => row.month)
  trimmed = without_trailing_zeros(rows)
  Imported {
    trailing_zeros: rows.sum(row => row.counts.size) - trimmed.sum(row => row.counts.size),
    counts: assemble(if keeps_trailing_zeros { rows } else { trimmed }),
    layout: if headings.any(heading => heading is :month(_)) { :calendar } else { :age },
    ad_spend_label: labels_of(:ad_spend, labels, headings).first(),
    left_out_labels: labels_of(:left_out, labels, headings),
  }
}

fn labels_of(wanted: Heading, labels: [Text], headings: [Heading]) -> List<Text> {
  var found = List<Text>()
  for column, label in labels {
    if headings[column] == wanted { found.push(label) }
  }

  found
}

fn split(text: Str) -> List<List<Text>> {
  separator: csv.Separator = if text.has('\t') { '\t' } else { csv.guess_separator(text) }
  lines = csv.rows(csv.repair(text, separator), separator) catch error {
    fail Unreadable { message: "This can’t be read as a table: {error}" }
  }

  lines.filter(line => line.any(cell => not cell.is_blank()))
}

// Costs may stand before the sign-up months, and so may anything else if a column is headed
// "Sign-ups". If no such column has months, they are first, under a heading like "Spend month".
fn month_column(lines: [List<Text>]) -> Size {
  labels = lines.first() else return 0
  sign_ups = labels.find_where(label => is_sign_ups(label)) else 0
  var best = 0, most = 0
  for column, label in labels {
    if mentions_cost(label) { continue }
    months = lines[1..].count(line => reading.month(line.get(column) else "") is not none)
    if months > most { (best, most) = (column, months) }
    if column >= sign_ups { break }
  }

  best
}

fn with_months_first(take lines: List<List<Text>>) -> List<List<Text>> {
  column = month_column(lines)
  for edit line in lines {
    month = if column < line.size { line.remove(column) } else { "" }
    line.insert(0, month)
  }

  lines
}

// A header may begin with "Total" too. If it were dropped, every column would be read as counts.
fn without_summaries(lines: [List<Text>]) -> List<List<Text>> {
  first = lines.first() else return []
  kept = if first.any(label => mentions_cost(label) or is_sign_ups(label)) { 1 } else { 0 }
  lines[..kept] + lines[kept..].filter(line => not is_summary(line[0]))
}

fn is_summary(label: Str) -> Bool {
  label.trim().lower_ascii() is "total" | "totals" | "grand total" | "average"
}

// Ages rise along a header. Numbers that fall are counts, in a row whose month is misspelled.
fn is_header(line: [Text]) -> Bool {
  numbers = line.filter_map(cell => reading.count(cell))
  reading.month(line[0]) is none and numbers == numbers.sorted()
}

fn read_header(labels: [Text]) -> List<Heading> {
  spends = labels.filter(label => is_ad_spend(label))
  if spends.size > 1 {
    fail Unreadable {
      message: "{wording.quoted(spends)} could each be the ad spend. Keep just one such heading.",
    }
  }

  var headings = List<Heading>(), may_guess_size = not labels.any(label => is_sign_ups(label))
  for label in labels {
    if is_ad_spend(label) {
      headings.push(:ad_spend)
    } else if mentions_cost(label) {
      headings.push(:left_out)
    } else if is_sign_ups(label) {
      headings.push(:age(0))
    } else if period(label) is some(heading) {
      headings.push(heading)
      may_guess_size = false
    } else if label.is_blank() {
      headings.push(:missing)
    } else {
      // With no "Sign-ups", a leading column such as "Customers" is the size of the intake.
      headings.push(if may_guess_size { :age(0) } else { :left_out })
    }
  }

  headings
}

fn is_ad_spend(label: Str) -> Bool {
  lowered = label.lower_ascii()
  ending = currency_endings.first_where(it => lowered.ends_with(it)) else ""
  ad_spend_labels.has(unicode.trim(lowered[..lowered.size - ending.size]))
}

fn mentions_cost(label: Str) -> Bool {
  lowered = label.lower_ascii()
  ["spend", "cost", "advert"].any(word => lowered.contains(word))
}

fn is_sign_ups(label: Str) -> Bool {
  unicode.trim(label).lower_ascii() is "sign-ups" | "sign ups" | "signups"
}

// Reads a heading such as "Mar 2026", "Month 3", "M3" or "3".
fn period(label: Str) -> Heading? {
  if reading.month(label) is some(month) { return :month(month) }
  start = try label.bytes.find_where(byte => byte.is_digit())
  end = try label.bytes.find_last_where(byte => byte.is_digit())
  :age(try label[start..end + 1].parse_digits(10))
}

// With no header, columns are ages, unless each row is indented by one more blank for each month.
fn guess_headings(lines: [List<Text>]) -> List<Heading> {
  months = lines.filter_map(line => reading.month(line[0]))
  first = months.min() else return []
  is_staircase = lines.all(line => {
    indent = first.months_until(reading.month(line[0]) else first)
    line[1..min(line.size, indent + 1)].all(cell => reading.is_blank(cell))
  })

  List.filled_by(2 * triangle.max_months, column => {
    match first.plus_months(column) {
      some(month) if is_staircase and lines.size > 1 => Heading.month(month)
      else => Heading.age(column)
    }
  })
}

fn read_row(line: [Text], headings: [Heading]) -> Row {
  label = line[0].trim().first_bytes(40)
  month = reading.month(label) else fail Unreadable {
    message: "“{label}” isn’t a sign-up month. Write one as 2026-03 or Mar 2026.",
  }

  var row = Row { month }
  for column, cell in line[1..] {
    if reading.is_blank(cell) { continue }
    row.add(cell, headings.get(column) else Heading.missing) catch problem {
      fail Unreadable { message: "{label}: {problem.message}" }
    }
  }

  row
}

fn Row.add(edit self, cell: Str, heading: Heading) {
  match heading {
    :age(age) => @add_count(cell, age)
    :month(month) => @add_count(cell, @month.months_until(month))
    :ad_spend => {
      @ad_spend = reading.money(cell)
        else fail Unreadable { message: "“{cell}” isn’t an amount of money." }
    }
    :missing => fail Unreadable { message: "“{cell}” is in a column that has no heading." }
    :left_out => {}
  }
}

fn Row.add_count(edit self, cell: Str, age: Int) {
  entry = reading.entry(cell) catch problem { fail Unreadable { message: problem.message() } }
  count = entry else return
  if age < 0 and count == 0 { return }
  if age < 0 {
    fail Unreadable { message: "{count} are counted before they signed up." }
  }

  if age > 2 * triangle.max_months { fail too_long() }
  if @counts.get(age) is some(other) and other != count {
    fail Unreadable { message: "month {age} is given as both {other} and {count}." }
  }

  @counts[age] = count
}

// Drops the zeros that are dated after every sign-up month and every other count.
fn without_trailing_zeros(take rows: List<Row>) -> List<Row> {
  first = rows[0].month
  latest = latest_month(rows, least: 1)
  for edit row in rows {
    start = first.months_until(row.month)
    row.counts.retain((age, _) => start + age <= latest)
  }

  rows
}

// The number of the last month that has a row, or a count of at least `least`.
fn latest_month(rows: [Row], least: Int = 0) -> Int {
  var latest = 0
  for row in rows {
    start = rows[0].month.months_until(row.month)
    latest = max(latest, start)
    for age, count in row.counts {
      if count >= least { latest = max(latest, start + age) }
    }
  }

  latest
}

fn assemble(rows: [Row]) -> Triangle {
  first = rows[0].month
  months = MonthCount.of(latest_month(rows) + 1) else fail too_long()
  var counts = Triangle.blank(first, months, first.months_until(rows[rows.size - 1].month) + 1)
  for position, given in rows {
    if position > 0 and rows[position - 1].month == given.month {
      fail Unreadable { message: "There are two rows for {given.month}." }
    }

    row = first.months_until(given.month)
    counts.set_ad_spend(row, given.ad_spend)
    for age, count in given.counts { counts.set_count(Place { row, age }, count) }
  }

  counts
}

fn too_long() -> Unreadable {
  Unreadable {
    message: "The table spans more than {triangle.max_months} months. Check its dates and headings.",
  }
}
