// Reads a whole table that was pasted or opened. One that is unclear anywhere is refused.
import csv
import time { YearMonth }
import unicode
import ./exporting
import ./layout { Layout }
import ./month_cell
import ./placing { Keeps }
import ./reading { Unreadable }
import ./triangle { Triangle }
import ./vocabulary { Heading }
import ./wording

// `size_label` is a heading such as "Customers", if one was taken for the sign-ups.
pub data Imported {
  counts: Triangle,
  layout: Layout,
  trailing_zeros: Int,
  dropped_months: List<YearMonth>,
  size_label: Text?,
  ad_spend_label: Text?,
  left_out_labels: List<Text>,
}

// Many exports fill the future with zeros. Unless `keeps_trailing_zeros`, those are read as blank.
// Rows for months to come are dropped, except from a download.
pub fn read(text: Str, keeps_trailing_zeros: Bool = false) -> Imported {
  cells = split(text)
  if cells.any(line => is_budget_header(line)) {
    fail Unreadable {
      message: "This is a budget, and not a table of counts. Its figures are plans and projections.",
    }
  }

  var lines = without_summaries(with_months_first(cells))
  is_headed_as_download = lines.first() is some(["Signed up", "Ad spend", ..])
  has_header = lines.first() is some(first) and is_header(first)
  labels: List<Text> = if has_header {
    lines.remove(0)[1..].map(label => Text(unicode.trim(label)))
  } else {
    []
  }

  headings = if has_header { vocabulary.read_header(labels) } else { guess_headings(lines) }
  for line in lines { month_cell.refuse_other_number(line[0]) }
  for column, label in labels {
    if headings[column] is :month(_) { month_cell.refuse_other_number(label) }
  }

  is_download = is_headed_as_download and ends_in_projection(lines, headings)
  marks_future =
    is_download or ends_in_projection(lines.filter(line => has_counts(line, headings)), headings)
  keeps = Keeps { zeros: keeps_trailing_zeros or marks_future, rows: is_download }
  placed = placing.place(lines, headings, keeps)
  Imported {
    counts: placed.counts,
    trailing_zeros: if marks_future { 0 } else { placed.trailing_zeros },
    dropped_months: placed.dropped,
    layout: if headings.any(heading => heading is :month(_)) { :calendar } else { :age },
    size_label: labels_of(:age(0), labels, headings)
      .first_where(label => vocabulary.is_size(label)),
    ad_spend_label: labels_of(:ad_spend, labels, headings).first(),
    left_out_labels: labels_of(:left_out, labels, headings),
  }
}

// By now, a spreadsheet may have given the budget a title, or other columns.
fn is_budget_header(line: [Text]) -> Bool {
  exporting.budget_headings[..2].all(
    heading => line.any(cell => vocabulary.name_in(cell) == vocabulary.name_in(heading))
  )
}

// If a table marks its future with ~, as a download does, none of its zeros is padding.
fn ends_in_projection(lines: [List<Text>], headings: [Heading]) -> Bool {
  line = lines.last() else return false
  headings.get(line.size - 2) is some(:age(_) | :month(_)) and line[line.size - 1].starts_with("~")
}

fn has_counts(line: [Text], headings: [Heading]) -> Bool {
  for column, cell in line[1..] {
    if headings.get(column) is some(:age(_) | :month(_)) and not reading.is_blank(cell) {
      return true
    }
  }

  false
}

fn labels_of(wanted: Heading, labels: [Text], headings: [Heading]) -> List<Text> {
  var found = List<Text>()
  for column, label in labels {
    if headings[column] == wanted { found.push(label) }
  }

  found
}

// An empty row may be just its month, and csv's guess stops at a line that has no separator.
fn separator_of(text: Str) -> csv.Separator {
  if text.has('\t') { return '\t' }
  telling = text.lines().filter(
    line => line.bytes.any(byte => byte is ',' | ';' | '|') or month_cell.read(line) is none
  )
  csv.guess_separator(telling.join("\n"))
}

fn split(text: Str) -> List<List<Text>> {
  separator = separator_of(text)
  lines = csv.rows(csv.repair(text, separator), separator) catch error {
    fail Unreadable { message: "This can’t be read as a table: {error}" }
  }

  for line in lines {
    for cell in line { refuse_row_inside(cell, separator) }
  }

  lines.filter(line => line.any(cell => not cell.is_blank()))
}

// Two stray quotation marks, such as ditto marks, make one cell of all the rows between them.
fn refuse_row_inside(cell: Str, separator: csv.Separator) {
  (_, some(rest)) = cell.cut('\n') else return
  for line in rest.lines() {
    parts = line.split(separator).list()
    month = parts.filter_map(part => month_cell.read(part)).first() else continue
    if parts.any(part => reading.count(part) is not none) {
      fail Unreadable {
        message: "The row for {month} is inside another cell’s quotation marks. Take those out.",
      }
    }
  }
}

// If several columns have dates, only a heading such as "Month", or a blank one, can settle it.
fn month_column(lines: [List<Text>]) -> Size {
  labels = lines.first() else return 0
  var named = List<Size>(), others = List<Size>()
  for column, label in labels {
    if not has_dates(lines[1..], column, label) { continue }
    if vocabulary.is_month_label(label) or label.is_blank() {
      named.push(column)
    } else {
      others.push(column)
    }
  }

  choices = if named.is_empty() { others } else { named }

  // Dates under several blanks are a header beneath a title, which is refused as a row.
  if choices.size > 1 and choices.all(column => labels[column].is_blank()) { return 0 }
  if choices.size > 1 {
    names = wording.quoted(choices.map(column => Text(unicode.trim(labels[column]))))
    fail Unreadable {
      message: "{names} could each be the sign-up months. Keep just one such column.",
    }
  }

  choices.first() else 0
}

// Whether there are dates under a heading. A cost of 2000.10 isn't October 2000.
fn has_dates(lines: [List<Text>], column: Size, label: Str) -> Bool {
  month_cell.read(label) is none and lines.any(line => {
    cell = line.get(column) else ""
    is_amount = vocabulary.mentions_cost(label) and reading.money(cell) is not none
    month_cell.read(cell) is not none and not is_amount
  })
}

fn with_months_first(take lines: List<List<Text>>) -> List<List<Text>> {
  column = month_column(lines)
  for edit line in lines {
    month = if column < line.size { line.remove(column) } else { "" }
    line.insert(0, month)
  }

  lines
}

// A header may begin with "Total" too. If it were dropped, every column would be read as counts.
fn without_summaries(lines: [List<Text>]) -> List<List<Text>> {
  first = lines.first() else return []
  is_named = first[1..].any(cell => has_words(cell))
  kept = if is_named or counts_off_months(first) { 1 } else { 0 }
  lines[..kept] + lines[kept..].filter(line => not vocabulary.is_summary(line[0]))
}

fn has_words(cell: Str) -> Bool {
  not reading.is_blank(cell) and cell.bytes.any(byte => byte is 'a'..='z' | 'A'..='Z')
}

// Whether a line runs 0, 1, 2 or 1, 2, 3, or from one calendar month to the next.
fn counts_off_months(line: [Text]) -> Bool {
  match line.filter_map(label => vocabulary.period(label)) {
    [:age(0 | 1)] | [:age(0), :age(1), ..] | [:age(1), :age(2), ..] => true
    [:month(first), :month(second), ..] => first.months_until(second) == 1
    else => false
  }
}

// Ages rise along a header, from 0 or 1 unless it has labels too. Any other numbers are counts, in
// a row whose month is misspelled.
fn is_header(line: [Text]) -> Bool {
  numbers = line.filter_map(cell => reading.count(cell))
  has_labels = vocabulary.is_month_label(line[0])
    or line[1..].any(cell => not reading.is_blank(cell) and reading.count(cell) is none)

  // A title may have dates in it, but "Jan 2026 500" begins a row, unless headings follow.
  names_counts = line[1..].any(
    cell => vocabulary.is_sign_ups(cell)
      or vocabulary.is_size(cell)
      or (vocabulary.period(cell) is not none and reading.count(cell) is none)
  )
  month_cell.read(line[0]) is none
    and (names_counts or not month_cell.has_other_number(line[0]))
    and numbers == numbers.sorted()
    and (has_labels or numbers is [] | [0 | 1, ..])
}

// With no header, columns are ages, unless each row is indented by one more blank for each month.
fn guess_headings(lines: [List<Text>]) -> List<Heading> {
  months = lines.filter_map(line => month_cell.read(line[0]))
  first = months.min() else return []
  is_staircase = lines.all(line => {
    indent = first.months_until(month_cell.read(line[0]) else first)
    line[1..min(line.size, indent + 1)].all(cell => reading.is_blank(cell))
  })

  List.filled_by(2 * triangle.max_months, column => {
    match first.plus_months(column) {
      some(month) if is_staircase and lines.size > 1 => Heading.month(month)
      else => Heading.age(column)
    }
  })
}
