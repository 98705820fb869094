// Finds the parts of a table: its column of months, its header and its lines of counts.
import unicode
import ./month_cell
import ./reading { Unreadable }
import ./triangle
import ./vocabulary {
  Heading, is_month_label, is_sign_ups, is_size, is_summary, mentions_cost, period,
}
import ./wording

// The months' column comes first in `header` and in `lines`, and `headings` are for the columns
// after it. The header is as it was written, and is empty if there is none.
pub data Sheet { header: List<Text>, headings: List<Heading>, lines: List<List<Text>> }

pub fn Sheet.of(take cells: List<List<Text>>) -> Sheet {
  var lines = without_summaries(with_months_first(cells))
  if lines.is_empty() or not is_header(lines[0]) {
    return Sheet { header: [], headings: guess_headings(lines), lines }
  }

  header = lines.remove(0)
  Sheet { header, headings: vocabulary.read_header(labels_in(header)), lines }
}

// The labels of the columns that have a wanted heading, from left to right.
pub fn Sheet.labels_of(self, is_wanted: fn(Heading) -> Bool) -> List<Text> {
  var found = List<Text>()
  for column, label in labels_in(@header) {
    if is_wanted(@headings[column]) { found.push(label) }
  }

  found
}

fn labels_in(header: [Text]) -> List<Text> {
  if header.is_empty() { [] } else { header[1..].map(label => Text(unicode.trim(label))) }
}

// If several columns have dates, only a heading such as "Month", or a blank one, can settle it.
fn month_column(lines: [List<Text>]) -> Size {
  labels = lines.first() else return 0
  var named = List<Size>(), others = List<Size>()
  for column, label in labels {
    if not has_dates(lines[1..], column, label) { continue }
    if is_month_label(label) or label.is_blank() { named.push(column) } else { others.push(column) }
  }

  choices = if named.is_empty() { others } else { named }

  // Dates under several blanks are a header beneath a title, which is refused as a row.
  if choices.size > 1 and choices.all(column => labels[column].is_blank()) { return 0 }
  if choices.size > 1 {
    names = wording.quoted(choices.map(column => Text(unicode.trim(labels[column]))))
    fail Unreadable {
      message: "{names} could each be the sign-up months. Keep just one such column.",
    }
  }

  choices.first() else 0
}

// Whether there are dates under a heading. A cost of 2000.10 isn't October 2000.
fn has_dates(lines: [List<Text>], column: Size, label: Str) -> Bool {
  month_cell.read(label) is none and lines.any(line => {
    cell = line.get(column) else ""
    is_amount = mentions_cost(label) and reading.money(cell) is not none
    month_cell.read(cell) is not none and not is_amount
  })
}

fn with_months_first(take lines: List<List<Text>>) -> List<List<Text>> {
  column = month_column(lines)
  for edit line in lines {
    month = if column < line.size { line.remove(column) } else { "" }
    line.insert(0, month)
  }

  lines
}

// A header may begin with "Total" too. If it were dropped, every column would be read as counts.
fn without_summaries(lines: [List<Text>]) -> List<List<Text>> {
  first = lines.first() else return []
  is_named = first[1..].any(cell => has_words(cell))
  kept = if is_named or counts_off_months(first) { 1 } else { 0 }
  lines[..kept] + lines[kept..].filter(line => not is_summary(line[0]))
}

fn has_words(cell: Str) -> Bool {
  not reading.is_blank(cell) and cell.bytes.any(byte => byte is 'a'..='z' | 'A'..='Z')
}

// Whether a line runs 0, 1, 2 or 1, 2, 3, or from one calendar month to the next.
fn counts_off_months(line: [Text]) -> Bool {
  match line.filter_map(label => period(label)) {
    [:age(0 | 1)] | [:age(0), :age(1), ..] | [:age(1), :age(2), ..] => true
    [:month(first), :month(second), ..] => first.months_until(second) == 1
    else => false
  }
}

// Ages rise along a header, from 0 or 1 unless it has labels too. Any other numbers are counts, in
// a row whose month is misspelled.
fn is_header(line: [Text]) -> Bool {
  numbers = line.filter_map(cell => reading.count(cell))
  has_labels = is_month_label(line[0])
    or line[1..].any(cell => not reading.is_blank(cell) and reading.count(cell) is none)

  // A title may have dates in it, but "Jan 2026 500" begins a row, unless headings follow.
  names_counts = line[1..].any(
    cell => is_sign_ups(cell)
      or is_size(cell)
      or (period(cell) is not none and reading.count(cell) is none)
  )
  month_cell.read(line[0]) is none
    and (names_counts or not month_cell.has_other_number(line[0]))
    and numbers == numbers.sorted()
    and (has_labels or numbers is [] | [0 | 1, ..])
}

// With no header, columns are ages, unless each row is indented by one more blank for each month.
fn guess_headings(lines: [List<Text>]) -> List<Heading> {
  months = lines.filter_map(line => month_cell.read(line[0]))
  first = months.min() else return []
  is_staircase = lines.all(line => {
    indent = first.months_until(month_cell.read(line[0]) else first)
    line[1..min(line.size, indent + 1)].all(cell => reading.is_blank(cell))
  })

  List.filled_by(2 * triangle.max_months, column => {
    match first.plus_months(column) {
      some(month) if is_staircase and lines.size > 1 => Heading.month(month)
      else => Heading.age(column)
    }
  })
}
