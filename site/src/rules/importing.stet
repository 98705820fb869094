// Reads a whole table that was pasted or opened. One that is unclear anywhere is refused.
import csv
import time { YearMonth }
import unicode
import ./exporting
import ./layout { Layout }
import ./month_cell
import ./placing { Heading, Keeps }
import ./reading { Unreadable }
import ./triangle { Triangle }
import ./wording

const ad_spend_labels = [
  "ad spend", "spend", "ad cost", "advertising", "advertising spend", "advertising cost",
  "marketing spend",
]

// These have the sign-ups in a table that has no column headed "Sign-ups".
const size_labels = [
  "customers", "new customers", "subscribers", "new subscribers", "users", "new users",
  "new sign-ups", "new signups", "signed up", "size", "cohort size",
]

const month_labels = ["month", "sign-up month", "signed up", "cohort"]
const currency_endings = ["($)", "(€)", "(£)"]

// The only words that a heading may have beside its age.
const age_words = ["m", "mo", "mth", "month", "months", "age", "period", "after", "later"]

// `size_label` is a heading such as "Customers", if one was taken for the sign-ups.
pub data Imported {
  counts: Triangle,
  layout: Layout,
  trailing_zeros: Int,
  dropped_months: List<YearMonth>,
  size_label: Text?,
  ad_spend_label: Text?,
  left_out_labels: List<Text>,
}

// Many exports fill the future with zeros. Unless `keeps_trailing_zeros`, those are read as blank.
// Rows for months to come are dropped, except from a download.
pub fn read(text: Str, keeps_trailing_zeros: Bool = false) -> Imported {
  cells = split(text)
  if cells.any(line => is_budget_header(line)) {
    fail Unreadable {
      message: "This is a budget, and not a table of counts. Its figures are plans and projections.",
    }
  }

  var lines = without_summaries(with_months_first(cells))
  is_headed_as_download = lines.first() is some(["Signed up", "Ad spend", ..])
  has_header = lines.first() is some(first) and is_header(first)
  labels: List<Text> = if has_header {
    lines.remove(0)[1..].map(label => Text(unicode.trim(label)))
  } else {
    []
  }

  headings = if has_header { read_header(labels) } else { guess_headings(lines) }
  for line in lines { month_cell.refuse_other_number(line[0]) }
  for column, label in labels {
    if headings[column] is :month(_) { month_cell.refuse_other_number(label) }
  }

  is_download = is_headed_as_download and ends_in_projection(lines, headings)
  marks_future =
    is_download or ends_in_projection(lines.filter(line => has_counts(line, headings)), headings)
  keeps = Keeps { zeros: keeps_trailing_zeros or marks_future, rows: is_download }
  placed = placing.place(lines, headings, keeps)
  Imported {
    counts: placed.counts,
    trailing_zeros: if marks_future { 0 } else { placed.trailing_zeros },
    dropped_months: placed.dropped,
    layout: if headings.any(heading => heading is :month(_)) { :calendar } else { :age },
    size_label: labels_of(:age(0), labels, headings).first_where(label => is_size(label)),
    ad_spend_label: labels_of(:ad_spend, labels, headings).first(),
    left_out_labels: labels_of(:left_out, labels, headings),
  }
}

// By now, a spreadsheet may have given the budget a title, or other columns.
fn is_budget_header(line: [Text]) -> Bool {
  exporting.budget_headings[..2].all(heading => line.any(cell => name_in(cell) == name_in(heading)))
}

// If a table marks its future with ~, as a download does, none of its zeros is padding.
fn ends_in_projection(lines: [List<Text>], headings: [Heading]) -> Bool {
  line = lines.last() else return false
  headings.get(line.size - 2) is some(:age(_) | :month(_)) and line[line.size - 1].starts_with("~")
}

fn has_counts(line: [Text], headings: [Heading]) -> Bool {
  for column, cell in line[1..] {
    if headings.get(column) is some(:age(_) | :month(_)) and not reading.is_blank(cell) {
      return true
    }
  }

  false
}

fn labels_of(wanted: Heading, labels: [Text], headings: [Heading]) -> List<Text> {
  var found = List<Text>()
  for column, label in labels {
    if headings[column] == wanted { found.push(label) }
  }

  found
}

// An empty row may be just its month, and csv's guess stops at a line that has no separator.
fn separator_of(text: Str) -> csv.Separator {
  if text.has('\t') { return '\t' }
  telling = text.lines().filter(
    line => line.bytes.any(byte => byte is ',' | ';' | '|') or month_cell.read(line) is none
  )
  csv.guess_separator(telling.join("\n"))
}

fn split(text: Str) -> List<List<Text>> {
  separator = separator_of(text)
  lines = csv.rows(csv.repair(text, separator), separator) catch error {
    fail Unreadable { message: "This can’t be read as a table: {error}" }
  }

  for line in lines {
    for cell in line { refuse_row_inside(cell, separator) }
  }

  lines.filter(line => line.any(cell => not cell.is_blank()))
}

// Two stray quotation marks, such as ditto marks, make one cell of all the rows between them.
fn refuse_row_inside(cell: Str, separator: csv.Separator) {
  (_, some(rest)) = cell.cut('\n') else return
  for line in rest.lines() {
    parts = line.split(separator).list()
    month = parts.filter_map(part => month_cell.read(part)).first() else continue
    if parts.any(part => reading.count(part) is not none) {
      fail Unreadable {
        message: "The row for {month} is inside another cell’s quotation marks. Take those out.",
      }
    }
  }
}

// If several columns have dates, only a heading such as "Month", or a blank one, can settle it.
fn month_column(lines: [List<Text>]) -> Size {
  labels = lines.first() else return 0
  var named = List<Size>(), others = List<Size>()
  for column, label in labels {
    if not has_dates(lines[1..], column, label) { continue }
    if is_month_label(label) or label.is_blank() { named.push(column) } else { others.push(column) }
  }

  choices = if named.is_empty() { others } else { named }

  // Dates under several blanks are a header beneath a title, which is refused as a row.
  if choices.size > 1 and choices.all(column => labels[column].is_blank()) { return 0 }
  if choices.size > 1 {
    names = wording.quoted(choices.map(column => Text(unicode.trim(labels[column]))))
    fail Unreadable {
      message: "{names} could each be the sign-up months. Keep just one such column.",
    }
  }

  choices.first() else 0
}

// Whether there are dates under a heading. A cost of 2000.10 isn't October 2000.
fn has_dates(lines: [List<Text>], column: Size, label: Str) -> Bool {
  month_cell.read(label) is none and lines.any(line => {
    cell = line.get(column) else ""
    is_amount = mentions_cost(label) and reading.money(cell) is not none
    month_cell.read(cell) is not none and not is_amount
  })
}

fn with_months_first(take lines: List<List<Text>>) -> List<List<Text>> {
  column = month_column(lines)
  for edit line in lines {
    month = if column < line.size { line.remove(column) } else { "" }
    line.insert(0, month)
  }

  lines
}

// A header may begin with "Total" too. If it were dropped, every column would be read as counts.
fn without_summaries(lines: [List<Text>]) -> List<List<Text>> {
  first = lines.first() else return []
  is_named = first[1..].any(cell => has_words(cell))
  kept = if is_named or counts_off_months(first) { 1 } else { 0 }
  lines[..kept] + lines[kept..].filter(line => not is_summary(line[0]))
}

fn has_words(cell: Str) -> Bool {
  not reading.is_blank(cell) and cell.bytes.any(byte => byte is 'a'..='z' | 'A'..='Z')
}

// Whether a line runs 0, 1, 2 or 1, 2, 3, or from one calendar month to the next.
fn counts_off_months(line: [Text]) -> Bool {
  match line.filter_map(label => period(label)) {
    [:age(0 | 1)] | [:age(0), :age(1), ..] | [:age(1), :age(2), ..] => true
    [:month(first), :month(second), ..] => first.months_until(second) == 1
    else => false
  }
}

fn is_summary(label: Str) -> Bool {
  name_in(label) is "total" | "totals" | "grand total" | "average"
}

// Ages rise along a header, from 0 or 1 unless it has labels too. Any other numbers are counts, in
// a row whose month is misspelled.
fn is_header(line: [Text]) -> Bool {
  numbers = line.filter_map(cell => reading.count(cell))
  has_labels = is_month_label(line[0])
    or line[1..].any(cell => not reading.is_blank(cell) and reading.count(cell) is none)

  // A title may have dates in it, but "Jan 2026 500" begins a row, unless headings follow.
  names_counts = line[1..].any(
    cell => is_sign_ups(cell)
      or is_size(cell)
      or (period(cell) is not none and reading.count(cell) is none)
  )
  month_cell.read(line[0]) is none
    and (names_counts or not month_cell.has_other_number(line[0]))
    and numbers == numbers.sorted()
    and (has_labels or numbers is [] | [0 | 1, ..])
}

// Whether a column with this label is to be read under this heading, wherever it stands.
spec fn suits(heading: Heading, label: Str, table_has_sign_ups: Bool) -> Bool {
  if is_ad_spend(label) { return heading == :ad_spend }
  if mentions_cost(label) { return heading == :left_out }
  if is_sign_ups(label) { return heading == :age(0) }
  if period(label) is some(named) { return heading == named }
  if label.is_blank() { return heading == :missing }
  if is_size(label) and not table_has_sign_ups { return heading == :age(0) }
  heading == :left_out
}

fn read_header(labels: [Text]) -> List<Heading> {
  claim fails == (labels.count(label => is_ad_spend(label)) > 1)
  claim if succeeds {
    result.size == labels.size and every column, label in labels {
      suits(result[column], label, labels.any(other => is_sign_ups(other)))
    }
  }

  spends = labels.filter(label => is_ad_spend(label))
  if spends.size > 1 {
    fail Unreadable {
      message: "{wording.quoted(spends)} could each be the ad spend. Keep just one such heading.",
    }
  }

  has_sign_ups = labels.any(label => is_sign_ups(label))
  var headings = List<Heading>()
  for label in labels {
    if is_ad_spend(label) {
      headings.push(:ad_spend)
    } else if mentions_cost(label) {
      headings.push(:left_out)
    } else if is_sign_ups(label) {
      headings.push(:age(0))
    } else if period(label) is some(heading) {
      headings.push(heading)
    } else if label.is_blank() {
      headings.push(:missing)
    } else {
      headings.push(if is_size(label) and not has_sign_ups { :age(0) } else { :left_out })
    }
  }

  headings
}

// A label as it is matched by name. A database writes an underscore for a space.
fn name_in(label: Str) -> Text { unicode.trim(label.replace("_", " ")).lower_ascii() }

fn is_ad_spend(label: Str) -> Bool {
  name = name_in(label)
  ending = currency_endings.first_where(it => name.ends_with(it)) else ""
  ad_spend_labels.has(unicode.trim(name[..name.size - ending.size]))
}

fn mentions_cost(label: Str) -> Bool {
  lowered = label.lower_ascii()
  ["spend", "cost", "advert"].any(word => lowered.contains(word))
}

fn is_month_label(label: Str) -> Bool { month_labels.has(name_in(label)) }

fn is_sign_ups(label: Str) -> Bool { name_in(label) is "sign-ups" | "sign ups" | "signups" }

fn is_size(label: Str) -> Bool { size_labels.has(name_in(label)) }

// Reads a heading such as "Mar 2026", "Month 3", "M3" or "3", but not "LTV 3" or "Week 3".
fn period(label: Str) -> Heading? {
  claim if result is some(heading) { heading is :age(_) | :month(_) }

  words = words_in(label)
  if month_cell.read(label) is some(month) {
    is_plain = words.all(word => month_cell.is_date_word(word))
    return if is_plain { :month(month) } else { none }
  }

  if not words.all(word => age_words.has(word)) { return none }
  start = try label.bytes.find_where(byte => byte.is_digit())
  end = try label.bytes.find_last_where(byte => byte.is_digit())
  :age(try label[start..end + 1].parse_digits(10))
}

// What a label says apart from its numbers, such as 3 or 3rd, and its punctuation.
fn words_in(label: Str) -> List<Text> {
  var spaced = label.lower_ascii()
  for mark in "0123456789+-_/.,:#()'’\u{a0}".chars { spaced = spaced.replace("{mark}", " ") }

  spaced.words()
    .list()
    .filter(word => word is not "st" | "nd" | "rd" | "th")
    .map(word => Text(word))
}

// With no header, columns are ages, unless each row is indented by one more blank for each month.
fn guess_headings(lines: [List<Text>]) -> List<Heading> {
  months = lines.filter_map(line => month_cell.read(line[0]))
  first = months.min() else return []
  is_staircase = lines.all(line => {
    indent = first.months_until(month_cell.read(line[0]) else first)
    line[1..min(line.size, indent + 1)].all(cell => reading.is_blank(cell))
  })

  List.filled_by(2 * triangle.max_months, column => {
    match first.plus_months(column) {
      some(month) if is_staircase and lines.size > 1 => Heading.month(month)
      else => Heading.age(column)
    }
  })
}
