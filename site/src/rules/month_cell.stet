// All that a month's cell may hold, whether it begins a row or heads a column: a month, with its
// day and time of day, and no other number.
import time { YearMonth }
import unicode
import ./reading { Unreadable }

const month_names = [
  "january", "february", "march", "april", "may", "june", "july", "august", "september", "october",
  "november", "december",
]

const time_words = ["t", "z", "am", "pm", "utc"]

// No more of a row's first cell than this is read for its month.
const max_bytes = 40

const digits = ascii_set("0123456789")
const letters = ascii_set_where(byte => byte is 'a'..='z')

// A run of digits, or a month's name, with all that lies between it and the part before.
data Part { gap: Text, text: Text, end: Size }

// Reads 2026-03, 2026-03-01, 03/2026, Mar 2026, Mar-26, 1 March 2026, 3/1/2026 and the like.
pub fn read(text: Str) -> YearMonth? {
  var spaced = unicode.trim(text).lower_ascii()
  for mark in ["-", "/", ".", ",", "'", "’", "\u{a0}"] { spaced = spaced.replace(mark, " ") }

  match spaced.words().list() {
    [year, name, ..] if year.size == 4 and year[0].is_digit() => dated(year, try month_number(name))
    [name, year] if year.size == 2 => dated("20{year}", try named_month(name))
    [name, year] => dated(year, try month_number(name))
    // A number such as 1,005.00 has three parts too.
    [first, second, year, ..] if not reading.is_number(text) => {
      dated(if year.size == 2 { "20{year}" } else { year }, try month_among(first, second))
    }
    else => none
  }
}

fn dated(year_text: Str, number_in_year: Int) -> YearMonth? {
  year = try year_text.parse_digits(10)
  if 1900 <= year <= 2199 and 1 <= number_in_year <= 12 {
    YearMonth { year, month: number_in_year }
  } else {
    none
  }
}

fn month_number(word: Str) -> Int? { named_month(word) else try word.parse_digits(10) }

fn named_month(word: Str) -> Int? {
  if word.size < 3 { return none }
  month_names.find_where(name => name.starts_with(word)).map(position => position + 1)
}

// Which of a day and a month is the month. A spreadsheet stands for a month by its first or last
// day, so the order needn't be known. A date such as 3/4 is refused.
fn month_among(first: Str, second: Str) -> Int? {
  if named_month(first) is some(named) { return named }
  if named_month(second) is some(named) { return named }

  (a, b) = (try first.parse_digits(10), try second.parse_digits(10))
  if 12 < max(a, b) <= 31 { min(a, b) } else if min(a, b) == 1 { max(a, b) } else { none }
}

// What is read of a row's first cell, and names the row in a refusal.
pub fn row_label(cell: Str) -> Str { cell.trim().first_bytes(max_bytes) }

pub fn sign_up_month(cell: Str) -> YearMonth? { read(row_label(cell)) }

// A column's month may have no other words, though a row's may. The word is in lower case.
pub fn is_date_word(word: Str) -> Bool { time_words.has(word) or named_month(word) is not none }

// `read` passes over whatever follows a date, so a count that stood there would be lost.
pub fn refuse_other_number(cell: Str) {
  if has_other_number(cell) {
    fail Unreadable {
      message: "“{cell.trim()}” has a number besides its month. Give each count its own cell, and put tabs or commas between cells, the same in every row.",
    }
  }
}

// Whether the cell begins with a month, and has a number besides its date and time of day.
pub fn has_other_number(cell: Str) -> Bool {
  text = unicode.trim(cell).lower_ascii()
  parts = parts_of(text)
  if not parts.any(it => it.end <= max_bytes and it.ends_month_in(text)) { return false }

  rest = parts[date_size(parts, text)..].filter(it => it.is_number())
  time_size(rest, text) < rest.size
}

fn parts_of(text: Str) -> List<Part> {
  var parts = List<Part>(), at = 0
  while at < text.size {
    end = max(text.bytes.skip(at, digits), text.bytes.skip(at, letters))
    if end > at and (text[at].is_digit() or named_month(text[at..end]) is not none) {
      parts.push(Part { gap: text[(parts.last()?.end else 0)..at], text: text[at..end], end })
    }

    at = max(end, at + 1)
  }

  parts
}

fn Part.is_number(self) -> Bool { @text[0].is_digit() }

fn Part.has_digits(self, size: Int) -> Bool { @is_number() and @text.size == size }

fn Part.is_up_to(self, most: Int) -> Bool {
  @text.size <= 2 and @text.parse_digits(10) is some(number) and number <= most
}

fn Part.ends_month_in(self, text: Str) -> Bool { read(text[..@end]) is not none }

// Whether just a date's own mark comes before it, and no comma or space.
fn Part.is_joined(self) -> Bool { @gap is "-" | "/" | "." }

fn Part.is_day_or_month(self) -> Bool {
  not @is_number() or (@is_up_to(31) and @gap.chars.all(mark => " \u{a0}-/.,".chars.has(mark)))
}

// How many of the parts are the date.
fn date_size(parts: [Part], text: Str) -> Size {
  match parts {
    [year, _, day, ..] if year.has_digits(4) and day.is_joined() and day.is_up_to(31) => 3
    [year, _, ..] if year.has_digits(4) => 2
    [_, year, ..] if year.has_digits(4) => 2
    [first, second, year, ..] if is_date(first, second, year) and year.ends_month_in(text) => 3
    [name, year, ..] if not name.is_number() and year.has_digits(2) => 2
    else => 0
  }
}

fn is_date(first: Part, second: Part, year: Part) -> Bool {
  // The second may be the year, and the third a count, as in "Mar 26, 60" and "Mar-26, 2000".
  may_be_count = second.has_digits(2)
    and not year.is_joined()
    and (year.has_digits(2) or (not first.is_number() and second.is_joined()))
  first.is_day_or_month() and second.is_day_or_month() and not may_be_count
}

// How many of the numbers after a date are its time of day, with any offset from UTC.
fn time_size(numbers: [Part], text: Str) -> Size {
  var size = clock_size(numbers, text)
  if size == 0 { return 0 }
  if numbers.get(size) is some(next) and next.is_fraction() { size += 1 }
  while numbers.get(size) is some(offset) and offset.is_offset() {
    size += 1
    if numbers.get(size) is some(minutes) and minutes.is_on_clock() { size += 1 }
  }

  size
}

// How many of the numbers are the hour, the minute and the second.
fn clock_size(numbers: [Part], text: Str) -> Size {
  hour = numbers.first() else return 0
  var size = 1
  while size < 3 and numbers.get(size) is some(next) and next.is_on_clock() { size += 1 }
  if hour.gap == "t" { return size }
  if not hour.is_up_to(24) { return 0 }

  // Unless AM or PM follows, 12 and 12.00 are counts, though 0.00 is midnight.
  end = numbers[size - 1].end
  after = unicode.trim(text[end..]).replace(".", "")
  if after.words().list() is ["am" | "pm", ..] { return size }
  count = reading.count(text[hour.end - hour.text.size..end]) else 0
  if size == 1 or count > 0 { 0 } else { size }
}

// Whether it is minutes or seconds.
fn Part.is_on_clock(self) -> Bool { @gap is ":" | "." | "h" and @has_digits(2) }

// After a comma, anything but a row of zeros could be a count.
fn Part.is_fraction(self) -> Bool {
  @gap == "." or (@gap == "," and @text.starts_with("000")) or (@gap == ":" and @has_digits(3))
}

fn Part.is_offset(self) -> Bool {
  ["+", "-", "−"].any(sign => @gap.ends_with(sign)) and (@is_up_to(14) or @has_digits(4))
}
