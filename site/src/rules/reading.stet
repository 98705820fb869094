// Reads counts, amounts and months as people and their spreadsheets write them.
import time { YearMonth }
import unicode
import ./triangle { Cents, Count, Money }

const month_names = [
  "january", "february", "march", "april", "may", "june", "july", "august", "september", "october",
  "november", "december",
]

const thousands_marks = [",", ".", " ", "'", "’", "\u{a0}", "\u{202f}"]
const blank_marks = ["", "-", "–", "—", "n/a", "#n/a", "na", "nan", "null"]

pub data NotACount { typed: Text }

pub fn NotACount.message(self) -> Text {
  if @typed.has('%') {
    "“{@typed}” is a percentage, and the triangle needs numbers of subscribers."
  } else {
    "“{@typed}” isn’t a whole number from 0 to {triangle.max_count.with_commas()}."
  }
}

// A download marks each projection with ~, so that one is never read back as a count.
pub fn is_blank(text: Str) -> Bool {
  trimmed = unicode.trim(text)
  trimmed.starts_with("~") or blank_marks.any(mark => trimmed.equals_no_case_ascii(mark))
}

// What a cell holds, which is none if it is blank.
pub fn entry(text: Str) -> Count? {
  // Text that isn't a blank is a count or is refused, and is never passed over.
  claim if succeeds { (result is none) == is_blank(text) }

  if is_blank(text) { return none }
  count(text) else fail NotACount { typed: unicode.trim(text).first_bytes(40) }
}

pub fn count(text: Str) -> Count? { Count.of(try total(text)) }

// A number of subscribers in all, which can be more than one intake may have.
pub fn total(text: Str) -> Int? {
  (whole, hundredths) = try number(text)
  if hundredths == 0 { whole } else { none }
}

pub fn money(text: Str) -> Money? {
  (whole, hundredths) = try number(text.replace("$", "").replace("€", "").replace("£", ""))
  Money.of(try Cents.read("{whole}.{hundredths.zero_pad(2)}"))
}

// A mark before one or two last digits is a decimal mark, and one before three groups thousands.
fn number(text: Str) -> (Int, Int)? {
  trimmed = unicode.trim(text)
  if trimmed.replace(",", ".").find_last('.') is some(at) and trimmed.size - at is 2 | 3 {
    hundredths = try trimmed[at + 1..].pad_end(2, fill: '0').parse_digits(10)
    return (try whole_number(trimmed[..at]), hundredths)
  }

  (try whole_number(trimmed), 0)
}

fn whole_number(text: Str) -> Int? {
  mark = thousands_marks.first_where(it => text.contains(it)) else return text.parse_digits(10)
  groups = text.split_text(mark).list()
  is_grouped = 1 <= groups[0].size <= 3 and groups[1..].all(group => group.size == 3)
  if is_grouped and not text.starts_with("0") { groups.join("").parse_digits(10) } else { none }
}

// Reads 2026-03, 2026-03-01, 03/2026, Mar 2026, Mar-26, 1 March 2026, 3/1/2026 and the like.
pub fn month(text: Str) -> YearMonth? {
  var spaced = unicode.trim(text).lower_ascii()
  for mark in ["-", "/", ".", ",", "'", "’", "\u{a0}"] { spaced = spaced.replace(mark, " ") }

  match spaced.words().list() {
    [year, name, ..] if year.size == 4 and year[0].is_digit() => dated(year, try month_number(name))
    [name, year] if year.size == 2 => dated("20{year}", try named_month(name))
    [name, year] => dated(year, try month_number(name))
    // A number such as 1,005.00 has three parts too.
    [first, second, year, ..] if number(text) is none => {
      dated(if year.size == 2 { "20{year}" } else { year }, try month_among(first, second))
    }
    else => none
  }
}

fn dated(year_text: Str, number_in_year: Int) -> YearMonth? {
  year = try year_text.parse_digits(10)
  if 1900 <= year <= 2199 and 1 <= number_in_year <= 12 {
    YearMonth { year, month: number_in_year }
  } else {
    none
  }
}

fn month_number(word: Str) -> Int? { named_month(word) else try word.parse_digits(10) }

pub fn named_month(word: Str) -> Int? {
  if word.size < 3 { return none }
  month_names.find_where(name => name.starts_with(word)).map(position => position + 1)
}

// Which of a day and a month is the month. A spreadsheet stands for a month by its first or last
// day, so the order needn't be known. A date such as 3/4 is refused.
fn month_among(first: Str, second: Str) -> Int? {
  if named_month(first) is some(named) { return named }
  if named_month(second) is some(named) { return named }

  (a, b) = (try first.parse_digits(10), try second.parse_digits(10))
  if 12 < max(a, b) <= 31 { min(a, b) } else if min(a, b) == 1 { max(a, b) } else { none }
}
