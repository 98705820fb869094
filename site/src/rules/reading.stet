// Reads counts and amounts as people and their spreadsheets write them.
import unicode
import ./triangle { Cents, Count, Money }

const thousands_marks = [",", ".", " ", "'", "’", "\u{a0}", "\u{202f}"]
const blank_marks = ["", "-", "–", "—", "n/a", "#n/a", "na", "nan", "null"]

// Why an entry, a block or a table is refused, in words for the person who gave it.
pub data Unreadable { message: Text }

pub data NotACount { typed: Text }

pub fn NotACount.message(self) -> Text {
  if @typed.has('%') {
    "“{@typed}” is a percentage, and the triangle needs numbers of subscribers."
  } else {
    "“{@typed}” isn’t a whole number from 0 to {triangle.max_count.with_commas()}."
  }
}

// A download marks each projection with ~, so that one is never read back as a count.
pub fn is_blank(text: Str) -> Bool {
  trimmed = unicode.trim(text)
  trimmed.starts_with("~") or blank_marks.any(mark => trimmed.equals_no_case_ascii(mark))
}

// What a cell holds, which is none if it is blank.
pub fn entry(text: Str) -> Count? {
  // Text that isn't a blank is a count or is refused, and is never passed over.
  claim if succeeds { (result is none) == is_blank(text) }

  if is_blank(text) { return none }
  count(text) else fail NotACount { typed: unicode.trim(text).first_bytes(40) }
}

pub fn count(text: Str) -> Count? { Count.of(try total(text)) }

// A number of subscribers in all, which can be more than one intake may have.
pub fn total(text: Str) -> Int? {
  (whole, hundredths) = try number(text)
  if hundredths == 0 { whole } else { none }
}

pub fn money(text: Str) -> Money? {
  (whole, hundredths) = try number(text.replace("$", "").replace("€", "").replace("£", ""))
  Money.of(try Cents.read("{whole}.{hundredths.zero_pad(2)}"))
}

pub fn is_number(text: Str) -> Bool { number(text) is not none }

// A mark before one or two last digits is a decimal mark, and one before three groups thousands.
fn number(text: Str) -> (Int, Int)? {
  trimmed = unicode.trim(text)
  if trimmed.replace(",", ".").find_last('.') is some(at) and trimmed.size - at is 2 | 3 {
    hundredths = try trimmed[at + 1..].pad_end(2, fill: '0').parse_digits(10)
    return (try whole_number(trimmed[..at]), hundredths)
  }

  (try whole_number(trimmed), 0)
}

fn whole_number(text: Str) -> Int? {
  mark = thousands_marks.first_where(it => text.contains(it)) else return text.parse_digits(10)
  groups = text.split_text(mark).list()
  is_grouped = 1 <= groups[0].size <= 3 and groups[1..].all(group => group.size == 3)
  if is_grouped and not text.starts_with("0") { groups.join("").parse_digits(10) } else { none }
}
