// The headings that a table may have, and what each says that its column holds.
import time { YearMonth }
import unicode
import ./month_cell
import ./reading { Unreadable }
import ./wording

const ad_spend_labels = [
  "ad spend", "spend", "ad cost", "advertising", "advertising spend", "advertising cost",
  "marketing spend",
]

// These have the sign-ups in a table that has no column headed "Sign-ups".
const size_labels = [
  "customers", "new customers", "subscribers", "new subscribers", "users", "new users",
  "new sign-ups", "new signups", "signed up", "size", "cohort size",
]

const month_labels = ["month", "sign-up month", "signed up", "cohort"]
const currency_endings = ["($)", "(€)", "(£)"]

// The only words that a heading may have beside its age.
const age_words = ["m", "mo", "mth", "month", "months", "age", "period", "after", "later"]

// What a column holds. `left_out` is for totals, notes and other costs.
pub type Heading = age(Int) | month(YearMonth) | ad_spend | left_out | missing

// Whether a column with this label is to be read under this heading, wherever it stands.
spec fn suits(heading: Heading, label: Str, table_has_sign_ups: Bool) -> Bool {
  if is_ad_spend(label) { return heading == :ad_spend }
  if mentions_cost(label) { return heading == :left_out }
  if is_sign_ups(label) { return heading == :age(0) }
  if period(label) is some(named) { return heading == named }
  if label.is_blank() { return heading == :missing }
  if is_size(label) and not table_has_sign_ups { return heading == :age(0) }
  heading == :left_out
}

pub fn read_header(labels: [Text]) -> List<Heading> {
  claim fails == (labels.count(label => is_ad_spend(label)) > 1)
  claim if succeeds {
    result.size == labels.size and every column, label in labels {
      suits(result[column], label, labels.any(other => is_sign_ups(other)))
    }
  }

  spends = labels.filter(label => is_ad_spend(label))
  if spends.size > 1 {
    fail Unreadable {
      message: "{wording.quoted(spends)} could each be the ad spend. Keep just one such heading.",
    }
  }

  has_sign_ups = labels.any(label => is_sign_ups(label))
  var headings = List<Heading>()
  for label in labels {
    if is_ad_spend(label) {
      headings.push(:ad_spend)
    } else if mentions_cost(label) {
      headings.push(:left_out)
    } else if is_sign_ups(label) {
      headings.push(:age(0))
    } else if period(label) is some(heading) {
      headings.push(heading)
    } else if label.is_blank() {
      headings.push(:missing)
    } else {
      headings.push(if is_size(label) and not has_sign_ups { :age(0) } else { :left_out })
    }
  }

  headings
}

// A label as it is matched by name. A database writes an underscore for a space.
pub fn name_in(label: Str) -> Text { unicode.trim(label.replace("_", " ")).lower_ascii() }

fn is_ad_spend(label: Str) -> Bool {
  name = name_in(label)
  ending = currency_endings.first_where(it => name.ends_with(it)) else ""
  ad_spend_labels.has(unicode.trim(name[..name.size - ending.size]))
}

pub fn mentions_cost(label: Str) -> Bool {
  lowered = label.lower_ascii()
  ["spend", "cost", "advert"].any(word => lowered.contains(word))
}

pub fn is_month_label(label: Str) -> Bool { month_labels.has(name_in(label)) }

pub fn is_summary(label: Str) -> Bool {
  name_in(label) is "total" | "totals" | "grand total" | "average"
}

pub fn is_sign_ups(label: Str) -> Bool { name_in(label) is "sign-ups" | "sign ups" | "signups" }

pub fn is_size(label: Str) -> Bool { size_labels.has(name_in(label)) }

// Reads a heading such as "Mar 2026", "Month 3", "M3" or "3", but not "LTV 3" or "Week 3".
pub fn period(label: Str) -> Heading? {
  claim if result is some(heading) { heading is :age(_) | :month(_) }

  words = words_in(label)
  if month_cell.read(label) is some(month) {
    is_plain = words.all(word => month_cell.is_date_word(word))
    return if is_plain { :month(month) } else { none }
  }

  if not words.all(word => age_words.has(word)) { return none }
  start = try label.bytes.find_where(byte => byte.is_digit())
  end = try label.bytes.find_last_where(byte => byte.is_digit())
  :age(try label[start..end + 1].parse_digits(10))
}

// What a label says apart from its numbers, such as 3 or 3rd, and its punctuation.
fn words_in(label: Str) -> List<Text> {
  var spaced = label.lower_ascii()
  for mark in "0123456789+-_/.,:#()'’\u{a0}".chars { spaced = spaced.replace("{mark}", " ") }

  spaced.words()
    .list()
    .filter(word => word is not "st" | "nd" | "rd" | "th")
    .map(word => Text(word))
}
