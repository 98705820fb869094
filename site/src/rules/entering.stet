// What is typed or pasted into a cell of the grid. Only there may an entry give the month's
// cancellations, and not who is left. It is turned into a count at once, and never kept.
import unicode
import ./reading { NotACount, Unreadable }
import ./triangle { Count, Place, Triangle }
import ./wording

pub type Entry = blank | paying(Count) | canceled(Count)

// What follows the minus, if the text begins with one.
pub fn after_minus(text: Str) -> Str? {
  trimmed = unicode.trim(text)
  trimmed.strip_prefix("-") else try trimmed.strip_prefix("−")
}

pub fn read(text: Str) -> Entry {
  // With no minus, it is read as a table's cell is.
  claim if after_minus(text) returns none {
    if succeeds {
      reading.entry(text) returns count
        and result == if count is some(it) { :paying(it) } else { :blank }
    } else {
      not (reading.entry(text) returns _)
    }
  }

  // A minus is never dropped, and what follows it is never passed over.
  claim if after_minus(text) returns some(number) and reading.count(number) returns count {
    succeeds == (number.is_empty() or count is not none)
      and if succeeds {
        if number.is_empty() {
          result == :blank
        } else {
          result is :canceled(gone) and count == gone
        }
      }
  }

  number = after_minus(text) else {
    count = reading.entry(text) catch problem { fail Unreadable { message: problem.message() } }
    return if count is some(paying) { :paying(paying) } else { :blank }
  }

  if number.is_empty() { return :blank }
  canceled = reading.count(number) else fail Unreadable {
    message: "After the minus, {NotACount { typed: number.first_bytes(40) }.message()}",
  }

  :canceled(canceled)
}

// Whether this is the count that the entry stands for in that place. Those who canceled and those
// who are left add up to the count in the month before.
pub spec fn Entry.gives(self, count: Count?, place: Place, counts: Triangle) -> Bool {
  match self {
    :blank => count is none
    :paying(typed) => count == typed
    :canceled(gone) => {
      place.age > 0
        and counts.count(Place { ..place, age: place.age - 1 }) is some(before)
        and count is some(left)
        and left + gone == before
    }
  }
}

// The count that an entry puts in a place.
pub fn Entry.count_at(self, place: Place, counts: Triangle) -> Count? {
  spec before = if place.age == 0 {
    none
  } else {
    counts.count(Place { ..place, age: place.age - 1 })
  }

  claim fails == (self is :canceled(gone) and not (before is some(paying) and gone <= paying))
  claim if succeeds { @gives(result, place, counts) }

  // Cancellations never empty a cell or make a group grow, and never rest on a projection.
  claim if succeeds and self is :canceled(_) {
    result is some(left) and before is some(typed) and left <= typed
  }

  match self {
    :blank => none
    :paying(count) => count
    :canceled(count) => remaining(count, place, counts)
  }
}

// A blank on the left may show a projection, but a count made from that would feed the rates.
fn remaining(canceled: Count, place: Place, counts: Triangle) -> Count {
  if place.age == 0 {
    fail refusal(place, counts, "a sign-ups cell can’t take cancellations")
  }

  before = counts.count(Place { ..place, age: place.age - 1 })
    else fail refusal(place, counts, "the cell to its left has no count to take cancellations from")
  if canceled > before {
    numbers = "{canceled.with_commas()} of {before.with_commas()}"
    fail refusal(place, counts, "more would cancel than were paying ({numbers})")
  }

  before - canceled
}

fn refusal(place: Place, counts: Triangle, reason: Str) -> Unreadable {
  Unreadable { message: "{wording.scope_name(:cell(place), counts)}: {reason}." }
}
