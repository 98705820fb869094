// A group can only shrink, so a row that rises has a wrong count in it. This is the rule for which
// count is flagged, and so for which are sound enough to estimate from.
import ./triangle { Count, Intake, Triangle }

pub type Flag = too_high | too_low

// The first age from this one on that has a count, or else the end of the row.
spec fn next_counted(counts: [Count?], age: Int) -> Int {
  require 0 <= age <= counts.size

  claim age <= result <= counts.size
  claim result == counts.size or counts[result] is not none
  claim every skipped in age..result { counts[skipped] is none }

  if age == counts.size or counts[age] is not none { age } else { next_counted(counts, age + 1) }
}

// The next two counts after this age, skipping blanks.
pub fn next_two(counts: [Count?], age: Size) -> (Count, Count)? {
  require age < counts.size

  spec near = next_counted(counts, age + 1)
  spec far = if near < counts.size { next_counted(counts, near + 1) } else { near }
  claim (result is none) == (far == counts.size)
  claim if result is some(pair) { counts[near] == pair.0 and counts[far] == pair.1 }

  var first: Count? = none
  for later in age + 1..counts.size {
    invariant later <= far and first == if later <= near { none } else { counts[near] }

    count = counts[later] else continue
    if first is some(found) { return (found, count) }
    first = count
  }

  none
}

// What is wrong with the count at this age, if `ceiling` is the last unflagged count before it.
fn judge(counts: [Count?], age: Size, ceiling: Count?) -> Flag? {
  require age < counts.size

  (some(count), some(most)) = (counts[age], ceiling) else return none
  if count > most { return :too_high }
  (first, second) = try next_two(counts, age)
  if count < first <= most and count < second <= most { :too_low } else { none }
}

spec fn last_unflagged(counts: [Count?], age: Size) -> Count? {
  require age <= counts.size

  claim result is none or any earlier in 0..age { counts[earlier] == result }

  if age == 0 { return none }
  before = last_unflagged(counts, age - 1)
  is_unflagged = counts[age - 1] is not none and judge(counts, age - 1, before) is none
  if is_unflagged { counts[age - 1] } else { before }
}

// Where a row rises, this guesses which of its counts is the wrong one.
pub fn flag_at(counts: [Count?], age: Size) -> Flag? {
  require age < counts.size

  claim result == judge(counts, age, last_unflagged(counts, age))

  // Nearly every count is in no rise, and ruling that out is quicker than judging the row.
  if contradicted_age(counts, age) is none and judge(counts, age, triangle.max_count) is none {
    return none
  }

  var ceiling: Count? = none
  for earlier in 0..age {
    invariant ceiling == last_unflagged(counts, earlier)

    if counts[earlier] is not none and judge(counts, earlier, ceiling) is none {
      ceiling = counts[earlier]
    }
  }

  judge(counts, age, ceiling)
}

pub fn is_flagged(counts: [Count?], age: Size) -> Bool {
  require age < counts.size

  flag_at(counts, age) is not none
}

// Of any two counts in a row where the later is higher, at least one is flagged.
pub proof fn every_rise_is_flagged(counts: [Count?], earlier: Size, later: Size) {
  require earlier < later < counts.size

  claim if counts[earlier] is some(before) and counts[later] is some(after) and after > before {
    is_flagged(counts, earlier) or is_flagged(counts, later)
  }

  if counts[earlier] is some(before) and not is_flagged(counts, earlier) {
    prove every age in earlier + 1..later + 1 {
      last_unflagged(counts, age) is some(most) and most <= before
    }
  }
}

// A flag needs an earlier count and a rise. So a first count has none, nor a row that never rises.
pub proof fn only_a_rise_is_flagged(counts: [Count?], age: Size) {
  require age < counts.size and is_flagged(counts, age)

  claim any earlier in 0..age { counts[earlier] is not none }
  claim counts[age] is some(count)
    and if flag_at(counts, age) == :too_high {
      any earlier in 0..age { counts[earlier] is some(before) and before < count }
    } else {
      any later in age + 1..counts.size { counts[later] is some(after) and count < after }
    }
}

// The nearest earlier age whose count is lower than this one's.
pub fn contradicted_age(counts: [Count?], age: Size) -> Size? {
  require age < counts.size

  count = try counts[age]
  counts[..age].find_last_where(earlier => earlier is some(before) and before < count)
}

// The count at this age, unless it is missing or flagged.
pub fn sound_count(counts: [Count?], age: Size) -> Count? {
  claim if result is some(count) {
    counts[age] == count and every earlier in 0..age {
      is_flagged(counts, earlier) or count <= (counts[earlier] else count)
    }
  }

  claim (result is none) == (age >= counts.size or counts[age] is none or is_flagged(counts, age))

  if age >= counts.size or is_flagged(counts, age) { return none }
  prove every earlier in 0..age {
    if counts[age] is some(count) {
      is_flagged(counts, earlier) or count <= (counts[earlier] else count)
    }
  } by {
    every_rise_is_flagged(counts, earlier, age)
  }

  counts[age]
}

pub fn flagged_ages(intake: Intake, flag: Flag) -> List<Size> {
  var ages = List<Size>()
  for age in 0..intake.counts.size {
    if flag_at(intake.counts, age) == flag { ages.push(age) }
  }

  ages
}

pub fn flagged_total(counts: Triangle, flag: Flag) -> Int {
  counts.intakes.sum(intake => flagged_ages(intake, flag).size)
}

// Whether every intake that had begun by this calendar month has a sound count for it. A row with
// no counts at all is taken to be a month without sign-ups.
pub fn is_fully_counted(counts: Triangle, month: Size) -> Bool {
  for row, intake in counts.intakes {
    is_due = row <= month and intake.has_counts()
    if is_due and sound_count(intake.counts, month - row) is none { return false }
  }

  true
}
