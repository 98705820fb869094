// The counts that a person has typed or pasted. A projected figure has no place in these types, so
// nothing that is worked out from a Triangle can depend on one.
import json { Json }
import time { YearMonth }

// Ten years. The limit also stops a mistyped year from making a grid of a million cells.
pub const max_months = 120
pub const max_count = 999_999_999

pub type Count = Int where 0 <= it <= max_count
pub type MonthCount = Int where 1 <= it <= max_months, "Enter from 1 to 120 months."
pub type Cents = Decimal(2)

pub type Money = Cents
  where 0 <= it <= 999_999_999_999, "Enter an amount from 0 to 999,999,999,999."

// A cell's row, and its age in months. Age 0 is the sign-up month itself.
pub data Place { row: Size, age: Size }

// The customers who signed up in one month. `counts` has how many were paying at each age.
pub data Intake { counts: List<Count?>, ad_spend: Money? = none }

// Calendar months are numbered from 0, which is `first_month`. So a cell's is its row plus its age.
pub type Triangle {
  pub readonly first_month: YearMonth,
  pub readonly months: MonthCount,
  pub readonly intakes: List<Intake>,
}
  claim 1 <= @intakes.size <= @months
  // Every row ends at the same calendar month, so there is nowhere to keep a future count.
  claim every row, intake in @intakes { intake.counts.size == @months - row }

pub Triangle is Json

pub fn Triangle.blank(first_month: YearMonth, months: MonthCount, rows: Size) -> Triangle {
  require 1 <= rows <= months

  claim result.first_month == first_month
    and result.months == months
    and result.intakes.size == rows
  claim every place: Place { result.count(place) is none }
  claim every intake in result.intakes { intake.ad_spend is none }

  intakes = List.filled_by(rows, row => blank_intake(months - row))
  Triangle { first_month, months, intakes }
}

fn blank_intake(ages: Size) -> Intake { Intake { counts: List.filled_by(ages, _ => none) } }

pub fn Triangle.month(self, number: Int) -> YearMonth {
  @first_month.plus_months(number) else panic("no month is read with a year near 9999")
}

pub fn Triangle.latest(self) -> Size { @months - 1 }

// Whether the place is in a month that has happened, and so can hold a count.
pub fn Triangle.has(self, place: Place) -> Bool {
  place.row < @intakes.size and place.row + place.age < @months
}

pub fn Triangle.count(self, place: Place) -> Count? {
  if @has(place) { @intakes[place.row].counts[place.age] } else { none }
}

pub spec fn Triangle.has_shape_of(self, other: Triangle) -> Bool {
  @first_month == other.first_month
    and @months == other.months
    and @intakes.size == other.intakes.size
}

pub spec fn Triangle.differs_only_in_counts(self, other: Triangle) -> Bool {
  @has_shape_of(other)
    and every row, intake in @intakes { intake.ad_spend == other.intakes[row].ad_spend }
}

pub fn Triangle.set_count(edit self, place: Place, count: Count?) {
  require @has(place)

  claim @count(place) == count
  claim every other: Place { other == place or @count(other) == (old self).count(other) }
  claim @differs_only_in_counts(old self)

  @intakes[place.row].counts[place.age] = count
}

pub fn Triangle.set_ad_spend(edit self, row: Size, spend: Money?) {
  require row < @intakes.size

  claim every place: Place { @count(place) == (old self).count(place) }
  claim @has_shape_of(old self)
  claim every other, intake in @intakes {
    intake.ad_spend == if other == row { spend } else { (old @intakes)[other].ad_spend }
  }

  @intakes[row].ad_spend = spend
}

// Opens the next calendar month, and adds a row. The new cells are blank, whatever was projected.
pub fn Triangle.add_month(edit self) {
  require @months < max_months

  claim @months == old @months + 1
  claim every place: Place { @count(place) == (old self).count(place) }
  claim @first_month == old @first_month and @intakes.size == old @intakes.size + 1
  claim every row, intake in @intakes { intake.ad_spend == (old @intakes).get(row)?.ad_spend }

  for edit intake in @intakes { intake.counts.push(none) }
  @months += 1
  @intakes.push(blank_intake(@months - @intakes.size))
}

// A pasted table's rows can stop before its latest month. Each later month gets an empty one.
pub fn Triangle.add_missing_rows(edit self) {
  claim @first_month == old @first_month and @months == old @months and @intakes.size == @months
  claim every place: Place { @count(place) == (old self).count(place) }
  claim every row, intake in @intakes { intake.ad_spend == (old @intakes).get(row)?.ad_spend }

  for row in @intakes.size..@months { @intakes.push(blank_intake(@months - row)) }
}

pub fn Triangle.remove_month(edit self) {
  require @months > 1

  claim @months == old @months - 1
  claim every place: Place {
    place.row + place.age >= @months or @count(place) == (old self).count(place)
  }

  claim @first_month == old @first_month and @intakes.size == min(old @intakes.size, @months)
  claim every row, intake in @intakes { intake.ad_spend == (old @intakes)[row].ad_spend }

  @months -= 1
  @intakes.truncate(@months)
  for edit intake in @intakes { _ = intake.counts.pop() }
}

pub type Flag = too_high | too_low

// The first age from this one on that has a count, or else the end of the row.
spec fn next_counted(counts: [Count?], age: Int) -> Int {
  require 0 <= age <= counts.size

  claim age <= result <= counts.size
  claim result == counts.size or counts[result] is not none
  claim every skipped in age..result { counts[skipped] is none }

  if age == counts.size or counts[age] is not none { age } else { next_counted(counts, age + 1) }
}

// The next two counts after this age, skipping blanks.
pub fn next_two(counts: [Count?], age: Size) -> (Count, Count)? {
  require age < counts.size

  spec near = next_counted(counts, age + 1)
  spec far = if near < counts.size { next_counted(counts, near + 1) } else { near }
  claim (result is none) == (far == counts.size)
  claim if result is some(pair) { counts[near] == pair.0 and counts[far] == pair.1 }

  var first: Count? = none
  for later in age + 1..counts.size {
    invariant later <= far and first == if later <= near { none } else { counts[near] }

    count = counts[later] else continue
    if first is some(found) { return (found, count) }
    first = count
  }

  none
}

// What is wrong with the count at this age, if `ceiling` is the last unflagged count before it.
fn judge(counts: [Count?], age: Size, ceiling: Count?) -> Flag? {
  require age < counts.size

  (some(count), some(most)) = (counts[age], ceiling) else return none
  if count > most { return :too_high }
  (first, second) = try next_two(counts, age)
  if count < first <= most and count < second <= most { :too_low } else { none }
}

spec fn last_unflagged(counts: [Count?], age: Size) -> Count? {
  require age <= counts.size

  claim result is none or any earlier in 0..age { counts[earlier] == result }

  if age == 0 { return none }
  before = last_unflagged(counts, age - 1)
  is_unflagged = counts[age - 1] is not none and judge(counts, age - 1, before) is none
  if is_unflagged { counts[age - 1] } else { before }
}

// A group can only shrink, so where a row rises, one of its counts is wrong. This guesses which.
pub fn flag_at(counts: [Count?], age: Size) -> Flag? {
  require age < counts.size

  claim result == judge(counts, age, last_unflagged(counts, age))

  // Nearly every count is in no rise, and ruling that out is quicker than judging the row.
  if contradicted_age(counts, age) is none and judge(counts, age, max_count) is none { return none }

  var ceiling: Count? = none
  for earlier in 0..age {
    invariant ceiling == last_unflagged(counts, earlier)

    if counts[earlier] is not none and judge(counts, earlier, ceiling) is none {
      ceiling = counts[earlier]
    }
  }

  judge(counts, age, ceiling)
}

pub fn is_flagged(counts: [Count?], age: Size) -> Bool {
  require age < counts.size

  flag_at(counts, age) is not none
}

// Of any two counts in a row where the later is higher, at least one is flagged.
pub proof fn every_rise_is_flagged(counts: [Count?], earlier: Size, later: Size) {
  require earlier < later < counts.size

  claim if counts[earlier] is some(before) and counts[later] is some(after) and after > before {
    is_flagged(counts, earlier) or is_flagged(counts, later)
  }

  if counts[earlier] is some(before) and not is_flagged(counts, earlier) {
    prove every age in earlier + 1..later + 1 {
      last_unflagged(counts, age) is some(most) and most <= before
    }
  }
}

// A flag needs an earlier count and a rise. So a first count has none, nor a row that never rises.
pub proof fn only_a_rise_is_flagged(counts: [Count?], age: Size) {
  require age < counts.size and is_flagged(counts, age)

  claim any earlier in 0..age { counts[earlier] is not none }
  claim counts[age] is some(count)
    and if flag_at(counts, age) == :too_high {
      any earlier in 0..age { counts[earlier] is some(before) and before < count }
    } else {
      any later in age + 1..counts.size { counts[later] is some(after) and count < after }
    }
}

// The nearest earlier age whose count is lower than this one's.
pub fn contradicted_age(counts: [Count?], age: Size) -> Size? {
  require age < counts.size

  count = try counts[age]
  counts[..age].find_last_where(earlier => earlier is some(before) and before < count)
}

// The count at this age, unless it is missing or flagged.
pub fn sound_count(counts: [Count?], age: Size) -> Count? {
  claim if result is some(count) {
    counts[age] == count and every earlier in 0..age {
      is_flagged(counts, earlier) or count <= (counts[earlier] else count)
    }
  }

  claim (result is none) == (age >= counts.size or counts[age] is none or is_flagged(counts, age))

  if age >= counts.size or is_flagged(counts, age) { return none }
  prove every earlier in 0..age {
    if counts[age] is some(count) {
      is_flagged(counts, earlier) or count <= (counts[earlier] else count)
    }
  } by {
    every_rise_is_flagged(counts, earlier, age)
  }

  counts[age]
}

pub fn Intake.flagged_ages(self, flag: Flag) -> List<Size> {
  var ages = List<Size>()
  for age in 0..@counts.size {
    if flag_at(@counts, age) == flag { ages.push(age) }
  }

  ages
}

pub fn Triangle.flagged_total(self, flag: Flag) -> Int {
  @intakes.sum(intake => intake.flagged_ages(flag).size)
}

// Whether every intake that had begun by this calendar month has a sound count for it. A row with
// no counts at all is taken to be a month without sign-ups.
pub fn Triangle.is_fully_counted(self, month: Size) -> Bool {
  for row, intake in @intakes {
    is_due = row <= month and intake.has_counts()
    if is_due and sound_count(intake.counts, month - row) is none { return false }
  }

  true
}

pub fn Intake.has_counts(self) -> Bool {
  claim result == not every count in @counts { count is none }

  @counts.any(count => count is not none)
}

// Each age that has a sound count, with that count as a share of the sign-ups.
pub fn Intake.shares_left(self) -> List<(Int, F64)> {
  sign_ups = @counts[0] else 0
  var shares = List<(Int, F64)>()
  for age in 0..@counts.size {
    if sign_ups > 0 and sound_count(@counts, age) is some(count) {
      shares.push((age, F64(count) / F64(sign_ups)))
    }
  }

  shares
}
