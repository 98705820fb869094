// The counts that a person has typed or pasted. A projected figure has no place in these types, so
// nothing that is worked out from a Triangle can depend on one.
import json { Json }
import time { YearMonth }

// Ten years. The limit also stops a mistyped year from making a grid of a million cells.
pub const max_months = 120
pub const max_count = 999_999_999

pub type Count = Int where 0 <= it <= max_count
pub type MonthCount = Int where 1 <= it <= max_months, "Enter from 1 to 120 months."
pub type Cents = Decimal(2)

pub type Money = Cents
  where 0 <= it <= 999_999_999_999, "Enter an amount from 0 to 999,999,999,999."

// A cell's row, and its age in months. Age 0 is the sign-up month itself.
pub data Place { row: Size, age: Size }

// The customers who signed up in one month. `counts` has how many were paying at each age.
pub data Intake { counts: List<Count?>, ad_spend: Money? = none }

// Calendar months are numbered from 0, which is `first_month`. So a cell's is its row plus its age.
pub type Triangle {
  pub readonly first_month: YearMonth,
  pub readonly months: MonthCount,
  pub readonly intakes: List<Intake>,
}
  claim 1 <= @intakes.size <= @months
  // Every row ends at the same calendar month, so there is nowhere to keep a future count.
  claim every row, intake in @intakes { intake.counts.size == @months - row }

pub Triangle is Json

pub fn Triangle.blank(first_month: YearMonth, months: MonthCount, rows: Size) -> Triangle {
  require 1 <= rows <= months

  claim result.first_month == first_month
    and result.months == months
    and result.intakes.size == rows
  claim every place: Place { result.count(place) is none }
  claim every intake in result.intakes { intake.ad_spend is none }

  intakes = List.filled_by(rows, row => blank_intake(months - row))
  Triangle { first_month, months, intakes }
}

fn blank_intake(ages: Size) -> Intake { Intake { counts: List.filled_by(ages, _ => none) } }

pub fn Intake.has_counts(self) -> Bool {
  claim result == not every count in @counts { count is none }

  @counts.any(count => count is not none)
}

pub fn Triangle.month(self, number: Int) -> YearMonth {
  @first_month.plus_months(number) else panic("no month is read with a year near 9999")
}

pub fn Triangle.latest(self) -> Size { @months - 1 }

// Whether the place is in a month that has happened, and so can hold a count.
pub fn Triangle.has(self, place: Place) -> Bool {
  place.row < @intakes.size and place.row + place.age < @months
}

pub fn Triangle.count(self, place: Place) -> Count? {
  if @has(place) { @intakes[place.row].counts[place.age] } else { none }
}

pub spec fn Triangle.has_shape_of(self, other: Triangle) -> Bool {
  @first_month == other.first_month
    and @months == other.months
    and @intakes.size == other.intakes.size
}

pub spec fn Triangle.differs_only_in_counts(self, other: Triangle) -> Bool {
  @has_shape_of(other)
    and every row, intake in @intakes { intake.ad_spend == other.intakes[row].ad_spend }
}

pub fn Triangle.set_count(edit self, place: Place, count: Count?) {
  require @has(place)

  claim @count(place) == count
  claim every other: Place { other == place or @count(other) == (old self).count(other) }
  claim @differs_only_in_counts(old self)

  @intakes[place.row].counts[place.age] = count
}

pub fn Triangle.set_ad_spend(edit self, row: Size, spend: Money?) {
  require row < @intakes.size

  claim every place: Place { @count(place) == (old self).count(place) }
  claim @has_shape_of(old self)
  claim every other, intake in @intakes {
    intake.ad_spend == if other == row { spend } else { (old @intakes)[other].ad_spend }
  }

  @intakes[row].ad_spend = spend
}

// Opens the next calendar month, and adds a row. The new cells are blank, whatever was projected.
pub fn Triangle.add_month(edit self) {
  require @months < max_months

  claim @months == old @months + 1
  claim every place: Place { @count(place) == (old self).count(place) }
  claim @first_month == old @first_month and @intakes.size == old @intakes.size + 1
  claim every row, intake in @intakes { intake.ad_spend == (old @intakes).get(row)?.ad_spend }

  for edit intake in @intakes { intake.counts.push(none) }
  @months += 1
  @intakes.push(blank_intake(@months - @intakes.size))
}

// A pasted table's rows can stop before its latest month. Each later month gets an empty one.
pub fn Triangle.add_missing_rows(edit self) {
  claim @first_month == old @first_month and @months == old @months and @intakes.size == @months
  claim every place: Place { @count(place) == (old self).count(place) }
  claim every row, intake in @intakes { intake.ad_spend == (old @intakes).get(row)?.ad_spend }

  for row in @intakes.size..@months { @intakes.push(blank_intake(@months - row)) }
}

pub fn Triangle.remove_month(edit self) {
  require @months > 1

  claim @months == old @months - 1
  claim every place: Place {
    place.row + place.age >= @months or @count(place) == (old self).count(place)
  }

  claim @first_month == old @first_month and @intakes.size == min(old @intakes.size, @months)
  claim every row, intake in @intakes { intake.ad_spend == (old @intakes)[row].ad_spend }

  @months -= 1
  @intakes.truncate(@months)
  for edit intake in @intakes { _ = intake.counts.pop() }
}
