// What each stage of placing a table tells the next one about a Row.
part of placing

spec fn Row.is_read_from(self, line: [Text], headings: [Heading]) -> Bool {
  month_in(line) == @month
    and @ad_spend == spend_in(line, headings, line.size)
    and (every age, count in @counts {
      0 <= age <= 240 and gives_count(line, headings, @month, age, count)
    })
    and every column in 1..line.size { @has_cell(line[column], heading_of(headings, column)) }
}

// Whether a cell is accounted for. Only a zero may come before the sign-ups.
spec fn Row.has_cell(self, cell: Str, heading: Heading) -> Bool {
  if not is_filled(cell) or heading == :left_out { return true }
  if heading == :ad_spend { return money_in(cell) is not none }
  (some(age), some(count)) = (age_under(heading, @month), count_in(cell)) else return false
  if age < 0 { count == 0 } else { age <= 240 and @counts.get(age) == count }
}

// Whether this is the whole row up to `last_age`, and all that was cut off after that is zeros.
spec fn Row.is_cut_from(self, whole: Row, last_age: Int) -> Bool {
  @month == whole.month
    and @ad_spend == whole.ad_spend
    and (every age, count in @counts { age <= last_age and whole.counts.get(age) == count })
    and every age, count in whole.counts {
      if age <= last_age { @counts.get(age) == count } else { count == 0 }
    }
}

spec fn Row.ends_by(self, last_age: Int, least: Int) -> Bool {
  last_age >= 0 and every age, count in @counts { count < least or age <= last_age }
}

// Whether the row for this month has just these counts and this ad spend.
spec fn Row.is_placed_in(self, counts: Triangle) -> Bool {
  row = months_between(counts.first_month, @month)
  0 <= row < counts.intakes.size
    and counts.intakes[row].ad_spend == @ad_spend
    and every cell: Place {
      cell.row != row or counts.count(cell) == @counts.get(cell.age)
    }
}

spec fn is_blank_row(counts: Triangle, row: Size) -> Bool {
  row < counts.intakes.size
    and counts.intakes[row].ad_spend is none
    and every cell: Place { cell.row != row or counts.count(cell) is none }
}
