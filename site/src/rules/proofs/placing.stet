// What each stage of placing a table tells the next one, and the lemmas that join the stages up.
part of placing

spec fn Row.is_read_from(self, line: [Text], headings: [Heading]) -> Bool {
  opaque

  month_in(line) == @month
    and @ad_spend == spend_in(line, headings, line.size)
    and (every age, count in @counts {
      0 <= age <= 240 and gives_count(line, headings, @month, age, count)
    })
    and every column in 1..line.size { @has_cell(line[column], heading_of(headings, column)) }
}

// Whether a cell is accounted for. Only a zero may come before the sign-ups.
spec fn Row.has_cell(self, cell: Str, heading: Heading) -> Bool {
  if not is_filled(cell) or heading == :left_out { return true }
  if heading == :ad_spend { return money_in(cell) is not none }
  (some(age), some(count)) = (age_under(heading, @month), count_in(cell)) else return false
  if age < 0 { count == 0 } else { age <= 240 and @counts.get(age) == count }
}

// Whether this is the whole row up to `last_age`, and all that was cut off after that is zeros.
spec fn Row.is_cut_from(self, whole: Row, last_age: Int) -> Bool {
  @month == whole.month
    and @ad_spend == whole.ad_spend
    and (every age, count in @counts { age <= last_age and whole.counts.get(age) == count })
    and every age, count in whole.counts {
      if age <= last_age { @counts.get(age) == count } else { count == 0 }
    }
}

spec fn Row.ends_by(self, last_age: Int, least: Int) -> Bool {
  every age, count in @counts { count < least or age <= last_age }
}

spec fn is_latest(rows: [Row], month: Int, least: Int) -> Bool {
  opaque

  all_end = every row in rows {
    row.ends_by(month - months_between(rows[0].month, row.month), least)
  }

  one_lasts = any row in rows {
    not row.ends_by(month - 1 - months_between(rows[0].month, row.month), least)
  }

  month >= 0 and all_end and (month == 0 or one_lasts)
}

// Whether the row for this month has just these counts and this ad spend, or has no counts and is
// dropped.
spec fn Row.is_placed_in(self, counts: Triangle, keeps: Keeps) -> Bool {
  row = months_between(counts.first_month, @month)
  has_row(counts, row, @ad_spend, keeps) and every cell: Place {
    cell.row != row or counts.count(cell) == @counts.get(cell.age)
  }
}

// Whether the triangle has all of this row but its padding, and nothing more there.
spec fn Row.is_kept_in(self, counts: Triangle, keeps: Keeps) -> Bool {
  opaque

  row = months_between(counts.first_month, @month)
  if not has_row(counts, row, @ad_spend, keeps) { return false }
  has_all = every age, count in @counts {
    if 0 <= age <= 240 { has_count(counts, row, age, count, keeps) }
  }

  has_no_more = every cell: Place {
    if cell.row == row and counts.count(cell) is some(count) { @counts.get(cell.age) == count }
  }

  has_all and has_no_more
}

// Whether the triangle's rows run from the first of these to one of them, and any others are blank.
spec fn spans(counts: Triangle, rows: [Row]) -> Bool {
  rows.size > 0
    and counts.first_month == rows[0].month
    and (any last in rows {
      counts.intakes.size == months_between(rows[0].month, last.month) + 1
    })
    and every row in 0..counts.intakes.size {
      is_blank_row(counts, row)
        or any given in rows { months_between(counts.first_month, given.month) == row }
    }
}

spec fn is_assembled_from(counts: Triangle, rows: [Row], keeps: Keeps) -> Bool {
  opaque

  spans(counts, rows)
    and (is_latest(rows, counts.months - 1, 0)
      or (keeps.rows and counts.months == counts.intakes.size))
    and (every given in rows {
      given.ends_by(counts.months - 1 - months_between(counts.first_month, given.month), 0)
    })
    and every given in rows { given.is_placed_in(counts, keeps) }
}

spec fn are_cut_from(trimmed: [Row], rows: [Row], latest: Int) -> Bool {
  opaque

  trimmed.size == rows.size and is_latest(rows, latest, 1) and every at, row in trimmed {
    row.is_cut_from(rows[at], latest - months_between(rows[0].month, row.month))
  }
}

spec fn are_kept_in(rows: [Row], counts: Triangle, keeps: Keeps) -> Bool {
  opaque

  spans(counts, rows)
    and ends_with_data(counts, keeps)
    and every row in rows { row.is_kept_in(counts, keeps) }
}

// Whether the triangle has no count, not even a zero, after this month.
spec fn is_counted_up_to(counts: Triangle, month: Int) -> Bool {
  month >= 0 and every cell: Place { counts.count(cell) is none or cell.row + cell.age <= month }
}

proof fn placed_cell(given: Row, counts: Triangle, keeps: Keeps, cell: Place) {
  require given.is_placed_in(counts, keeps)
    and cell.row == months_between(counts.first_month, given.month)
  claim counts.count(cell) == given.counts.get(cell.age)
}

proof fn whole_row_is_kept(whole: Row, counts: Triangle, keeps: Keeps) {
  require whole.is_placed_in(counts, keeps)
  claim whole.is_kept_in(counts, keeps)

  row = months_between(counts.first_month, whole.month)
  prove every age in 0..241 { counts.count(Place { row, age }) == whole.counts.get(age) } by {
    placed_cell(whole, counts, keeps, Place { row, age })
  }
}

proof fn cut_row_is_kept(whole: Row, cut: Row, last_age: Int, counts: Triangle, keeps: Keeps) {
  require not keeps.zeros and cut.is_cut_from(whole, last_age) and cut.is_placed_in(counts, keeps)
  require is_counted_up_to(counts, months_between(counts.first_month, whole.month) + last_age)
  claim whole.is_kept_in(counts, keeps)

  row = months_between(counts.first_month, whole.month)
  prove every age in 0..241 { counts.count(Place { row, age }) == cut.counts.get(age) } by {
    placed_cell(cut, counts, keeps, Place { row, age })
  }
}

proof fn line_arrives(
  line: [Text],
  headings: [Heading],
  given: Row,
  counts: Triangle,
  keeps: Keeps,
) {
  spec row = months_between(counts.first_month, given.month)

  require given.is_read_from(line, headings) and given.is_kept_in(counts, keeps)

  claim has_line(counts, line, headings, keeps)

  claim row >= counts.months or is_source_of(line, headings, counts, row)
}

proof fn last_row_has_data(given: Row, counts: Triangle, keeps: Keeps) {
  spec row = months_between(counts.first_month, given.month)

  require given.is_placed_in(counts, keeps) and given.ends_by(counts.months - 1 - row, 0)
  require every age, _ in given.counts { age >= 0 }

  claim given.ends_by(counts.months - 2 - row, 0)
    or ends_with_data(counts, Keeps { ..keeps, zeros: true })

  if row < counts.months {
    placed_cell(given, counts, keeps, Place { row, age: counts.months - 1 - row })
  }
}

proof fn whole_rows_are_kept(rows: [Row], counts: Triangle, keeps: Keeps) {
  require keeps.zeros and is_assembled_from(counts, rows, keeps)
  require every row in rows {
    every age, _ in row.counts { age >= 0 }
  }

  claim are_kept_in(rows, counts, keeps)

  prove every row in rows { row.is_kept_in(counts, keeps) } by {
    whole_row_is_kept(row, counts, keeps)
  }

  prove every given in rows {
    row = months_between(counts.first_month, given.month)
    given.ends_by(counts.months - 2 - row, 0)
      or ends_with_data(counts, Keeps { ..keeps, zeros: true })
  } by {
    last_row_has_data(given, counts, keeps)
  }
}

// A month in which a row counts anyone isn't to come.
proof fn counted_month_has_come(whole: Row, cut: Row, counts: Triangle, month: Int, keeps: Keeps) {
  spec row = months_between(counts.first_month, whole.month)

  require cut.is_cut_from(whole, month - row) and cut.is_placed_in(counts, keeps)
  require cut.ends_by(counts.months - 1 - row, 0) and every age, _ in whole.counts { age >= 0 }

  claim whole.ends_by(month - 1 - row, 1) or not is_to_come(counts, month)

  if row <= month < counts.months {
    placed_cell(cut, counts, keeps, Place { row, age: month - row })
  }
}

proof fn cut_rows_are_kept(
  rows: [Row],
  trimmed: [Row],
  counts: Triangle,
  latest: Int,
  keeps: Keeps,
) {
  require not keeps.zeros
    and is_assembled_from(counts, trimmed, keeps)
    and are_cut_from(trimmed, rows, latest)
  require every row in rows {
    every age, _ in row.counts { age >= 0 }
  }

  claim are_kept_in(rows, counts, keeps) and has_no_padding(counts)

  prove is_counted_up_to(counts, latest)
  prove every at, row in rows {
    row.ends_by(latest - 1 - months_between(counts.first_month, row.month), 1)
      or not is_to_come(counts, latest)
  } by {
    counted_month_has_come(row, trimmed[at], counts, latest, keeps)
  }

  prove every at, row in rows { row.is_kept_in(counts, keeps) } by {
    last_age = latest - months_between(counts.first_month, row.month)
    cut_row_is_kept(row, trimmed[at], last_age, counts, keeps)
  }
}

proof fn lines_arrive(
  lines: [List<Text>],
  headings: [Heading],
  rows: [Row],
  counts: Triangle,
  keeps: Keeps,
) {
  require are_kept_in(rows, counts, keeps)
  require every line in lines {
    any row in rows { row.is_read_from(line, headings) }
  }

  require every row in rows {
    any line in lines { row.is_read_from(line, headings) }
  }

  claim is_table_of(counts, lines, headings, keeps)

  prove every row in rows {
    every line in lines {
      if row.is_read_from(line, headings) {
        number = months_between(counts.first_month, row.month)
        has_line(counts, line, headings, keeps)
          and (number >= counts.months or is_source_of(line, headings, counts, number))
      }
    }
  } by {
    line_arrives(line, headings, row, counts, keeps)
  }
}
