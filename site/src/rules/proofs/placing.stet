// What each stage of placing a table tells the next one, and the lemmas that join the stages up.
part of placing

spec fn Row.is_read_from(self, line: [Text], headings: [Heading]) -> Bool {
  opaque

  month_in(line) == @month
    and @ad_spend == spend_in(line, headings, line.size)
    and (every age, count in @counts {
      0 <= age <= 240 and gives_count(line, headings, @month, age, count)
    })
    and every column in 1..line.size { @has_cell(line[column], heading_of(headings, column)) }
}

// Whether a cell is accounted for. Only a zero may come before the sign-ups.
spec fn Row.has_cell(self, cell: Str, heading: Heading) -> Bool {
  if not is_filled(cell) or heading == :left_out { return true }
  if heading == :ad_spend { return money_in(cell) is not none }
  (some(age), some(count)) = (age_under(heading, @month), count_in(cell)) else return false
  if age < 0 { count == 0 } else { age <= 240 and @counts.get(age) == count }
}

// Whether this is the whole row up to `last_age`, and all that was cut off after that is zeros.
spec fn Row.is_cut_from(self, whole: Row, last_age: Int) -> Bool {
  @month == whole.month
    and @ad_spend == whole.ad_spend
    and (every age, count in @counts { age <= last_age and whole.counts.get(age) == count })
    and every age, count in whole.counts {
      if age <= last_age { @counts.get(age) == count } else { count == 0 }
    }
}

spec fn Row.ends_by(self, last_age: Int, least: Int) -> Bool {
  (least > 0 or last_age >= 0) and every age, count in @counts { count < least or age <= last_age }
}

spec fn is_latest(rows: [Row], month: Int, least: Int) -> Bool {
  opaque

  all_end = every row in rows {
    row.ends_by(month - months_between(rows[0].month, row.month), least)
  }

  one_lasts = any row in rows {
    not row.ends_by(month - 1 - months_between(rows[0].month, row.month), least)
  }

  month >= 0 and all_end and (month == 0 or one_lasts)
}

// Whether the row for this month has just these counts and this ad spend.
spec fn Row.is_placed_in(self, counts: Triangle) -> Bool {
  row = months_between(counts.first_month, @month)
  0 <= row < counts.intakes.size
    and counts.intakes[row].ad_spend == @ad_spend
    and every cell: Place {
      cell.row != row or counts.count(cell) == @counts.get(cell.age)
    }
}

// Whether the triangle has all of this row but its padding, and nothing more there.
spec fn Row.is_kept_in(self, counts: Triangle, keeps_zeros: Bool) -> Bool {
  opaque

  row = months_between(counts.first_month, @month)
  if not (0 <= row < counts.intakes.size) { return false }
  has_all = every age, count in @counts {
    if 0 <= age <= 240 { has_count(counts, row, age, count, keeps_zeros) }
  }

  has_no_more = every cell: Place {
    if cell.row == row and counts.count(cell) is some(count) { @counts.get(cell.age) == count }
  }

  has_all and has_no_more and counts.intakes[row].ad_spend == @ad_spend
}

// Whether the triangle's rows run from the first of these to the last, and any others are blank.
spec fn spans(counts: Triangle, rows: [Row]) -> Bool {
  rows.size > 0
    and counts.first_month == rows[0].month
    and counts.intakes.size == months_between(rows[0].month, rows[rows.size - 1].month) + 1
    and every row in 0..counts.intakes.size {
      is_blank_row(counts, row)
        or any given in rows { months_between(counts.first_month, given.month) == row }
    }
}

spec fn is_assembled_from(counts: Triangle, rows: [Row]) -> Bool {
  opaque

  spans(counts, rows)
    and is_latest(rows, counts.months - 1, 0)
    and every given in rows { given.is_placed_in(counts) }
}

spec fn are_cut_from(trimmed: [Row], rows: [Row], latest: Int) -> Bool {
  opaque

  trimmed.size == rows.size and is_latest(rows, latest, 1) and every at, row in trimmed {
    row.is_cut_from(rows[at], latest - months_between(rows[0].month, row.month))
  }
}

spec fn are_kept_in(rows: [Row], counts: Triangle, keeps_zeros: Bool) -> Bool {
  opaque

  spans(counts, rows)
    and ends_with_data(counts, keeps_zeros)
    and every row in rows { row.is_kept_in(counts, keeps_zeros) }
}

// Whether the triangle has no count, not even a zero, after this month.
spec fn is_counted_up_to(counts: Triangle, month: Int) -> Bool {
  month >= 0 and every cell: Place { counts.count(cell) is none or cell.row + cell.age <= month }
}

proof fn placed_cell(given: Row, counts: Triangle, cell: Place) {
  require given.is_placed_in(counts) and cell.row == months_between(counts.first_month, given.month)
  claim counts.count(cell) == given.counts.get(cell.age)
}

proof fn whole_row_is_kept(whole: Row, counts: Triangle) {
  require whole.is_placed_in(counts)
  claim whole.is_kept_in(counts, true)

  row = months_between(counts.first_month, whole.month)
  prove every age in 0..241 { counts.count(Place { row, age }) == whole.counts.get(age) } by {
    placed_cell(whole, counts, Place { row, age })
  }
}

proof fn cut_row_is_kept(whole: Row, cut: Row, last_age: Int, counts: Triangle) {
  require cut.is_cut_from(whole, last_age) and cut.is_placed_in(counts)
  require is_counted_up_to(counts, months_between(counts.first_month, whole.month) + last_age)
  claim whole.is_kept_in(counts, false)

  row = months_between(counts.first_month, whole.month)
  prove every age in 0..241 { counts.count(Place { row, age }) == cut.counts.get(age) } by {
    placed_cell(cut, counts, Place { row, age })
  }
}

proof fn line_arrives(
  line: [Text],
  headings: [Heading],
  given: Row,
  counts: Triangle,
  keeps_zeros: Bool,
) {
  require given.is_read_from(line, headings) and given.is_kept_in(counts, keeps_zeros)
  claim has_line(counts, line, headings, keeps_zeros)
  claim is_source_of(line, headings, counts, months_between(counts.first_month, given.month))
}

proof fn last_row_has_data(given: Row, counts: Triangle) {
  spec row = months_between(counts.first_month, given.month)

  require given.is_placed_in(counts) and given.ends_by(counts.months - 1 - row, 0)

  claim given.ends_by(counts.months - 2 - row, 0) or ends_with_data(counts, true)

  placed_cell(given, counts, Place { row, age: counts.months - 1 - row })
}

proof fn whole_rows_are_kept(rows: [Row], counts: Triangle) {
  require is_assembled_from(counts, rows)
  claim are_kept_in(rows, counts, true)

  prove every row in rows { row.is_kept_in(counts, true) } by { whole_row_is_kept(row, counts) }
  prove every given in rows {
    row = months_between(counts.first_month, given.month)
    given.ends_by(counts.months - 2 - row, 0) or ends_with_data(counts, true)
  } by {
    last_row_has_data(given, counts)
  }
}

// A month in which a row counts anyone isn't to come.
proof fn counted_month_has_come(whole: Row, cut: Row, counts: Triangle, month: Int) {
  spec row = months_between(counts.first_month, whole.month)

  require cut.is_cut_from(whole, month - row) and cut.is_placed_in(counts)
  require cut.ends_by(counts.months - 1 - row, 0) and every age, _ in whole.counts { age >= 0 }

  claim whole.ends_by(month - 1 - row, 1) or not is_to_come(counts, month)

  if row <= month < counts.months { placed_cell(cut, counts, Place { row, age: month - row }) }
}

proof fn cut_rows_are_kept(rows: [Row], trimmed: [Row], counts: Triangle, latest: Int) {
  require is_assembled_from(counts, trimmed) and are_cut_from(trimmed, rows, latest)
  require every row in rows {
    every age, _ in row.counts { age >= 0 }
  }

  claim are_kept_in(rows, counts, false) and has_no_padding(counts)

  prove is_counted_up_to(counts, latest)
  prove every at, row in rows {
    row.ends_by(latest - 1 - months_between(counts.first_month, row.month), 1)
      or not is_to_come(counts, latest)
  } by {
    counted_month_has_come(row, trimmed[at], counts, latest)
  }

  prove not is_to_come(counts, latest)
  prove ends_with_data(counts, true) by { whole_rows_are_kept(trimmed, counts) }
  prove every at, row in rows { row.is_kept_in(counts, false) } by {
    last_age = latest - months_between(counts.first_month, row.month)
    cut_row_is_kept(row, trimmed[at], last_age, counts)
  }
}

proof fn lines_arrive(
  lines: [List<Text>],
  headings: [Heading],
  rows: [Row],
  counts: Triangle,
  keeps_zeros: Bool,
) {
  require are_kept_in(rows, counts, keeps_zeros)
  require every line in lines {
    any row in rows { row.is_read_from(line, headings) }
  }

  require every row in rows {
    any line in lines { row.is_read_from(line, headings) }
  }

  claim is_table_of(counts, lines, headings, keeps_zeros)

  prove every row in rows {
    every line in lines {
      if row.is_read_from(line, headings) {
        has_line(counts, line, headings, keeps_zeros)
          and is_source_of(line, headings, counts, months_between(counts.first_month, row.month))
      }
    }
  } by {
    line_arrives(line, headings, row, counts, keeps_zeros)
  }
}
