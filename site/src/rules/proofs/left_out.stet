// Why a column that is left out changes nothing: each line says the same without it, and what the
// lines say allows only one triangle.
part of placing

// Whether the other line has the same month and ad spend, and gives every count that this one does.
spec fn is_repeated_by(
  line: [Text],
  headings: [Heading],
  other: [Text],
  other_headings: [Heading],
) -> Bool {
  opaque

  has_counts = if month_in(line) is some(start) {
    every column in 1..line.size {
      if age_under(heading_of(headings, column), start) is some(age)
          and count_in(line[column]) is some(count) {
        gives_count(other, other_headings, start, age, count)
      }
    }
  }

  has_counts
    and month_in(line) == month_in(other)
    and spend_in(line, headings, line.size) == spend_in(other, other_headings, other.size)
}

proof fn says_the_same(
  line: [Text],
  headings: [Heading],
  wider: [Text],
  wider_headings: [Heading],
  column: Size,
) {
  require 1 <= column <= wider_headings.size and wider_headings[column - 1] == :left_out
  require headings == wider_headings.without(column - 1)
  require if column < wider.size { line == wider.without(column) } else { line == wider }
  claim is_repeated_by(line, headings, wider, wider_headings)
  claim is_repeated_by(wider, wider_headings, line, headings)

  prove every at in 0..line.size {
    moved = if at < column { at } else { at + 1 }
    line[at] == wider[moved] and heading_of(headings, at) == heading_of(wider_headings, moved)
  }

  prove every end in column..wider.size {
    spend_in(line, headings, end) == spend_in(wider, wider_headings, end + 1)
  }
}

// Whether `b` has the row of `a`, apart from what it drops as yet to come.
spec fn has_row_of(b: Triangle, a: Triangle, row: Int, keeps: Keeps) -> Bool {
  shift = months_between(b.first_month, a.first_month)
  if not (0 <= row < a.intakes.size and 0 <= row + shift) { return false }
  if shift != 0 { return true }
  has_row(b, row, a.intakes[row].ad_spend, keeps) and every cell: Place {
    if cell.row == row and a.count(cell) is some(count) {
      has_count(b, row, cell.age, count, keeps)
    }
  }
}

proof fn row_is_repeated(
  a: Triangle,
  line: [Text],
  headings: [Heading],
  b: Triangle,
  other: [Text],
  other_headings: [Heading],
  row: Int,
  keeps: Keeps,
) {
  require 0 <= row < a.intakes.size and is_source_of(line, headings, a, row)
  require is_repeated_by(line, headings, other, other_headings)
  require has_line(b, other, other_headings, keeps)
  claim has_row_of(b, a, row, keeps)
}

spec fn has_rows_of(b: Triangle, a: Triangle, keeps: Keeps) -> Bool {
  opaque

  ends_with_data(a, keeps) and every row in 0..a.intakes.size {
    (0 < row < a.intakes.size - 1 and is_blank_row(a, row)) or has_row_of(b, a, row, keeps)
  }
}

proof fn rows_are_repeated(
  a: Triangle,
  lines: [List<Text>],
  headings: [Heading],
  b: Triangle,
  others: [List<Text>],
  other_headings: [Heading],
  keeps: Keeps,
) {
  require is_table_of(a, lines, headings, keeps) and is_table_of(b, others, other_headings, keeps)
  require lines.size == others.size
  require every at, line in lines { is_repeated_by(line, headings, others[at], other_headings) }
  claim has_rows_of(b, a, keeps)

  prove every row in 0..a.intakes.size {
    every at, line in lines {
      if is_source_of(line, headings, a, row) { has_row_of(b, a, row, keeps) }
    }
  } by {
    row_is_repeated(a, line, headings, b, others[at], other_headings, row, keeps)
  }
}

proof fn one_triangle(a: Triangle, b: Triangle, keeps: Keeps) {
  require has_rows_of(b, a, keeps) and has_rows_of(a, b, keeps)
  require keeps.zeros or (has_no_padding(a) and has_no_padding(b))
  claim a.differs_only_in_counts(b)
  claim every cell: Place { a.count(cell) == b.count(cell) }

  // Each has the other's first row and whatever marks its latest month, and so its last row too.
  prove a.first_month == b.first_month and a.months == b.months and a.intakes.size == b.intakes.size
}
