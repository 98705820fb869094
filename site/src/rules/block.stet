// Pastes bare counts and cancellations over part of the grid, as a spreadsheet does.
import ./entering
import ./layout { Layout }
import ./placing { Unreadable }
import ./reading
import ./triangle { Place, Triangle }

// Lines that have months in them are a whole table instead.
pub fn is_block(lines: [List<Text>]) -> Bool {
  not lines.any(line => line.any(cell => has_month(cell)))
}

// A line of CSV has no tabs, so it arrives as one cell.
fn has_month(cell: Str) -> Bool {
  // Cancellations such as -1,005.00 would pass for a date.
  if entering.after_minus(cell) is some(number) and reading.count(number) is not none {
    return false
  }

  commas = cell.replace(";", ",").replace("\"", "")
  reading.month(cell) is not none
    or commas.split(',').list().any(part => reading.month(part) is not none)
}

// The age under a block's cell. By calendar month, each row down is a month younger in any column.
spec fn age_under(corner: Place, columns: Layout, down: Int, across: Int) -> Int {
  corner.age + across - if columns == :calendar { down } else { 0 }
}

spec fn has_cell(counts: Triangle, row: Int, age: Int) -> Bool {
  0 <= row < counts.intakes.size and 0 <= age < counts.months - row
}

spec fn count_in(counts: Triangle, row: Int, age: Int) -> Int? {
  if has_cell(counts, row, age) and counts.intakes[row].counts[age] is some(count) {
    Int(count)
  } else {
    none
  }
}

// The count to the left of a line's cell, once the cells before that one are pasted. `first_age` is
// the age under the line's first cell.
spec fn left_of(was: Triangle, line: [Text], row: Int, first_age: Int, across: Int) -> Int? {
  require 0 <= across <= line.size

  if across == 0 { return count_in(was, row, first_age - 1) }
  if entering.read(line[across - 1]) returns :paying(count) { return count }
  if entering.read(line[across - 1]) returns :canceled(count) {
    return (try left_of(was, line, row, first_age, across - 1)) - count
  }

  none
}

// Whether a line's cell is a blank, or else has a cell to go in and cancels no more than it can.
spec fn fits(was: Triangle, line: [Text], row: Int, first_age: Int, across: Int) -> Bool {
  require 0 <= across < line.size

  age = first_age + across
  entering.read(line[across]) returns entry and match entry {
    :blank => true
    :paying(_) => has_cell(was, row, age)
    :canceled(count) => {
      has_cell(was, row, age)
        and age > 0
        and left_of(was, line, row, first_age, across) is some(left)
        and count <= left
    }
  }
}

// Whether a place under the block has what the block says, and any other is as it was. The block is
// taken up to its cell `end`, in reading order.
spec fn is_pasted(
  was: Triangle,
  now: Triangle,
  lines: [List<Text>],
  corner: Place,
  columns: Layout,
  end: (Int, Int),
) -> Bool {
  every place: Place {
    down = place.row - corner.row
    across = place.age - age_under(corner, columns, down, 0)
    is_under = was.has(place) and 0 <= down < lines.size and 0 <= across < lines[down].size
    if is_under and (down < end.0 or (down == end.0 and across < end.1)) {
      entering.read(lines[down][across]) returns entry and entry.gives(now.count(place), place, now)
    } else {
      now.count(place) == was.count(place)
    }
  }
}

// The first cell goes to `corner`, and cancellations follow on from what was just pasted. If any
// entry is refused or has no place, nothing is pasted.
pub fn pasted(
  take counts: Triangle,
  lines: [List<Text>],
  corner: Place,
  columns: Layout,
) -> Triangle {
  claim succeeds == every down, line in lines {
    every across in 0..line.size {
      fits(old counts, line, corner.row + down, age_under(corner, columns, down, 0), across)
    }
  }

  claim if succeeds {
    is_pasted(old counts, result, lines, corner, columns, (lines.size, 0))
  }

  claim if succeeds { result.differs_only_in_counts(old counts) }

  // Among cancellations, nobody is lost to a zero.
  claim if succeeds and any line in lines {
    any text in line { entering.read(text) returns :canceled(_) }
  } {
    every down, line in lines {
      every across, text in line {
        (row, age) = (corner.row + down, age_under(corner, columns, down, across))
        if age > 0 and entering.read(text) returns :paying(0) {
          count_in(result, row, age) is some(left) and count_in(result, row, age - 1) == left
        }
      }
    }
  }

  for down, line in lines {
    spec row = corner.row + down
    spec first_age = age_under(corner, columns, down, 0)

    // The lines above haven't touched the cell to the left of this one.
    prove if has_cell(counts, row, first_age - 1) {
      beside = Place { row, age: first_age - 1 }
      counts.count(beside) == (old counts).count(beside)
    }

    for across, text in line {
      invariant is_pasted(old counts, counts, lines, corner, columns, (down, across))
      invariant every left in 0..across { fits(old counts, line, row, first_age, left) }
      invariant count_in(counts, row, first_age + across - 1)
        == left_of(old counts, line, row, first_age, across)

      entry = entering.read(text)
      target = columns.place_at(corner.row + down, columns.column_of(corner) + across)
      if target is some(place) and counts.has(place) {
        counts.set_count(place, entry.count_at(place, counts))
      } else if entry is not :blank {
        fail Unreadable { message: "Some of those counts would fall outside the triangle." }
      }
    }
  }

  counts
}
