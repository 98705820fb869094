// Pastes bare counts and cancellations over part of the grid, as a spreadsheet does.
import ./entering { Entry }
import ./layout { Layout }
import ./month_cell
import ./reading { Unreadable }
import ./triangle { Place, Triangle }

// `zeros` is how many were read as no cancellations.
pub data Pasted { counts: Triangle, zeros: Int }

// Lines that have months in them are a whole table instead.
pub fn is_block(lines: [List<Text>]) -> Bool {
  not lines.any(line => line.any(cell => has_month(cell)))
}

// A line of CSV has no tabs, so it arrives as one cell.
fn has_month(cell: Str) -> Bool {
  // Cancellations such as -1,005.00 would pass for a date.
  if entering.after_minus(cell) is some(number) and reading.count(number) is not none {
    return false
  }

  commas = cell.replace(";", ",").replace("\"", "")
  month_cell.read(cell) is not none
    or commas.split(',').list().any(part => month_cell.read(part) is not none)
}

fn has_cancellations(lines: [List<Text>]) -> Bool {
  claim result == any line in lines {
    any text in line { entering.read(text) returns :canceled(_) }
  }

  for line in lines {
    for text in line {
      entry = entering.read(text) catch _ { continue }
      if entry is :canceled(_) { return true }
    }
  }

  false
}

// What a block's cell means, which is none if it can't be read. `cancels` says that the block has
// cancellations.
spec fn entry_in(text: Str, age: Int, cancels: Bool) -> Entry? {
  opaque

  if cancels and age > 0 and entering.read(text) returns :paying(0) { return Entry.canceled(0) }
  if entering.read(text) returns written { written } else { none }
}

// The age under a block's cell. By calendar month, each row down is a month younger in any column.
spec fn age_under(corner: Place, layout: Layout, down: Int, across: Int) -> Int {
  corner.age + across - if layout == :calendar { down } else { 0 }
}

spec fn has_cell(counts: Triangle, row: Int, age: Int) -> Bool {
  0 <= row < counts.intakes.size and 0 <= age < counts.months - row
}

spec fn count_in(counts: Triangle, row: Int, age: Int) -> Int? {
  if has_cell(counts, row, age) and counts.intakes[row].counts[age] is some(count) {
    Int(count)
  } else {
    none
  }
}

// The count to the left of a line's cell, once the cells before that one are pasted. `first_age` is
// the age under the line's first cell.
spec fn left_of(
  was: Triangle,
  line: [Text],
  row: Int,
  first_age: Int,
  across: Int,
  cancels: Bool,
) -> Int? {
  require 0 <= across <= line.size

  if across == 0 { return count_in(was, row, first_age - 1) }
  match try entry_in(line[across - 1], first_age + across - 1, cancels) {
    :blank => none
    :paying(count) => Int(count)
    :canceled(count) => (try left_of(was, line, row, first_age, across - 1, cancels)) - count
  }
}

// Whether a line's cell is a blank, or else has a cell to go in and cancels no more than it can.
spec fn fits(
  was: Triangle,
  line: [Text],
  row: Int,
  first_age: Int,
  across: Int,
  cancels: Bool,
) -> Bool {
  require 0 <= across < line.size

  age = first_age + across
  entry_in(line[across], age, cancels) is some(entry) and match entry {
    :blank => true
    :paying(_) => has_cell(was, row, age)
    :canceled(count) => {
      has_cell(was, row, age)
        and age > 0
        and left_of(was, line, row, first_age, across, cancels) is some(left)
        and count <= left
    }
  }
}

// Whether a place under the block has what the block says, and any other is as it was. The block is
// taken up to its cell `end`, in reading order.
spec fn is_pasted(
  was: Triangle,
  now: Triangle,
  lines: [List<Text>],
  corner: Place,
  layout: Layout,
  cancels: Bool,
  end: (Int, Int),
) -> Bool {
  every place: Place {
    down = place.row - corner.row
    across = place.age - age_under(corner, layout, down, 0)
    is_under = was.has(place) and 0 <= down < lines.size and 0 <= across < lines[down].size
    if is_under and (down < end.0 or (down == end.0 and across < end.1)) {
      entry_in(lines[down][across], place.age, cancels) is some(entry)
        and entry.gives(now.count(place), place, now)
    } else {
      now.count(place) == was.count(place)
    }
  }
}

// The first cell goes to `corner`, and cancellations follow on from what was just pasted. If any
// entry is refused or has no place, nothing is pasted.
pub fn pasted(take counts: Triangle, lines: [List<Text>], corner: Place, layout: Layout) -> Pasted {
  spec has_any = has_cancellations(lines)
  claim succeeds == every down, line in lines {
    every across in 0..line.size {
      fits(old counts, line, corner.row + down, age_under(corner, layout, down, 0), across, has_any)
    }
  }

  claim if succeeds {
    is_pasted(old counts, result.counts, lines, corner, layout, has_any, (lines.size, 0))
  }

  claim if succeeds { result.counts.differs_only_in_counts(old counts) }

  cancels = has_cancellations(lines)
  var zeros = 0
  for down, line in lines {
    invariant is_pasted(old counts, counts, lines, corner, layout, cancels, (down, 0))

    spec row = corner.row + down
    spec first_age = age_under(corner, layout, down, 0)

    // The lines above haven't touched the cell to the left of this one.
    prove count_in(counts, row, first_age - 1) == count_in(old counts, row, first_age - 1) by {
      if has_cell(counts, row, first_age - 1) {
        beside = Place { row, age: first_age - 1 }
        is_untouched(beside, old counts, counts, lines, corner, layout, cancels, down)
      }
    }

    for across, text in line {
      invariant is_pasted(old counts, counts, lines, corner, layout, cancels, (down, across))
      invariant every left in 0..across { fits(old counts, line, row, first_age, left, cancels) }
      invariant count_in(counts, row, first_age + across - 1)
        == left_of(old counts, line, row, first_age, across, cancels)

      var entry = entering.read(text)
      target = layout.place_at(corner.row + down, layout.column_of(corner) + across)
      if target is some(place) and counts.has(place) {
        // A billing report writes 0 where nobody canceled.
        if cancels and place.age > 0 and entry is :paying(0) {
          entry = :canceled(0)
          zeros += 1
        }

        prove entry_in(text, place.age, cancels) == entry
        counts.set_count(place, entry.count_at(place, counts))
      } else if entry is not :blank {
        fail Unreadable { message: "Some of those counts would fall outside the triangle." }
      }
    }
  }

  Pasted { counts, zeros }
}

// In a block that has cancellations, nobody is lost to a zero.
pub proof fn zero_loses_nobody(
  counts: Triangle,
  lines: [List<Text>],
  corner: Place,
  layout: Layout,
  down: Size,
  across: Size,
) {
  require has_cancellations(lines)
  require down < lines.size and across < lines[down].size
  require entering.read(lines[down][across]) returns :paying(0)

  spec row = corner.row + down
  spec age = age_under(corner, layout, down, across)
  claim if age > 0 and pasted(counts, lines, corner, layout) returns done {
    count_in(done.counts, row, age) is some(left) and count_in(done.counts, row, age - 1) == left
  }

  if age > 0 and pasted(counts, lines, corner, layout) returns done {
    place = Place { row, age }
    prove Entry.canceled(0).gives(done.counts.count(place), place, done.counts)
  }
}

proof fn is_untouched(
  place: Place,
  was: Triangle,
  now: Triangle,
  lines: [List<Text>],
  corner: Place,
  layout: Layout,
  cancels: Bool,
  down: Size,
) {
  require is_pasted(was, now, lines, corner, layout, cancels, (down, 0))
  require place.row == corner.row + down
  claim now.count(place) == was.count(place)
}
