// Pastes bare counts over part of the grid, as a spreadsheet does.
import ./layout { Layout }
import ./placing { Unreadable }
import ./reading
import ./triangle { Place, Triangle }

// Lines that have months in them are a whole table instead.
pub fn is_block(lines: [List<Text>]) -> Bool {
  not lines.any(line => line.any(cell => has_month(cell)))
}

// A line of CSV has no tabs, so it arrives as one cell.
fn has_month(cell: Str) -> Bool {
  commas = cell.replace(";", ",").replace("\"", "")
  reading.month(cell) is not none
    or commas.split(',').list().any(part => reading.month(part) is not none)
}

// The age under a block's cell. By calendar month, each row down is a month younger in any column.
spec fn age_under(corner: Place, columns: Layout, down: Int, across: Int) -> Int {
  corner.age + across - if columns == :calendar { down } else { 0 }
}

// Whether the text is a blank, or a count that has a cell to go in.
spec fn fits(counts: Triangle, text: Str, row: Int, age: Int) -> Bool {
  has_cell = row < counts.intakes.size and 0 <= age < counts.months - row
  reading.entry(text) returns count and (count is none or has_cell)
}

// Whether a place under the block has what the block says, and any other is as it was. The block is
// taken up to its cell `end`, in reading order.
spec fn is_pasted(
  was: Triangle,
  now: Triangle,
  lines: [List<Text>],
  corner: Place,
  columns: Layout,
  end: (Int, Int),
) -> Bool {
  every place: Place {
    down = place.row - corner.row
    across = place.age - age_under(corner, columns, down, 0)
    is_under = was.has(place) and 0 <= down < lines.size and 0 <= across < lines[down].size
    if is_under and (down < end.0 or (down == end.0 and across < end.1)) {
      reading.entry(lines[down][across]) returns count and now.count(place) == count
    } else {
      now.count(place) == was.count(place)
    }
  }
}

// The first cell goes to `corner`. If any count can't be read or has no place, nothing is pasted.
pub fn pasted(
  take counts: Triangle,
  lines: [List<Text>],
  corner: Place,
  columns: Layout,
) -> Triangle {
  claim succeeds == every down, line in lines {
    every across, text in line {
      fits(old counts, text, corner.row + down, age_under(corner, columns, down, across))
    }
  }

  claim if succeeds {
    is_pasted(old counts, result, lines, corner, columns, (lines.size, 0))
  }

  claim if succeeds { result.differs_only_in_counts(old counts) }

  for down, line in lines {
    for across, text in line {
      invariant is_pasted(old counts, counts, lines, corner, columns, (down, across))
      invariant every left in 0..across {
        fits(old counts, line[left], corner.row + down, age_under(corner, columns, down, left))
      }

      count = reading.entry(text) catch problem { fail Unreadable { message: problem.message() } }
      target = columns.place_at(corner.row + down, columns.column_of(corner) + across)
      if target is some(place) and counts.has(place) {
        counts.set_count(place, count)
      } else if count is not none {
        fail Unreadable { message: "Some of those counts would fall outside the triangle." }
      }
    }
  }

  counts
}
