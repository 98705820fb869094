// Pastes bare counts over part of the grid, as a spreadsheet does.
import ./importing { Unreadable }
import ./layout { Layout }
import ./reading
import ./triangle { Place, Triangle }

// Lines that have months in them are a whole table instead.
pub fn is_block(lines: [List<Text>]) -> Bool {
  not lines.any(line => line.any(cell => has_month(cell)))
}

// A line of CSV has no tabs, so it arrives as one cell.
fn has_month(cell: Str) -> Bool {
  commas = cell.replace(";", ",").replace("\"", "")
  reading.month(cell) is not none
    or commas.split(',').list().any(part => reading.month(part) is not none)
}

// The first cell goes to `corner`. If any count can't be read or has no place, nothing is pasted.
pub fn pasted(
  take counts: Triangle,
  lines: [List<Text>],
  corner: Place,
  columns: Layout,
) -> Triangle {
  for down, line in lines {
    for across, text in line {
      count = reading.entry(text) catch problem { fail Unreadable { message: problem.message() } }
      target = columns.place_at(corner.row + down, columns.column_of(corner) + across)
      if target is some(place) and counts.has(place) {
        counts.set_count(place, count)
      } else if count is not none {
        fail Unreadable { message: "Some of those counts would fall outside the triangle." }
      }
    }
  }

  counts
}
