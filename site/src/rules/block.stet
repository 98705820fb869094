// Pastes bare counts over part of the grid, as a spreadsheet does.
import ./importing { Unreadable }
import ./layout { Layout }
import ./reading
import ./triangle { Place, Triangle }

// Lines that begin with months are a whole table instead.
pub fn is_block(lines: [List<Text>]) -> Bool {
  not lines.any(line => line.first() is some(label) and begins_with_month(label))
}

// A line of CSV has no tabs, so it arrives as one cell.
fn begins_with_month(label: Str) -> Bool {
  first_cell = label.cut(',').0.cut(';').0.replace("\"", "")
  reading.month(label) is not none or reading.month(first_cell) is not none
}

// The first cell goes to `corner`. If any count can't be read or has no place, nothing is pasted.
pub fn pasted(
  take counts: Triangle,
  lines: [List<Text>],
  corner: Place,
  columns: Layout,
) -> Triangle {
  for down, line in lines {
    for across, text in line {
      count = reading.entry(text) catch problem { fail Unreadable { message: problem.message() } }
      target = columns.place_at(corner.row + down, columns.column_of(corner) + across)
      if target is some(place) and counts.has(place) {
        counts.set_count(place, count)
      } else if count is not none {
        fail Unreadable { message: "Some of those counts would fall outside the triangle." }
      }
    }
  }

  counts
}
