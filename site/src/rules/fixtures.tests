import time { YearMonth }
import ./triangle { Count, Place, Triangle }

// Stands for a blank cell in `triangle_of`.
pub const gap = -1

// A triangle that begins in January 2026, and has as many months as its first row has counts.
pub fn triangle_of(rows: [List<Int>]) -> Triangle {
  var made = Triangle.blank(YearMonth { year: 2026, month: 1 }, rows[0].size, rows.size)
  for row, counts in rows {
    for age, count in counts { made.set_count(Place { row, age }, Count.of(count)) }
  }

  made
}
