import time { YearMonth }
import ./triangle { Count, Place, Triangle }

// Stands for a blank cell in `triangle_of`.
pub const gap = -1

// A triangle that begins in January 2026, and has as many months as its first row has counts.
pub fn triangle_of(rows: [List<Int>]) -> Triangle {
  var made = Triangle.blank(YearMonth { year: 2026, month: 1 }, rows[0].size, rows.size)
  for row, counts in rows {
    for age, count in counts { made.set_count(Place { row, age }, Count.of(count)) }
  }

  made
}

// Twelve intakes of 1,000, which lose the given percentage at each place. Halves are rounded up.
pub fn year_losing(percent: fn(Place) -> Int) -> Triangle {
  triangle_of(List.filled_by(12, row => {
    var counts: List<Int> = [1000]
    for age in 1..12 - row {
      counts.push(counts[age - 1] - (counts[age - 1] * percent(Place { row, age }) + 50) / 100)
    }

    counts
  }))
}

// Table G loses 10% a month, but just 2% in June and in October.
pub fn percent_in_g(place: Place) -> Int {
  if place.row + place.age is 5 | 9 { 2 } else { 10 }
}
