// The tables that several files of tests share, and ways to build others.
import time { YearMonth }
import ./importing
import ./triangle { Count, Place, Triangle }

// Stands for a blank cell in `triangle_of`.
pub const gap = -1

// Survival here is a half into month 1, and three quarters into each month after it.
pub const small_table = "2026-01,100,80,60\n2026-02,300,120\n2026-03,40"
pub const small_rows: List<List<Int>> = [[100, 80, 60], [300, 120], [40]]

// Its rates are 80% and then 90%, and its budget begins in April.
pub const table_d = "Month,Sign-ups,1,2\n2026-01,1000,800,720\n2026-02,500,400\n2026-03,600"
pub const d_rows: List<List<Int>> = [[1000, 800, 720], [500, 400], [600]]

// February's sign-ups were cheap, and few of them stayed.
pub const promotion = """
  Month,Ad spend,Sign-ups,1,2,3
  2026-01,10000,100,90,81,73
  2026-02,10000,1000,300,150
  2026-03,10000,100,90
  2026-04,10000,100
  """

// Table D as a spreadsheet copies it, with tabs, and with this in place of March's line.
pub fn d_ending_in(last_line: Str) -> Text {
  (above, _) = table_d.cut_last('\n')
  "{above.replace(",", "\t")}\n{last_line}"
}

// A triangle that begins in January 2026, and has as many months as its first row has counts.
pub fn triangle_of(rows: [List<Int>]) -> Triangle {
  var made = Triangle.blank(YearMonth { year: 2026, month: 1 }, rows[0].size, rows.size)
  for row, counts in rows {
    for age, count in counts { made.set_count(Place { row, age }, Count.of(count)) }
  }

  made
}

// A table with no header, whose first row is for January of this year.
pub fn text_of(rows: [List<Int>], first_year: Int) -> Text {
  var text = ""
  for row, counts in rows {
    text.add("\n{first_year + row / 12}-{row % 12 + 1}")
    for count in counts { text.add(",{count}") }
  }

  text
}

// Every count of this many intakes. `lost` says how many leave at a place, of those who were
// paying.
pub fn rows_losing(months: Size, sign_ups: Int, lost: fn(Place, Int) -> Int) -> List<List<Int>> {
  List.filled_by(months, row => {
    var counts: List<Int> = [sign_ups]
    for age in 1..months - row {
      counts.push(counts[age - 1] - lost(Place { row, age }, counts[age - 1]))
    }

    counts
  })
}

// Twelve intakes of 1,000, which lose the given percentage at each place. Halves are rounded up.
pub fn rows_of_year(percent: fn(Place) -> Int) -> List<List<Int>> {
  rows_losing(12, 1000, (place, paying) => (paying * percent(place) + 50) / 100)
}

pub fn year_losing(percent: fn(Place) -> Int) -> Triangle { triangle_of(rows_of_year(percent)) }

// Table G loses 10% a month, but just 2% in June and in October.
pub fn percent_in_g(place: Place) -> Int {
  if place.row + place.age is 5 | 9 { 2 } else { 10 }
}

// Why a table is refused, or else "accepted".
pub fn refusal(text: Str) -> Text {
  _ = importing.read(text) catch problem { return problem.message }
  "accepted"
}

// The refusal of a cell that has another number beside its month.
pub fn beside_its_month(cell: Str) -> Text {
  "“{cell}” has a number besides its month. Give each count its own cell, and put tabs or commas between cells, the same in every row."
}
