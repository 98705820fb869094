// Puts a row's cells into columns, by age or by calendar month.
import ./flags
import ./projection { Figure, Level }
import ./triangle { Place, Triangle }

pub table Layout | label: Str {
  age            | "By age"
  calendar       | "By calendar month"
}

// How many months past the latest one are projected.
pub type Horizon = Int where 1 <= it <= 36

pub data Cell { place: Place, figure: Figure }

pub fn Layout.column_count(self, counts: Triangle, horizon: Horizon) -> Size {
  // By age the grid is at least a square, and by calendar month it ends at the horizon.
  claim if self == :age { result >= counts.months and result > horizon }
  claim if self == :calendar { result - 1 == counts.latest() + horizon }

  match self {
    :age => max(Int(counts.months), horizon + 1)
    :calendar => counts.months + horizon
  }
}

pub fn Layout.column_of(self, place: Place) -> Int {
  claim result - place.age == if self == :calendar { place.row } else { 0 }

  match self {
    :age => place.age
    :calendar => place.row + place.age
  }
}

// This is none for a calendar month before the row's customers signed up.
pub fn Layout.place_at(self, row: Size, column: Size) -> Place? {
  claim if result is some(place) { place.row == row and @column_of(place) == column }
  claim (result is none) == (self == :calendar and column < row)

  match self {
    :age => Place { row, age: column }
    :calendar => if column < row { none } else { Place { row, age: column - row } }
  }
}

// The cells of one row of the grid, from left to right.
pub fn Layout.cells(
  self,
  counts: Triangle,
  row: Size,
  levels: [Level],
  horizon: Horizon,
) -> List<Cell?> {
  require row < counts.intakes.size

  // Every typed count is shown in its column, exactly.
  claim every age, count in counts.intakes[row].counts {
    result[@column_of(Place { row, age })] is some(cell) and cell.figure.typed_count() == count
  }

  // Nothing else is shown as typed, and each cell knows the place that an edit to it should change.
  claim every column, shown in result {
    if shown is some(cell) {
      cell.place == @place_at(row, column) and cell.figure.typed_count() == counts.count(cell.place)
    }
  }

  // Flags and projections go to the right cells too.
  claim every shown in result {
    if shown is some(cell) and counts.has(cell.place) {
      cell.figure.flag() == flags.flag_at(counts.intakes[row].counts, cell.place.age)
    }
  }

  claim every shown in result {
    if shown is some(cell) and cell.figure is :projected(level) { level == levels[cell.place.age] }
  }

  // The row has a cell in every column from its sign-up month on, and its future isn't left empty.
  claim result.size == @column_count(counts, horizon)
  claim every column, shown in result {
    (shown is none) == (column < @column_of(Place { row, age: 0 }))
  }

  claim every shown in result {
    if shown is some(cell) and cell.place.age < levels.size {
      (cell.figure is :projected(_))
        == projection.is_to_project(counts.intakes[row].counts, cell.place.age)
    }
  }

  width = @column_count(counts, horizon)
  figures = projection.figures(counts.intakes[row].counts, levels, width)
  List.filled_by(width, column => {
    @place_at(row, column).map(place => Cell { place, figure: figures[place.age] })
  })
}
