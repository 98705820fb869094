// The parts of the triangle that can be found odd, and excluded from the estimates.
import ./triangle { Place, Triangle }

// A row, a diagonal or a single cell.
pub type Scope = intake(Size) | month(Size) | cell(Place)

pub fn Scope.covers(self, place: Place) -> Bool {
  match self {
    :intake(row) => place.row == row
    :month(number) => place.row + place.age == number
    :cell(only) => place == only
  }
}

pub fn Scope.start(self) -> Place {
  match self {
    :intake(row) => Place { row, age: 0 }
    :month(number) => Place { row: 0, age: number }
    :cell(only) => only
  }
}

pub fn is_covered(scopes: [Scope], place: Place) -> Bool {
  scopes.any(scope => scope.covers(place))
}

pub fn Scope.is_in(self, counts: Triangle) -> Bool {
  match self {
    :intake(row) => row < counts.intakes.size
    :month(number) => number < counts.months
    :cell(place) => counts.has(place)
  }
}
