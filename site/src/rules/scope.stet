// The parts of the triangle that can be found odd, and excluded from the estimates.
import ./triangle { Place, Triangle }

// A row, a diagonal or a single cell.
pub type Scope = intake(Size) | month(Size) | cell(Place)

pub fn Scope.covers(self, place: Place) -> Bool {
  claim if self is :intake(row) { result == (place.row == row) }

  // A calendar month meets each intake that had begun by then, at the age that it had reached.
  claim if self is :month(number) {
    result == (place.row <= number and place.age == number - place.row)
  }

  claim if self is :cell(only) { result == (place.row == only.row and place.age == only.age) }

  match self {
    :intake(row) => place.row == row
    :month(number) => place.row + place.age == number
    :cell(only) => place == only
  }
}

pub fn Scope.start(self) -> Place {
  match self {
    :intake(row) => Place { row, age: 0 }
    :month(number) => Place { row: 0, age: number }
    :cell(only) => only
  }
}

pub fn is_covered(scopes: [Scope], place: Place) -> Bool {
  // Just three things can exclude a cell: its intake, its calendar month and the cell itself.
  claim result
    == (scopes.has(:intake(place.row))
      or scopes.has(:cell(place))
      or any part in scopes { part is :month(number) and number == place.row + place.age })

  scopes.any(scope => scope.covers(place))
}

pub fn Scope.is_in(self, counts: Triangle) -> Bool {
  match self {
    :intake(row) => row < counts.intakes.size
    :month(number) => number < counts.months
    :cell(place) => counts.has(place)
  }
}
