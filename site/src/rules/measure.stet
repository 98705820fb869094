// The ways in which a cell's figure can be shown.
import ./flags
import ./layout { Cell }
import ./projection { Level }
import ./triangle { Intake }
import ./wording

pub table Measure | label: Str {
  subscribers     | "Subscribers"
  share_left      | "% left"
  share_lost      | "% lost that month"
}

// `levels` are the row's, and are empty if nothing is projected.
pub fn Measure.text(self, cell: Cell, intake: Intake, levels: [Level]) -> Text {
  paying = subscribers(cell) else return ""
  match self {
    :subscribers => wording.whole(paying)
    :share_left => share_left(cell, intake).map(share => wording.percent(share)) else "–"
    :share_lost => {
      before = paying_before(cell, intake, levels) else 0.0
      if before == 0.0 { "–" } else { wording.percent(1.0 - paying / before, places: 1) }
    }
  }
}

// What is shown for a typed count owes nothing to the projection, in any measure.
pub proof fn counted_text_is_never_projected(
  shown: Measure,
  cell: Cell,
  intake: Intake,
  levels: [Level],
) {
  require cell.figure.typed_count() is not none

  claim if shown.text(cell, intake, levels) returns text
      and shown.text(cell, intake, []) returns plain {
    text == plain
  }
}

// The share of the row's sign-ups that the cell has.
pub fn share_left(cell: Cell, intake: Intake) -> F64? {
  sign_ups = try intake.counts[0]
  if sign_ups == 0 { none } else { (try subscribers(cell)) / F64(sign_ups) }
}

// Each age that has a sound count, with that count as a share of the sign-ups.
pub fn shares_left(intake: Intake) -> List<(Int, F64)> {
  sign_ups = intake.counts[0] else 0
  var shares = List<(Int, F64)>()
  for age in 0..intake.counts.size {
    if sign_ups > 0 and flags.sound_count(intake.counts, age) is some(count) {
      shares.push((age, F64(count) / F64(sign_ups)))
    }
  }

  shares
}

fn subscribers(cell: Cell) -> F64? {
  match cell.figure {
    :typed(count) | :flagged(count, _) => F64(count)
    :projected(level) => level
    :unknown => none
  }
}

// A count is only compared with another count, since its loss is drawn as counted.
fn paying_before(cell: Cell, intake: Intake, levels: [Level]) -> F64? {
  age = cell.place.age
  if age == 0 { return none }
  if cell.figure is :projected(_) { return levels[age - 1] }
  F64(try flags.sound_count(intake.counts, age - 1))
}
