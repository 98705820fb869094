// Fills in the cells of a row that have no count.
import ./flags { Flag, flag_at, is_flagged, sound_count }
import ./survival { Rate }
import ./triangle { Count }

// An expected number of subscribers. It isn't rounded, or a small group would never shrink.
pub type Level = F64 where 0.0 <= it <= 1e9

// What a cell shows.
pub type Figure = unknown | typed(Count) | flagged(Count, Flag) | projected(Level)

pub fn Figure.typed_count(self) -> Count? {
  match self {
    :typed(count) | :flagged(count, _) => count
    :unknown | :projected(_) => none
  }
}

pub fn Figure.flag(self) -> Flag? {
  if self is :flagged(_, flag) { flag } else { none }
}

// How many are taken to be paying at each age that has a rate. A count that is missing or flagged
// is worked out from the age before.
pub fn levels(counts: [Count?], rates: [Rate]) -> List<Level> {
  claim result.size == rates.size
  claim every age in 0..rates.size {
    if sound_count(counts, age) is some(count) { result[age] == F64(count) }
  }

  claim every age in max(1, counts.size)..rates.size {
    result[age] == result[age - 1] * rates[age].kept
  }

  // A blank or a flagged count is the one before it times the rate, unless more are counted later.
  claim every age in 0..min(counts.size, rates.size) {
    if counts[age] is none or is_flagged(counts, age) {
      expected = if age == 0 { 0.0 } else { result[age - 1] * rates[age].kept }
      result[age] == max(expected, F64(known_to_stay(counts, age)))
    }
  }

  // No group grows, even across a gap or a flagged count.
  claim every age in 1..rates.size { result[age] <= result[age - 1] }

  var found = List<Level>()
  for age, rate in rates {
    invariant every earlier in 1..age { found[earlier] <= found[earlier - 1] }
    invariant age == 0 or F64(known_to_stay(counts, age)) <= found[age - 1]
    invariant every earlier in 0..age {
      expected = if earlier == 0 { 0.0 } else { found[earlier - 1] * rates[earlier].kept }
      sound_count(counts, earlier) is not none
        or found[earlier] == max(expected, F64(known_to_stay(counts, earlier)))
    }

    carried = (found.last() else 0.0) * rate.kept
    found.push(match sound_count(counts, age) {
      some(count) => F64(count)
      none => max(carried, F64(known_to_stay(counts, age)))
    })
  }

  found
}

// Whoever is counted at a later age must have been paying at this one.
pub fn known_to_stay(counts: [Count?], age: Size) -> Count {
  // It is the largest sound count from this age on, or 0 if there is none.
  claim every later in age..counts.size { (sound_count(counts, later) else 0) <= result }
  claim result == 0 or any later in age..counts.size { sound_count(counts, later) == result }

  for later in age..counts.size {
    if sound_count(counts, later) is some(count) { return count }
  }

  0
}

// Whether the cell is blank or in the future, and comes after some count in its row.
pub spec fn is_to_project(counts: [Count?], age: Int) -> Bool {
  is_typed = 0 <= age < counts.size and counts[age] is not none
  not is_typed and any earlier, count in counts { earlier < age and count is not none }
}

// What a row shows at each age. `projected` has its levels, and is empty if there are no rates.
pub fn figures(counts: [Count?], projected: [Level], ages: Size) -> List<Figure> {
  require counts.size <= ages

  claim result.size == ages
  claim every age, count in counts { result[age].typed_count() == count }
  claim every age in counts.size..ages { result[age].typed_count() is none }
  claim every age in 0..counts.size { result[age].flag() == flag_at(counts, age) }
  claim every age, figure in result {
    if figure is :projected(level) { level == projected[age] }
  }

  // Every cell without a count is projected, once its row has a count to go on from.
  claim every age, figure in result {
    (figure is :projected(_)) == (age < projected.size and is_to_project(counts, age))
  }

  first_typed = counts.find_where(count => count is not none) else ages
  List.filled_by(ages, age => {
    if age < counts.size and counts[age] is some(count) {
      if flag_at(counts, age) is some(flag) {
        Figure.flagged(count, flag)
      } else {
        Figure.typed(count)
      }
    } else if first_typed < age < projected.size {
      Figure.projected(projected[age])
    } else {
      Figure.unknown
    }
  })
}
