// Estimates the share of subscribers who go on paying from each age to the next.
import ./flags { sound_count }
import ./scope { Scope, is_covered }
import ./triangle { Count, Place, Triangle }

part proofs/survival

// An age that has no counts of its own takes its rate from this many ages nearby.
const ages_to_borrow = 3

// One month in the life of one intake: its count at a place, and its count a month earlier.
pub data Step { place: Place, before: Count, after: Count } where 0 < before and after <= before

pub type Share = F64 where 0.0 <= it <= 1.0

// The steps into one age, added up.
pub data Pool { intakes: Int, before: Int, after: Int }

// `intakes` is how many rows the rate was measured on. It is 0 for a rate that was borrowed.
pub data Rate { kept: Share, intakes: Int }

pub fn Step.lost(self) -> Int { @before - @after }

// A step needs two neighboring counts that were typed and aren't flagged.
pub fn step_into(counts: Triangle, place: Place) -> Step? {
  claim if result is some(step) {
    step.place == place
      and place.age > 0
      and counts.count(place) == step.after
      and counts.count(Place { ..place, age: place.age - 1 }) == step.before
      and not flags.is_flagged(counts.intakes[place.row].counts, place.age)
      and not flags.is_flagged(counts.intakes[place.row].counts, place.age - 1)
  }

  claim if place.age > 0 and counts.count(place) is not none {
    result is not none
      or (counts.count(Place { ..place, age: place.age - 1 }) else 0) == 0
      or flags.is_flagged(counts.intakes[place.row].counts, place.age)
      or flags.is_flagged(counts.intakes[place.row].counts, place.age - 1)
  }

  if place.age == 0 or not counts.has(place) { return none }
  row = counts.intakes[place.row].counts
  before = try sound_count(row, place.age - 1)
  after = try sound_count(row, place.age)
  if before == 0 { none } else { Step { place, before, after } }
}

// The first of a part's cells in which anyone left, from the top row down and then from the left.
pub fn first_loss(counts: Triangle, part: Scope) -> Place? {
  for row, intake in counts.intakes {
    for age in 0..intake.counts.size {
      place = Place { row, age }
      if part.covers(place) and step_into(counts, place) is some(step) and step.lost() > 0 {
        return place
      }
    }
  }

  none
}

// What one cell adds to the evidence, which is its step or nothing.
spec fn admitted(counts: Triangle, excluded: [Scope], place: Place) -> [Step] {
  if step_into(counts, place) is some(step) and not is_covered(excluded, place) {
    [step]
  } else {
    []
  }
}

spec fn admitted_above(counts: Triangle, excluded: [Scope], age: Size, row: Size) -> [Step] {
  claim result.size <= row

  if row == 0 { return [] }
  admitted_above(counts, excluded, age, row - 1)
    + admitted(counts, excluded, Place { row: row - 1, age })
}

// All that the estimate for an age is made from.
pub fn evidence(counts: Triangle, excluded: [Scope], age: Size) -> List<Step> {
  claim every step in result {
    step.place.age == age
      and step_into(counts, step.place) == step
      and not is_covered(excluded, step.place)
  }

  claim every row in 0..counts.intakes.size {
    if step_into(counts, Place { row, age }) is some(step) {
      is_covered(excluded, step.place) or result.has(step)
    }
  }

  // No row is counted twice.
  claim every at in 1..result.size { result[at - 1].place.row < result[at].place.row }
  claim result == admitted_above(counts, excluded, age, counts.intakes.size)

  var steps = List<Step>()
  for row in 0..counts.intakes.size {
    place = Place { row, age }
    if step_into(counts, place) is some(step) and not is_covered(excluded, place) {
      steps.push(step)
    }
  }

  steps
}

// Whatever is typed in an excluded intake, the estimates are made from the same steps.
pub proof fn excluded_intake_has_no_say(
  counts: Triangle,
  retyped: Triangle,
  excluded: [Scope],
  age: Size,
) {
  require counts.months == retyped.months and counts.intakes.size == retyped.intakes.size
  require every row, intake in counts.intakes {
    excluded.has(:intake(row)) or intake.counts == retyped.intakes[row].counts
  }

  claim evidence(counts, excluded, age) == evidence(retyped, excluded, age)

  prove every row in 0..counts.intakes.size {
    admitted(counts, excluded, Place { row, age })
      == admitted(retyped, excluded, Place { row, age })
  }
}

fn Pool.of(steps: [Step]) -> Pool {
  Pool {
    intakes: steps.size,
    before: steps.sum(step => Int(step.before)),
    after: steps.sum(step => Int(step.after)),
  }
}

spec fn steps_at(counts: Triangle, excluded: [Scope], age: Int) -> [Step] {
  if 0 <= age < counts.months {
    admitted_above(counts, excluded, age, counts.intakes.size)
  } else {
    []
  }
}

spec fn measured_ages(counts: Triangle, excluded: [Scope], from: Int, to: Int) -> [Int] {
  range_list(from, to).filter(age => not steps_at(counts, excluded, age).is_empty())
}

// The three nearest earlier ages with evidence, or else the three nearest later ones, or else the
// first renewal.
spec fn lenders(counts: Triangle, excluded: [Scope], age: Int) -> [Int] {
  claim 1 <= result.size <= 3
  claim every lender in result { lender == 1 or 2 <= lender < counts.months }

  earlier = measured_ages(counts, excluded, 2, min(age, counts.months)).reversed()
  later = measured_ages(counts, excluded, max(age, 2), counts.months)
  if not earlier.is_empty() { return earlier[..min(3, earlier.size)] }
  if not later.is_empty() { return later[..min(3, later.size)] }
  [1]
}

spec fn stayed_at(counts: Triangle, excluded: [Scope], age: Int) -> Int {
  claim 0 <= result <= triangle.max_months * triangle.max_count

  steps_at(counts, excluded, age).sum(step => Int(step.after))
}

spec fn at_risk_at(counts: Triangle, excluded: [Scope], age: Int) -> Int {
  claim 0 <= result <= triangle.max_months * triangle.max_count

  steps_at(counts, excluded, age).sum(step => Int(step.before))
}

// Those who stayed at any of the lending ages, divided by those who could have.
spec fn borrowed_rate(counts: Triangle, excluded: [Scope], borrower: Int) -> F64 {
  opaque

  ages = lenders(counts, excluded, borrower)
  stayed = ages.sum(age => stayed_at(counts, excluded, age))
  at_risk = ages.sum(age => at_risk_at(counts, excluded, age))
  F64(stayed) / F64(at_risk)
}

// The rate into each age below `ages`, or none if there is no step at all to learn from.
pub fn rates(counts: Triangle, excluded: [Scope], ages: Size) -> List<Rate>? {
  claim (result is none)
    == every age in 0..counts.months { evidence(counts, excluded, age).is_empty() }
  claim if result is some(found) {
    found.size == ages and every age in 1..min(ages, counts.months) {
      steps = evidence(counts, excluded, age)
      stayed = steps.sum(step => Int(step.after))
      at_risk = steps.sum(step => Int(step.before))
      steps.is_empty() or identical(F64(found[age].kept), F64(stayed) / F64(at_risk))
    }
  }

  // Everyone who signs up pays for that month, so the curve starts at 100%.
  claim if result is some(found) and ages > 0 { found[0].kept == 1.0 }

  // An age with no evidence borrows its rate, and that is never passed off as measured.
  claim if result is some(found) {
    every age in 1..ages {
      if steps_at(counts, excluded, age).is_empty() {
        identical(F64(found[age].kept), borrowed_rate(counts, excluded, age))
      }
    }
  }

  claim if result is some(found) {
    every age in 1..ages { found[age].intakes == steps_at(counts, excluded, age).size }
  }

  pools = List.filled_by(counts.months, age => Pool.of(evidence(counts, excluded, age)))
  if pools.all(pool => pool.intakes == 0) { return none }
  prove are_pools_of(pools, counts, excluded)
  prove pools[0].intakes == 0
  prove pools.size >= 2
  prove every age in 1..ages {
    if steps_at(counts, excluded, age).is_empty() and rate_into(pools, age) returns rate {
      identical(F64(rate.kept), borrowed_rate(counts, excluded, age))
    }
  } by {
    borrowed_rate_is_pooled(pools, counts, excluded, age)
  }

  List.filled_by(ages, age => rate_into(pools, age))
}

// The same steps give the same rates, borrowed ones included.
pub proof fn excluded_intake_moves_no_rate(
  counts: Triangle,
  retyped: Triangle,
  excluded: [Scope],
  ages: Size,
) {
  require counts.months == retyped.months and counts.intakes.size == retyped.intakes.size
  require every row, intake in counts.intakes {
    excluded.has(:intake(row)) or intake.counts == retyped.intakes[row].counts
  }

  claim if rates(counts, excluded, ages) returns before
      and rates(retyped, excluded, ages) returns after {
    identical(before, after)
  }

  prove every age in 0..counts.months {
    evidence(counts, excluded, age) == evidence(retyped, excluded, age)
  } by {
    excluded_intake_has_no_say(counts, retyped, excluded, age)
  }
}

fn rate_into(pools: [Pool], age: Size) -> Rate {
  if age == 0 { return Rate { kept: 1.0, intakes: 0 } }
  if pools.get(age) is some(pool) and pool.intakes > 0 {
    return Rate { kept: share_kept([pool]), intakes: pool.intakes }
  }

  Rate { kept: share_kept(pools_to_borrow(pools, age)), intakes: 0 }
}

// The nearest earlier ages, or else the nearest later ones. The first renewal usually loses far
// more than any other, so it is the last resort.
fn pools_to_borrow(pools: [Pool], age: Size) -> List<Pool> {
  split = age.clamp(2, pools.size)
  earlier = pools[2..split].filter(pool => pool.intakes > 0).reversed()
  later = pools[split..].filter(pool => pool.intakes > 0)
  var nearest = if earlier.is_empty() { later } else { earlier }
  nearest.truncate(ages_to_borrow)
  if nearest.is_empty() { [pools[1]] } else { nearest }
}

fn share_kept(pools: [Pool]) -> Share {
  F64(pools.sum(pool => pool.after)) / F64(pools.sum(pool => pool.before))
}

// The product of the rates, taken in order of age.
pub spec fn kept_through(rates_by_age: [Rate]) -> F64 {
  last = rates_by_age.last() else return 1.0
  kept_through(rates_by_age[..rates_by_age.size - 1]) * last.kept
}

// The share of a new intake that is still paying at each age.
pub fn curve(rates_by_age: [Rate]) -> List<Share> {
  claim result.size == rates_by_age.size
  claim every age, share in result { identical(F64(share), kept_through(rates_by_age[..age + 1])) }
  claim every age in 1..result.size { result[age] <= result[age - 1] }

  var shares = List<Share>()
  for rate in rates_by_age { shares.push((shares.last() else 1.0) * rate.kept) }

  shares
}
