import random
import ./fixtures { percent_in_g, triangle_of, year_losing }

// A year of intakes, in which each subscriber's chance of leaving is doubled by each of `trouble`,
// and quartered in the `good` lines.
fn simulated(seed: Int, sign_ups: Int, trouble: [Scope], good: [Scope] = []) -> Triangle {
  var dice = random.new(u64(seed)), rows = List<List<Int>>()
  for row in 0..12 {
    var counts: List<Int> = [sign_ups]
    for age in 1..12 - row {
      doublings = trouble.count(it => it.covers(Place { row, age }))
        - 2 * Int(is_covered(good, Place { row, age }))
      chance = (0.05 + 0.15 / F64(age)) * 2.0.powi(doublings)
      var stayed = 0
      for _ in 0..counts[age - 1] { stayed += Int(dice.float() >= chance) }
      counts.push(stayed)
    }

    rows.push(counts)
  }

  triangle_of(rows)
}

fn blamed(counts: Triangle) -> Set<Scope> { Set.of(diagnose(counts).findings.map(it => it.scope)) }

test "chance alone gets nothing blamed, in small intakes or large" {
  expect blamed(simulated(each(0..30), each(8, 60, 1500), [])).is_empty()
}

test "a weak intake is blamed on its row" {
  row = each(0..9)
  expect blamed(simulated(row, 1500, [:intake(row)])) == Set.of([Scope.intake(row)])
}

test "a bad month is blamed on its diagonal" {
  month = each(3..12)
  expect blamed(simulated(month, 1500, [:month(month)])) == Set.of([Scope.month(month)])
}

test "rows and diagonals that cross are told apart" {
  trouble: List<Scope> = [:intake(2), :month(6), :month(10)]
  expect blamed(simulated(each(0..10), 1500, trouble)) == Set.of(trouble)
}

test "one terrible cell gets neither its row nor its diagonal blamed" {
  cell = Scope.cell(Place { row: 3, age: 4 })
  expect blamed(simulated(each(0..10), 1500, [cell, cell, cell])) == Set.of([cell])
}

test "one huge and loyal intake doesn't make the others look weak" {
  counts = triangle_of([
    [90000, 88000, 86000, 84000, 82000],
    [500, 400, 320, 256],
    [500, 400, 320],
    [500, 400],
    [500],
  ])
  expect blamed(counts).is_empty()
}

test "two intakes are too few to say which is odd" {
  expect blamed(triangle_of([[1000, 990, 980], [1000, 100], [1000]])).is_empty()
}

test "a cell's usual losses are those of the others at its age" {
  found = diagnose(triangle_of([[1000, 900, 900, 900], [1000, 900, 900], [2000, 1000]]))
  [finding] = found.findings else panic("there is one odd cell")
  expect finding.scope == :cell(Place { row: 2, age: 1 })
  expect finding.losses.lost == 1000
    and finding.losses.expected.is_near(2000.0 * 200.5 / 2001.0, 1e-9)
}

// Two years of large intakes, which lose the given share at each place.
fn losing(share: fn(Place) -> F64) -> Triangle {
  var rows = List<List<Int>>()
  for row in 0..24 {
    var counts: List<Int> = [100_000]
    for age in 1..24 - row {
      counts.push((F64(counts[age - 1]) * (1.0 - share(Place { row, age }))).to_int_clamped())
    }

    rows.push(counts)
  }

  triangle_of(rows)
}

test "where losses always swing widely, only a cell far outside the swings is odd" {
  odd = Place { row: 4, age: 6 }
  swings = [0.05, 0.03, 0.06, 0.09, 0.04]
  counts = losing(place => if place == odd { 0.4 } else { swings[(place.row + 2 * place.age) % 5] })
  expect blamed(counts) == Set.of([Scope.cell(odd)])
}

test "two terrible cells don't make a good intake weak" {
  odd: List<Scope> = [:cell(Place { row: 9, age: 2 }), :cell(Place { row: 9, age: 5 })]
  counts = losing(place => if is_covered(odd, place) {
    0.5
  } else if place.row == 9 {
    0.045
  } else {
    0.05
  })

  expect blamed(counts) == Set.of(odd)
}

test "two good months, or two good intakes, get nothing else blamed" {
  expect blamed(year_losing(percent_in_g)).is_empty()
  expect blamed(year_losing(place => if place.row < 2 { 2 } else { 10 })).is_empty()
}

test "a bad August or a weak April is found beside two good months" {
  august = year_losing(place => if place.row + place.age == 7 { 25 } else { percent_in_g(place) })
  expect august.intakes[0].counts[6..].filter_map(it => it) == [579, 434, 391, 383, 345, 310]
  expect blamed(august) == Set.of([Scope.month(7)])

  april = year_losing(place => percent_in_g(place) * if place.row == 3 { 2 } else { 1 })
  expect blamed(april) == Set.of([Scope.intake(3)])
}

// The year's intakes and months that have at least this many losses.
fn lines_of_year(least_cells: Int) -> List<Scope> {
  List.filled_by(12 - least_cells, row => Scope.intake(row))
    + List.filled_by(12 - least_cells, later => Scope.month(least_cells + later))
}

fn pairs_of(lines: [Scope]) -> List<List<Scope>> {
  var pairs = List<List<Scope>>()
  for at, first in lines {
    for second in lines[at + 1..] { pairs.push([first, second]) }
  }

  pairs
}

test "no two or three good months or intakes get anything blamed, wherever they are" {
  set_time_limit(120s)
  percent = each(0, 2, 5, 7)
  third = each(lines_of_year(1))
  for pair in pairs_of(lines_of_year(1)) {
    good = pair + [third]
    counts = year_losing(place => if is_covered(good, place) { percent } else { 10 })
    expect (good, blamed(counts)) == (good, Set<Scope>())
  }
}

test "a line of five or more bad cells is all that is blamed, beside any two good lines" {
  set_time_limit(120s)
  trouble = each(lines_of_year(5))

  // Where trouble meets a good line, it either doubles that line's loss or overwhelms it.
  (worst, crossing) = each((20, 4), (50, 50))
  for good in pairs_of(lines_of_year(1).filter(it => it != trouble)) {
    counts = year_losing(place => match (trouble.covers(place), is_covered(good, place)) {
      (true, true) => crossing
      (true, false) => worst
      (false, true) => 2
      (false, false) => 10
    })

    expect (good, blamed(counts)) == (good, Set.of([trouble]))
  }
}

test "trouble is told from two good lines where losses are left to chance too" {
  good: List<Scope> = each([:month(5), :month(9)], [:intake(0), :intake(1)])
  trouble: List<Scope> = each([], [:month(7)], [:intake(3)])
  expect blamed(simulated(each(0..10), 1500, trouble, good)) == Set.of(trouble)
}

test "a weak intake's figures leave out the good months that cross it" {
  found = diagnose(year_losing(place => percent_in_g(place) * if place.row == 3 { 2 } else { 1 }))
  [april] = found.findings else panic("only April is weak")

  expect april.losses.lost == 200 + 154 + 123 + 98 + 75 + 60
    and april.losses.ratio().is_near(2.0, 0.02)
  expect (april.cells_above_usual, april.cells) == (6, 6)
}

test "a terrible cell is found even in a good line" {
  good: List<Scope> = [:intake(1), :month(8)]
  odd = each(Place { row: 1, age: 3 }, Place { row: 4, age: 4 }, Place { row: 5, age: 2 })
  counts =
    year_losing(place => if place == odd { 40 } else if is_covered(good, place) { 2 } else { 10 })
  expect blamed(counts) == Set.of([Scope.cell(odd)])
}
