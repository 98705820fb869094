// The claims say nothing of a call that panics, and could share a mistake with the code. So the
// forecast is also compared with this one, which follows README.md and calls none of the rules.
import ./diagnosis
import ./fixtures { gap, triangle_of }
import ./flags
import ./forecast { Forecast }
import ./layout { Horizon }
import ./pricing { Percent, Pricing }
import ./scope { Scope }
import ./triangle { Count, Money, Place }

type Position = Int where 0 <= it < 8
type Move = keep(Percent) | lose_one | lose_a_tenth | blank | grow | drop_a_digit
type Exclusion = row(Position) | diagonal(Position) | cell(Position, Position)
data Line { sign_ups: Count?, moves: [Move; 7], ad_spend: Money? }
type Lines = List<Line> where 1 <= it.size <= 8

// Random counts would nearly all be flagged, so a row is made from what happened in each month.
fn rows_of(lines: [Line], months: Size) -> List<List<Int>> {
  List.filled_by(lines.size, row => {
    var paying: Int = lines[row].sign_ups else 1000
    var counts: List<Int> = [if lines[row].sign_ups is none { gap } else { paying }]
    for move in lines[row].moves[..months - row - 1] {
      paying = match move {
        :keep(percent) => paying * percent / 100
        :lose_one => max(paying - 1, 0)
        else => paying - paying / 10
      }

      counts.push(match move {
        :blank => gap
        :grow => min(2 * paying + 1, triangle.max_count)
        :drop_a_digit => paying / 10
        else => paying
      })
    }

    counts
  })
}

fn trusted(row: [Int], age: Int) -> F64? {
  count = try row.get(age)
  if count == gap { return none }
  for earlier in reverse 0..age {
    last = trusted(row, earlier) else continue
    later = row[age + 1..].filter(next => next != gap)
    is_low = later.size >= 2 and later[..2].all(next => count < next and F64(next) <= last)
    if F64(count) > last or is_low { return none }
    break
  }

  F64(count)
}

// How many stayed into an age, and how many could have.
fn renewals(rows: [List<Int>], excluded: [Exclusion], age: Int) -> (F64, F64) {
  var stayed = 0.0, at_risk = 0.0
  for number, row in rows {
    is_out = excluded.any(exclusion => match exclusion {
      :row(down) => down == number
      :diagonal(month) => month == number + age
      :cell(down, across) => down == number and across == age
    })

    if not is_out and trusted(row, age - 1) is some(before) and trusted(row, age) is some(after) {
      stayed += after
      at_risk += before
    }
  }

  (stayed, at_risk)
}

fn plain_rates(rows: [List<Int>], excluded: [Exclusion]) -> List<F64>? {
  by_age = List.filled_by(8, age => renewals(rows, excluded, age))
  measured = [1, 2, 3, 4, 5, 6, 7].filter(age => by_age[age].1 > 0.0)
  if measured.is_empty() { return none }
  List.filled_by(120, age => {
    if age == 0 { return 1.0 }
    var used = measured.filter(other => other == age)
    if used.is_empty() { used = measured.filter(other => 1 < other < age) }
    if used.is_empty() { used = measured.filter(other => other > age) }
    if used.is_empty() { used = [1] }
    used.sort_by(other => (other - age).abs())
    used.truncate(3)
    used.sum(other => by_age[other].0) / used.sum(other => by_age[other].1)
  })
}

fn plain_levels(row: [Int], rates: [F64]) -> List<F64> {
  var levels = List<F64>(), paying = 0.0
  for age, rate in rates {
    paying *= rate
    for later in age..row.size { paying = max(paying, trusted(row, later) else 0.0) }
    paying = trusted(row, age) else paying
    levels.push(paying)
  }

  levels
}

fn dollars(money: Money) -> F64 { F64(money.units) / 100.0 }

fn is_close(found: F64, expected: F64) -> Bool {
  (found - expected).abs() <= 1e-9 * expected + 1e-200
}

// The time is put back into its equation: by then, the margin that was earned is the cost.
fn expect_repaid(time: F64?, cost: F64, paying: [F64], prices: Pricing) {
  months = time else 120.0
  var payments = 0.0
  for age, payers in paying { payments += payers * (months - F64(age)).clamp(0.0, 1.0) }

  earned = payments * dollars(prices.price) * F64(prices.margin_percent) / 100.0
  if time is none { expect earned < cost } else { expect is_close(earned, cost) }
}

fn scope_of(exclusion: Exclusion) -> Scope {
  match exclusion {
    :row(row) => :intake(row)
    :diagonal(month) => :month(month)
    :cell(row, age) => :cell(Place { row, age })
  }
}

test "the forecast agrees with a plain one" (
  lines: Lines,
  latest: Position,
  excluded: List<Exclusion>,
  prices: Pricing,
  horizon: Horizon,
) {
  months = max(lines.size, latest + 1)
  rows = rows_of(lines, months)
  var counts = triangle_of(rows)
  for row, line in lines { counts.set_ad_spend(row, line.ad_spend) }

  scopes = excluded.map(scope_of)
  (real, plain) = (Forecast.of(counts, scopes, prices, horizon), plain_rates(rows, excluded))
  expect (real is none) == (plain is none)
  (some(found), some(rates)) = (real, plain) else return
  expect found.rates.map(rate => F64(rate.kept)) == rates

  // Borrowing never makes up a rate that is better or worse than all that were measured.
  measured = found.rates.filter(rate => rate.intakes > 0).map(rate => F64(rate.kept)).sorted()
  expect found.rates[1..].all(rate => measured[0] <= rate.kept <= measured[measured.size - 1])

  var by_month = List.filled(months + horizon, 0.0), spent = 0.0, signed_up = 0.0
  for row, line in lines {
    levels = plain_levels(rows[row], rates)
    expect found.intakes[row].levels.map(level => F64(level)) == levels
    for month in row..by_month.size { by_month[month] += levels[month - row] }

    size = F64(line.sign_ups else continue)
    cost = line.ad_spend.map(dollars) else (size * dollars(prices.cost_per_sign_up))
    expect_repaid(found.intakes[row].outlook.payback, cost, levels, prices)
    if excluded.any(exclusion => exclusion is :row(down) and down == row) { continue }
    spent += cost
    signed_up += size
  }

  for month, paying in by_month { expect is_close(found.paying_in(month), paying) }

  expect is_close(found.total.paying_now, by_month[months - 1])
  expect is_close(found.total.paying_later, by_month[by_month.size - 1])
  expect is_close(found.total.revenue, by_month[months..].sum() * dollars(prices.price))
  average = if signed_up == 0.0 { dollars(prices.cost_per_sign_up) } else { spent / signed_up }
  expect_repaid(found.total.payback, average, plain_levels([1], rates), prices)
}

test "adding the missing rows moves no figure" (
  lines: Lines,
  missing: Position,
  excluded: List<Exclusion>,
  prices: Pricing,
  horizon: Horizon,
) {
  var counts = triangle_of(rows_of(lines, min(lines.size + missing, 8)))
  for row, line in lines { counts.set_ad_spend(row, line.ad_spend) }

  var filled = copy counts
  filled.add_missing_rows()
  scopes = excluded.map(scope_of)
  expect diagnosis.diagnose(filled) == diagnosis.diagnose(counts)
  expect prices.average_cost(filled, scopes) == prices.average_cost(counts, scopes)

  before = Forecast.of(counts, scopes, prices, horizon)
  after = Forecast.of(filled, scopes, prices, horizon)
  expect after.map(it => Forecast { ..it, intakes: it.intakes[..lines.size] }) == before
  for month in 0..counts.months + horizon {
    expect after?.paying_in(month) == before?.paying_in(month)
    expect flags.is_fully_counted(filled, month) == flags.is_fully_counted(counts, month)
  }
}
