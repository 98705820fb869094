// Adds the projected rows up into subscribers, revenue and the time to repay advertising.
import ./flags
import ./layout { Horizon, Layout }
import ./pricing { Pricing }
import ./projection { Level }
import ./scope { Scope }
import ./survival { Rate, Share }
import ./triangle { Intake, Triangle }

// Revenue covers the months after the latest one, up to the horizon.
pub data Outlook { paying_now: F64, paying_later: F64, revenue: F64, payback: F64? }

pub data IntakeForecast { levels: List<Level>, outlook: Outlook, is_repaid: Bool }

// The `total` counts nobody who has yet to sign up, and its payback is that of an average sign-up.
pub data Forecast {
  rates: List<Rate>,
  curve: List<Share>,
  intakes: List<IntakeForecast>,
  total: Outlook,
}

// Whether an outlook is the one that a row's levels give. `now` is the row's age in the latest
// month.
pub spec fn IntakeForecast.adds_up(self, now: Int, prices: Pricing, horizon: Horizon) -> Bool {
  later = now + horizon
  if now < 0 or later >= @levels.size { return false }
  payments = @levels[now + 1..later + 1].sum(level => F64(level))
  identical(@outlook.paying_now, F64(@levels[now]))
    and identical(@outlook.paying_later, F64(@levels[later]))
    and identical(@outlook.revenue, payments * pricing.amount(prices.price))
}

// This is none while there is nothing to estimate survival from.
pub fn Forecast.of(
  counts: Triangle,
  excluded: [Scope],
  prices: Pricing,
  horizon: Horizon,
) -> Forecast? {
  claim (result is none)
    == every age in 0..counts.months { survival.evidence(counts, excluded, age).is_empty() }

  // The curve and every row rest on the same rates, which reach the horizon and ten years.
  claim if result is some(found) {
    found.rates.size >= max(counts.months + horizon, 120)
      and survival.rates(counts, excluded, found.rates.size) == found.rates
      and found.curve == survival.curve(found.rates)
  }

  claim if result is some(found) {
    found.intakes.size == counts.intakes.size and every row, intake in counts.intakes {
      found.intakes[row].levels == projection.levels(intake.counts, found.rates)
    }
  }

  // Every row is read off at the same calendar months, and repays its own spend from its own
  // levels.
  claim if result is some(found) {
    every row, line in found.intakes { line.adds_up(counts.latest() - row, prices, horizon) }
  }

  claim if result is some(found) {
    every row, line in found.intakes {
      intake = counts.intakes[row]
      if intake.counts[0] is none {
        line.outlook.payback is none
      } else {
        identical(line.outlook.payback, prices.payback(prices.spent_on(intake), line.levels))
      }
    }
  }

  // The headlines are the sums over all rows, and the time in which the curve repays the average
  // cost.
  claim if result is some(found) {
    identical(found.total.paying_now, found.intakes.sum(it => it.outlook.paying_now))
      and identical(found.total.paying_later, found.intakes.sum(it => it.outlook.paying_later))
      and identical(found.total.revenue, found.intakes.sum(it => it.outlook.revenue))
      and identical(
        found.total.payback,
        prices.payback(prices.average_cost(counts, excluded), found.curve),
      )
  }

  ages = max(counts.months + horizon, pricing.max_payback_months)
  rates = try survival.rates(counts, excluded, ages)
  curve = survival.curve(rates)
  intakes = counts.intakes.map(intake => IntakeForecast.of(intake, rates, prices, horizon))
  total = Outlook {
    paying_now: intakes.sum(it => it.outlook.paying_now),
    paying_later: intakes.sum(it => it.outlook.paying_later),
    revenue: intakes.sum(it => it.outlook.revenue),
    payback: prices.payback(prices.average_cost(counts, excluded), curve),
  }

  Forecast { rates, curve, intakes, total }
}

fn IntakeForecast.of(
  intake: Intake,
  rates: [Rate],
  prices: Pricing,
  horizon: Horizon,
) -> IntakeForecast {
  claim result.levels == projection.levels(intake.counts, rates)
  claim result.adds_up(intake.counts.size - 1, prices, horizon)

  // No rate, and so no exclusion, changes a number who are known to be paying now.
  claim if intake.counts.size > 0
      and flags.sound_count(intake.counts, intake.counts.size - 1) is some(count) {
    result.outlook.paying_now == F64(count)
  }

  // Nobody is promised more subscribers than they have.
  claim result.outlook.paying_later <= result.outlook.paying_now

  levels = projection.levels(intake.counts, rates)
  age_now = intake.counts.size - 1
  payments = levels[age_now + 1..age_now + 1 + horizon].sum(level => F64(level))
  outlook = Outlook {
    paying_now: levels[age_now],
    paying_later: levels[age_now + horizon],
    revenue: payments * pricing.amount(prices.price),
    payback: if prices.ad_spend(intake) is some(spend) {
      prices.payback(spend, levels)
    } else {
      none
    },
  }

  IntakeForecast { levels, outlook, is_repaid: is_known_to_be_repaid(intake, prices) }
}

// Whether the payments that the counts vouch for, with nothing projected, cover the ad spend.
fn is_known_to_be_repaid(intake: Intake, prices: Pricing) -> Bool {
  spend = prices.ad_spend(intake) else return false
  paid =
    List.filled_by(intake.counts.size, age => F64(projection.known_to_stay(intake.counts, age)))
  prices.payback(spend, paid) is not none
}

// A row's levels, of which there are none if nothing is projected.
pub fn levels_in(projected: Forecast?, row: Size) -> List<Level> {
  if projected is some(found) { found.intakes[row].levels } else { [] }
}

// Whenever there is a forecast, a row that has any count shows a projection in every future cell.
pub proof fn future_is_projected(
  counts: Triangle,
  excluded: [Scope],
  prices: Pricing,
  horizon: Horizon,
  layout: Layout,
  row: Size,
) {
  require row < counts.intakes.size and counts.intakes[row].has_counts()

  claim if Forecast.of(counts, excluded, prices, horizon) returns some(found)
      and levels_in(found, row) returns levels {
    every shown in layout.cells(counts, row, levels, horizon) {
      if shown is some(cell) and row + cell.place.age >= counts.months {
        cell.figure == :projected(found.intakes[row].levels[cell.place.age])
      }
    }
  }
}

// The sum of the first `rows` rows' levels, each at the age that it has in this calendar month.
pub spec fn Forecast.paying_above(self, rows: Int, month: Int) -> F64 {
  require 0 <= rows <= @intakes.size

  if rows == 0 { return 0.0 }
  (levels, age) = (@intakes[rows - 1].levels, month - (rows - 1))
  above = @paying_above(rows - 1, month)
  if 0 <= age < levels.size { above + levels[age] } else { above }
}

// Everyone who is paying in one calendar month, which is the sum along a diagonal.
pub fn Forecast.paying_in(self, month: Size) -> F64 {
  claim identical(result, @paying_above(@intakes.size, month))

  var paying = 0.0
  for row, intake in @intakes {
    if row <= month { paying += intake.levels[month - row] }
  }

  paying
}

// The headline's subscribers are those of the grid's foot and of the chart, in the same months.
pub proof fn headline_matches_months(
  counts: Triangle,
  excluded: [Scope],
  prices: Pricing,
  horizon: Horizon,
) {
  claim if Forecast.of(counts, excluded, prices, horizon) returns some(found) {
    if found.paying_in(counts.latest()) returns now
        and found.paying_in(counts.latest() + horizon) returns later {
      identical(found.total.paying_now, now) and identical(found.total.paying_later, later)
    }
  }

  if Forecast.of(counts, excluded, prices, horizon) returns some(found) {
    prove every rows in 0..found.intakes.size + 1 {
      identical(
        found.intakes[..rows].sum(it => it.outlook.paying_now),
        found.paying_above(rows, counts.latest()),
      )
    }

    prove every rows in 0..found.intakes.size + 1 {
      identical(
        found.intakes[..rows].sum(it => it.outlook.paying_later),
        found.paying_above(rows, counts.latest() + horizon),
      )
    }
  }
}

// Whatever is typed in an excluded intake, counts or ad spend, the headline repays in the same
// time.
pub proof fn excluded_intake_never_moves_payback(
  counts: Triangle,
  retyped: Triangle,
  excluded: [Scope],
  prices: Pricing,
  horizon: Horizon,
) {
  require counts.has_shape_of(retyped)
  require every row, intake in counts.intakes {
    excluded.has(:intake(row)) or intake == retyped.intakes[row]
  }

  claim if Forecast.of(counts, excluded, prices, horizon) returns before
      and Forecast.of(retyped, excluded, prices, horizon) returns after {
    (before is none) == (after is none) and identical(before?.total.payback, after?.total.payback)
  }

  survival.excluded_intake_moves_no_rate(
    counts,
    retyped,
    excluded,
    max(counts.months + horizon, 120),
  )
}

// The age at which the payment that clears the ad spend is made.
pub fn Outlook.payback_age(self) -> Int? {
  claim (result is none) == (@payback is none)
  claim if @payback is some(months) and 0.0 <= months <= 120.0 and result is some(age) {
    F64(age + 1) == max(months.ceil(), 1.0)
  }

  @payback.map(months => months.ceil().to_int_clamped(low: 1) - 1)
}
