// Adds the projected rows up into subscribers, revenue and the time to repay advertising.
import ./layout { Horizon, Layout }
import ./pricing { Pricing }
import ./projection { Level }
import ./scope { Scope }
import ./survival { Rate, Share }
import ./triangle { Intake, Triangle }

// Revenue covers the months after the latest one, up to the horizon.
pub data Outlook { paying_now: F64, paying_later: F64, revenue: F64, payback: F64? }

pub data IntakeForecast { levels: List<Level>, outlook: Outlook }

// The `total` counts nobody who has yet to sign up, and its payback is that of an average sign-up.
pub data Forecast {
  rates: List<Rate>,
  curve: List<Share>,
  intakes: List<IntakeForecast>,
  total: Outlook,
}

// This is none while there is nothing to estimate survival from.
pub fn Forecast.of(
  counts: Triangle,
  excluded: [Scope],
  prices: Pricing,
  horizon: Horizon,
) -> Forecast? {
  claim (result is none)
    == every age in 0..counts.months { survival.evidence(counts, excluded, age).is_empty() }

  // The curve and every row rest on the same rates, which reach the horizon and ten years.
  claim if result is some(found) {
    found.rates.size >= max(counts.months + horizon, 120)
      and survival.rates(counts, excluded, found.rates.size) == found.rates
      and found.curve == survival.curve(found.rates)
  }

  claim if result is some(found) {
    found.intakes.size == counts.intakes.size and every row, intake in counts.intakes {
      found.intakes[row].levels == projection.levels(intake.counts, found.rates)
    }
  }

  ages = max(counts.months + horizon, pricing.max_payback_months)
  rates = try survival.rates(counts, excluded, ages)
  curve = survival.curve(rates)
  intakes = counts.intakes.map(intake => IntakeForecast.of(intake, rates, prices, horizon))
  total = Outlook {
    paying_now: intakes.sum(it => it.outlook.paying_now),
    paying_later: intakes.sum(it => it.outlook.paying_later),
    revenue: intakes.sum(it => it.outlook.revenue),
    payback: prices.payback(prices.average_cost(counts), curve),
  }

  Forecast { rates, curve, intakes, total }
}

fn IntakeForecast.of(
  intake: Intake,
  rates: [Rate],
  prices: Pricing,
  horizon: Horizon,
) -> IntakeForecast {
  levels = projection.levels(intake.counts, rates)
  age_now = intake.counts.size - 1
  payments = levels[age_now + 1..age_now + 1 + horizon].sum(level => F64(level))
  outlook = Outlook {
    paying_now: levels[age_now],
    paying_later: levels[age_now + horizon],
    revenue: payments * pricing.amount(prices.price),
    payback: if prices.ad_spend(intake) is some(spend) {
      prices.payback(spend, levels)
    } else {
      none
    },
  }

  IntakeForecast { levels, outlook }
}

// A row's levels, of which there are none if nothing is projected.
pub fn levels_in(projected: Forecast?, row: Size) -> List<Level> {
  if projected is some(found) { found.intakes[row].levels } else { [] }
}

// Whenever there is a forecast, a row that has any count shows a projection in every future cell.
pub proof fn future_is_projected(
  counts: Triangle,
  excluded: [Scope],
  prices: Pricing,
  horizon: Horizon,
  columns: Layout,
  row: Size,
) {
  require row < counts.intakes.size and counts.intakes[row].has_counts()

  claim if Forecast.of(counts, excluded, prices, horizon) returns some(found)
      and levels_in(found, row) returns levels {
    every shown in columns.cells(counts, row, levels, horizon) {
      if shown is some(cell) and row + cell.place.age >= counts.months {
        cell.figure == :projected(found.intakes[row].levels[cell.place.age])
      }
    }
  }
}

// Everyone who is paying in one calendar month, which is the sum along a diagonal.
pub fn Forecast.paying_in(self, month: Size) -> F64 {
  var paying = 0.0
  for row, intake in @intakes {
    if row <= month { paying += intake.levels[month - row] }
  }

  paying
}

// The age at which the payment that clears the ad spend is made.
pub fn Outlook.payback_age(self) -> Int? {
  @payback.map(months => (months.ceil() - 1.0).to_int_clamped(low: 0))
}
