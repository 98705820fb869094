// Adds a plan to the forecast, month by month. The forecast is made first, and never sees the plan.
import fields
import time { YearMonth }
import ./forecast { Forecast }
import ./layout { Horizon }
import ./plan { Plan }
import ./pricing { Pricing }
import ./survival { Share }
import ./triangle { Count, Triangle }

// `existing` and `planned` are the subscribers from the triangle's intakes and from the plan's.
pub data Line {
  month: YearMonth,
  sign_ups: Count,
  ad_spend: F64,
  existing: F64,
  planned: F64,
  subscribers: F64,
  revenue: F64,
  net: F64,
  running_total: F64,
}

pub Line is fields.Fields

pub data Budget { lines: List<Line>, revenue: F64, ad_spend: F64 }

// `cost` is the average cost of a sign-up.
pub fn Budget.of(
  intended: Plan,
  counts: Triangle,
  projected: Forecast,
  prices: Pricing,
  cost: F64,
  horizon: Horizon,
) -> Budget {
  sign_ups = sign_ups_by_line(intended, counts, horizon)
  price = pricing.amount(prices.price)
  var lines = List<Line>()
  for at, count in sign_ups {
    month = counts.month(counts.months + at)
    ad_spend = match intended.own_ad_spend.get(month) {
      some(own) => pricing.amount(own)
      none => F64(count) * cost
    }

    existing = projected.paying_in(counts.months + at)
    planned = still_paying(sign_ups, projected.curve, at)
    subscribers = existing + planned
    revenue = subscribers * price
    net = revenue * F64(prices.margin_percent) / 100.0 - ad_spend
    running_total = (lines.last()?.running_total else 0.0) + net
    lines.push(Line {
      month,
      sign_ups: count,
      ad_spend,
      existing,
      planned,
      subscribers,
      revenue,
      net,
      running_total,
    })
  }

  // The lines' own revenues are the same sum in another order, which could round to a different
  // whole amount than the headline does.
  revenue = projected.total.revenue + lines.sum(line => line.planned) * price
  Budget { lines, revenue, ad_spend: lines.sum(line => line.ad_spend) }
}

pub fn Budget.last_line(self) -> Line { @lines[@lines.size - 1] }

fn sign_ups_by_line(intended: Plan, counts: Triangle, horizon: Horizon) -> List<Count> {
  List.filled_by(horizon, at => intended.sign_ups(counts.month(counts.months + at)))
}

// How many of the planned sign-ups are paying in the line at `at`.
fn still_paying(sign_ups: [Count], curve: [Share], at: Size) -> F64 {
  var paying = 0.0
  for start in 0..at + 1 { paying += F64(sign_ups[start]) * curve[at - start] }

  paying
}

// The fewest usual sign-ups with which the last line shows at least `target` subscribers. This is
// none if no allowed number does.
pub fn usual_for_target(
  target: Int,
  intended: Plan,
  counts: Triangle,
  projected: Forecast,
  horizon: Horizon,
) -> Count? {
  if not reaches(target, triangle.max_count, intended, counts, projected, horizon) { return none }

  // The line is rounded for display, so dividing what it lacks could be off by one. This searches.
  var least: Count = 0, enough: Count = triangle.max_count
  while least < enough {
    middle: Count = (least + enough) / 2
    if reaches(target, middle, intended, counts, projected, horizon) {
      enough = middle
    } else {
      least = middle + 1
    }
  }

  enough
}

fn reaches(
  target: Int,
  usual_sign_ups: Count,
  intended: Plan,
  counts: Triangle,
  projected: Forecast,
  horizon: Horizon,
) -> Bool {
  sign_ups = sign_ups_by_line(Plan { ..intended, usual_sign_ups }, counts, horizon)
  planned = still_paying(sign_ups, projected.curve, horizon - 1)
  (projected.paying_in(counts.latest() + horizon) + planned).round() >= F64(target)
}
