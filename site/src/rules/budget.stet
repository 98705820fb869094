// Adds a plan to the forecast, month by month. The forecast is made first, and never sees the plan.
import fields
import time { YearMonth }
import ./forecast { Forecast, IntakeForecast }
import ./layout { Horizon }
import ./plan { Plan }
import ./pricing { Pricing }
import ./projection { Level }
import ./scope { Scope }
import ./survival { Share }
import ./triangle { Count, Triangle }

part proofs/budget

// `existing` and `planned` are the subscribers from the triangle's intakes and from the plan's.
pub data Line {
  month: YearMonth,
  sign_ups: Count,
  ad_spend: F64,
  existing: F64,
  planned: F64,
  subscribers: F64,
  revenue: F64,
  net: F64,
  running_total: F64,
}

pub Line is fields.Fields

pub data Budget { lines: List<Line>, revenue: F64, ad_spend: F64 }

// Whether a line's money follows from its subscribers. `before` is the running total above it.
spec fn Line.adds_up(self, prices: Pricing, before: F64) -> Bool {
  identical(@subscribers, @existing + @planned)
    and identical(@revenue, @subscribers * pricing.amount(prices.price))
    and identical(@net, @revenue * F64(prices.margin_percent) / 100.0 - @ad_spend)
    and identical(@running_total, before + @net)
}

// Each line's own sign-ups, or else the usual ones.
spec fn planned_sign_ups(intended: Plan, counts: Triangle, horizon: Horizon) -> [Count] {
  range_list(0, horizon).map(at => {
    if 0 <= at < horizon
        and counts.first_month.plus_months(counts.months + at) is some(month)
        and intended.own_sign_ups.get(month) is some(own) {
      own
    } else {
      intended.usual_sign_ups
    }
  })
}

// Those who signed up in the first `starts` lines, each at the age that they have in line `at`.
spec fn paying_from(sign_ups: [Count], curve: [Share], at: Int, starts: Int) -> F64 {
  if not (0 < starts <= sign_ups.size and 0 <= at - (starts - 1) < curve.size) { return 0.0 }
  paying_from(sign_ups, curve, at, starts - 1)
    + F64(sign_ups[starts - 1]) * curve[at - (starts - 1)]
}

// `cost` is the average cost of a sign-up.
pub fn Budget.of(
  intended: Plan,
  counts: Triangle,
  projected: Forecast,
  prices: Pricing,
  cost: F64,
  horizon: Horizon,
) -> Budget {
  // There is a line for each month after the latest, which takes that month's entries.
  claim result.lines.size == horizon
  claim every at, line in result.lines {
    counts.first_month.months_until(line.month) == counts.latest() + 1 + at
      and line.sign_ups == (intended.own_sign_ups.get(line.month) else intended.usual_sign_ups)
      and identical(line.ad_spend, match intended.own_ad_spend.get(line.month) {
        some(own) => pricing.amount(own)
        none => F64(line.sign_ups) * cost
      })
  }

  claim result.lines.map(line => line.sign_ups) == planned_sign_ups(intended, counts, horizon)

  // The existing subscribers owe nothing to the plan, and the plan's follow the curve.
  claim every at, line in result.lines {
    identical(line.existing, projected.paying_above(projected.intakes.size, counts.months + at))
  }

  claim every at, line in result.lines {
    identical(
      line.planned,
      paying_from(planned_sign_ups(intended, counts, horizon), projected.curve, at, at + 1),
    )
  }

  claim every at, line in result.lines {
    line.adds_up(prices, if at == 0 { 0.0 } else { result.lines[at - 1].running_total })
  }

  claim identical(result.ad_spend, result.lines.sum(line => line.ad_spend))
  claim identical(
    result.revenue,
    projected.total.revenue + result.lines.sum(line => line.planned) * pricing.amount(prices.price),
  )

  sign_ups = sign_ups_by_line(intended, counts, horizon)
  price = pricing.amount(prices.price)
  var lines = List<Line>()
  for at, count in sign_ups {
    month = counts.month(counts.months + at)
    ad_spend = match intended.own_ad_spend.get(month) {
      some(own) => pricing.amount(own)
      none => F64(count) * cost
    }

    existing = projected.paying_in(counts.months + at)
    planned = still_paying(sign_ups, projected.curve, at)
    subscribers = existing + planned
    revenue = subscribers * price
    net = revenue * F64(prices.margin_percent) / 100.0 - ad_spend
    running_total = (lines.last()?.running_total else 0.0) + net
    lines.push(Line {
      month,
      sign_ups: count,
      ad_spend,
      existing,
      planned,
      subscribers,
      revenue,
      net,
      running_total,
    })
  }

  // The lines' own revenues are the same sum in another order, which could round to a different
  // whole amount than the headline does.
  revenue = projected.total.revenue + lines.sum(line => line.planned) * price
  Budget { lines, revenue, ad_spend: lines.sum(line => line.ad_spend) }
}

pub fn Budget.last_line(self) -> Line { @lines[@lines.size - 1] }

fn sign_ups_by_line(intended: Plan, counts: Triangle, horizon: Horizon) -> List<Count> {
  claim result == planned_sign_ups(intended, counts, horizon)

  List.filled_by(horizon, at => intended.sign_ups(counts.month(counts.months + at)))
}

// How many of the planned sign-ups are paying in the line at `at`.
fn still_paying(sign_ups: [Count], curve: [Share], at: Size) -> F64 {
  claim identical(result, paying_from(sign_ups, curve, at, at + 1))

  var paying = 0.0
  for start in 0..at + 1 { paying += F64(sign_ups[start]) * curve[at - start] }

  paying
}

// The subscribers in the line at `at`.
spec fn everyone(sign_ups: [Count], counts: Triangle, projected: Forecast, at: Int) -> F64 {
  projected.paying_above(projected.intakes.size, counts.months + at)
    + paying_from(sign_ups, projected.curve, at, at + 1)
}

// What the last line shows, with these usual sign-ups.
spec fn shown_with(
  usual_sign_ups: Count,
  intended: Plan,
  counts: Triangle,
  projected: Forecast,
  horizon: Horizon,
) -> F64 {
  sign_ups = planned_sign_ups(Plan { ..intended, usual_sign_ups }, counts, horizon)
  everyone(sign_ups, counts, projected, horizon - 1).round()
}

// The fewest usual sign-ups with which the last line shows at least `target` subscribers. This is
// none if no allowed number does.
pub fn usual_for_target(
  target: Int,
  intended: Plan,
  counts: Triangle,
  projected: Forecast,
  horizon: Horizon,
) -> Count? {
  claim match result {
    some(needed) => shown_with(needed, intended, counts, projected, horizon) >= F64(target)
      and (needed == 0
        or not (shown_with(needed - 1, intended, counts, projected, horizon) >= F64(target)))
    none =>
      not (shown_with(triangle.max_count, intended, counts, projected, horizon) >= F64(target))
  }

  if not reaches(target, triangle.max_count, intended, counts, projected, horizon) { return none }

  // The line is rounded for display, so dividing what it lacks could be off by one. This searches.
  var least: Count = 0, enough: Count = triangle.max_count
  while least < enough {
    middle: Count = (least + enough) / 2
    if reaches(target, middle, intended, counts, projected, horizon) {
      enough = middle
    } else {
      least = middle + 1
    }
  }

  enough
}

fn reaches(
  target: Int,
  usual_sign_ups: Count,
  intended: Plan,
  counts: Triangle,
  projected: Forecast,
  horizon: Horizon,
) -> Bool {
  claim result == (shown_with(usual_sign_ups, intended, counts, projected, horizon) >= F64(target))

  sign_ups = sign_ups_by_line(Plan { ..intended, usual_sign_ups }, counts, horizon)
  planned = still_paying(sign_ups, projected.curve, horizon - 1)
  (projected.paying_in(counts.latest() + horizon) + planned).round() >= F64(target)
}

// With no sign-ups planned, the subscribers and the revenue are the headlines', to the last bit.
pub proof fn no_sign_ups_give_the_headlines(
  intended: Plan,
  counts: Triangle,
  excluded: [Scope],
  prices: Pricing,
  cost: F64,
  horizon: Horizon,
) {
  claim if Forecast.of(counts, excluded, prices, horizon) returns some(projected)
      and Budget.of(intended, counts, projected, prices, cost, horizon) returns found
      and every line in found.lines { line.sign_ups == 0 } {
    found.last_line().subscribers == projected.total.paying_later
      and found.revenue == projected.total.revenue
  }

  if Forecast.of(counts, excluded, prices, horizon) returns some(projected)
      and Budget.of(intended, counts, projected, prices, cost, horizon) returns found
      and every line in found.lines { line.sign_ups == 0 } {
    sign_ups = planned_sign_ups(intended, counts, horizon)
    prove every at, line in found.lines { line.planned == 0.0 } by {
      nobody_is_paying(sign_ups, projected.curve, at, at + 1)
    }

    nobody_is_planned(found.lines)
    headlines_are_in_range(counts, excluded, prices, horizon)
    from_plan = found.lines.sum(line => line.planned) * pricing.amount(prices.price)
    zero_adds_nothing(projected.total.revenue, from_plan)
  }
}

// Planning more sign-ups, in any months, never lowers any month's subscribers.
pub proof fn more_sign_ups_lower_no_month(
  modest: Plan,
  bold: Plan,
  counts: Triangle,
  projected: Forecast,
  prices: Pricing,
  cost: F64,
  horizon: Horizon,
) {
  require projected.intakes.size == counts.intakes.size

  claim if Budget.of(modest, counts, projected, prices, cost, horizon) returns fewer
      and Budget.of(bold, counts, projected, prices, cost, horizon) returns more
      and every at, line in fewer.lines { line.sign_ups <= more.lines[at].sign_ups } {
    every at, line in fewer.lines { line.subscribers <= more.lines[at].subscribers }
  }

  (few, many) = (planned_sign_ups(modest, counts, horizon), planned_sign_ups(bold, counts, horizon))
  if every at, count in few { count <= many[at] } {
    prove every at in 0..horizon {
      everyone(few, counts, projected, at) <= everyone(many, counts, projected, at)
    } by {
      more_subscribe(few, many, counts, projected, at)
    }
  }
}

// Whatever the usual sign-ups, the last line shows the target just when they are at least the
// answer.
pub proof fn answer_is_the_fewest(
  target: Int,
  usual_sign_ups: Count,
  intended: Plan,
  counts: Triangle,
  projected: Forecast,
  prices: Pricing,
  cost: F64,
  horizon: Horizon,
) {
  require projected.intakes.size == counts.intakes.size

  claim if usual_for_target(target, intended, counts, projected, horizon) returns answer
      and Budget.of(
        Plan { ..intended, usual_sign_ups },
        counts,
        projected,
        prices,
        cost,
        horizon,
      ) returns found {
    (found.last_line().subscribers.round() >= F64(target))
      == (answer is some(needed) and usual_sign_ups >= needed)
  }

  if usual_for_target(target, intended, counts, projected, horizon) returns answer
      and Budget.of(
        Plan { ..intended, usual_sign_ups },
        counts,
        projected,
        prices,
        cost,
        horizon,
      ) returns found {
    sign_ups = planned_sign_ups(Plan { ..intended, usual_sign_ups }, counts, horizon)
    prove identical(
      found.last_line().subscribers,
      everyone(sign_ups, counts, projected, horizon - 1),
    )

    // These usual sign-ups are compared with the nearest that the search has tried.
    (few, many) = match answer {
      none => (usual_sign_ups, triangle.max_count)
      some(needed) if usual_sign_ups >= needed => (needed, usual_sign_ups)
      some(needed) => (usual_sign_ups, needed - 1)
    }

    more_are_shown(few, many, intended, counts, projected, horizon)
  }
}
