// The lemmas behind the budget's rules. Floating point keeps the order of what it rounds, but the
// prover needs a range for each number before it will say so.
part of budget

proof fn sum_keeps_order(a: F64, b: F64, c: F64, d: F64) {
  require 0.0 <= a <= b <= 1e12 and 0.0 <= c <= d <= 1e12

  claim 0.0 <= a + c <= b + d
}

proof fn product_keeps_order(few: Count, many: Count, share: Share) {
  require few <= many

  claim 0.0 <= F64(few) * share <= F64(many) * share <= 1e9
}

proof fn rounding_keeps_order(a: F64, b: F64) {
  require 0.0 <= a <= b <= 1e13

  claim a.round() <= b.round()
}

proof fn zero_adds_nothing(a: F64, zero: F64) {
  require 0.0 <= a <= 1e27 and zero == 0.0

  claim a + zero == a
}

proof fn existing_is_in_range(projected: Forecast, rows: Int, month: Int) {
  require 0 <= rows <= projected.intakes.size <= triangle.max_months

  claim 0.0 <= projected.paying_above(rows, month) <= F64(rows) * 2e9

  if rows > 0 { existing_is_in_range(projected, rows - 1, month) }
}

proof fn more_are_paying(few: [Count], many: [Count], curve: [Share], at: Int, starts: Int) {
  require 0 <= starts <= 36
  require few.size == many.size and every start, count in few { count <= many[start] }

  claim 0.0 <= paying_from(few, curve, at, starts) <= paying_from(many, curve, at, starts)
  claim paying_from(many, curve, at, starts) <= F64(starts) * 2e9

  age = at - (starts - 1)
  if 0 < starts <= few.size and 0 <= age < curve.size {
    more_are_paying(few, many, curve, at, starts - 1)
    product_keeps_order(few[starts - 1], many[starts - 1], curve[age])
    sum_keeps_order(
      paying_from(few, curve, at, starts - 1),
      paying_from(many, curve, at, starts - 1),
      F64(few[starts - 1]) * curve[age],
      F64(many[starts - 1]) * curve[age],
    )
  }
}

proof fn more_subscribe(
  few: [Count],
  many: [Count],
  counts: Triangle,
  projected: Forecast,
  at: Int,
) {
  require 0 <= at < 36 and projected.intakes.size <= triangle.max_months
  require few.size == many.size and every start, count in few { count <= many[start] }

  claim 0.0 <= everyone(few, counts, projected, at) <= everyone(many, counts, projected, at) <= 1e13

  existing = projected.paying_above(projected.intakes.size, counts.months + at)
  existing_is_in_range(projected, projected.intakes.size, counts.months + at)
  more_are_paying(few, many, projected.curve, at, at + 1)
  sum_keeps_order(
    existing,
    existing,
    paying_from(few, projected.curve, at, at + 1),
    paying_from(many, projected.curve, at, at + 1),
  )
}

proof fn nobody_is_paying(sign_ups: [Count], curve: [Share], at: Int, starts: Int) {
  require every count in sign_ups { count == 0 }

  claim paying_from(sign_ups, curve, at, starts) == 0.0

  if 0 < starts <= sign_ups.size and 0 <= at - (starts - 1) < curve.size {
    nobody_is_paying(sign_ups, curve, at, starts - 1)
  }
}

proof fn nobody_is_planned(lines: [Line]) {
  require every line in lines { line.planned == 0.0 }

  claim lines.sum(line => line.planned) == 0.0

  if lines.size > 0 { nobody_is_planned(lines[..lines.size - 1]) }
}

proof fn payments_are_in_range(levels: [Level]) {
  require levels.size <= 36

  claim 0.0 <= levels.sum(level => F64(level)) <= F64(levels.size) * 2e9

  if levels.size > 0 { payments_are_in_range(levels[..levels.size - 1]) }
}

proof fn intake_revenue_is_in_range(
  intake: IntakeForecast,
  now: Int,
  prices: Pricing,
  horizon: Horizon,
) {
  require intake.adds_up(now, prices, horizon)

  claim 0.0 <= intake.outlook.revenue <= 1e24

  payments_are_in_range(intake.levels[now + 1..now + horizon + 1])
}

proof fn revenue_is_in_range(intakes: [IntakeForecast]) {
  require intakes.size <= triangle.max_months
  require every intake in intakes { 0.0 <= intake.outlook.revenue <= 1e24 }

  claim 0.0 <= intakes.sum(it => it.outlook.revenue) <= F64(intakes.size) * 2e24

  if intakes.size > 0 { revenue_is_in_range(intakes[..intakes.size - 1]) }
}

// So neither is NaN, and adding zero leaves each equal to itself.
proof fn headlines_are_in_range(
  counts: Triangle,
  excluded: [Scope],
  prices: Pricing,
  horizon: Horizon,
) {
  claim if Forecast.of(counts, excluded, prices, horizon) returns some(projected) {
    later = projected.paying_above(projected.intakes.size, counts.latest() + horizon)
    identical(projected.total.paying_later, later)
      and 0.0 <= later <= 1e12
      and 0.0 <= projected.total.revenue <= 1e27
  }

  if Forecast.of(counts, excluded, prices, horizon) returns some(projected) {
    prove every rows in 0..projected.intakes.size + 1 {
      identical(
        projected.intakes[..rows].sum(it => it.outlook.paying_later),
        projected.paying_above(rows, counts.latest() + horizon),
      )
    }

    existing_is_in_range(projected, projected.intakes.size, counts.latest() + horizon)
    prove every row, intake in projected.intakes { 0.0 <= intake.outlook.revenue <= 1e24 } by {
      intake_revenue_is_in_range(intake, counts.latest() - row, prices, horizon)
    }

    revenue_is_in_range(projected.intakes)
  }
}

proof fn more_are_shown(
  few: Count,
  many: Count,
  intended: Plan,
  counts: Triangle,
  projected: Forecast,
  horizon: Horizon,
) {
  require few <= many and projected.intakes.size <= triangle.max_months

  claim shown_with(few, intended, counts, projected, horizon)
    <= shown_with(many, intended, counts, projected, horizon)

  fewer = planned_sign_ups(Plan { ..intended, usual_sign_ups: few }, counts, horizon)
  more = planned_sign_ups(Plan { ..intended, usual_sign_ups: many }, counts, horizon)
  more_subscribe(fewer, more, counts, projected, horizon - 1)
  rounding_keeps_order(
    everyone(fewer, counts, projected, horizon - 1),
    everyone(more, counts, projected, horizon - 1),
  )
}
