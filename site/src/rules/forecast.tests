import ./fixtures { gap, small_rows, triangle_of }

const prices = Pricing { currency: :dollar, price: 10, margin_percent: 50, cost_per_sign_up: 6 }

fn forecast_of(counts: Triangle, excluded: [Scope] = []) -> Forecast {
  Forecast.of(counts, excluded, prices, 2) else panic("there are steps to learn from")
}

test "subscribers and revenue add up over the rows" {
  found = forecast_of(triangle_of(small_rows))
  expect [0, 1, 2, 3, 4].map(month => found.paying_in(month))
    == [100.0, 380.0, 220.0, 155.0, 116.25]
  expect found.total
    == Outlook { paying_now: 220.0, paying_later: 116.25, revenue: 2712.5, payback: 1.4 }
}

test "an exclusion changes the future, but not who is paying now" {
  found = forecast_of(triangle_of(small_rows), excluded: [:intake(1)])
  expect found.total
    == Outlook { paying_now: 220.0, paying_later: 125.25, revenue: 2922.5, payback: 1.25 }
}

test "an intake repays its own ad spend from its own counts" {
  var counts = triangle_of(small_rows)
  counts.set_ad_spend(0, 1200)
  found = forecast_of(counts)
  expect found.intakes.filter_map(it => it.outlook.payback) == [3.0, 1.5, 1.4]
  expect found.intakes.filter_map(it => it.outlook.payback_age()) == [2, 1, 1]
  expect prices.average_cost(counts, []) == (1200.0 + 1800.0 + 240.0) / 440.0
}

type Few = Int where 0 <= it <= 20

test "an intake is called repaid only if it really is, whichever counts were never entered" (
  months: [(Few, Bool); 4],
  spend_in_hundreds: Few,
) {
  var real: List<Int> = [80], entered: List<Int> = [80]
  for age, (lost, is_entered) in months {
    real.push(real[age] - lost)
    entered.push(if is_entered { real[age + 1] } else { gap })
  }

  // The other intake loses nobody, so each blank is filled as hopefully as it can be.
  var counts = triangle_of([entered, [900, 900, 900, 900]])
  counts.set_ad_spend(0, triangle.Cents.units(spend_in_hundreds * 10_000))
  is_called_repaid = forecast_of(counts).intakes[0].is_repaid
  is_really_repaid = 5 * real.sum() >= 100 * spend_in_hundreds
  expect is_really_repaid or not is_called_repaid
  if 5 * entered.filter(count => count != gap).sum() >= 100 * spend_in_hundreds {
    expect is_called_repaid
  }
}

test "an intake of unknown size has no payback, and doesn't change the average cost" {
  var counts = triangle_of([[100, 80], [gap]])
  counts.set_ad_spend(1, 5000)
  expect forecast_of(counts).intakes[1].outlook.payback is none
  expect prices.average_cost(counts, []) == 6.0
}

test "with no sign-ups outside the excluded intakes, the average is the usual cost" {
  var counts = triangle_of([[100, 80], [each(gap, 0)]])
  for row in 0..2 { counts.set_ad_spend(row, 5000) }

  expect prices.average_cost(counts, [:intake(0)]) == 6.0
}

test "free advertising is repaid at once, and some is never repaid" {
  expect prices.payback(0.0, [0.0]) == 0.0
  expect prices.payback(600.0, List.filled(200, 1.0)) == 120.0
  expect prices.payback(601.0, List.filled(200, 1.0)) is none
}
