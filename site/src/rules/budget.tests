import ./example
import ./fixtures { d_rows, triangle_of }
import ./pricing { Percent }
import ./triangle { Money }
import ./wording

fn forecast_of(counts: Triangle, prices: Pricing, horizon: Horizon) -> Forecast {
  Forecast.of(counts, [], prices, horizon) else panic("the table has a pair to learn from")
}

fn budget_for(intended: Plan, horizon: Horizon = 3) -> Budget {
  counts = triangle_of(d_rows)
  projected = forecast_of(counts, example.prices, horizon)
  Budget.of(intended, counts, projected, example.prices, 85.0, horizon)
}

fn shown(budget: Budget, figure: fn(Line) -> F64) -> List<Text> {
  budget.lines.map(line => wording.whole(figure(line)))
}

test "planned sign-ups all pay in their own month, and then follow the curve" {
  budget = budget_for(Plan { usual_sign_ups: 400 })
  expect budget.lines.map(line => "{line.month}") == ["2026-04", "2026-05", "2026-06"]
  expect shown(budget, it => it.existing) == ["1,488", "1,339", "1,205"]
  expect shown(budget, it => it.planned) == ["400", "720", "1,008"]
  expect shown(budget, it => it.revenue) == ["35,872", "39,125", "42,052"]

  // The first two nets would add up to -8,002 if they were rounded.
  expect shown(budget, it => it.net) == ["-5,302", "-2,700", "-358"]
  expect shown(budget, it => it.running_total) == ["-5,302", "-8,003", "-8,361"]
  expect [budget.revenue, budget.ad_spend].map(wording.whole) == ["117,049", "102,000"]
}

// Months are numbered from January 2026, so the first three are before the budget.
type Position = Int where 0 <= it < 12
type Entry = sign_ups(Position, Count?) | ad_spend(Position, Money?)

fn plan_of(usual: Count, entries: [Entry]) -> Plan {
  counts = triangle_of(d_rows)
  var intended = Plan { usual_sign_ups: usual }
  for entry in entries {
    match entry {
      :sign_ups(month, count) => intended.set_sign_ups(counts.month(month), count)
      :ad_spend(month, spend) => intended.set_ad_spend(counts.month(month), spend)
    }
  }

  intended
}

fn is_close(found: F64, expected: F64, scale: F64) -> Bool {
  (found - expected).abs() <= 1e-12 * scale + 1e-200
}

// The plain one follows README.md. It has no curve, and ages each group month by month.
test "the budget agrees with a plain one" (
  usual: Count,
  entries: List<Entry>,
  renewals: (Percent, Percent),
  prices: Pricing,
  cost_in_cents: u32,
  horizon: Horizon,
) {
  (first, later) = (F64(max(renewals.0, 1)) / 100.0, F64(renewals.1) / 100.0)
  stayed = max(renewals.0, 1) * 100
  counts = triangle_of([[10_000, stayed, stayed * renewals.1 / 100], [0, 0], [600]])
  (cost, price) = (F64(cost_in_cents) / 100.0, F64(prices.price.units) / 100.0)
  projected = forecast_of(counts, prices, horizon)
  budget = Budget.of(plan_of(usual, entries), counts, projected, prices, cost, horizon)
  expect budget.lines.size == horizon

  // Those in their first month, and those who have renewed before.
  var existing = (600.0, 10_000.0 * first * later), planned = (0.0, 0.0)
  var revenue = 0.0, spent = 0.0
  for at, line in budget.lines {
    var sign_ups = usual, own_spend: Money? = none
    for entry in entries {
      if entry is :sign_ups(month, count) and month == at + 3 { sign_ups = count else usual }
      if entry is :ad_spend(month, spend) and month == at + 3 { own_spend = spend }
    }

    existing = (0.0, existing.0 * first + existing.1 * later)
    planned = (F64(sign_ups), planned.0 * first + planned.1 * later)
    everyone = existing.1 + planned.0 + planned.1
    ad_spend = own_spend.map(it => F64(it.units) / 100.0) else (F64(sign_ups) * cost)
    margin = F64(prices.margin_percent) / 100.0
    revenue += everyone * price
    spent += ad_spend

    expect line.sign_ups == sign_ups and line.ad_spend == ad_spend
    expect is_close(line.existing, existing.1, existing.1)
    expect is_close(line.planned, planned.0 + planned.1, planned.0 + planned.1)
    expect is_close(line.subscribers, everyone, everyone)
    expect is_close(line.revenue, everyone * price, everyone * price)
    expect is_close(line.net, everyone * price * margin - ad_spend, everyone * price + ad_spend)
    expect is_close(line.running_total, revenue * margin - spent, revenue + spent)
  }

  expect is_close(budget.revenue, revenue, revenue) and is_close(budget.ad_spend, spent, spent)
}

fn last_shown(intended: Plan, usual_sign_ups: Int, horizon: Horizon) -> Int {
  budget = budget_for(Plan { ..intended, usual_sign_ups }, horizon: horizon)
  wording.whole(budget.last_line().subscribers).replace(",", "").to_int()
    else panic("it is a number")
}

test "the answer to a target shows at least that many, and one fewer a month doesn't" (
  usual: Count,
  entries: List<Entry>,
  horizon: Horizon,
  near: Count,
  offset: i8,
) {
  intended = plan_of(usual, entries)
  target = last_shown(intended, near, horizon) + offset
  counts = triangle_of(d_rows)
  projected = forecast_of(counts, example.prices, horizon)
  match usual_for_target(target, intended, counts, projected, horizon) {
    some(needed) => {
      expect last_shown(intended, needed, horizon) >= target
      expect needed == 0 or last_shown(intended, needed - 1, horizon) < target
    }
    none => expect last_shown(intended, triangle.max_count, horizon) < target
  }
}
