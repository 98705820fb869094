// What a subscriber pays and costs, and how long they take to repay that cost.
import ./scope { Scope }
import ./triangle { Intake, Money, Triangle }

// Advertising that isn't repaid in ten years is taken never to be.
pub const max_payback_months = 120

// Ten years of rounding can leave up to this share of a cost owing, though it was met to the cent.
const rounding_error = 1e-13

pub type Percent = Int where 0 <= it <= 100, "Enter a whole number from 0 to 100."

pub table Currency | sign: Str {
  dollar           | "$"
  euro             | "€"
  pound            | "£"
}

pub data Pricing {
  currency: Currency,
  price: Money,
  margin_percent: Percent,
  cost_per_sign_up: Money,
}

pub fn amount(money: Money) -> F64 {
  claim identical(result, F64(money.units) / 100.0)
  claim 0.0 <= result <= 1e12

  F64(money.units) / 100.0
}

// What is left of one payment to put toward advertising.
pub fn Pricing.margin(self) -> F64 {
  claim identical(result, amount(@price) * F64(@margin_percent) / 100.0)

  // A payment never repays more than was paid, apart from rounding.
  claim 0.0 <= result <= amount(@price) + 0.001

  amount(@price) * F64(@margin_percent) / 100.0
}

// What an intake adds to the cost of advertising.
pub spec fn Pricing.spent_on(self, intake: Intake) -> F64 {
  if intake.counts.is_empty() { return 0.0 }
  match (intake.counts[0], intake.ad_spend) {
    (none, _) => 0.0
    (some(_), some(own)) => F64(own.units) / 100.0
    (some(sign_ups), none) => F64(sign_ups) * (F64(@cost_per_sign_up.units) / 100.0)
  }
}

// An intake's own ad spend, or else the usual cost of its sign-ups. Both need its size to be known.
pub fn Pricing.ad_spend(self, intake: Intake) -> F64? {
  claim (result is none) == (intake.counts[0] is none)
  claim if result is some(spent) { identical(spent, @spent_on(intake)) }

  sign_ups = try intake.counts[0]
  match intake.ad_spend {
    some(spend) => amount(spend)
    none => F64(sign_ups) * amount(@cost_per_sign_up)
  }
}

// Those of the first `rows` intakes that aren't excluded. Excluded cells and months play no part.
pub spec fn included_above(counts: Triangle, excluded: [Scope], rows: Size) -> [Intake] {
  require rows <= counts.intakes.size

  claim result.size <= rows and every intake in result { intake.counts.size > 0 }

  if rows == 0 { return [] }
  above = included_above(counts, excluded, rows - 1)
  if excluded.has(:intake(rows - 1)) { above } else { above + [counts.intakes[rows - 1]] }
}

// The ad spend divided by the sign-ups, or the usual cost if nobody signed up.
pub spec fn Pricing.average_over(self, intakes: [Intake]) -> F64 {
  require intakes.size <= triangle.max_months and every intake in intakes { intake.counts.size > 0 }

  everyone = intakes.sum(intake => Int(intake.counts[0] else 0))
  if everyone == 0 { return amount(@cost_per_sign_up) }
  intakes.sum(intake => @spent_on(intake)) / F64(everyone)
}

// What a sign-up costs, in the intakes that aren't excluded.
pub fn Pricing.average_cost(self, counts: Triangle, excluded: [Scope]) -> F64 {
  claim identical(result, @average_over(included_above(counts, excluded, counts.intakes.size)))

  var intakes = List<Intake>()
  for row, intake in counts.intakes {
    invariant identical(intakes[..], included_above(counts, excluded, row))

    if not excluded.has(:intake(row)) { intakes.push(intake) }
  }

  sign_ups = intakes.sum(intake => Int(intake.counts[0] else 0))
  if sign_ups == 0 { return amount(@cost_per_sign_up) }
  spent = intakes.sum(intake => @ad_spend(intake) else 0.0)
  prove identical(spent, intakes.sum(intake => @spent_on(intake)))
  prove identical(spent / F64(sign_ups), @average_over(intakes))
  spent / F64(sign_ups)
}

// What is left of a cost after the margin on the first `months` months' payments.
pub spec fn Pricing.owed_after(self, cost: F64, paying: [F64], months: Int) -> F64 {
  require 0 <= months <= paying.size

  if months == 0 { return cost }
  @owed_after(cost, paying, months - 1) - paying[months - 1] * @margin()
}

pub spec fn Pricing.is_repaid_after(self, cost: F64, paying: [F64], months: Int) -> Bool {
  0 <= months <= paying.size and @owed_after(cost, paying, months) <= cost * 1e-13
}

// How many months of payments cover a cost, counting the sign-up month and a part of the last.
pub fn Pricing.payback(self, cost: F64, paying: [F64]) -> F64? {
  claim if cost == 0.0 { result == 0.0 }
  claim if cost != 0.0 {
    (result is none) == every months in 1..121 { not @is_repaid_after(cost, paying, months) }
  }

  // It is the months that don't cover the cost, and the needed part of the first one that does.
  claim every age in 0..120 {
    is_first = every months in 1..age + 1 { not @is_repaid_after(cost, paying, months) }
    if cost != 0.0 and is_first and @is_repaid_after(cost, paying, age + 1) {
      part = @owed_after(cost, paying, age) / (paying[age] * @margin())
      result is some(length) and identical(length, F64(age) + min(part, 1.0))
    }
  }

  // The time is never negative or NaN, and payments that leave no margin repay nothing.
  spec is_in_range = 1e-20 <= cost <= 1e30 and every payers in paying { 0.0 <= payers <= 1e9 }
  claim if is_in_range and result is some(length) { 0.0 <= length <= 120.0 }
  claim if is_in_range and @margin() == 0.0 { result is none }

  if cost == 0.0 { return 0.0 }

  var owed = cost
  for age in 0..min(paying.size, max_payback_months) {
    invariant identical(owed, @owed_after(cost, paying, age))
    invariant every months in 1..age + 1 { not @is_repaid_after(cost, paying, months) }
    invariant if is_in_range { cost * rounding_error < owed <= cost }

    earned = paying[age] * @margin()
    if owed - earned <= cost * rounding_error {
      prove @is_repaid_after(cost, paying, age + 1)
      prove if is_in_range { 0.0 <= earned <= 1e22 }
      prove if is_in_range { owed > 0.0 }
      prove if is_in_range and earned == 0.0 { owed - earned == owed }
      prove if is_in_range { earned > 0.0 }
      prove if is_in_range { owed / earned >= 0.0 }
      prove if is_in_range { 0.0 <= min(owed / earned, 1.0) <= 1.0 }
      return F64(age) + min(owed / earned, 1.0)
    }

    owed -= earned
  }

  none
}

// The margin that has been earned after no payments, after one, after two and so on.
pub fn Pricing.earnings(self, paying: [F64]) -> List<F64> {
  claim result.size == paying.size + 1 and result[0] == 0.0
  claim every month, payers in paying {
    identical(result[month + 1], result[month] + payers * @margin())
  }

  var totals: List<F64> = [0.0]
  for month, payers in paying { totals.push(totals[month] + payers * @margin()) }

  totals
}
