// What a subscriber pays and costs, and how long they take to repay that cost.
import ./triangle { Intake, Money, Triangle }

// Advertising that isn't repaid in ten years is taken never to be.
pub const max_payback_months = 120

// Ten years of rounding can leave up to this share of a cost owing, though it was met to the cent.
const rounding_error = 1e-13

pub type Percent = Int where 0 <= it <= 100, "Enter a whole number from 0 to 100."

pub table Currency | sign: Str {
  dollar           | "$"
  euro             | "€"
  pound            | "£"
}

pub data Pricing {
  currency: Currency,
  price: Money,
  margin_percent: Percent,
  cost_per_sign_up: Money,
}

pub fn amount(money: Money) -> F64 { F64(money.units) / 100.0 }

// What is left of one payment to put toward advertising.
pub fn Pricing.margin(self) -> F64 { amount(@price) * F64(@margin_percent) / 100.0 }

// An intake's own ad spend, or else the usual cost of its sign-ups. Both need its size to be known.
pub fn Pricing.ad_spend(self, intake: Intake) -> F64? {
  sign_ups = try intake.counts[0]
  match intake.ad_spend {
    some(spend) => amount(spend)
    none => F64(sign_ups) * amount(@cost_per_sign_up)
  }
}

// All the ad spend, divided by all the sign-ups.
pub fn Pricing.average_cost(self, counts: Triangle) -> F64 {
  sign_ups = counts.intakes.sum(intake => Int(intake.counts[0] else 0))
  if sign_ups == 0 { return amount(@cost_per_sign_up) }
  counts.intakes.sum(intake => @ad_spend(intake) else 0.0) / F64(sign_ups)
}

// How many months of payments cover a cost, counting the sign-up month and a part of the last.
pub fn Pricing.payback(self, cost: F64, paying: [F64]) -> F64? {
  if cost == 0.0 { return 0.0 }

  var owed = cost
  for age in 0..min(paying.size, max_payback_months) {
    earned = paying[age] * @margin()
    if owed - earned <= cost * rounding_error { return F64(age) + min(owed / earned, 1.0) }
    owed -= earned
  }

  none
}

// The margin that has been earned after no payments, after one, after two and so on.
pub fn Pricing.earnings(self, paying: [F64]) -> List<F64> {
  var totals: List<F64> = [0.0]
  for month, payers in paying { totals.push(totals[month] + payers * @margin()) }

  totals
}
