import ./triangle { Cents }

fn priced(price: Money, margin_percent: Percent) -> Pricing {
  Pricing { currency: :dollar, price, margin_percent, cost_per_sign_up: 0 }
}

test "three payments of $15.20 repay $45.60, but not a cent more" {
  prices = priced(19, 80)
  expect prices.payback(45.6, [1.0, 1.0, 1.0, each(0.0, 1.0)]) == 3.0
  expect prices.payback(45.6, [3.0, 0.0]) == 1.0
  expect prices.payback(45.61, [1.0, 1.0, 1.0, 0.0]) is none
}

type PriceInCents = Int where 1 <= it <= 100_000
type Payers = Int where 1 <= it <= 100_000
type Months = Int where 1 <= it <= 120

test "a cost that is met to the cent is repaid in that month" (
  cents: PriceInCents,
  payers: Payers,
  months: Months,
) {
  prices = priced(Cents.units(cents), 100)
  paying = List.filled(months, F64(payers))
  cost = cents * payers * months
  expect prices.payback(amount(Cents.units(cost)), paying)?.ceil() == F64(months)
  expect prices.payback(amount(Cents.units(cost + 1)), paying) is none
}
