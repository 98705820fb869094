// Finds how much cash a budget needs. Running totals are compared as shown, in whole money.

// `deepest` and `recovered` are positions among the running totals.
pub data Shortfall { amount: F64, deepest: Size, recovered: Size? }

// This is none if no cash is needed.
pub fn shortfall(running_totals: [F64]) -> Shortfall? {
  var found: Shortfall? = none
  for at, total in running_totals {
    shown = total.round()
    if not (shown < 0.0) { continue }

    recovered: Size? = if at + 1 < running_totals.size { at + 1 } else { none }
    found = match found {
      some(earlier) if earlier.amount >= -shown => Shortfall { ..earlier, recovered }
      else => Shortfall { amount: -shown, deepest: at, recovered }
    }
  }

  found
}
