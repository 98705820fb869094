// Finds how much cash a budget needs. Running totals are compared as shown, in whole money.

// `deepest` and `recovered` are positions among the running totals.
pub data Shortfall { amount: F64, deepest: Size, recovered: Size? }

spec fn is_short(total: F64) -> Bool { total.round() < 0.0 }

// This is none if no cash is needed.
pub fn shortfall(running_totals: [F64]) -> Shortfall? {
  claim (result is none) == every total in running_totals { not is_short(total) }

  // The amount covers every month, and the deepest is the first that needs all of it.
  claim if result is some(needed) {
    needed.amount > 0.0
      and running_totals[needed.deepest].round() == -needed.amount
      and every at, total in running_totals {
        if is_short(total) {
          -total.round() <= needed.amount
            and (at >= needed.deepest or -total.round() < needed.amount)
        }
      }
  }

  // No total is below zero from the recovery on, and the one before it is.
  claim if result is some(needed) {
    from = needed.recovered else running_totals.size
    needed.recovered != running_totals.size
      and is_short(running_totals[from - 1])
      and every at in from..running_totals.size { not is_short(running_totals[at]) }
  }

  var found: Shortfall? = none
  for at, total in running_totals {
    shown = total.round()
    if not (shown < 0.0) { continue }

    recovered: Size? = if at + 1 < running_totals.size { at + 1 } else { none }
    found = match found {
      some(earlier) if earlier.amount >= -shown => Shortfall { ..earlier, recovered }
      else => Shortfall { amount: -shown, deepest: at, recovered }
    }
  }

  found
}
