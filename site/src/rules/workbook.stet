// Everything that a person has entered, as one value to save and to undo.
import json { Json }
import ./plan { Plan }
import ./pricing { Pricing }
import ./scope { Scope, is_covered }
import ./triangle { Place, Triangle }

pub data Workbook {
  counts: Triangle,
  excluded: List<Scope> = [],
  prices: Pricing,
  is_example: Bool = false,
  plan: Plan = Plan {},
}

pub Workbook is Json

// Exclusions belong to the counts that they were chosen for, so they go too.
pub fn Workbook.set_counts_erasing_exclusions(edit self, fresh: Triangle) {
  claim identical(@counts, fresh) and @excluded.is_empty()
  claim identical(@prices, old @prices) and identical(@plan, old @plan)

  self = Workbook { counts: fresh, prices: @prices, plan: @plan }
}

pub fn Workbook.set_excluded(edit self, part: Scope, is_excluded: Bool) {
  claim @excluded.has(part) == is_excluded
  claim every other: Scope {
    other == part or @excluded.has(other) == (old @excluded).has(other)
  }

  // No cell outside the part goes out of the estimates, or comes back into them.
  claim every place: Place {
    part.covers(place) or is_covered(@excluded, place) == is_covered(old @excluded, place)
  }

  claim identical(@counts, old @counts)

  @excluded.retain(other => other != part)
  if is_excluded { @excluded.push(part) }
}

// The month's exclusions go with it, so that they don't apply unasked to counts that come later.
pub fn Workbook.remove_month(edit self) {
  claim every place: Place {
    if @counts.has(place) {
      is_covered(@excluded, place) == is_covered(old @excluded, place)
    }
  }

  claim every part in @excluded { @counts.has(part.start()) }
  claim identical(@plan, old @plan)

  @counts.remove_month()
  @excluded = @excluded.filter(part => part.is_in(@counts))
}
