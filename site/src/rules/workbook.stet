// Everything that a person has entered, as one value to save and to undo.
import json { Json }
import ./pricing { Pricing }
import ./scope { Scope }
import ./triangle { Triangle }

pub data Workbook {
  counts: Triangle,
  excluded: List<Scope> = [],
  prices: Pricing,
  is_example: Bool = false,
}

pub Workbook is Json
