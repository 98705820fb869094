// An invented business, for the first visit. It has one of each thing that the page looks for: a
// weak intake in April, a bad September, an odd cell in December's row and a typo in February's.
import ./importing
import ./pricing { Pricing }
import ./workbook { Workbook }

const table_text = """
  Month,Ad spend,0,1,2,3,4,5,6,7,8,9,10,11,12,13
  2025-11,,612,508,453,414,388,369,349,330,311,299,274,260,248,235
  2025-12,,574,464,416,322,294,277,264,253,240,216,207,198,189
  2026-01,,803,652,579,532,503,471,449,426,388,370,355,339
  2026-02,,688,543,486,444,418,394,371,331,341,299,288
  2026-03,,731,594,536,486,455,426,377,355,339,321
  2026-04,118000,1460,970,773,656,574,446,398,358,320
  2026-05,,779,640,571,524,449,422,398,379
  2026-06,,742,613,551,456,421,393,369
  2026-07,,816,662,512,471,437,406
  2026-08,,858,533,480,435,405
  2026-09,,934,757,674,625
  2026-10,,905,723,639
  2026-11,,987,806
  2026-12,,1046
  """

pub const prices = Pricing {
  currency: :dollar,
  price: 19,
  margin_percent: 80,
  cost_per_sign_up: 85,
}

pub fn book() -> Workbook {
  imported = importing.read(table_text) catch _ { panic("the example is a readable table") }
  Workbook { counts: imported.counts, prices, is_example: true }
}
