// The workbook, which is saved in the browser, and all that is worked out from it.
import storage
import ../rules/example
import ../rules/forecast { Forecast }
import ../rules/projection { Level }
import ../rules/wording
import ./display

live saved = storage.slot("workbook", example.book())

pub live counts = @saved.value.counts
pub live excluded = @saved.value.excluded
pub live prices = @saved.value.prices
pub live is_example = @saved.value.is_example

pub live projected = Forecast.of(@counts, @excluded, @prices, display.horizon)

pub fn levels(row: Size) -> List<Level> {
  if @projected is some(found) { found.intakes[row].levels } else { [] }
}

pub fn month_text(number: Int) -> Text { wording.month(@counts.month(number)) }
