// Writes the grid as a CSV file, which can be opened here again.
import csv
import ./forecast { Forecast }
import ./layout { Cell, Horizon, Layout }
import ./triangle { Triangle }

pub fn write(counts: Triangle, projected: Forecast?, columns: Layout, horizon: Horizon) -> Text {
  var file = csv.Writer.for_people(',')
  file.write_cell("Signed up")
  file.write_cell("Ad spend")
  for column in 0..columns.columns(counts, horizon) {
    file.write_cell(if columns == :age { "Month {column}" } else { "{counts.month(column)}" })
  }

  for row, intake in counts.intakes {
    file.end_row()
    file.write_cell("{counts.month(row)}")
    file.write_cell(intake.ad_spend.map(spend => "{spend}") else "")
    for cell in columns.cells(counts, row, forecast.levels_in(projected, row), horizon) {
      file.write_cell(cell.map(it => cell_text(it, counts)) else "")
    }
  }

  file.take_text()
}

// The ~ tells a reader, and this page, that the figure was never counted.
fn cell_text(cell: Cell, counts: Triangle) -> Text {
  match cell.figure {
    :typed(count) | :flagged(count, _) => "{count}"
    :projected(level) => "~{level.round().to_fixed(0)}"
    :unknown => if counts.has(cell.place) { "" } else { "~" }
  }
}
