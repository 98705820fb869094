// Writes CSV files. The grid's can be opened here again, and the budget's can't.
import csv
import ./budget { Budget }
import ./forecast { Forecast }
import ./layout { Cell, Horizon, Layout }
import ./triangle { Triangle }

// The grid's download begins with these, and is known by them.
pub const grid_headings: List<Text> = ["Signed up", "Ad spend"]

// A budget is known by the first two. None of them would be read as a heading of counts.
pub const budget_headings: List<Text> = [
  "Budget month", "Planned sign-ups", "Planned ad spend", "Subscribers from existing intakes",
  "Subscribers from the plan", "All subscribers", "Revenue", "Net", "Running total",
]

pub fn write(counts: Triangle, projected: Forecast?, layout: Layout, horizon: Horizon) -> Text {
  var file = csv.Writer.for_people(',')
  for heading in grid_headings { file.write_cell(heading) }
  for column in 0..layout.column_count(counts, horizon) {
    file.write_cell(if layout == :age { "Month {column}" } else { "{counts.month(column)}" })
  }

  for row, intake in counts.intakes {
    file.end_row()
    file.write_cell("{counts.month(row)}")
    file.write_cell(intake.ad_spend.map(spend => "{spend}") else "")
    for cell in layout.cells(counts, row, forecast.levels_in(projected, row), horizon) {
      file.write_cell(cell.map(it => cell_text(it, counts)) else "")
    }
  }

  file.take_text()
}

// The ~ tells a reader, and this page, that the figure was never counted.
fn cell_text(cell: Cell, counts: Triangle) -> Text {
  match cell.figure {
    :typed(count) | :flagged(count, _) => "{count}"
    :projected(level) => "~{level.round().to_fixed(0)}"
    :unknown => if counts.has(cell.place) { "" } else { "~" }
  }
}

// Whole numbers wouldn't add up to the summary's totals, so these have two decimal places.
pub fn write_budget(found: Budget) -> Text {
  // The writer for people would quote negative numbers. No cell here can be a formula.
  var file = csv.Writer.for_programs(',')
  file.write_row(budget_headings)
  for line in found.lines {
    file.write_cell("{line.month}")
    file.write_cell("{line.sign_ups}")
    for figure in [
      line.ad_spend,
      line.existing,
      line.planned,
      line.subscribers,
      line.revenue,
      line.net,
      line.running_total,
    ] {
      file.write_cell(figure.round_to(2).to_fixed(2))
    }

    file.end_row()
  }

  file.take_text()
}
