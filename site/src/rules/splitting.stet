// Splits a table's text into lines of cells, whichever separator it has.
import csv
import ./month_cell
import ./reading { Unreadable }

// Blank lines are passed over.
pub fn split(text: Str) -> List<List<Text>> {
  separator = separator_of(text)
  lines = csv.rows(csv.repair(text, separator), separator) catch error {
    fail Unreadable { message: "This can’t be read as a table: {error}" }
  }

  for line in lines {
    for cell in line { refuse_row_inside(cell, separator) }
  }

  lines.filter(line => line.any(cell => not cell.is_blank()))
}

// An empty row may be just its month, and csv's guess stops at a line that has no separator.
fn separator_of(text: Str) -> csv.Separator {
  if text.has('\t') { return '\t' }
  telling = text.lines().filter(
    line => line.bytes.any(byte => byte is ',' | ';' | '|') or month_cell.read(line) is none
  )
  csv.guess_separator(telling.join("\n"))
}

// Two stray quotation marks, such as ditto marks, make one cell of all the rows between them.
fn refuse_row_inside(cell: Str, separator: csv.Separator) {
  (_, some(rest)) = cell.cut('\n') else return
  for line in rest.lines() {
    parts = line.split(separator).list()
    month = parts.filter_map(part => month_cell.read(part)).first() else continue
    if parts.any(part => reading.count(part) is not none) {
      fail Unreadable {
        message: "The row for {month} is inside another cell’s quotation marks. Take those out.",
      }
    }
  }
}
