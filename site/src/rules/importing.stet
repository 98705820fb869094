// Reads a whole table that was pasted or opened. One that is unclear anywhere is refused.
import time { YearMonth }
import ./exporting
import ./layout { Layout }
import ./month_cell
import ./placing { Keeps }
import ./reading { Unreadable }
import ./sheet { Sheet }
import ./splitting
import ./triangle { Triangle }
import ./vocabulary { Heading, name_in }

// `size_label` is a heading such as "Customers", if one was taken for the sign-ups.
pub data Imported {
  counts: Triangle,
  layout: Layout,
  trailing_zeros: Int,
  dropped_months: List<YearMonth>,
  size_label: Text?,
  ad_spend_label: Text?,
  left_out_labels: List<Text>,
}

// How a table shows where its counts end. An unmarked one may fill the future with zeros, as many
// exports do. A marked one has a ~ there, so none of its zeros is padding. A download of the grid
// is marked, and its empty rows were added by hand.
type Future = unmarked | marked | downloaded

table keeps(future: Future, keeps_trailing_zeros: Bool) -> Keeps {
  :unmarked   | false => Keeps { zeros: false, rows: false }
  :unmarked   | true  => Keeps { zeros: true, rows: false }
  :marked     | _     => Keeps { zeros: true, rows: false }
  :downloaded | _     => Keeps { zeros: true, rows: true }
}

// `keeps_trailing_zeros` says that zeros which could be padding are real counts.
pub fn read(text: Str, keeps_trailing_zeros: Bool = false) -> Imported {
  cells = splitting.split(text)
  refuse_budget(cells)
  given = Sheet.of(cells)
  refuse_numbers_beside_months(given)

  future = future_of(given)
  placed = placing.place(given.lines, given.headings, keeps(future, keeps_trailing_zeros))
  Imported {
    counts: placed.counts,
    trailing_zeros: if future == :unmarked { placed.trailing_zeros } else { 0 },
    dropped_months: placed.dropped,
    layout: if given.headings.any(it => it is :month(_)) { :calendar } else { :age },
    size_label: given.labels_of(it => it == :age(0)).first_where(vocabulary.is_size),
    ad_spend_label: given.labels_of(it => it == :ad_spend).first(),
    left_out_labels: given.labels_of(it => it == :left_out),
  }
}

fn refuse_budget(cells: [List<Text>]) {
  if cells.any(line => is_budget_header(line)) {
    fail Unreadable {
      message: "This is a budget, and not a table of counts. Its figures are plans and projections.",
    }
  }
}

// By now, a spreadsheet may have given the budget a title, or other columns.
fn is_budget_header(line: [Text]) -> Bool {
  exporting.budget_headings[..2].all(heading => line.any(cell => name_in(cell) == name_in(heading)))
}

fn refuse_numbers_beside_months(given: Sheet) {
  for line in given.lines { month_cell.refuse_other_number(line[0]) }
  for label in given.labels_of(it => it is :month(_)) { month_cell.refuse_other_number(label) }
}

fn future_of(given: Sheet) -> Future {
  if is_download(given) { return :downloaded }

  // A ~ in a row with no counts is only a guess at a month to come.
  last = given.lines.last_where(line => has_counts(line, given.headings)) else return :unmarked
  if ends_in_projection(last, given.headings) { :marked } else { :unmarked }
}

fn is_download(given: Sheet) -> Bool {
  given.header.starts_with(exporting.grid_headings)
    and given.lines.last() is some(last)
    and ends_in_projection(last, given.headings)
}

fn ends_in_projection(line: [Text], headings: [Heading]) -> Bool {
  is_for_counts(headings.get(line.size - 2)) and line[line.size - 1].starts_with("~")
}

fn has_counts(line: [Text], headings: [Heading]) -> Bool {
  for column, cell in line[1..] {
    if is_for_counts(headings.get(column)) and not reading.is_blank(cell) { return true }
  }

  false
}

fn is_for_counts(heading: Heading?) -> Bool { heading is some(:age(_) | :month(_)) }
