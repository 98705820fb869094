// Builds tables a column at a time, so that a test can put any column anywhere.
import ./triangle { Money }

pub data Column { label: Text, cells: List<Text> }

// Where a column is put, counted round the table as often as it takes.
pub type Position = Int where 0 <= it < 12

pub table Counted | text: Str {
  sign_ups        | "Month,Sign-ups,1\n2026-01,500,410\n2026-02,620,\nTotal,1120,410"
  customers       | "Cohort,Customers,M1\n2026-01,500,410\n2026-02,620,"
  ages            | ",0,1\n2026-01,500,410\n2026-02,620,0"
  calendar        | "Month,Jan 2026,Feb 2026\n2026-01,500,410\n2026-02,,620"
  no_sign_ups     | "Month,1,2\n2026-01,410,365\n2026-02,498,"
}

pub table OtherLabel | text: Str {
  marketing          | "Marketing"
  total              | "Total"
  notes              | "Notes"
}

// What a column that is left out may hold, including what would mean something in any other.
pub table Stray | text: Str {
  empty         | ""
  number        | "7"
  amount        | "1005.50"
  like_a_month  | "2000.10"
  date          | "2025-10-03"
  share         | "85%"
  words         | "spring promo"
  summary       | "Total"
}

pub fn Counted.columns(self) -> List<Column> {
  lines = @text.lines().map(line => line.split(',').list().map(cell => Text(cell)))
  List.filled_by(lines[0].size, at => Column {
    label: lines[0][at],
    cells: lines[1..].map(line => line[at]),
  })
}

pub fn put(edit columns: List<Column>, at: Position, label: Str, cells: [Text]) {
  columns.insert(at % (columns.size + 1), Column { label, cells })
}

pub fn table_of(columns: [Column]) -> Text {
  var text = columns.map(column => column.label).join(",")
  for row in 0..(columns.map(column => column.cells.size).max() else 0) {
    text.add("\n" + columns.map(column => Text(column.cells.get(row) else "")).join(","))
  }

  text
}

pub fn as_cells(amounts: [Money?]) -> List<Text> {
  amounts.map(amount => amount.map(it => "{it}") else "")
}
