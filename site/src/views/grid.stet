// The triangle itself.
import ../rules/layout { Cell }
import ../rules/measure
import ../rules/scope { is_covered }
import ../rules/wording
import ../state/book
import ../state/display

pub view Grid() {
  <div class="scroller">
    <table id="triangle" aria-label="Subscribers by sign-up month">
      <thead>
        <tr>
          <th scope="col">"Signed up"</th>
          for column in 0..display.columns.columns(book.counts, display.horizon) {
            <ColumnHeading column={column}/>
          }
        </tr>
      </thead>
      <tbody>
        for row in 0..book.counts.intakes.size { <Row row={row}/> }
      </tbody>
    </table>
  </div>
}

view ColumnHeading(column: Size) {
  <th scope="col">
    match display.columns {
      :age => { <small>"Month "</small> "{column}" }
      :calendar => {
        month = book.counts.month(column)
        <small>"{month.year} "</small> {wording.month_name(month)}
      }
    }
  </th>
}

view Row(row: Size) {
  live levels = book.levels(row)
  live intake = book.counts.intakes[row]
  live cells = display.columns.cells(book.counts, row, @levels, display.horizon)

  <tr>
    <th scope="row">{book.month_text(row)}</th>
    for column, shown in @cells key column {
      if shown is some(cell) {
        <GridCell
          cell={cell}
          text={display.shown.text(cell, @intake, @levels)}
          share={measure.share_left(cell, @intake) else 0.5}
        />
      } else {
        <td></td>
      }
    }
  </tr>
}

view GridCell(cell: Cell, text: Str, share: F64) {
  // Only a typed count after the sign-up month has a loss to blame or to exclude.
  has_loss = cell.figure is :typed(_) and cell.place.age > 0
  blamed = book.blamed.filter(part => has_loss and part.covers(cell.place))

  <td
    id="cell-{cell.place.row}-{cell.place.age}"
    class.typed={cell.figure is :typed(_)}
    class.flagged={cell.figure is :flagged(_)}
    class.projected={cell.figure is :projected(_)}
    class.missing={cell.figure.typed_count() is none and book.counts.has(cell.place)}
    class.in-intake={blamed.any(part => part is :intake(_))}
    class.in-month={blamed.any(part => part is :month(_))}
    class.odd={blamed.any(part => part is :cell(_))}
    class.excluded={has_loss and is_covered(book.excluded, cell.place)}
    style.--share={share}
  >
    {text}
  </td>
}
