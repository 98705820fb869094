// The triangle itself.
import ../rules/flags
import ../rules/forecast
import ../rules/layout { Cell }
import ../rules/measure
import ../rules/scope { is_covered }
import ../rules/wording
import ../state/book
import ../state/cursor
import ../state/display
import ./grid_keys
import ./unfinished

pub view Grid() {
  <div class="scroller">
    <table
      id="triangle"
      role="grid"
      tabindex="0"
      aria-label="Subscribers by sign-up month"
      aria-activedescendant={cursor.selected.map(cursor.cell_id)}
      on.keydown={grid_keys.press(event)}
    >
      <thead>
        <tr>
          <th scope="col">"Signed up"</th>
          for column in 0..book.column_count {
            <ColumnHeading column={column}/>
          }
        </tr>
      </thead>
      <tbody>
        for row in 0..book.counts.intakes.size { <Row row={row}/> }
      </tbody>
      <Footer/>
    </table>
  </div>
}

view ColumnHeading(column: Size) {
  <th scope="col">
    match display.layout {
      :age => { <small>"Month "</small> "{column}" }
      :calendar => {
        month = book.counts.month(column)
        <small>"{month.year} "</small> {wording.month_name(month)}
      }
    }
  </th>
}

// Each age's survival estimate, or each calendar month's total.
view Footer() {
  projected = book.projected else return

  <tfoot>
    <tr>
      match display.layout {
        :age => {
          <th scope="row">"Renewing"</th>
          <td></td>
          for age in 1..book.column_count {
            rate = projected.rates[age]
            <td class.estimate={rate.intakes == 0}>{wording.percent(rate.kept, places: 1)}</td>
          }
        }
        :calendar => {
          <th scope="row">"Paying"</th>
          for month in 0..book.column_count {
            <td class.estimate={not flags.is_fully_counted(book.counts, month)}>
              {wording.whole(projected.paying_in(month))}
            </td>
          }
        }
      }
    </tr>
  </tfoot>
}

view Row(row: Size) {
  live levels = forecast.levels_in(book.projected, row)
  live intake = book.counts.intakes[row]
  live cells = display.layout.cells(book.counts, row, @levels, display.horizon)
  live selected_age = if cursor.selected is some(place) and place.row == row {
    some(place.age)
  } else {
    none
  }

  <tr>
    <th scope="row">{book.month_text(row)}</th>
    for column, shown in @cells key column {
      if shown is some(cell) {
        <GridCell
          cell={cell}
          is_selected={@selected_age == cell.place.age}
          text={display.shown.text(cell, @intake, @levels)}
          share={measure.share_left(cell, @intake) else 0.5}
        />
      } else {
        <td></td>
      }
    }
  </tr>
}

view GridCell(cell: Cell, is_selected: Bool, text: Str, share: F64) {
  // Only a typed count after the sign-up month has a loss to blame or to exclude.
  has_loss = cell.figure is :typed(_) and cell.place.age > 0
  blamed = book.blamed.filter(part => has_loss and part.covers(cell.place))

  <td
    id={cursor.cell_id(cell.place)}
    role="gridcell"
    aria-selected={is_selected}
    class.typed={cell.figure is :typed(_)}
    class.flagged={cell.figure.flag() is not none}
    class.too-low={cell.figure.flag() == :too_low}
    class.projected={cell.figure is :projected(_)}
    class.missing={cell.figure.typed_count() is none and book.counts.has(cell.place)}
    class.in-intake={blamed.any(part => part is :intake(_))}
    class.in-month={blamed.any(part => part is :month(_))}
    class.odd={blamed.any(part => part is :cell(_))}
    class.excluded={
      (has_loss and is_covered(book.excluded, cell.place)) or book.is_excluded_sign_ups(cell.place)
    }
    style.--share={share}
    on.click={cursor.select(cell.place)}
    on.dblclick={if cursor.draft is none { cursor.begin_edit() }}
  >
    <span>{text}</span>
    if is_selected { <Editor/> }
  </td>
}

view Editor() {
  draft = cursor.draft else return

  // This doesn't ask for a phone's number pad, which may have no minus.
  <input
    aria-label="Count"
    autocomplete="off"
    autofocus
    value={draft.text}
    on.input={cursor.set_draft(value)}
    on.blur={unfinished.finish_cell_unless_away()}
  />
}
