// The buttons that act on the whole workbook.
import browser
import icons { Icon }
import widgets/dialog
import widgets/menus
import ../rules/exporting
import ../rules/pricing { Currency }
import ../rules/triangle { Place }
import ../state/book
import ../state/cursor
import ../state/display
import ./blank_dialog { BlankDialog }

pub view Toolbar(on.paste_table) {
  <div class="row">
    <button
      class="ghost icon"
      aria-label="Undo"
      data-tip="Undo"
      disabled={not book.can_undo}
      on.click={book.undo_change()}
    >
      <Icon name={icons.undo_2}/>
    </button>
    <button
      class="ghost icon"
      aria-label="Redo"
      data-tip="Redo"
      disabled={not book.can_redo}
      on.click={book.redo_change()}
    >
      <Icon name={icons.redo_2}/>
    </button>
    <More/>
    <button disabled={not book.can_add_month} on.click={add_month()}>
      <Icon class="wide-only" name={icons.calendar_plus}/>
      "Add {book.month_text(book.counts.months)}"
    </button>
    <button class="primary" on.click={on.paste_table()}>
      <Icon class="wide-only" name={icons.clipboard_paste}/>"Paste your counts"
    </button>
  </div>
}

// The first new cell is selected, ready for its count.
fn add_month() {
  book.add_month()
  cursor.go_to(Place { row: 0, age: book.counts.latest() })
}

fn download() {
  text = exporting.write(book.counts, book.projected, display.layout, display.horizon)
  Files.download(File([text], "retention.csv"))
}

// Undo doesn't outlast a reload, so this asks before it replaces anything that someone entered.
action show_example() {
  skip if running

  if not book.has_own_work
      or await dialog.confirm(
        "Replace your counts, prices and plan with the example?",
        accept: "Replace",
      ) {
    book.show_example()
  }
}

view More() {
  var is_starting_blank = false

  <menus.Menu class="ghost icon" aria-label="More">
    view label() { <Icon name={icons.ellipsis}/> }
    <menus.MenuItem on.click={download()}>"Download as CSV"</menus.MenuItem>
    <menus.Submenu>
      view label() { "Currency" }
      for currency in Currency.all {
        <menus.RadioItem
          checked={book.prices.currency == currency}
          on.click={book.change_prices(it => it.currency = currency)}
        >
          {currency.sign}
        </menus.RadioItem>
      }
    </menus.Submenu>
    <hr/>
    <menus.MenuItem disabled={not book.can_remove_month} on.click={book.remove_month()}>
      "Remove {book.month_text(book.counts.latest())} and its counts"
    </menus.MenuItem>
    <menus.MenuItem on.click={@is_starting_blank = true}>"Start an empty triangle…"</menus.MenuItem>
    <menus.MenuItem on.click={show_example()}>"Go back to the example"</menus.MenuItem>
  </menus.Menu>
  if @is_starting_blank { <BlankDialog on.close={@is_starting_blank = false}/> }
  <dialog.ConfirmDialog/>
}
