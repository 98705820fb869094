// The buttons that act on the whole workbook.
import icons { Icon }
import widgets/menus
import ../rules/triangle { Place }
import ../state/book
import ../state/cursor

pub view Toolbar(on.paste_table) {
  <div class="row">
    <button
      class="ghost icon"
      aria-label="Undo"
      data-tip="Undo"
      disabled={not book.can_undo}
      on.click={book.undo_change()}
    >
      <Icon name={icons.undo_2}/>
    </button>
    <button
      class="ghost icon"
      aria-label="Redo"
      data-tip="Redo"
      disabled={not book.can_redo}
      on.click={book.redo_change()}
    >
      <Icon name={icons.redo_2}/>
    </button>
    <More/>
    <button disabled={not book.can_add_month} on.click={add_month()}>
      <Icon name={icons.calendar_plus}/>"Add {book.month_text(book.counts.months)}"
    </button>
    <button class="primary" on.click={on.paste_table()}>
      <Icon name={icons.clipboard_paste}/>"Paste your counts"
    </button>
  </div>
}

// The first new cell is selected, ready for its count.
fn add_month() {
  book.add_month()
  Window.focus("triangle")
  cursor.select(Place { row: 0, age: book.counts.latest() })
}

view More() {
  <menus.Menu class="ghost icon" aria-label="More">
    view label() { <Icon name={icons.ellipsis}/> }
    <menus.MenuItem disabled={not book.can_remove_month} on.click={book.remove_month()}>
      "Remove {book.month_text(book.counts.latest())} and its counts"
    </menus.MenuItem>
  </menus.Menu>
}
