// The buttons that act on the whole workbook.
import icons { Icon }
import ../state/book

pub view Toolbar(on.paste_table) {
  <div class="row">
    <button
      class="ghost icon"
      aria-label="Undo"
      data-tip="Undo"
      disabled={not book.can_undo}
      on.click={book.undo_change()}
    >
      <Icon name={icons.undo_2}/>
    </button>
    <button
      class="ghost icon"
      aria-label="Redo"
      data-tip="Redo"
      disabled={not book.can_redo}
      on.click={book.redo_change()}
    >
      <Icon name={icons.redo_2}/>
    </button>
    <button class="primary" on.click={on.paste_table()}>
      <Icon name={icons.clipboard_paste}/>"Paste your counts"
    </button>
  </div>
}
