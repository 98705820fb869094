// The selected cell, and the count that is being typed into it. Both are kept by row and age, so
// they stay with their cell when the columns are switched.
import time { YearMonth }
import extra/data_table/cells
import extra/data_table/clipboard_text
import widgets/toasts
import ../rules/block { Block }
import ../rules/entering
import ../rules/triangle { Place }
import ../rules/wording
import ./book
import ./display

const rows_in_a_page = 12

// An open entry. `intake` is the month that its row had when it was opened, which tells whether
// another tab has put a different intake in that row.
pub data Draft { text: Text, intake: YearMonth }

var chosen: Place? = none
pub var draft: Draft? = none

// The chosen cell can leave the grid, as when a paste is undone.
pub live selected = if @chosen is some(place) and is_in_grid(place) { some(place) } else { none }

fn is_in_grid(place: Place) -> Bool {
  place.row < book.counts.intakes.size and display.layout.column_of(place) < book.column_count
}

pub fn cell_id(place: Place) -> HtmlName { "cell-{place.row}-{place.age}" }

pub fn select(place: Place) {
  if @chosen != place { leave_editor() }
  @chosen = place
  Window.scroll_into_view(cell_id(place))
}

pub fn focus_grid() { Window.focus("triangle") }

// Leads from a button elsewhere on the page to a cell, ready for the keyboard.
pub fn go_to(place: Place) {
  focus_grid()
  select(place)
}

pub fn move(step: cells.Move) {
  from = @selected else return select(Place { row: 0, age: 0 })
  here = cells.Cell { line: from.row, column: display.layout.column_of(from) }
  last = cells.Cell { line: book.counts.intakes.size - 1, column: book.column_count - 1 }
  there = here.after(step, last, rows_in_a_page)
  select(display.layout.place_at(there.line, there.column) else Place { row: there.line, age: 0 })
}

// The editor starts with the key that was typed, or else the cell's count. It never starts with a
// projection, which Enter would turn into a count.
pub fn begin_edit(typed: Str? = none) {
  place = @selected else return
  if not book.counts.has(place) {
    month = book.month_text(place.row + place.age)
    return toasts.show("{month} is only projected. Add that month before you type its counts.")
  }

  text = match (typed, book.counts.count(place)) {
    (some(key), _) => Text(key)
    (none, some(count)) => "{count}"
    (none, none) => ""
  }

  @draft = Draft { text, intake: book.counts.month(place.row) }
}

live has_draft_cell = @selected is some(place)
  and book.counts.has(place)
  and book.counts.month(place.row) == @draft?.intake

// views/unfinished.stet keeps an entry open while the person is in another tab, where they may
// change the triangle. Nothing stays selected, or the rest of the entry would start a new one.
task abandon_stranded_draft {
  run while @draft is not none and not @has_draft_cell

  @draft = none
  @chosen = none
  toasts.show("Another tab took away the cell that you were typing in.", kind: :error)
}

pub fn set_draft(text: Str) {
  if edit @draft is some(open) { open.text = text }
}

pub fn cancel_edit() { @draft = none }

// Returns false, and says why, if the draft is refused.
pub fn keep_edit() -> Bool {
  if @draft is some(draft) and @selected is some(place) {
    count = entering.read(draft.text).count_at(place, book.counts) catch problem {
      toasts.show(problem.message, kind: :error)
      return false
    }

    book.set_count(place, count)
  }

  @draft = none
  true
}

pub fn leave_editor() {
  if not keep_edit() { cancel_edit() }
}

// Pastes counts from the selected cell on. Returns false if there is none, or the text is a table.
pub fn paste(text: Str) -> Bool {
  corner = @selected else return false
  lines = clipboard_text.read(text)
  if text.is_empty() or not block.is_block(lines) { return false }

  pasted = Block(lines, corner, display.layout).pasted_over(book.counts) catch problem {
    toasts.show("Nothing was pasted. {problem.message}", kind: :error)
    return true
  }

  // The selected cell may be out of sight, so the person is told where the counts went.
  book.set_counts_keeping_exclusions(pasted.counts)
  var message = "Pasted at {wording.scope_name(:cell(corner), pasted.counts)}."
  if pasted.zeros > 0 {
    message.add(" {pasted.zeros.with_noun("zero was", "zeros were")} read as no cancellations.")
  }

  toasts.show(message)
  true
}
