// Keeps an entry unfinished while the person is in another tab or window.
//
// A browser tells the focused field that it has been left then, just as it does after a click
// elsewhere on the page. The two kinds of field finish on different events, so each waits in its
// own way.
//
// - The grid's open cell finishes on a blur. That comes again when the cell is really left, so the
//   first is passed over.
// - Any other text field finishes on a change. That doesn't come again unless more is typed, so it
//   is held back, and is reported at Enter or when the field is really left.
import browser
import ../state/cursor

// The field has this id for as long as its report is held back.
const waiting = "waiting-entry"

// This is for the open cell's blur. While the person is away, it stays the page's focused element.
pub fn finish_cell_unless_away() {
  if Window.find("#triangle input", "") is not [(_, true)] { cursor.leave_editor() }
}

// These listen on the window as the event sets out, so that they come before the field's own
// checks.
pub fn hold_changes_while_away() {
  window.on_change(event => hold_if_away(event), capture: true)
  window.on_blur(_ => if document.has_focus() { report_held_change() }, capture: true)
  window.on_keydown(event => if event.key == "Enter" { report_held_change() }, capture: true)
}

fn hold_if_away(change: Event) {
  field = change.target?.as<HTMLInputElement>() else return
  if field.type == "text" and change.is_trusted and not document.has_focus() {
    change.stop_immediate_propagation()
    field.id = waiting
  } else if field.id == waiting {
    field.id = ""
  }
}

fn report_held_change() { Window.report_change(waiting) }
