// Keeps a text field's entry unfinished while the person is in another tab or window.
//
// A browser reports the field as changed when its window is left, and then not again unless more is
// typed. So that report is held back, and is made at Enter or when the field itself is left.
import browser

// The field has this id for as long as its report is held back.
const waiting = "waiting-entry"

// These listen on the window as the event sets out, so that they come before the field's own
// checks.
pub fn hold_entries() {
  window.on_change(event => hold_if_away(event), capture: true)
  window.on_blur(_ => if document.has_focus() { finish() }, capture: true)
  window.on_keydown(event => if event.key == "Enter" { finish() }, capture: true)
}

fn hold_if_away(change: Event) {
  field = change.target?.as<HTMLInputElement>() else return
  if field.type == "text" and change.is_trusted and not document.has_focus() {
    change.stop_immediate_propagation()
    field.id = waiting
  } else if field.id == waiting {
    field.id = ""
  }
}

fn finish() { Window.report_change(waiting) }
