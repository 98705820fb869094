// Keeps a text field's entry unfinished while the person is in another tab or window.
//
// A browser reports the field as changed when its window is left, and then not again unless more is
// typed. So that report is held back, and is made at Enter or when the field itself is left.
import browser

var waiting: HTMLInputElement? = none

// These listen on the window as the event sets out, so that they come before the field's own
// checks.
pub fn hold_entries() {
  window.on_change(event => hold_if_away(event), capture: true)
  window.on_blur(_ => if document.has_focus() { finish() }, capture: true)
  window.on_keydown(event => if event.key == "Enter" { finish() }, capture: true)
}

fn hold_if_away(change: Event) {
  field = change.target?.as<HTMLInputElement>() else return
  @waiting = none
  if field.type == "text" and change.is_trusted and not document.has_focus() {
    change.stop_immediate_propagation()
    @waiting = field
  }
}

action finish() {
  overlap if running

  field = @waiting.take() else return
  _ = await field.dispatch_event(Event("change", bubbles: true))
}
