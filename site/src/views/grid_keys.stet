// The grid's keys, which are a spreadsheet's.
import extra/data_table/cells
import widgets/shortcuts
import ../state/book
import ../state/cursor

pub fn press(event: KeyEvent) {
  is_handled = if event.in_text_field { press_in_editor(event) } else { press_in_grid(event) }
  if is_handled { event.prevent_default() }
}

fn press_in_grid(event: KeyEvent) -> Bool {
  has_modifier = event.ctrl or event.meta
  if event.alt { return false }
  if cells.move_for(event.key, has_modifier, false) is some(step) {
    cursor.move(step)
    return true
  }

  place = cursor.selected else return false
  if has_modifier { return false }
  match event.key {
    "Enter" | "F2" => cursor.begin_edit()
    "Delete" | "Backspace" => book.set_count(place, none)
    "x" | "X" if place.age > 0 and book.counts.has(place) => book.toggle_excluded(:cell(place))
    "-" | "−" => cursor.begin_edit(typed: event.key)
    key if key.size == 1 and key[0].is_digit() => cursor.begin_edit(typed: key)
    else => return false
  }

  true
}

fn press_in_editor(event: KeyEvent) -> Bool {
  // The browser's own undo and redo span all the page's fields, so they never get these keys.
  keys = shortcuts.keys_of(event) else ""
  if keys is "mod+shift+z" | "mod+y" { return true }
  if event.key == "Escape" or keys == "mod+z" {
    cursor.cancel_edit()
  } else {
    step = move_after_edit(event.key, event.shift) else return false
    if not cursor.keep_edit() { return true }
    cursor.move(step)
  }

  cursor.focus_grid()
  true
}

table move_after_edit(key: Str, has_shift: Bool) -> cells.Move? {
  "Enter"     | false => :down
  "Enter"     | true  => :up
  "Tab"       | false => :forward
  "Tab"       | true  => :back
  "ArrowDown" | _     => :down
  "ArrowUp"   | _     => :up
  _           | _     => none
}
