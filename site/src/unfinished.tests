// An entry that isn't finished changes nothing, and abandoning it leaves everything as it was.
import test_tabs { BrowserTab, css, open_tab }
import ./budgeting { usual }
import ./driving { cell, enter, headlines, open_d, press_each, row_text, selected_cell }

with test_tabs

const price = "Monthly price ($)"

test "Ctrl+Z in an open cell abandons the entry, and leaves the price alone" {
  set_time_limit(120s)
  tab = open_d()
  enter(tab, price, "25")
  tab.click(cell(1, 1))
  press_each(tab, "3 {each("ctrl+z", "meta+z")}")
  expect tab.count(css("#triangle input")) == 0 and selected_cell(tab) == cell(1, 1)
  tab.click(css("h1"))
  for as_shown in ["25", "25.00"] {
    expect row_text(tab, 1, columns: 2) == "500|400" and tab.value(price) == as_shown
    expect headlines(tab) == ["1,205", "$100,812", "6.0 months"]
    tab.reload()
  }
}

test "a second Ctrl+Z undoes the last change" {
  set_time_limit(120s)
  tab = open_d()
  enter(tab, price, "25")
  tab.click(cell(1, 1))
  undo = each("ctrl+z", "meta+z")
  press_each(tab, "3 {undo} {undo}")
  expect row_text(tab, 1, columns: 2) == "500|400" and tab.value(price) == "19.00"
}

test "Ctrl+Shift+Z in an open cell does nothing, though there is a change to redo" {
  set_time_limit(120s)
  tab = open_d()
  enter(tab, price, "25")
  tab.click("Undo")
  tab.click(cell(1, 1))
  press_each(tab, "4 {each("ctrl+shift+z", "meta+shift+z")} 1 0 enter")
  expect row_text(tab, 1, columns: 2) == "500|410" and tab.value(price) == "19.00"
}

// All that is shown, in the fields too, and all that is saved.
fn state_of(tab: BrowserTab) -> (Text, Text?) { (tab.screen(), tab.stored(:local, "workbook")) }

test "no key that edits text reaches beyond an open cell, whichever field was typed in last" {
  set_time_limit(240s)
  tab = open_d()
  field = each(price, usual, "Ad spend for Jan 2026", "Target subscribers in Jun 2026")

  // The browser is left with something to undo in that field, and something to redo.
  enter(tab, field, "25")
  press_each(tab, "home 1 ctrl+z")
  tab.click(cell(1, 1))
  before = state_of(tab)
  for keys in [
    "3 ctrl+y escape", "3 ctrl+shift+z escape", "3 meta+shift+z ctrl+z", "3 ctrl+z", "- meta+z",
    "enter ctrl+z", "3 4 ctrl+z", "enter backspace ctrl+a ctrl+x ctrl+z",
  ] {
    press_each(tab, keys)
    expect state_of(tab) == before and tab.is_focused(css("#triangle"))
  }
}

// A browser sends the editor a blur, though it stays the page's focused element. These tabs don't,
// so test/leaving_the_tab.py tries real ones.
fn look_away(tab: BrowserTab) {
  tab.fire_event("Count", "blur")
  tab.hide()
  tab.show()
}

test "a minus waits for its number while I look at another tab" {
  tab = open_d()
  tab.click("Add Apr 2026")
  tab.press("-")
  look_away(tab)
  press_each(tab, "7 2 enter")
  expect tab.texts(cell(0, 3)) == ["648"] and headlines(tab) == ["1,085", "$68,955", "9.1 months"]
}

test "an entry that was left for another tab can be finished or abandoned" {
  tab = open_d()
  for (keys, count, figures) in [
    ("escape", "400", "1,205 $76,617 9.1 months"),
    ("1 0 enter", "410", "1,216 $77,286 9.0 months"),
  ] {
    tab.click(cell(1, 1))
    tab.press("4")
    look_away(tab)
    press_each(tab, keys)
    expect tab.texts(cell(1, 1)) == [count] and headlines(tab).join(" ") == figures
  }
}

test "a click elsewhere on the page still finishes an entry" {
  tab = open_d()
  tab.click(cell(1, 1))
  press_each(tab, "4 1 0")
  if each(false, true) { look_away(tab) }
  tab.click(each(css("h1"), cell(0, 0), price, "By age"))
  expect tab.texts(cell(1, 1)) == ["410"] and tab.count(css("#triangle input")) == 0
}

test "an entry whose cell is taken away by another tab lands nowhere" {
  tab = open_d()
  tab.click("Add Apr 2026")
  tab.press("6")
  look_away(tab)

  other = open_tab("/")
  if each(true, false) {
    other.click("More")
    other.click("Remove Apr 2026 and its counts")
    other.click("Add Apr 2026")
  } else {
    other.paste(css("h1"), "2025-01,900,800,700,600")
    other.click("Use these counts")
  }

  saved = other.stored(:local, "workbook")
  expect tab.is_visible("Another tab took away the cell that you were typing in.")
  press_each(tab, "4 8 enter")
  tab.click(cell(0, 0))
  expect tab.stored(:local, "workbook") == saved
}

test "an entry outlasts another tab's change to a different cell" {
  tab = open_d()
  tab.click(cell(1, 1))
  tab.press("4")
  look_away(tab)

  other = open_tab("/")
  other.click(cell(1, 0))
  press_each(other, "5 5 0 enter")
  press_each(tab, "1 0 enter")
  expect row_text(tab, 1, columns: 2) == "550|410"
}
