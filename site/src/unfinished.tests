// An entry that isn't finished changes nothing, and abandoning it leaves everything as it was.
import test_tabs { BrowserTab, css }
import ./budgeting { open_d, usual }
import ./driving { cell, enter, headlines, press_each, row_text, selected_cell }

with test_tabs

const price = "Monthly price ($)"

test "Ctrl+Z in an open cell abandons the entry, and leaves the price alone" {
  set_time_limit(120s)
  tab = open_d()
  enter(tab, price, "25")
  tab.click(cell(1, 1))
  press_each(tab, "3 {each("ctrl+z", "meta+z")}")
  expect not tab.is_visible("Count") and selected_cell(tab) == cell(1, 1)
  tab.click(css("h1"))
  for _ in 0..2 {
    expect row_text(tab, 1, columns: 2) == "500|400" and tab.value(price) == "25.00"
    expect headlines(tab) == ["1,205", "$100,812", "6.0 months"]
    tab.reload()
  }
}

test "a second Ctrl+Z undoes the last change" {
  set_time_limit(120s)
  tab = open_d()
  enter(tab, price, "25")
  tab.click(cell(1, 1))
  undo = each("ctrl+z", "meta+z")
  press_each(tab, "3 {undo} {undo}")
  expect row_text(tab, 1, columns: 2) == "500|400" and tab.value(price) == "19.00"
}

test "Ctrl+Shift+Z in an open cell does nothing, though there is a change to redo" {
  set_time_limit(120s)
  tab = open_d()
  enter(tab, price, "25")
  tab.click("Undo")
  tab.click(cell(1, 1))
  press_each(tab, "4 {each("ctrl+shift+z", "meta+shift+z")} 1 0 enter")
  expect row_text(tab, 1, columns: 2) == "500|410" and tab.value(price) == "19.00"
}
