import test_tabs { css }
import ../driving { cell, headlines, open_d, open_small, press_each, row_text, selected_cell }

with test_tabs

test "typing over a count changes the estimates, and Enter moves down" {
  tab = open_small()
  tab.click(cell(1, 1))
  press_each(tab, "2 8 0 enter")
  expect row_text(tab, 1, columns: 3) == "300|280|210"
  expect row_text(tab, 2, columns: 3) == "40|36|27"
  expect selected_cell(tab) == cell(2, 1) and tab.is_focused(css("#triangle"))
  tab.press("ctrl+z")
  expect row_text(tab, 1, columns: 2) == "300|120"
}

test "a count that grows is kept and flagged, until it is corrected" {
  tab = open_small()
  tab.click(cell(0, 2))
  press_each(tab, "8 1 tab")
  expect tab.texts(css("td.flagged")) == ["81"] and tab.is_visible("A count that grows")
  tab.click("Fix Jan 2026, month 2")
  driving.enter(tab, "Count", "80")
  expect tab.count(css("td.flagged")) == 0 and not tab.is_visible("A count that grows")
}

test "a cleared cell is estimated, and opening it doesn't make that a count" {
  tab = open_small()
  tab.click(cell(1, 1))
  press_each(tab, "delete enter")
  expect tab.value("Count") == ""
  tab.press("enter")
  expect tab.texts(css("td.missing.projected")) == ["240"]
}

test "a future cell can't be typed in" {
  tab = open_small()
  tab.click(cell(2, 1))
  press_each(tab, "delete 5")
  expect tab.screen().contains("Apr 2026 is only projected.")
  expect row_text(tab, 2, columns: 2) == "40|20"
}

test "Escape and nonsense both leave the count as it was" {
  tab = open_small()
  tab.double_click(cell(0, 1))
  driving.enter(tab, "Count", "7.5")
  expect tab.screen().contains("“7.5” isn’t a whole number") and tab.is_focused("Count")
  tab.click(cell(0, 2))
  press_each(tab, "9 escape")
  expect row_text(tab, 0, columns: 3) == "100|80|60"
}

test "an edit goes to its own cell when the columns are switched in the middle of it" {
  tab = open_small()
  tab.click(cell(1, 1))
  press_each(tab, "9 9")
  tab.click("By calendar month")
  expect row_text(tab, 1, columns: 3) == "|300|99" and selected_cell(tab) == cell(1, 1)
}

test "the editor has the count even while percentages are shown" {
  tab = open_small()
  tab.type("Cells show", "% left")
  tab.double_click(cell(1, 1))
  expect tab.value("Count") == "120"
}

test "the arrows follow the columns that are shown, and stay on cells" {
  tab = open_small()
  tab.click("By calendar month")
  tab.click(cell(0, 2))
  tab.press("down")
  expect selected_cell(tab) == cell(1, 1)
  press_each(tab, "left left down down")
  expect selected_cell(tab) == cell(2, 0)
}

test "F2 opens a cell, and Shift makes Enter and Tab finish an entry backward" {
  tab = open_d()
  tab.click(cell(1, 1))
  tab.press("f2")
  expect tab.value("Count") == "400"
  press_each(tab, "escape 4 5 0 shift+enter")
  expect selected_cell(tab) == cell(0, 1) and headlines(tab) == ["1,258", "$79,964", "8.6 months"]

  tab.click(cell(0, 2))
  press_each(tab, "- 4 0 shift+tab")
  expect tab.texts(cell(0, 2)) == ["760"]
  expect selected_cell(tab) == cell(0, 1) and headlines(tab) == ["1,489", "$89,399", "7.3 months"]
}

test "Backspace empties a cell, which the keys undo and redo" {
  tab = open_d()
  tab.click(cell(0, 1))
  for (key, counts) in [
    ("backspace", "1,000 720 500 400 600"),
    ("ctrl+z", "1,000 800 720 500 400 600"),
    ("ctrl+shift+z", "1,000 720 500 400 600"),
  ] {
    tab.press(key)
    expect tab.texts(css("td.typed")).join(" ") == counts
  }
}

test "X on a sign-ups cell excludes nothing" {
  tab = open_d()
  saved = tab.stored(:local, "workbook")
  tab.click(cell(2, 0))
  tab.press("x")
  expect tab.count(css("td.excluded")) == 0 and tab.stored(:local, "workbook") == saved
}
