import test_tabs { BrowserTab, css }
import ../driving { open_small, open_with }

with test_tabs

// Drags the mouse across all of the rows, and takes them to the dialog by the clipboard.
fn copy_rows_and_paste_them(tab: BrowserTab) {
  tab.point_at(css("#triangle tbody tr:first-child th"), 1.0, 5.0)
  tab.pointer_down()
  tab.point_at(css("#triangle tfoot th"), 1.0, 5.0)
  tab.pointer_up()
  tab.press("ctrl+c")
  tab.click("Paste your counts")
  tab.press("ctrl+v")
  tab.click("Use these counts")
}

test "projections that are copied from the grid don't come back as counts" {
  set_time_limit(120s)
  tab = open_small()
  copy_rows_and_paste_them(tab)
  expect tab.texts(css("td.typed")) == ["100", "80", "60", "300", "120", "40"]
}

test "rows with every kind of cell read back from the clipboard as just what was typed" {
  set_time_limit(120s)
  tab = open_with("Month,0,1,2,3\n2026-01,1000,,600,700\n2026-02,,120,90\n2026-04,40")
  tab.click(each("By age", "By calendar month"))
  typed = tab.stored(:local, "workbook")
  copy_rows_and_paste_them(tab)
  expect tab.count(css("dialog")) == 0 and tab.stored(:local, "workbook") == typed
}
