// Counts are pasted over part of the grid. Blocks with cancellations are in cancellations.tests.
import test_tabs { css }
import ./driving { cell, open_small, row_text, selected_cell }

with test_tabs

test "a new month's cells stay projected until its counts are pasted in" {
  tab = open_small()
  rates = tab.texts(css("#triangle tfoot td"))
  tab.click("Add Apr 2026")
  expect tab.texts(css("td.missing")) == ["45", "90", "20", ""]
  expect tab.texts(css("#triangle tfoot td")) == rates

  tab.click("By calendar month")
  expect selected_cell(tab) == cell(0, 3)
  tab.paste(css("#triangle"), "50\r\n100\r\n30\r\n1,200\r\n")
  expect tab.count(css("td.missing")) == 0 and tab.is_visible("Pasted at Jan 2026, month 3.")
  expect [0, 1, 2, 3].map(row => row_text(tab, row, columns: 4))
    == ["100|80|60|50", "|300|120|100", "||40|30", "|||1,200"]
}

test "a block keeps the exclusions" {
  tab = open_small()
  tab.click(cell(0, 1))
  tab.press("x")
  tab.paste(css("#triangle"), "70\t50")
  expect row_text(tab, 0, columns: 3) == "100|70|50" and tab.texts(css("td.excluded")) == ["70"]
}

test "a block that doesn't fit, or has a mistake, changes nothing" {
  tab = open_small()
  tab.click(cell(0, 1))
  tab.paste(css("#triangle"), each("70\t50\t30", "70\tfifty", "70\n60\n\n5"))
  expect tab.screen().contains("Nothing was pasted.")
  expect row_text(tab, 0, columns: 3) == "100|80|60"
}

test "a whole table opens the dialog even while a cell is selected" {
  tab = open_small()
  tab.click(cell(0, 1))
  tab.paste(
    css("#triangle"),
    each(
      "May 2020\t9\t8",
      "May 2020,9,8",
      "2020-05;9;8",
      "Cost,Month,0,1\n40,2020-05,9,8",
      "Cost\tMonth\t0\t1\n40\tMay 2020\t9\t8",
    ),
  )
  expect tab.is_visible("Read 2 counts by age, from May 2020 to Jun 2020.")
}
