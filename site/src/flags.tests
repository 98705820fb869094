// Rows with a mistyped count are pasted, at the prices that the page opens with.
import test_tabs { css }
import ./driving { cell, headlines, open_with, selected_cell }

with test_tabs

// The 41 was typed for 410.
const dropped_digit = """
  Month,Sign-ups,1,2,3
  2026-01,500,41,365,340
  2026-02,620,498,450
  2026-03,580,470
  2026-04,600
  """

test "a count that lost a digit is the one flagged, and Fix leads to it" {
  tab = open_with(dropped_digit)
  tab.click(each("By age", "By calendar month"))
  expect tab.texts(css("td.flagged")) == ["41"]
  tab.click("Fix Jan 2026, month 1")
  expect selected_cell(tab) == cell(0, 1) and tab.value("Count") == "41"
  driving.enter(tab, "Count", "410")
  expect tab.count(css("td.flagged")) == 0
}

test "a count that lost a digit gives the same figures as a blank" {
  tab = open_with(dropped_digit.replace(",41,", each(",41,", ",,")))
  expect headlines(tab) == ["624", "$241,776", "8.4 months"]
  expect tab.texts(css("#triangle tfoot td"))[1..4] == ["80.7%", "90.4%", "93.2%"]
  expect tab.texts(css("#intakes tbody tr > :nth-child(3)"))[0] == "340"
}
