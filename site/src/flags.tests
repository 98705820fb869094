// Rows with a mistyped count are pasted, at the prices that the page opens with.
import test_tabs { css, open_tab }
import ./driving { cell, column_texts, headlines, open_with, selected_cell }

with test_tabs

// The 41 was typed for 410.
const dropped_digit = """
  Month,Sign-ups,1,2,3
  2026-01,500,41,365,340
  2026-02,620,498,450
  2026-03,580,470
  2026-04,600
  """

test "a count that lost a digit is the one flagged, and Fix leads to it" {
  tab = open_with(dropped_digit)
  tab.click(each("By age", "By calendar month"))
  expect tab.texts(css("td.flagged")) == ["41"]
  tab.click("Fix Jan 2026, month 1")
  expect selected_cell(tab) == cell(0, 1) and tab.value("Count") == "41"
  driving.enter(tab, "Count", "410")
  expect tab.count(css("td.flagged")) == 0
}

test "a count that lost a digit gives the same figures as a blank" {
  tab = open_with(dropped_digit.replace(",41,", each(",41,", ",,")))
  expect headlines(tab) == ["624", "$241,776", "8.4 months"]
  expect tab.texts(css("#triangle tfoot td"))[1..4] == ["80.7%", "90.4%", "93.2%"]
  expect column_texts(tab, "intakes", 3)[0] == "340"
}

test "a count that is too low is never said to have grown" {
  tab = open_tab("/")
  tab.paste(css("h1"), dropped_digit)
  expect tab.is_visible(
    "Read 10 counts by age, from Jan 2026 to Apr 2026. 1 will be flagged as too low."
  )
  tab.click("Use these counts")
  tab.click(cell(0, 1))
  reason = "41 is below the counts after it, 365 and 340, so it is probably wrong. The estimates skip the 41."
  expect tab.texts(css(".explanation")) == [reason] and tab.texts(css("td.too-low")) == ["41"]
  expect tab.texts(css("li .mark, li small, li .detail"))
    == ["▼", "A count that is too low", reason]
}

test "a row with both kinds of flag has a card and a Fix for each" {
  tab = open_tab("/")
  tab.paste(css("h1"), "2026-01,500,600,41,100,365,340")
  expect tab.has_text(
    css("dialog .alert"),
    "1 will be flagged for growing with age. 2 will be flagged as too low.",
  )
  tab.click("Use these counts")
  expect tab.is_visible("3 counts flagged") and tab.texts(css("td.too-low")) == ["41", "100"]
  expect tab.texts(css("li .mark")) == ["▲", "▼"]
  expect tab.texts(css("li .detail")) == [
    "600 is more than the 500 at month 0, so one of them is wrong. The estimates skip the 600.",
    "41 is below the counts after it, 100 and 365, so it is probably wrong. The estimates skip the 41. This row has 2 such counts.",
  ]
  tab.click("Fix Jan 2026, month 2")
  expect selected_cell(tab) == cell(0, 2)
}
