import test_tabs { css, open_tab, wait }
import ./driving { enter, headlines, open_d, open_small, row_text }

with test_tabs

test "the example fills half a square with counts, and the other half with projections" {
  tab = open_tab("/")
  expect tab.is_visible("Example data")
  expect tab.count(css("td.typed")) == 104 and tab.count(css("td.projected")) == 91
  expect tab.texts(css("td.flagged")) == ["341"]
  expect row_text(tab, 0) == "612|508|453|414|388|369|349|330|311|299|274|260|248|235"
}

test "README.md's first steps give the figures that it shows" {
  tab = open_d()
  expect tab.texts(css("dt"))[..3]
    == ["Still paying in Jun 2026", "Revenue, next 3 months", "Time to repay advertising"]
  expect headlines(tab) == ["1,205", "$76,617", "9.1 months"]
  expect [0, 1, 2].map(row => row_text(tab, row))
    == ["1,000|800|720|648", "500|400|360|324", "600|480|432|389"]
  expect tab.texts(css("#triangle tfoot td")) == ["", "80.0%", "90.0%", "90.0%"]

  for control in ["More", "Go back to the example", "Replace"] { tab.click(control) }

  tab.type("Look ahead", "12 months")
  expect headlines(tab) == ["2,995", "$934,842", "9.3 months"]
  for name in ["All of Sep 2026", "Apr 2026 sign-ups"] { tab.click("Exclude {name}") }

  expect headlines(tab) == ["3,276", "$996,658", "8.3 months"]
}

test "by calendar month, every cell after the latest month is projected, as far as is asked" {
  tab = open_small()
  tab.click("By calendar month")
  for ahead in [36, 3] {
    tab.type("Look ahead", "{ahead} months")
    future = tab.texts(css("#triangle tbody td:nth-of-type(n+4)"))
    expect future.size == 3 * ahead and tab.texts(css("td.projected")) == future
  }

  expect tab.texts(css("td.projected")) == ["45", "34", "25", "90", "68", "51", "20", "15", "11"]
}

test "switching the columns moves the counts and changes none" {
  tab = open_tab("/")
  by_age = tab.texts(css("td.typed, td.flagged"))
  tab.click("By calendar month")
  tab.reload()
  expect tab.texts(css("td.typed, td.flagged")) == by_age
  expect tab.texts(css("#triangle thead th"))[3] == "2026 Jan"
  expect row_text(tab, 2).starts_with("||803|652|")
  tab.click("By age")
  expect tab.texts(css("td.typed, td.flagged")) == by_age
  expect row_text(tab, 2).starts_with("803|652|")
}

test "cells can show the share that is left, or that was lost" {
  tab = open_tab("/")
  tab.type("Cells show", "% left")
  expect row_text(tab, 0).starts_with("100%|83%|74%|")
  tab.type("Cells show", "% lost that month")
  expect row_text(tab, 0).starts_with("–|17.0%|10.8%|")
}

test "the look ahead, what the cells show and the price all outlast a reload" {
  tab = open_d()
  tab.type("Look ahead", "6 months")
  tab.type("Cells show", "% left")
  enter(tab, "Monthly price ($)", "19.99")
  for _ in 0..2 {
    expect headlines(tab) == ["879", "$139,373", "8.4 months"]
    expect row_text(tab, 0, columns: 3) == "100%|80%|72%"
    tab.reload()
  }
}

test "Undo takes back a price, and not what the cells show" {
  tab = open_d()
  enter(tab, "Monthly price ($)", "19.99")
  tab.type("Cells show", "% left")
  tab.click("Undo")
  expect tab.value("Monthly price ($)") == "19.00"
  expect row_text(tab, 0, columns: 3) == "100%|80%|72%"
}

test "a count that follows a blank has no loss to show" {
  tab = driving.open_with("Month,0,1,2\n2026-01,,400,300\n2026-02,600,,100\n2026-03,500,400")
  tab.type("Cells show", "% lost that month")
  expect [0, 1].map(row => row_text(tab, row, columns: 3)) == ["|–|25.0%", "–|20.0%|–"]
}

test "the foot of the grid has each age's survival, or each month's total" {
  tab = open_small()
  expect tab.texts(css("#triangle tfoot td"))[..4] == ["", "50.0%", "75.0%", "75.0%"]
  expect tab.texts(css("#triangle tfoot td:not(.estimate)")) == ["", "50.0%", "75.0%"]
  tab.click("By calendar month")
  expect tab.texts(css("#triangle tfoot td:not(.estimate)")) == ["100", "380", "220"]
  expect tab.texts(css("#triangle tfoot td.estimate"))[..3] == ["155", "116", "87"]
}

test "the page fits a phone, and the bar under the grid leaves the chosen cell in sight" {
  tab = open_tab("/")
  tab.resize(390, 800)
  tab.click(driving.cell(2, 2))
  wait(1s)
  expect not tab.overflows_horizontally(css("html"))
  expect not tab.bounding_box(driving.cell(2, 2)).overlaps(tab.bounding_box(css(".inspector")))
}

test "saved work that is damaged isn't silently replaced by the example" {
  tab = open_small()
  tab.store(:local, "workbook", "[1, 2")
  tab.reload()
  expect tab.has_text(css(".alert"), "can’t be read") and tab.is_visible("Example data")
}
