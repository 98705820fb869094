// The budget's warning leads to the latest month's sign-ups, even if that month has no row.
import test_tabs { BrowserTab, css, wait }
import ./budgeting { open_planned }
import ./driving { cell, headlines, press_each, selected_cell }

with test_tabs

const two_rows = "Month,Sign-ups,1,2,3\n2026-01,1000,800,720,648\n2026-02,500,400,360"

fn rows(tab: BrowserTab) -> List<Text> { tab.texts(css("#triangle tbody th")) }

test "the warning's button adds the missing rows, ready for the sign-ups to be typed" {
  tab = open_planned("0", table_text: two_rows)
  expect headlines(tab) == ["735", "$46,712", "9.1 months"]
  expect tab.has_text(css("#budget .alert"), "The sign-ups for Apr 2026 are missing.")

  tab.click("Enter Apr 2026 sign-ups")
  expect rows(tab) == ["Jan 2026", "Feb 2026", "Mar 2026", "Apr 2026"]
  expect selected_cell(tab) == cell(3, 0) and tab.count(css("td.missing")) == 3
  expect headlines(tab) == ["735", "$46,712", "9.1 months"]

  press_each(tab, "3 0 0 enter")
  expect tab.count(css("#budget .alert")) == 0
  expect headlines(tab) == ["929", "$59,069", "9.1 months"]

  tab.press("ctrl+z")
  expect rows(tab).size == 4
  tab.press("ctrl+z")
  expect rows(tab) == ["Jan 2026", "Feb 2026"]
}

fn figures(tab: BrowserTab) -> List<Text> {
  tab.texts(css("dl, #triangle tfoot, .findings, .charts, #budget, #intakes"))
    + tab.texts(css(".estimate"))
}

test "the added rows move no figure on the page" {
  tab = open_planned("400", table_text: two_rows)
  tab.click("By calendar month")
  before = figures(tab)
  tab.click("Enter Apr 2026 sign-ups")
  expect rows(tab).size == 4 and figures(tab) == before
}

test "if the latest month has a row, the button only selects its cell" {
  tab = open_planned("0")
  tab.click("Add Apr 2026")
  saved = tab.stored(:local, "workbook")
  tab.click("Enter Apr 2026 sign-ups")
  expect selected_cell(tab) == cell(3, 0) and tab.is_focused(css("#triangle"))
  expect tab.stored(:local, "workbook") == saved
  tab.click("Undo")
  expect tab.is_visible("Add Apr 2026")
}

test "the selected cell comes into view, clear of the headings and the bar under the grid" {
  set_time_limit(240s)
  (months, latest) = each((4, "Apr 2026"), (30, "Jun 2028"))
  (width, height) = each((1280, 720), (390, 800))
  tab = open_planned("0", table_text: "2026-01" + ",500".repeat(months))
  tab.resize(width, height)
  tab.click("By calendar month")
  tab.click("Enter {latest} sign-ups")
  wait(1s)

  box = tab.bounding_box(cell(months - 1, 0))
  expect 0.0 <= box.x and box.x + box.width <= F64(width)
  expect 0.0 <= box.y and box.y + box.height <= F64(height)
  expect box.overlaps(tab.bounding_box(css(".scroller")))
  for cover in [".inspector", "#triangle thead th:last-child", "#triangle tbody tr:last-child th"] {
    expect not box.overlaps(tab.bounding_box(css(cover)))
  }

  expect not tab.overflows_horizontally(css("html"))
}
