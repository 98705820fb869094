import test_tabs { BrowserTab, css, open_tab }
import ../budgeting {
  cash_needed, entries, open_campaign, open_planned, plan_month, summary, usual,
}
import ../driving { cell, column_texts, enter, headlines, row_text }
import ../rules/fixtures { promotion }

with test_tabs

const no_cash = "None the running total never goes below zero"

test "the summary is the headlines' until sign-ups are planned, which move no headline" {
  tab = open_planned("")
  expect summary(tab) == ["1,205", "$76,617", "$0"] and cash_needed(tab) == no_cash
  enter(tab, usual, "400")
  expect summary(tab) == ["2,213", "$117,049", "$102,000"]
  expect cash_needed(tab) == "$8,361 in Jun 2026, and not recovered within the look ahead"
  expect tab.has_text(css("#budget"), "Other costs are left out.")

  tab.type("Look ahead", "12 months")
  expect summary(tab) == ["3,063", "$587,389", "$408,000"]
  expect cash_needed(tab) == "$8,361 in Jun 2026, and recovered from Sep 2026"
  tab.type("Look ahead", "3 months")
  expect headlines(tab) == ["1,205", "$76,617", "9.1 months"]
}

test "the summary follows the lines' own entries" {
  tab = open_campaign()
  tab.reload()
  expect summary(tab) == ["2,293", "$129,969", "$96,500"]
  expect cash_needed(tab) == "$24,883 in May 2026, and recovered from Jun 2026"
}

test "an entry past the look ahead is kept, but ignored" {
  tab = open_campaign()
  tab.type("Look ahead", "6 months")
  plan_month(tab, "Jul 2026", "9,000", "12.50")
  tab.type("Look ahead", "3 months")
  expect summary(tab) == ["2,293", "$129,969", "$96,500"]
  tab.type("Look ahead", "6 months")
  expect entries(tab)[3] == "Jul 2026 9,000 $12.50"
}

fn open_with_april_planned() -> BrowserTab {
  tab = open_campaign()
  plan_month(tab, "Apr 2026", "700", "50000")
  tab
}

test "a month that joins the grid takes nothing from the plan, which is back when it leaves" {
  tab = open_with_april_planned()
  expect summary(tab) == ["2,509", "$144,333", "$112,500"]
  expect tab.count(css("#budget .alert")) == 0

  tab.click("Add Apr 2026")
  expect row_text(tab, 3, columns: 1) == ""
  expect tab.has_text(css("#budget .alert"), "The sign-ups for Apr 2026 are missing.")
  expect entries(tab) == ["May 2026 1,000 $60,000", "Jun 2026 0 $2,500", "Jul 2026 (400) ($34,000)"]
  expect summary(tab) == ["2,205", "$124,435", "$96,500"]

  // The table of intakes only lists a row that has a count.
  tab.click(cell(3, 0))
  driving.press_each(tab, "5 enter")
  expect tab.value("Ad spend for Apr 2026") == ""

  tab.click("More")
  tab.click("Remove Apr 2026 and its counts")
  expect summary(tab) == ["2,509", "$144,333", "$112,500"]
}

test "a newer table leaves each entry with its calendar month" {
  tab = open_with_april_planned()
  tab.paste(
    css("h1"),
    "Month,Sign-ups,1,2,3\n2026-01,1000,800,720,648\n2026-02,500,400,360\n2026-03,600,480\n2026-04,300",
  )
  tab.click("Use these counts")
  expect row_text(tab, 3, columns: 1) == "300"
  expect entries(tab) == ["May 2026 1,000 $60,000", "Jun 2026 0 $2,500", "Jul 2026 (400) ($34,000)"]
  expect summary(tab) == ["2,399", "$136,793", "$96,500"]
  expect cash_needed(tab).starts_with("$20,796 in May 2026,")
}

test "an exclusion moves the planned sign-ups' survival and their cost" {
  tab = open_planned("100", table_text: promotion)
  expect summary(tab) == ["292", "$18,943", "$9,231"] and cash_needed(tab) == no_cash
  tab.click(cell(1, 0))
  tab.click("Exclude intake")
  expect summary(tab) == ["573", "$29,822", "$30,000"]
  expect cash_needed(tab).starts_with("$6,142 in Jul 2026,")
}

test "a promotion in the latest month makes the plan look cheap, until it is excluded" {
  tab = open_planned("400")
  enter(tab, "Ad spend for Mar 2026", "$6,000")
  expect tab.is_visible("at an average of $63.57 a sign-up") and headlines(tab)[2] == "5.8 months"
  expect summary(tab)[2] == "$76,286"
  tab.click(cell(2, 0))
  tab.click("Exclude intake")
  expect tab.is_visible("at an average of $85.00 a sign-up") and headlines(tab)[2] == "9.1 months"
  expect summary(tab) == ["2,213", "$117,049", "$102,000"]
}

fn all_but_the_budget(tab: BrowserTab) -> List<Text> {
  tab.click("More")
  tab.click("Download as CSV")
  tab.texts(css(".with-side, #survival, #payback, #intakes"))
    + tab.downloads().reversed()[..1].map(file => file.text())
}

test "a plan shows in no headline, cell, finding, intake or download of the grid" {
  tab = open_tab("/")
  before = all_but_the_budget(tab)
  enter(tab, usual, "900")
  plan_month(tab, "Jan 2027", "5,000", "1")
  expect before.size == 6 and all_but_the_budget(tab) == before
}

test "a running total that is a few cents short shows as $0, and needs no cash" {
  tab = open_planned("0")
  enter(tab, "Planned ad spend for Apr 2026", "22,618")
  expect column_texts(tab, "budget", 9)[0] == "$0" and cash_needed(tab) == no_cash
  enter(tab, "Planned ad spend for Apr 2026", "22,618.20")
  expect cash_needed(tab) == "$1 in Apr 2026, and recovered from May 2026"
}
