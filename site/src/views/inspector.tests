import test_tabs { BrowserTab, css }
import ../driving { cell, headlines, open_d, open_priced, open_small, open_with, press_each }
import ../rules/fixtures { table_d }

with test_tabs

fn explained(tab: BrowserTab, row: Int, age: Int) -> Text {
  tab.click(cell(row, age))
  tab.texts(css(".explanation"))[0]
}

test "each kind of cell is explained" {
  tab = open_small()
  expect explained(tab, 1, 0) == "300 signed up."
  expect explained(tab, 1, 1) == "Lost 180 of 300, or 60.0%."
  expect tab.is_visible("Feb 2026 sign-ups in Mar 2026")
  expect explained(tab, 2, 1)
    == "Projected at 20. The renewal rate at month 1 is 50.0%, measured on 2 intakes."
  expect explained(tab, 0, 3)
    == "Projected at 45. The renewal rate at month 3 is 75.0%, borrowed from nearby ages."
}

test "a count with no loss is told what the month before really has" {
  tab = open_with("2026-01,100,120,90,,70\n2026-02,0,0")
  expect explained(tab, 0, 4)
    == "70 were paying. The month before is blank, so no loss is measured."
  expect explained(tab, 0, 2)
    == "90 were paying. The month before is flagged, so no loss is measured."
  expect explained(tab, 1, 1)
    == "0 were paying. The month before had nobody, so no loss is measured."
}

test "a cell with no projection says what it lacks" {
  tab = open_d()
  tab.click(cell(2, 0))
  tab.press("delete")
  expect explained(tab, 2, 1) == "There is no earlier count in this row to project from."
  expect headlines(tab) == ["816", "$51,902", "9.1 months"]
  expect explained(open_d("2026-01,100"), 0, 1) == "There are no survival rates to project with."
}

test "a loss is compared with the other intakes' at that age" {
  tab = open_with("2026-01,1000,800\n2026-02,1000,820\n2026-03,1000,790")
  expect explained(tab, 2, 1) == "Lost 210 of 1,000, or 21.0%. About 19.0% is usual at month 1."
}

test "any cell can be excluded, and is then listed so that it can be included again" {
  tab = open_priced()
  tab.click(cell(1, 1))
  tab.press("x")

  // March's 40 now go on as 32, 24 and 18, where they were 20, 15 and 11.25.
  expect headlines(tab) == ["94", "$3,862", "1.3 months"]
  tab.click("Exclude Feb 2026, month 1")
  expect headlines(tab) == ["87", "$3,584", "1.4 months"]
}

test "a cell stays out while either its row or its month is excluded" {
  tab = open_small()
  tab.click(cell(0, 2))
  tab.click("Exclude intake")
  tab.click("Exclude month")
  expect tab.is_visible("Everything is excluded, so there is nothing to project from.")
  tab.click("Exclude intake")
  expect tab.texts(css("td.excluded")) == ["60", "120"]
}

test "a count can be edited without a keyboard's help" {
  tab = open_small()
  tab.click(cell(2, 0))
  tab.click("Edit count")
  tab.type("Count", "44")
  expect explained(tab, 2, 1).starts_with("Projected at 22.")
}

test "the newest intake can be excluded from its sign-ups, which then show it" {
  tab = open_with(table_d.replace("Sign-ups,1,2", "Sign-ups,1,2,Ad spend") + ",,,6000")
  expect tab.is_visible("at an average of $63.57 a sign-up")
  tab.click(cell(2, 0))
  expect tab.texts(css(".inspector button")) == ["Edit count", "Exclude intake"]
  tab.click("Exclude intake")
  expect tab.is_visible("at an average of $85.00 a sign-up")
  expect tab.texts(css("td.excluded")) == ["600"]
  expect tab.attribute("Exclude intake", "aria-pressed") == "true"
  expect explained(tab, 2, 0)
    == "600 signed up. This intake is excluded from the rates and the average cost."
  tab.click("Exclude intake")
  expect tab.count(css("td.excluded")) == 0 and explained(tab, 2, 0) == "600 signed up."
}

test "an intake that is excluded before its sign-ups are typed shows it too" {
  tab = open_small()
  tab.click("Add Apr 2026")
  tab.click(cell(3, 0))
  tab.click("Exclude intake")
  expect tab.count(css("#cell-3-0.excluded")) == 1
}
