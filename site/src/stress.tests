// The page is given odd data, large data and a user who clicks anything. A panic fails a test.
import test_tabs { css, open_tab }
import ./budgeting
import ./driving { cell, open_small, open_with }
import ./rules/fixtures { rows_losing, text_of }

with test_tabs

test "every cell of an odd table can be picked, excluded and cleared" {
  set_time_limit(120s)
  tab = open_with(
    each(
      "2026-01,0,0\n2026-02,0",
      "2026-01,5,0,0\n2026-02,5,0\n2026-03,5",
      "2026-01,1,2,3\n2026-02,0,999999999",
      "2026-01,999999999,999999999\n2026-02,999999999",
      "Month,0,1,2\n2199-10,,7,6\n2199-12,3",
    ),
    keeps_zeros: true,
  )
  driving.enter(tab, "Monthly price ($)", each("0", "999999999999"))
  tab.type("Cells show", "% lost that month")
  for row in 0..2 {
    for age in 0..4 {
      tab.click(cell(row, age))
      driving.press_each(tab, "x x")
      expect not tab.screen().contains("NaN") and not tab.screen().contains("9,223,372")
      tab.press("delete")
    }
  }
}

test "ten years of counts are taken, and their one bad month is found" {
  set_time_limit(120s)
  rows = rows_losing(120, 100_000, (place, paying) => {
    paying / (if place.row + place.age == 100 { 10 } else { 50 })
  })

  tab = open_tab("/")
  tab.paste(css("h1"), text_of(rows, first_year: 2016))
  tab.click("Use these counts")
  expect tab.texts(css("li h3")) == ["All of May 2024"]
  expect tab.is_disabled("Add Jan 2026")
  tab.click("All of May 2024")
  expect driving.selected_cell(tab) == cell(0, 100)

  tab.click(cell(0, 1))
  driving.press_each(tab, "down x 9 9 0 0 0 enter")
  expect tab.texts(css("td.excluded")) == ["99,000"]
}

test "the largest plan on the largest counts is worked out" {
  set_time_limit(480s)
  text = text_of(rows_losing(120, 999_999_999, (_, _) => 0), first_year: 2190)

  // The plan is typed first, since a test's steps are slow on a large page.
  tab = open_with("2199-11,5,5")
  tab.type("Look ahead", "36 months")
  driving.enter(tab, budgeting.usual, "999,999,999")
  budgeting.plan_month(tab, "Dec 2202", "999,999,999", "999,999,999,999")
  tab.type("Target subscribers in Dec 2202", "120,999,999,915")
  tab.paste(css("h1"), text)
  tab.click("Use these counts")

  // Nobody leaves, so the last line has 156 intakes, and the 36 lines have 4,986 intakes' payments.
  expect budgeting.summary(tab) == ["155,999,999,844", "$94,733,999,905,266", "$3,974,999,997,024"]
  expect tab.texts(css("#budget .answer span")) == ["That needs 2 usual sign-ups a month."]

  driving.enter(tab, "Monthly price ($)", "999999999999")
  shown = tab.texts(css("#budget"))[0]
  expect not shown.contains("NaN") and not shown.contains("9,223,372")
}

test "ten years of rows are added, and filled by one block of cancellations" {
  set_time_limit(480s)
  tab = open_with("Month,0,119\n2016-01,,5")
  tab.click("Enter Dec 2025 sign-ups")
  expect driving.selected_cell(tab) == cell(119, 0)

  lines = List.filled_by(120, row => "999,999,999" + "\t-1,000".repeat(119 - row))
  tab.click(cell(0, 0))
  tab.paste(css("#triangle"), lines.join("\n"))
  expect tab.texts(cell(0, 119)) == ["999,880,999"]

  // The rows have had 7,140 months of cancellations between them.
  expect tab.texts(css("dd.basis"))[0] == "of the 119,992,859,880 in Dec 2025"
}

test "clicking and typing at random breaks nothing" {
  set_time_limit(120s)
  tab = if each(true, false) { open_tab("/") } else { open_small() }
  tab.run_random_steps(60)
}
