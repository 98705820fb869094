import test_tabs { css, open_tab }
import ../driving { cell, open_small, row_text }

with test_tabs

test "removing a month takes its counts and its exclusions, until that is undone" {
  tab = open_small()
  tab.click(cell(1, 1))
  tab.click("Exclude month")
  tab.click(cell(2, 0))
  tab.click("More")
  tab.click("Remove Mar 2026 and its counts")
  expect tab.texts(css("td.typed")) == ["100", "80", "300"] and not tab.is_visible("Your choice")
  tab.click("Undo")
  expect tab.texts(css("td.excluded")) == ["60", "120"] and tab.is_visible("Your choice")
}

test "a download has the projections, which don't come back as counts" {
  tab = open_small()
  tab.click("More")
  tab.click("Download as CSV")
  file = tab.downloads()[0].text()
  expect file.lines()[3].starts_with(`2026-03,,40,"~20","~15","~11",`)
  tab.paste(css("h1"), file)
  tab.click("Use these counts")
  expect tab.texts(css("td.typed")) == ["100", "80", "60", "300", "120", "40"]
}

test "an empty triangle can be filled in by hand" {
  tab = open_small()
  tab.click("More")
  tab.click("Start an empty triangle…")
  tab.type("First sign-up month", "soon")
  expect tab.is_disabled("Start")
  tab.type("First sign-up month", "Dec 2024")
  driving.enter(tab, "Months so far (1 to 120)", "2")
  expect tab.texts(css("#triangle tbody th")) == ["Dec 2024", "Jan 2025"]

  tab.click(cell(0, 0))
  driving.press_each(tab, "8 tab 4 enter left 6 enter")
  expect [0, 1].map(row => row_text(tab, row, columns: 2)) == ["8|4", "6|3"]
}

test "the example only replaces someone's counts if they agree" {
  tab = open_small()
  answer = each("Cancel", "Replace")
  tab.click("More")
  tab.click("Go back to the example")
  tab.click(answer)
  expect tab.is_visible("Example data") == (answer == "Replace")
}

test "counts that were pasted over the example's aren't replaced unasked" {
  tab = open_tab("/")
  tab.click(cell(0, 0))
  tab.paste(css("#triangle"), "900\t800")
  tab.click("More")
  tab.click("Go back to the example")
  expect row_text(tab, 0, columns: 2) == "900|800"
}

type Work = count | ad_spend | month | exclusion | price

test "going back to the example asks exactly when there is any work to lose" {
  set_time_limit(120s)
  tab = open_tab("/")
  match Work.all[each(0..Work.all.size)] {
    :count => {
      tab.click(cell(0, 0))
      tab.press("delete")
    }
    :ad_spend => driving.enter(tab, "Ad spend for Nov 2025", "5")
    :month => tab.click("Add Jan 2027")
    :exclusion => tab.click("Exclude Apr 2026 sign-ups")
    :price => driving.enter(tab, "Monthly price ($)", "5")
  }

  is_undone = each(false, true)
  if is_undone { tab.click("Undo") }
  tab.reload()
  saved = tab.stored(:local, "workbook")
  tab.click("More")
  tab.click("Go back to the example")
  expect tab.is_visible("Replace") != is_undone and tab.stored(:local, "workbook") == saved
}

test "the currency changes the sign, and not the amounts" {
  tab = driving.open_priced()
  tab.click("More")
  tab.click("Currency")
  tab.click("£")
  expect driving.headlines(tab)[1] == "£3,584" and tab.value("Monthly price (£)") == "10"
}
