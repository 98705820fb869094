import test_tabs { css, open_tab }
import ../budgeting { entries, open_campaign, open_planned, plan_month, usual }
import ../driving { cell, column_texts, enter }

with test_tabs

const campaign: List<Text> = [
  "Apr 2026 (400) ($34,000)",
  "May 2026 1,000 $60,000",
  "Jun 2026 0 $2,500",
]

test "there is a line for each month up to the look ahead" {
  tab = open_planned("400")
  expect entries(tab) == ["Apr", "May", "Jun"].map(month => "{month} 2026 (400) ($34,000)")
  expect [4, 5, 6, 7, 8, 9].map(number => column_texts(tab, "budget", number).join(" ")) == [
    "1,488 1,339 1,205",
    "400 720 1,008",
    "1,888 2,059 2,213",
    "$35,872 $39,125 $42,052",
    "-$5,302 -$2,700 -$358",
    "-$5,302 -$8,003 -$8,361",
  ]
  tab.type("Look ahead", "36 months")
  expect column_texts(tab, "budget", 1).size == 36
    and column_texts(tab, "budget", 1).last() == "Mar 2029"
}

test "a line's own entries outlast a reload, and can be cleared and undone" {
  tab = open_campaign()
  tab.reload()
  expect entries(tab) == campaign and tab.value(usual) == "400"
  expect column_texts(tab, "budget", 9) == ["-$5,302", "-$24,883", "$7,475"]

  enter(tab, "Planned ad spend for May 2026", "")
  enter(tab, "Planned sign-ups for Jun 2026", "")
  enter(tab, "Planned ad spend for Apr 2026", "0")
  expect entries(tab) == ["Apr 2026 (400) $0", "May 2026 1,000 ($85,000)", "Jun 2026 (400) $2,500"]
  enter(tab, usual, "")
  expect tab.value(usual) == "0"
  for _ in 0..4 { tab.click("Undo") }

  expect entries(tab) == campaign and tab.value(usual) == "400"
}

test "a bad entry is refused with a reason, and changes nothing" {
  set_time_limit(120s)
  tab = open_campaign()
  saved = tab.stored(:local, "workbook")
  for text in ["-5", "2.5", "1,000,000,000", "~600"] {
    enter(tab, usual, text)
    enter(tab, "Planned sign-ups for May 2026", text)
    expect tab.screen().contains("“{text}” isn’t a whole number from 0 to 999,999,999.")
  }

  for text in ["-5", "1,000,000,000,000", "plenty"] {
    enter(tab, "Planned ad spend for May 2026", text)
    expect tab.screen().contains("“{text}” isn’t an amount from 0 to 999,999,999,999.")
  }

  expect entries(tab) == campaign and tab.value(usual) == "400"
  expect tab.stored(:local, "workbook") == saved
}

test "with no forecast, the panel says why and keeps the plan" {
  tab = open_campaign()
  for row in [0, 1] {
    tab.click(cell(row, 0))
    tab.click("Exclude intake")
  }

  expect tab.texts(css("#budget .no-forecast"))
    == ["Everything is excluded, so there is nothing to project from. Your plan is kept."]
  tab.click("Exclude intake")
  expect entries(tab) == campaign
}

test "an empty triangle keeps the plan, and is told what it lacks" {
  tab = open_campaign()
  tab.click("More")
  tab.click("Start an empty triangle…")
  enter(tab, "Months so far (1 to 120)", "3")
  expect tab.has_text(css("#budget .no-forecast"), "There is nothing to project yet.")
  expect tab.has_text(css("#budget .alert"), "The sign-ups for Mar 2026 are missing.")
  tab.click(cell(0, 0))
  driving.press_each(tab, "8 tab 4 enter")
  expect entries(tab) == campaign

  tab.click(cell(2, 0))
  driving.press_each(tab, "0 enter")
  expect tab.count(css("#budget .alert")) == 0
}

test "a latest month that has no row lacks its sign-ups too" {
  tab = open_planned("0", table_text: "2026-01,100,80,60")
  expect tab.has_text(css("#budget .alert"), "The sign-ups for Mar 2026 are missing.")
}

test "going back to the example asks about a plan, and then empties it" {
  tab = open_tab("/")
  expect tab.value(usual) == "0"
  enter(tab, usual, "400")
  plan_month(tab, "Jan 2027", "5", "6")
  tab.click("More")
  tab.click("Go back to the example")
  expect tab.screen().contains("Replace your counts, prices and plan with the example?")
  tab.click("Replace")
  expect entries(tab)[0] == "Jan 2027 (0) ($0)"
}

test "the download has the lines in plain numbers, and is refused as a table" {
  tab = open_campaign()
  tab.click("Download the budget")
  file = tab.downloads()[0]
  expect file.text().lines() == [
    "Budget month,Planned sign-ups,Planned ad spend,Subscribers from existing intakes,"
      + "Subscribers from the plan,All subscribers,Revenue,Net,Running total",
    "2026-04,400,34000.00,1488.00,400.00,1888.00,35872.00,-5302.40,-5302.40",
    "2026-05,1000,60000.00,1339.20,1320.00,2659.20,50524.80,-19580.16,-24882.56",
    "2026-06,0,2500.00,1205.28,1088.00,2293.28,43572.32,32357.86,7475.30",
  ]

  saved = tab.stored(:local, "workbook")
  tab.click(cell(0, 0))
  if each(true, false) {
    tab.paste(css("#triangle"), file.text())
  } else {
    tab.add_file("budget.csv", "text/csv", file.body)
    tab.click("Paste your counts")
    tab.drop_files("Table", ["budget.csv"])
  }

  expect tab.has_text(css("dialog .alert"), "This is a budget")
  expect tab.is_disabled("Use these counts") and tab.stored(:local, "workbook") == saved
}

test "an entry takes effect as its field is left, and the next field keeps the focus" {
  tab = open_planned("400")
  tab.type("Planned sign-ups for May 2026", "1000")
  tab.press("tab")
  expect tab.is_focused("Planned ad spend for May 2026")
  tab.type("Planned ad spend for May 2026", "60000")
  tab.click("Download the budget")
  expect tab.downloads()[0].text().lines()[2].starts_with("2026-05,1000,60000.00,")
}

test "the largest plan fits a phone" {
  tab = open_planned("999,999,999")
  tab.resize(390, 800)
  plan_month(tab, "May 2026", "999,999,999", "999,999,999,999")
  tab.type("Target subscribers in Jun 2026", each("2,000,000,000", "9,000,000,000"))
  expect not tab.overflows_horizontally(css("html"))
}
