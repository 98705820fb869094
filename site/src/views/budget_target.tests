import test_tabs { BrowserTab, css }
import ../budgeting { entries, open_campaign, open_planned, summary, usual }
import ../driving { enter }

with test_tabs

fn answer(tab: BrowserTab, target: Str) -> Text {
  tab.type("Target subscribers in Jun 2026", target)
  tab.texts(css("#budget .answer span")).join("")
}

test "a target is answered, and the button puts the answer in the field" {
  tab = open_planned("0")
  expect answer(tab, "1,000") == "That needs 0 usual sign-ups a month."
  expect answer(tab, "2,500") == "That needs 514 usual sign-ups a month."
  expect tab.value(usual) == "0"
  tab.click("Use 514")
  expect tab.value(usual) == "514" and summary(tab)[0] == "2,501"
  tab.click("Undo")
  expect tab.value(usual) == "0"
}

test "lines with their own sign-ups keep them, and can put a target out of reach" {
  tab = open_campaign()
  expect answer(tab, "2500") == "That needs 687 usual sign-ups a month."
  tab.click("Use 687")
  expect summary(tab)[0] == "2,500" and entries(tab)[1] == "May 2026 1,000 $60,000"
  enter(tab, usual, "686")
  expect summary(tab)[0] == "2,499"

  enter(tab, "Planned sign-ups for Apr 2026", "400")
  expect tab.has_text(css("#budget .answer"), "That can’t be reached")
  expect tab.count(css("#budget .answer button")) == 0
}

test "a target can be more than one intake may have, but has to be a whole number" {
  tab = open_planned("0")

  // June has 1,205.28, and 2.52 more for each usual sign-up.
  expect answer(tab, "2,520,001,203") == "That needs 999,999,999 usual sign-ups a month."
  expect answer(tab, "2,520,001,204").starts_with("That can’t be reached")
  for text in ["-5", "2.5", "lots"] {
    expect answer(tab, text) == "Type the target as a whole number, such as 2,500."
  }

  expect answer(tab, "") == ""
}
