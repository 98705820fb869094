import test_tabs { css, open_tab }
import ../driving { open_small, open_with, row_text }

with test_tabs

test "the example's troubles are named, and marked where they run" {
  tab = open_tab("/")
  expect tab.texts(css("li small"))
    == ["Bad calendar month", "Weak intake", "Odd cell", "A count that grows"]
  expect tab.texts(css("li h3"))
    == ["All of Sep 2026", "Apr 2026 sign-ups", "Dec 2025, month 3", "Feb 2026, month 8"]
  expect tab.texts(css("td.in-intake")).join(" ") == "970 773 656 574 446 398 358 320"
  expect tab.texts(css("td.in-month")).join(" ") == "274 216 388 331 377 446 449 456 512 533"
  expect tab.texts(css("td.odd")) == ["322"]
  expect tab.is_visible("1 count flagged")
}

test "a finding gives its losses beside the usual ones" {
  // Every intake loses a tenth each month, apart from February's, which loses half.
  tab = open_with("2026-01,1000,900,810\n2026-02,2000,1000,500\n2026-03,1000,900,810\n2026-04,5,6")
  expect tab.texts(css("li .detail")) == [
    "Lost 1,500, against a usual 301. Worse at 2 of 2 ages.",
    "6 is more than the 5 at month 0, so one of them is wrong. The estimates skip the 6.",
  ]
}

test "excluding a finding changes the projection and no count, until it is included again" {
  tab = open_tab("/")
  counts = tab.texts(css("td.typed"))

  // Of all 10,889 sign-ups, 8,465 renewed once. Without April's, that is 7,495 of 9,429.
  expect row_text(tab, 13, columns: 2) == "1,046|813"
  tab.click("Exclude Apr 2026 sign-ups")
  expect row_text(tab, 13, columns: 2) == "1,046|831"
  expect tab.texts(css("td.excluded")) == tab.texts(css("td.in-intake"))
  expect tab.texts(css("td.typed")) == counts

  tab.click("Exclude Apr 2026 sign-ups")
  expect row_text(tab, 13, columns: 2) == "1,046|813" and tab.count(css("td.excluded")) == 0
}

test "too little data is told apart from nothing unusual" {
  expect open_small().screen().contains("It’s too early to tell.")
  expect open_with("2026-01,100,80\n2026-02,100,79\n2026-03,100,81")
    .screen()
    .contains("Nothing stands out.")
}
