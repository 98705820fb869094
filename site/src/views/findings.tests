import test_tabs { css, open_tab, wait }
import ../driving { cell, headlines, open_small, open_with, row_text, selected_cell }
import ../rules/fixtures { percent_in_g, rows_losing, rows_of_year, text_of }

with test_tabs

test "the example's troubles are named, and marked where they run" {
  tab = open_tab("/")
  expect tab.texts(css("li small"))
    == ["Bad calendar month", "Weak intake", "Odd cell", "A count that grows"]
  expect tab.texts(css("li h3"))
    == ["All of Sep 2026", "Apr 2026 sign-ups", "Dec 2025, month 3", "Feb 2026, month 8"]
  expect tab.texts(css("td.in-intake")).join(" ") == "970 773 656 574 446 398 358 320"
  expect tab.texts(css("td.in-month")).join(" ") == "274 216 388 331 377 446 449 456 512 533"
  expect tab.texts(css("td.odd")) == ["322"]
  expect tab.is_visible("1 count flagged")
}

test "the example's cards give their figures" {
  expect open_tab("/").texts(css("li .detail"))[..3] == [
    "Lost 949, against a usual 436. Worse in 10 of 10 intakes.",
    "Lost 1,140, against a usual 585. Worse at 8 of 8 ages.",
    "Lost 94, against a usual 35. No row or month explains it yet.",
  ]
}

test "a finding gives its losses beside the usual ones" {
  // Every intake loses a tenth each month, apart from February's, which loses half.
  tab = open_with("2026-01,1000,900,810\n2026-02,2000,1000,500\n2026-03,1000,900,810\n2026-04,5,6")
  expect tab.texts(css("li .detail")) == [
    "Lost 1,500, against a usual 301. Worse at 2 of 2 ages.",
    "6 is more than the 5 at month 0, so one of them is wrong. The estimates skip the 6.",
  ]
}

test "excluding a finding changes the projection and no count, until it is included again" {
  tab = open_tab("/")
  counts = tab.texts(css("td.typed"))

  // Of all 10,889 sign-ups, 8,465 renewed once. Without April's, that is 7,495 of 9,429.
  expect row_text(tab, 13, columns: 2) == "1,046|813"
  tab.click("Exclude Apr 2026 sign-ups")
  expect row_text(tab, 13, columns: 2) == "1,046|831"
  expect tab.texts(css("td.excluded")) == ["1,460"] + tab.texts(css("td.in-intake"))
  expect tab.texts(css("td.typed")) == counts

  tab.click("Exclude Apr 2026 sign-ups")
  expect row_text(tab, 13, columns: 2) == "1,046|813" and tab.count(css("td.excluded")) == 0
}

test "too little data is told apart from nothing unusual" {
  expect open_small().screen().contains("It’s too early to tell.")
  expect open_with("2026-01,100,80\n2026-02,100,79\n2026-03,100,81")
    .screen()
    .contains("Nothing stands out.")
}

test "two good months aren't taken for what is usual" {
  tab = open_with(text_of(rows_of_year(percent_in_g), first_year: 2026))
  expect row_text(tab, 0, columns: 12) == "1,000|900|810|729|656|643|579|521|469|460|414|373"
  expect tab.screen().contains("Nothing stands out.") and tab.texts(css("li h3")) == []
  expect headlines(tab) == ["2,625", "$1,037,856", "7.2 months"]
  tab.click(cell(0, 4))
  expect tab.has_text(css(".inspector"), "Lost 73 of 729, or 10.0%. About 10.0% is usual")
}

test "pressing a finding's name selects its first loss, and excludes nothing" {
  tab = open_tab("/")
  tab.click(each("By age", "By calendar month"))
  for (name, row, age, count) in [
    ("Dec 2025, month 3", 1, 3, "322"),
    ("Apr 2026 sign-ups", 5, 1, "970"),
    ("All of Sep 2026", 0, 10, "274"),
    ("Feb 2026, month 8", 3, 8, "341"),
  ] {
    tab.click(name)
    expect selected_cell(tab) == cell(row, age) and tab.texts(cell(row, age)) == [count]
    expect tab.is_focused(css("#triangle"))
  }

  expect tab.count(css("td.excluded")) == 0 and tab.is_disabled("Undo")
}

test "a name leads past blanks and months in which nobody left, unless there is no loss at all" {
  tab = open_with("2026-01,100,100,,90,80\n2026-02,50,50,40\n2026-03,7,7")
  for (row, age, noun, name, first) in [
    (0, 1, "intake", "Jan 2026 sign-ups", cell(0, 4)),
    (2, 1, "month", "All of Apr 2026", cell(1, 2)),
    (2, 1, "intake", "Mar 2026 sign-ups", cell(2, 0)),
  ] {
    tab.click(cell(row, age))
    tab.click("Exclude {noun}")
    tab.click(name)
    expect selected_cell(tab) == first
  }
}

// December 2026 is a bad month, and July 2026 a weak intake.
fn three_years() -> Text {
  rows = rows_losing(36, 10_000, (place, paying) => {
    paying / (if place.row + place.age == 35 or place.row == 30 { 10 } else { 50 })
  })

  text_of(rows, first_year: 2024)
}

test "in three years of counts, a name brings its cell into sight, clear of what is pinned" {
  set_time_limit(120s)
  (width, height) = each((1300, 800), (390, 760))
  tab = open_tab("/")
  tab.resize(width, height)
  tab.paste(css("h1"), three_years())
  tab.click("Use these counts")
  tab.click(each("By age", "By calendar month"))
  for (name, row, age) in [
    ("All of Dec 2026", 0, 35), ("Jul 2026 sign-ups", 30, 1), ("All of Dec 2026", 0, 35),
  ] {
    tab.click(name)
    wait(1s)
    expect selected_cell(tab) == cell(row, age)
    box = tab.bounding_box(cell(row, age))
    frame = tab.bounding_box(css(".scroller"))
    corner = tab.bounding_box(css("#triangle thead th:first-child"))
    inspector = tab.bounding_box(css(".inspector"))

    // Scrolling goes by whole pixels, so an edge may be a part of one out.
    expect corner.x + corner.width <= box.x and box.x + box.width < frame.x + frame.width + 1.0
    expect max(0.0, corner.y + corner.height) < box.y + 1.0
    expect box.y + box.height < min(min(F64(height), inspector.y), frame.y + frame.height) + 1.0
  }
}
