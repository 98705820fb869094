// Typing and pasting a month's cancellations, in place of who is left.
import test_tabs { BrowserTab, css }
import ./driving { cell, enter, headlines, open_d, press_each, row_text }
import ./rules/fixtures { table_d }

with test_tabs

fn type_over(tab: BrowserTab, row: Int, age: Int, text: Str) {
  tab.double_click(cell(row, age))
  enter(tab, "Count", text)
}

// April's cells, from January's row down.
fn april(tab: BrowserTab) -> List<Text> {
  [0, 1, 2, 3].flat_map(row => tab.texts(css("#cell-{row}-{3 - row}.typed")))
}

test "a month's cancellations are typed by the keyboard alone, and kept as counts" {
  set_time_limit(120s)
  tab = open_d()
  tab.click("Add Apr 2026")
  press_each(tab, "- 7 2 enter left - 4 0 enter left - 1 2 0 enter left 3 0 0 enter")
  for _ in 0..2 {
    expect april(tab) == ["648", "360", "480", "300"]
    expect headlines(tab) == ["1,279", "$81,313", "9.1 months"]
    tab.reload()
  }

  tab.click("More")
  tab.click("Download as CSV")
  expect tab.downloads()[0].text().lines()[1..] == [
    "2026-01,,1000,800,720,648",
    `2026-02,,500,400,360,"~324"`,
    `2026-03,,600,480,"~432","~389"`,
    `2026-04,,300,"~240","~216","~194"`,
  ]
}

test "nobody can cancel, or everyone, and a minus alone empties the cell" {
  set_time_limit(120s)
  tab = open_d()
  for (text, count) in [("-0", "500"), ("-500", "0"), ("−25", "475")] {
    type_over(tab, 1, 1, text)
    expect tab.texts(css("#cell-1-1.typed")) == [count]
  }

  tab.click(cell(1, 1))
  press_each(tab, "{each("-", "−")} enter")
  expect tab.count(css("#cell-1-1.missing")) == 1
  type_over(tab, 0, 1, "-1,000")
  expect tab.texts(cell(0, 1)) == ["0"]
}

test "cancellations are customers even while percentages are shown" {
  tab = open_d()
  tab.type("Cells show", "% left")
  type_over(tab, 1, 1, "-50")
  expect tab.texts(cell(1, 1)) == ["90%"]
  tab.double_click(cell(1, 1))
  expect tab.value("Count") == "450"
}

test "cancellations leave the page as the remaining count would have" {
  set_time_limit(120s)
  layout = each("By age", "By calendar month")
  pages = ["- 3 0 0 enter", "5 0 0 enter"].map(keys => {
    tab = open_d()
    tab.click(layout)
    tab.click(cell(0, 2))
    press_each(tab, keys)
    after = (tab.screen(), tab.stored(:local, "workbook"), driving.selected_cell(tab))
    tab.press("ctrl+z")
    expect tab.texts(cell(0, 2)) == ["720"]
    tab.close()
    after
  })

  expect pages[0] == pages[1]
}

test "refused cancellations say why, and change nothing" {
  set_time_limit(120s)
  tab = open_d()
  saved = tab.stored(:local, "workbook")
  for (row, age, text, reason) in [
    (1, 1, "-501", "more would cancel than were paying"),
    (1, 1, "-2.5", "“2.5” isn’t a whole number"),
    (1, 1, "--5", "“-5” isn’t a whole number"),
    (2, 0, "-5", "a sign-ups cell can’t take cancellations"),
  ] {
    type_over(tab, row, age, text)
    expect tab.screen().contains(reason) and tab.is_focused("Count")
    tab.click(cell(0, 0))
    expect tab.stored(:local, "workbook") == saved
  }

  expect tab.texts(css("td.typed")) == ["1,000", "800", "720", "500", "400", "600"]

  // The last change is still the paste of the table.
  tab.click("Undo")
  expect tab.is_visible("Example data")
}

test "cancellations are never taken from a projection" {
  tab = open_d()
  tab.click(cell(0, 1))
  press_each(tab, "delete right - 5 enter escape")
  expect tab.screen().contains("the cell to its left has no count")
  expect row_text(tab, 0, columns: 3) == "1,000|800|720" and tab.count(css("td.missing")) == 1

  tab.click(cell(2, 1))
  tab.press("-")
  expect tab.screen().contains("Apr 2026 is only projected.")
    and tab.count(css("#triangle input")) == 0
}

fn paste_aprils_column(tab: BrowserTab, column: Str) {
  tab.click("By calendar month")
  tab.click(cell(0, 3))
  tab.paste(css("#triangle"), column)
}

test "a month's cancellations are pasted as a column, and one Undo takes them back" {
  tab = open_d()
  tab.click("Add Apr 2026")
  paste_aprils_column(tab, "-36\n-60\n-150\n300\n")
  expect april(tab) == ["684", "340", "450", "300"]
  expect headlines(tab) == ["1,320", "$82,479", "8.9 months"]
  tab.click("Undo")
  expect april(tab) == [] and tab.count(css("td.missing")) == 4
}

test "a block in which too many cancel changes nothing" {
  tab = open_d()
  tab.click("Add Apr 2026")
  saved = tab.stored(:local, "workbook")
  paste_aprils_column(tab, "-36\n-60\n-601\n300\n")
  expect tab.is_visible(
    "Nothing was pasted. Mar 2026, month 1: more would cancel than were paying (601 of 600)."
  )
  expect april(tab) == [] and tab.stored(:local, "workbook") == saved
  tab.click("Undo")
  expect tab.is_visible("Add Apr 2026")
}

test "a pasted row of cancellations becomes counts, which then stay put" {
  tab = open_d()
  tab.click(cell(0, 1))
  tab.paste(css("#triangle"), "-100\t-90")
  expect row_text(tab, 0, columns: 3) == "1,000|900|810"
  expect headlines(tab) == ["1,303", "$82,847", "8.2 months"]
  press_each(tab, "9 5 0 tab enter")
  expect row_text(tab, 0, columns: 3) == "1,000|950|810" and tab.value("Count") == "810"
}

test "a zero among pasted cancellations means that nobody canceled, except as the sign-ups" {
  tab = open_d()
  tab.click("Add Apr 2026")
  for (column, counts, figures) in [
    ("-36\n0\n-150\n300\n", "684 400 450 300", "1,487 $90,155 8.0 months"),
    ("0\n-60\n-150\n0\n", "720 340 450 0", "1,234 $75,449 8.2 months"),
  ] {
    paste_aprils_column(tab, column)
    expect april(tab).join(" ") == counts and headlines(tab).join(" ") == figures
    expect tab.is_visible("Pasted at Jan 2026, month 3. 1 zero was read as no cancellations.")
    tab.click("Undo")
    expect april(tab) == []
  }

  paste_aprils_column(tab, "0\n0.00\n-0\n0\n")
  expect april(tab) == ["720", "400", "600", "0"]
  expect tab.is_visible("Pasted at Jan 2026, month 3. 2 zeros were read as no cancellations.")
}

test "a zero is a count when it is typed, and in a block with no cancellations" {
  tab = open_d()
  tab.click(cell(0, 1))
  for (row, counts) in [("900\t0", "1,000|900|0"), ("-\t0", "1,000|800|0")] {
    tab.paste(css("#triangle"), row)
    expect row_text(tab, 0, columns: 3) == counts and tab.is_visible("Pasted at Jan 2026, month 1.")
    expect not tab.screen().contains("read as no cancellations")
  }

  tab.paste(css("#triangle"), "-100\t0")
  expect row_text(tab, 0, columns: 3) == "1,000|900|900"
  expect headlines(tab) == ["1,820", "$103,740", "6.3 months"]
  type_over(tab, 0, 2, "0")
  expect row_text(tab, 0, columns: 3) == "1,000|900|0"
}

test "a zero among cancellations needs a count on its left" {
  tab = open_d()
  tab.click(cell(1, 1))
  tab.press("delete")
  tab.click("Add Apr 2026")
  saved = tab.stored(:local, "workbook")
  paste_aprils_column(tab, "-36\n0\n-150\n300\n")
  expect tab.screen().contains("Nothing was pasted. Feb 2026, month 2: the cell to its left has no")
  expect tab.stored(:local, "workbook") == saved
}

test "a whole table still refuses a negative number" {
  tab = open_d()
  negative = each("-200", "−200")
  tab.click(cell(0, 0))
  tab.paste(css("#triangle"), table_d.replace("800", negative))
  expect tab.has_text(css("dialog .alert"), "“{negative}” isn’t a whole number")
  expect tab.is_disabled("Use these counts")
}

test "the hint under the grid mentions cancellations" {
  expect open_d().has_text(css(".inspector"), "If 72 canceled that month, you can type -72.")
}
