import test_tabs { css, open_tab }
import ../driving { open_d, open_small, row_text }
import ../rules/fixtures { d_ending_in, small_table, table_d }

with test_tabs

test "a pasted table replaces the example, is projected, and outlasts a reload" {
  tab = open_small()
  tab.reload()
  expect [0, 1, 2].map(row => row_text(tab, row, columns: 4))
    == ["100|80|60|45", "300|120|90|68", "40|20|15|11"]
  expect not tab.is_visible("Example data")
}

test "a table may have bars between its cells" {
  expect driving.headlines(open_d(table_d.replace(",", "|"))) == ["1,205", "$76,617", "9.1 months"]
}

test "the dialog says what it read, or why it can't" {
  tab = open_tab("/")
  tab.click("Paste your counts")
  expect tab.is_disabled("Use these counts")
  tab.type("Table", "2026-01,100,lots")
  expect tab.is_visible("2026-01: “lots” isn’t a whole number from 0 to 999,999,999.")
  expect tab.is_disabled("Use these counts")
  tab.type("Table", "2026-01,100,101")
  expect tab.is_visible(
    "Read 2 counts by age, from Jan 2026 to Feb 2026. 1 will be flagged for growing with age."
  )
  expect tab.count(css(".alert.warning")) == 0
  tab.type("Table", "Month,1,2\n2026-01,100,90")
  expect tab.has_text(css(".alert.warning"), "No column has the sign-ups")
  tab.click("Cancel")
  expect tab.is_visible("Example data")
}

test "the dialog names a column that stands in for Sign-ups" {
  tab = open_tab("/")
  tab.paste(css("h1"), "Month,1,Customers\n2026-01,410,500")
  expect tab.is_visible("“Customers” is taken for the sign-ups.")
  tab.type("Table", "Month,Customers,Sign-ups\n2026-01,7000,500")
  expect not tab.is_visible("“Customers” is taken for the sign-ups.")
  expect tab.has_text(css("dialog .left-out"), "“Customers” is left out.")
}

test "zeros at the end are counts if the person says so" {
  tab = open_tab("/")
  tab.paste(css("h1"), "2026-01,10,5,0\n2026-02,8,0")
  expect tab.is_visible("Read 3 counts by age, from Jan 2026 to Feb 2026.")
  tab.click(css("dialog input[type=checkbox]"))
  tab.click("Use these counts")
  expect tab.texts(css("td.typed")) == ["10", "5", "0", "8", "0"]
}

test "a dropped file is read, unless it isn't text" {
  tab = open_tab("/")
  tab.add_file("counts.xlsx", "application/zip", [0xff, 0xfe, 0xff])
  tab.add_file("counts.csv", "text/csv", "\u{feff}{small_table}".bytes)
  tab.click("Paste your counts")
  tab.drop_files("Table", ["counts.xlsx"])
  expect tab.has_text(css(".toast"), "That isn’t a small CSV file.")
  tab.drop_files("Table", ["counts.csv"])
  expect tab.is_visible("Read 6 counts by age, from Jan 2026 to Mar 2026.")
}

test "a paste can be undone and redone" {
  tab = open_small()
  tab.press("ctrl+z")
  expect tab.is_visible("Example data") and tab.is_disabled("Undo")
  tab.click("Redo")
  expect row_text(tab, 0, columns: 1) == "100"
}

test "Undo doesn't erase what another tab has pasted" {
  first = open_small()
  second = driving.open_with("2020-05,7,6")
  expect row_text(first, 0) == row_text(second, 0) and first.is_disabled("Undo")
}

test "new counts keep the prices, but not the old counts' exclusions" {
  tab = open_tab("/")
  tab.click("Exclude Apr 2026 sign-ups")
  driving.enter(tab, "Gross margin (%)", "35")
  tab.paste(css("h1"), small_table)
  tab.click("Use these counts")
  expect tab.count(css("li h3")) == 0 and tab.value("Gross margin (%)") == "35"
}

test "a database export keeps its sign-ups and its ad spend" {
  export = """
    cohort_month,cohort_size,ad_spend,month_1,month_2
    2026-01-01,500,40000,410,365
    2026-02-01,620,50000,498
    2026-03-01,580,46000
    2026-04-01,,60000
    """
  tab = open_tab("/")
  tab.paste(css("h1"), export)
  expect tab.texts(css("dialog .alert")) == [
    "Read 6 counts by age, from Jan 2026 to Mar 2026.",
    "“cohort_size” is taken for the sign-ups.",
    "“ad_spend” is the ad spend.",
    "Apr 2026 is dropped, with any ad spend, since nobody is counted that late.",
  ]
  tab.click("Use these counts")
  expect driving.headlines(tab) == ["345", "$161,269", "8.4 months"]
  expect tab.is_visible("Still paying in Mar 2027")
  expect tab.is_visible("at an average of $80.00 a sign-up")
}

test "a line that is typed with commas under cells with tabs is refused, and the counts stay" {
  tab = open_small()
  tab.click("Paste your counts")
  tab.type("Table", d_ending_in("2026-03, 600"))
  expect tab.has_text(css("dialog .alert"), "“2026-03, 600” has a number besides its month.")
  expect tab.is_disabled("Use these counts")
  tab.click("Cancel")
  expect tab.texts(css("td.typed")) == ["100", "80", "60", "300", "120", "40"]
}
