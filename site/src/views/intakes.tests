import test_tabs { css, open_tab }
import ../driving { column_texts, enter, headlines, open_priced, open_with }
import ../rules/fixtures { rows_losing, text_of }

with test_tabs

test "each intake has its own figures, which can be sorted" {
  tab = open_priced()
  expect column_texts(tab, "intakes", 2) == ["100", "300", "40"]
  expect column_texts(tab, "intakes", 3) == ["60", "120", "40"]
  expect column_texts(tab, "intakes", 4) == ["25", "51", "11"]
  expect column_texts(tab, "intakes", 5) == ["$1,041", "$2,081", "$463"]
  expect column_texts(tab, "intakes", 7)
    == ["1.3 months Repaid Feb 2026", "1.5 months Repaid Mar 2026", "1.4 months Due Apr 2026"]
  tab.click("Sign-ups")
  expect column_texts(tab, "intakes", 1) == ["Mar 2026", "Jan 2026", "Feb 2026"]
}

test "an intake's own ad spend changes its payback and the average, until it is cleared" {
  tab = open_priced()
  tab.click("Sign-ups")
  enter(tab, "Ad spend for Jan 2026", "$2,360")
  enter(tab, "Ad spend for Jan 2026", "plenty")
  expect tab.value("Ad spend for Jan 2026") == "2,360"
  expect column_texts(tab, "intakes", 7)[1] == "Over 10 years"
  expect tab.is_visible("at an average of $10.00 a sign-up") and headlines(tab)[2] == "3.4 months"
  enter(tab, "Ad spend for Jan 2026", "")
  expect headlines(tab)[2] == "1.4 months"
  expect tab.attribute("Ad spend for Jan 2026", "placeholder") == "600"
}

test "an intake of unknown size says what it lacks" {
  expect column_texts(open_with("Month,1,2\n2026-01,9,8"), "intakes", 7) == ["Needs its sign-ups"]
}

test "an intake that has earned just what it cost is repaid" {
  tab = open_with("Month,Ad spend,0,1\n2026-01,45.60,3,0\n2026-02", keeps_zeros: true)
  expect column_texts(tab, "intakes", 7) == ["1.0 months Repaid Jan 2026"]
  expect headlines(tab)[2] == "1.0 months"
}

test "an intake isn't called repaid on a projection, just because its month was added" {
  tab = open_priced()
  tab.click("Add Apr 2026")
  expect column_texts(tab, "intakes", 7)[2] == "1.4 months Due Apr 2026"
  tab.click(driving.cell(2, 1))
  driving.press_each(tab, "2 0 enter")
  expect column_texts(tab, "intakes", 7)[2] == "1.4 months Repaid Apr 2026"
}

test "an intake isn't called repaid on a guess at its blank months" {
  // January's counts show only 103 payments, which come to $1,566.
  tab = open_with("Month,Ad spend,0,1,2,3\n2026-01,4000,100,,,1\n2026-02,,100,95,90")
  expect column_texts(tab, "intakes", 7)[0] == "2.8 months Due Mar 2026"
}

test "in the example, only April is marked as weak" {
  months = column_texts(open_tab("/"), "intakes", 1)
  expect months.filter(month => month.contains("Weak")) == ["Apr 2026Weak"]
}

fn table_of_intakes(months: Size) -> Text {
  text_of(rows_losing(months, 1000, (_, paying) => paying / 10), first_year: 2026)
}

test "25 intakes are listed with no pager, and the 26th is on the next page" {
  set_time_limit(120s)
  tab = open_with(table_of_intakes(25))
  expect column_texts(tab, "intakes", 1).size == 25 and not tab.is_visible("Next page")

  tab.paste(css("h1"), table_of_intakes(26))
  tab.click("Use these counts")
  expect column_texts(tab, "intakes", 1).size == 25 and tab.is_visible("Next page")
  tab.click("Next page")
  expect column_texts(tab, "intakes", 1) == ["Feb 2028"]
}
