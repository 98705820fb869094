// Tables with rows for months to come are pasted, at the prices that the page opens with.
import test_tabs { BrowserTab, css, open_tab }
import ./driving { headlines, open_with }

with test_tabs

const first_quarter = """
  Month,Sign-ups,1,2
  2026-01,500,410,365
  2026-02,620,498
  2026-03,580
  """

const padded = """
  Month,Sign-ups,1,2
  2026-01,500,410,365
  2026-02,620,498,0
  2026-03,580,0
  2026-04,0
  """

fn whole_year() -> Text {
  first_quarter + List.filled_by(9, at => "\n2026-{(at + 4).zero_pad(2)}").join("")
}

fn expect_outlook(tab: BrowserTab, rows: Int, month: Str, figures: List<Text>) {
  expect headlines(tab) == figures
  expect tab.is_visible("Still paying in {month}") and tab.count(css("#triangle tbody tr")) == rows
}

test "a sheet that is laid out for the whole year is forecast from its last count" {
  expect_outlook(open_with(whole_year()), 3, "Mar 2027", ["345", "$161,269", "9.4 months"])
}

test "an empty row stays if anyone is counted in its month" {
  tab = open_with(whole_year().replace(",580", ""))
  expect_outlook(tab, 3, "Mar 2027", ["214", "$100,040", "9.4 months"])
}

test "a row of zeros is a month to come, unless the zeros are real" {
  expect_outlook(open_with(padded), 3, "Mar 2027", ["345", "$161,269", "9.4 months"])
  expect_outlook(open_with(padded, keeps_zeros: true), 4, "Apr 2027", [
    "0", "$1,874", "Over 10 years",
  ])
}

test "the dialog says which months are dropped" {
  reason = "with any ad spend, since nobody is counted that late."
  tab = open_tab("/")
  tab.paste(css("h1"), first_quarter)
  expect tab.count(css(".dropped")) == 0
  tab.type("Table", whole_year())
  expect tab.texts(css(".dropped")) == ["Apr 2026 to Dec 2026 are dropped, {reason}"]
  tab.type("Table", padded)
  expect tab.texts(css(".dropped")) == ["Apr 2026 is dropped, {reason}"]
  tab.click(css("dialog input[type=checkbox]"))
  expect tab.count(css(".dropped")) == 0
}
