import test_tabs { BrowserTab, css, open_tab }
import ../driving { cell, enter, headlines, open_d, open_priced, open_with }
import ../rules/fixtures { table_d }

with test_tabs

test "the headlines follow the counts and the prices" {
  tab = open_priced()

  // The next three months have 155, 116.25 and 87.19 paying $10. A sign-up leaves $5 and then
  // $2.50.
  expect headlines(tab) == ["87", "$3,584", "1.4 months"]
  expect tab.texts(css("dt"))[..2] == ["Still paying in Jun 2026", "Revenue, next 3 months"]
  expect tab.texts(css(".basis"))
    == ["of the 220 in Mar 2026", "without any new sign-ups", "at an average of $6.00 a sign-up"]

  enter(tab, "Gross margin (%)", "0")
  expect headlines(tab) == ["87", "$3,584", "Over 10 years"]
}

test "a price that makes no sense changes nothing" {
  tab = open_priced()
  enter(tab, "Monthly price ($)", each("", "-4", "free"))
  enter(tab, "Gross margin (%)", "120")
  expect headlines(tab) == ["87", "$3,584", "1.4 months"]
}

// These figures come from a separate calculation on the example's counts.
test "exclusions move all three headlines, and each says by how much" {
  tab = open_tab("/")
  expect headlines(tab) == ["2,995", "$934,842", "9.3 months"] and tab.count(css(".effect")) == 0
  tab.click("Exclude All of Sep 2026")
  tab.click("Exclude Apr 2026 sign-ups")
  expect headlines(tab) == ["3,276", "$996,658", "8.3 months"]
  expect tab.texts(css(".effect")) == [
    "281 more with exclusions",
    "$61,816 more with exclusions",
    "1.0 months sooner with exclusions",
  ]
}

fn exclude_intake(tab: BrowserTab, row: Int) {
  tab.click(cell(row, 0))
  tab.click("Exclude intake")
}

test "an exclusion that moves nothing says so" {
  tab = open_d()
  exclude_intake(tab, 1)
  expect tab.texts(css(".effect")).all(it => it == "No change with exclusions")
  expect tab.count(css(".effect")) == 3
}

test "excluding a loyal intake makes each headline worse" {
  tab = open_d(table_d.replace("400", "475"))
  exclude_intake(tab, 1)
  expect headlines(tab) == ["1,260", "$80,093", "9.1 months"]
  expect tab.texts(css(".effect")) == [
    "24 less with exclusions",
    "$1,544 less with exclusions",
    "0.7 months later with exclusions",
  ]
}

test "advertising that is only repaid with exclusions says how long it takes without them" {
  tab = open_d()
  enter(tab, "Ad spend for Mar 2026", "300000")
  exclude_intake(tab, 2)
  expect headlines(tab)[2] == "9.1 months"
  expect tab.texts(css(".effect"))[2] == "Over 10 years without exclusions"
}

test "a total that rests on a flagged count is called an estimate" {
  tab = open_with("2026-01,100,50,70\n2026-02,10,5")
  expect tab.is_visible("of an estimated 30 in Mar 2026")
}

test "nothing is projected from sign-ups alone" {
  tab = open_with("2026-01,100")
  expect tab.screen().contains("There is nothing to project yet.")
  expect headlines(tab).is_empty() and tab.count(css("td.projected")) == 0
}
