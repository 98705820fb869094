// Ad spend is pasted in tables and typed in fields, at the prices that the page opens with.
import test_tabs { BrowserTab, css, open_tab }
import ./driving { enter, headlines, open_d, open_small, open_with, row_text }
import ./rules/fixtures { promotion, small_table }

with test_tabs

const spend_and_cost = """
  Month,Sign-ups,1,2,Ad spend,Cost per acquisition
  2026-01,500,410,365,20000,40
  2026-02,620,498,,31000,50
  2026-03,580,,,34800,60
  """

const cost_and_spend = """
  Month,Cost per acquisition,Sign-ups,1,2,AD SPEND ($)
  2026-01,40,500,410,365,20000
  2026-02,50,620,498,,31000
  2026-03,60,580,,,34800
  """

const cost_alone = """
  Month,Cost per sign-up,Sign-ups,1,2
  2026-01,85,500,410,365
  2026-02,90,620,498
  2026-03,80,580
  """

const spend_by_channel = """
  Month,Search spend,Social spend,Sign-ups,1,2
  2026-01,20000,5000,500,410,365
  2026-02,25000,6000,620,498
  2026-03,24000,5000,580
  """

const marketing = """
  Month,Sign-ups,1,2,Marketing
  2026-01,500,410,365,9000
  2026-02,620,498,,9000
  2026-03,580,,,9000
  """

fn expect_own_ad_spend(tab: BrowserTab) {
  expect headlines(tab) == ["345", "$161,269", "4.3 months"]
  expect tab.is_visible("at an average of $50.47 a sign-up")
  expect tab.texts(css("#intakes tbody tr > :last-child"))
    == ["3.1 months Due Apr 2026", "4.2 months Due Jun 2026", "5.4 months Due Aug 2026"]
}

fn named_columns(tab: BrowserTab) -> List<Text> {
  tab.texts(css("dialog .ad-spend, dialog .left-out"))
}

test "the dialog names the ad spend, and every column that is left out" {
  hint = "To use your own ad spend, head one column “Ad spend”."
  tab = open_tab("/")
  tab.paste(css("h1"), spend_and_cost)
  expect named_columns(tab)
    == ["“Ad spend” is the ad spend.", "“Cost per acquisition” is left out."]
  tab.type("Table", cost_and_spend)
  expect named_columns(tab)
    == ["“AD SPEND ($)” is the ad spend.", "“Cost per acquisition” is left out."]
  tab.type("Table", cost_alone)
  expect named_columns(tab) == ["“Cost per sign-up” is left out. {hint}"]
  tab.type("Table", spend_by_channel)
  expect named_columns(tab) == ["“Search spend” and “Social spend” are left out. {hint}"]
  tab.type("Table", marketing)
  expect named_columns(tab) == ["“Marketing” is left out. {hint}"]
  tab.type("Table", "Hosting cost, Month, 0, Total, Notes\n7, 2026-01, 500, 500")
  expect named_columns(tab) == ["“Hosting cost”, “Total” and “Notes” are left out. {hint}"]
  tab.type("Table", small_table)
  expect named_columns(tab).is_empty()
}

test "a column of costs doesn't replace the ad spend" {
  expect_own_ad_spend(open_with(each(spend_and_cost, cost_and_spend)))
}

test "with no ad spend column, every intake has the usual cost" {
  tab = open_with(each(cost_alone, spend_by_channel, marketing))
  expect headlines(tab) == ["345", "$161,269", "9.4 months"]
  expect tab.is_visible("at an average of $85.00 a sign-up")
  expect ["Jan", "Feb", "Mar"].all(month => tab.value("Ad spend for {month} 2026") == "")
}

test "a table with two ad spend columns is refused, and the page keeps its counts" {
  tab = open_small()
  tab.paste(css("h1"), spend_and_cost.replace("Cost per acquisition", "Spend"))
  expect tab.texts(css("dialog .alert"))
    == ["“Ad spend” and “Spend” could each be the ad spend. Keep just one such heading."]
  expect tab.is_disabled("Use these counts")
  tab.click("Cancel")
  expect row_text(tab, 0, columns: 3) == "100|80|60"
}

test "a download keeps the ad spend, in either layout" {
  set_time_limit(120s)
  tab = open_with(spend_and_cost)
  tab.click(each("By age", "By calendar month"))
  tab.click("More")
  tab.click("Download as CSV")
  tab.click("Undo")
  tab.add_file("download.csv", "text/csv", tab.downloads()[0].body)
  tab.click("Paste your counts")
  tab.drop_files("Table", ["download.csv"])
  expect named_columns(tab) == ["“Ad spend” is the ad spend."]
  tab.click("Use these counts")
  expect_own_ad_spend(tab)
}

test "an excluded intake leaves the average cost, and keeps its own time to repay" {
  tab = open_with(promotion)
  tab.click(driving.cell(1, 1))
  tab.click("Exclude intake")
  expect headlines(tab) == ["118", "$50,856", "10.2 months"]
  expect tab.is_visible("at an average of $100.00 a sign-up")
  expect tab.texts(css("#intakes tbody tr > :last-child"))[1] == "0.7 months Repaid Feb 2026"

  // The chart runs from $0 at 192 up to $150 at 12.
  expect tab.texts(css("#payback .y")).last() == "$150"
  expect tab.attribute(css("#payback .cost"), "y1") == "72"

  tab.click("Exclude intake")
  expect headlines(tab) == ["2", "$15,624", "5.4 months"]
  expect tab.is_visible("at an average of $30.77 a sign-up")
}

test "excluding cells or calendar months leaves the average cost alone" {
  tab = open_with(promotion)
  for age in [1, 2] {
    tab.click(driving.cell(1, age))
    tab.click("Exclude cell")
  }

  expect headlines(tab) == ["118", "$50,856", "2.2 months"]
  expect tab.is_visible("at an average of $30.77 a sign-up")
  tab.click(driving.cell(0, 1))
  tab.click("Exclude month")
  expect tab.is_visible("at an average of $30.77 a sign-up")
}

test "both kinds of ad spend field keep cents, and each refuses a word in its own way" {
  tab = open_d()
  (spent, planned) = ("Ad spend for Jan 2026", "Planned ad spend for Apr 2026")
  for text in ["1234.5", "plenty"] {
    for field in [spent, planned] { enter(tab, field, text) }

    expect tab.value(spent) == "1,234.50" and tab.value(planned) == "$1,234.50"
    expect tab.is_visible("at an average of $45.11 a sign-up") and headlines(tab)[2] == "3.7 months"
  }

  for (field, reason) in [
    (spent, "isn’t an amount of money."),
    (planned, "isn’t an amount from 0 to 999,999,999,999."),
  ] {
    tab.reload()
    enter(tab, field, "plenty")
    expect tab.is_visible("“plenty” {reason}")
  }
}
