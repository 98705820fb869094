// Steps and questions that the budget's page tests share.
import test_tabs { BrowserTab, css }
import ./driving { enter, open_with }

// Its rates are 80% and then 90%.
pub const table_d = "Month,Sign-ups,1,2\n2026-01,1000,800,720\n2026-02,500,400\n2026-03,600"

pub const usual = "Usual sign-ups a month"

pub fn open_d() -> BrowserTab {
  tab = open_with(table_d)
  tab.type("Look ahead", "3 months")
  tab
}

// At the prices that the page opens with, and three months ahead.
pub fn open_planned(usual_sign_ups: Str, table_text: Str = table_d) -> BrowserTab {
  tab = open_with(table_text)
  tab.type("Look ahead", "3 months")
  enter(tab, usual, usual_sign_ups)
  tab
}

pub fn plan_month(tab: BrowserTab, month: Str, sign_ups: Str, ad_spend: Str) {
  enter(tab, "Planned sign-ups for {month}", sign_ups)
  enter(tab, "Planned ad spend for {month}", ad_spend)
}

// A push in May, and a pause in June.
pub fn open_campaign() -> BrowserTab {
  tab = open_planned("400")
  plan_month(tab, "May 2026", "1,000", "$60,000")
  plan_month(tab, "Jun 2026", "0", "2500")
  tab
}

pub fn budget_column(tab: BrowserTab, number: Int) -> List<Text> {
  tab.texts(css("#budget tbody tr > :nth-child({number})"))
}

// Each line's month, sign-ups and ad spend. A default is in parentheses.
pub fn entries(tab: BrowserTab) -> List<Text> {
  budget_column(tab, 1).map(month => {
    shown = ["sign-ups", "ad spend"].map(what => {
      field = "Planned {what} for {month}"
      typed = tab.value(field)
      if typed.is_empty() { "({tab.attribute(field, "placeholder") else ""})" } else { typed }
    })

    "{month} {shown.join(" ")}"
  })
}

// The subscribers, the revenue and the ad spend.
pub fn summary(tab: BrowserTab) -> List<Text> { tab.texts(css("#budget .total"))[..3] }

pub fn cash_needed(tab: BrowserTab) -> Text {
  tab.texts(css("#budget dl > :last-child dd")).join(" ")
}
