// Steps and questions that the budget's page tests share.
import test_tabs { BrowserTab, css }
import ./driving { column_texts, enter, open_d }
import ./rules/fixtures { table_d }

pub const usual = "Usual sign-ups a month"

pub fn open_planned(usual_sign_ups: Str, table_text: Str = table_d) -> BrowserTab {
  tab = open_d(table_text)
  enter(tab, usual, usual_sign_ups)
  tab
}

pub fn plan_month(tab: BrowserTab, month: Str, sign_ups: Str, ad_spend: Str) {
  enter(tab, "Planned sign-ups for {month}", sign_ups)
  enter(tab, "Planned ad spend for {month}", ad_spend)
}

// A push in May, and a pause in June.
pub fn open_campaign() -> BrowserTab {
  tab = open_planned("400")
  plan_month(tab, "May 2026", "1,000", "$60,000")
  plan_month(tab, "Jun 2026", "0", "2500")
  tab
}

// Each line's month, sign-ups and ad spend. A default is in parentheses.
pub fn entries(tab: BrowserTab) -> List<Text> {
  column_texts(tab, "budget", 1).map(month => {
    shown = ["sign-ups", "ad spend"].map(what => {
      field = "Planned {what} for {month}"
      typed = tab.value(field)
      if typed.is_empty() { "({tab.attribute(field, "placeholder") else ""})" } else { typed }
    })

    "{month} {shown.join(" ")}"
  })
}

// The subscribers, the revenue and the ad spend.
pub fn summary(tab: BrowserTab) -> List<Text> { tab.texts(css("#budget .total"))[..3] }

pub fn cash_needed(tab: BrowserTab) -> Text {
  tab.texts(css("#budget dl > :last-child dd")).join(" ")
}
