// How months and figures are written.
import time { YearMonth }

const short_months = [
  "Jan", "Feb", "Mar", "Apr", "May", "Jun", "Jul", "Aug", "Sep", "Oct", "Nov", "Dec",
]

pub fn month_name(when: YearMonth) -> Text { short_months[when.month - 1] }

pub fn month(when: YearMonth) -> Text { "{month_name(when)} {when.year}" }

pub fn whole(number: F64) -> Text { number.round().to_int_clamped().with_commas() }

pub fn percent(share: F64, places: Int = 0) -> Text { "{(share * 100.0).to_fixed(places)}%" }
