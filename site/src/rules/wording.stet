// How months and figures are written.
import time { YearMonth }
import ./flags { Flag }
import ./pricing { Currency }
import ./scope { Scope }
import ./triangle { Count, Money, Triangle }

const short_months = [
  "Jan", "Feb", "Mar", "Apr", "May", "Jun", "Jul", "Aug", "Sep", "Oct", "Nov", "Dec",
]

pub fn month_name(when: YearMonth) -> Text { short_months[when.month - 1] }

pub fn month(when: YearMonth) -> Text { "{month_name(when)} {when.year}" }

// The largest counts at the largest price earn more than an Int can hold.
pub fn whole(number: F64) -> Text {
  number.round().to_int()?.with_commas() else number.to_fixed(0)
}

pub fn percent(share: F64, places: Int = 0) -> Text { "{(share * 100.0).to_fixed(places)}%" }

pub fn money(amount: F64, currency: Currency) -> Text {
  "{if amount.round() < 0.0 { "-" } else { "" }}{currency.sign}{whole(amount.abs())}"
}

pub fn with_cents(amount: F64) -> Text {
  cents = (amount * 100.0).round().to_int_clamped()
  "{(cents / 100).with_commas()}.{(cents % 100).zero_pad(2)}"
}

// An amount that was typed, as its field shows it.
pub fn entered(amount: Money) -> Text { with_cents(pricing.amount(amount)).replace(".00", "") }

pub fn payback(months: F64?) -> Text {
  match months {
    some(length) => "{length.round_to(1).to_fixed(1)} months"
    none => "Over {pricing.max_payback_months / 12} years"
  }
}

// Lists names in a sentence, as “A”, “B” and “C”.
pub fn quoted(names: [Text]) -> Text {
  var parts = names.map(name => "“{name}”")
  last = parts.pop() else return ""
  if parts.is_empty() { last } else { "{parts.join(", ")} and {last}" }
}

pub fn scope_name(part: Scope, counts: Triangle) -> Text {
  match part {
    :intake(row) => "{month(counts.month(row))} sign-ups"
    :month(number) => "All of {month(counts.month(number))}"
    :cell(place) => "{month(counts.month(place.row))}, month {place.age}"
  }
}

pub table flag_mark(flag: Flag) -> Str {
  :too_high => "▲"
  :too_low  => "▼"
}

// Says why the count at this age has this flag.
pub fn flag_reason(counts: [Count?], age: Size, flag: Flag) -> Text {
  match flag {
    :too_high => growth(counts, age)
    :too_low => dip(counts, age)
  }
}

fn dip(counts: [Count?], age: Size) -> Text {
  (some(low), some((first, second))) = (counts[age], flags.next_two(counts, age))
    else panic("a count is only too low if two more follow")
  "{low.with_commas()} is below the counts after it, {first.with_commas()} and {second.with_commas()},"
    + " so it is probably wrong. The estimates skip the {low.with_commas()}."
}

fn growth(counts: [Count?], age: Size) -> Text {
  earlier = flags.contradicted_age(counts, age) else return ""
  (some(high), some(low)) = (counts[age], counts[earlier]) else panic("only counts contradict")
  "{high.with_commas()} is more than the {low.with_commas()} at month {earlier}, so one of them is wrong."
    + " The estimates skip the {high.with_commas()}."
}
