import ./example
import ./fixtures { d_rows, refusal, triangle_of }
import ./importing
import ./plan { Plan }
import ./pricing { Pricing }
import ./triangle { Count, Money, Place }

fn written(counts: Triangle, layout: Layout) -> Text {
  write(counts, Forecast.of(counts, [], example.prices, 1), layout, 1)
}

test "a file marks its projections" {
  expect written(triangle_of([[1000, 800], [50]]), :age)
    == "Signed up,Ad spend,Month 0,Month 1\r\n2026-01,,1000,800\r\n2026-02,,50,\"~40\"\r\n"
}

test "a zero that is the latest month's only count reads back, with a forecast or without" {
  counts = triangle_of([[9, each(8, fixtures.gap), 0], [], []])
  imported = importing.read(written(counts, each(Layout.age, Layout.calendar)))
  expect imported.counts == counts and imported.trailing_zeros == 0
}

test "months that were added by hand read back with their ad spend, though they have no counts" {
  var counts = triangle_of([[9, each(8, fixtures.gap)], [7]])
  for _ in 0..2 { counts.add_month() }

  counts.set_ad_spend(3, 500)
  imported = importing.read(written(counts, each(Layout.age, Layout.calendar)))
  expect imported.counts == counts and imported.dropped_months.is_empty()
}

type Position = Int where 0 <= it < 4

test "a file reads back as just what was typed" (
  typed: List<(Position, Position, Count)>,
  spend: Money?,
  layout: Layout,
) {
  var counts = triangle_of([[9, 8, 7, 6], [], [], []])
  counts.set_ad_spend(1, spend)
  for (row, age, count) in typed {
    if counts.has(Place { row, age }) { counts.set_count(Place { row, age }, count) }
  }

  expect importing.read(written(counts, layout)).counts == counts
}

fn written_budget(intended: Plan, prices: Pricing, horizon: Horizon) -> Text {
  counts = triangle_of(d_rows)
  projected = Forecast.of(counts, [], prices, horizon) else panic("there are pairs to learn from")
  write_budget(Budget.of(intended, counts, projected, prices, 85.0, horizon))
}

test "any budget has plain numbers, and is refused as a budget" (
  intended: Plan,
  prices: Pricing,
  horizon: Horizon,
) {
  text = written_budget(intended, prices, horizon)
  expect text.lines().size == horizon + 1
  for line in text.lines()[1..] {
    expect line.bytes.all(byte => byte is '0'..='9' | '-' | '.' | ',')
  }

  expect refusal(text).starts_with("This is a budget")
}

test "a budget that has been through a spreadsheet is still known" {
  text = written_budget(Plan { usual_sign_ups: 400 }, example.prices, 3)
  changed = each(
    text.replace(",", "\t"),
    text.replace(",", ";").replace(".", ","),
    "\u{feff}{text}",
    "Our plan,,\n{text}Total,1200\n",
    text.replace("Planned ad spend", "Ad spend").replace("All subscribers", "Subscribers"),
    text.lines().map(line => "note,{line}").join("\n"),
  )
  expect refusal(changed).starts_with("This is a budget")
}

test "a budget has no column of counts, even if it isn't known" {
  text = written_budget(Plan { usual_sign_ups: 400 }, example.prices, 3)
  expect refusal(text.replace("Budget month", "Month")) != "accepted"
  expect refusal(text.lines()[1..].join("\n")) != "accepted"
}

test "a table of counts can still have a column of planned sign-ups, which is left out" {
  imported = importing.read("Month,Planned sign-ups,Sign-ups,1,Budget\n2026-01,600,500,410,9000")
  expect imported.counts == triangle_of([[500, 410]])
}
