import ./example
import ./fixtures { triangle_of }
import ./importing
import ./triangle { Count, Money, Place }

fn written(counts: Triangle, columns: Layout) -> Text {
  write(counts, Forecast.of(counts, [], example.prices, 1), columns, 1)
}

test "a file marks its projections" {
  expect written(triangle_of([[1000, 800], [50]]), :age)
    == "Signed up,Ad spend,Month 0,Month 1\r\n2026-01,,1000,800\r\n2026-02,,50,\"~40\"\r\n"
}

test "a zero that is the latest month's only count reads back, with a forecast or without" {
  counts = triangle_of([[9, each(8, fixtures.gap), 0], [], []])
  imported = importing.read(written(counts, each(Layout.age, Layout.calendar)))
  expect imported.counts == counts and imported.trailing_zeros == 0
}

test "months that were added by hand read back with their ad spend, though they have no counts" {
  var counts = triangle_of([[9, each(8, fixtures.gap)], [7]])
  for _ in 0..2 { counts.add_month() }

  counts.set_ad_spend(3, 500)
  imported = importing.read(written(counts, each(Layout.age, Layout.calendar)))
  expect imported.counts == counts and imported.dropped_months.is_empty()
}

type Position = Int where 0 <= it < 4

test "a file reads back as just what was typed" (
  typed: List<(Position, Position, Count)>,
  spend: Money?,
  columns: Layout,
) {
  var counts = triangle_of([[9, 8, 7, 6], [], [], []])
  counts.set_ad_spend(1, spend)
  for (row, age, count) in typed {
    if counts.has(Place { row, age }) { counts.set_count(Place { row, age }, count) }
  }

  expect importing.read(written(counts, columns)).counts == counts
}
