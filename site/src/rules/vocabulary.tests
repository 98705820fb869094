import ./fixtures { gap, refusal, triangle_of }
import ./importing { Imported, read }
import ./table_building { Counted, OtherLabel, Position, as_cells, put, table_of }
import ./triangle { Money, Triangle }

test "a column of ad spend is read as money" {
  intake = read("Month\tAd spend\tSign-ups\n2026-01\t$1,500.50\t30").counts.intakes[0]
  expect intake.ad_spend == 1500.50 and intake.counts == [some(30)]
}

table SpendLabel    | text: Str {
  ad_spend          | "Ad spend"
  spend             | "spend"
  ad_cost           | "Ad Cost"
  advertising       | "ADVERTISING"
  advertising_spend | " Advertising spend"
  advertising_cost  | "\u{a0}Advertising cost"
  marketing_spend   | "Marketing spend"
}

table Ending | text: Str {
  bare       | ""
  space      | " "
  dollar     | " ($)"
  euro       | "(€)"
  pound      | "\u{a0}(£) "
}

table CostLabel | text: Str {
  cost          | "Cost"
  per_sign_up   | "Ad spend per sign-up"
  hosting       | "HOSTING COSTS ($)"
  search        | "Search spend"
  clicks        | "Advertising clicks"
  thousands     | "Ad spend ($000)"
  yen           | "Ad spend (¥)"
  two_signs     | "Spend (€) ($)"
  like_an_age   | "Month 1 cost"
  like_a_month  | "2026-02 spend"
}

test "the ad spend is just what its column says, and other costs change nothing, wherever they stand" (
  counted: Counted,
  spend: (Position, SpendLabel, Ending, Money?, Money?)?,
  costs: List<(Position, CostLabel, Money?, Money?)>,
) {
  var columns = counted.columns(), expected = read(counted.text).counts
  if spend is some((at, label, ending, january, february)) {
    put(edit columns, at, label.text + ending.text, as_cells([january, february]))
    expected.set_ad_spend(0, january)
    expected.set_ad_spend(1, february)
  }

  for (at, label, january, february) in costs {
    put(edit columns, at, label.text, as_cells([january, february]))
  }

  imported = read(table_of(columns))
  expect imported.counts == expected
  expect imported.ad_spend_label == spend.map(it => Text(unicode.trim(it.1.text + it.2.text)))
  expect imported.left_out_labels.sorted() == costs.map(it => Text(it.1.text)).sorted()
}

test "any two ad spend columns are refused by name, even if they agree or are empty" (
  counted: Counted,
  first: (Position, SpendLabel),
  second: (Position, SpendLabel),
  amount: Money?,
) {
  var columns = counted.columns()
  for (at, label) in [first, second] { put(edit columns, at, label.text, as_cells([amount])) }

  for (_, label) in [first, second] {
    expect refusal(table_of(columns)).contains("“{unicode.trim(label.text)}”")
  }
}

test "a column of anything else is named and changes nothing, wherever it stands" (
  counted: Counted,
  others: List<(Position, OtherLabel, Money?, Money?)>,
) {
  var columns = counted.columns()
  for (at, label, january, february) in others {
    put(edit columns, at, label.text, as_cells([january, february]))
  }

  imported = read(table_of(columns))
  rows: List<List<Int>> = if counted == :no_sign_ups {
    [[gap, 410, 365], [gap, 498]]
  } else {
    [[500, 410], [620]]
  }

  expect imported.counts == triangle_of(rows)
  expect imported.left_out_labels.sorted() == others.map(it => Text(it.1.text)).sorted()
}

test "with no Sign-ups, moving Marketing to the front doesn't make it the sign-ups" {
  imported = read(
    each("Month,1,2,Marketing\n2026-01,410,365,9000", "Month,Marketing,1,2\n2026-01,9000,410,365")
  )
  expect imported.left_out_labels == ["Marketing"]
  expect imported.counts == triangle_of([[gap, 410, 365]])
}

test "no other column stands in for Sign-ups or for the months" {
  text = each(
    "Month,Marketing,Sign-ups,1\n2026-01,9000,,410\n2026-02,,620",
    "Month,Marketing,1,Signups\n2026-01,9000,410\n2026-02,9000,,620",
    "Marketing,Month,Sign-ups,1\n2000.10,2026-01,,410\n9000,2026-02,620",
  )
  expect read(text).counts == triangle_of([[gap, 410], [620]])
}

test "a column headed LTV 12 isn't the subscribers at month 12" {
  imported = read("Month,Sign-ups,1,LTV 12\n2026-01,500,410,140\n2026-02,620,,150")
  expect imported.left_out_labels == ["LTV 12"]
  expect imported.counts == triangle_of([[500, 410], [620]])
}

// Each of these is the third month in the life of January's intake.
table PeriodLabel | text: Str {
  bare            | "2"
  short           | "M2"
  plus            | "M+2"
  month           | "Month 2"
  no_break        | "MONTH\u{a0}2"
  field           | "month_2"
  age             | "Age 2"
  later           | "2 months later"
  ordinal         | "2nd month"
  numbered        | "2026-03"
  named           | "2026 March"
  clipped         | "Mar ’26"
  day             | "Mar 1, 2026"
  moment          | "2026-03-01T00:00:00Z"
}

fn read_under(label: Str) -> Imported {
  read("Month\tSign-ups\t1\t{label}\n2026-01\t500\t410\t365")
}

test "a heading that is just an age or a month has that month's counts" (label: PeriodLabel) {
  expect read_under(label.text).counts == triangle_of([[500, 410, 365]])
}

table Qualifier | text: Str {
  value         | "LTV"
  week          | "Week"
  year          | "year"
  quarter       | "Q"
  lost          | "churned"
  forecast      | "(forecast)"
  share         | "%"
  money         | "€"
  foreign       | "売上"
}

test "a heading that says anything more is named as left out, and changes nothing" (
  named: PeriodLabel,
  qualifier: Qualifier,
  comes_first: Bool,
) {
  label = if comes_first {
    "{qualifier.text} {named.text}"
  } else {
    "{named.text} {qualifier.text}"
  }

  imported = read_under(label)
  expect imported.left_out_labels == [label] and imported.counts == triangle_of([[500, 410]])
}

// This is none if the table is refused.
fn outcome(text: Str) -> Triangle? {
  imported = read(text) catch _ { return none }
  imported.counts
}

test "every name reads the same with underscores as with spaces, wherever it stands" {
  names = ad_spend_labels[..]
    + size_labels[..]
    + month_labels[..]
    + ["Sign ups", "Ad spend ($)", "Grand total", "Month 2", "Week 2"]
  for name in names {
    for shape in [
      "Month,?,1\n2026-01,500,410",
      "Month,Sign-ups,?\n2026-01,500,410",
      "Launched,?,0\n2025-10-03,2026-01,500",
      "?,2,3\n2026-01,500,410",
      "Month,0\n2026-01,500\n?,500",
    ] {
      for label in [Text(name), " {name.upper_ascii()} "] {
        expect outcome(shape.replace("?", label.replace(" ", "_")))
          == outcome(shape.replace("?", label))
      }
    }
  }
}
