import ./fixtures { gap, triangle_of }

// What the text gives in the last cell of a row, or why it is refused.
fn outcome(row: List<Int>, text: Str) -> Text {
  place = Place { row: 0, age: row.size - 1 }
  count = read(text).count_at(place, triangle_of([row])) catch problem { return problem.message }
  count.map(it => "{it}") else "blank"
}

test "cancellations are written as any count is, after either minus" {
  minus = each("-", "−", " - ")
  number = each("1234", "1,234 ", "1.234", "1\u{a0}234", "1'234", "1,234.00")
  expect outcome([5000, 2000, 7], "{minus}{number}") == "766"
}

test "any number can cancel, up to all who were paying" (a: Count, b: Count) {
  expect outcome([max(a, b), gap], "-{min(a, b).with_commas()}") == "{(a - b).abs()}"
  expect outcome([a, gap], "-{a}") == "0" and outcome([a, gap], "-0") == "{a}"
}

test "a minus alone is a blank, even as the sign-ups" {
  text = each("-", "−", " − ", "", "~55", "–")
  expect outcome([500, 400], text) == "blank" and outcome([500], text) == "blank"
}

test "what follows the minus has to be a count" {
  number = each("2.5", "-5", "−5", "+5", "-", "~5", "n/a", "1,000,000,000")
  expect outcome([500, 400], "-{number}")
    == "After the minus, “{number}” isn’t a whole number from 0 to 999,999,999."
  expect outcome([500, 400], "-10%").contains("“10%” is a percentage")
}

test "no other dash is a minus, and none comes after its number" {
  text = each("–5", "—5", "5-", "(5)")
  expect outcome([500, 400], text) == "“{text}” isn’t a whole number from 0 to 999,999,999."
}

test "cancellations need enough people in the cell to their left" {
  expect outcome([5000, 1000, 900], "-1001")
    == "Jan 2026, month 2: more would cancel than were paying (1,001 of 1,000)."
  expect outcome([500, gap, 300], each("-0", "-5"))
    == "Jan 2026, month 2: the cell to its left has no count to take cancellations from."
  expect outcome([500], each("-0", "-5"))
    == "Jan 2026, month 0: a sign-ups cell can’t take cancellations."
}

test "a flagged count on the left is used as it was typed" {
  expect outcome([500, 600, gap], "-150") == "450"
}

test "no text makes the reader panic" (text: Text) { _ = outcome([500, 400], "-{text}") }
