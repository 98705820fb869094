test "a count may have its thousands grouped" {
  expect count(
    each("1234", " 1,234 ", "1.234", "1 234", "1\u{a0}234", "1'234", "1234.0", "1,234.00")
  ) == 1234
}

test "a fraction, a share or a negative number isn't a count" {
  expect count(
    each("12.5", "0.850", "85%", "-3", "1,23,4", "12 34", "1e3", "x", ",123", "1000000000")
  ) is none
}

test "any count reads back as it is shown" (typed: Count) {
  expect count("{typed}") == typed and count(typed.with_commas()) == typed
}

test "a dash or a projection is a blank" {
  expect entry(each("", " ", "-", "N/A", "~412")) is none
  expect entry("lots") fails NotACount { typed: "lots" }
}

test "an amount may have a currency sign and either decimal mark" {
  expect money(each("1234.5", "$1,234.50", "1.234,50 €")) == 1234.50
  expect money(each("-5", "five", "99999999999999999")) is none
}

test "no text makes a reader panic" (text: Text) { _ = (count(text), money(text)) }
