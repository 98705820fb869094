import test_tabs { css, open_tab }
import ../driving { cell }

with test_tabs

test "the key explains the pink cell, the ▲ and the ▼" {
  tab = open_tab("/")
  expect tab.texts(css(".key .odd, .key .flagged"))
    == ["Odd cell", "▲ Count that grows", "▼ Too low"]
}

table meaning(mark: Str) -> Str? {
  "typed"     => "Counted"
  "projected" => "Projected"
  "missing"   => "Not entered"
  "flagged"   => "▲ Count that grows"
  "too-low"   => "▼ Too low"
  "in-intake" => "Weak intake"
  "in-month"  => "Bad month"
  "odd"       => "Odd cell"
  "excluded"  => "Excluded"
  else        => none
}

test "the key explains every mark that any cell has, and no others" {
  tab = open_tab("/")
  tab.click(cell(0, 12))
  driving.press_each(tab, "x right delete")
  tab.click(cell(0, 1))
  driving.press_each(tab, "5 enter")
  var needed = Set<Text>()
  for row in 0..14 {
    for age in 0..14 {
      marks = tab.attribute(cell(row, age), "class") else ""
      for mark in marks.words() { _ = needed.add(meaning(mark) else mark) }
    }
  }

  expect Set.of(tab.texts(css(".key > *"))) == needed
}
