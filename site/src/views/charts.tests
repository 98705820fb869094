// The drawing area runs from 44 to 380 across, and from 192 up to 12.
import test_tabs { BrowserTab, css, open_tab }
import ../driving { open_priced }

with test_tabs

fn drawn(tab: BrowserTab, selector: Str, name: Str) -> Text {
  tab.attribute(css(selector), name) else ""
}

test "the survival curve is solid where it was measured, and dotted after that" {
  tab = open_priced()
  expect drawn(tab, "#survival .main:not(.borrowed)", "points") == "44,12 156,102 268,124.5"
  expect drawn(tab, "#survival .borrowed", "points") == "268,124.5 380,141.4"
  expect drawn(tab, "#survival polyline:nth-of-type(1)", "points") == "44,12 156,48 268,84"
  expect tab.has_text(css("#survival"), "Of 100 sign-ups, 28 are left at month 3.")
}

test "there is a bar for each month, as high as its subscribers" {
  tab = open_priced()
  expect tab.texts(css("#subscribers .y")) == ["0", "100", "200", "300", "400"]
  expect [1, 2, 3, 4, 5, 6].map(bar => drawn(tab, "#subscribers rect:nth-of-type({bar})", "y"))
    == ["147", "21", "93", "122.3", "139.7", "152.8"]
  expect tab.count(css("#subscribers .estimate")) == 3
  expect tab.texts(css("#subscribers .x"))[5] == "Jun 2026"
}

test "the payback chart marks where the margin meets the cost" {
  tab = open_priced()
  expect tab.texts(css("#payback .y")) == ["$0", "$5", "$10", "$15"]
  expect drawn(tab, "#payback .main", "points").starts_with("44,192 100,132 156,102 ")
  expect (drawn(tab, "#payback circle", "cx"), drawn(tab, "#payback circle", "cy"))
    == ("122.4", "120")
}

test "the example's weak intake and bad month are picked out" {
  tab = open_tab("/")
  expect drawn(tab, "#survival .weak", "points").starts_with("44,12 69.8,72.4 ")
  expect drawn(tab, "#subscribers .bad", "data-tip") == "Sep 2026: 4,916"
}

test "the first bar keeps clear of the axis numbers" {
  tab = driving.open_with("2026-01,500,410,365\n2026-02,620,498\n2026-03,580")
  expect drawn(tab, "#subscribers rect:first-of-type", "x").to_float() is some(x) and x >= 44.0
}
