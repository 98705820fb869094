// The drawing area runs from 44 to 380 across, and from 192 up to 12.
import test_tabs { BrowserTab, css, open_tab }
import ../driving { open_priced }

with test_tabs

fn drawn(tab: BrowserTab, selector: Str, name: Str) -> Text {
  tab.attribute(css(selector), name) else ""
}

test "the survival curve is solid where it was measured, and dotted after that" {
  tab = open_priced()
  expect drawn(tab, "#survival .main:not(.borrowed)", "points") == "44,12 156,102 268,124.5"
  expect drawn(tab, "#survival .borrowed", "points") == "268,124.5 380,141.4"
  expect drawn(tab, "#survival polyline:nth-of-type(1)", "points") == "44,12 156,48 268,84"
  expect tab.has_text(css("#survival"), "Of 100 sign-ups, 28 are left at month 3.")
}

test "there is a bar for each month, as high as its subscribers" {
  tab = open_priced()
  expect tab.texts(css("#subscribers .y")) == ["0", "100", "200", "300", "400"]
  expect [1, 2, 3, 4, 5, 6].map(bar => drawn(tab, "#subscribers rect:nth-of-type({bar})", "y"))
    == ["147", "21", "93", "122.3", "139.7", "152.8"]
  expect tab.count(css("#subscribers .estimate")) == 3
  expect tab.texts(css("#subscribers .x"))[5] == "Jun 2026"
}

test "the plan's subscribers are stacked on top, and the caption says so" {
  tab = open_priced()
  without_plan: List<Text> = ["Pale bars rest on projections, with no new sign-ups."]
  expect tab.texts(css("#subscribers p")) == without_plan
  driving.enter(tab, "Planned sign-ups for May 2026", "800")
  expect tab.has_text(css("#subscribers p"), "The blue on top is from the sign-ups planned")

  // May has 116.25 and the 800, and June 87.19 and 400 of them. The axis now ends at 1,000.
  expect tab.count(css("#subscribers .planned")) == 2
  expect [5, 6, 7, 8].map(bar => drawn(tab, "#subscribers rect:nth-of-type({bar})", "y"))
    == ["171.1", "27.1", "176.3", "104.3"]
  may = "#subscribers rect:nth-of-type(6)"
  expect drawn(tab, may, "height").to_float()?.round_to(1) == 144.0
  expect drawn(tab, may, "x") == drawn(tab, "#subscribers rect:nth-of-type(5)", "x")
  expect drawn(tab, may, "data-tip") == "May 2026: 916, with 800 from the plan"

  // An entry that is outside the budget isn't drawn.
  for month in ["Apr", "May"] { tab.click("Add {month} 2026") }

  expect tab.count(css("#subscribers .planned")) == 0
  expect tab.texts(css("#subscribers p")) == without_plan
}

test "the payback chart marks where the margin meets the cost" {
  tab = open_priced()
  expect tab.texts(css("#payback .y")) == ["$0", "$5", "$10", "$15"]
  expect drawn(tab, "#payback .main", "points").starts_with("44,192 100,132 156,102 ")
  expect (drawn(tab, "#payback circle", "cx"), drawn(tab, "#payback circle", "cy"))
    == ("122.4", "120")
}

test "the example's weak intake and bad month are picked out" {
  tab = open_tab("/")
  expect drawn(tab, "#survival .weak", "points").starts_with("44,12 69.8,72.4 ")
  expect drawn(tab, "#subscribers .bad", "data-tip") == "Sep 2026: 4,916"
}

test "the first bar keeps clear of the axis numbers" {
  tab = driving.open_with("2026-01,500,410,365\n2026-02,620,498\n2026-03,580")
  expect drawn(tab, "#subscribers rect:first-of-type", "x").to_float() is some(x) and x >= 44.0
}

test "however many bars there are, they lie apart within the gridlines, over their labels" {
  set_time_limit(120s)
  tab = open_tab("/")
  for (months, ahead) in [(2, 3), (3, 12), (14, 12), (36, 3), (120, 36)] {
    tab.paste(css("h1"), "2016-01" + ",500".repeat(months))
    tab.click("Use these counts")
    tab.type("Look ahead", "{ahead} months")
    chart = tab.bounding_box(css("#subscribers svg"))
    bars = tab.bounding_boxes(css("#subscribers rect"))
    expect bars.size == months + ahead

    var edge = chart.x + chart.width * 44.0 / 400.0
    for bar in bars {
      expect bar.x > edge and bar.width > 0.0
      edge = bar.x + bar.width
    }

    expect edge < chart.x + chart.width * 380.0 / 400.0
    label = tab.bounding_boxes(css("#subscribers .x"))[0]
    expect bars[0].x < label.x + label.width / 2.0 < bars[0].x + bars[0].width
  }
}
