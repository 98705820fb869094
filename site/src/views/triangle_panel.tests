import test_tabs { css, open_tab }

with test_tabs

test "the key explains the pink cell and the ▲" {
  tab = open_tab("/")
  expect tab.texts(css(".key .odd, .key .flagged")) == ["Odd cell", "▲ Count that grows"]
}
