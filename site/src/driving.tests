// Steps and questions that the page tests share.
import test_tabs { BrowserTab, css, open_tab }
import ./rules/fixtures { small_table, table_d }

pub fn open_with(table_text: Str, keeps_zeros: Bool = false) -> BrowserTab {
  tab = open_tab("/")
  tab.click("Paste your counts")
  tab.type("Table", table_text)
  zeros_box = css("dialog input[type=checkbox]")
  if keeps_zeros and tab.is_visible(zeros_box) { tab.click(zeros_box) }
  tab.click("Use these counts")
  tab
}

pub fn open_small() -> BrowserTab { open_with(small_table) }

// Table D or another, at the prices that the page opens with, and three months ahead.
pub fn open_d(table_text: Str = table_d) -> BrowserTab {
  tab = open_with(table_text)
  tab.type("Look ahead", "3 months")
  tab
}

// The start of a row of the grid, with a bar between its cells.
pub fn row_text(tab: BrowserTab, row: Int, columns: Size = 200) -> Text {
  var texts = tab.texts(css("#triangle tbody tr:nth-child({row + 1}) td"))
  texts.truncate(columns)
  texts.join("|")
}

// A column of the table in the panel with this id. The first column is number 1.
pub fn column_texts(tab: BrowserTab, panel: Str, number: Int) -> List<Text> {
  tab.texts(css("#{panel} tbody tr > :nth-child({number})"))
}

// The small table, at $10 a month with half left over, $6 a sign-up, and three months ahead.
pub fn open_priced() -> BrowserTab {
  tab = open_small()
  enter(tab, "Monthly price ($)", "10")
  enter(tab, "Gross margin (%)", "50")
  enter(tab, "Ads per sign-up ($)", "6")
  tab.type("Look ahead", "3 months")
  tab
}

pub fn enter(tab: BrowserTab, field: Str, text: Str) {
  tab.type(field, text)
  tab.press("enter")
}

pub fn headlines(tab: BrowserTab) -> List<Text> { tab.texts(css("dd.figure")) }

pub fn cell(row: Int, age: Int) -> Text { css("#cell-{row}-{age}") }

pub fn selected_cell(tab: BrowserTab) -> Text {
  css("#{tab.attribute(css("td[aria-selected=true]"), "id") else ""}")
}

pub fn press_each(tab: BrowserTab, keys: Str) {
  for key in keys.words() { tab.press(key) }
}
