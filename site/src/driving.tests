// Steps and questions that the page tests share.
import test_tabs { BrowserTab, css }

// A row of the grid, with a bar between its cells.
pub fn row_text(tab: BrowserTab, row: Int) -> Text {
  tab.texts(css("#triangle tbody tr:nth-child({row + 1}) td")).join("|")
}
