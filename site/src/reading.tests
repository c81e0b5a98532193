// Reads back what the page shows.
import test_tabs { BrowserTab, css }

pub fn totals(tab: BrowserTab) -> Text { tab.texts(css(".totals")).join("") }

// The squares of one row of the grid, with * for a permitted cross and - for the tree itself.
pub fn grid_row(tab: BrowserTab, row: Int) -> Text {
  tab.texts(css(".crossings tbody tr:nth-child({row + 1}) td")).map(it => square(it)).join(" ")
}

table square(text: Str) -> Text {
  ""                        => "*"
  "Not crossed with itself" => "-"
  else                      => text
}
