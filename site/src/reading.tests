// Reads back what the page shows, and changes nothing.
import test_tabs { BrowserTab, css }

// The totals on a fresh page.
pub const at_first = "13 permitted 7 unsure 100 ruled out"

pub fn totals(tab: BrowserTab) -> Text { tab.texts(css(".totals")).join("") }

// The squares of one row of the grid, with * for a permitted cross and - for the tree itself.
pub fn grid_row(tab: BrowserTab, row: Int) -> Text {
  tab.texts(css(".crossings tbody tr:nth-child({row + 1}) td")).map(it => square(it)).join(" ")
}

table square(text: Str) -> Text {
  ""                        => "*"
  "Not crossed with itself" => "-"
  else                      => text
}

// The names that are picked out along the grid's two edges.
pub fn chosen_pair(tab: BrowserTab) -> Text {
  (tab.texts(css("tbody th.chosen")) + tab.texts(css("thead th.chosen"))).join(" × ")
}

// The mark inside an element, with * for a permitted cross, and then ! if it's flagged.
pub fn mark_in(tab: BrowserTab, place: Str) -> Text {
  flag = if tab.count(css("{place} .mark.flagged")) > 0 { "!" } else { "" }
  tab.texts(css("{place} .mark")).map(it => square(it)).join("") + flag
}

// The chosen pair's verdict and figure.
pub fn ruling(tab: BrowserTab) -> Text {
  tab.texts(css(".ruling strong, .kinship strong")).join(": ")
}

// The crosses in the season's list.
pub fn listed(tab: BrowserTab) -> List<Text> { tab.texts(css(".planned-cross .link")) }
