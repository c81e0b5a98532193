// Reads back what the page shows.
import csv
import test_tabs { BrowserTab, css }
import ./farm

pub fn totals(tab: BrowserTab) -> Text { tab.texts(css(".totals")).join("") }

// The squares of one row of the grid, with * for a permitted cross and - for the tree itself.
pub fn grid_row(tab: BrowserTab, row: Int) -> Text {
  tab.texts(css(".crossings tbody tr:nth-child({row + 1}) td")).map(it => square(it)).join(" ")
}

table square(text: Str) -> Text {
  ""                        => "*"
  "Not crossed with itself" => "-"
  else                      => text
}

// The names that are picked out along the grid's two edges.
pub fn chosen_pair(tab: BrowserTab) -> Text {
  (tab.texts(css("tbody th.chosen")) + tab.texts(css("thead th.chosen"))).join(" × ")
}

// Clicks the grid's square for two trees.
pub fn choose(tab: BrowserTab, first: Str, second: Str) {
  tab.click(css("#cell-{farm.id_of(first)}-{farm.id_of(second)}"))
}

// The mark inside an element, with * for a permitted cross, and then ! if it's flagged.
pub fn mark_in(tab: BrowserTab, place: Str) -> Text {
  flag = if tab.count(css("{place} .mark.flagged")) > 0 { "!" } else { "" }
  tab.texts(css("{place} .mark")).map(it => square(it)).join("") + flag
}

// Picks a pair by name, and gives its square of relatedness, its verdict and its figure.
pub fn look_up(tab: BrowserTab, first: Str, second: Str) -> Text {
  tab.click(css("[role=tab]:nth-of-type(2)"))
  tab.click(css(".cell[aria-label^='{first} × {second}:']"))
  words = tab.texts(css(".ruling strong, .kinship strong")).join(": ")
  "{mark_in(tab, ".cell[aria-pressed=true]")} {words}"
}

// Goes to the season, and downloads the field sheet's rows below its heading.
pub fn sheet_rows(tab: BrowserTab) -> List<List<Text>> {
  tab.click(css("[role=tab]:has(.count)"))
  tab.click("Field sheet")
  csv.rows(tab.downloads()[tab.downloads().size - 1].text(), ',')[1..]
}

// Goes to the season, and gives its summary's first sentence and then the five means.
pub fn summary_of(tab: BrowserTab) -> List<Text> {
  tab.click(css("[role=tab]:has(.count)"))
  tab.texts(css(".summary :is(.headline, dd)"))
}
