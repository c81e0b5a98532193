// Uses the page's controls, as a breeder would. entering.tests has the form for a tree.
import csv
import test_tabs { BrowserTab, css }
import ./reading { mark_in, ruling }

// This tab's label has the plan's count in it, so it can't be found by its name.
pub fn open_season(tab: BrowserTab) { tab.click(css("[role=tab]:has(.count)")) }

pub fn start_from(tab: BrowserTab, goal: Str) {
  tab.click("Start from")
  tab.click(goal)
}

// Clicks the square for two trees, in whichever grid is showing.
pub fn choose(tab: BrowserTab, first: Str, second: Str) {
  tab.click(css(".cell[aria-label^='{first} × {second}:']"))
}

// For an unsure cross, the button is "Plan it anyway".
pub fn plan_cross(tab: BrowserTab, first: Str, second: Str, button: Str = "Plan for this season") {
  tab.click("Crosses")
  choose(tab, first, second)
  tab.click(button)
}

// Goes to a pair's square of relatedness, and gives that, its verdict and its figure.
pub fn look_up(tab: BrowserTab, first: Str, second: Str) -> Text {
  tab.click(css("[role=tab]:nth-of-type(2)"))
  choose(tab, first, second)
  "{mark_in(tab, ".cell[aria-pressed=true]")} {ruling(tab)}"
}

// Goes to the season, and gives its summary's first sentence and then the five means.
pub fn summary_of(tab: BrowserTab) -> List<Text> {
  open_season(tab)
  tab.texts(css(".summary :is(.headline, dd)"))
}

// Presses a button, and gives the text of the file that it downloads.
pub fn download(tab: BrowserTab, button: Str) -> Text {
  earlier = tab.downloads().size
  tab.click(button)
  tab.downloads()[earlier].text()
}

// Goes to the season, and downloads the field sheet.
pub fn sheet_text(tab: BrowserTab) -> Text {
  open_season(tab)
  download(tab, "Field sheet")
}

// The field sheet's rows below its heading, which is always the same.
pub fn sheet_rows(tab: BrowserTab) -> List<List<Text>> {
  rows = csv.rows(sheet_text(tab), ',')
  expect rows[0] == ["Parent", "Other parent", "Pollinate in", "Relatedness", "Concerns"]
  rows[1..]
}

// Gives a file to "Open a backup".
pub fn choose_file(tab: BrowserTab, contents: [u8], name: Str = "work.json") {
  tab.add_file(name, "application/json", contents)
  tab.type(css("input[type=file]"), name)
}
