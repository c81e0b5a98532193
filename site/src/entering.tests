// Fills in the form for a tree, as a breeder would.
import test_tabs { BrowserTab }

// Every seedling here has the same figures.
pub fn type_seedling(tab: BrowserTab, name: Str) {
  tab.type("Name", name)
  for (field, text) in [
    ("Black pod resistance", "8"), ("Swollen shoot tolerance", "7"), ("Yield", "2,175"),
    ("Bean weight", "1.32"), ("Flavour", "7"), ("First month in flower", "April"),
    ("Last month in flower", "August"),
  ] {
    tab.type(field, text)
  }
}

pub fn begin_tree(tab: BrowserTab, name: Str, mother: Str, father: Str) {
  tab.click("Trees")
  tab.click("Add a tree")
  type_seedling(tab, name)
  tab.type("Mother", mother)
  tab.type("Father", father)
}

pub fn add_tree(tab: BrowserTab, name: Str, mother: Str, father: Str) {
  begin_tree(tab, name, mother, father)
  tab.click("Save")
}

pub fn correct(tab: BrowserTab, name: Str, entries: [(Str, Str)]) {
  tab.click("Trees")
  tab.click("Change {name}")
  tab.click("Correct")
  for (field, text) in entries { tab.type(field, text) }
  tab.click("Save")
}
