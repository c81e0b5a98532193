import test_tabs { css, open_tab, role }

with test_tabs

test "each tree is listed with its parents, its scores and how many partners it has" {
  tab = open_tab("/")
  tab.click("Trees")
  expect tab.texts(css("tbody tr:nth-child(5) td"))
    == ["Fofo", "Tano × Offin", "9", "6", "1,150 kg/ha", "0.95 g", "6", "Apr–Sep", "4"]
  expect tab.texts(css("tbody .badge")).join(" ") == "1 2 2 1 4 2 2 0 2 2 2 0 0 2 4 0"
  expect tab.texts(css("td:has(.gap)")) == ["Offin × Afram", "Bese × unknown", "unknown × unknown"]
}

test "each column sorts by its own figures" {
  tab = open_tab("/")
  tab.click("Trees")
  for (heading, last) in [
    ("Black pod", "Fofo"), ("Swollen shoot", "Tabono"), ("Yield", "Dua"), ("Bean", "Nsaa"),
    ("Flavour", "Nsaa"), ("In flower", "Hene"),
  ] {
    tab.click(role(:button, heading))
    expect tab.texts(css("tbody strong"))[15] == last
  }
}
