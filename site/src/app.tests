import test_tabs { css, open_tab, wait }
import ./clicking { choose }
import ./reading { at_first, grid_row, totals }
import ./samples
import ./storing { open_with }

with test_tabs

// These were worked out apart from the page. A * is a permitted cross, and a - is the tree itself.
const first_grid = """
  - C A C * A A C? C A C A A D A B
  C - C A A * D A A C C D A A * A
  A C - B * A A C? C A C A A * A B
  C A B - A B D A A C C C A A * A
  * A * A - C * A A * C C? A A C A
  A * A B C - A C * A C A A B A B
  A D A D * A - B B A * A A C A C?
  C? A C? A A C B - A C? C C? A A C A
  C A C A A * B A - C C C A A * A
  A C A C * A A C? C - C A A * A B
  C C C C C C * C C C - C? A C * B
  A D A C C? A A C? C A C? - A D A B
  A A A A A A A A A A A A - A A A
  D A * A A B C A A * C D A - C A
  A * A * C A A C * A * A A C - B
  B A B A A B C? A A B B B A A B -
  """

test "the first screen shows a verdict on every pairing" {
  tab = open_tab("/")
  expect totals(tab) == at_first
  for row, expected in first_grid.lines() { expect grid_row(tab, row) == expected }

  names =
    "Denkyem Akoma Aya Bese Fofo Mako Nsaa Owia Sankofa Dua Sika Wawa Tabono Nsoroma Kete Hene"
  expect tab.texts(css("thead th")).join(" ") == names
  expect tab.texts(css("tbody th")).join(" ") == names
}

test "each clause says how many crosses it stops" {
  tab = open_tab("/")
  expect tab.texts(css(".effect")) == [
    "Rules out 57 · sole obstacle to 6",
    "Rules out 12 · sole obstacle to 1",
    "Rules out 26, unsure of 7 · sole obstacle to 27",
    "Rules out 5 · sole obstacle to 3",
  ]
}

test "every square of Owia, Wawa and Hene is flagged, whatever its verdict" {
  tab = open_tab("/")

  // Each is crossed with 13 recorded trees, and there are 3 crosses among them. All show twice.
  expect tab.count(css("td .flagged")) == (3 * 13 + 3) * 2
  expect tab.is_visible("Owia × Bese: ruled out by clause A, relatedness unknown")
  expect tab.is_visible("Mako × Denkyem: ruled out by clause A, unrelated")
}

test "the grid of relatedness gives a figure only where the records can" {
  tab = open_tab("/")
  tab.click("Relatedness")
  expect grid_row(tab, 0) == "- 37½ 37½ 37½ 6 0 0 ? 75 75 22 18+ 19 3 0 ?"
  expect grid_row(tab, 7) == "? 6+ 6+ ? 25+ 25+ 6+ - ? 3+ 15+ ? 15+ 15+ 15+ ?"
  expect grid_row(tab, 10) == "22 31 56 22 56 19 3 15+ 22 27 - 10+ 37½ 30 11 ?"
  expect grid_row(tab, 15) == "? ? ? ? ? ? ? ? ? ? ? ? ? ? ? -"

  // A square that's unknown mustn't be shaded like one that's unrelated.
  expect tab.texts(css("td .unsure")) == tab.texts(css("td .mark")).filter(it => it == "?")
}

test "every view fits a phone" {
  set_time_limit(120s)
  tab = open_tab("/")
  tab.resize(360, 740)
  tab.click("Edit clause A")
  tab.click("Plan for this season")
  for at in 1..=5 {
    tab.click(css("[role=tab]:nth-of-type({at})"))
    expect not tab.overflows_horizontally(css("html"))
  }
}

test "every view fits a phone with 32 trees, and the longest names" {
  set_time_limit(120s)
  tab = open_with(samples.long_names("W"))
  tab.resize(360, 740)
  tab.type("First parent", "WWWWWWWWWWWWWWWA")
  tab.type("Second parent", "WWWWWWWWWWWWWWWB")
  for step in ["Edit clause A", "Use clause C", "Plan for this season"] { tab.click(step) }
  for at in 1..=5 {
    tab.click(css("[role=tab]:nth-of-type({at})"))
    for part in ["html", ".views", ".clauses"] { expect not tab.overflows_horizontally(css(part)) }
  }
}

test "on a phone, the chosen cross is named under the grid, with a way to its reasons" {
  set_time_limit(120s)
  tab = open_tab("/")
  tab.resize(360, 740)
  choose(tab, "Aya", "Akoma")
  expect tab.texts(css(".pointer span")) == ["Aya × Akoma: ruled out by clause C"]
  choose(tab, "Aya", "Wawa")
  expect tab.texts(css(".pointer span"))
    == ["Aya × Wawa: ruled out by clause A, with unknown ancestry"]
  tab.click("See why")
  wait(1s)
  expect 0.0 < tab.bounding_box(css(".ruling")).y < 400.0
}

test "no mix of clicks and keys breaks the page" {
  set_time_limit(120s)
  open_tab("/").run_random_steps(80)
}

test "the counts, the flag and the family tree's lines are explained without a pointer" {
  tab = open_tab("/")
  expect tab.has_text(css(".clauses"), "If a clause is its sole obstacle")
  tab.click("Trees")
  expect tab.has_text(css(".orchard"), "a flag marks unknown ancestry")
  tab.click("Family tree")
  expect tab.has_text(css(".legend"), "the one from the left is the mother's")
}

test "every tooltip is on something that the keyboard can reach" {
  tab = open_tab("/")
  tab.click("Edit clause A")
  tab.click("Plan for this season")
  for at in 1..=5 {
    tab.click(css("[role=tab]:nth-of-type({at})"))
    expect tab.count(css("button[data-tip]")) > 0
    expect tab.count(css("[data-tip]:not(button)")) == 0
  }
}
