import test_tabs { BrowserTab, css, open_tab }
import ../clicking { choose, look_up, open_season, plan_cross, sheet_rows }
import ../entering { add_tree }
import ../farm
import ../reading { at_first, chosen_pair, listed, totals }
import ../register { Register }
import ../samples { inbred_line }
import ../storing { open_with, saved, store_work }

with test_tabs

test "a retired tree isn't crossed, but is still an ancestor and stays in the plan" {
  set_time_limit(120s)
  tab = open_tab("/")
  for step in ["Plan for this season", "Trees", "Change Fofo", "Retire", "Crosses"] {
    tab.click(step)
  }

  expect totals(tab) == "9 permitted 6 unsure 90 ruled out"
  expect chosen_pair(tab) == "Denkyem × Dua"
    and not tab.texts(css("th, .parents option")).has("Fofo")
  expect look_up(tab, "Sika", "Nsoroma") == "30 Ruled out by clause C: 29.69% related."
  expect tab.is_visible(css(".count.warning"))
  expect sheet_rows(tab) == [
    ["Fofo", "Dua", "April, May, June and July", "9.38% related", "Fofo is retired"],
    ["Average of the plan", "", "", "9.38% related", ""],
  ]

  tab.click("Suggest crosses")
  expect listed(tab)
    == ["Fofo × Dua", "Akoma × Kete", "Mako × Sankofa", "Nsaa × Sika", "Aya × Nsoroma"]
  expect tab.texts(css(".concern")) == ["Fofo is retired"]
  for step in ["Trees", "Change Fofo", "Restore"] { tab.click(step) }
  expect totals(tab) == at_first and sheet_rows(tab)[0][4] == ""
}

test "a retired tree is marked, can be given as a parent, and comes back with one Undo" {
  set_time_limit(120s)
  tab = open_tab("/")
  tab.click("Trees")
  tab.press_in("Change Fofo", "enter")
  expect tab.texts(css("[role=menuitem]")) == ["Correct", "Retire"]
  for key in ["down", "enter", "enter"] { tab.press(key) }
  expect tab.texts(css("[role=menuitem]")) == ["Restore"]
  tab.press("escape")
  expect tab.texts(css("td:has(.tag) :is(strong, .tag)")) == ["Fofo", "Retired"]
  tab.click("Add a tree")
  expect tab.texts(css("#tree-mother option")).has("Fofo")
  for step in ["Cancel", "Family tree"] { tab.click(step) }
  expect tab.texts(css(".node.retired text")) == ["Fofo", "retired"]
    and not tab.is_visible("Pick Fofo")
  tab.click("Undo")
  expect tab.is_visible("Pick Fofo") and totals(tab) == at_first and tab.is_disabled("Undo")
  expect tab.texts(css(".node.chosen")) == ["Denkyem", "Dua"]
}

test "each retired tree comes before a cross's other concerns" {
  tab = open_tab("/")
  choose(tab, "Owia", "Wawa")
  for step in ["Plan it anyway", "Trees", "Change Wawa", "Retire", "Change Owia", "Retire"] {
    tab.click(step)
  }

  expect sheet_rows(tab)[0][4]
    == "Owia is retired. Wawa is retired. Unsure on clause C. Unknown ancestry"
}

test "the last two standing trees can't be retired" {
  var register = Register()
  for tree in farm.orchard[..13] { register.retire(tree.id) }
  tab = open_with(register)
  for step in ["Trees", "Change Nsoroma", "Retire", "Change Kete", "Retire", "Crosses"] {
    tab.click(step)
  }

  expect tab.has_text(css(".toast"), "Kete can't be retired, as two trees have to stand.")
  expect totals(tab) == "0 permitted 0 unsure 1 ruled out"
  expect tab.texts(css("tbody th")) == ["Kete", "Hene"] and chosen_pair(tab) == "Hene × Kete"
}

test "a tree that another tab has only just retired isn't planned or suggested" {
  tab = open_with(Register())
  open_season(tab)
  var theirs = saved(tab)
  theirs.register.retire(farm.id_of("Fofo"))
  store_work(tab, theirs, is_heard: false)
  (button, count) = each(("Plan for this season", 0), ("Suggest crosses", 5))
  tab.click(button)
  expect saved(tab).plan.crosses.size == count and tab.count(css(".concern")) == 0
}

test "an added tree is removed only if it's no parent and isn't planned, and the rest stay as they were" {
  set_time_limit(120s)
  tab = open_tab("/")
  add_tree(tab, "Adepa", "Sika", "Kete")
  add_tree(tab, "Boa", "Dua", "Nsaa")
  add_tree(tab, "Cedi", "Boa", "Fofo")
  expect totals(tab) == "16 permitted 11 unsure 144 ruled out"
  plan_cross(tab, "Denkyem", "Adepa")
  expect look_up(tab, "Dua", "Cedi") == "34 Ruled out by clause C: 34.38% related."
  for step in ["Trees", "Change Boa", "Remove", "Change Adepa", "Remove"] { tab.click(step) }
  expect tab.has_text(css(".toast"), "Boa can't be removed, as it's Cedi's mother.")
  expect tab.has_text(css(".toast"), "Adepa can't be removed, as it's in this season's plan.")
  expect totals(tab) == "16 permitted 11 unsure 144 ruled out"

  open_season(tab)
  for step in ["Drop Denkyem × Adepa", "Trees", "Change Adepa", "Remove"] { tab.click(step) }
  expect totals(tab) == "14 permitted 10 unsure 129 ruled out"
  expect tab.texts(css("tbody tr:last-child td"))[..2] == ["Cedi", "Boa × Fofo"]
  tab.click("Crosses")
  expect chosen_pair(tab) == "Dua × Cedi"
    and tab.texts(css(".kinship strong")) == ["34.38% related."]
  tab.click("Undo")
  expect tab.texts(css("tbody th"))[16..] == ["Adepa", "Boa", "Cedi"]
}

test "one of the last two standing trees can't be removed, but a retired one can" {
  var register = inbred_line(2)
  for tree in farm.orchard[1..] { register.retire(tree.id) }
  tab = open_with(register)
  for step in ["Trees", "Change S2", "Retire", "Change S2", "Remove", "Change S1", "Remove"] {
    tab.click(step)
  }

  expect tab.has_text(css(".toast"), "S1 can't be removed, as two trees have to stand.")

  // The next tree gets the removed one's id, and mustn't be taken for retired.
  add_tree(tab, "Boa", "Dua", "Nsaa")
  tab.click("Crosses")
  expect tab.texts(css("tbody th")) == ["Denkyem", "S1", "Boa"]
}

test "a button does nothing to the tree that another tab has put in its tree's place" {
  tab = open_with(inbred_line(1))
  tab.click("Trees")
  theirs = samples.work_with(each(Register(), samples.long_names("W")))
  store_work(tab, theirs, is_heard: false)
  tab.click("Change S1")
  tab.click(each("Remove", "Retire"))
  expect saved(tab) == theirs and not tab.is_visible("Change S1")
}

test "every view lets go of the trees that another tab removes" {
  set_time_limit(120s)
  tab = open_with(inbred_line(3))
  plan_cross(tab, "Dua", "S3")
  tab.click("Edit clause A")
  tab.click(css("[role=tab]:nth-of-type({each(1..6)})"))
  expect tab.screen().contains("S3")
  _ = open_with(Register())
  expect not tab.screen().contains("S3") and totals(tab) == at_first
}

test "a tree's name and its menu are both in view, at any width" {
  set_time_limit(120s)
  tab = open_with(samples.long_names("W"))
  tab.click("Trees")
  for width in [320, 700, 1000, 1280] {
    tab.resize(width, 800)
    for box in tab.bounding_boxes(css("tbody tr:last-child :is(strong, button)")) {
      expect 0.0 <= box.x and box.x + box.width <= F64(width)
    }
  }

  expect not tab.overflows_horizontally(css(".pin-first"))
}
