import test_tabs { BrowserTab, css, open_tab }
import ../clicking { start_from }
import ../reading { at_first, totals }
import ../rules/clause { Clause }
import ../storing { store_text, store_work, text_in_storage }
import ../workspace { Workspace }

with test_tabs

fn add(tab: BrowserTab, kind: Str) {
  tab.click("Add a clause")
  tab.click(kind)
}

test "a clause that's switched off stops nothing" {
  tab = open_tab("/")
  tab.click("Use clause C")
  expect totals(tab) == "40 permitted 0 unsure 80 ruled out"
  expect tab.texts(css(".effect"))[2] == "Switched off"
  expect tab.count(css(".checks li")) == 3

  // Unknown ancestry is flagged even when no clause asks about it.
  expect tab.is_visible("Owia × Wawa: permitted, relatedness unknown")
  expect tab.count(css("td .flagged")) == 84
}

test "removing every clause permits every cross, and says so" {
  tab = open_tab("/")
  for _ in 0..4 { tab.click("Remove clause A") }
  expect totals(tab) == "120 permitted 0 unsure 0 ruled out"
  expect tab.is_visible(
    "There are no clauses, so every cross is permitted, even between close kin."
  )
}

test "a new clause goes last" {
  tab = open_tab("/")
  add(tab, "Both parents")
  expect tab.texts(css(".sentence"))[4] == "Both parents have bean weight of 1.10 g or more."

  // Fofo's four permitted crosses go, as do Bese × Kete and three unsure ones.
  expect tab.texts(css(".effect"))[4] == "Rules out 8 · sole obstacle to 5"
}

test "moving a clause changes which is named, but not what's permitted" {
  tab = open_tab("/")
  tab.press_in(css(".clauses li:first-child > button"), "space")
  for key in ["down", "space"] { tab.press(key) }
  expect tab.texts(css(".sentence"))[0] == "The pair flower together for 3 months or more."
  expect tab.texts(css(".effect"))[0] == "Rules out 38 · sole obstacle to 1"
  expect totals(tab) == at_first
}

test "changes can be undone and redone, by button or by key" {
  tab = open_tab("/")
  expect tab.is_disabled("Undo")
  tab.click("Remove clause C")
  tab.press("ctrl+z")
  expect totals(tab) == at_first
  tab.click("Redo")
  expect totals(tab) == "40 permitted 0 unsure 80 ruled out"
  expect tab.is_disabled("Redo")
  tab.click("Undo")
  tab.press("ctrl+shift+z")
  expect totals(tab) == "40 permitted 0 unsure 80 ruled out"
}

test "the clauses outlast a reload, and reach another tab, whose Undo can't erase them" {
  (tab, other) = (open_tab("/"), open_tab("/"))
  other.click("Use clause A")
  tab.click("Remove clause D")
  expect other.count(css(".clause")) == 3 and other.is_disabled("Undo")
  tab.reload()
  expect tab.count(css(".clause")) == 3 and not tab.is_checked("Use clause A")
}

test "the page goes on working when nothing can be saved" {
  tab = open_tab("/")
  tab.set_storage_full(true)
  tab.click("Remove clause C")
  expect totals(tab) == "40 permitted 0 unsure 80 ruled out"
}

test "saved clauses that name a tree which doesn't exist aren't loaded" {
  tab = open_tab("/")
  saved = `{"rules":[{"id":0,"clause":{"both_parents":[{"free_of":6}]}}]}`
  store_text(tab, saved)
  expect tab.texts(css(".sentence")) == ["Both parents have no Criollo ancestry."]
  store_text(tab, saved.replace("6", "600"))
  tab.reload()
  expect totals(tab) == at_first
  expect tab.has_text(css(".alert"), "Your saved work couldn't be read")
  tab.click("Use clause A")
  expect not tab.is_visible(css(".alert"))
}

test "clauses can be added until the alphabet runs out" {
  tab = open_tab("/")
  all_but_one = Workspace.starting_with(List.filled(25, Clause.flower_together(1)))
  store_work(tab, all_but_one)
  add(tab, "The pair's flowering")
  expect tab.is_visible("Remove clause Z") and tab.is_disabled("Every letter is taken")
}

fn totals_from(tab: BrowserTab, goal: Str) -> Text {
  start_from(tab, goal)
  totals(tab)
}

test "each goal replaces the clauses, in one step that can be undone" {
  tab = open_tab("/")
  expect totals_from(tab, "Fine flavour") == "7 permitted 1 unsure 112 ruled out"
  expect totals_from(tab, "Replanting") == "7 permitted 6 unsure 107 ruled out"
  expect totals_from(tab, "Wide crosses") == "15 permitted 11 unsure 94 ruled out"
  expect totals_from(tab, "Blank") == "120 permitted 0 unsure 0 ruled out"
  tab.click("Undo")
  expect totals(tab) == "15 permitted 11 unsure 94 ruled out"
}

test "when nothing is permitted, the page says which clause to relax" {
  tab = open_tab("/")
  expect not tab.is_visible(css(".alert"))
  tab.click("Edit clause C")
  tab.type("Most relatedness", "0")
  expect tab.texts(css(".alert"))
    == ["No cross is permitted. Switching off clause C would permit 40."]

  // No two trees share six months or average 2,400 kg/ha.
  tab.click("Edit clause B")
  tab.type("Least months together", "6")
  add(tab, "The pair's average")
  tab.type("Least average", "2400")
  expect tab.has_text(css(".alert"), "a change to more than one clause")
}

test "each kind of clause starts as what the menu calls it" {
  tab = open_tab("/")
  for kind in [
    "One parent, and the other",
    "Either parent",
    "The pair's relatedness",
    "The pair's flowering",
  ] {
    add(tab, kind)
  }

  expect tab.texts(css(".sentence"))[4..] == [
    "One parent has swollen shoot tolerance of 6 or more, and the other has flavour of 7 or more.",
    "Either parent has flavour of 7 or more.",
    "The pair are at most 12.5% related.",
    "The pair flower together for 3 months or more.",
  ]
}

fn question(tab: BrowserTab) -> Text { tab.texts(css("dialog h2")).join("") }

test "starting from a list asks before it replaces the breeder's own clauses" {
  tab = open_tab("/")
  tab.click("Remove clause D")
  expect totals_from(tab, "Blank") == "16 permitted 9 unsure 95 ruled out"
  expect question(tab) == "Replace 3 clauses?"
  tab.click("Cancel")
  expect totals(tab) == "16 permitted 9 unsure 95 ruled out"
  start_from(tab, "Blank")
  tab.click("Replace")
  expect totals(tab) == "120 permitted 0 unsure 0 ruled out"
  tab.click("Undo")
  expect totals(tab) == "16 permitted 9 unsure 95 ruled out" and tab.count(css(".clause")) == 3

  // An empty list has nothing to lose.
  tab.click("Redo")
  expect totals_from(tab, "Hardy and heavy") == at_first and question(tab) == ""
}

test "Escape at the question leaves the work, its history and the open editor" {
  tab = open_tab("/")
  for step in ["Use clause D", "Use clause A", "Undo", "Edit clause C"] { tab.click(step) }
  before = (tab.screen(), text_in_storage(tab))
  start_from(tab, "Replanting")
  expect question(tab) == "Replace 4 clauses?"
  tab.press("escape")
  expect (tab.screen(), text_in_storage(tab)) == before
  expect tab.is_focused("Start from")
}

test "the question is about the newest clauses, even those of a tab that this one hasn't heard" {
  tab = open_tab("/")
  var theirs = Workspace.starting_with([:flower_together(1)])
  store_work(tab, theirs, is_heard: false)
  start_from(tab, "Blank")
  expect question(tab) == "Replace 1 clause?"

  theirs.add_rule(:related_at_most(1))
  store_work(tab, theirs, is_heard: false)
  tab.click("Replace")
  expect question(tab) == "Replace 2 clauses?" and tab.count(css(".clause")) == 2
  tab.click("Replace")
  expect question(tab) == "" and tab.count(css(".clause")) == 0
}
