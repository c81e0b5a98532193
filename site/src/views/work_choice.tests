import random { Rng }
import test_tabs { BrowserTab, css, open_tab, wait }
import ../backup
import ../clicking { choose_file, download, open_season }
import ../entering { add_tree }
import ../reading { at_first, totals }
import ../storing { saved_if_any, store_text }
import ../workspace { Workspace }

with test_tabs

const theirs = "ABCD on, 1 of 16 added, 5/5"

// The clauses that are switched on, the added trees and the places that are taken.
fn work_in(tab: BrowserTab) -> Text {
  tab.click("Trees")
  letters = ["A", "B", "C", "D"].filter(it => tab.is_checked("Use clause {it}")).join("")
  "{letters} on, {tab.texts(css(".room, .count")).reversed().join(", ")}"
}

fn is_asking(tab: BrowserTab) -> Bool { tab.is_visible("Which work do you want to keep?") }

fn fail_to_save(tab: BrowserTab) {
  tab.set_storage_full(true)
  tab.click("Use clause D")
  expect tab.has_text(css("[role=alert]"), "couldn't be saved")
  tab.set_storage_full(false)
}

fn add_and_plan(tab: BrowserTab) {
  add_tree(tab, "Adepa", "Sika", "Kete")
  open_season(tab)
  tab.click("Suggest crosses")
}

// The first tab is asking, since the second has saved Adepa and a plan.
fn clashing_tabs() -> (BrowserTab, BrowserTab) {
  (first, second) = (open_tab("/"), open_tab("/"))
  fail_to_save(first)
  add_and_plan(second)
  first.click("Use clause B")
  (first, second)
}

test "a tab that couldn't save asks before it saves over another's work, and can take that" {
  set_time_limit(120s)
  first = open_tab("/")
  already_open = if each(true, false) { some(open_tab("/")) } else { none }
  fail_to_save(first)
  second = already_open else open_tab("/")
  add_and_plan(second)
  first.click(each("Use clause B", "Undo"))
  expect work_in(open_tab("/")) == theirs and is_asking(first)

  first.press("escape")
  expect work_in(open_tab("/")) == theirs and not is_asking(first)
  first.click("Use clause A")
  first.click("Keep the saved work")
  expect work_in(first) == theirs and work_in(second) == theirs
  expect first.is_disabled("Undo") and first.is_disabled("Redo")
  expect not first.screen().contains("couldn't be saved")
}

test "a tab's unsaved work replaces another's if the breeder says so" {
  set_time_limit(120s)
  (first, second) = clashing_tabs()
  first.click("Keep this tab's work")
  for tab in [first, second] {
    expect work_in(tab) == "AC on, 0 of 16 added, 0/5"
    tab.reload()
    expect work_in(tab) == "AC on, 0 of 16 added, 0/5"
  }
}

test "a slider asks too, and goes back if the saved work is kept" {
  set_time_limit(120s)
  (first, second) = (open_tab("/"), open_tab("/"))
  fail_to_save(first)
  add_tree(second, "Adepa", "Sika", "Kete")
  first.click("Edit clause B")
  first.type("Least months together", "5")
  expect is_asking(first)
  first.click("Keep the saved work")
  expect first.value("Least months together") == "3" and first.is_disabled("Undo")
  for tab in [first, second] { expect totals(tab) == "15 permitted 8 unsure 113 ruled out" }
}

test "opening a backup asks too, before it replaces what another tab has saved" {
  set_time_limit(120s)
  (first, second) = (open_tab("/"), open_tab("/"))
  file = download(first, "Save a backup")
  fail_to_save(first)
  add_tree(second, "Adepa", "Sika", "Kete")
  choose_file(first, file)
  first.click("Replace")
  expect is_asking(first) and work_in(open_tab("/")) == "ABCD on, 1 of 16 added, 0/5"
  first.click("Keep this tab's work")
  for tab in [first, second] {
    expect work_in(tab) == "ABCD on, 0 of 16 added, 0/5" and totals(tab) == at_first
  }
}

test "nothing is asked if no other tab has saved meanwhile" {
  (first, second) = (open_tab("/"), open_tab("/"))
  fail_to_save(first)
  first.click("Use clause B")
  expect not is_asking(first) and work_in(second) == "AC on, 0 of 16 added, 0/5"
}

test "what another tab saves while the question is open isn't erased by an answer about less" {
  set_time_limit(120s)
  (first, second) = clashing_tabs()
  second.click("Use clause A")
  first.press("ctrl+z")
  first.click("Keep this tab's work")
  expect first.has_text(css("dialog"), "saved again")
    and work_in(second) == "BCD on, 1 of 16 added, 5/5"
  second.click("Use clause C")
  first.click("Keep the saved work")
  expect work_in(first) == "BD on, 1 of 16 added, 5/5" and work_in(second) == work_in(first)
}

test "undoing a tab's only unsaved change asks too, and the change can still be redone" {
  set_time_limit(120s)
  (first, second) = (open_tab("/"), open_tab("/"))
  first.click("Use clause A")
  fail_to_save(first)
  second.click("Use clause B")
  first.click("Undo")
  expect is_asking(first)
  for step in ["Decide later", "Redo", "Decide later"] { first.click(step) }
  expect work_in(first) == "BC on, 0 of 16 added, 0/5"
  expect work_in(second) == "CD on, 0 of 16 added, 0/5"
}

test "saved work that can't be read is kept too, and offered as a download" {
  tab = open_tab("/")
  fail_to_save(tab)
  store_text(tab, "what a later page saved")
  for step in ["Use clause B", "Keep the saved work", "Download the unread text"] {
    tab.click(step)
  }

  expect tab.downloads().map(it => it.text()) == ["what a later page saved"]
}

test "the question fits a small phone, and a stray Enter loses nothing" {
  set_time_limit(120s)
  (first, second) = clashing_tabs()
  first.resize(320, 640)
  expect not first.overflows_horizontally(css("dialog"))
  first.press("enter")
  expect not is_asking(first) and not first.is_checked("Use clause B")
  expect work_in(second) == theirs
}

// It waits first, since a browser drops any download after the tenth in one burst.
fn shown(tab: BrowserTab) -> Workspace? {
  wait(2s)
  backup.read(download(tab, "Save a backup"))
}

// Each of these changes the work, whatever it was.
fn change_at_random(edit rng: Rng, tab: BrowserTab) {
  match rng.below(6) {
    0 | 1 if not tab.is_disabled("Undo") => tab.click("Undo")
    2 if not tab.is_disabled("Redo") => tab.click("Redo")
    3 => tab.click(css(".toggle"))
    4 => tab.type(
      "Least months together",
      if tab.value("Least months together") == "1" { "2" } else { "1" },
    )
    else => tab.click("Use clause {["A", "B", "C", "D"][rng.below(4)]}")
  }
}

// A tab is behind if it has changes that weren't saved, and the saved work isn't what they began
// on.
data Watched { tab: BrowserTab, has_unsaved: Bool = false, began_on: Workspace? = none }

test "whichever saves fail, a tab saves over work that it hasn't shown only when told to" {
  set_time_limit(120s)
  var rng = random.new(each(0..4)), questions = 0
  var tabs = List.filled_by(3, _ => Watched { tab: open_tab("/") })
  for it in tabs { it.tab.click("Edit clause B") }
  for _ in 0..30 {
    edit it = tabs[rng.below(3)]
    (before, is_full) = (saved_if_any(it.tab), rng.below(3) == 0)
    is_behind = it.has_unsaved and before != it.began_on
    it.tab.set_storage_full(is_full)
    change_at_random(edit rng, it.tab)
    if is_behind {
      questions += 1
      expect saved_if_any(it.tab) == before and is_asking(it.tab)
      answer = ["Decide later", "Keep the saved work", "Keep this tab's work"][rng.below(3)]
      it.tab.click(answer)
      if answer != "Keep this tab's work" {
        it.has_unsaved = answer == "Decide later"
        expect saved_if_any(it.tab) == before and (it.has_unsaved or shown(it.tab) == before)
        continue
      }
    }

    expect not is_asking(it.tab)
      and saved_if_any(it.tab) == if is_full { before } else { shown(it.tab) }
    it.has_unsaved = shown(it.tab) != saved_if_any(it.tab)
    it.began_on = before
  }

  expect questions > 0
}
