import test_tabs { BrowserTab, css, open_tab }
import ../entering { add_tree }

with test_tabs

const theirs = "ABCD on, 1 of 16 added, 5/5"

// The clauses that are switched on, the added trees and the places that are taken.
fn work_in(tab: BrowserTab) -> Text {
  tab.click("Trees")
  letters = ["A", "B", "C", "D"].filter(it => tab.is_checked("Use clause {it}")).join("")
  "{letters} on, {tab.texts(css(".room, .count")).reversed().join(", ")}"
}

fn is_asking(tab: BrowserTab) -> Bool { tab.is_visible("Which work do you want to keep?") }

fn fail_to_save(tab: BrowserTab) {
  tab.set_storage_full(true)
  tab.click("Use clause D")
  expect tab.has_text(css("[role=alert]"), "couldn't be saved")
  tab.set_storage_full(false)
}

fn add_and_plan(tab: BrowserTab) {
  add_tree(tab, "Adepa", "Sika", "Kete")
  tab.click(css("[role=tab]:has(.count)"))
  tab.click("Suggest crosses")
}

test "a tab that couldn't save asks before it saves over another's work, and can take that" {
  set_time_limit(120s)
  first = open_tab("/")
  already_open = if each(true, false) { some(open_tab("/")) } else { none }
  fail_to_save(first)
  second = already_open else open_tab("/")
  add_and_plan(second)
  first.click(each("Use clause B", "Undo"))
  expect work_in(open_tab("/")) == theirs and is_asking(first)

  first.press("escape")
  expect work_in(open_tab("/")) == theirs and not is_asking(first)
  first.click("Use clause A")
  first.click("Keep the saved work")
  expect work_in(first) == theirs and work_in(second) == theirs
  expect first.is_disabled("Undo") and first.is_disabled("Redo")
  expect not first.screen().contains("couldn't be saved")
}

test "a tab's unsaved work replaces another's if the breeder says so" {
  set_time_limit(120s)
  (first, second) = (open_tab("/"), open_tab("/"))
  fail_to_save(first)
  add_and_plan(second)
  first.click("Use clause B")
  first.click("Keep this tab's work")
  for tab in [first, second] {
    expect work_in(tab) == "AC on, 0 of 16 added, 0/5"
    tab.reload()
    expect work_in(tab) == "AC on, 0 of 16 added, 0/5"
  }
}

test "nothing is asked if no other tab has saved meanwhile" {
  (first, second) = (open_tab("/"), open_tab("/"))
  fail_to_save(first)
  first.click("Use clause B")
  expect not is_asking(first) and work_in(second) == "AC on, 0 of 16 added, 0/5"
}
