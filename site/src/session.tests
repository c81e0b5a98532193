import json
import random
import test_tabs { BrowserTab, css, open_tab }
import ./backup
import ./lineage { Gap }
import ./random_work { random_work }
import ./reading { totals }
import ./samples { as_backup, pair_of }
import ./farm
import ./storing { reload_with, saved, store_text, store_work, text_in_storage }
import ./workspace { Workspace }

with test_tabs

// Another tab plans a cross and names a parent, and this one hasn't yet been told.
fn plan_and_name_elsewhere(tab: BrowserTab) -> Workspace {
  var theirs = saved(tab)
  theirs.plan.add(pair_of("Bese", "Kete"))
  theirs.record_parent(Gap { tree: farm.id_of("Wawa"), role: :father }, farm.id_of("Fofo"))
  store_work(tab, theirs, is_heard: false)
  theirs
}

test "a change keeps what another tab has saved, even before this one hears of it" {
  tab = open_tab("/")
  tab.click("Use clause D")
  var expected = plan_and_name_elsewhere(tab)
  expected.remove_rule(0)
  tab.click("Remove clause A")
  expect saved(tab) == expected
  expect tab.texts(css(".count")) == ["1/5"]
}

test "no control erases work that this tab hasn't heard of, and nor does undoing it" {
  (control, choice) = each(
    ("Undo", ""),
    ("Redo", ""),
    ("Use clause A", ""),
    ("Remove clause B", ""),
    ("Plan for this season", ""),
    ("Most relatedness", "4"),
    ("Hene's mother", "Volta"),
  )

  tab = open_tab("/")
  for step in ["Use clause D", "Remove clause D", "Undo", "Edit clause C", "Family tree"] {
    tab.click(step)
  }

  theirs = plan_and_name_elsewhere(tab)
  if choice.is_empty() { tab.click(control) } else { tab.type(control, choice) }
  expect saved(tab).plan.has(pair_of("Bese", "Kete"))
  expect saved(tab).findings.has(theirs.findings[0])
  expect (saved(tab) == theirs) == (control is "Undo" | "Redo")
  for _ in 0..2 { tab.press("ctrl+z") }
  expect saved(tab) == theirs
}

test "changes that couldn't be saved are all kept, and saved once there's room" {
  tab = open_tab("/")
  tab.click("Use clause D")
  tab.set_storage_full(true)
  for step in ["Plan for this season", "Remove clause A", "Use clause A", "Undo"] {
    tab.click(step)
  }

  expect tab.has_text(css("[role=alert]"), "couldn't be saved")
  tab.set_storage_full(false)
  tab.click("Use clause B")
  expect saved(tab).rules.map(rule => rule.is_on) == [true, false, false]
  expect saved(tab).plan.has(pair_of("Fofo", "Dua"))
}

test "undoing a drag doesn't erase what another tab saved in the middle of it" {
  tab = open_tab("/")
  tab.click("Edit clause B")
  slider = "Least months together"
  length = tab.bounding_box(slider).width
  tab.point_at(slider, length - 8.0, 8.0)
  tab.pointer_down()
  theirs = plan_and_name_elsewhere(tab)
  tab.point_at(slider, 8.0, 8.0)
  tab.pointer_up()
  expect saved(tab).rules[1].clause == :flower_together(1)
  tab.click("Undo")
  expect saved(tab) == theirs and tab.is_disabled("Undo")
}

// Where unread text is put when a save replaces it.
const unread_key = "{storing.storage_key}.unread"

// Damages the work that's saved, reloads, and returns the damaged text.
fn cut_saved_text(tab: BrowserTab) -> Text {
  tab.click("Use clause D")
  text = text_in_storage(tab)
  reload_with(tab, text[..text.size - 3])
  text[..text.size - 3]
}

test "saved text that can't be read is offered as a download, just as it is" {
  tab = open_tab("/")
  tab.store(:local, unread_key, "what was unread some other time")
  cut = cut_saved_text(tab)
  expect tab.has_text(css(".alert"), "Your saved work couldn't be read")
  tab.press_in("Download the unread text", "enter")
  expect tab.downloads().map(it => it.text()) == [cut]
  expect text_in_storage(tab) == cut
}

test "the download is still the unread text if another tab has just saved over it" {
  tab = open_tab("/")
  cut = cut_saved_text(tab)
  tab.store(:local, unread_key, cut, is_heard: false)
  store_work(tab, Workspace.starting_with([]), is_heard: false)
  tab.click("Download the unread text")
  expect tab.downloads().map(it => it.text()) == [cut]
}

test "a field that the page doesn't know makes work unreadable, at any depth" {
  set_time_limit(120s)
  var rng = random.new(each(0..4))
  sound = json.encode(random_work(edit rng))
  tab = open_tab("/")
  for at in 0..sound.size {
    // Each object gets one more field, and each field gets one more letter.
    extra = if sound[at] == '{' {
      `"note":1,`
    } else if sound[at + 1..].starts_with(`":`) {
      "x"
    } else {
      continue
    }

    damaged = sound[..at + 1] + extra + sound[at + 1..]
    store_text(tab, damaged)
    expect tab.is_visible(css(".unread"))
    expect backup.read(as_backup(damaged)) is none
  }

  store_text(tab, sound)
  expect not tab.is_visible(css(".unread"))
}

// The page saved this before it had backups.
const earlier_work = """
  \{"rules":[
    \{"id":0,"clause":\{"one_and_other":[[\{"at_least":["black_pod",7]}],[\{"at_least":["harvest",1700]}]]},"is_on":true},
    \{"id":1,"clause":\{"flower_together":3},"is_on":true},
    \{"id":2,"clause":\{"related_at_most":2},"is_on":true},
    \{"id":3,"clause":\{"either_parent":[\{"at_least":["swollen_shoot",6]}]},"is_on":false}],
  "findings":[\{"gap":\{"tree":27,"role":"father"},"parent":20}],
  "plan":\{"places":5,"crosses":[\{"older":20,"younger":25}]}}
  """

test "work that an earlier page saved opens as it was" {
  tab = open_tab("/")
  reload_with(tab, earlier_work)
  expect totals(tab) == "16 permitted 5 unsure 99 ruled out" and not tab.is_checked("Use clause D")
  expect tab.texts(css(".count")) == ["1/5"] and tab.is_visible("Drop from this season")
  expect not tab.is_visible(css(".unread"))
}
