// Reads and writes the work in the browser's storage, behind the page's back.
import json
import test_tabs { BrowserTab, open_tab }
import ./presets
import ./register { Register }
import ./samples
import ./workspace { Workspace }

// It's spelled out apart from the page's own, since a new key would lose everyone's work.
pub const storage_key = "cocoa-crossing"

pub fn text_in_storage(tab: BrowserTab) -> Text {
  tab.stored(:local, storage_key) else panic("some work is saved")
}

pub fn saved(tab: BrowserTab) -> Workspace { json.decode<Workspace>(text_in_storage(tab)) }

pub fn saved_if_any(tab: BrowserTab) -> Workspace? {
  if tab.stored(:local, storage_key) is none { none } else { saved(tab) }
}

// Another tab saves this text, and this one is told.
pub fn store_text(tab: BrowserTab, text: Str) { tab.store(:local, storage_key, text) }

// Another tab saves this work, and this one is told unless `is_heard` is false.
pub fn store_work(tab: BrowserTab, work: Workspace, is_heard: Bool = true) {
  tab.store(:local, storage_key, json.encode(work), is_heard: is_heard)
}

// The page starts afresh, and finds this text.
pub fn reload_with(tab: BrowserTab, text: Str) {
  tab.store(:local, storage_key, text, is_heard: false)
  tab.reload()
}

// Opens a page that has the first clauses, and these records.
pub fn open_with(register: Register) -> BrowserTab {
  tab = open_tab("/")
  store_work(tab, samples.work_with(register, presets.Goal.hardy_and_heavy.clauses()))
  tab
}
