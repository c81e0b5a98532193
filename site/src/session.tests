import json
import test_tabs { BrowserTab, css, open_tab }
import ./lineage { Gap }
import ./samples { pair_of }

with test_tabs

fn saved(tab: BrowserTab) -> Workspace {
  json.decode<Workspace>(tab.stored(:local, "cocoa-crossing") else panic("some work is saved"))
}

// Another tab plans a cross and names a parent, and this one hasn't yet been told.
fn save_unheard(tab: BrowserTab) -> Workspace {
  var theirs = saved(tab)
  theirs.plan.add(pair_of("Bese", "Kete"))
  theirs.record_parent(Gap { tree: farm.id_of("Wawa"), role: :father }, farm.id_of("Fofo"))
  tab.store(:local, "cocoa-crossing", json.encode(theirs), is_heard: false)
  theirs
}

test "a change keeps what another tab has saved, even before this one hears of it" {
  tab = open_tab("/")
  tab.click("Use clause D")
  theirs = save_unheard(tab)
  tab.click("Remove clause A")
  expect saved(tab) == Workspace { ..theirs, rules: theirs.rules[1..] }
  expect tab.texts(css(".count")) == ["1/5"]
}
