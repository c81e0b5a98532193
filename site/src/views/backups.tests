import test_tabs { BrowserTab, css, open_tab }
import ../clicking {
  choose, choose_file, download, open_season, plan_cross, sheet_rows, sheet_text,
}
import ../entering { add_tree, correct }
import ../farm
import ../lineage { Gap }
import ../presets
import ../reading { at_first, listed, mark_in, totals }
import ../samples { work_in_backup }
import ../storing { reload_with, store_work }
import ../workspace { Workspace }

with test_tabs

const in_backup = "16 permitted 5 unsure 99 ruled out"

// Does some work in a browser of its own, and saves a backup of it.
fn make_backup() -> Text {
  tab = open_tab("/", browser: "office")
  tab.click("Use clause D")
  plan_cross(tab, "Bese", "Kete")
  tab.click("Family tree")
  tab.type("Wawa's father", "Fofo")
  download(tab, "Save a backup")
}

fn expect_work_of_backup(tab: BrowserTab) {
  expect totals(tab) == in_backup and not tab.is_checked("Use clause D")
  tab.click("Crosses")
  choose(tab, "Wawa", "Kete")
  expect tab.texts(css(".kinship strong")) == ["12.5% related."]
  expect not mark_in(tab, ".ruling").ends_with("!")
  open_season(tab)
  expect listed(tab) == ["Bese × Kete"]
  expect tab.texts(css(".count")) == ["1/5"]
}

test "a backup opens in another browser, as one step to undo" {
  set_time_limit(120s)
  file = make_backup()
  tab = open_tab("/")
  choose_file(tab, file)
  expect tab.is_visible("Replace all your work?") and totals(tab) == at_first
  tab.click("Replace")
  expect_work_of_backup(tab)
  tab.click("Undo")
  expect totals(tab) == at_first and tab.texts(css(".count")) == ["0/5"]
  expect tab.is_disabled("Undo")
  tab.click("Redo")
  tab.reload()
  expect_work_of_backup(tab)
}

test "a backup leaves nothing of the work that it replaces, and can be opened again" {
  set_time_limit(120s)
  file = make_backup()
  tab = open_tab("/")
  tab.click("Family tree")
  for _ in 0..2 {
    tab.type("Hene's mother", "Volta")
    for step in ["Plan for this season", "Edit clause A", "Either"] { tab.click(step) }
    expect tab.is_visible(css(".editor"))
    choose_file(tab, file)
    tab.click("Replace")
    expect download(tab, "Save a backup") == file and not tab.is_visible(css(".editor"))

    // A browser says nothing when a field is given the file that it already holds.
    expect tab.value(css("input[type=file]")) == ""
  }
}

test "declining a backup changes nothing" {
  file = make_backup()
  tab = open_tab("/")
  tab.click("Edit clause A")
  before = tab.screen()
  choose_file(tab, file)
  if each(true, false) { tab.click("Cancel") } else { tab.press("escape") }
  expect tab.screen() == before and tab.stored_keys(:local).is_empty()
}

test "a file that isn't a sound backup is refused, and changes nothing" {
  set_time_limit(120s)
  file = make_backup()
  office = open_tab("/", browser: "office")
  refused: List<(Text, List<u8>)> = [
    ("empty", []),
    ("sheet", sheet_text(office).into_bytes()),
    ("cut", file[..file.size - 3].bytes),
    ("sika", file.replace(`"parent":20`, `"parent":26`).into_bytes()),
    ("object", `{}`.bytes),
    ("picture", [0xff, 0xd8, 0xff]),
  ]

  tab = open_tab("/")
  for (name, contents) in refused {
    choose_file(tab, contents, name)
    expect tab.has_text(css(".toast"), "“{name}” isn't a backup")
    expect not tab.is_visible(css("dialog")) and totals(tab) == at_first
    expect tab.is_disabled("Undo") and tab.stored_keys(:local).is_empty()
  }
}

test "a backup has the newest work, even if it's another tab's or couldn't be saved" {
  tab = open_tab("/")
  theirs = Workspace.starting_with([:flower_together(1)])
  store_work(tab, theirs, is_heard: false)
  expect backup.read(download(tab, "Save a backup")) == theirs
  tab.set_storage_full(true)
  tab.click("Remove clause A")
  expect backup.read(download(tab, "Save a backup")) == Workspace.starting_with([])
}

fn expect_on_screen(tab: BrowserTab, target: Str) {
  box = tab.bounding_box(target)
  expect 0.0 <= box.x
    and box.x + box.width <= 320.0
    and 0.0 <= box.y
    and box.y + box.height <= 640.0
  expect not tab.overflows_horizontally(target)
}

test "backups work by keyboard, and fit a small phone" {
  set_time_limit(120s)
  tab = open_tab("/")
  tab.resize(320, 640)
  tab.click("Plan for this season")
  tab.press_in("Undo", "shift+tab")
  expect tab.is_focused("Open a backup")
  expect_on_screen(tab, "Open a backup")
  tab.press("shift+tab")
  expect_on_screen(tab, "Save a backup")
  tab.press("enter")
  file = tab.downloads()[0]
  expect file.name == "cocoa-crossing-backup.json"

  long_name = "cocoa_".repeat(15)
  tab.focus("Open a backup")
  choose_file(tab, file.body, long_name)
  expect_on_screen(tab, css("dialog"))
  tab.press_in("Replace", "enter")
  expect tab.is_focused("Open a backup")
  choose_file(tab, [], long_name)
  expect_on_screen(tab, css(".toast"))
  expect not tab.overflows_horizontally(css("html"))
}

// The page wrote this before it kept records of trees. Clause D is switched off.
const earlier_backup = """
  \{"cocoa_crossing_backup":\{"rules":[
    \{"id":0,"clause":\{"one_and_other":[[\{"at_least":["black_pod",7]}],[\{"at_least":["harvest",1700]}]]},"is_on":true},
    \{"id":1,"clause":\{"flower_together":3},"is_on":true},
    \{"id":2,"clause":\{"related_at_most":2},"is_on":true},
    \{"id":3,"clause":\{"either_parent":[\{"at_least":["swollen_shoot",6]}]},"is_on":false}],
  "findings":[],"plan":\{"places":5,"crosses":[]}}}
  """

test "the records are saved and backed up, and an earlier backup brings back the original trees" {
  set_time_limit(120s)
  with_records = "10 permitted 6 unsure 104 ruled out"
  office = open_tab("/", browser: "office")
  add_tree(office, "Adepa", "Sika", "Kete")
  correct(office, "Dua", [("Yield", "1699")])
  office.click("Change Fofo")
  office.click("Retire")
  expect totals(office) == with_records
  office.reload()
  expect totals(office) == with_records
  file = download(office, "Save a backup")

  tab = open_tab("/")
  choose_file(tab, file)
  expect tab.has_text(css("dialog"), "Your clauses, trees, named parents and plan will be replaced")
  tab.click("Replace")
  expect totals(tab) == with_records
  choose_file(tab, file.replace(`"mother":{"tree":26}`, `"mother":{"tree":32}`), "circle")
  expect tab.has_text(css(".toast"), "“circle” isn't a backup") and totals(tab) == with_records

  choose_file(tab, earlier_backup, "earlier")
  tab.click("Replace")
  expect totals(tab) == "16 permitted 9 unsure 95 ruled out"
  tab.click("Trees")
  expect tab.count(css("tbody strong")) == 16 and tab.count(css(".tag")) == 0
}

// A backup of the first clauses, an average, Wawa's father and Adepa, with one part edited by hand.
fn edited_backup(part: Str, replacement: Str) -> Text {
  var work = Workspace.starting_with(presets.Goal.hardy_and_heavy.clauses())
  work.add_rule(:average_at_least(:harvest, 1750))
  work.record_parent(Gap { tree: farm.id_of("Wawa"), role: :father }, farm.id_of("Amelonado"))
  samples.add_seedling(edit work.register, "Adepa", "Sika", "Kete")
  samples.edited(backup.write(work), part, replacement)
}

test "damaged work is refused as a backup, and offered as a download if it's what was saved" {
  set_time_limit(120s)
  (part, replacement) = each(
    (`"register"`, `"registar"`),
    (`"swollen_shoot",6]`, `"swollen_shoot",60]`),
    (`"at_least":["swollen_shoot",6]`, `"at_most":["flavour",0]`),
    (`1750`, `9000`),
    (`"parent":0}`, `"parent":0},{"gap":{"tree":27,"role":"father"},"parent":6}`),
  )

  file = edited_backup(part, replacement)
  tab = open_tab("/")
  choose_file(tab, file)
  is_refused = tab.is_visible(css(".toast")) and not tab.is_visible(css("dialog"))
  expect totals(tab) == at_first and tab.stored_keys(:local).is_empty()
  text = work_in_backup(file)
  reload_with(tab, text)
  expect (is_refused, tab.is_visible(css(".unread"))) == (true, true)
  expect download(tab, "Download the unread text") == text
}

test "work opens with a level at the end of its scale, or one tree as both parents" {
  set_time_limit(120s)
  (part, replacement) = each(
    (`"swollen_shoot",6]`, `"swollen_shoot",9]`),
    (`"at_least":["swollen_shoot",6]`, `"at_most":["flavour",1]`),
    (`1750`, `3000`),
    (
      `27,"role":"father"},"parent":0}`,
      `31,"role":"mother"},"parent":6},{"gap":{"tree":31,"role":"father"},"parent":6}`,
    ),
  )

  file = edited_backup(part, replacement)
  tab = open_tab("/")
  choose_file(tab, file)
  tab.click("Replace")
  expect download(tab, "Save a backup") == file
  reload_with(tab, work_in_backup(file))
  expect not tab.is_visible(css(".unread")) and download(tab, "Save a backup") == file
}

// The page wrote this while a name could end in a zero-width space. Fofo × that tree is planned.
const backup_with_hidden_space = """
  \{"cocoa_crossing_backup":\{"rules":[],"findings":[],
  "plan":\{"places":5,"crosses":[\{"older":20,"younger":32}]},
  "register":\{"added":[\{"name":"Sika\u{200b}","parents":\{"mother":\{"tree":22},"father":\{"tree":25}},
    "tree":\{"id":32,"black_pod":8,"swollen_shoot":7,"harvest":2175,"bean_weight":132,"flavour":7,
    "flowering":\{"first":"april","last":"august"}}}],"corrected":[],"retired":[]}}}
  """

test "work with a name that's now refused still opens, and the tree can be renamed" {
  set_time_limit(120s)
  tab = open_tab("/")
  if each(true, false) {
    choose_file(tab, backup_with_hidden_space)
    tab.click("Replace")
  } else {
    reload_with(tab, work_in_backup(backup_with_hidden_space))
  }

  tab.click("Trees")
  expect tab.texts(css("tbody tr:last-child td"))[1] == "Nsaa × Dua"
  expect sheet_rows(tab)[0][..4]
    == ["Fofo", "Sika\u{200b}", "April, May, June, July and August", "7.81% related"]
  tab.click("Trees")
  tab.click(css("tbody tr:last-child button[aria-label^=Change]"))
  tab.click("Correct")
  tab.type("Name", "Sika 2")
  tab.click("Save")
  open_season(tab)
  expect tab.texts(css(".planned-cross :is(.link, small)")) == ["Fofo × Sika 2", "7.81% related"]
}
