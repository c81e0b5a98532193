import json
import test_tabs { BrowserTab, css, open_tab }
import ../clicking { look_up, open_season, plan_cross, sheet_rows }
import ../entering { add_tree, begin_tree, correct, type_seedling }
import ../reading { at_first, chosen_pair, listed, totals }
import ../register { Register }
import ../samples { inbred_line }
import ../farm
import ../storing { open_with, store_text, store_work, text_in_storage }

with test_tabs

test "a planned cross's seedling is recorded, as one step to undo" {
  set_time_limit(120s)
  tab = open_tab("/")
  plan_cross(tab, "Sika", "Kete")
  open_season(tab)
  tab.click("Record a seedling of Sika × Kete")
  type_seedling(tab, "Adepa")
  tab.click("Save")
  expect totals(tab) == "15 permitted 8 unsure 113 ruled out"
  expect listed(tab) == ["Sika × Kete"]
  tab.click("Trees")
  expect tab.texts(css("tbody tr:last-child td"))[..8]
    == ["Adepa", "Sika × Kete", "8", "7", "2,175 kg/ha", "1.32 g", "7", "Apr–Aug"]
  expect look_up(tab, "Sankofa", "Adepa") == "12½ Permitted: 12.5% related."
  expect look_up(tab, "Kete", "Adepa") == "63 Ruled out by clause C: 63.28% related."
  expect look_up(tab, "Wawa", "Adepa") == "7+! Unsure on clause C: At least 7.03% related."
  tab.click("Undo")
  expect totals(tab) == at_first and tab.texts(css(".count")) == ["1/5"]
  expect chosen_pair(tab) == "Wawa × Denkyem"
}

test "a slip is explained beside its field, keeps what was typed, and changes nothing" {
  set_time_limit(120s)
  tab = open_tab("/")
  begin_tree(tab, "Adepa", "Sika", "Kete")
  for (field, slip, problem) in [
    ("Name", " dua ", "Another tree has this name."),
    ("Name", "PRA", "Another tree has this name."),
    ("Name", "Unknown", "A tree can't be called “unknown” or “wild”."),
    ("Name", "", "Give the tree a name."),
    ("Name", "Abcdefghijklmnopq", "A name can have 16 characters at most."),
    ("Black pod resistance", "10", "Enter a whole number from 1 to 9."),
    ("Flavour", "", "Enter a whole number from 1 to 9."),
    ("Yield", "3,001", "Enter a whole number from 500 to 3,000."),
    ("Yield", "2,175.5", "Enter a whole number from 500 to 3,000."),
    ("Bean weight", "0.49", "Enter 0.50 to 2.00, with two decimals at most."),
    ("Bean weight", "1.325", "Enter 0.50 to 2.00, with two decimals at most."),
  ] {
    right = tab.value(field)
    tab.type(field, slip)
    tab.click("Save")
    note = tab.attribute(field, "aria-describedby") else panic("every field has a note")
    expect tab.texts(css(".problem")) == [problem] and tab.texts(css("#{note}")) == [problem]
    expect tab.value(field) == slip and tab.is_focused(field) and tab.stored_keys(:local).is_empty()
    expect tab.count(css("[aria-label=Undo][disabled]")) == 1
    tab.type(field, right)
  }

  tab.type("Yield", "3,000")
  tab.type("Bean weight", "0.50")
  tab.press("enter")
  expect tab.texts(css("tbody tr:last-child td"))[4..6] == ["3,000 kg/ha", "0.50 g"]
}

test "a name with a hidden character is refused, and one in any script is accepted" {
  set_time_limit(120s)
  tab = open_with(inbred_line(1))
  if each(true, false) {
    begin_tree(tab, "Adepa", "Sika", "Kete")
  } else {
    for step in ["Trees", "Change S1", "Correct"] { tab.click(step) }
  }

  before = text_in_storage(tab)
  for name in [
    "A\u{7f}B",
    "A\u{85}B",
    "A\u{2028}B",
    "Sika\u{200b}",
    "\u{200b}",
    "Si\u{ad}ka",
    "Adepa\u{202e}",
  ] {
    tab.type("Name", name)
    tab.click("Save")
    expect text_in_storage(tab) == before
    expect tab.has_text(css("#tree-name-note.problem"), "invisible") and tab.value("Name") == name
  }

  tab.type("Name", "Ɔdɔ")
  tab.click("Save")
  names: List<Text> = ["Ɔdɔ", "Kɔ́kɔ̀", "T60/887", "Seedling 16", "שלום"]
  for at in 1..names.size { correct(tab, names[at - 1], [("Name", names[at])]) }
  expect tab.texts(css("tbody tr:last-child strong")) == ["שלום"]
}

test "cancelling changes nothing, and the next form starts empty" {
  tab = open_tab("/")
  begin_tree(tab, "Adepa", "Sika", "Kete")
  if each(true, false) { tab.click("Cancel") } else { tab.press("escape") }
  expect totals(tab) == at_first and tab.is_disabled("Undo") and tab.is_focused("Add a tree")
  tab.click("Add a tree")
  for field in ["Name", "Mother", "Black pod resistance", "Yield", "Last month in flower"] {
    expect tab.value(field) == ""
  }
}

test "after the sixteenth tree, the page says why there can't be another" {
  set_time_limit(120s)
  tab = open_with(inbred_line(15))
  tab.click("Plan for this season")
  add_tree(tab, "S16", "S14", "S15")
  expect totals(tab) == "83 permitted 23 unsure 390 ruled out"
  expect tab.is_disabled("Add a tree") and tab.is_visible(no_room)
  open_season(tab)
  expect tab.is_disabled("Record a seedling of Fofo × Dua") and tab.is_visible(no_room)
}

test "a tree isn't added if another tab has just taken its name, its parent or the last place" {
  set_time_limit(120s)
  (count, problem) = each(
    (2, "Another tree has this name."),
    (0, "That tree has been removed or changed. Choose again."),
    (16, "No more trees can be added. The limit is 16, counting retired ones."),
  )

  tab = open_with(inbred_line(1))
  begin_tree(tab, "S2", "S1", "Kete")
  theirs = samples.work_with(inbred_line(count))
  store_work(tab, theirs, is_heard: false)
  tab.click("Save")
  expect tab.texts(css("dialog .problem, dialog .alert")) == [problem]
  expect text_in_storage(tab) == json.encode(theirs) and tab.value("Name") == "S2"
}

// The first tab has Kid's form filled in, with Adepa as one parent and Dua as the other.
fn begin_kid(role: Str) -> (BrowserTab, BrowserTab) {
  (first, second) = (open_tab("/"), open_tab("/"))
  add_tree(second, "Adepa", "Sika", "Kete")
  begin_tree(first, "Kid", "Dua", "Dua")
  first.type(role, "Adepa")
  (first, second)
}

test "a parent that another tab has replaced has to be chosen again" {
  set_time_limit(120s)
  (role, name) = each(("Mother", "Other"), ("Father", "Other"), ("Mother", "Adepa"))
  (first, second) = begin_kid(role)
  for step in ["Change Adepa", "Remove"] { second.click(step) }
  add_tree(second, name, "Nsaa", "Bese")
  for _ in 0..2 {
    first.click("Save")
    expect second.texts(css("tbody strong"))[16..] == [name]
    expect first.count(css(".problem")) == 1 and first.is_focused(role)
  }

  expect first.value("Name") == "Kid" and first.value("Yield") == "2,175"
  first.type(role, name)
  first.click("Save")
  expect look_up(first, "Sika", "Kid") == "20 Ruled out by clause C: 19.53% related."
}

test "a correction can go on after another tab renames its tree's parent" {
  set_time_limit(120s)
  first = open_with(inbred_line(2))
  for step in ["Trees", "Change S2", "Correct"] { first.click(step) }
  first.type("Flavour", "2")
  correct(open_tab("/"), "S1", [("Name", "Adepa")])
  first.click("Save")
  expect first.texts(css("#tree-father option"))[0] == "Choose again…"
    and first.is_focused("Father")
  first.type("Father", "Adepa")
  first.click("Save")
  cells = first.texts(css("tbody tr:last-child td"))
  expect cells[..2] == ["S2", "Kete × Adepa"] and cells[6] == "2"
}

test "a parent stays chosen if another tab only adds a tree" {
  set_time_limit(120s)
  (first, second) = begin_kid("Mother")
  add_tree(second, "Other", "Nsaa", "Bese")
  first.click("Save")
  expect look_up(first, "Sika", "Kid") == "43 Ruled out by clause C: 42.58% related."
}

test "a tree is added by keyboard, on a small phone" {
  set_time_limit(120s)
  tab = open_tab("/")
  tab.resize(320, 640)
  tab.click("Trees")
  tab.press_in("Add a tree", "enter")
  expect not tab.overflows_horizontally(css("dialog"))
  for keys in ["x", "down", "", "8", "7", "9 0 0", "1", "7", "down", "down", ""] {
    for key in keys.words() { tab.press(key) }
    tab.press("tab")
  }

  tab.press("enter")
  expect tab.has_text(css("tbody tr:last-child"), "Amelonado × unknown")
  expect tab.is_focused("Add a tree")
}

test "a name is shown as it was typed, and a corrected parent settles its crosses" {
  set_time_limit(120s)
  tab = open_tab("/")
  add_tree(tab, "Adepa", "Sika", "Kete")
  add_tree(tab, " PA 150* ", "Adepa", "Unknown")
  expect totals(tab) == "15 permitted 15 unsure 123 ruled out"
  expect look_up(tab, "Dua", "PA 150*") == "7+! Unsure on clause C: At least 7.03% related."
  expect tab.texts(css(".reason"))[0]
    == "PA 150* has black pod resistance of 8. Dua has yield of 2,250 kg/ha."
  expect tab.has_text(css(".flag"), "The records lack PA 150*'s father.")

  correct(tab, "PA 150*", [("Father", "Criollo")])
  expect totals(tab) == "20 permitted 10 unsure 123 ruled out"
  expect look_up(tab, "Dua", "PA 150*") == "7 Permitted: 7.03% related."

  farm_names = farm.all_ids.map(id => Text(farm.name(id)))
  tab.click("Family tree")
  expect tab.count(css(".gaps label")) == 4
  expect tab.texts(css(".gaps label:nth-child(2) option"))[1..] == farm_names[..24]
  for step in ["Trees", "Change Adepa", "Correct"] { tab.click(step) }
  for role in ["mother", "father"] {
    expect tab.texts(css("#tree-{role} option"))[1..] == farm_names
  }
}

test "a tree's new name and parents reach its descendants" {
  set_time_limit(120s)
  tab = open_with(inbred_line(3))
  correct(tab, "S1", [("Name", "s1"), ("Mother", "Unknown")])
  expect tab.texts(css("tbody td:nth-child(2)"))[16..] == ["unknown × Kete", "Kete × s1", "s1 × S2"]
  expect look_up(tab, "Denkyem", "S3") == "?! Unsure on clause C: Relatedness unknown."
}

test "a farm tree's figures are corrected, marked, and put back" {
  set_time_limit(120s)
  tab = open_tab("/")
  tab.click("Plan for this season")
  correct(tab, "Dua", [("Yield", "1,699")])
  expect totals(tab) == "11 permitted 6 unsure 103 ruled out"
  expect tab.texts(css("td:has(.tag) :is(strong, .tag)")) == ["Dua", "Corrected"]
  expect sheet_rows(tab)[0][4] == "Ruled out by clause A"
  expect tab.texts(css(".concern, .ruling strong")) == List.filled(2, Text("Ruled out by clause A"))

  correct(tab, "Dua", [
    ("Yield", "1700"),
    ("First month in flower", "August"),
    ("Last month in flower", "May"),
  ])
  expect totals(tab) == at_first and sheet_rows(tab)[0][2] == "April, May, August and September"
  for step in ["Trees", "Change Dua", "Put back the original figures"] { tab.click(step) }
  expect tab.texts(css("tbody tr:nth-child(10) td"))[..8]
    == ["Dua", "Denkyem × Akoma", "4", "6", "2,250 kg/ha", "1.15 g", "4", "Apr–Jul"]
  tab.click("Undo")
  expect tab.texts(css(".tag")) == ["Corrected"]
}

test "a farm tree is marked only while its figures differ, and saving the same ones is no step" {
  set_time_limit(120s)
  tab = open_tab("/")
  for step in ["Trees", "Change Dua", "Correct"] { tab.click(step) }
  expect tab.texts(css("dialog label")).size == 7 and tab.value("Yield") == "2,250"
  tab.click("Save")
  expect tab.count(css(".tag")) == 0 and tab.is_disabled("Undo") and tab.is_focused("Change Dua")
  for name in ["Dua", "Aya", "Dua"] { correct(tab, name, [("Flavour", "5")]) }
  tab.click("Undo")
  expect tab.texts(css("td:has(.tag) strong")) == ["Dua"]
  correct(tab, "Dua", [("Flavour", "4")])
  expect tab.count(css(".tag")) == 0
}

test "a correction isn't saved over a tree that another tab has removed or replaced" {
  tab = open_with(inbred_line(1))
  for step in ["Trees", "Change S1", "Correct"] { tab.click(step) }
  tab.type("Flavour", "2")
  theirs = samples.work_with(each(Register(), samples.long_names("W")))
  store_work(tab, theirs, is_heard: false)
  tab.click("Save")
  expect tab.is_visible(out_of_date) and tab.value("Flavour") == "2"
  expect text_in_storage(tab) == json.encode(theirs)
}

test "a correction isn't saved once another tab has retired its tree" {
  (first, second) = (open_tab("/"), open_tab("/"))
  for step in ["Trees", "Change Dua", "Correct"] { first.click(step) }
  first.type("Yield", "1,699")
  for step in ["Trees", "Change Dua", "Retire"] { second.click(step) }
  first.click("Save")
  expect first.is_visible("Another tab has changed this tree. Cancel, to see it as it is now.")
  expect first.value("Yield") == "1,699"
  for tab in [first, second] {
    expect tab.texts(css("td:has(.tag) :is(strong, .tag)")) == ["Dua", "Retired"]
  }
}

test "saved work in which a tree is its own mother isn't loaded" {
  tab = open_with(inbred_line(1))
  store_text(tab, text_in_storage(tab).replace(`{"tree":26}`, `{"tree":32}`))
  tab.reload()
  expect tab.has_text(css(".alert"), "Your saved work couldn't be read") and totals(tab) == at_first
}

test "three tabs have forms open at once, and each one's entry is kept" {
  set_time_limit(120s)
  tabs = [open_tab("/"), open_tab("/"), open_tab("/")]
  begin_tree(tabs[0], "Adepa", "Sika", "Kete")
  begin_tree(tabs[1], "Boa", "Dua", "Nsaa")
  for step in ["Trees", "Change Hene", "Correct"] { tabs[2].click(step) }
  tabs[2].type("Flavour", "9")
  for tab in tabs { tab.click("Save") }
  for tab in tabs {
    expect tab.texts(css("tbody :is(strong, .tag)"))[15..] == ["Hene", "Corrected", "Adepa", "Boa"]
  }
}

test "a tree with the highest id that can be saved still works, and leaves no room" {
  set_time_limit(120s)
  tab = open_with(inbred_line(1))
  store_text(tab, text_in_storage(tab).replace(`"id":32`, "\"id\":{1 << 56}"))
  correct(tab, "S1", [("Name", "Adepa")])
  expect tab.is_disabled("Add a tree")
  expect look_up(tab, "Sankofa", "Adepa") == "12½ Permitted: 12.5% related."
}
