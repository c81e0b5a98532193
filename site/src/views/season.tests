import test_tabs { BrowserTab, css, open_tab }
import ../clicking {
  choose, open_season, plan_cross, sheet_rows, sheet_text, start_from, summary_of,
}
import ../entering { add_tree }
import ../reading { chosen_pair, listed, mark_in, totals }
import ../register { Register }
import ../samples
import ../storing { open_with }

with test_tabs

test "a cross is planned once, and both of its squares show it" {
  tab = open_tab("/")
  plan_cross(tab, "Kete", "Bese")
  choose(tab, "Bese", "Kete")
  expect tab.is_visible("Drop from this season") and tab.count(css("td .planned")) == 2
  expect tab.is_visible("Kete × Bese: permitted, 6.25% related, planned")

  tab.reload()
  open_season(tab)
  expect listed(tab) == ["Bese × Kete"] and tab.count(css(".free")) == 4
  expect tab.texts(css(".count")) == ["1/5"]
  expect tab.texts(css(".calendar .shared")) == ["A", "M", "J"]
  tab.click("Drop Bese × Kete")
  expect listed(tab).is_empty()
}

test "a cross that's ruled out can't be planned, and an unsure one stays flagged" {
  tab = open_tab("/")
  choose(tab, "Akoma", "Aya")
  expect tab.count(css(".toggle")) == 0
  for partner in ["Akoma", "Mako", "Nsaa"] {  // Clauses A, B and D rule these out.
    choose(tab, "Bese", partner)
    expect tab.count(css(".toggle")) == 0
  }

  plan_cross(tab, "Owia", "Wawa", button: "Plan it anyway")
  open_season(tab)
  expect tab.texts(css(".concern")) == ["Unsure on clause C", "Unknown ancestry"]
}

test "suggestions fill the free places with ten different trees" {
  tab = open_tab("/")
  open_season(tab)
  tab.click("Suggest crosses")
  expect listed(tab)
    == ["Akoma × Kete", "Mako × Sankofa", "Nsaa × Sika", "Dua × Nsoroma", "Denkyem × Fofo"]
  expect tab.is_disabled("Suggest crosses")
  expect tab.count(css(".season option[disabled]")) == 4

  tab.click("Mako × Sankofa")
  tab.click("Crosses")
  expect chosen_pair(tab) == "Mako × Sankofa"
  choose(tab, "Aya", "Fofo")
  expect tab.is_disabled("This season is full")
}

test "a planned cross that a later clause rules out is kept, with a warning" {
  tab = open_tab("/")
  tab.click("Plan for this season")
  expect not tab.is_visible(css(".count.warning"))
  tab.click("Edit clause C")
  tab.type("Most relatedness", "1")
  expect tab.is_visible(css(".count.warning")) and tab.is_visible("Drop from this season")
  open_season(tab)
  expect listed(tab) == ["Fofo × Dua"] and tab.texts(css(".concern")) == ["Ruled out by clause C"]
}

test "suggestions stop when the permitted crosses run out" {
  tab = open_tab("/")
  tab.click("Edit clause C")
  tab.type("Most relatedness", "1")
  open_season(tab)
  tab.type("Places this season", "12 crosses")
  tab.click("Suggest crosses")

  // Three of the 13 permitted crosses were more than 6.25% related.
  expect tab.texts(css(".count")) == ["10/12"]
  expect tab.has_text(css(".advice"), "There's nothing more to suggest.")
}

test "the field sheet lists the plan, with its concerns" {
  tab = open_tab("/")
  open_season(tab)
  expect tab.is_disabled("Field sheet")
  for letter in ["A", "B", "C"] { tab.click("Use clause {letter}") }
  tab.click("Plan for this season")
  tab.type("First parent", "Wawa")
  tab.type("Second parent", "Tabono")
  tab.click("Plan for this season")

  expect sheet_rows(tab) == [
    ["Fofo", "Dua", "April, May, June and July", "9.38% related", ""],
    ["Wawa", "Tabono", "", "at least 6.25% related", "Unknown ancestry. Never in flower together"],
    ["Average of the plan", "", "", "at least 7.81% related", ""],
  ]
  expect tab.downloads()[0].name == "crosses.csv"
}

// The marks of the planned crosses and then of the chosen one, with ! for a flag.
fn marks(tab: BrowserTab) -> List<Text> {
  rows = List.filled_by(listed(tab).size, at => Text(".planned-cross:nth-child({at + 1})"))
  (rows + [".ruling"]).map(place => mark_in(tab, place))
}

test "the mark of a planned or chosen cross carries its flag, whatever its verdict" {
  tab = open_tab("/")
  tab.click("Plan for this season")
  plan_cross(tab, "Owia", "Wawa", button: "Plan it anyway")
  open_season(tab)
  expect marks(tab) == ["*", "C?!", "C?!"]
  tab.click("Use clause C")
  expect marks(tab) == ["*", "*!", "*!"]
  tab.click("Edit clause B")
  tab.type("Least months together", "5")
  expect marks(tab) == ["B", "B!", "B!"]
  tab.click("Fofo × Dua")
  expect marks(tab) == ["B", "B!", "B"]
}

test "a named parent that makes a planned pair close kin reaches the list and the field sheet" {
  tab = open_tab("/")
  plan_cross(tab, "Owia", "Wawa", button: "Plan it anyway")
  tab.click("Family tree")
  tab.type("Wawa's father", "Owia")
  open_season(tab)
  expect tab.texts(css(".planned-cross small"))
    == ["At least 50% related", "Ruled out by clause C", "Close kin", "Unknown ancestry"]

  // Criollo is no relation of Wawa's mother, so this closes the last gap and adds nothing.
  tab.click("Family tree")
  tab.type("Afram's father", "Criollo")
  open_season(tab)
  expect tab.texts(css(".planned-cross small"))
    == ["50% related", "Ruled out by clause C", "Close kin"]
  expect marks(tab) == ["C", "C"] and tab.is_visible(css(".count.warning"))
  expect sheet_rows(tab) == [
    [
      "Owia",
      "Wawa",
      "May, June, July and August",
      "50% related",
      "Ruled out by clause C. Close kin",
    ],
    ["Average of the plan", "", "", "50% related", ""],
  ]
}

test "dropping a cross leaves the others, in their order" {
  tab = open_tab("/")
  open_season(tab)
  tab.click("Suggest crosses")
  tab.click("Drop Mako × Sankofa")
  expect listed(tab) == ["Akoma × Kete", "Nsaa × Sika", "Dua × Nsoroma", "Denkyem × Fofo"]
  tab.click("Akoma × Kete")
  tab.click("Drop from this season")
  expect listed(tab) == ["Nsaa × Sika", "Dua × Nsoroma", "Denkyem × Fofo"]
  expect tab.texts(css(".count")) == ["3/5"]
}

test "the count warns of one flagged cross among others, though it's permitted" {
  tab = open_tab("/")
  tab.click("Use clause C")
  tab.click("Plan for this season")
  expect not tab.is_visible(css(".count.warning"))
  plan_cross(tab, "Owia", "Wawa")
  expect tab.texts(css(".count.warning")) == ["2/5"]
}

test "three tabs take turns, and none loses what another did" {
  (planner, tester, editor) = (open_tab("/"), open_tab("/"), open_tab("/"))
  tester.click("Family tree")
  plan_cross(planner, "Owia", "Wawa", button: "Plan it anyway")
  tester.type("Wawa's father", "Owia")
  editor.click("Plan for this season")
  start_from(editor, "Replanting")
  tester.type("Afram's father", "Criollo")
  planner.click("Remove clause A")
  for tab in [planner, tester, editor] {
    open_season(tab)
    expect tab.count(css(".clause")) == 3 and listed(tab) == ["Owia × Wawa", "Fofo × Dua"]
    expect tab.texts(css(".planned-cross small"))
      == ["50% related", "Ruled out by clause C", "Close kin", "9.38% related"]
  }
}

test "a tree is suggested once its missing ancestor has been named" {
  tab = open_tab("/")
  tab.click("Family tree")
  tab.type("Afram's father", "Criollo")
  open_season(tab)
  tab.type("Places this season", "12 crosses")
  tab.click("Suggest crosses")
  expect listed(tab).has("Denkyem × Owia")
  expect not listed(tab).any(name => name.contains("Wawa") or name.contains("Hene"))
}

test "the field sheet lists a spell over the new year from its start" {
  tab = open_tab("/")
  start_from(tab, "Blank")
  plan_cross(tab, "Tabono", "Hene")
  expect sheet_rows(tab).map(row => copy row[2]) == ["November, December, January and February", ""]
}

test "close kin are a concern from 25% up, though they're permitted" {
  tab = open_tab("/")
  start_from(tab, "Blank")
  for (first, second) in [
    ("Akoma", "Dua"), ("Bese", "Fofo"), ("Fofo", "Owia"), ("Denkyem", "Sika"),
  ] {
    plan_cross(tab, first, second)
  }

  expect sheet_rows(tab).map(row => copy row[4])
    == ["Close kin", "Close kin", "Close kin. Unknown ancestry", "", ""]
  expect tab.texts(css(".planned-cross div:has(> small)")) == [
    "Akoma × Dua 68.75% related Close kin",
    "Bese × Fofo 25% related Close kin",
    "Fofo × Owia At least 25% related Close kin Unknown ancestry",
    "Denkyem × Sika 21.88% related",
  ]
  expect totals(tab) == "120 permitted 0 unsure 0 ruled out"
}

test "close kin alone turn the count amber" {
  tab = open_tab("/")
  start_from(tab, "Blank")
  plan_cross(tab, "Denkyem", "Sika")
  expect not tab.is_visible(css(".count.warning"))
  plan_cross(tab, "Bese", "Fofo")
  expect tab.texts(css(".count.warning")) == ["2/5"]
}

test "the field sheet spells any name in full, and doesn't let a spreadsheet run or convert one" {
  (name, cell, is_marked) = each(
    (`T85/799, "B"*`, `'T85/799, "B"*`, false),
    ("Ɔdɛɛfo", "Ɔdɛɛfo", true),
    ("=A1", "'=A1", false),
    ("=A", "'=A", false),
    ("12", "'12", false),
    ("0", "'0", false),
    ("12345678901", "'12345678901", false),
    ("123456789012", "'123456789012", false),
    ("True", "'True", false),
  )

  var register = Register()
  samples.add_seedling(edit register, name, "Sika", "Kete")
  tab = open_with(register)
  tab.type("First parent", name)
  tab.click("Use clause C")
  tab.click("Plan for this season")
  expect sheet_rows(tab)[0][..2] == ["Dua", cell]
  expect tab.downloads()[0].body.starts_with("\u{feff}") == is_marked
}

test "the field sheet marks seedling codes in both parents' columns, and nowhere else" {
  set_time_limit(120s)
  var register = Register()
  samples.add_seedling(edit register, "007", "Sika", "Kete")
  samples.add_seedling(edit register, "3-4", "Nsaa", "Bese")
  samples.add_seedling(edit register, "MAR12", "Nsaa", "Dua")
  tab = open_with(register)
  for (first, second) in [("Sankofa", "007"), ("Akoma", "3-4"), ("Fofo", "MAR12")] {
    plan_cross(tab, first, second)
  }

  expect sheet_rows(tab) == [
    ["Sankofa", "'007", "May, June, July and August", "12.5% related", ""],
    ["Akoma", "'3-4", "April, May, June, July and August", "9.38% related", ""],
    ["Fofo", "'MAR12", "April, May, June, July and August", "7.81% related", ""],
    ["Average of the plan", "", "", "9.9% related", ""],
  ]

  tab.click("Use clause C")
  plan_cross(tab, "3-4", "MAR12")
  for step in ["Trees", "Change 007", "Retire"] { tab.click(step) }
  rows = sheet_rows(tab)
  expect rows[3][..2] == ["'3-4", "'MAR12"] and rows[0][4] == "007 is retired"
  expect listed(tab) == ["Sankofa × 007", "Akoma × 3-4", "Fofo × MAR12", "3-4 × MAR12"]
}

test "the field sheet marks a name that a spreadsheet would run or take for a truth value" {
  set_time_limit(120s)
  tab = open_tab("/")
  for name in ["false", "-5", "@home", "Adepa\u{a0}"] { add_tree(tab, name, "Sika", "Kete") }
  for name in ["false", "-5", "@home", "Adepa"] { plan_cross(tab, "Sankofa", name) }
  for step in ["Trees", "Change @home", "Retire"] { tab.click(step) }
  rows = sheet_rows(tab)
  expect rows[..4].map(row => copy row[1]) == ["'false", "'-5", "'@home", "Adepa"]
  expect rows[2][4] == "'@home is retired"
}

// This is the example in README.md.
test "a season is planned from a ready-made list, through to its field sheet" {
  tab = open_tab("/")
  start_from(tab, "Fine flavour")
  expect totals(tab) == "7 permitted 1 unsure 112 ruled out"
  choose(tab, "Akoma", "Nsaa")
  expect tab.texts(css(".reason")) == [
    "Nsaa has flavour of 9 and Criollo ancestry. Akoma has black pod resistance of 8.",
    "Their bean weight averages 1.30 g, and needs 1.25 g.",
    "They flower together for 3 months, and need 2.",
    "Unrelated. The limit is 12.5%.",
  ]

  open_season(tab)
  tab.click("Suggest crosses")
  expect listed(tab)
    == ["Akoma × Nsaa", "Sankofa × Kete", "Nsaa × Sika", "Akoma × Kete", "Bese × Nsaa"]
  expect summary_of(tab) == [
    "On average, these 5 crosses are 3.13% related.",
    "5.5",
    "5.2",
    "1,650 kg/ha",
    "1.29 g",
    "7.2",
  ]
  expect sheet_text(tab).lines() == [
    `Parent,Other parent,Pollinate in,Relatedness,Concerns`,
    `Akoma,Nsaa,"April, May and June",unrelated,`,
    `Sankofa,Kete,"May, June, July and August",3.13% related,`,
    `Nsaa,Sika,"March, April, May and June",3.13% related,`,
    `Akoma,Kete,"April, May, June, July and August",3.13% related,`,
    `Bese,Nsaa,"March, April, May and June",6.25% related,`,
    `Average of the plan,,,3.13% related,`,
  ]
}
