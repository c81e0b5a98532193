import test_tabs { BrowserTab, css, open_tab }
import ../clicking { choose, open_season, plan_cross, sheet_text, summary_of }
import ../entering { add_tree, correct }

with test_tabs

fn open_with_suggestions() -> BrowserTab {
  tab = open_tab("/")
  open_season(tab)
  tab.click("Suggest crosses")
  tab
}

test "a plan has a summary, which is read in order before its crosses, and an empty one has none" {
  tab = open_tab("/")
  expect summary_of(tab).is_empty() and not tab.is_visible(css(".summary"))
  tab.click("Suggest crosses")
  expect tab.texts(css(".summary :is(p, dt, dd), .planned-cross:first-child .link")) == [
    "On average, these 5 crosses are 4.06% related.",
    "The parents' mean scores",
    "Black pod resistance",
    "6",
    "Swollen shoot tolerance",
    "5.5",
    "Yield",
    "1,685 kg/ha",
    "Bean weight",
    "1.20 g",
    "Flavour",
    "6.5",
    "Akoma × Kete",
  ]

  tab.click("Undo")
  expect not tab.is_visible(css(".summary"))
}

test "a tree counts once for each cross that it's in, and a free place doesn't count" {
  tab = open_with_suggestions()
  tab.click("Drop Denkyem × Fofo")
  expect summary_of(tab) == [
    "On average, these 4 crosses are 3.52% related.",
    "5.9",
    "5.8",
    "1,725 kg/ha",
    "1.25 g",
    "6.6",
  ]

  plan_cross(tab, "Sika", "Kete")
  swapped = summary_of(tab)
  expect swapped
    == ["On average, these 5 crosses are 5% related.", "5.9", "5.9", "1,765 kg/ha", "1.26 g", "6.6"]
  tab.type("Places this season", "12 crosses")
  expect summary_of(tab) == swapped
  tab.reload()
  expect summary_of(tab) == swapped
}

test "one cross is summed up by itself" {
  tab = open_tab("/")
  plan_cross(tab, "Sika", "Kete")
  expect summary_of(tab)
    == ["This cross is 10.94% related.", "6", "6.5", "1,925 kg/ha", "1.30 g", "6.5"]
}

test "the mean is taken before any rounding" {
  tab = open_tab("/")
  tab.click("Use clause D")
  plan_cross(tab, "Akoma", "Nsaa")
  expect summary_of(tab)[0] == "This cross is unrelated."
  plan_cross(tab, "Akoma", "Kete")
  expect summary_of(tab) == [
    "On average, these 2 crosses are 1.56% related.",
    "5.8",
    "5.3",
    "1,600 kg/ha",
    "1.29 g",
    "6.8",
  ]
  expect tab.texts(css(".planned-cross small")) == ["Unrelated", "3.13% related"]
}

test "a cross counts in any order, with its newest figures, and whatever its concerns" {
  set_time_limit(120s)
  tab = open_tab("/")
  pairs = [("Fofo", "Dua"), ("Sika", "Kete")]
  first = each(0, 1)
  for (a, b) in [pairs[first], pairs[1 - first]] { plan_cross(tab, a, b) }
  headline = "On average, these 2 crosses are 10.16% related."
  expect summary_of(tab) == [headline, "6.3", "6.3", "1,813 kg/ha", "1.18 g", "5.8"]

  correct(tab, "Dua", [("Yield", "1,699")])
  for step in ["Change Fofo", "Retire"] { tab.click(step) }
  expect summary_of(tab) == [headline, "6.3", "6.3", "1,675 kg/ha", "1.18 g", "5.8"]
  expect tab.texts(css(".concern")) == ["Fofo is retired", "Ruled out by clause A"]
}

test "the summary follows an added tree's parents" {
  set_time_limit(120s)
  tab = open_tab("/")
  add_tree(tab, "Adepa", "Sika", "Kete")
  plan_cross(tab, "Sankofa", "Adepa")
  plan_cross(tab, "Nsaa", "Sika")
  means: List<Text> = ["6.5", "5.8", "1,869 kg/ha", "1.27 g", "7"]
  expect summary_of(tab) == [Text("On average, these 2 crosses are 7.81% related.")] + means
  correct(tab, "Adepa", [("Father", "Sankofa")])
  expect summary_of(tab) == [Text("On average, these 2 crosses are 36.72% related.")] + means
}

test "unknown ancestry is flagged in the summary, until the missing parent is named" {
  tab = open_tab("/")
  plan_cross(tab, "Denkyem", "Owia", button: "Plan it anyway")
  expect summary_of(tab)[0] == "The relatedness of this cross is unknown."
  expect tab.has_text(css(".doubt"), "Some ancestry is unknown")
  plan_cross(tab, "Sika", "Kete")
  expect summary_of(tab)[0] == "On average, these 2 crosses are at least 5.46% related."
  expect tab.is_visible(css(".doubt"))

  // Criollo is no relation of Denkyem, so this only closes the gap.
  tab.click("Family tree")
  tab.type("Afram's father", "Criollo")
  expect summary_of(tab)[0] == "On average, these 2 crosses are 5.47% related."
  expect not tab.is_visible(css(".doubt"))
}

test "the field sheet ends with the mean of the plan as it is now" {
  tab = open_with_suggestions()
  expect sheet_text(tab).lines()[6..] == ["Average of the plan,,,4.06% related,"]
  tab.click("Drop Denkyem × Fofo")
  expect sheet_text(tab).lines()[5..] == ["Average of the plan,,,3.52% related,"]
}

test "the field sheet calls a plan unrelated only if none of its ancestry is unknown" {
  tab = open_tab("/")
  tab.click("Use clause D")
  plan_cross(tab, "Akoma", "Nsaa")
  expect sheet_text(tab).lines().last() == "Average of the plan,,,unrelated,"
  plan_cross(tab, "Denkyem", "Owia", button: "Plan it anyway")
  expect sheet_text(tab).lines().last() == "Average of the plan,,,relatedness unknown,"
  expect summary_of(tab)[0] == "The average relatedness of these 2 crosses is unknown."
}

test "the summary follows another tab's change to the plan" {
  (watcher, planner) = (open_with_suggestions(), open_tab("/"))
  choose(planner, "Denkyem", "Fofo")
  planner.click("Drop from this season")
  expect watcher.texts(css(".headline")) == ["On average, these 4 crosses are 3.52% related."]
}

test "the summary fits a narrow phone, with each mean under its label" {
  set_time_limit(120s)
  tab = open_tab("/")
  tab.resize(320, 740)
  plan_cross(tab, "Denkyem", "Owia", button: "Plan it anyway")
  open_season(tab)
  tab.click("Suggest crosses")
  for part in ["html", ".summary"] { expect not tab.overflows_horizontally(css(part)) }

  (labels, means) = (tab.bounding_boxes(css(".summary dt")), tab.bounding_boxes(css(".summary dd")))
  expect means.size == 5
  for at, mean in means { expect mean.x == labels[at].x and mean.y > labels[at].y }
}
