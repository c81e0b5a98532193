import test_tabs { BrowserTab, css, open_tab, role }
import ../clicking { choose }
import ../entering { correct }
import ../reading { chosen_pair }

with test_tabs

fn answers(tab: BrowserTab) -> List<Text> {
  List.filled_by(
    tab.count(css(".checks li")),
    at => tab.attribute(css(".checks li:nth-child({at + 1}) .answer"), "aria-label") else "",
  )
}

test "a square shows its pair, clause by clause" {
  tab = open_tab("/")
  tab.click("Mako × Bese: ruled out by clause B, 6.25% related")
  expect chosen_pair(tab) == "Mako × Bese"
  expect tab.texts(css(".ruling strong")) == ["Ruled out by clause B"]
  expect answers(tab) == ["Met", "Broken", "Met", "Met"]
  expect tab.texts(css(".reason")) == [
    "Bese has black pod resistance of 7. Mako has yield of 1,750 kg/ha.",
    "They flower together for 1 month, and need 3.",
    "6.25% related. The limit is 12.5%.",
    "Mako has swollen shoot tolerance of 8. Bese has swollen shoot tolerance of 4.",
  ]
  expect tab.texts(css(".kinship")) == ["6.25% related. Their nearest shared ancestor is Parinari."]
  expect not tab.is_visible(css(".flag"))
}

test "a pair's average keeps its half, and follows a correction" {
  set_time_limit(120s)
  tab = open_tab("/")
  correct(tab, "Dua", [("Yield", "1,699")])
  for step in ["Crosses", "Add a clause", "The pair's average"] { tab.click(step) }
  choose(tab, "Fofo", "Dua")
  expect tab.texts(css(".reason"))[4]
    == "Their yield averages 1,424.5 kg/ha, and needs 1,700 kg/ha."
  tab.type("What's averaged", "Bean weight")
  choose(tab, "Fofo", "Akoma")
  expect tab.texts(css(".reason"))[4] == "Their bean weight averages 1.025 g, and needs 1.10 g."
}

test "the two trees' scores and flowering are drawn side by side" {
  tab = open_tab("/")
  choose(tab, "Tabono", "Nsaa")
  expect tab.texts(css(".first .level")) == ["6", "9", "1,600 kg/ha", "1.25 g", "5"]
  expect tab.texts(css(".second .level")) == ["3", "5", "1,700 kg/ha", "1.50 g", "9"]
  expect (tab.attribute(css(".scores > :first-child .second .bar"), "style") else "").contains(
    "33%"
  )
  expect tab.texts(css(".months > :has(.first.open)")).join("") == "JFOND"
  expect tab.texts(css(".months > :has(.second.open)")).join("") == "FMAMJ"
  expect tab.texts(css(".months .shared")) == ["F"]
}

test "a full bar is a yield of 3,000 kg/ha, or a bean of 2.00 g" {
  tab = open_tab("/")
  choose(tab, "Dua", "Nsaa")
  for bar in [":nth-child(3) .first .bar", ":nth-child(4) .second .bar"] {
    expect (tab.attribute(css(".scores > {bar}"), "style") else "").contains("75%")
  }
}

test "unknown ancestry is named, and isn't called unrelated" {
  tab = open_tab("/")
  choose(tab, "Owia", "Wawa")
  expect answers(tab) == ["Met", "Met", "Can't tell", "Met"]
  expect tab.texts(css(".kinship")) == ["Relatedness unknown. No shared ancestor is on record."]
  expect tab.texts(css(".flag")) == [
    "The records lack Afram's father and Wawa's father. These two may be closer kin than they seem.",
  ]
}

test "the arrow keys step over the diagonal, and stop at the edge" {
  tab = open_tab("/")
  tab.click("Akoma × Aya: ruled out by clause C, 50% related")
  tab.press("left")
  expect chosen_pair(tab) == "Akoma × Denkyem"
  tab.press("left")
  tab.press("up")
  expect chosen_pair(tab) == "Akoma × Denkyem"
  tab.press("down")
  expect tab.is_focused(role(:button, "Aya × Denkyem: ruled out by clause A, 37.5% related"))
  tab.press("right")
  tab.press("right")
  expect chosen_pair(tab) == "Aya × Bese"
}

test "a parent can be picked by name, but not as its own partner" {
  tab = open_tab("/")
  tab.type("First parent", "Sika")
  tab.type("Second parent", "Kete")
  expect chosen_pair(tab) == "Sika × Kete"
  expect tab.texts(css("option[disabled]")) == ["Kete", "Sika"]
}
