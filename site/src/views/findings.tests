import test_tabs { BrowserTab, css, open_tab }
import ../clicking { choose }
import ../entering
import ../reading { at_first, ruling, totals }

with test_tabs

fn look_into(first: Str, second: Str) -> BrowserTab {
  tab = open_tab("/")
  choose(tab, first, second)
  tab.click("Family tree")
  tab
}

test "naming a parent settles an unsure cross, one way or the other" {
  tab = look_into("Owia", "Denkyem")
  expect ruling(tab) == "Unsure on clause C: Relatedness unknown."
  tab.type("Afram's father", "Criollo")
  expect ruling(tab) == "Permitted: Unrelated."
  expect not tab.is_visible(css(".flag"))

  // Amelonado would make up half of Denkyem and a quarter of Owia.
  tab.type("Afram's father", "Amelonado")
  expect ruling(tab) == "Permitted: 12.5% related."
  expect tab.count(css(".link.found")) == 1 and tab.count(css(".missing")) == 3

  tab.type("Afram's father", "Unknown")
  expect ruling(tab) == "Unsure on clause C: Relatedness unknown."
  expect totals(tab) == at_first
}

test "a parent with unknown ancestry passes the flag on" {
  tab = look_into("Hene", "Nsaa")
  tab.type("Hene's mother", "Volta")
  expect tab.has_text(css(".flag"), "The records lack Hene's father.")
  tab.type("Hene's father", "Owia")
  expect tab.has_text(css(".flag"), "The records lack Afram's father.")
  tab.type("Hene's father", "Nsaa")
  expect ruling(tab) == "Ruled out by clause C: 56.25% related."
}

test "only trees of an earlier generation are offered" {
  tab = look_into("Owia", "Denkyem")
  expect tab.texts(css(".gaps label:first-child option")).join(" ")
    == "Unknown Amelonado Nanay Scavina Iquitos Parinari Guiana Criollo Purús"
}

test "a finding is saved, and can be undone" {
  tab = look_into("Owia", "Denkyem")
  tab.type("Wawa's father", "Fofo")
  tab.type("Wawa's father", "Mako")
  tab.click("Undo")
  tab.reload()
  tab.click("Family tree")
  expect tab.value("Wawa's father") == "{farm.id_of("Fofo")}"
}

test "setting a parent back to unknown forgets no other" {
  tab = look_into("Hene", "Nsaa")
  tab.type("Wawa's father", "Fofo")
  tab.type("Hene's mother", "Volta")
  tab.type("Hene's father", "Nsaa")
  tab.type("Hene's mother", "Unknown")
  expect tab.value("Hene's mother") == ""
  expect tab.value("Hene's father") == "{farm.id_of("Nsaa")}"
  expect tab.value("Wawa's father") == "{farm.id_of("Fofo")}"
  expect ruling(tab) == "Ruled out by clause C: At least 56.25% related."
  expect tab.has_text(css(".flag"), "The records lack Hene's mother.")
}

test "the reasons, and the trees that fit a clause, follow a named parent" {
  tab = look_into("Wawa", "Mako")
  tab.click("Edit clause D")
  tab.type("Either parent, quality 1", "Ancestry from")
  tab.type("Either parent, quality 1: founder", "Criollo")
  expect tab.texts(css(".fitting"))
    == ["5 trees fit: Mako, Nsaa, Tabono, Nsoroma and Kete. Owia, Wawa and Hene might."]

  // Wawa gets 50% from Mako itself, and half of the 6.25% that Bese shares with Mako.
  tab.type("Wawa's father", "Mako")
  expect tab.texts(css(".fitting"))
    == ["6 trees fit: Mako, Nsaa, Wawa, Tabono, Nsoroma and Kete. Owia and Hene might."]
  expect tab.texts(css(".reason"))[2..] == [
    "53.13% related. The limit is 12.5%.",
    "Wawa has Criollo ancestry. Mako has Criollo ancestry.",
  ]
  expect tab.texts(css(".kinship")) == ["53.13% related. Mako is an ancestor of the other."]
}

test "a parent of both trees is among their nearest shared ancestors" {
  tab = look_into("Wawa", "Hene")
  tab.type("Wawa's father", "Nanay")
  tab.type("Hene's mother", "Nanay")
  tab.type("Hene's father", "Denkyem")

  // Nanay is also a parent of Pra, who's a grandparent of both.
  expect tab.texts(css(".kinship"))
    == ["46.88% related. Their nearest shared ancestors are Nanay, Scavina and Pra."]
}

test "the family tree says where an added tree's parents are changed, while there is one" {
  tab = open_tab("/")
  tab.click("Family tree")
  expect not tab.screen().contains("added tree")
  entering.add_tree(tab, "Adepa", "Sika", "Kete")
  tab.click("Family tree")
  expect tab.is_visible("To change an added tree's parents, correct it in the Trees tab.")
  tab.click("Undo")
  expect not tab.screen().contains("added tree")
}
