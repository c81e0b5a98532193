import test_tabs { BrowserTab, css, open_tab }

with test_tabs

fn open_family_tree() -> BrowserTab {
  tab = open_tab("/")
  tab.click("Family tree")
  tab
}

test "the last two trees that were picked have their lines traced" {
  tab = open_family_tree()
  for name in ["Sika", "Mako", "Nsaa", "Nsaa"] { tab.click("Pick {name}") }
  expect tab.texts(css(".node.side-first")) == ["Iquitos", "Guiana", "Offin", "Mako"]
  expect tab.texts(css(".node.side-second")) == ["Purús", "Ankobra", "Nsaa"]
  expect tab.texts(css(".node.side-shared")) == ["Parinari", "Criollo", "Birim"]
  expect tab.texts(css(".kinship")) == ["31.25% related. Their nearest shared ancestor is Birim."]

  // Mako and Offin have two parents each.
  expect tab.count(css(".side-first .link")) == 4
}

test "a link runs from the parent down to its seedling" {
  tab = open_family_tree()
  tab.press_in("Pick Nsaa", "enter")

  // Birim is sixth in the second row, and Nsaa is seventh in the third.
  expect tab.attribute(css(".node:has([aria-label='Pick Nsaa'])"), "transform")
    == "translate(535 290)"
  expect tab.count(css(".side-second .link[d^='M453 202'][d$='535 271']")) == 1
}

test "each unknown parent is drawn" {
  tab = open_family_tree()
  expect tab.count(css(".missing")) == 4
  expect tab.count(css(".link")) == 24 * 2 - 4
}

test "a recorded mother is to the left of a recorded father, as the key says" {
  for id in farm.all_ids {
    parents = farm.records.parents(id)
    if parents.mother is :tree(mother) and parents.father is :tree(father) {
      expect place(mother).x < place(father).x
    }
  }
}
