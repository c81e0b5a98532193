import test_tabs { BrowserTab, css, open_tab }
import ../register { Register }
import ../samples { add_seedling, inbred_line }
import ../storing { open_with }

with test_tabs

fn open_family_tree() -> BrowserTab {
  tab = open_tab("/")
  tab.click("Family tree")
  tab
}

test "the last two trees that were picked have their lines traced" {
  tab = open_family_tree()
  for name in ["Sika", "Mako", "Nsaa", "Nsaa"] { tab.click("Pick {name}") }
  expect tab.texts(css(".node.side-first")) == ["Iquitos", "Guiana", "Offin", "Mako"]
  expect tab.texts(css(".node.side-second")) == ["Purús", "Ankobra", "Nsaa"]
  expect tab.texts(css(".node.side-shared")) == ["Parinari", "Criollo", "Birim"]
  expect tab.texts(css(".kinship")) == ["31.25% related. Their nearest shared ancestor is Birim."]

  // Mako and Offin have two parents each.
  expect tab.count(css(".side-first .link")) == 4
}

test "a link runs from the parent down to its seedling" {
  tab = open_family_tree()
  tab.press_in("Pick Nsaa", "enter")

  // Birim is sixth in the second row, and Nsaa is seventh in the third.
  expect tab.attribute(css(".node:has([aria-label='Pick Nsaa'])"), "transform")
    == "translate(535 290)"
  expect tab.count(css(".side-second .link[d^='M453 202'][d$='535 271']")) == 1
}

test "each unknown parent is drawn" {
  tab = open_family_tree()
  expect tab.count(css(".missing")) == 4
  expect tab.count(css(".link")) == 24 * 2 - 4
}

test "a recorded mother is to the left of a recorded father, as the key says" {
  across = family_layout.places(Register()).values().map(it => it.x)
  for id in farm.all_ids {
    parents = farm.records.parents(id)
    if parents.mother is :tree(mother) and parents.father is :tree(father) {
      expect across[mother] < across[father]
    }
  }
}

test "an added tree is traced, with a solid link from each parent and its gaps drawn" {
  var register = Register()
  add_seedling(edit register, "Adepa", "Kete", "Kete")
  add_seedling(edit register, "PA 150*", "Adepa", "Unknown")
  tab = open_with(register)
  for step in ["Family tree", "Pick PA 150*"] { tab.click(step) }
  expect tab.texts(css(".node.chosen")) == ["Dua", "PA 150*"]
  expect tab.texts(css(".node.side-second")).has("Adepa")
  expect tab.count(css(".missing")) == 5 and tab.count(css(".link.found")) == 0

  // Adepa is at 550, and its mother's link comes in on the left.
  expect tab.count(css(".link[d^='M535 458'][d$='536 533']")) == 1
  expect tab.count(css(".link[d^='M535 458'][d$='564 533']")) == 1
  expect tab.count(css(".link[d^='M550 586'][d$='536 661']")) == 1
}

test "each tree is below its parents, and no names overlap or are cut off" {
  set_time_limit(120s)
  register = each(inbred_line(16), samples.long_names("W"), samples.long_names("🌳"))
  tab = open_with(register)
  tab.click("Family tree")
  (frame, boxes) = (tab.bounding_box(css(".family")), tab.bounding_boxes(css(".node text")))
  expect boxes.size == 48
  for id, box in boxes {
    expect not boxes[..id].any(other => other.overlaps(box))
    expect frame.x <= box.x and box.x + box.width <= frame.x + frame.width
    expect box.y + box.height <= frame.y + frame.height
    for role in Role.all {
      if register.parents(id).get(role) is :tree(parent) {
        expect boxes[parent].y + box.height < box.y
      }
    }
  }
}

test "a link that skips a row doesn't go behind any pod" {
  points = family_layout.places(samples.long_names("W")).values()
  role = each(Role.mother, Role.father)
  for child in points[32..35] {
    for parent in points {
      lane = family_layout.lane(parent, child, role)
      expect points.all(it => (it.x - lane).abs() > 19)
    }
  }
}
