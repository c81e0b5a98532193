import test_tabs { css, open_tab, role }
import ../clicking { look_up }
import ../reading { totals }
import ../register { Register }
import ../samples { add_seedling, inbred_line }
import ../storing { open_with }

with test_tabs

test "each tree is listed with its parents, its scores and how many partners it has" {
  tab = open_tab("/")
  tab.click("Trees")
  expect tab.texts(css("tbody tr:nth-child(5) td:not(:has(button))"))
    == ["Fofo", "Tano × Offin", "9", "6", "1,150 kg/ha", "0.95 g", "6", "Apr–Sep", "4"]
  expect tab.texts(css("tbody .badge")).join(" ") == "1 2 2 1 4 2 2 0 2 2 2 0 0 2 4 0"
  expect tab.texts(css("td:has(.gap)")) == ["Offin × Afram", "Bese × unknown", "unknown × unknown"]
}

test "each column sorts by its own figures" {
  tab = open_tab("/")
  tab.click("Trees")
  for (heading, last) in [
    ("Black pod", "Fofo"), ("Swollen shoot", "Tabono"), ("Yield", "Dua"), ("Bean", "Nsaa"),
    ("Flavour", "Nsaa"), ("In flower", "Hene"),
  ] {
    tab.click(role(:button, heading))
    expect tab.texts(css("tbody strong"))[15] == last
  }
}

test "sixteen inbred seedlings count everywhere that the farm's trees do" {
  set_time_limit(120s)
  tab = open_with(inbred_line(16))
  expect totals(tab) == "83 permitted 23 unsure 390 ruled out"
  expect look_up(tab, "S15", "S16") == "194 Ruled out by clause C: 194.12% related."
  expect look_up(tab, "Dua", "S16") == "10 Permitted: 9.9% related."
  tab.click("Trees")
  expect tab.texts(css("tbody strong"))[16..] == List.filled_by(16, at => Text("S{at + 1}"))
  tab.click(role(:button, "Yield"))
  expect tab.texts(css("tbody strong"))[31] == "Dua"
}

test "a distant relative doesn't show as 0%" {
  var register = Register()
  for at in 1..=6 {
    add_seedling(edit register, "S{at}", if at == 1 { "Kete" } else { "S{at - 1}" }, "Amelonado")
  }

  expect look_up(open_with(register), "Fofo", "S6") == "<1 Permitted: 0.29% related."
}
