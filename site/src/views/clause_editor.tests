import random
import test_tabs { BrowserTab, css, open_tab }
import ../farm
import ../reading { at_first, totals }

with test_tabs

fn sentence(tab: BrowserTab, at: Int) -> Text { tab.texts(css(".sentence"))[at] }

test "the grid follows the limit on relatedness" {
  tab = open_tab("/")
  tab.click("Edit clause C")
  tab.type("Most relatedness", "4")
  expect sentence(tab, 2) == "The pair are at most 25% related."
  expect totals(tab) == "18 permitted 10 unsure 92 ruled out"
}

test "a clause can be about both parents instead" {
  tab = open_tab("/")
  tab.click("Edit clause A")
  tab.click("One and the other")
  expect tab.is_disabled("Undo")
  tab.click("Both")
  expect sentence(tab, 0) == "Both parents have black pod resistance of 7 or more."
  expect totals(tab) == "1 permitted 2 unsure 117 ruled out"
}

test "each half has its own qualities, and lists the trees that fit it" {
  tab = open_tab("/")
  tab.click("Edit clause A")
  tab.type("One parent, quality 1: level", "9")
  tab.click("The other: add a quality")
  tab.type("The other, quality 2", "No ancestry from")
  tab.type("The other, quality 2: founder", "Scavina")
  expect sentence(tab, 0)
    == "One parent has black pod resistance of 9 or more, and the other has yield of 1,700 kg/ha or more and no Scavina ancestry."
  expect tab.texts(css(".fitting")) == ["Only Fofo fits.", "3 trees fit: Mako, Nsaa and Kete."]

  tab.click("The other, quality 1: remove")
  expect tab.value("The other, quality 1: founder") == "{farm.id_of("Scavina")}"
  expect tab.texts(css(".fitting"))[1] == "3 trees fit: Mako, Nsaa and Kete. Owia and Hene might."

  // The last quality can't be removed.
  expect not tab.is_visible("The other, quality 1: remove")
}

test "another measure starts at a level on its own scale" {
  tab = open_tab("/")
  tab.click("Edit clause D")
  tab.type("Either parent, quality 1", "Yield")
  expect tab.value("Either parent, quality 1: level") == "1700"
  tab.type("Either parent, quality 1: bound", "at most")
  tab.type("Either parent, quality 1: level", "1100")
  expect sentence(tab, 3) == "Either parent has yield of 1,100 kg/ha or less."
  expect tab.texts(css(".fitting")) == ["No tree is known to fit."]

  tab.type("Either parent, quality 1", "Flowers in")
  tab.type("Either parent, quality 1: month", "January")
  expect tab.texts(css(".fitting")) == ["2 trees fit: Tabono and Hene."]
}

test "a new clause opens for editing" {
  tab = open_tab("/")
  tab.click("Add a clause")
  tab.click("The pair's average")
  tab.type("What's averaged", "Flavour")
  expect sentence(tab, 4) == "The pair's average flavour is 7 or more."
  expect totals(tab) == "5 permitted 1 unsure 114 ruled out"
}

// Drags a slider's thumb through these fractions of its length.
fn drag(tab: BrowserTab, slider: Str, stops: [F64]) {
  length = tab.bounding_box(slider).width - 16.0
  for at, stop in stops {
    tab.point_at(slider, 8.0 + stop * length, 8.0)
    if at == 0 { tab.pointer_down() }
  }

  tab.pointer_up()
}

test "one drag of a slider is one step to undo, and the next drag is another" {
  tab = open_tab("/")
  tab.click("Edit clause B")
  slider = "Least months together"
  drag(tab, slider, [0.4, 1.0, 0.6])
  drag(tab, slider, [0.6, 0.2, 0.0])
  expect tab.value(slider) == "1"
  tab.click("Undo")
  expect tab.value(slider) == "4"
  tab.click("Undo")
  expect tab.value(slider) == "3" and tab.is_disabled("Undo")
}

test "a clause stays about the same parents while its qualities change" {
  tab = open_tab("/")
  tab.click("Edit clause D")
  tab.click("Both")
  tab.type("Each parent, quality 1", "Ancestry from")
  tab.type("Each parent, quality 1: founder", "Guiana")
  expect sentence(tab, 3) == "Both parents have Guiana ancestry."
  tab.click("One and the other")
  tab.type("The other, quality 1", "Fully recorded ancestry")
  expect sentence(tab, 3)
    == "One parent has Guiana ancestry, and the other has fully recorded ancestry."
  tab.click("Either")
  expect sentence(tab, 3) == "Either parent has Guiana ancestry."
}

test "a clause that's switched off stays off while it's edited" {
  tab = open_tab("/")
  tab.click("Use clause C")
  tab.click("Edit clause C")
  tab.type("Most relatedness", "4")
  expect sentence(tab, 2) == "The pair are at most 25% related."
  expect not tab.is_checked("Use clause C")
  tab.click("Edit clause C")
  expect not tab.is_visible("Most relatedness")
}

test "changing or removing one quality leaves those on each side of it" {
  tab = open_tab("/")
  tab.click("Edit clause D")
  for _ in 0..2 { tab.click("Either parent: add a quality") }
  tab.type("Either parent, quality 2: level", "4")
  expect sentence(tab, 3)
    == "Either parent has swollen shoot tolerance of 6 or more, black pod resistance of 4 or more and yield of 1,700 kg/ha or more."
  tab.click("Either parent, quality 2: remove")
  expect sentence(tab, 3)
    == "Either parent has swollen shoot tolerance of 6 or more and yield of 1,700 kg/ha or more."
}

test "a look at Either and Both doesn't lose the second half" {
  tab = open_tab("/")
  for step in ["Edit clause A", "Either", "Both", "One and the other"] { tab.click(step) }
  expect sentence(tab, 0)
    == "One parent has black pod resistance of 7 or more, and the other has yield of 1,700 kg/ha or more."
  expect totals(tab) == at_first
}

// What the first clause asks of one tree, and of the other if it has a second half.
fn halves(tab: BrowserTab) -> (Text, Text?) {
  var words = sentence(tab, 0)
  for opening in ["Either parent has ", "Both parents have ", "One parent has "] {
    words = words.replace(opening, "")
  }

  (first, second) = words[..words.size - 1].cut_text(", and the other has ")
  (Text(first), second.map(it => Text(it)))
}

type Edit = scope(Scope) | add_to_first | add_to_last | undo | redo | either_in_another_tab

const every_edit: List<Edit> = Scope.all.map(it => Edit.scope(it))
  + [Edit.add_to_first, :add_to_last, :undo, :redo, :either_in_another_tab]

fn expect_halves_to_last(edits: [Edit]) {
  tab = open_tab("/")
  tab.click("Edit clause A")
  var latest_second = halves(tab).1
  for step in edits + [Edit.scope(:both), :scope(:one_and_other)] {
    first = halves(tab).0
    match step {
      :scope(scope) => {
        tab.click(scope.label)
        expect halves(tab) == (first, if scope == :one_and_other { latest_second } else { none })
      }
      :add_to_first => tab.click(css(".segmented + .profile > header button"))
      :add_to_last => tab.click(css(".profile:last-child > header button"))
      :undo => tab.press("ctrl+z")
      :redo => tab.press("ctrl+shift+z")
      :either_in_another_tab => {
        other = open_tab("/")
        for label in ["Edit clause A", "Either"] { other.click(label) }
        other.close()
      }
    }

    if halves(tab).1 is some(second) { latest_second = second }
  }
}

// A run takes seconds, so it tries a few seeds.
test "choosing who a clause is about leaves each half as it last was" {
  set_time_limit(120s)
  var rng = random.new(each(0..8))
  expect_halves_to_last(List.filled_by(12, _ => copy every_edit[rng.below(every_edit.size)]))
}

test "the second half comes back as it last was, whatever took it away" {
  set_time_limit(120s)
  expect_halves_to_last([:add_to_last, :scope(:either), :add_to_first])
  expect_halves_to_last([:scope(:either), :scope(:one_and_other), :add_to_last, :undo, :undo])
  expect_halves_to_last([:add_to_last, :either_in_another_tab])
}

test "a second half stays with its own clause, even if that's moved" {
  tab = open_tab("/")
  for step in ["Edit clause A", "Either"] { tab.click(step) }
  tab.press_in("Move clause A", "space")
  for key in ["down", "space"] { tab.press(key) }
  tab.click("One and the other")
  expect sentence(tab, 1).ends_with("the other has yield of 1,700 kg/ha or more.")
  for step in ["Edit clause D", "One and the other"] { tab.click(step) }
  expect sentence(tab, 3).ends_with("the other has black pod resistance of 7 or more.")
}

test "a drag that ends where it began leaves nothing to undo" {
  tab = open_tab("/")
  tab.click("Edit clause B")
  drag(tab, "Least months together", [0.4, 1.0, 0.4])
  expect tab.value("Least months together") == "3" and tab.is_disabled("Undo")
}

// Every version of the clauses that Undo and Redo should reach, and which of them is showing.
data Versions { all: List<List<Text>>, at: Int = 0 }

fn Versions.note(edit self, showing: List<Text>) {
  if showing == @all[@at] { return }
  @all = @all[..@at + 1] + [showing]
  @at += 1
}

fn clauses_showing(tab: BrowserTab) -> List<Text> {
  tab.texts(css(".sentence")) + tab.texts(css(".off .sentence"))
}

test "Undo and Redo have a step for just the drags and presses that changed something" {
  set_time_limit(120s)
  (seed, letter, slider) = each(
    (0, "A", "The other, quality 1: level"),
    (1, "B", "Least months together"),
    (2, "C", "Most relatedness"),
    (3, "D", "Either parent, quality 1: level"),
  )

  var rng = random.new(seed)
  tab = open_tab("/")
  tab.click("Edit clause {letter}")
  var versions = Versions { all: [clauses_showing(tab)] }
  for _ in 0..24 {
    match rng.below(6) {
      0 => if versions.at > 0 {
        tab.press("ctrl+z")
        versions.at -= 1
      }
      1 => if versions.at < versions.all.size - 1 {
        tab.click("Redo")
        versions.at += 1
      }
      2 => {
        tab.click("Use clause A")
        versions.note(clauses_showing(tab))
      }
      else => {
        // With only two places to stop, a drag often ends where the last one did.
        drag(tab, slider, [0.5, F64(rng.below(2))])
        versions.note(clauses_showing(tab))
      }
    }

    expect clauses_showing(tab) == versions.all[versions.at]
    expect tab.is_enabled("Undo") == (versions.at > 0)
    expect tab.is_enabled("Redo") == (versions.at < versions.all.size - 1)
  }

  for earlier in reverse versions.all[..versions.at] {
    tab.click("Undo")
    expect clauses_showing(tab) == earlier
  }

  expect tab.is_disabled("Undo")
}

test "the sliders reach every yield and bean weight that can be recorded" {
  tab = open_tab("/")
  tab.click("Edit clause D")
  slider = "Either parent, quality 1: level"
  for (topic, lowest, highest) in [("Yield", "500", "3000"), ("Bean weight", "50", "200")] {
    tab.type("Either parent, quality 1", topic)
    expect tab.attribute(slider, "min") == lowest and tab.attribute(slider, "max") == highest
  }
}
