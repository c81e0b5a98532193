// A removed tree's id goes to the next one that's added, and so may its name.
import random { Rng }
import test_tabs { css, open_tab }
import ../clicking { open_season, plan_cross }
import ../entering { add_tree, begin_tree, type_seedling }
import ../register { Added, Register }
import ../rules/clause { Pair }
import ../rules/pedigree { Parent }
import ../rules/tree { Level, Tree }
import ../samples
import ../storing { open_with, saved, store_work }
import ../workspace { Workspace }

with test_tabs

// A yield of its own tells which tree it really is.
fn add_with_yield(edit register: Register, name: Str, harvest: Level) {
  samples.add_seedling(edit register, name, "Sika", "Kete")
  latest = copy register.added[register.added.size - 1]
  register.amend(Added { ..latest, tree: Tree { ..latest.tree, harvest } })
}

fn first_trees() -> Register {
  var register = Register()
  add_with_yield(edit register, "Adepa", 1001)
  add_with_yield(edit register, "Boa", 1002)
  register
}

// Removes some of the latest trees, and then adds others, which may be their namesakes.
fn replace_at_random(edit rng: Rng, take register: Register) -> Register {
  for _ in 0..rng.below(3) {
    register.remove(register.added[register.added.size - 1].tree.id)
  }

  for count in 0..1 + rng.below(2) {
    free =
      ["Adepa", "Boa", "Cedi", "Other"].filter(name => register.added.all(it => it.name != name))
    add_with_yield(edit register, free[rng.below(2) * (free.size - 1)], 2001 + count)
  }

  register
}

fn yield_of(register: Register, parent: Parent) -> Level? {
  if parent is :tree(id) { register.tree(id)?.harvest } else { none }
}

test "whatever another tab removes and adds, a tree is saved just when its chosen parents remain" {
  set_time_limit(120s)
  seed = each(0..16)
  var rng = random.new(seed)
  tab = open_with(first_trees())
  choices = [("Dua", 2250), ("Adepa", 1001), ("Boa", 1002)]
  (first, second) = (rng.below(3), rng.below(3))
  (mother, father) = (choices[first], choices[second])
  if first < second {
    tab.click("Use clause C")
    tab.click("Use clause A")
    plan_cross(tab, mother.0, father.0)
    open_season(tab)
    tab.click("Record a seedling of {mother.0} × {father.0}")
    type_seedling(tab, "Kid")
  } else {
    begin_tree(tab, "Kid", mother.0, father.0)
  }

  theirs = samples.work_with(replace_at_random(edit rng, first_trees()))
  store_work(tab, theirs, is_heard: seed % 2 == 0)
  tab.click("Save")

  remaining = theirs.register.trees().map(it => it.harvest)
  expect tab.is_visible(css("#tree-mother-note.problem")) == not remaining.has(mother.1)
  expect tab.is_visible(css("#tree-father-note.problem")) == not remaining.has(father.1)
  if remaining.has(mother.1) and remaining.has(father.1) {
    register = saved(tab).register
    parents = register.parents(samples.id_in(register, "Kid"))
    expect yield_of(register, parents.mother) == mother.1
    expect yield_of(register, parents.father) == father.1
  } else {
    expect saved(tab) == theirs and tab.value("Name") == "Kid"
  }
}

test "no button acts on a tree that has only just taken the place of the one that's showing" {
  set_time_limit(120s)
  steps: List<Text> = each(
    ["Trees", "Change Boa", "Remove"],
    ["Trees", "Change Boa", "Retire"],
    ["Plan for this season"],
  )

  tab = open_with(first_trees())
  tab.click("Use clause C")
  tab.type("First parent", "Boa")
  var theirs = saved(tab)
  theirs.register.remove(33)
  add_with_yield(edit theirs.register, each("Boa", "Other"), 2001)
  store_work(tab, theirs, is_heard: false)
  for step in steps { tab.click(step) }
  expect saved(tab) == theirs
}

test "Restore doesn't act on a retired tree that has only just taken its tree's place" {
  set_time_limit(120s)
  tab = open_tab("/")
  add_tree(tab, "Boa", "Sika", "Kete")
  for step in ["Change Boa", "Retire"] { tab.click(step) }
  var theirs = saved(tab)
  theirs.remove_tree(32)
  samples.add_seedling(edit theirs.register, "Other", "Nsaa", "Bese")
  theirs.register.retire(32)
  store_work(tab, theirs, is_heard: false)
  for step in ["Change Boa", "Restore"] { tab.click(step) }
  expect saved(tab) == theirs
  expect tab.texts(css("tbody tr:last-child :is(strong, .tag)")) == ["Other", "Retired"]
}

// Denkyem, and the first added tree.
fn with_denkyem(register: Register) -> Pair {
  Pair { first: samples.named("Denkyem"), second: register.added[0].tree }
}

test "Drop doesn't act on a cross whose tree has only just taken another's place" {
  set_time_limit(120s)
  tab = open_tab("/")
  add_tree(tab, "Boa", "Sika", "Kete")
  plan_cross(tab, "Denkyem", "Boa")
  open_season(tab)
  var theirs = saved(tab)
  theirs.plan.remove(with_denkyem(theirs.register))
  theirs.remove_tree(32)
  samples.add_seedling(edit theirs.register, "Other", "Mako", "Kete")
  theirs.plan.add(with_denkyem(theirs.register))
  store_work(tab, theirs, is_heard: false)
  tab.click("Drop Denkyem × Boa")
  expect saved(tab) == theirs
  expect tab.texts(css(".planned-cross :is(.link, small)")) == ["Denkyem × Other", "Unrelated"]
}
