// Reads back every view of some work, and compares it with the plain version of the rules. Each
// view finds its own way to the clauses and the named parents, so any one could fall behind.
import random
import test_tabs { BrowserTab, css, open_tab }
import ../clicking { choose, open_season, sheet_rows }
import ../farm
import ../lineage { Gap }
import ../plain { Family }
import ../random_work { random_pair, random_work }
import ../reading { grid_row, mark_in, totals }
import ../rules/clause { Pair }
import ../rules/pedigree { Role, TreeId }
import ../rules/tree { Tree }
import ../rules/verdict { Rule, Verdict }
import ../samples { pair_of }
import ../storing { store_work }
import ../workspace { Workspace }

with test_tabs

// A run takes over two seconds, so it tries a few seeds. workspace.tests tries many, with no page.
test "every view agrees with the plain version" {
  set_time_limit(120s)
  var rng = random.new(each(0..12))
  work = random_work(edit rng)
  expect_views_of(work, random_pair(edit rng, work))
}

test "every view follows parents that close some gaps and leave another" {
  set_time_limit(120s)
  var work = Workspace.starting_with([
    :related_at_most(4),
    :either_parent([:free_of(farm.id_of("Criollo"))]),
  ])
  name_parent(edit work, "Afram", :father, "Criollo")
  name_parent(edit work, "Wawa", :father, "Owia")
  name_parent(edit work, "Hene", :mother, "Mako")
  for partner in ["Owia", "Hene", "Aya"] { work.plan.add(pair_of("Wawa", partner)) }
  expect_views_of(work, pair_of("Wawa", "Owia"))
}

test "every view holds for twelve crosses in an inbred line" {
  set_time_limit(120s)
  var work = samples.work_with(samples.inbred_line(16))
  trees = work.register.standing()
  work.plan.set_places(12)
  for first in trees[20..31] { work.plan.add(Pair { first, second: trees[31] }) }
  expect_views_of(work, Pair { first: trees[30], second: trees[31] })
}

fn name_parent(edit work: Workspace, tree: Str, role: Role, parent: Str) {
  work.record_parent(Gap { tree: farm.id_of(tree), role }, farm.id_of(parent))
}

data Expected { family: Family, rules: List<Rule> }

fn Expected.verdict(self, a: Tree, b: Tree) -> Verdict { @family.verdict(@rules, a, b) }

fn Expected.letter(self, a: Tree, b: Tree) -> Text {
  match @verdict(a, b) {
    :permitted => "*"
    :unsure(at) => "{"ABCD"[at..at + 1]}?"
    :ruled_out(at) => "ABCD"[at..at + 1]
  }
}

fn Expected.mark(self, a: Tree, b: Tree) -> Text {
  @letter(a, b) + if @family.is_flagged(a, b) { "!" } else { "" }
}

fn Expected.percent(self, a: Tree, b: Tree) -> Text {
  percent = @family.kin[a.id][b.id] * 100.0
  units = percent.floor().to_fixed(0)
  if @family.is_flagged(a, b) {
    return if percent == 0.0 { "?" } else if percent < 1.0 { "<1+" } else { "{units}+" }
  }

  if 0.0 < percent < 0.5 { return "<1" }
  if percent - percent.floor() == 0.5 { "{units}½" } else { percent.round().to_fixed(0) }
}

fn Expected.count(self, is_counted: fn(Verdict) -> Bool) -> Int {
  @family.all_pairs().count(((a, b)) => is_counted(@verdict(a, b)))
}

fn expect_views_of(work: Workspace, chosen: Pair) {
  tab = open_tab("/")
  store_work(tab, work)
  expected = Expected { family: Family.of(work), rules: work.rules }
  choose(tab, expected.family.names[chosen.first.id], expected.family.names[chosen.second.id])

  expect_counts(tab, expected)
  expect_chosen_cross(tab, expected, chosen.first, chosen.second)
  expect_grid(tab, expected.family, (a, b) => expected.letter(a, b))
  tab.click("Relatedness")
  expect_grid(tab, expected.family, (a, b) => expected.percent(a, b))
  tab.click("Family tree")
  expect_lines(tab, expected.family, chosen.first, chosen.second)
  tab.click("Trees")
  expect_trees(tab, expected)
  open_season(tab)
  expect_season(tab, expected, work)
}

fn expect_counts(tab: BrowserTab, expected: Expected) {
  permitted = expected.count(it => it == :permitted)
  unsure = expected.count(it => it is :unsure(_))
  ruled_out = expected.count(it => it is :ruled_out(_))
  expect totals(tab) == "{permitted} permitted {unsure} unsure {ruled_out} ruled out"

  for at, effect in tab.texts(css(".effect")) {
    var relaxed = copy expected
    relaxed.rules[at].is_on = false
    gained = relaxed.count(it => it == :permitted) - permitted
    in_doubt = expected.count(it => it == :unsure(at))
    doubts = if in_doubt > 0 { ", unsure of {in_doubt}" } else { "" }
    stopped = expected.count(it => it == :ruled_out(at))
    counts = "Rules out {stopped}{doubts} · sole obstacle to {gained}"
    expect effect == if expected.rules[at].is_on { counts } else { "Switched off" }
  }
}

fn expect_chosen_cross(tab: BrowserTab, expected: Expected, a: Tree, b: Tree) {
  is_flagged = expected.family.is_flagged(a, b)
  expect mark_in(tab, ".ruling") == expected.mark(a, b)
  expect tab.is_visible(css(".inspector .flag")) == is_flagged

  in_use = expected.rules.filter(rule => rule.is_on)
  expect tab.count(css(".checks li")) == in_use.size
  for at, rule in in_use {
    answer = expected.family.answer(rule.clause, a, b)
    expect tab.count(css(".checks li:nth-child({at + 1}) .answer-{answer.name}")) == 1
  }
}

fn expect_grid(tab: BrowserTab, family: Family, square: fn(Tree, Tree) -> Text) {
  for at, a in family.standing {
    expect grid_row(tab, at)
      == family.standing.map(b => if a == b { "-" } else { square(a, b) }).join(" ")

    // A tree's row and column are flagged throughout, or only where they cross such a one.
    flags = family.standing.count(b => a != b and family.is_flagged(a, b))
    expect tab.count(css(".crossings tr:nth-child({at + 1}) .flagged")) == flags
    expect tab.count(css(".crossings td:nth-child({at + 2}) .flagged")) == flags
  }
}

fn expect_lines(tab: BrowserTab, family: Family, a: Tree, b: Tree) {
  for (side, place) in [
    ("first", (true, false)), ("second", (false, true)), ("shared", (true, true)),
  ] {
    ids = family.ids.filter(it => (family.lines[a.id].has(it), family.lines[b.id].has(it)) == place)
    expect tab.texts(css(".node.side-{side} text:not(.stamp)"))
      == ids.map(it => copy family.names[it])
  }

  expect tab.count(css(".missing")) == family.parents.sum(both => both.count(it => it == :unknown))
}

fn expect_trees(tab: BrowserTab, expected: Expected) {
  family = expected.family
  flagged = family.trees.filter(it => family.has_gap[it.id])
  expect tab.texts(css("tr:has(.gap) strong")) == flagged.map(it => copy family.names[it.id])
  expect tab.texts(css("tbody td:nth-child(2)")) == family.trees.map(tree => {
    parents = family.parents[tree.id]
    parents
      .map(it => if it is :tree(id) { copy family.names[id] } else { Text("unknown") })
      .join(" × ")
  })

  permitted = family.all_pairs().filter(((a, b)) => expected.verdict(a, b) == :permitted)
  expect tab.texts(css("tbody .badge"))
    == family.trees.map(tree => "{permitted.count(((a, b)) => a == tree or b == tree)}")
}

fn Expected.name_of(self, a: TreeId, b: TreeId) -> Text {
  "{@family.names[a]} × {@family.names[b]}"
}

// The field sheet puts a ' before every name with a digit.
fn Expected.tree_in_cell(self, cell: Str) -> Tree {
  mark = if cell.bytes.any(byte => byte.is_digit()) { "'" } else { "" }
  @family.trees.first_where(it => "{mark}{@family.names[it.id]}" == cell)
    else panic("it's on record")
}

// Fills the plan with suggestions, and then reads the list, its summary and the field sheet.
fn expect_season(tab: BrowserTab, expected: Expected, work: Workspace) {
  by_hand = work.plan.crosses.map(it => expected.name_of(it.older, it.younger))
  sound = expected.family.all_pairs().filter(((a, b)) => {
    expected.mark(a, b) == "*"
      and plain.months_together(a, b) > 0
      and not by_hand.has(expected.name_of(a.id, b.id))
  })

  expect tab.is_disabled("Suggest crosses") == sound.is_empty()
  if not sound.is_empty() { tab.click("Suggest crosses") }
  listed = tab.texts(css(".planned-cross .link"))
  expect listed.size == min(work.plan.places, by_hand.size + sound.size)
  expect listed[..by_hand.size] == by_hand
  expect listed[by_hand.size..].all(
    name => sound.any(((a, b)) => expected.name_of(a.id, b.id) == name)
  )
  if listed.is_empty() { return }

  rows = sheet_rows(tab)
  sheet = rows[..rows.size - 1]
  pairs = sheet.map(row => (expected.tree_in_cell(row[0]), expected.tree_in_cell(row[1])))
  expect_summary(tab, expected.family, pairs, rows[rows.size - 1])
  expect pairs.map(((a, b)) => expected.name_of(a.id, b.id)) == listed
  for at, row in sheet {
    (a, b) = pairs[at]
    expect mark_in(tab, ".planned-cross:nth-child({at + 1})") == expected.mark(a, b)
    concerns = row[4]
    for tree in [a, b] {
      is_retired = not expected.family.standing.has(tree)
      expect concerns.contains("{expected.family.names[tree.id]} is retired") == is_retired
    }

    expect concerns.contains("Unknown ancestry") == expected.family.is_flagged(a, b)
    expect concerns.contains("Close kin") == (expected.family.kin[a.id][b.id] >= 0.25)
    expect concerns.contains("Ruled out") == (expected.verdict(a, b) is :ruled_out(_))
    expect concerns.contains("Unsure") == (expected.verdict(a, b) is :unsure(_))
  }
}

fn expect_summary(tab: BrowserTab, family: Family, pairs: [(Tree, Tree)], last_row: [Text]) {
  figure = family.mean_relatedness(pairs)
  ending = if figure == "relatedness unknown" { Text(" is unknown.") } else { " {figure}." }
  expect tab.texts(css(".headline"))[0].ends_with(ending)
  expect tab.is_visible(css(".doubt")) == pairs.any(((a, b)) => family.is_flagged(a, b))
  expect tab.texts(css(".summary dd")) == plain.mean_scores(pairs)
  expect last_row == ["Average of the plan", "", "", figure, ""]
}
