// A slow, plain version of the rules, for tests to compare with. It takes only the farm's data and
// the types from the real code, so that a slip there can't be in here too.
import ./farm
import ./rules/answer { Answer }
import ./rules/clause { Clause }
import ./rules/pedigree { Parent, Role, TreeId }
import ./rules/quality { Profile, Quality }
import ./rules/tree { Measure, Tree }
import ./rules/verdict { Rule, Verdict }
import ./workspace { Workspace }

// `ids` are those on record, and `trees` those with figures. The other lists have an item for each
// id, even one that's unused, and `kin` is the breeders' table of relationships.
pub data Family {
  ids: List<TreeId> = [],
  trees: List<Tree> = [],
  standing: List<Tree> = [],
  names: List<Text> = [],
  parents: List<List<Parent>> = [],
  lines: List<List<TreeId>> = [],
  has_gap: List<Bool> = [],
  kin: List<List<F64>> = [],
}

// Works forward from the founders, where the real code works back from the pair.
pub fn Family.of(work: Workspace) -> Family {
  var family = Family { ids: farm.all_ids, trees: farm.orchard }
  for id in farm.all_ids {
    var parents: List<Parent> = [farm.records.parents(id).mother, farm.records.parents(id).father]
    for found in work.findings.filter(it => it.gap.tree == id) {
      parents[if found.gap.role == Role.mother { 0 } else { 1 }] = :tree(found.parent)
    }

    family.add(id, farm.name(id), parents)
  }

  for edit tree in family.trees {
    for correction in work.register.corrected {
      if correction.id == tree.id { tree = correction }
    }
  }

  for it in work.register.added {
    for unused in family.names.size..it.tree.id { family.add(unused, "", []) }
    family.add(it.tree.id, it.name, [it.parents.mother, it.parents.father])
    family.ids.push(it.tree.id)
    family.trees.push(it.tree)
  }

  family.standing = family.trees.filter(it => not work.register.retired.has(it.id))
  family
}

fn Family.add(edit self, id: TreeId, name: Str, parents: [Parent]) {
  known: List<TreeId> = parents.filter_map(it => if it is :tree(parent) { parent } else { none })
  line = [id] + known.flat_map(parent => copy @lines[parent])
  has_gap = parents.has(:unknown) or known.any(parent => @has_gap[parent])
  var row = List.filled_by(id, other => known.sum(parent => @kin[parent][other]) / 2.0)
  for other in 0..id { @kin[other].push(row[other]) }
  row.push(1.0 + if known.size == 2 { @kin[known[0]][known[1]] / 2.0 } else { 0.0 })

  @names.push(name)
  @parents.push(parents)
  @lines.push(line)
  @has_gap.push(has_gap)
  @kin.push(row)
}

pub fn Family.tree(self, id: TreeId) -> Tree {
  @trees.first_where(it => it.id == id) else panic("it has figures")
}

pub fn Family.is_flagged(self, a: Tree, b: Tree) -> Bool { @has_gap[a.id] or @has_gap[b.id] }

// The months are numbered from 0, and listed from the first of the season.
fn months(tree: Tree) -> List<Int> {
  var open: List<Int> = [Int(tree.flowering.first)]
  while open.last() != Int(tree.flowering.last) { open.push((open[open.size - 1] + 1) % 12) }
  open
}

pub fn months_together(a: Tree, b: Tree) -> Int { months(a).count(it => months(b).has(it)) }

fn score(tree: Tree, measure: Measure) -> Int {
  [tree.black_pod, tree.swollen_shoot, tree.harvest, tree.bean_weight, tree.flavour][Int(measure)]
}

// An answer is ranked 0 for no, 1 for unsure or 2 for yes, so "and" is min and "or" is max.
fn rank(holds: Bool) -> Int {
  if holds { 2 } else { 0 }
}

fn Family.descent(self, tree: Tree, founder: TreeId) -> Int {
  if @lines[tree.id].has(founder) { 2 } else if @has_gap[tree.id] { 1 } else { 0 }
}

fn Family.has(self, tree: Tree, quality: Quality) -> Int {
  match quality {
    :at_least(measure, level) => rank(score(tree, measure) >= level)
    :at_most(measure, level) => rank(score(tree, measure) <= level)
    :flowers_in(month) => rank(months(tree).has(Int(month)))
    :descends_from(founder) => @descent(tree, founder)
    :free_of(founder) => 2 - @descent(tree, founder)
    :fully_recorded => rank(not @has_gap[tree.id])
  }
}

fn Family.fit(self, tree: Tree, profile: Profile) -> Int {
  profile.map(quality => @has(tree, quality)).min() else panic("a profile isn't empty")
}

pub fn Family.answer(self, clause: Clause, a: Tree, b: Tree) -> Answer {
  ranked = match clause {
    :either_parent(profile) => max(@fit(a, profile), @fit(b, profile))
    :both_parents(profile) => min(@fit(a, profile), @fit(b, profile))
    :one_and_other(one, other) =>
      max(min(@fit(a, one), @fit(b, other)), min(@fit(b, one), @fit(a, other)))
    :related_at_most(limit) =>
      min(rank(@kin[a.id][b.id] <= F64(limit) / 16.0), if @is_flagged(a, b) { 1 } else { 2 })
    :flower_together(count) => rank(months_together(a, b) >= count)
    :average_at_least(measure, level) =>
      rank(F64(score(a, measure) + score(b, measure)) / 2.0 >= F64(level))
  }

  [Answer.no, :unsure, :yes][ranked]
}

pub fn Family.verdict(self, rules: [Rule], a: Tree, b: Tree) -> Verdict {
  var verdict = Verdict.permitted
  for at, rule in rules {
    if not rule.is_on { continue }
    answer = @answer(rule.clause, a, b)
    if answer == :no { return :ruled_out(at) }
    if answer == :unsure and verdict == :permitted { verdict = :unsure(at) }
  }

  verdict
}

// Every pairing of the standing trees, once each.
pub fn Family.all_pairs(self) -> List<(Tree, Tree)> {
  @standing.flat_map(a => @standing.filter(b => a.id < b.id).map(b => (a, b)))
}

// It has just the decimals that it needs.
fn shortest(count: F64, places: Size) -> Text {
  var digits = (count / F64(10.pow(places))).to_fixed(places)
  while digits.ends_with("0") { digits.truncate(digits.size - 1) }
  digits.strip_suffix(".") else digits
}

// Each mean here takes one division, so one that's just a half comes out exact.
pub fn Family.mean_relatedness(self, pairs: [(Tree, Tree)]) -> Text {
  total = pairs.sum(((a, b)) => @kin[a.id][b.id])
  in_decimals = List.filled_by(14, places => total * F64(10.pow(places + 2)) / F64(pairs.size))
  if pairs.any(((a, b)) => @is_flagged(a, b)) {
    places = max(2, in_decimals.find_where(it => it >= 1.0) else return "relatedness unknown")
    return "at least {shortest(in_decimals[places].floor(), places)}% related"
  }

  if total == 0.0 { return "unrelated" }
  if in_decimals[2] < 0.5 { return "less than 0.01% related" }
  "{shortest(in_decimals[2].round(), 2)}% related"
}

pub fn mean_scores(pairs: [(Tree, Tree)]) -> List<Text> {
  parents = pairs.flat_map(((a, b)) => [a, b])
  Measure.all.map(measure => {
    (total, count) = (F64(parents.sum(tree => score(tree, measure))), F64(parents.size))
    match measure {
      :harvest =>
        "{((total / count).round().to_int() else panic("it's small")).with_commas()} kg/ha"
      :bean_weight => "{((total / count).round() / 100.0).to_fixed(2)} g"
      else => shortest((total * 10.0 / count).round(), 1)
    }
  })
}
