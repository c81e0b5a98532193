// The family tree: who each tree's parents are, as far as the records go.
import ./relatedness { Shares }

// Of two trees on record, the one that came later has the higher id. A removed tree's id can go to
// a new one, so an id that's been kept across a change may stand for another tree.
pub type TreeId = Size

// A founder was collected from a wild population of its own, so its parents are `wild`, and are
// known to be no relation of any other tree. An `unknown` parent could be any older tree.
pub type Parent = tree(TreeId) | wild | unknown

pub type Role = mother | father

pub data Parents { mother: Parent, father: Parent }

pub fn Parents.get(self, role: Role) -> Parent {
  if role == :mother { @mother } else { @father }
}

pub fn Parents.has(self, id: TreeId) -> Bool { @mother == :tree(id) or @father == :tree(id) }

fn Parent.is_older_than(self, child: TreeId) -> Bool {
  if self is :tree(parent) { parent < child } else { true }
}

fn Parent.is_among(self, entries: Map<TreeId, Parents>) -> Bool {
  if self is :tree(parent) { entries.has(parent) } else { true }
}

// Parents are always listed, and older than their seedlings, so no tree can be its own ancestor.
pub type Parentage { entries: Map<TreeId, Parents> }
  claim every tree, parents in @entries {
    parents.mother.is_older_than(tree) and parents.father.is_older_than(tree)
  }
  claim every _, parents in @entries {
    parents.mother.is_among(@entries) and parents.father.is_among(@entries)
  }

// Nothing is known about the parents of a tree that isn't listed.
pub fn Parentage.parents(self, tree: TreeId) -> Parents {
  claim result.mother.is_older_than(tree) and result.father.is_older_than(tree)

  @entries.get(tree) else Parents { mother: :unknown, father: :unknown }
}

spec fn Parentage.has_in_line(self, tree: TreeId, ancestor: TreeId) -> Bool {
  claim if result { ancestor <= tree }
  claim if result and @entries.has(tree) { @entries.has(ancestor) }
  decreases tree

  parents = @parents(tree)
  tree == ancestor
    or (parents.mother is :tree(mother) and @has_in_line(mother, ancestor))
    or (parents.father is :tree(father) and @has_in_line(father, ancestor))
}

spec fn Parentage.has_gap(self, tree: TreeId) -> Bool {
  claim result == any ancestor: TreeId {
    @has_in_line(tree, ancestor)
      and (@parents(ancestor).mother == :unknown or @parents(ancestor).father == :unknown)
  }

  decreases tree

  parents = @parents(tree)
  parents.mother == :unknown
    or parents.father == :unknown
    or (parents.mother is :tree(mother) and @has_gap(mother))
    or (parents.father is :tree(father) and @has_gap(father))
}

// In an inbred family, the ways back to an ancestor double with each generation. So a pedigree
// works out each answer once, from those of the parents, and keeps it.
pub type Pedigree {
  pub readonly parentage: Parentage,
  pub readonly shares: Shares,
  lines: Map<(TreeId, TreeId), Bool> = Map(),
  gaps: Map<TreeId, Bool> = Map(),
}
  claim relatedness.are_right(@parentage, @shares)
  claim every pair, answer in @lines { answer == @parentage.has_in_line(pair.0, pair.1) }
  claim every tree, answer in @gaps { answer == @parentage.has_gap(tree) }

// Returns none if a parent isn't listed, or isn't older than its seedling.
pub fn Pedigree.of(entries: Map<TreeId, Parents>) -> Pedigree? {
  claim (result is none) == any tree, parents in entries {
    (parents.mother is :tree(mother) and (mother >= tree or not entries.has(mother)))
      or (parents.father is :tree(father) and (father >= tree or not entries.has(father)))
  }

  claim if result is some(pedigree) {
    (every tree: TreeId { pedigree.lists(tree) == entries.has(tree) })
      and every tree, parents in entries { pedigree.parents(tree) == parents }
  }

  for tree, parents in entries {
    if not (parents.mother.is_older_than(tree) and parents.father.is_older_than(tree)) {
      return none
    }

    if not (parents.mother.is_among(entries) and parents.father.is_among(entries)) { return none }
  }

  (parentage, trees) = (Parentage { entries }, entries.keys())
  var pedigree = Pedigree { parentage, shares: relatedness.shares_among(parentage, trees) }
  for tree in trees { pedigree.keep_line(tree, trees) }
  pedigree
}

fn Pedigree.keep_line(edit self, tree: TreeId, others: [TreeId]) {
  claim identical(@parentage, old @parentage)

  @gaps[tree] = @has_gap(tree)
  for other in others {
    if other < tree { @lines[(tree, other)] = @has_in_line(tree, other) }
  }
}

pub spec fn Pedigree.lists(self, tree: TreeId) -> Bool { @parentage.entries.has(tree) }

pub fn Pedigree.trees(self) -> List<TreeId> {
  claim every tree: TreeId { result.has(tree) == @lists(tree) }

  @parentage.entries.keys()
}

pub fn Pedigree.parents(self, tree: TreeId) -> Parents {
  claim if not @lists(tree) { result.mother == :unknown and result.father == :unknown }

  @parentage.parents(tree)
}

// Whether the records lead from `tree` back to `ancestor`. A tree's line includes the tree itself.
pub fn Pedigree.has_in_line(self, tree: TreeId, ancestor: TreeId) -> Bool {
  claim terminates
  claim result == @parentage.has_in_line(tree, ancestor)
  claim if result { ancestor <= tree }
  decreases tree

  if ancestor >= tree { return ancestor == tree }
  if @lines.get((tree, ancestor)) is some(answer) { return answer }
  parents = @parents(tree)
  (parents.mother is :tree(mother) and @has_in_line(mother, ancestor))
    or (parents.father is :tree(father) and @has_in_line(father, ancestor))
}

pub fn Pedigree.lacks_a_parent(self, tree: TreeId) -> Bool {
  claim result == any role: Role { @parents(tree).get(role) == :unknown }

  @parents(tree).mother == :unknown or @parents(tree).father == :unknown
}

// Whether a parent is unknown anywhere in the tree's line, however far back.
pub fn Pedigree.has_gap(self, tree: TreeId) -> Bool {
  claim terminates
  claim result == @parentage.has_gap(tree)
  claim result
    == any ancestor: TreeId { @has_in_line(tree, ancestor) and @lacks_a_parent(ancestor) }
  decreases tree

  if @gaps.get(tree) is some(answer) { return answer }
  parents = @parents(tree)
  @lacks_a_parent(tree)
    or (parents.mother is :tree(mother) and @has_gap(mother))
    or (parents.father is :tree(father) and @has_gap(father))
}

// Whether this pedigree says all that `earlier` does. It may name parents that were unknown there.
pub spec fn Pedigree.builds_on(self, earlier: Pedigree) -> Bool {
  every tree: TreeId {
    (before, after) = (earlier.parents(tree), @parents(tree))
    (before.mother == :unknown or after.mother == before.mother)
      and (before.father == :unknown or after.father == before.father)
  }
}
