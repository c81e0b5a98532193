// The family tree: who each tree's parents are, as far as the records go.

// A tree's place in the pedigree.
pub type TreeId = Size

// A founder was collected from a wild population of its own, so its parents are `wild`, and are
// known to be no relation of any other tree. An `unknown` parent could be any older tree.
pub type Parent = tree(TreeId) | wild | unknown

pub type Role = mother | father

pub data Parents { mother: Parent, father: Parent }

pub fn Parents.get(self, role: Role) -> Parent {
  if role == :mother { @mother } else { @father }
}

fn Parent.is_older_than(self, child: TreeId) -> Bool {
  if self is :tree(parent) { parent < child } else { true }
}

// Parents always come before their seedlings, so no tree can be its own ancestor.
pub type Pedigree { entries: List<Parents> }
  claim every tree, parents in @entries {
    parents.mother.is_older_than(tree) and parents.father.is_older_than(tree)
  }

// Returns none if a tree is listed before one of its parents.
pub fn Pedigree.of(entries: [Parents]) -> Pedigree? {
  claim (result is none) == any tree, parents in entries {
    (parents.mother is :tree(mother) and mother >= tree)
      or (parents.father is :tree(father) and father >= tree)
  }

  claim if result is some(pedigree) {
    pedigree.size() == entries.size
      and every tree, parents in entries { pedigree.parents(tree) == parents }
  }

  for tree, parents in entries {
    if not (parents.mother.is_older_than(tree) and parents.father.is_older_than(tree)) {
      return none
    }
  }

  Pedigree { entries }
}

// How many trees are listed.
pub spec fn Pedigree.size(self) -> Size { @entries.size }

// Nothing is known about the parents of a tree that the pedigree doesn't list.
pub fn Pedigree.parents(self, tree: TreeId) -> Parents {
  claim if tree >= @size() { result.mother == :unknown and result.father == :unknown }

  @entries.get(tree) else Parents { mother: :unknown, father: :unknown }
}

// Whether the records lead from `tree` back to `ancestor`. A tree's line includes the tree itself.
pub fn Pedigree.has_in_line(self, tree: TreeId, ancestor: TreeId) -> Bool {
  claim terminates
  claim if result { ancestor <= tree }
  decreases tree

  parents = @parents(tree)
  tree == ancestor
    or (parents.mother is :tree(mother) and @has_in_line(mother, ancestor))
    or (parents.father is :tree(father) and @has_in_line(father, ancestor))
}

pub fn Pedigree.lacks_a_parent(self, tree: TreeId) -> Bool {
  claim result == any role: Role { @parents(tree).get(role) == :unknown }

  @parents(tree).mother == :unknown or @parents(tree).father == :unknown
}

// Whether a parent is unknown anywhere in the tree's line, however far back.
pub fn Pedigree.has_gap(self, tree: TreeId) -> Bool {
  claim terminates
  claim result
    == any ancestor: TreeId { @has_in_line(tree, ancestor) and @lacks_a_parent(ancestor) }
  decreases tree

  parents = @parents(tree)
  @lacks_a_parent(tree)
    or (parents.mother is :tree(mother) and @has_gap(mother))
    or (parents.father is :tree(father) and @has_gap(father))
}

// Whether this pedigree says all that `earlier` does. It may name parents that were unknown there.
pub spec fn Pedigree.builds_on(self, earlier: Pedigree) -> Bool {
  every tree: TreeId {
    (before, after) = (earlier.parents(tree), @parents(tree))
    (before.mother == :unknown or after.mother == before.mother)
      and (before.father == :unknown or after.father == before.father)
  }
}

// Names a parent that was unknown. It does nothing if that one is known, or isn't the older tree.
pub fn Pedigree.fill_gap(edit self, tree: TreeId, role: Role, parent: TreeId) {
  spec before = (old self).parents(tree)
  spec is_named = parent < tree < (old self).size() and before.get(role) == :unknown
  claim @parents(tree) == match role {
    :mother if is_named => Parents { ..before, mother: :tree(parent) }
    :father if is_named => Parents { ..before, father: :tree(parent) }
    else => before
  }

  claim every other: TreeId {
    other == tree or @parents(other) == (old self).parents(other)
  }

  claim @size() == (old self).size()
  claim @builds_on(old self)

  if tree >= @entries.size or parent >= tree or @entries[tree].get(role) != :unknown { return }
  match role {
    :mother => @entries[tree].mother = :tree(parent)
    :father => @entries[tree].father = :tree(parent)
  }
}
