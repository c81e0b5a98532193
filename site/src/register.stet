// The orchard's records as the breeder keeps them, on top of the farm's own.
import json { Json }
import unicode
import ./farm
import ./names { NameFault, are_alike, fault_in_saved_name }
import ./rules/clause { Pair }
import ./rules/pedigree { Parent, Parents, Role, TreeId }
import ./rules/tree { Measure, Tree }

pub const most_added = 16

// A tree that the breeder has added.
pub data Added { name: Text, parents: Parents, tree: Tree }
  where name == unicode.trim(name) and fault_in_saved_name(name) is none and is_in_range(tree)

// Its claims are also tested whenever one is read from saved work or a backup. The `where` lets an
// empty list through first, as the proof that a backup reads back needs the default to be plain.
pub type Register {
  pub readonly added: List<Added>,
  // The farm's trees whose figures aren't the original ones.
  pub readonly corrected: List<Tree> = [],
  pub readonly retired: List<TreeId> = [],
}
  where (added.is_empty() or have_own_names(added))
    and are_corrections(corrected)
    and can_be_retired(added, retired)
  claim @added.size <= most_added
  // Added trees come after the farm's, in the order that they were added.
  claim every it in @added { not farm.has(it.tree.id) }
  // allow(slow-guard): there are sixteen at most.
  claim every later in 0..@added.size {
    every earlier in 0..later { @added[earlier].tree.id < @added[later].tree.id }
  }
  // No parent is missing, and no tree is its own ancestor.
  claim every it in @added { can_be_parents(@added, it.parents, it.tree.id) }

pub Register is Json

pub fn Register.new() -> Register { Register { added: [] } }

fn is_in_range(tree: Tree) -> Bool {
  Measure.all.all(measure => measure.allows(tree.level(measure)))
}

// It doesn't compare the names of a list that's too long, which could take minutes.
fn have_own_names(added: [Added]) -> Bool {
  added.size <= most_added
    and added.all(tree => added.count(it => are_alike(it.name, tree.name)) == 1)
}

fn are_corrections(trees: [Tree]) -> Bool {
  trees.all(tree => is_correction(tree) and trees.count(it => it.id == tree.id) == 1)
}

fn is_correction(tree: Tree) -> Bool {
  is_in_range(tree) and farm.original_tree(tree.id) is some(original) and tree != original
}

// Two trees have to stand, or there'd be no pair to choose.
fn can_be_retired(added: [Added], retired: [TreeId]) -> Bool {
  retired.size + 2 <= farm.orchard.size + added.size
    and retired.all(id => farm.original_tree(id) is not none or added.any(it => it.tree.id == id))
    and retired.all(id => retired.count(it => it == id) == 1)
}

fn can_be_parents(added: [Added], parents: Parents, child: TreeId) -> Bool {
  can_be_parent(added, parents.mother, child) and can_be_parent(added, parents.father, child)
}

// An added tree is never a founder.
fn can_be_parent(added: [Added], parent: Parent, child: TreeId) -> Bool {
  match parent {
    :tree(id) => id < child and (farm.has(id) or added.any(it => it.tree.id == id))
    :unknown => true
    :wild => false
  }
}

// Why the tree with this id can't be given this name.
pub fn Register.fault_in_new_name(self, id: TreeId, name: Str) -> NameFault? {
  names.fault_in_new_name(name, @added.filter(it => it.tree.id != id).map(it => it.name))
}

pub fn Register.added_tree(self, id: TreeId) -> Added? {
  @added.first_where(it => it.tree.id == id)
}

// Every tree on record, from the founders on.
pub fn Register.ids(self) -> List<TreeId> {
  claim every id: TreeId { result.has(id) == @has(id) }

  farm.all_ids + @added.map(it => it.tree.id)
}

pub fn Register.possible_parents(self, child: TreeId) -> List<TreeId> {
  @ids().filter(id => id < child)
}

pub fn Register.name(self, id: TreeId) -> Text {
  if @added_tree(id) is some(it) { it.name } else { farm.name(id) }
}

// The parents as they were recorded, without any that a DNA test has found.
pub fn Register.parents(self, id: TreeId) -> Parents {
  claim if farm.has(id) { result == farm.records.parents(id) }
  claim every role: Role {
    if @has(id) and result.get(role) is :tree(parent) { parent < id and @has(parent) }
  }

  if @added_tree(id) is some(it) { it.parents } else { farm.records.parents(id) }
}

pub spec fn Register.has(self, id: TreeId) -> Bool {
  farm.has(id) or any it in @added { it.tree.id == id }
}

// Whether every tree that's on record in both has the same parents in each.
pub spec fn Register.keeps_parents_of(self, earlier: Register) -> Bool {
  every id: TreeId {
    if @has(id) and earlier.has(id) { @parents(id) == earlier.parents(id) }
  }
}

// The trees that can be crossed, which are those with figures that aren't retired.
pub fn Register.standing(self) -> List<Tree> {
  claim every it in result { not @retired.has(it.id) }

  @trees().filter(it => not @retired.has(it.id))
}

// Every tree that has figures, whether it stands or is retired.
pub fn Register.trees(self) -> List<Tree> {
  farm.orchard.map(it => @correction(it.id) else it) + @added.map(it => it.tree)
}

pub fn Register.correction(self, id: TreeId) -> Tree? { @corrected.first_where(it => it.id == id) }

// It's none for an ancestor that has no figures, and for a tree that isn't on record.
pub fn Register.tree(self, id: TreeId) -> Tree? {
  if @added_tree(id) is some(it) { return it.tree }
  @correction(id) else farm.original_tree(id)
}

pub fn Register.pair(self, first: TreeId, second: TreeId) -> Pair? {
  Pair.of(try @tree(first), try @tree(second))
}

// The id for one more tree, which may be that of a removed one. It's none if there's no room.
pub fn Register.next_id(self) -> TreeId? {
  if @added.size == most_added { return none }
  if @added.last() is some(latest) { TreeId.of(latest.tree.id + 1) } else { farm.all_ids.size }
}

pub fn Register.add(edit self, entry: Added) {
  require @next_id() == entry.tree.id and @fault_in_new_name(entry.tree.id, entry.name) is none
  require can_be_parents(@added, entry.parents, entry.tree.id)

  claim self == Register { ..old self, added: @added } and @added == old @added + [entry]
  claim @keeps_parents_of(old self)
  claim every id: TreeId {
    @added_tree(id) == if id == entry.tree.id { some(entry) } else { (old self).added_tree(id) }
  }

  @added.push(entry)
}

// Corrects an added tree's name, parents and figures.
pub fn Register.amend(edit self, entry: Added) {
  require @fault_in_new_name(entry.tree.id, entry.name) is none
  require can_be_parents(@added, entry.parents, entry.tree.id)

  claim self == Register { ..old self, added: @added } and @added.size == old @added.size
  claim if entry.parents == (old self).parents(entry.tree.id) { @keeps_parents_of(old self) }
  claim every at, was in old @added {
    @added[at] == if was.tree.id == entry.tree.id { entry } else { was }
  }

  claim every id: TreeId {
    was = (old self).added_tree(id)
    @added_tree(id) == if id == entry.tree.id and was is not none { some(entry) } else { was }
  }

  if @added.find_where(it => it.tree.id == entry.tree.id) is some(at) { @added[at] = entry }
}

// Corrects the figures of one of the farm's trees. The original ones leave no correction.
pub fn Register.rescore(edit self, tree: Tree) {
  require farm.original_tree(tree.id) is not none and is_in_range(tree)

  claim self == Register { ..old self, corrected: @corrected }
  claim @keeps_parents_of(old self)
  claim @tree(tree.id) == tree
  claim (@correction(tree.id) is none) == (farm.original_tree(tree.id) == tree)
  claim every other: TreeId { other == tree.id or @tree(other) == (old self).tree(other) }

  if @correction(tree.id) == tree { return }
  @corrected.retain(it => it.id != tree.id)
  if farm.original_tree(tree.id) != tree { @corrected.push(tree) }
}

pub fn Register.put_back(edit self, id: TreeId) { @rescore(farm.original_tree(id) else return) }

// Whether two trees would still stand without this one.
pub fn Register.can_spare(self, id: TreeId) -> Bool { @standing().count(it => it.id != id) >= 2 }

pub fn Register.retire(edit self, id: TreeId) {
  require @tree(id) is not none and @can_spare(id)

  claim @added == old @added and @corrected == old @corrected
  claim @keeps_parents_of(old self)
  claim every tree: TreeId {
    @retired.has(tree) == (tree == id or (old @retired).has(tree))
  }

  if not @retired.has(id) { @retired.push(id) }
}

pub fn Register.restore(edit self, id: TreeId) {
  claim @added == old @added and @corrected == old @corrected
  claim @keeps_parents_of(old self)
  claim every tree: TreeId {
    @retired.has(tree) == (tree != id and (old @retired).has(tree))
  }

  @retired.retain(it => it != id)
}

pub fn Register.seedlings_of(self, id: TreeId) -> List<Added> {
  @added.filter(it => it.parents.has(id))
}

pub fn Register.remove(edit self, id: TreeId) {
  require not farm.has(id) and @seedlings_of(id).is_empty() and @can_spare(id)

  claim @added == (old @added).filter(it => it.tree.id != id) and @corrected == old @corrected
  claim @keeps_parents_of(old self)
  claim every tree: TreeId {
    @retired.has(tree) == (tree != id and (old @retired).has(tree))
  }

  @restore(id)
  if @added.find_where(it => it.tree.id == id) is some(at) { @added.remove(at) }
}
