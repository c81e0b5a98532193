// The orchard's records as the breeder keeps them, on top of the farm's own.
import json { Json }
import unicode
import ./farm
import ./rules/clause { Pair }
import ./rules/pedigree { Parent, Parents, Role, TreeId }
import ./rules/tree { Measure, Tree }

pub const most_added = 16
pub const longest_name = 16

// A tree that the breeder has added.
pub data Added { name: Text, parents: Parents, tree: Tree }
  where name == unicode.trim(name) and fault_in(name) is none and is_in_range(tree)

// Its claims are also tested whenever one is read from saved work or a backup. The `where` lets an
// empty list through first, as the proof that a backup reads back needs the default to be plain.
pub type Register {
  pub readonly added: List<Added>,
  // The farm's trees whose figures aren't the original ones.
  pub readonly corrected: List<Tree> = [],
  pub readonly retired: List<TreeId> = [],
}
  where (added.is_empty() or have_own_names(added))
    and are_corrections(corrected)
    and can_be_retired(added, retired)
  claim @added.size <= most_added
  // Added trees come after the farm's, in the order that they were added.
  claim every it in @added { not farm.has(it.tree.id) }
  // allow(slow-guard): there are sixteen at most.
  claim every later in 0..@added.size {
    every earlier in 0..later { @added[earlier].tree.id < @added[later].tree.id }
  }
  // No parent is missing, and no tree is its own ancestor.
  claim every it in @added { can_be_parents(@added, it.parents, it.tree.id) }

pub Register is Json

pub fn Register.new() -> Register { Register { added: [] } }

fn is_in_range(tree: Tree) -> Bool {
  Measure.all.all(measure => measure.lowest <= tree.level(measure) <= measure.highest)
}

// It doesn't compare the names of a list that's too long, which could take minutes.
fn have_own_names(added: [Added]) -> Bool {
  added.size <= most_added
    and added.all(tree => added.count(it => are_alike(it.name, tree.name)) == 1)
}

fn are_corrections(trees: [Tree]) -> Bool {
  trees.all(tree => is_correction(tree) and trees.count(it => it.id == tree.id) == 1)
}

fn is_correction(tree: Tree) -> Bool {
  is_in_range(tree) and farm.standing_tree(tree.id) is some(original) and tree != original
}

// Two trees have to stand, or there'd be no pair to choose.
fn can_be_retired(added: [Added], retired: [TreeId]) -> Bool {
  retired.size + 2 <= farm.orchard.size + added.size
    and retired.all(id => farm.standing_tree(id) is not none or added.any(it => it.tree.id == id))
    and retired.all(id => retired.count(it => it == id) == 1)
}

fn can_be_parents(added: [Added], parents: Parents, child: TreeId) -> Bool {
  can_be_parent(added, parents.mother, child) and can_be_parent(added, parents.father, child)
}

// An added tree is never a founder.
fn can_be_parent(added: [Added], parent: Parent, child: TreeId) -> Bool {
  match parent {
    :tree(id) => id < child and (farm.has(id) or added.any(it => it.tree.id == id))
    :unknown => true
    :wild => false
  }
}

pub type NameFault = empty | too_long | unprintable | reserved | taken

fn are_alike(a: Str, b: Str) -> Bool { unicode.name_key(a) == unicode.name_key(b) }

// What's wrong with a name, whichever trees have been added. Saved work is held to this, so a
// stricter rule goes in `name_fault`, or work that the page once made would no longer open.
fn fault_in(name: Str) -> NameFault? {
  if name.is_empty() { return :empty }
  if unicode.grapheme_count(name) > longest_name { return :too_long }
  if name.bytes.any(byte => byte < ' ') { return :unprintable }
  if are_alike(name, "unknown") or are_alike(name, "wild") { return :reserved }
  if farm.all_ids.any(id => are_alike(name, farm.name(id))) { :taken } else { none }
}

// Braille's blank, the stand-in for an object and music's null notehead are symbols with no ink.
fn is_hidden(character: Char) -> Bool {
  unicode.category(character) is :control | :format
    or unicode.is_default_ignorable(character)
    or (character.is_space() and character != ' ')
    or character is '\u{2800}' | '\u{fffc}' | '\u{1d159}'
}

// Why the tree with this id can't be given this name.
pub fn Register.name_fault(self, id: TreeId, name: Str) -> NameFault? {
  if name.chars.any(character => is_hidden(character)) { return :unprintable }
  if @added.any(it => it.tree.id != id and are_alike(it.name, name)) { return :taken }
  fault_in(name)
}

pub fn Register.added_tree(self, id: TreeId) -> Added? {
  @added.first_where(it => it.tree.id == id)
}

// Which tree an id stood for when it was chosen. A removed tree's id goes to the next one that's
// added, so it takes a record to know a tree again. Its parents' ids can pass on too, and so `line`
// has the name and parents of each added tree in its line.
pub data Identity { id: TreeId, record: Added?, line: List<(Text, Parents)> }

pub fn Register.identify(self, id: TreeId) -> Identity {
  claim result.id == id and result.record == @added_tree(id)

  var line = List<(Text, Parents)>()
  for _, it in reverse @added {
    if it.tree.id == id or line.any(((_, parents)) => parents.has(it.tree.id)) {
      line.push((it.name, it.parents))
    }
  }

  Identity { id, record: @added_tree(id), line }
}

pub fn Register.still_has(self, tree: Identity) -> Bool { @identify(tree.id) == tree }

// Every tree on record, from the founders on.
pub fn Register.ids(self) -> List<TreeId> {
  claim every id: TreeId { result.has(id) == @has(id) }

  farm.all_ids + @added.map(it => it.tree.id)
}

pub fn Register.possible_parents(self, child: TreeId) -> List<TreeId> {
  @ids().filter(id => id < child)
}

pub fn Register.name(self, id: TreeId) -> Text {
  if @added_tree(id) is some(it) { it.name } else { farm.name(id) }
}

// The parents as they were recorded, without any that a DNA test has found.
pub fn Register.parents(self, id: TreeId) -> Parents {
  claim if farm.has(id) { result == farm.records.parents(id) }
  claim every role: Role {
    if @has(id) and result.get(role) is :tree(parent) { parent < id and @has(parent) }
  }

  if @added_tree(id) is some(it) { it.parents } else { farm.records.parents(id) }
}

pub spec fn Register.has(self, id: TreeId) -> Bool {
  farm.has(id) or any it in @added { it.tree.id == id }
}

// Whether every tree that's on record in both has the same parents in each.
pub spec fn Register.keeps_parents_of(self, earlier: Register) -> Bool {
  every id: TreeId {
    if @has(id) and earlier.has(id) { @parents(id) == earlier.parents(id) }
  }
}

// The trees that can be crossed.
pub fn Register.standing(self) -> List<Tree> {
  claim every it in result { not @retired.has(it.id) }

  @trees().filter(it => not @retired.has(it.id))
}

// Every tree that has figures, whether it stands or is retired.
pub fn Register.trees(self) -> List<Tree> {
  farm.orchard.map(it => @correction(it.id) else it) + @added.map(it => it.tree)
}

pub fn Register.correction(self, id: TreeId) -> Tree? { @corrected.first_where(it => it.id == id) }

// It's none for an ancestor that has no figures, and for a tree that isn't on record.
pub fn Register.tree(self, id: TreeId) -> Tree? {
  if @added_tree(id) is some(it) { return it.tree }
  @correction(id) else farm.standing_tree(id)
}

pub fn Register.pair(self, first: TreeId, second: TreeId) -> Pair? {
  Pair.of(try @tree(first), try @tree(second))
}

// The id for one more tree. It's none if there's no room.
pub fn Register.next_id(self) -> TreeId? {
  if @added.size == most_added { return none }
  if @added.last() is some(latest) { TreeId.of(latest.tree.id + 1) } else { farm.all_ids.size }
}

pub fn Register.add(edit self, entry: Added) {
  require @next_id() == entry.tree.id and @name_fault(entry.tree.id, entry.name) is none
  require can_be_parents(@added, entry.parents, entry.tree.id)

  claim self == Register { ..old self, added: @added } and @added == old @added + [entry]
  claim @keeps_parents_of(old self)
  claim every id: TreeId {
    @added_tree(id) == if id == entry.tree.id { some(entry) } else { (old self).added_tree(id) }
  }

  @added.push(entry)
}

// These two trees, with the first that stands in the place of one that doesn't.
pub fn Register.standing_pair(self, first: TreeId, second: TreeId) -> Pair {
  claim @standing().has(result.first) and @standing().has(result.second)

  trees = @standing()
  kept = nearest_choice(trees, first, second)
  Pair { first: kept, second: nearest_choice(trees, second, kept.id) }
}

fn nearest_choice(trees: [Tree], wanted: TreeId, partner: TreeId) -> Tree {
  others = trees.filter(it => it.id != partner)
  others.first_where(it => it.id == wanted) else others.first() else panic("two trees stand")
}

// Corrects an added tree's name, parents and figures.
pub fn Register.amend(edit self, entry: Added) {
  require @name_fault(entry.tree.id, entry.name) is none
  require can_be_parents(@added, entry.parents, entry.tree.id)

  claim self == Register { ..old self, added: @added } and @added.size == old @added.size
  claim if entry.parents == (old self).parents(entry.tree.id) { @keeps_parents_of(old self) }
  claim every at, was in old @added {
    @added[at] == if was.tree.id == entry.tree.id { entry } else { was }
  }

  claim every id: TreeId {
    was = (old self).added_tree(id)
    @added_tree(id) == if id == entry.tree.id and was is not none { some(entry) } else { was }
  }

  if @added.find_where(it => it.tree.id == entry.tree.id) is some(at) { @added[at] = entry }
}

// Corrects the figures of one of the farm's trees. The original ones leave no correction.
pub fn Register.rescore(edit self, tree: Tree) {
  require farm.standing_tree(tree.id) is not none and is_in_range(tree)

  claim self == Register { ..old self, corrected: @corrected }
  claim @keeps_parents_of(old self)
  claim @tree(tree.id) == tree
  claim (@correction(tree.id) is none) == (farm.standing_tree(tree.id) == tree)
  claim every other: TreeId { other == tree.id or @tree(other) == (old self).tree(other) }

  if @correction(tree.id) == tree { return }
  @corrected.retain(it => it.id != tree.id)
  if farm.standing_tree(tree.id) != tree { @corrected.push(tree) }
}

pub fn Register.put_back(edit self, id: TreeId) { @rescore(farm.standing_tree(id) else return) }

// Whether two trees would still stand without this one.
pub fn Register.can_spare(self, id: TreeId) -> Bool { @standing().count(it => it.id != id) >= 2 }

pub fn Register.retire(edit self, id: TreeId) {
  require @tree(id) is not none and @can_spare(id)

  claim @added == old @added and @corrected == old @corrected
  claim @keeps_parents_of(old self)
  claim every tree: TreeId {
    @retired.has(tree) == (tree == id or (old @retired).has(tree))
  }

  if not @retired.has(id) { @retired.push(id) }
}

pub fn Register.restore(edit self, id: TreeId) {
  claim @added == old @added and @corrected == old @corrected
  claim @keeps_parents_of(old self)
  claim every tree: TreeId {
    @retired.has(tree) == (tree != id and (old @retired).has(tree))
  }

  @retired.retain(it => it != id)
}

pub fn Register.seedlings_of(self, id: TreeId) -> List<Added> {
  @added.filter(it => it.parents.has(id))
}

pub fn Register.remove(edit self, id: TreeId) {
  require not farm.has(id) and @seedlings_of(id).is_empty() and @can_spare(id)

  claim @added == (old @added).filter(it => it.tree.id != id) and @corrected == old @corrected
  claim @keeps_parents_of(old self)
  claim every tree: TreeId {
    @retired.has(tree) == (tree != id and (old @retired).has(tree))
  }

  @restore(id)
  if @added.find_where(it => it.tree.id == id) is some(at) { @added.remove(at) }
}
