// What's proved about relatedness, for every pedigree.
import ./pedigree { Pedigree, TreeId }
import ./pedigree_laws
import ./relatedness { between, whole }

pub proof fn is_the_same_in_either_direction(pedigree: Pedigree, a: TreeId, b: TreeId) {
  claim between(pedigree, a, b) == between(pedigree, b, a)
}

// A pair is flagged just when a parent is unknown somewhere in the line of either tree.
pub proof fn unknown_ancestry_is_flagged(pedigree: Pedigree, a: TreeId, b: TreeId) {
  claim between(pedigree, a, b).is_flagged() == any ancestor: TreeId {
    pedigree.lacks_a_parent(ancestor)
      and (pedigree.has_in_line(a, ancestor) or pedigree.has_in_line(b, ancestor))
  }
}

// Two trees with an ancestor in common never come out at 0%, however far back it is.
pub proof fn relatives_are_never_unrelated(
  pedigree: Pedigree,
  a: TreeId,
  b: TreeId,
  ancestor: TreeId,
) {
  require pedigree.has_in_line(a, ancestor) and pedigree.has_in_line(b, ancestor)

  claim between(pedigree, a, b).share() > 0
  decreases max(a, b)

  (older, younger) = (min(a, b), max(a, b))
  if older == younger { return }
  parents = pedigree.parents(younger)
  if parents.mother is :tree(mother) and pedigree.has_in_line(mother, ancestor) {
    relatives_are_never_unrelated(pedigree, older, mother, ancestor)
  } else if parents.father is :tree(father) {
    relatives_are_never_unrelated(pedigree, older, father, ancestor)
  }
}

// And two with none in common never come out above it.
pub proof fn strangers_are_never_related(pedigree: Pedigree, a: TreeId, b: TreeId) {
  require every tree: TreeId {
    not (pedigree.has_in_line(a, tree) and pedigree.has_in_line(b, tree))
  }

  claim between(pedigree, a, b).share() == 0
  decreases max(a, b)

  (older, younger) = (min(a, b), max(a, b))
  parents = pedigree.parents(younger)
  if parents.mother is :tree(mother) { strangers_are_never_related(pedigree, older, mother) }
  if parents.father is :tree(father) { strangers_are_never_related(pedigree, older, father) }
}

pub proof fn a_parent_shares_at_least_half(pedigree: Pedigree, parent: TreeId, seedling: TreeId) {
  require pedigree.parents(seedling).mother == :tree(parent)
    or pedigree.parents(seedling).father == :tree(parent)

  claim between(pedigree, parent, seedling).share() >= whole / 2
}

// Half siblings are at least 25% related, and full siblings at least 50%.
pub proof fn siblings_share_a_quarter_for_each_parent(pedigree: Pedigree, a: TreeId, b: TreeId) {
  spec (ours, theirs) = (pedigree.parents(a), pedigree.parents(b))
  spec in_common = [ours.mother, ours.father].count(
    it => it is :tree(_) and (it == theirs.mother or it == theirs.father)
  )

  require a > b

  claim between(pedigree, a, b).share() >= in_common * whole / 4
}

// Whoever the unknown parents turn out to be, an exact figure stays as it is, and a lower limit was
// never too high.
pub proof fn filling_gaps_bears_the_figure_out(
  before: Pedigree,
  after: Pedigree,
  a: TreeId,
  b: TreeId,
) {
  require after.builds_on(before)

  claim between(after, a, b).share() >= between(before, a, b).share()
  claim if not between(before, a, b).is_flagged() { between(after, a, b) == between(before, a, b) }
  decreases max(a, b)

  (older, younger) = (min(a, b), max(a, b))
  parents = before.parents(younger)
  if older == younger {
    if parents.mother is :tree(mother) and parents.father is :tree(father) {
      filling_gaps_bears_the_figure_out(before, after, mother, father)
    }
  } else {
    if parents.mother is :tree(mother) {
      filling_gaps_bears_the_figure_out(before, after, older, mother)
    }

    if parents.father is :tree(father) {
      filling_gaps_bears_the_figure_out(before, after, older, father)
    }
  }

  // An exact figure stays exact, since neither line can gain a gap.
  pedigree_laws.a_recorded_line_stays_so(before, after, a)
  pedigree_laws.a_recorded_line_stays_so(before, after, b)  // The same goes for the other tree.
}

// Whether both pedigrees give these trees the same parents, and those are among them too.
pub spec fn agree_on(before: Pedigree, after: Pedigree, family: [TreeId]) -> Bool {
  every tree in family {
    parents = before.parents(tree)
    after.parents(tree) == parents
      and (if parents.mother is :tree(mother) { family.has(mother) })
      and (if parents.father is :tree(father) { family.has(father) })
  }
}

// A pair's figure and flag depend on nothing outside its own family.
pub proof fn other_trees_make_no_difference(
  before: Pedigree,
  after: Pedigree,
  family: [TreeId],
  a: TreeId,
  b: TreeId,
) {
  require agree_on(before, after, family) and family.has(a) and family.has(b)

  claim between(after, a, b) == between(before, a, b)
  decreases max(a, b)

  (older, younger) = (min(a, b), max(a, b))
  parents = before.parents(younger)
  if older == younger {
    if parents.mother is :tree(mother) and parents.father is :tree(father) {
      other_trees_make_no_difference(before, after, family, mother, father)
    }
  } else {
    if parents.mother is :tree(mother) {
      other_trees_make_no_difference(before, after, family, older, mother)
    }

    if parents.father is :tree(father) {
      other_trees_make_no_difference(before, after, family, older, father)
    }
  }

  other_trees_make_no_gap(before, after, family, a)
  other_trees_make_no_gap(before, after, family, b)
}

proof fn other_trees_make_no_gap(
  before: Pedigree,
  after: Pedigree,
  family: [TreeId],
  tree: TreeId,
) {
  require agree_on(before, after, family) and family.has(tree)

  claim after.has_gap(tree) == before.has_gap(tree)
  decreases tree

  parents = before.parents(tree)
  if parents.mother is :tree(mother) { other_trees_make_no_gap(before, after, family, mother) }
  if parents.father is :tree(father) { other_trees_make_no_gap(before, after, family, father) }
}
