// What's proved about tracing a tree's line, for every pedigree.
import ./pedigree { Pedigree, TreeId }

// Whether `chain` leads from `tree` to `ancestor`, each step going to a recorded mother or father.
spec fn leads_back(pedigree: Pedigree, chain: [TreeId], tree: TreeId, ancestor: TreeId) -> Bool {
  chain.size > 0
    and chain[0] == tree
    and chain[chain.size - 1] == ancestor
    and every at in 1..chain.size {
      parents = pedigree.parents(chain[at - 1])
      parents.mother == :tree(chain[at]) or parents.father == :tree(chain[at])
    }
}

// However long a chain of parents is, and whichever sides it takes, it's followed to its end.
pub proof fn every_ancestor_is_in_the_line(
  pedigree: Pedigree,
  chain: [TreeId],
  tree: TreeId,
  ancestor: TreeId,
) {
  require leads_back(pedigree, chain, tree, ancestor)

  claim pedigree.has_in_line(tree, ancestor)

  if chain.size > 1 {
    every_ancestor_is_in_the_line(pedigree, chain[1..], chain[1], ancestor)
  }
}

pub proof fn only_ancestors_are_in_the_line(pedigree: Pedigree, tree: TreeId, ancestor: TreeId) {
  require pedigree.has_in_line(tree, ancestor)

  claim leads_back(pedigree, chain_to(pedigree, tree, ancestor), tree, ancestor)
  decreases tree

  parents = pedigree.parents(tree)
  if tree == ancestor { return }
  if parents.mother is :tree(mother) and pedigree.has_in_line(mother, ancestor) {
    only_ancestors_are_in_the_line(pedigree, mother, ancestor)
  } else if parents.father is :tree(father) {
    only_ancestors_are_in_the_line(pedigree, father, ancestor)
  }
}

// One chain that shows an ancestor to be in a tree's line.
spec fn chain_to(pedigree: Pedigree, tree: TreeId, ancestor: TreeId) -> [TreeId] {
  decreases tree

  parents = pedigree.parents(tree)
  if tree == ancestor { return [tree] }
  if parents.mother is :tree(mother) and pedigree.has_in_line(mother, ancestor) {
    return [tree] + chain_to(pedigree, mother, ancestor)
  }

  :tree(father) = parents.father else return [tree]
  [tree] + chain_to(pedigree, father, ancestor)
}

// Naming parents takes no ancestor out of a line, and adds none to a line that had no gap.
pub proof fn filling_gaps_only_adds_to_a_line(
  before: Pedigree,
  after: Pedigree,
  tree: TreeId,
  ancestor: TreeId,
) {
  require after.builds_on(before)

  claim if before.has_in_line(tree, ancestor) { after.has_in_line(tree, ancestor) }
  claim if not before.has_gap(tree) {
    after.has_in_line(tree, ancestor) == before.has_in_line(tree, ancestor)
  }

  decreases tree

  if before.parents(tree).mother is :tree(mother) {
    filling_gaps_only_adds_to_a_line(before, after, mother, ancestor)
  }

  if before.parents(tree).father is :tree(father) {
    filling_gaps_only_adds_to_a_line(before, after, father, ancestor)
  }
}

pub proof fn a_recorded_line_stays_so(before: Pedigree, after: Pedigree, tree: TreeId) {
  require after.builds_on(before)

  claim if not before.has_gap(tree) { not after.has_gap(tree) }
  decreases tree

  if before.parents(tree).mother is :tree(mother) {
    a_recorded_line_stays_so(before, after, mother)
  }

  if before.parents(tree).father is :tree(father) {
    a_recorded_line_stays_so(before, after, father)
  }
}
