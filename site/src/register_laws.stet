// What's proved about keeping the orchard's records, for any work.
import ./lineage { Gap }
import ./rules/pedigree { Role, TreeId }
import ./rules/relatedness { between }
import ./rules/relatedness_laws
import ./workspace { Workspace }

pub proof fn a_parent_is_on_record_and_no_descendant(work: Workspace, tree: TreeId, role: Role) {
  require work.register.has(tree)

  claim if work.pedigree().parents(tree).get(role) is :tree(parent) {
    work.register.has(parent) and not work.pedigree().has_in_line(parent, tree)
  }
}

// Adding, rescoring, renaming, retiring, restoring and removing a tree each claim to keep the
// parents. So none of them changes the figure or the flag of a pair that it leaves on record.
pub proof fn keeping_parents_keeps_relatedness(
  before: Workspace,
  after: Workspace,
  a: TreeId,
  b: TreeId,
) {
  require after.findings == before.findings and after.register.keeps_parents_of(before.register)
  require every tree in [a, b] { before.register.has(tree) and after.register.has(tree) }

  claim between(after.pedigree(), a, b) == between(before.pedigree(), a, b)

  (earlier, later) = (before.pedigree(), after.pedigree())
  kept = before.register.ids().filter(tree => after.register.has(tree))
  prove every tree: TreeId {
    kept.has(tree) == (before.register.has(tree) and after.register.has(tree))
  }

  prove every tree in kept {
    parents = earlier.parents(tree)
    later.parents(tree) == parents
      and (if parents.mother is :tree(mother) { kept.has(mother) })
      and (if parents.father is :tree(father) { kept.has(father) })
  } by {
    a_parent_is_kept(before, after, Gap { tree, role: :mother })
    a_parent_is_kept(before, after, Gap { tree, role: :father })
  }

  relatedness_laws.other_trees_make_no_difference(earlier, later, kept, a, b)
}

proof fn a_parent_is_kept(before: Workspace, after: Workspace, place: Gap) {
  require after.findings == before.findings and after.register.keeps_parents_of(before.register)
  require before.register.has(place.tree) and after.register.has(place.tree)

  spec parent = before.pedigree().parents(place.tree).get(place.role)
  claim after.pedigree().parents(place.tree).get(place.role) == parent
  claim if parent is :tree(id) { before.register.has(id) and after.register.has(id) }
}

// An added tree is never taken for a founder.
pub proof fn a_tree_from_elsewhere_is_flagged(
  work: Workspace,
  at: Size,
  role: Role,
  partner: TreeId,
) {
  require at < work.register.added.size

  spec added = work.register.added[at]
  claim if added.parents.get(role) is not :tree(_) {
    between(work.pedigree(), added.tree.id, partner).is_flagged()
  }

  gap = Gap { tree: added.tree.id, role }
  prove work.parent_found_for(gap) is none
  prove work.register.parents(gap.tree) == added.parents
}
