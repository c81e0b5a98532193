// What a breeder can count on being told.
import ./register { Register }
import ./rules/clause { Pair }
import ./rules/pedigree { Pedigree }
import ./rules/plan { Planned }
import ./rules/relatedness_laws
import ./rules/summary { Summary }
import ./rules/survey { assess }
import ./rules/verdict { Rule }
import ./wording { concerns, how_related_on_average }
import ./workspace { Workspace }

// No list of clauses lets a tree be crossed with its parent, or a half or full sibling, unwarned.
pub proof fn near_family_is_always_a_concern(
  rules: [Rule],
  register: Register,
  pedigree: Pedigree,
  pair: Pair,
) {
  spec (older, younger) = (min(pair.first.id, pair.second.id), max(pair.first.id, pair.second.id))
  spec (ours, theirs) = (pedigree.parents(younger), pedigree.parents(older))

  require any parent in [ours.mother, ours.father] {
    parent is :tree(id) and (id == older or parent == theirs.mother or parent == theirs.father)
  }

  claim if concerns(register, assess(rules, pedigree, pair)) returns found {
    found.has("Close kin")
  }

  relatedness_laws.siblings_share_a_quarter_for_each_parent(pedigree, younger, older)
  if ours.mother == :tree(older) or ours.father == :tree(older) {
    // If they aren't siblings, the older one is the parent.
    relatedness_laws.a_parent_shares_at_least_half(pedigree, older, younger)
  }
}

// No average hides a gap in a planned tree's line, however many other crosses there are.
pub proof fn a_plan_with_unknown_ancestry_is_always_flagged(work: Workspace, planned: Planned) {
  require work.plan.crosses.has(planned)
  require work.pedigree().has_gap(planned.older) or work.pedigree().has_gap(planned.younger)

  claim if work.planned() returns crosses and Summary.of(crosses) returns found {
    found is some(summary)
      and if how_related_on_average(summary.relatedness) returns words {
        words == "relatedness unknown" or words.starts_with("at least ")
      }
  }
}
