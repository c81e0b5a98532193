// How closely two trees are related, by the additive relationship that breeders use. It's 50% for
// a parent and its seedling or for full siblings, 25% for half siblings and 12.5% for first
// cousins, and it's higher where the family is inbred.
import ./pedigree { Parent, Pedigree, TreeId }

// A share is counted in whole parts, of which this many make 100%. It's a power of two, so that
// halving is exact for fifteen generations.
pub const whole = 1 << 30

pub type Share = Int where 0 <= it <= 2 * whole

// Where a parent is unknown, the records give only the least that two trees can be related.
pub type Relatedness = exactly(Share) | at_least(Share)

pub fn between(pedigree: Pedigree, a: TreeId, b: TreeId) -> Relatedness {
  share = recorded_share(pedigree, a, b)
  if pedigree.has_gap(a) or pedigree.has_gap(b) { :at_least(share) } else { :exactly(share) }
}

pub fn Relatedness.share(self) -> Share {
  match self {
    :exactly(share) | :at_least(share) => share
  }
}

pub fn Relatedness.is_flagged(self) -> Bool { self is :at_least(_) }

// Close kin are known to be at least as related as half siblings are.
pub fn Relatedness.is_close(self) -> Bool { @share() >= whole / 4 }

// The younger tree got half of its genes from each parent, and can't be the older one's ancestor.
// A tree shares more than 100% with itself if its parents are related.
fn recorded_share(pedigree: Pedigree, a: TreeId, b: TreeId) -> Share {
  claim terminates
  decreases (max(a, b), 0)

  (older, younger) = (min(a, b), max(a, b))
  parents = pedigree.parents(younger)
  if older == younger {
    :tree(mother) = parents.mother else return whole
    return whole + half(share_with_parent(pedigree, mother, parents.father))
  }

  by_mother = share_with_parent(pedigree, older, parents.mother)
  by_father = share_with_parent(pedigree, older, parents.father)
  half(by_mother + by_father)
}

// A wild parent adds nothing, and an unknown one adds nothing that the records can show.
fn share_with_parent(pedigree: Pedigree, tree: TreeId, parent: Parent) -> Share {
  decreases (if parent is :tree(id) { max(tree, id) } else { 0 }, 1)

  if parent is :tree(id) { recorded_share(pedigree, tree, id) } else { 0 }
}

// It rounds up, so that even the most distant relatives never come out as unrelated.
fn half(parts: Size) -> Size { (parts + 1) / 2 }
