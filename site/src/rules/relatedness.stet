// How closely two trees are related, by the additive relationship that breeders use. It's 50% for
// a parent and its seedling or for full siblings, 25% for half siblings and 12.5% for first
// cousins, and it's higher where the family is inbred.
import ./pedigree { Parent, Parentage, Pedigree, TreeId }

// A share is counted in whole parts, of which this many make 100%. It's a power of two, so that
// halving is exact for nineteen generations: three of the farm's, and sixteen added trees.
pub const whole = 1 << 38

pub type Share = Int where 0 <= it <= 2 * whole

// Where a parent is unknown, the records give only the least that two trees can be related.
pub type Relatedness = exactly(Share) | at_least(Share)

pub fn between(pedigree: Pedigree, a: TreeId, b: TreeId) -> Relatedness {
  share = find_share(pedigree.parentage, pedigree.shares, a, b)
  if pedigree.has_gap(a) or pedigree.has_gap(b) { :at_least(share) } else { :exactly(share) }
}

pub fn Relatedness.share(self) -> Share {
  match self {
    :exactly(share) | :at_least(share) => share
  }
}

pub fn Relatedness.is_flagged(self) -> Bool { self is :at_least(_) }

// Close kin are known to be at least as related as half siblings are.
pub fn Relatedness.is_close(self) -> Bool { @share() >= whole / 4 }

// The younger tree got half of its genes from each parent, and can't be the older one's ancestor.
// A tree shares more than 100% with itself if its parents are related.
spec fn recorded_share(parentage: Parentage, a: TreeId, b: TreeId) -> Share {
  decreases (max(a, b), 0)

  (older, younger) = (min(a, b), max(a, b))
  parents = parentage.parents(younger)
  if older == younger {
    :tree(mother) = parents.mother else return whole
    return whole + half(share_with_parent(parentage, mother, parents.father))
  }

  by_mother = share_with_parent(parentage, older, parents.mother)
  by_father = share_with_parent(parentage, older, parents.father)
  half(by_mother + by_father)
}

// A wild parent adds nothing, and an unknown one adds nothing that the records can show.
spec fn share_with_parent(parentage: Parentage, tree: TreeId, parent: Parent) -> Share {
  decreases (if parent is :tree(id) { max(tree, id) } else { 0 }, 1)

  if parent is :tree(id) { recorded_share(parentage, tree, id) } else { 0 }
}

// It rounds up, so that even the most distant relatives never come out as unrelated.
fn half(parts: Size) -> Size { (parts + 1) / 2 }

// The shares that have been worked out, by the older tree and then the younger.
pub type Shares = Map<(TreeId, TreeId), Share>

pub spec fn are_right(parentage: Parentage, shares: Shares) -> Bool {
  every pair, share in shares { share == recorded_share(parentage, pair.0, pair.1) }
}

// With the oldest trees first, each share takes just one step.
pub fn shares_among(parentage: Parentage, trees: [TreeId]) -> Shares {
  claim are_right(parentage, result)

  var shares = Shares()
  for younger in trees {
    for older in trees {
      if older <= younger {
        shares[(older, younger)] = find_share(parentage, shares, older, younger)
      }
    }
  }

  shares
}

// Goes back through the parents only as far as the shares that are known.
fn find_share(parentage: Parentage, known: Shares, a: TreeId, b: TreeId) -> Share {
  proved require are_right(parentage, known)

  claim terminates
  claim result == recorded_share(parentage, a, b)
  decreases max(a, b)

  (older, younger) = (min(a, b), max(a, b))
  if known.get((older, younger)) is some(share) { return share }
  parents = parentage.parents(younger)
  if older == younger {
    (:tree(mother), :tree(father)) = (parents.mother, parents.father) else return whole
    return whole + half(find_share(parentage, known, mother, father))
  }

  by_mother = if parents.mother is :tree(id) { find_share(parentage, known, older, id) } else { 0 }
  by_father = if parents.father is :tree(id) { find_share(parentage, known, older, id) } else { 0 }
  half(by_mother + by_father)
}
