// Finds the ancestors that explain a pair's relatedness, and the gaps that leave it in doubt.
import ./farm
import ./rules/clause { Pair }
import ./rules/pedigree { Pedigree, Role, TreeId }

// A parent that isn't recorded.
pub data Gap { tree: TreeId, role: Role }

pub fn gaps(pedigree: Pedigree) -> List<Gap> {
  places = farm.all_ids.flat_map(tree => Role.all.map(role => Gap { tree, role }))
  places.filter(gap => pedigree.parents(gap.tree).get(gap.role) == :unknown)
}

// The trees that could fill a gap, which are those of any earlier generation.
pub fn possible_parents(gap: Gap) -> List<TreeId> {
  farm.all_ids.filter(id => farm.generation(id) < farm.generation(gap.tree))
}

pub fn gaps_behind(pedigree: Pedigree, pair: Pair) -> List<Gap> {
  gaps(pedigree).filter(gap => side_of(pedigree, pair, gap.tree) != :neither)
}

// Whose line a tree is in.
pub type Side = first | second | shared | neither

pub fn side_of(pedigree: Pedigree, pair: Pair, tree: TreeId) -> Side {
  match (pedigree.has_in_line(pair.first.id, tree), pedigree.has_in_line(pair.second.id, tree)) {
    (true, true) => :shared
    (true, false) => :first
    (false, true) => :second
    (false, false) => :neither
  }
}

// The shared ancestors that aren't just the forebears of another one.
pub fn nearest_shared(pedigree: Pedigree, pair: Pair) -> List<TreeId> {
  shared = farm.all_ids.filter(tree => side_of(pedigree, pair, tree) == :shared)
  shared.filter(
    tree => not shared.any(other => other != tree and pedigree.has_in_line(other, tree))
  )
}
