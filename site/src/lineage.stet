// Finds the ancestors that explain a pair's relatedness, and the gaps that leave it in doubt.
import ./farm
import ./rules/clause { Pair }
import ./rules/pedigree { Pedigree, Role, TreeId }

// A parent that isn't recorded.
pub data Gap { tree: TreeId, role: Role }

pub fn gaps(pedigree: Pedigree) -> List<Gap> {
  claim every gap in result {
    pedigree.lists(gap.tree) and pedigree.parents(gap.tree).get(gap.role) == :unknown
  }

  claim every tree: TreeId {
    every role in Role.all {
      if pedigree.lists(tree) and pedigree.parents(tree).get(role) == :unknown {
        result.has(Gap { tree, role })
      }
    }
  }

  places = pedigree.trees().flat_map(tree => Role.all.map(role => Gap { tree, role }))
  places.filter(gap => pedigree.parents(gap.tree).get(gap.role) == :unknown)
}

// The trees that could fill a gap, which are those of any earlier generation.
pub fn possible_parents(gap: Gap) -> List<TreeId> {
  farm.all_ids.filter(id => farm.generation(id) < farm.generation(gap.tree))
}

pub fn gaps_behind(pedigree: Pedigree, pair: Pair) -> List<Gap> {
  claim every gap: Gap {
    result.has(gap)
      == (pedigree.lists(gap.tree)
        and pedigree.parents(gap.tree).get(gap.role) == :unknown
        and (pedigree.has_in_line(pair.first.id, gap.tree)
          or pedigree.has_in_line(pair.second.id, gap.tree)))
  }

  // The page warns of the gaps that are listed, so it has to list one just when there's a flag.
  claim if pedigree.lists(pair.first.id) and pedigree.lists(pair.second.id) {
    result.is_empty() == not pair.relatedness(pedigree).is_flagged()
  }

  behind = gaps(pedigree).filter(gap => side_of(pedigree, pair, gap.tree) != :neither)
  prove every tree: TreeId {
    if pedigree.lists(tree)
        and pedigree.lacks_a_parent(tree)
        and side_of(pedigree, pair, tree) != :neither {
      behind.has(Gap { tree, role: :mother }) or behind.has(Gap { tree, role: :father })
    }
  }

  behind
}

// Whose line a tree is in.
pub type Side = first | second | shared | neither

pub fn side_of(pedigree: Pedigree, pair: Pair, tree: TreeId) -> Side {
  claim (result is :first | :shared) == pedigree.has_in_line(pair.first.id, tree)
  claim (result is :second | :shared) == pedigree.has_in_line(pair.second.id, tree)

  match (pedigree.has_in_line(pair.first.id, tree), pedigree.has_in_line(pair.second.id, tree)) {
    (true, true) => :shared
    (true, false) => :first
    (false, true) => :second
    (false, false) => :neither
  }
}

// The shared ancestors that aren't just the forebears of a nearer one. A named parent can skip
// generations, so a forebear isn't always further from the pair than its own descendant is.
pub fn nearest_shared(pedigree: Pedigree, pair: Pair) -> List<TreeId> {
  (first, second) = (steps_back(pedigree, pair.first.id), steps_back(pedigree, pair.second.id))
  shared = pedigree.trees().filter_map(tree => {
    from_first = try first.get(tree)
    from_second = try second.get(tree)
    Shared { tree, steps: from_first + from_second }
  })

  nearest = shared.filter(
    it => not shared.any(
      other => other.steps < it.steps and pedigree.has_in_line(other.tree, it.tree)
    )
  )
  nearest.map(it => it.tree)
}

// An ancestor of both trees, and how many steps it takes to go from one to the other through it.
data Shared { tree: TreeId, steps: Int }

// The fewest generations from a tree back to each tree in its line.
fn steps_back(pedigree: Pedigree, tree: TreeId) -> Map<TreeId, Int> {
  var found = Map<TreeId, Int>(), waiting = Deque<(TreeId, Int)>()
  waiting.push_back((tree, 0))
  while waiting.pop_front() is some((next, steps)) {
    if found.has(next) { continue }
    found[next] = steps
    for role in Role.all {
      if pedigree.parents(next).get(role) is :tree(parent) {
        waiting.push_back((parent, steps + 1))
      }
    }
  }

  found
}
