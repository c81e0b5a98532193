// Keeps the chosen pair to standing trees, when one of its own is retired or removed.
import ./register { Register }
import ./rules/clause { Pair }
import ./rules/pedigree { TreeId }
import ./rules/tree { Tree }

// These two trees, with the first that stands in the place of one that doesn't.
pub fn standing_pair(register: Register, first: TreeId, second: TreeId) -> Pair {
  claim register.standing().has(result.first) and register.standing().has(result.second)

  trees = register.standing()
  kept = wanted_or_first(trees, first, second)
  Pair { first: kept, second: wanted_or_first(trees, second, kept.id) }
}

fn wanted_or_first(trees: [Tree], wanted: TreeId, partner: TreeId) -> Tree {
  others = trees.filter(it => it.id != partner)
  others.first_where(it => it.id == wanted) else others.first() else panic("two trees stand")
}
