import random
import ./plain { Family }
import ./random_work { random_pair, random_work }

// Goes back a whole generation at a time, until it meets the ancestor.
fn steps_up(family: Family, tree: TreeId, ancestor: TreeId) -> Int {
  var generation: List<TreeId> = [tree], steps = 0
  while not generation.has(ancestor) {
    if generation.is_empty() { panic("the ancestor is in the tree's line") }
    parents = generation.flat_map(it => copy family.parents[it])
    generation = parents.filter_map(it => if it is :tree(id) { id } else { none })
    steps += 1
  }

  steps
}

// So no shared ancestor is nearer than all of those that are named.
test "a shared ancestor is left out only for a nearer descendant that's named" (seed: u32) {
  var rng = random.new(seed)
  work = random_work(edit rng)
  pair = random_pair(edit rng, work)
  (family, a, b) = (Family.of(work), pair.first.id, pair.second.id)
  steps = family.ids
    .filter(it => family.lines[a].has(it) and family.lines[b].has(it))
    .map(it => (it, steps_up(family, a, it) + steps_up(family, b, it)))

  named = nearest_shared(work.pedigree(), pair)
  expect named.all(id => steps.any(((shared, _)) => shared == id))
  for (ancestor, distance) in steps {
    expect named.has(ancestor) != steps.any(
      ((id, nearer)) => named.has(id) and nearer < distance and family.lines[id].has(ancestor)
    )
  }
}
