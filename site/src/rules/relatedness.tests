import ./pedigree { Parents }

const founder = Parents { mother: :wild, father: :wild }

fn seedling(mother: TreeId, father: TreeId) -> Parents {
  Parents { mother: :tree(mother), father: :tree(father) }
}

fn numbered(entries: [Parents]) -> Map<TreeId, Parents> {
  var by_id = Map<TreeId, Parents>()
  for id, parents in entries { by_id[id] = parents }
  by_id
}

fn pedigree_of(entries: [Parents]) -> Pedigree {
  Pedigree.of(numbered(entries)) else panic("parents come first")
}

fn family() -> Pedigree {
  pedigree_of([
    founder,
    founder,
    founder,
    founder,
    seedling(0, 1),  // 4 and 5 are full siblings.
    seedling(0, 1),
    seedling(1, 2),  // 6 is their half sibling.
    seedling(4, 2),  // 7 and 8 are first cousins.
    seedling(3, 5),
    seedling(4, 5),  // 9 is inbred.
    Parents { mother: :tree(3), father: :unknown },
    seedling(10, 2),  // 11 has an unknown grandparent.
    seedling(0, 0),   // 12 comes of a tree's own pollen.
  ])
}

test "the textbook relationships" {
  expect between(family(), 0, 1) == :exactly(0)
  expect between(family(), 0, 4) == :exactly(whole / 2)
  expect between(family(), 4, 5) == :exactly(whole / 2)
  expect between(family(), 4, 6) == :exactly(whole / 4)
  expect between(family(), 0, 7) == :exactly(whole / 4)
  expect between(family(), 7, 8) == :exactly(whole / 8)
}

test "inbreeding raises the figure" {
  expect between(family(), 4, 9) == :exactly(whole * 3 / 4)
  expect between(family(), 9, 9) == :exactly(whole * 5 / 4)
  expect between(family(), 0, 12) == :exactly(whole)
}

test "an unknown parent or grandparent leaves only a lower limit" {
  expect between(family(), 10, 0) == :at_least(0)
  expect between(family(), 0, 11) == :at_least(0)
  expect between(family(), 3, 11) == :at_least(whole / 4)
}

test "a tree that isn't in the pedigree is flagged" {
  expect between(family(), 0, 99) == :at_least(0)
}

test "a tree can't come before its parent, or be its own" {
  expect Pedigree.of(numbered([seedling(1, 1), founder])) is none
  expect Pedigree.of(numbered([founder, seedling(0, 1)])) is none
}

test "two lines that meet nineteen generations back get an exact figure" {
  pedigree = pedigree_of(List.filled_by(39, tree => {
    if tree == 0 { founder } else { Parents { mother: :tree(max(0, tree - 2)), father: :wild } }
  }))

  expect between(pedigree, 37, 38).share() * (1 << 38) == whole
}

// There are 2^47 ways back from the last tree to the first.
test "a line that's been selfed over and over is answered at once" {
  selfed = List.filled_by(48, tree => if tree == 0 { founder } else { seedling(tree, tree) })
  pedigree = pedigree_of([founder] + selfed)
  expect between(pedigree, 1, 48) == :exactly(whole) and between(pedigree, 0, 48) == :exactly(0)
  expect between(pedigree, 19, 20) == :exactly(2 * whole - (whole >> 18))
  expect pedigree.has_in_line(48, 1) and not pedigree.has_in_line(48, 0)
}

// Each way up from a tree to one of its ancestors, beginning with the tree itself.
fn paths_up(pedigree: Pedigree, tree: TreeId) -> List<List<TreeId>> {
  var paths: List<List<TreeId>> = [[tree]]
  for parent in [pedigree.parents(tree).mother, pedigree.parents(tree).father] {
    :tree(id) = parent else continue
    for path in paths_up(pedigree, id) { paths.push([tree] + path) }
  }

  paths
}

// Wright's method, which counts the paths that join two trees through a common ancestor.
fn share_by_paths(pedigree: Pedigree, a: TreeId, b: TreeId) -> F64 {
  var total = 0.0
  for left in paths_up(pedigree, a) {
    for right in paths_up(pedigree, b) {
      if left.last() != right.last() or left.count(tree => right.has(tree)) > 1 { continue }
      inbreeding = match pedigree.parents(left[left.size - 1]) {
        Parents { mother: :tree(mother), father: :tree(father) } =>
          share_by_paths(pedigree, mother, father) / 2.0
        else => 0.0
      }

      total += (1.0 + inbreeding) / F64(1 << (left.size + right.size - 2))
    }
  }

  total
}

fn parent_from(choice: u8, child: TreeId) -> Parent {
  pick = Int(choice) % (child + 2)
  if pick < child { :tree(pick) } else if pick == child { :wild } else { :unknown }
}

test "it agrees with Wright's path counting" (choices: [(u8, u8); 8], picks: (u8, u8)) {
  pedigree = pedigree_of(List.filled_by(8, child => Parents {
    mother: parent_from(choices[child].0, child),
    father: parent_from(choices[child].1, child),
  }))

  (a, b) = (Int(picks.0) % 8, Int(picks.1) % 8)
  expect F64(between(pedigree, a, b).share()) / F64(whole) == share_by_paths(pedigree, a, b)
}
