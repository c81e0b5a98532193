// Short ways for tests to name the farm's trees.
import ./farm
import ./rules/clause { Pair }
import ./rules/tree { Tree }

pub fn named(name: Str) -> Tree {
  farm.standing_tree(farm.id_of(name)) else panic("it's standing")
}

pub fn pair_of(first: Str, second: Str) -> Pair {
  Pair { first: named(first), second: named(second) }
}
