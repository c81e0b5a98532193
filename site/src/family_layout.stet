// Where each tree is drawn in the family tree.
import ./farm
import ./register { Register }
import ./rules/pedigree { Role, TreeId }

pub const width = 660
pub const column_width = 82
pub const row_height = 128

// An added tree's name may be much longer than any of the farm's, so its rows hold fewer.
pub const added_column_width = 220
const added_columns = [110, 330, 550]

const top = 34
const first_added_row = top + 4 * row_height

pub data Point { x: Int, y: Int }

// Each of the farm's generations has a row, in the order of its records. Added trees go under
// those, each in the first row below its parents that has room, and as near to them as it can be.
pub fn places(register: Register) -> Map<TreeId, Point> {
  var placed = Map.of(farm.all_ids, id => (id, farm_place(id)))
  for it in register.added {
    parents = Role.all.filter_map(role => {
      :tree(id) = it.parents.get(role) else return none
      copy placed.get(id)
    })

    placed[it.tree.id] = free_place(placed.values(), parents)
  }

  placed
}

fn farm_place(id: TreeId) -> Point {
  generation = farm.generation(id)
  column = farm.all_ids.count(other => other < id and farm.generation(other) == generation)
  Point { x: 43 + column * column_width, y: top + generation * row_height }
}

fn free_place(taken: [Point], parents: [Point]) -> Point {
  middle = if parents.is_empty() { width / 2 } else { parents.sum(it => it.x) / parents.size }
  var y = first_added_row
  for parent in parents { y = max(y, parent.y + row_height) }
  loop {
    free = added_columns.map(x => Point { x, y }).filter(it => not taken.has(it))
    if free.min_by(it => (it.x - middle).abs()) is some(place) { return place }
    y += row_height
  }
}

// Where a link can run down beside an added tree's column without going behind any pod, which it
// would then seem to come from. Parents are spread across the lane, to keep their links apart.
pub fn lane(parent: Point, child: Point, role: Role) -> Int {
  column = added_columns.find(child.x) else panic("it's an added tree")
  middles = if role == :mother { [80, 248, 494] } else { [166, 412, 580] }
  middles[column] + (parent.x / column_width + 2 * (parent.y / row_height)) % 5 * 4 - 8
}
