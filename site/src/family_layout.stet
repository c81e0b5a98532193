// Where each tree is drawn in the family tree.
import ./farm
import ./register { Register }
import ./rules/pedigree { Role, TreeId }

pub const width = 660
pub const column_width = 82
pub const row_height = 128
pub const pod_radius = 19

// An added tree's name may be much longer than any of the farm's, so its rows hold fewer.
pub const added_column_width = 220
const added_columns = [110, 330, 550]

const left = 43
const top = 34
const first_added_row = top + 4 * row_height

pub data Point { x: Int, y: Int }

// Each of the farm's generations has a row, in the order of its records. Added trees go under
// those, each in the first row below its parents that has room, and as near to them as it can be.
pub fn places(register: Register) -> Map<TreeId, Point> {
  var placed = Map.of(farm.all_ids, id => (id, farm_place(id)))
  for it in register.added {
    parents = Role.all.filter_map(role => {
      :tree(id) = it.parents.get(role) else return none
      copy placed.get(id)
    })

    placed[it.tree.id] = free_place(placed.values(), parents)
  }

  placed
}

fn farm_place(id: TreeId) -> Point {
  generation = farm.generation(id)
  column = farm.all_ids.count(other => other < id and farm.generation(other) == generation)
  Point { x: left + column * column_width, y: top + generation * row_height }
}

fn free_place(taken: [Point], parents: [Point]) -> Point {
  middle = if parents.is_empty() { width / 2 } else { parents.sum(it => it.x) / parents.size }
  var y = first_added_row
  for parent in parents { y = max(y, parent.y + row_height) }
  loop {
    free = added_columns.map(x => Point { x, y }).filter(it => not taken.has(it))
    if free.min_by(it => (it.x - middle).abs()) is some(place) { return place }
    y += row_height
  }
}

// Halfway between each two of the farm's eight columns.
const aisles: List<Int> = List.filled_by(7, at => left + at * column_width + column_width / 2)

// A lane has a few tracks side by side, to keep the links in it apart.
const tracks = [-8, -4, 0, 4, 8]

// How far a lane's middle has to be from a column for its outer track to clear the pods by 3.
const clearance = pod_radius + 3 + tracks[tracks.size - 1]

// Where a link can run down beside an added tree's column without going behind any pod, which it
// would then seem to come from. It's in the nearest aisle on the parent's side, with the mother's
// on the left, and moves outward if that's too near the added tree's own column.
pub fn lane(parent: Point, child: Point, role: Role) -> Int {
  middle = if role == :mother {
    min(aisles.last_where(x => x < child.x) else panic("it's an added tree"), child.x - clearance)
  } else {
    max(aisles.first_where(x => x > child.x) else panic("it's an added tree"), child.x + clearance)
  }

  // Parents that are next to each other, across or down, get different tracks.
  (column, row) = (parent.x / column_width, parent.y / row_height)
  middle + tracks[(column + 2 * row) % tracks.size]
}
