// The farm's family tree, with the two lines of the chosen pair traced through it.
import extra/zoomable { Zoomable }
import ../farm
import ../lineage { Gap, Side }
import ../rules/pedigree { Role, TreeId }
import ../selection
import ../session
import ../wording
import ./findings { Findings }
import ./marks { PodShape }

const column_width = 82
const row_height = 128

data Point { x: Int, y: Int }

// Each generation has a row, in which its trees keep the order of the farm's records.
fn place(id: TreeId) -> Point {
  generation = farm.generation(id)
  column = farm.all_ids.count(other => other < id and farm.generation(other) == generation)
  Point { x: 43 + column * column_width, y: 34 + generation * row_height }
}

fn side_of(id: TreeId) -> Side { lineage.side_of(session.pedigree, selection.pair, id) }

pub view FamilyTree() {
  <Zoomable label="Family tree" most={4.0}>
    <svg
      class="family"
      viewBox="0 0 660 500"
      role="group"
      aria-label="Four generations, with the founders at the top"
    >
      <rect class="orchard" x="0" y="240" width="660" height="260" rx="10"/>
      <text class="caption" x="10" y="490">"Standing in the orchard"</text>

      // The traced lines are drawn last, so that the others don't cross over them.
      for side in [Side.neither, :first, :second, :shared] key side {
        <g class="side-{side.name}">
          for id in farm.all_ids.filter(it => side_of(it) == side) {
            for role in Role.all { <ParentLink child={id} role={role}/> }
          }
        </g>
      }
      for id in farm.all_ids { <Node id={id}/> }
    </svg>
  </Zoomable>
  <Key/>
  <Findings/>
}

view ParentLink(child: TreeId, role: Role) {
  match session.pedigree.parents(child).get(role) {
    :tree(parent) => <path
      class="link"
      class.found={farm.records.parents(child).get(role) == :unknown}
      d={curve(place(parent), place(child))}
    >
      <title>"{session.name(parent)} is {session.name(child)}'s {role.name}"</title>
    </path>
    :unknown => <MissingParent gap={Gap { tree: child, role }}/>
    :wild => {}
  }
}

// It runs from under the parent's name to the top of the seedling's pod.
fn curve(parent: Point, child: Point) -> Text {
  (top, bottom) = (parent.y + 40, child.y - 19)
  middle = (top + bottom) / 2

  // One that skips a generation bows out, so that it doesn't seem to come from the tree between.
  bow = if bottom - top > row_height { column_width * 2 / 3 } else { 0 }
  "M{parent.x} {top}C{parent.x - bow} {middle} {child.x - bow} {middle} {child.x} {bottom}"
}

view MissingParent(gap: Gap) {
  live at = place(gap.tree)
  live offset = if gap.role == :mother { -26 } else { 26 }

  <g class="missing" transform="translate({@at.x} {@at.y})">
    <title>"{wording.gap_name(session.register, gap)} is unknown"</title>
    <path d="M0 -19L{@offset} -34"/>
    <circle cx={@offset} cy="-34" r="9"/>
    <text x={@offset} y="-30">"?"</text>
  </g>
}

view Node(id: TreeId) {
  live at = place(id)
  live is_chosen = id == selection.pair.first.id or id == selection.pair.second.id

  <g
    class="node side-{side_of(id).name}"
    class.chosen={@is_chosen}
    transform="translate({@at.x} {@at.y})"
  >
    if farm.standing_tree(id) is none {
      <Picture id={id}/>
    } else {
      <g
        role="button"
        tabindex="0"
        aria-label="Pick {session.name(id)}"
        aria-pressed={@is_chosen}
        on.click={pick(id)}
        on.keydown.enter={pick(id)}
        on.keydown.space.prevent={pick(id)}
      >
        <Picture id={id}/>
      </g>
    }
  </g>
}

// The pair is always the last two trees that were picked.
fn pick(id: TreeId) { selection.choose(selection.pair.second.id, id) }

view Picture(id: TreeId) {
  <circle r="19"/>
  <g transform="scale(1.25)"><PodShape/></g>
  <text y="34">{session.name(id)}</text>
}

view Key() {
  <ul class="legend">
    <li class="side-first">
      <span class="swatch"></span>"{session.name(selection.pair.first.id)}'s line"
    </li>
    <li class="side-second">
      <span class="swatch"></span>"{session.name(selection.pair.second.id)}'s line"
    </li>
    <li class="side-shared"><span class="swatch"></span>"In both lines"</li>
    <li>"Pick two standing trees to trace theirs."</li>
    <li>"Where two solid lines reach a tree, the one from the left is the mother's."</li>
  </ul>
}
