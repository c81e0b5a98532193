// The farm's family tree, with the two lines of the chosen pair traced through it.
import unicode
import extra/zoomable { Zoomable }
import ../family_layout { Point, added_column_width, column_width, pod_radius, row_height, width }
import ../farm
import ../lineage { Gap, Side }
import ../rules/pedigree { Role, TreeId }
import ../selection
import ../session
import ../wording
import ./findings { Findings }
import ./marks { PodShape }

live places = family_layout.places(session.register)

fn place(id: TreeId) -> Point {
  @places.get(id) else panic("every tree on record has a place")
}

fn side_of(id: TreeId) -> Side { lineage.side_of(session.pedigree, selection.pair, id) }

pub view FamilyTree() {
  live height = 82 + (@places.values().map(it => it.y).max() else panic("the farm has trees"))

  <Zoomable label="Family tree" most={4.0}>
    <svg
      class="family"
      viewBox="0 0 {width} {@height}"
      role="group"
      aria-label="The generations, with the founders at the top"
    >
      <rect class="orchard" x="0" y="240" width={width} height={@height - 240} rx="10"/>
      <text class="caption" x="10" y={@height - 10}>"Standing in the orchard"</text>

      // The traced lines are drawn last, so that the others don't cross over them.
      for side in [Side.neither, :first, :second, :shared] key side {
        <g class="side-{side.name}">
          for id in session.register.ids().filter(it => side_of(it) == side) {
            for role in Role.all { <ParentLink child={id} role={role}/> }
          }
        </g>
      }
      for id in session.register.ids() { <Node id={id}/> }
    </svg>
  </Zoomable>
  <Key/>
  <Findings/>
}

view ParentLink(child: TreeId, role: Role) {
  match session.pedigree.parents(child).get(role) {
    :tree(parent) => <path
      class="link"
      class.found={session.register.parents(child).get(role) == :unknown}
      d={
        if farm.has(child) {
          curve(place(parent), place(child))
        } else {
          curve_to_side(place(parent), place(child), role)
        }
      }
    >
      <title>"{session.name(parent)} is {session.name(child)}'s {role.name}"</title>
    </path>
    :unknown => <MissingParent gap={Gap { tree: child, role }}/>
    :wild => {}
  }
}

// It runs from under the parent's name to the top of the seedling's pod.
fn curve(parent: Point, child: Point) -> Text {
  (top, bottom) = (parent.y + 40, child.y - pod_radius)
  middle = (top + bottom) / 2

  // One that skips a generation bows out, so that it doesn't seem to come from the tree between.
  bow = if bottom - top > row_height { column_width * 2 / 3 } else { 0 }
  "M{parent.x} {top}C{parent.x - bow} {middle} {child.x - bow} {middle} {child.x} {bottom}"
}

// An added tree's parents may be anywhere, or the same tree. So each link swings round to its own
// side of the pod, and one that skips a row goes down a lane.
fn curve_to_side(parent: Point, child: Point, role: Role) -> Text {
  side = if role == :mother { -1 } else { 1 }
  (top, bottom) = (parent.y + 40, child.y - 13)
  start = "M{parent.x} {top}C{parent.x} {top + 40}"
  end = "{child.x + side * 40} {bottom - 36} {child.x + side * 14} {bottom}"
  if bottom - top < row_height { return "{start} {end}" }

  lane = family_layout.lane(parent, child, role)
  "{start} {lane} {top + 20} {lane} {top + 70}V{bottom - 70}C{lane} {bottom - 45} {end}"
}

view MissingParent(gap: Gap) {
  live at = place(gap.tree)
  live offset = if gap.role == :mother { -26 } else { 26 }

  <g class="missing" transform="translate({@at.x} {@at.y})">
    <title>"{wording.gap_name(session.register, gap)} is unknown"</title>
    <path d="M0 -{pod_radius}L{@offset} -34"/>
    <circle cx={@offset} cy="-34" r="9"/>
    <text x={@offset} y="-30">"?"</text>
  </g>
}

view Node(id: TreeId) {
  live at = place(id)
  live is_chosen = id == selection.pair.first.id or id == selection.pair.second.id
  live is_retired = session.register.retired.has(id)

  <g
    class="node side-{side_of(id).name}"
    class.chosen={@is_chosen}
    class.retired={@is_retired}
    transform="translate({@at.x} {@at.y})"
  >
    if not session.standing.any(tree => tree.id == id) {
      <Picture id={id}/>
      if @is_retired { <text class="stamp" y="3.5">"retired"</text> }
    } else {
      <g
        role="button"
        tabindex="0"
        aria-label="Pick {session.name(id)}"
        aria-pressed={@is_chosen}
        on.click={pick(id)}
        on.keydown.enter={pick(id)}
        on.keydown.space.prevent={pick(id)}
      >
        <Picture id={id}/>
      </g>
    }
  </g>
}

// The pair is always the last two trees that were picked.
fn pick(id: TreeId) { selection.choose(selection.pair.second.id, id) }

view Picture(id: TreeId) {
  live name = session.name(id)

  // Sixteen letters fit, but characters of double width have to be squeezed.
  live is_too_wide = unicode.display_width(@name) > 22

  <circle r={pod_radius}/>
  <g transform="scale(1.25)"><PodShape/></g>
  <text
    y="34"
    textLength={if @is_too_wide { added_column_width - 20 }}
    lengthAdjust="spacingAndGlyphs"
  >
    {@name}
  </text>
}

view Key() {
  <ul class="legend">
    <li class="side-first">
      <span class="swatch"></span>"{session.name(selection.pair.first.id)}'s line"
    </li>
    <li class="side-second">
      <span class="swatch"></span>"{session.name(selection.pair.second.id)}'s line"
    </li>
    <li class="side-shared"><span class="swatch"></span>"In both lines"</li>
    <li>"Pick two standing trees to trace theirs."</li>
    <li>"Where two solid lines reach a tree, the one from the left is the mother's."</li>
  </ul>
}
