// The grid of every pairing, with a row and a column for each tree.
import icons { Icon }
import ../rules/clause { Pair }
import ../rules/relatedness { whole }
import ../rules/survey { Cross, assess }
import ../rules/tree { Tree }
import ../selection
import ../session
import ../wording
import ./marks { RelatednessMark, VerdictMark }

pub type Layer = verdicts | relatedness

pub view CrossingGrid(layer: Layer) {
  live has_long_names = session.standing.any(tree => session.name(tree.id).char_count() > 7)

  <div class="frame" class.long-names={@has_long_names} style.--trees={session.standing.size}>
    <p class="scroll-hint" aria-hidden="true">
      <span>
        <Icon name={icons.move_horizontal}/>
        "Scroll sideways to see all {session.standing.size} trees"
      </span>
    </p>
    <Squares layer={layer}/>
  </div>
  if layer == :verdicts { <VerdictLegend/> } else { <RelatednessLegend/> }
}

view Squares(layer: Layer) {
  <div class="scroller">
    <table class="crossings" role="grid" aria-label="Every pairing" on.keydown={move_by_key(event)}>
      <thead>
        <tr>
          <td></td>
          for tree in session.standing {
            <th scope="col" class.chosen={tree.id == selection.pair.second.id}>
              <span>{session.name(tree.id)}</span>
            </th>
          }
        </tr>
      </thead>
      <tbody>
        for first in session.standing { <Row first={first} layer={layer}/> }
      </tbody>
    </table>
  </div>
}

view Row(first: Tree, layer: Layer) {
  <tr>
    <th scope="row" class.chosen={first.id == selection.pair.first.id}>
      <span>{session.name(first.id)}</span>
    </th>
    for second in session.standing {
      if Pair.of(first, second) is some(pair) {
        <Cell cross={assess(session.rules, session.pedigree, pair)} layer={layer}/>
      } else {
        <td class="itself"><span class="sr-only">"Not crossed with itself"</span></td>
      }
    }
  </tr>
}

view Cell(cross: Cross, layer: Layer) {
  live is_planned = session.plan.has(cross.pair)
  live is_chosen = cross.pair == selection.pair
  live summary = summarize(cross, @is_planned)

  <td>
    <button
      class="plain cell"
      id={cell_id(cross.pair)}
      aria-label={@summary}
      data-tip={@summary}
      aria-pressed={@is_chosen}
      tabindex={if @is_chosen { 0 } else { -1 }}
      class.planned={@is_planned}
      class.mirror={cross.pair.swapped() == selection.pair}
      on.click={selection.choose(cross.pair.first.id, cross.pair.second.id)}
    >
      match layer {
        :verdicts => <VerdictMark
          verdict={cross.verdict}
          is_flagged={cross.relatedness.is_flagged()}
        />
        :relatedness => <RelatednessMark related={cross.relatedness}/>
      }
    </button>
  </td>
}

fn summarize(cross: Cross, is_planned: Bool) -> Text {
  findings = "{wording.ruling(cross.verdict)}, {wording.how_related(cross.relatedness)}"
  "{wording.pair_name(session.register, cross.pair)}: {findings}{if is_planned { ", planned" } else { "" }}"
}

view VerdictLegend() {
  <ul class="legend">
    <li><VerdictMark verdict={:permitted} is_flagged={false}/>"Permitted"</li>
    <li><VerdictMark verdict={:ruled_out(0)} is_flagged={false}/>"First clause it breaks"</li>
    <li><span class="mark unsure">"?"</span>"The records can't say"</li>
    <li><span class="mark flagged"></span>"Unknown ancestry"</li>
    if session.crosses.any(it => session.plan.has(it.pair)) {
      <li><span class="mark planned"></span>"Planned"</li>
    }
  </ul>
}

view RelatednessLegend() {
  <ul class="legend">
    <li><RelatednessMark related={:exactly(whole / 8)}/>"% for first cousins"</li>
    <li><RelatednessMark related={:exactly(whole / 2)}/>"% for siblings"</li>
    <li><RelatednessMark related={:at_least(whole / 16)}/>"% or more"</li>
    <li><RelatednessMark related={:at_least(0)}/>"Unknown"</li>
  </ul>
}

fn cell_id(pair: Pair) -> HtmlName { "cell-{pair.first.id}-{pair.second.id}" }

table direction(key: Str) -> (Int, Int)? {
  "ArrowUp"    => (-1, 0)
  "ArrowDown"  => (1, 0)
  "ArrowLeft"  => (0, -1)
  "ArrowRight" => (0, 1)
  else         => none
}

fn move_by_key(event: KeyEvent) {
  (down, across) = direction(event.key) else return
  event.prevent_default()
  next = neighbour(selection.pair, down, across) else return
  selection.choose(next.first.id, next.second.id)
  Window.focus(cell_id(next))
}

// The next square in a direction, stepping over the diagonal. It's none at the grid's edge.
fn neighbour(pair: Pair, down: Int, across: Int) -> Pair? {
  row = (try session.standing.find(pair.first)) + down
  column = (try session.standing.find(pair.second)) + across
  (skip_down, skip_across) = if row == column { (down, across) } else { (0, 0) }
  Pair.of(try session.standing.get(row + skip_down), try session.standing.get(column + skip_across))
}
