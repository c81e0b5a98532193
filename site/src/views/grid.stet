// The grid of every pairing, with a row and a column for each tree.
import ../farm
import ../rules/clause { Pair }
import ../rules/survey { Cross, assess }
import ../rules/tree { Tree }
import ../session
import ../wording
import ./marks { Pod, VerdictMark }

pub view CrossingGrid() {
  <div class="scroller">
    <table class="crossings" aria-label="Every pairing">
      <thead>
        <tr>
          <td></td>
          for tree in farm.orchard { <th scope="col"><span>{farm.name(tree.id)}</span></th> }
        </tr>
      </thead>
      <tbody>
        for first in farm.orchard { <Row first={first}/> }
      </tbody>
    </table>
  </div>
  <Legend/>
}

view Row(first: Tree) {
  <tr>
    <th scope="row"><span>{farm.name(first.id)}</span></th>
    for second in farm.orchard {
      if Pair.of(first, second) is some(pair) {
        <Cell cross={assess(session.rules, session.pedigree, pair)}/>
      } else {
        <td class="itself"><span class="sr-only">"Not crossed with itself"</span></td>
      }
    }
  </tr>
}

view Cell(cross: Cross) {
  live summary = "{wording.pair_name(cross.pair)}: {wording.ruling(cross.verdict)}, {wording.how_related(cross.relatedness)}"

  <td>
    <button
      class="plain cell"
      id="cell-{cross.pair.first.id}-{cross.pair.second.id}"
      aria-label={@summary}
      data-tip={@summary}
    >
      <VerdictMark verdict={cross.verdict} is_flagged={cross.relatedness.is_flagged()}/>
    </button>
  </td>
}

view Legend() {
  <ul class="legend">
    <li><VerdictMark verdict={:permitted}/>"Permitted"</li>
    <li><VerdictMark verdict={:ruled_out(0)}/>"First clause it breaks"</li>
    <li><span class="mark unsure">"?"</span>"The records can't say"</li>
    <li><span class="mark flagged"></span>"Unknown ancestry"</li>
  </ul>
}
