// Draws the two trees of a pair side by side, to show where one makes up for the other.
import ../rules/clause { Pair }
import ../rules/tree { Level, Measure, Month, Tree, shared_months }
import ../session
import ../wording

pub view Scores(pair: Pair) {
  <dl class="scores">
    for measure in Measure.all {
      <div>
        <dt>{wording.capitalized(measure.label)}</dt>
        <dd class="first"><Bar measure={measure} tree={pair.first}/></dd>
        <dd class="second"><Bar measure={measure} tree={pair.second}/></dd>
      </div>
    }
  </dl>
}

// Bars start from zero, so that twice the length means twice as much.
view Bar(measure: Measure, tree: Tree) {
  <span class="track">
    <span class="bar" style.width="{tree.level(measure) * 100 / measure.highest}%"></span>
  </span>
  <span class="level">{wording.amount(measure, tree.level(measure))}</span>
}

pub view FloweringMonths(pair: Pair) {
  live shared = shared_months(pair.first, pair.second)

  <div
    class="months"
    role="img"
    aria-label="{in_flower(pair.first)}, and {in_flower(pair.second)}."
  >
    for month in Month.all {
      <div class.shared={@shared.has(month)}>
        <span class="first" class.open={pair.first.flowering.has(month)}></span>
        <span class="second" class.open={pair.second.flowering.has(month)}></span>
        {month.label[..1]}
      </div>
    }
  </div>
}

fn in_flower(tree: Tree) -> Text {
  "{session.name(tree.id)} flowers from {wording.season(tree.flowering)}"
}
