// What the season's plan comes to on average, in kinship and in the parents' scores.
import icons { Icon }
import ../rules/summary { Summary }
import ../rules/tree { Measure }
import ../wording

pub view PlanSummary(summary: Summary) {
  <section class="summary" aria-label="Summary of the plan">
    <p class="headline">{wording.headline(summary)}</p>
    if summary.relatedness is :at_least(_) {
      <p class="doubt">
        <Icon name={icons.flag}/>
        "Some ancestry is unknown, so the parents may be closer kin than they seem."
      </p>
    }
    <p class="lead-in">"The parents' mean scores"</p>
    <dl class="stats">
      for measure in Measure.all {
        <div>
          <dt>{wording.capitalized(measure.label)}</dt>
          <dd>{wording.mean_amount(measure, summary.level(measure))}</dd>
        </div>
      }
    </dl>
  </section>
}
