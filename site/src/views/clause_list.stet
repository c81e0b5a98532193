// The breeder's clauses, each with what it does to the grid.
import ../rules/survey { Effect, effect }
import ../rules/verdict { Rule }
import ../session
import ../wording
import ./marks { ClauseMark, Sentence }

pub view ClauseList() {
  <section class="clauses" aria-label="Clauses">
    <h2>"A cross is permitted if…"</h2>
    <ul>
      for at, rule in session.rules { <li><ClauseCard at={at} rule={rule}/></li> }
    </ul>
  </section>
}

view ClauseCard(at: Size, rule: Rule) {
  <div class="clause">
    <ClauseMark at={at}/>
    <p class="sentence"><Sentence text={wording.sentence(rule.clause)}/></p>
    <p class="effect">{describe(effect(at, session.rules, session.pedigree, session.crosses))}</p>
  </div>
}

fn describe(effect: Effect) -> Text {
  unsure = if effect.leaves_unsure > 0 { ", unsure of {effect.leaves_unsure}" } else { "" }
  "Rules out {effect.rules_out}{unsure} · sole obstacle to {effect.holds_back}"
}
