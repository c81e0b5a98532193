// All about the chosen pair: its verdict, the reasons for that, and how the two trees compare.
import icons { Icon }
import ../reasons
import ../rules/answer { Answer }
import ../rules/pedigree { TreeId }
import ../rules/survey { Cross }
import ../rules/verdict { Rule }
import ../selection
import ../session
import ../wording
import ./comparison { FloweringMonths, Scores }
import ./marks { ClauseMark, VerdictMark }
import ./season { PlanButton }

pub view Inspector() {
  live pair = selection.pair

  <aside class="panel inspector" id="chosen-cross" aria-label="The chosen cross" tabindex="-1">
    <div class="parents">
      <TreePicker
        class="first"
        aria-label="First parent"
        chosen={@pair.first.id}
        partner={@pair.second.id}
        on.pick={selection.choose(value, @pair.second.id)}
      />
      <span aria-hidden="true">"×"</span>
      <TreePicker
        class="second"
        aria-label="Second parent"
        chosen={@pair.second.id}
        partner={@pair.first.id}
        on.pick={selection.choose(@pair.first.id, value)}
      />
    </div>
    <Ruling cross={selection.cross}/>
    <ul class="checks" aria-label="Clause by clause">
      for at, rule in session.rules {
        if rule.is_on { <Check at={at} rule={rule}/> }
      }
    </ul>
    <PlanButton cross={selection.cross}/>
    <section><h3>"Family"</h3><Kinship cross={selection.cross}/></section>
    <section><h3>"Scores"</h3><Scores pair={@pair}/></section>
    <section><h3>"In flower"</h3><FloweringMonths pair={@pair}/></section>
  </aside>
}

view TreePicker(chosen: TreeId, partner: TreeId, on.pick: TreeId, ...select) {
  <select value={chosen} on.change={on.pick(value)} ...>
    for tree in session.standing {
      <option value={tree.id} disabled={tree.id == partner}>{session.name(tree.id)}</option>
    }
  </select>
}

view Ruling(cross: Cross) {
  <p
    class="ruling"
    class.permitted={cross.verdict == :permitted}
    class.unsure={cross.verdict is :unsure(_)}
  >
    <span aria-hidden="true">
      <VerdictMark verdict={cross.verdict} is_flagged={cross.relatedness.is_flagged()}/>
    </span>
    <strong>{wording.capitalized(wording.ruling(cross.verdict))}</strong>
  </p>
}

view Check(at: Size, rule: Rule) {
  live answer = rule.ask(session.pedigree, selection.pair)

  <li>
    <ClauseMark at={at}/>
    <span class="reason">
      {reasons.reason(rule.clause, session.register, session.pedigree, selection.pair)}
    </span>
    <span class="answer answer-{@answer.name}" role="img" aria-label={outcome(@answer)}>
      match @answer {
        :yes => <Icon name={icons.check}/>
        :unsure => <Icon name={icons.circle_question_mark}/>
        :no => <Icon name={icons.x}/>
      }
    </span>
  </li>
}

table outcome(answer: Answer) -> Str {
  :yes    => "Met"
  :unsure => "Can't tell"
  :no     => "Broken"
}

view Kinship(cross: Cross) {
  <p class="kinship">
    <strong>"{wording.capitalized(wording.how_related(cross.relatedness))}. "</strong>
    {reasons.shared_ancestry(session.register, session.pedigree, cross.pair)}
  </p>
  if reasons.missing_parents(session.register, session.pedigree, cross.pair) is some(missing) {
    <p class="flag">
      <Icon name={icons.flag}/>
      <span>"{missing} These two may be closer kin than they seem."</span>
    </p>
  }
}
