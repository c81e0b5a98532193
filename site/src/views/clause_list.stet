// The breeder's clauses, each with what it does to the grid.
import browser
import icons { Icon }
import extra/sortable { Sortable }
import widgets/dialog
import widgets/menus
import ../presets { Goal, Kind }
import ../rules/survey { effect }
import ../rules/verdict { Rule }
import ../saving
import ../session
import ../wording
import ./clause_editor { ClauseEditor }
import ./marks { ClauseMark, Sentence }

// A rule with its position, which gives it its letter.
data Card { at: Size, rule: Rule }

// The id of the rule whose editor is showing.
var editing: Int? = none

pub fn close_editor() { @editing = none }

fn add_and_edit(kind: Kind) {
  @editing = session.work.unused_id()
  session.change(work => work.add_rule(presets.first_draft(kind)))
}

fn update(rule: Rule) { session.change(work => work.update_rule(rule)) }

pub view ClauseList() {
  live cards = List.filled_by(session.rules.size, at => Card { at, rule: session.rules[at] })

  <section class="clauses" aria-label="Clauses" tabindex="-1">
    <header><h2>"A cross is permitted if…"</h2><GoalMenu/></header>
    if saving.is_unreadable { <UnreadNotice/> }
    if @cards.is_empty() {
      <p class="empty">
        "There are no clauses, so every cross is permitted, even between close kin."
      </p>
    }
    <Sortable
      items={@cards}
      id={card => card.rule.id}
      name={card => "clause {wording.letter(card.at)}"}
      label="Clauses, in the order they're tried"
      by_handle_only={true}
      on.move={session.change(work => work.move_rule(value))}
    >
      view row(card) { <ClauseCard at={card.at} rule={card.rule}/> }
    </Sortable>
    <AddMenu/>
    if session.totals.permitted == 0 { <p class="alert warning">{way_out()}</p> }
    if not @cards.is_empty() {
      <p class="counting">
        "A cross is counted under the first clause that it breaks. If a clause is its sole obstacle, switching that off permits the cross."
      </p>
    }
  </section>
}

view UnreadNotice() {
  fn download() {
    saving.catch_up()
    text = saving.unread_text() else return
    Files.download(File([text], "cocoa-crossing-unread.txt"))
  }

  <div class="alert danger unread">
    <p>
      "Your saved work couldn't be read, so these are the example clauses. To keep a copy of it, download it before you change anything."
    </p>
    <button class="small" on.click={download()}>
      <Icon name={icons.download}/>"Download the unread text"
    </button>
  </div>
}

view ClauseCard(at: Size, rule: Rule) {
  live name = "clause {wording.letter(at)}"
  live is_open = @editing == rule.id

  <div class="clause" class.off={not rule.is_on}>
    <ClauseMark at={at}/>
    <p class="sentence"><Sentence text={wording.sentence(rule.clause)}/></p>
    <input
      type="checkbox"
      role="switch"
      aria-label="Use {@name}"
      checked={rule.is_on}
      on.change={update(Rule { ..rule, is_on: checked })}
    />
    <footer>
      <p class="effect">{describe(at)}</p>
      <button
        class="ghost icon small"
        aria-label="Edit {@name}"
        aria-expanded={@is_open}
        data-tip={if @is_open { "Done" } else { "Edit" }}
        on.click={@editing = if @is_open { none } else { rule.id }}
      >
        <Icon name={if @is_open { icons.chevron_up } else { icons.pencil }}/>
      </button>
      <button
        class="ghost icon small"
        aria-label="Remove {@name}"
        data-tip="Remove"
        on.click={session.change(work => work.remove_rule(rule.id))}
      >
        <Icon name={icons.trash_2}/>
      </button>
    </footer>
    if @is_open {
      <div class="editor">
        <ClauseEditor clause={rule.clause} on.edit={update(Rule { ..rule, clause: value })}/>
      </div>
    }
  </div>
}

fn describe(at: Size) -> Text {
  if not (session.rules.get(at)?.is_on else false) { return "Switched off" }
  does = effect(at, session.rules, session.pedigree, session.crosses)
  unsure = if does.leaves_unsure > 0 { ", unsure of {does.leaves_unsure}" } else { "" }
  "Rules out {does.rules_out}{unsure} · sole obstacle to {does.holds_back}"
}

view AddMenu() {
  <menus.Menu class="add" disabled={not session.work.has_room()}>
    view label() {
      if session.work.has_room() {
        <Icon name={icons.plus}/>"Add a clause"
      } else {
        "Every letter is taken"
      }
    }
    for kind in Kind.all {
      <menus.MenuItem aria-label={kind.label} on.click={add_and_edit(kind)}>
        <span class="choice">{kind.label}<small>{kind.hint}</small></span>
      </menus.MenuItem>
    }
  </menus.Menu>
}

view GoalMenu() {
  action start_from(goal: Goal) {
    skip if running

    // If another tab changes the clauses meanwhile, the answer wasn't about those.
    var agreed = List<Rule>()
    loop {
      saving.catch_up()
      rules = copy session.rules
      if rules == agreed or not presets.is_own_work(rules) { break }
      is_agreed = await dialog.confirm(
        "Replace {rules.size.with_noun("clause")}?",
        detail: "You'll start from “{goal.label}”. Undo can take that back, but not after a reload.",
        accept: "Replace",
        is_destructive: true,
      )
      if not is_agreed { return }
      agreed = rules
    }

    close_editor()
    session.change(work => work.replace_rules(goal.clauses()))
  }

  <menus.Menu class="ghost small">
    view label() { "Start from" <Icon name={icons.chevron_down}/> }
    for goal in Goal.all {
      <menus.MenuItem aria-label={goal.label} on.click={start_from(goal)}>
        <span class="choice">{goal.label}<small>{goal.hint}</small></span>
      </menus.MenuItem>
    }
  </menus.Menu>
}

// Advice for when the clauses permit nothing.
fn way_out() -> Text {
  gains = List.filled_by(
    session.rules.size,
    at => effect(at, session.rules, session.pedigree, session.crosses).holds_back,
  )
  most = gains.max() else 0
  if most > 0 and gains.find(most) is some(at) {
    return "No cross is permitted. Switching off clause {wording.letter(at)} would permit {most}."
  }

  "No cross is permitted, and it would take a change to more than one clause to permit any."
}
