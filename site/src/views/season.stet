// The season's plan: the few crosses to pollinate by hand, and when each can be made.
import browser
import icons { Icon }
import ../field_sheet
import ../rules/clause { Pair }
import ../rules/plan { Planned, most_places }
import ../rules/survey { Cross }
import ../selection
import ../session
import ../wording
import ./comparison { FloweringMonths }
import ./marks { VerdictMark }
import ./plan_summary { PlanSummary }
import ./tree_form

pub view Season() {
  <div class="season" tabindex="-1">
    <Toolbar/>
    if session.plan_summary is some(summary) { <PlanSummary summary={summary}/> }
    <ol>
      for cross in session.planned key Planned.of(cross.pair) { <PlannedCross cross={cross}/> }
      for place in session.planned.size..session.plan.places {
        <li class="free">"A free place"</li>
      }
    </ol>
    <p class="advice">{advice()}</p>
    if session.register.next_id() is none and not session.planned.is_empty() {
      <p class="advice">{tree_form.no_room}</p>
    }
  </div>
}

fn can_suggest() -> Bool {
  not session.plan.is_full() and session.plan.suggestion(session.crosses) is not none
}

fn suggest() { session.change(work => work.fill_plan()) }

fn add_to_plan(pair: Pair) {
  session.change_if_as_shown([pair.first.id, pair.second.id], work => work.plan_cross(pair))
}

fn drop(pair: Pair) {
  session.change_if_as_shown([pair.first.id, pair.second.id], work => work.plan.remove(pair))
}

fn download() {
  Files.download(File([field_sheet.as_csv(session.register, session.planned)], "crosses.csv"))
}

fn advice() -> Str {
  if session.plan.is_full() { return "Every place is taken." }
  if can_suggest() {
    "Add crosses from the grid, or ask for suggestions. Those favour the trees that the plan uses least, and then the least related pairs."
  } else {
    "There's nothing more to suggest. A suggestion has to be permitted, flower together and have fully recorded ancestry."
  }
}

view Toolbar() {
  <header>
    <label>
      "There's time for"
      <select
        aria-label="Places this season"
        value={session.plan.places}
        on.change={session.change(work => work.plan.set_places(value))}
      >
        for count in 1..=most_places {
          <option value={count} disabled={count < session.planned.size}>
            {count.with_noun("cross", "crosses")}
          </option>
        }
      </select>
    </label>
    <button disabled={not can_suggest()} on.click={suggest()}>
      <Icon name={icons.sparkles}/>"Suggest crosses"
    </button>
    <button disabled={session.planned.is_empty()} on.click={download()}>
      <Icon name={icons.download}/>"Field sheet"
    </button>
  </header>
}

view PlannedCross(cross: Cross) {
  live name = wording.pair_name(session.register, cross.pair)
  live has_retired_tree =
    session.register.retired.any(id => id == cross.pair.first.id or id == cross.pair.second.id)

  <li class="planned-cross" class.chosen={Planned.of(cross.pair) == Planned.of(selection.pair)}>
    <span aria-hidden="true">
      <VerdictMark verdict={cross.verdict} is_flagged={cross.relatedness.is_flagged()}/>
    </span>
    <div>
      <button
        class="link"
        disabled={@has_retired_tree}
        on.click={selection.choose(cross.pair.first.id, cross.pair.second.id)}
      >
        {@name}
      </button>
      <small>{wording.capitalized(wording.how_related(cross.relatedness))}</small>
      for concern in wording.concerns(session.register, cross) {
        <small class="concern">{concern}</small>
      }
    </div>
    <div class="calendar"><FloweringMonths pair={cross.pair}/></div>
    <button
      class="ghost icon small"
      aria-label="Drop {@name}"
      data-tip="Drop"
      on.click={drop(cross.pair)}
    >
      <Icon name={icons.x}/>
    </button>
    <button
      class="small seedling"
      aria-label="Record a seedling of {@name}"
      disabled={session.register.next_id() is none}
      on.click={tree_form.start_adding(cross.pair.first.id, cross.pair.second.id)}
    >
      <Icon name={icons.sprout}/>"Record a seedling"
    </button>
  </li>
}

// How many places are taken. It turns amber while any planned cross is a cause for concern.
pub view PlanCount() {
  live has_concerns =
    session.planned.any(cross => not wording.concerns(session.register, cross).is_empty())

  <span class="badge count" class.warning={@has_concerns}>
    if @has_concerns { <Icon name={icons.triangle_alert}/> }
    "{session.planned.size}/{session.plan.places}"
  </span>
}

// An unsure cross can be planned, since that's the breeder's risk to take, and it stays flagged.
pub view PlanButton(cross: Cross) {
  live is_planned = session.plan.has(cross.pair)
  live is_full = session.plan.is_full()

  if @is_planned or cross.verdict is not :ruled_out(_) {
    <button
      class="toggle"
      class.primary={not @is_planned and not @is_full and cross.verdict == :permitted}
      disabled={@is_full and not @is_planned}
      on.click={if @is_planned { drop(cross.pair) } else { add_to_plan(cross.pair) }}
    >
      if @is_planned {
        <Icon name={icons.calendar_minus}/>"Drop from this season"
      } else if @is_full {
        "This season is full"
      } else {
        <Icon name={icons.calendar_plus}/>
        if cross.verdict == :permitted { "Plan for this season" } else { "Plan it anyway" }
      }
    </button>
  }
}
