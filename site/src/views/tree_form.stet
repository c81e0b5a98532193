// The form in which a tree is added or corrected.
import widgets/dialog
import widgets/toasts
import ../identity { Identity }
import ../register { most_added }
import ../rules/pedigree { TreeId }
import ../rules/tree { Measure, Month }
import ../saving
import ../session
import ../tree_draft { Draft, Field, Problems, Subject }
import ../wording

pub const no_room = "No more trees can be added. The limit is {most_added}, counting retired ones."

const out_of_date = "Another tab has changed this tree. Cancel, to see it as it is now."

// `start` is what the form began with.
data Opened { subject: Subject, start: Draft }

var opened: Opened? = none

pub fn start_adding(mother: TreeId? = none, father: TreeId? = none) {
  @opened = Opened {
    subject: :new_tree,
    start: Draft { mother: identify(mother), father: identify(father) },
  }
}

pub fn start_correcting(id: TreeId) {
  start = Draft.of(session.register, id) else return
  @opened = Opened { subject: Subject.of(session.register, id), start }
}

fn identify(parent: TreeId?) -> Identity? { Identity.of(session.register, try parent) }

fn close() { @opened = none }

pub view TreeDialog() {
  if @opened is some(opened) {
    <TreeForm subject={opened.subject} start={opened.start}/>
  }
}

// The id that the form would save under, or else what another tab has done to stop it: taken the
// last place, or changed the tree.
type Target = id(TreeId) | no_room | out_of_date

view TreeForm(subject: Subject, start: Draft) {
  var draft = start
  var was_sent = false

  live target: Target = match subject {
    :new_tree => if session.register.next_id() is some(id) { :id(id) } else { :no_room }
    :added_tree(id) | :farm_tree(id) => if start.is_record_of(session.register, id) {
      :id(id)
    } else {
      :out_of_date
    }
  }

  live problems: Problems = if @was_sent and @target is :id(id) {
    @draft.problems(session.register, id)
  } else {
    Map()
  }

  fn save() {
    // The entry is checked against what another tab may have only just saved.
    saving.catch_up()
    @was_sent = true
    :id(id) = @target else return
    if @problems.keys().first() is some(field) { return Window.focus(field_id(field)) }
    checked = copy @draft
    session.change(work => checked.enter(edit work.register, id))
    if subject == :new_tree { toasts.show("{session.name(id)} was added.", kind: :success) }
    close()
  }

  // It's this kind of dialog so that a stray click outside doesn't lose what was typed.
  <dialog.AlertDialog aria-labelledby="tree-form-title" on.close={close()}>
    <form class="tree-form" autocomplete="off" on.submit={save()}>
      <h2 id="tree-form-title">
        if subject == :new_tree { "Add a tree" } else { "Correct {start.name}" }
      </h2>
      match subject {
        :new_tree => <NameAndParents
          choices={session.register.ids()}
          problems={@problems}
          draft={edit @draft}
        />
        :added_tree(id) => <NameAndParents
          choices={session.register.possible_parents(id)}
          problems={@problems}
          draft={edit @draft}
        />
        :farm_tree(_) => {}
      }
      for at, measure in Measure.all key at {
        <TextField
          field={:score(measure)}
          label={wording.capitalized(measure.label)}
          hint={range_of(measure)}
          inputmode={if measure == :bean_weight { "decimal" } else { "numeric" }}
          problems={@problems}
          text={edit @draft.scores[at]}
        />
      }
      <MonthField
        field={:first_month}
        label="First month in flower"
        problems={@problems}
        month={edit @draft.first_month}
      />
      <MonthField
        field={:last_month}
        label="Last month in flower"
        problems={@problems}
        month={edit @draft.last_month}
      />
      match @target {
        :id(_) => {}
        :no_room => <p class="alert danger" role="alert">{no_room}</p>
        :out_of_date => <p class="alert danger" role="alert">{out_of_date}</p>
      }
      <footer>
        <button type="button" on.click={close()}>"Cancel"</button>
        <button class="primary">"Save"</button>
      </footer>
    </form>
  </dialog.AlertDialog>
}

// `choices` are the trees that can be its parents.
view NameAndParents(choices: [TreeId], problems: Problems, edit draft: Draft) {
  <TextField field={:name} label="Name" problems={problems} text={edit @draft.name}/>
  <ParentField
    field={:mother}
    label="Mother"
    problems={problems}
    choices={choices}
    parent={edit @draft.mother}
  />
  <ParentField
    field={:father}
    label="Father"
    problems={problems}
    choices={choices}
    parent={edit @draft.father}
  />
}

fn range_of(measure: Measure) -> Text {
  "{wording.number(measure, measure.lowest)} to {wording.amount(measure, measure.highest)}"
}

fn field_id(field: Field) -> HtmlName {
  match field {
    :name => "tree-name"
    :mother => "tree-mother"
    :father => "tree-father"
    :score(measure) => "tree-{measure.name}"
    :first_month => "tree-first-month"
    :last_month => "tree-last-month"
  }
}

fn note_id(field: Field) -> HtmlName { "{field_id(field)}-note" }

// A field with its label, and under it its problem or else its hint.
view Labelled(field: Field, label: Str, problems: Problems, hint: Str = "", children: view()) {
  <div class="entry">
    <label for={field_id(field)}>{label}</label>
    children()
    <small id={note_id(field)} class.problem={problems.has(field)}>
      {problems.get(field) else hint}
    </small>
  </div>
}

view TextField(
  field: Field,
  label: Str,
  problems: Problems,
  edit text: Text,
  hint: Str = "",
  ...input,
) {
  <Labelled field={field} label={label} problems={problems} hint={hint}>
    <input
      id={field_id(field)}
      aria-label={label}
      aria-describedby={note_id(field)}
      aria-invalid={problems.has(field)}
      value={edit @text}
      ...
    />
  </Labelled>
}

view ParentField(
  field: Field,
  label: Str,
  problems: Problems,
  choices: [TreeId],
  edit parent: Identity?,
) {
  // A tree that's gone gets an option of its own, so that picking any other counts as a choice.
  live is_gone = @parent is some(tree) and not tree.is_still_in(session.register)
  live selected: Text = if @is_gone {
    "gone"
  } else if @parent is some(tree) {
    "{tree.id}"
  } else {
    ""
  }

  <Labelled field={field} label={label} problems={problems}>
    <select
      id={field_id(field)}
      aria-label={label}
      aria-describedby={note_id(field)}
      aria-invalid={problems.has(field)}
      value={@selected}
      on.change={@parent = identify(choices.first_where(id => "{id}" == value))}
    >
      if @is_gone { <option value="gone" disabled>"Choose again…"</option> }
      <option value="">"Unknown"</option>
      for id in choices { <option value={id}>{session.name(id)}</option> }
    </select>
  </Labelled>
}

view MonthField(field: Field, label: Str, problems: Problems, edit month: Month?) {
  <Labelled field={field} label={label} problems={problems}>
    <select
      id={field_id(field)}
      aria-label={label}
      aria-describedby={note_id(field)}
      aria-invalid={problems.has(field)}
      value={edit @month}
    >
      <option value="">"Choose…"</option>
      for choice in Month.all { <option value={choice.name}>{choice.label}</option> }
    </select>
  </Labelled>
}
