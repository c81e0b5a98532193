// The breeder's work, which is saved in the browser, and all that follows from it.
import storage
import extra/undo
import ./farm
import ./presets
import ./rules/survey { survey, tally }
import ./workspace { Workspace }

var history = undo.History<Workspace>.new()

// Undo mustn't erase what another tab has done, so a change from outside clears the history.
live store = storage.slot(
  "cocoa-crossing",
  Workspace.starting_with(presets.Goal.hardy_and_heavy.clauses()),
  on.outside_change: forget_history(),
)

pub live work = @store.value
pub live is_unreadable = @store.is_unreadable
pub live rules = @work.rules
pub live pedigree = @work.pedigree()
pub live crosses = survey(@rules, @pedigree, farm.orchard)
pub live totals = tally(@crosses)
pub live plan = @work.plan
pub live planned = @work.planned()

pub live can_undo = @history.can_undo()
pub live can_redo = @history.can_redo()

// A slider sends many changes in one drag, and they count as one step to undo.
type Slide = idle | moving(has_step: Bool) | paused

var slide = Slide.idle

// Makes a change as one step that can be undone.
pub fn change(make_change: fn(edit Workspace)) {
  var changed = newest_work()
  if @slide == :moving(true) {
    make_change(edit changed)
  } else {
    @history.change(edit changed, make_change)
  }

  save(changed)
}

// Runs the handler for one movement of a slider, which joins the step of the movement before it.
pub fn as_part_of_slide(handle: fn()) {
  @slide = :moving(@slide == :paused)
  handle()
  @slide = :paused
}

pub fn end_slide() { @slide = :idle }

pub fn step_back() {
  var earlier = newest_work()
  if @history.undo(edit earlier) { save(earlier) }
}

pub fn step_forward() {
  var later = newest_work()
  if @history.redo(edit later) { save(later) }
}

// A save replaces everything, so it has to start from what another tab may have only just saved.
fn newest_work() -> Workspace {
  @store.read_again()
  @work
}

fn save(changed: Workspace) {
  end_slide()
  @store.set(changed)
}

fn forget_history() {
  end_slide()
  @history.clear()
}
