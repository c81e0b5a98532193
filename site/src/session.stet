// The breeder's work, which is saved in the browser, and all that follows from it.
import storage
import extra/undo
import ./presets
import ./rules/pedigree { TreeId }
import ./rules/summary { Summary }
import ./rules/survey { survey, tally }
import ./workspace { Workspace }

const storage_key = "cocoa-crossing"

var history = undo.History<Workspace>.new()

// Undo mustn't erase what another tab has done, so a change from outside clears the history.
live store = storage.slot(
  storage_key,
  Workspace.starting_with(presets.Goal.hardy_and_heavy.clauses()),
  on.outside_change: forget_history(),
)

pub live work = @store.value
pub live is_unreadable = @store.is_unreadable
pub live rules = @work.rules
pub live register = @work.register
pub live standing = @register.standing()
pub live pedigree = @work.pedigree()
pub live crosses = survey(@rules, @pedigree, @standing)
pub live totals = tally(@crosses)
pub live plan = @work.plan
pub live planned = @work.planned()
pub live plan_summary = Summary.of(@planned)

pub fn name(id: TreeId) -> Text { @register.name(id) }

// A slider sends many changes in one drag. They become one step to undo when it ends, and only if
// they add up to a change.
var is_sliding = false
var before_slide: Workspace? = none

live has_slid = @before_slide is some(before) and before != @work

pub live can_undo = @has_slid or @history.can_undo()
pub live can_redo = not @has_slid and @history.can_redo()

// Makes a change as one step that can be undone.
pub fn change(make_change: fn(edit Workspace)) {
  var changed = newest_work()
  if @is_sliding {
    if @before_slide is none { @before_slide = changed }
    make_change(edit changed)
  } else {
    end_slide()
    @history.change(edit changed, make_change)
  }

  @store.set(changed)
}

// Runs the handler for one movement of a slider, which joins the step of the movement before it.
pub fn as_part_of_slide(handle: fn()) {
  @is_sliding = true
  handle()
  @is_sliding = false
}

pub fn end_slide() {
  if @before_slide.take() is some(before) and before != @work { @history.record(before) }
}

pub fn step_back() {
  var earlier = newest_work()
  end_slide()
  if @history.undo(edit earlier) { @store.set(earlier) }
}

pub fn step_forward() {
  var later = newest_work()
  end_slide()
  if @history.redo(edit later) { @store.set(later) }
}

// A save replaces everything, so it has to start from what another tab may have only just saved.
pub fn newest_work() -> Workspace {
  @store.read_again()
  @work
}

// The saved text that couldn't be read. If a save has replaced it, that put it under another key.
pub fn unread_text() -> Text? {
  @store.read_again()
  Storage.get(:local, if @is_unreadable { storage_key } else { "{storage_key}.unread" })
}

fn forget_history() {
  @before_slide = none
  @history.clear()
}
