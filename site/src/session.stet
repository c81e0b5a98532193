// The breeder's work, which is saved in the browser, and all that follows from it.
import storage
import extra/undo
import ./farm
import ./presets
import ./rules/survey { survey, tally }
import ./workspace { Workspace }

var history = undo.History<Workspace>.new()

// Undo mustn't erase what another tab has done, so a change from outside clears the history.
live store = storage.slot(
  "cocoa-crossing",
  Workspace.starting_with(presets.hardy_and_heavy),
  on.outside_change: @history.clear(),
)

pub live work = @store.value
pub live rules = @work.rules
pub live pedigree = farm.records
pub live crosses = survey(@rules, @pedigree, farm.orchard)
pub live totals = tally(@crosses)
pub live can_undo = @history.can_undo()
pub live can_redo = @history.can_redo()

// Makes a change as one step that can be undone.
pub fn change(make_change: fn(edit Workspace)) {
  var changed = copy @work
  @history.change(edit changed, make_change)
  @store.set(changed)
}

pub fn step_back() {
  var earlier = copy @work
  if @history.undo(edit earlier) { @store.set(earlier) }
}

pub fn step_forward() {
  var later = copy @work
  if @history.redo(edit later) { @store.set(later) }
}
