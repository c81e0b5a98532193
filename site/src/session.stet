// The breeder's work, which is saved in the browser, and all that follows from it.
import storage
import extra/undo
import ./presets
import ./rules/pedigree { TreeId }
import ./rules/summary { Summary }
import ./rules/survey { survey, tally }
import ./workspace { Workspace }

const storage_key = "cocoa-crossing"

var history = undo.History<Workspace>.new()

// Undo mustn't erase what another tab has done, so a change from outside clears the history.
live store = storage.slot(
  storage_key,
  Workspace.starting_with(presets.Goal.hardy_and_heavy.clauses()),
  from_text: Workspace.read,
  on.outside_change: forget_history(),
)

// This tab's work, while saving it would erase what another tab has saved.
var held_back: Workspace? = none

pub live work = @held_back else @store.value
pub live is_unreadable = @store.is_unreadable
pub live rules = @work.rules
pub live register = @work.register
pub live standing = @register.standing()
pub live pedigree = @work.pedigree()
pub live crosses = survey(@rules, @pedigree, @standing)
pub live totals = tally(@crosses)
pub live plan = @work.plan
pub live planned = @work.planned()
pub live plan_summary = Summary.of(@planned)

pub fn name(id: TreeId) -> Text { @register.name(id) }

// A slider sends many changes in one drag. They become one step to undo when it ends, and only if
// they add up to a change.
var is_sliding = false
var before_slide: Workspace? = none

live has_slid = @before_slide is some(before) and before != @work

pub live can_undo = @has_slid or @history.can_undo()
pub live can_redo = not @has_slid and @history.can_redo()

// Makes a change as one step that can be undone.
pub fn change(make_change: fn(edit Workspace)) {
  var changed = newest_work()
  if @is_sliding {
    if @before_slide is none { @before_slide = changed }
    make_change(edit changed)
  } else {
    end_slide()
    @history.change(edit changed, make_change)
  }

  save(changed)
}

// Runs the handler for one movement of a slider, which joins the step of the movement before it.
pub fn as_part_of_slide(handle: fn()) {
  @is_sliding = true
  handle()
  @is_sliding = false
}

pub fn end_slide() {
  if @before_slide.take() is some(before) and before != @work { @history.record(before) }
}

pub fn step_back() {
  var earlier = newest_work()
  end_slide()
  if @history.undo(edit earlier) { save(earlier) }
}

pub fn step_forward() {
  var later = newest_work()
  end_slide()
  if @history.redo(edit later) { save(later) }
}

// A save replaces everything, so it has to start from what another tab may have only just saved.
// But once a save has failed, this is the tab's own unsaved work, whatever others have saved since.
pub fn newest_work() -> Workspace {
  @store.read_again()
  @work
}

// Another tab may have only just removed a tree that's showing, and given its id to another.
pub fn are_as_shown(ids: [TreeId]) -> Bool {
  shown = ids.map(id => @register.identify(id))
  newest = newest_work().register
  shown.all(tree => newest.still_has(tree))
}

// The saved text that this tab's work is meant to replace.
var replaceable: Text? = none

// Another tab's saved text, while the breeder is asked whether to keep that or this tab's work.
pub data Clash { saved_text: Text, is_repeat: Bool = false }

pub var clash: Clash? = none

fn save(changed: Workspace) {
  if not @store.has_failed and @held_back is none { @replaceable = saved_text() }
  if saved_text() is some(text) and text != @replaceable {
    @held_back = changed
    if @clash is none { @clash = Clash { saved_text: text } }
  } else {
    replace_saved(changed)
  }
}

pub fn leave_clash() { @clash = none }

// If another tab has saved again meanwhile, the answer wasn't about that work.
pub fn keep_own_work() {
  asked = @clash else return
  if saved_text() is some(text) and text != asked.saved_text {
    @clash = Clash { saved_text: text, is_repeat: true }
  } else {
    replace_saved(copy @work)
  }
}

// The slot only follows other tabs again after a save, so what's saved is written back as it is.
// Work that can't be read can't be written back, and it takes a reload to offer that as a download.
pub fn keep_saved_work() {
  saved = Workspace.read(saved_text() else "") else return Nav.reload()
  forget_history()
  replace_saved(saved)
}

fn replace_saved(kept: Workspace) {
  @replaceable = saved_text()
  @store.set(kept)
  @held_back = none
  @clash = none
}

fn saved_text() -> Text? { Storage.get(:local, storage_key) }

// The saved text that couldn't be read. If a save has replaced it, that put it under another key.
pub fn unread_text() -> Text? {
  @store.read_again()
  Storage.get(:local, if @is_unreadable { storage_key } else { "{storage_key}.unread" })
}

fn forget_history() {
  @before_slide = none
  @history.clear()
}
