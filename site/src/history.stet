// The steps that Undo and Redo go through.
import extra/undo
import ./workspace { Workspace }

var steps = undo.History<Workspace>.new()

// A slider sends many changes in one drag. They become one step when it ends, and only if they add
// up to a change.
data Slide { before: Workspace, after: Workspace }

var slide: Slide? = none
var is_slider_moving = false

live has_slid = @slide is some(it) and it.before != it.after

pub live can_undo = @has_slid or @steps.can_undo()
pub live can_redo = not @has_slid and @steps.can_redo()

// Notes a change that has been made. It's no step if it left the work as it was.
pub fn record(before: Workspace, after: Workspace) {
  if @is_slider_moving {
    @slide = Slide { before: @slide?.before else before, after }
  } else {
    end_slide()
    if before != after { @steps.record(before) }
  }
}

// Runs the handler for one movement of a slider, which joins the step of the movement before it.
pub fn as_part_of_slide(handle: fn()) {
  @is_slider_moving = true
  handle()
  @is_slider_moving = false
}

pub fn end_slide() {
  if @slide.take() is some(it) and it.before != it.after { @steps.record(it.before) }
}

// The work as it was one step before this. It's none if there's no step to undo.
pub fn step_back(take work: Workspace) -> Workspace? {
  end_slide()
  if @steps.undo(edit work) { work } else { none }
}

pub fn step_forward(take work: Workspace) -> Workspace? {
  end_slide()
  if @steps.redo(edit work) { work } else { none }
}

pub fn forget() {
  @slide = none
  @steps.clear()
}
