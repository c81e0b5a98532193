// The breeder's work, all that follows from it, and the ways to change it.
import ./history
import ./identity { Identity }
import ./rules/pedigree { TreeId }
import ./rules/summary { Summary }
import ./rules/survey { survey, tally }
import ./saving
import ./workspace { Workspace }

pub live work = saving.work
pub live rules = @work.rules
pub live register = @work.register
pub live standing = @register.standing()
pub live pedigree = @work.pedigree()
pub live crosses = survey(@rules, @pedigree, @standing)
pub live totals = tally(@crosses)
pub live plan = @work.plan
pub live planned = @work.planned()
pub live plan_summary = Summary.of(@planned)

pub fn name(id: TreeId) -> Text { @register.name(id) }

// Makes a change to the newest work, as one step that can be undone.
pub fn change(make_change: fn(edit Workspace)) { change_if_as_shown([], make_change) }

// Makes a change that's about these trees, as they're showing. Another tab may have only just
// changed or removed one, and given its id to another, and then it does nothing and returns false.
// If `make_change` fails, nothing is saved.
pub fn change_if_as_shown<E>(
  trees: [TreeId],
  make_change: fn(edit Workspace) fails E,
) -> ignorable Bool fails E {
  shown = trees.map(id => Identity.of(@register, id))
  saving.catch_up()
  if not shown.all(tree => tree.is_still_in(@register)) { return false }

  var changed = copy @work
  make_change(edit changed)
  history.record(@work, changed)
  saving.save(changed)
  true
}

pub fn undo() {
  saving.catch_up()
  if history.step_back(@work) is some(earlier) { saving.save(earlier) }
}

pub fn redo() {
  saving.catch_up()
  if history.step_forward(@work) is some(later) { saving.save(later) }
}
