// What can be done to one tree's record.
import widgets/menus
import widgets/toasts
import ../farm
import ../rules/pedigree { TreeId }
import ../session
import ../workspace { Obstacle }
import ./tree_form

pub view TreeMenu(id: TreeId, name: Str) {
  <menus.Menu class="small" aria-label="Change {name}">
    view label() { "Change" }
    if session.register.retired.has(id) {
      <menus.MenuItem on.click={restore(id)}>"Restore"</menus.MenuItem>
    } else {
      <menus.MenuItem on.click={tree_form.start_correcting(id)}>"Correct"</menus.MenuItem>
      <menus.MenuItem on.click={retire(id, name)}>"Retire"</menus.MenuItem>
    }
    if session.register.correction(id) is not none {
      <menus.MenuItem on.click={session.change(work => work.register.put_back(id))}>
        "Put back the original figures"
      </menus.MenuItem>
    }
    if not farm.has(id) {
      <menus.MenuItem on.click={remove(id, name)}>"Remove"</menus.MenuItem>
    }
  </menus.Menu>
}

fn retire(id: TreeId, name: Str) {
  if not session.are_as_shown([id]) { return }
  if not session.register.can_spare(id) {
    return refuse("{name} can't be retired, as two trees have to stand.")
  }

  session.change(work => work.register.retire(id))
}

fn restore(id: TreeId) {
  if session.are_as_shown([id]) { session.change(work => work.register.restore(id)) }
}

fn remove(id: TreeId, name: Str) {
  if not session.are_as_shown([id]) { return }
  if session.work.obstacle_to_removing(id) is some(obstacle) {
    return refuse("{name} can't be removed, as {explain(obstacle)}.")
  }

  session.change(work => work.remove_tree(id))
  toasts.show("{name} was removed. Undo brings it back.")
}

fn explain(obstacle: Obstacle) -> Text {
  match obstacle {
    :parent_of(seedling, role) => "it's {session.name(seedling)}'s {role.name}"
    :planned => "it's in this season's plan"
    :too_few_standing => "two trees have to stand"
  }
}

fn refuse(reason: Str) { toasts.show(reason, kind: :error, duration: 15s) }
