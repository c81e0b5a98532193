// What can be done to one tree's record.
import widgets/menus
import widgets/toasts
import ../farm
import ../rules/pedigree { TreeId }
import ../session
import ../workspace { Obstacle }
import ./tree_form

pub view TreeMenu(id: TreeId, name: Str) {
  <menus.Menu class="small" aria-label="Change {name}">
    view label() { "Change" }
    if session.register.retired.has(id) {
      <menus.MenuItem on.click={restore(id)}>"Restore"</menus.MenuItem>
    } else {
      <menus.MenuItem on.click={tree_form.start_correcting(id)}>"Correct"</menus.MenuItem>
      <menus.MenuItem on.click={retire(id, name)}>"Retire"</menus.MenuItem>
    }
    if session.register.correction(id) is not none {
      <menus.MenuItem on.click={session.change(work => work.register.put_back(id))}>
        "Put back the original figures"
      </menus.MenuItem>
    }
    if not farm.has(id) {
      <menus.MenuItem on.click={remove(id, name)}>"Remove"</menus.MenuItem>
    }
  </menus.Menu>
}

fn retire(id: TreeId, name: Str) {
  _ = session.change_if_as_shown([id], work => {
    if not work.register.can_spare(id) { fail Obstacle.too_few_standing }
    work.register.retire(id)
  }) catch obstacle {
    return refuse("{name} can't be retired, as {explain(obstacle)}.")
  }
}

fn restore(id: TreeId) {
  session.change_if_as_shown([id], work => work.register.restore(id))
}

fn remove(id: TreeId, name: Str) {
  is_removed = session.change_if_as_shown([id], work => {
    if work.obstacle_to_removing(id) is some(obstacle) { fail obstacle }
    work.remove_tree(id)
  }) catch obstacle {
    return refuse("{name} can't be removed, as {explain(obstacle)}.")
  }

  if is_removed { toasts.show("{name} was removed. Undo brings it back.") }
}

fn explain(obstacle: Obstacle) -> Text {
  match obstacle {
    :parent_of(seedling, role) => "it's {session.name(seedling)}'s {role.name}"
    :planned => "it's in this season's plan"
    :too_few_standing => "two trees have to stand"
  }
}

fn refuse(reason: Str) { toasts.show(reason, kind: :error, duration: 15s) }
