// What can be done to one tree's record.
import ../rules/pedigree { TreeId }
import ../session
import ./tree_form

pub view TreeButtons(id: TreeId, name: Str) {
  <div class="tree-buttons" tabindex="-1">
    <button class="small" aria-label="Correct {name}" on.click={tree_form.start_correcting(id)}>"Correct"</button>
    if session.register.correction(id) is not none {
      <button
        class="small"
        aria-label="Put back {name}'s original figures"
        data-tip="Put back the original figures"
        on.click={session.change(work => work.register.put_back(id))}
      >
        "Put back"
      </button>
    }
  </div>
}
