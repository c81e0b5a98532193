// Asks which work to keep, when this tab's unsaved changes would replace what another tab has
// saved.
import widgets/dialog
import ../saving

// It isn't a yes-or-no question, since closing it mustn't count as either answer.
pub view WorkChoice() {
  clash = saving.clash else return

  <dialog.AlertDialog
    key={clash}
    class="work-choice"
    aria-labelledby="work-choice-title"
    aria-describedby="work-choice-detail"
    on.close={saving.decide_later()}
  >
    <h2 id="work-choice-title">"Which work do you want to keep?"</h2>
    <div id="work-choice-detail">
      if clash.is_repeat {
        <p class="alert warning">"Another tab has saved again since you were asked."</p>
      }
      <p>
        "This tab has changes that weren't saved, and another tab has saved its own work since. The work that you don't keep is lost, and Undo won't bring it back."
      </p>
      <p>
        "If you decide later, you'll be asked at your next change. This tab's work lasts until you close or reload it, and you can save a backup of it."
      </p>
    </div>
    <footer>
      <button autofocus on.click={saving.decide_later()}>"Decide later"</button>
      <button on.click={saving.keep_saved_work()}>"Keep the saved work"</button>
      <button on.click={saving.keep_own_work()}>"Keep this tab's work"</button>
    </footer>
  </dialog.AlertDialog>
}
