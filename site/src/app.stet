// A page on which a cocoa breeder writes clauses about pairs of trees, and sees which crosses they
// permit.
import icons { Icon }
import widgets/dialog
import widgets/shortcuts { Command }
import widgets/toasts
import widgets/tooltips
import ./backup
import ./history
import ./saving
import ./session
import ./views/backups { BackupButtons }
import ./views/clause_list { ClauseList }
import ./views/results { Results }
import ./views/tree_form { TreeDialog }
import ./views/work_choice { WorkChoice }

// The work is replaced only by what was read from a backup, and only once the breeder has agreed.
claim before backups.replace_work(saved) {
  backup.read returned some(saved) and dialog.confirm returned true
}

// Every save either looks for work that this tab has missed, or follows the breeder's answer.
claim never uses Storage.set except [saving.save, saving.keep_own_work, saving.keep_saved_work]

// Only these call it, and each starts from the newest work.
claim never uses saving.save except [session.change_if_as_shown, session.undo, session.redo]

type Shortcut = undo | redo

const commands: List<Command<Shortcut>> = [
  Command { id: :undo, label: "Undo", keys: "mod+z" },
  Command { id: :redo, label: "Redo", keys: "mod+shift+z" },
]

view Page() {
  var listener = shortcuts.Listener()

  fn run_shortcut(key: KeyEvent) {
    match (@listener.press(key, commands) else return) {
      :undo => session.undo()
      :redo => session.redo()
    }
  }

  <div class="page" on.keydown={run_shortcut(event)}>
    <Masthead/>
    <main>
      <ClauseList/>
      <Results/>
    </main>
    <footer class="colophon">
      "The farm and its trees are made up. Its eight founders came from separate wild populations, and count as unrelated. Your work is saved in this browser."
    </footer>
    <TreeDialog/>
    <WorkChoice/>
    <dialog.ConfirmDialog/>
    <toasts.ToastList/>
    <tooltips.Tooltips/>
  </div>
}

view Masthead() {
  <header class="masthead">
    <img src="/pod.svg" alt="" width="48" height="48"/>
    <hgroup>
      <h1>"Cocoa Crossing"</h1>
      <p>
        "Say what you want of two parent trees, and see which pairs are worth pollinating by hand."
      </p>
    </hgroup>
    <div class="backups dark"><BackupButtons/></div>
    <p class="totals" role="status">
      <span><strong>"{session.totals.permitted}"</strong>" permitted"</span>
      " "
      <span><strong>"{session.totals.unsure}"</strong>" unsure"</span>
      " "
      <span><strong>"{session.totals.ruled_out}"</strong>" ruled out"</span>
    </p>
    <div class="history dark">
      <button
        class="ghost icon"
        aria-label="Undo"
        data-tip="Undo"
        disabled={not history.can_undo}
        on.click={session.undo()}
      >
        <Icon name={icons.undo_2}/>
      </button>
      <button
        class="ghost icon"
        aria-label="Redo"
        data-tip="Redo"
        disabled={not history.can_redo}
        on.click={session.redo()}
      >
        <Icon name={icons.redo_2}/>
      </button>
    </div>
  </header>
}
