// Saves all the work as a file, and opens such a file in its place.
import browser
import icons { Icon }
import uploads
import widgets/dialog
import widgets/toasts
import ../backup
import ../saving
import ../session
import ../workspace { Workspace }
import ./clause_list

pub view BackupButtons() {
  <button class="ghost small" on.click={save()}>
    <Icon name={icons.download}/>"Save a backup"
  </button>
  <uploads.FileButton
    class="ghost small"
    accept=".json,application/json"
    multiple={false}
    on.files={for file in value { open(file) }}
  >
    <Icon name={icons.folder_open}/>"Open a backup"
  </uploads.FileButton>
}

fn save() {
  saving.catch_up()
  Files.download(File([backup.write(session.work)], "cocoa-crossing-backup.json"))
}

action open(file: File) {
  queue if running

  name = Files.name(file)
  text = await Files.read_text(file) else return refuse(name)
  saved = backup.read(text) else return refuse(name)
  is_agreed = await dialog.confirm(
    "Replace all your work?",
    detail: "Your clauses, trees, named parents and plan will be replaced by those in “{name}”. Undo can take that back, but not after a reload.",
    accept: "Replace",
    is_destructive: true,
  )
  if is_agreed { replace_work(saved) }
}

// An open editor would go on to show another clause, and offer it the old one's second half.
pub fn replace_work(saved: Workspace) {
  clause_list.close_editor()
  session.change(work => work = saved)
}

fn refuse(name: Str) {
  toasts.show(
    "“{name}” isn't a backup from this page, or is damaged. Nothing was changed.",
    kind: :error,
    duration: 15s,
  )
}
