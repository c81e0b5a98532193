// Keeps the work in the browser's storage, which every tab shares, and never saves over another
// tab's work unasked.
import storage
import ./history
import ./presets
import ./workspace { Workspace }

const storage_key = "cocoa-crossing"

// Undo mustn't erase what another tab has done, so a change from outside clears the history.
live store = storage.slot(
  storage_key,
  Workspace.starting_with(presets.Goal.hardy_and_heavy.clauses()),
  from_text: Workspace.read,
  on.outside_change: history.forget(),
)

// How this tab's work stands to what's saved. `began_on` is the saved text that the unsaved changes
// were made to, which is the only text that they may replace without a question.
type State =
  // The slot follows what other tabs save.
  | saved
  // The last save failed. The slot keeps this tab's work, and no longer follows other tabs.
  | unsaved(began_on: Text?)
  // Another tab has saved since, so changes are held here, and the breeder is asked what to keep.
  | asking(work: Workspace, began_on: Text?, clash: Clash)
  // The question was closed with no answer. It comes again at the next change.
  | undecided(work: Workspace, began_on: Text?)

// The other tab's saved text that the question is about.
pub data Clash { saved_text: Text, is_repeat: Bool = false }

var state = State.saved

pub live work: Workspace = match @state {
  :saved | :unsaved(_) => @store.value
  :asking(work, _, _) | :undecided(work, _) => work
}

pub live clash: Clash? = if @state is :asking(_, _, clash) { clash } else { none }
pub live is_unreadable = @store.is_unreadable

// Takes in what another tab may have only just saved, unless this one has unsaved changes.
pub fn catch_up() { @store.read_again() }

// It replaces everything, so `changed` has to be made from the work as it is after `catch_up`.
pub fn save(changed: Workspace) {
  began_on = match @state {
    :saved => return replace_saved(changed)
    :unsaved(text) | :asking(_, text, _) | :undecided(_, text) => copy text
  }

  if saved_text() is some(text) and text != began_on {
    @state = :asking(changed, began_on, @clash else Clash { saved_text: text })
  } else {
    replace_saved(changed)
  }
}

pub fn decide_later() {
  if @state is :asking(own, began_on, _) { @state = :undecided(own, began_on) }
}

// If another tab has saved again meanwhile, the answer wasn't about that work.
pub fn keep_own_work() {
  :asking(own, began_on, asked) = copy @state else return
  if saved_text() is some(text) and text != asked.saved_text {
    @state = :asking(own, began_on, Clash { saved_text: text, is_repeat: true })
  } else {
    replace_saved(own)
  }
}

// The slot only follows other tabs again after a save, so what's saved is written back as it is.
// Work that can't be read can't be written back, and it takes a reload to offer that as a download.
pub fn keep_saved_work() {
  saved = Workspace.read(saved_text() else "") else return Nav.reload()
  history.forget()
  replace_saved(saved)
}

fn replace_saved(kept: Workspace) {
  began_on = saved_text()
  @store.set(kept)
  @state = if @store.has_failed { :unsaved(began_on) } else { :saved }
}

fn saved_text() -> Text? { Storage.get(:local, storage_key) }

// The saved text that couldn't be read. If a save has replaced it, that put it under another key.
pub fn unread_text() -> Text? {
  Storage.get(:local, if @is_unreadable { storage_key } else { "{storage_key}.unread" })
}
