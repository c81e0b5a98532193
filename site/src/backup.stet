// The file that holds a copy of all the breeder's work.
import json { Json }
import ./workspace { Workspace }

// Every part of a Workspace has a default, so any JSON object would pass for blank work. It's this
// field's name that tells a backup from another file.
data Backup is Json { cocoa_crossing_backup: Workspace }

pub fn write(work: Workspace) -> Text { json.encode(Backup { cocoa_crossing_backup: work }) }

// It also refuses a name that it doesn't know, since skipping that would lose part of the work.
pub fn read(text: Str) -> Workspace? {
  backup = json.decode_saved<Backup>(text) catch _ { return none }
  backup.cocoa_crossing_backup
}

pub proof fn a_backup_gives_just_the_work_that_was_saved(work: Workspace) {
  claim read(write(work)) == work
}
