// Keeps the table's file in step with the editor: after each edit, while it's idle, and as it ends.
import extra/term_ui as ui
import ./app { App }
import ./file_status { FileStatus }
import ./recovery
import ./refusal { Refusal }
import ./saving { Saver }

// How long to wait before trying a failed save again.
const retry_interval = 2s

// How often to look for someone else's change, which has to be on the screen within 3 seconds.
const watch_interval = 1s

// A table that's open in the editor, and what we know of its file.
pub data OpenTable { app: App, saver: Saver, status: FileStatus = FileStatus.new() }

fn save_changes(path: Path, edit open: OpenTable) {
  // A revision only counts as saved once its table has been.
  claim open.status.saved_revision
    == if succeeds { open.app.revision } else { old open.status.saved_revision }
  claim if succeeds and open.status.saved_revision != old open.status.saved_revision {
    any saving.Saver.save(_, to, table) returned _ { to == path and table == open.app.machine() }
  }

  if open.status.saved_revision == open.app.revision { return }
  open.saver.save(path, open.app.machine())
  open.status.note_save(open.app.revision)
}

// Saves after every edit. If that fails, editing goes on under a warning.
pub fn save_if_due(path: Path, edit open: OpenTable) {
  is_edited = ui.has_changed("revision", "{open.app.revision}")
  is_retry_due = open.status.has_failed_save() and ui.every("retry", retry_interval)
  if is_edited or is_retry_due {
    save_changes(path, edit open) catch e { open.status.note_failed_save(e.message) }
  }
}

pub fn watch_file(path: Path, edit open: OpenTable) {
  if ui.every("watch", watch_interval) {
    // While the file can't be read, what we last saw of it stands.
    is_outdated = open.saver.is_outdated(path, open.app.machine()) catch _ { return }
    open.status.note_look(is_outdated)
  }
}

// The last save. If it fails, the table goes into a recovery file, and the failure says where.
pub fn keep_edits(path: Path, edit open: OpenTable) {
  claim if succeeds {
    open.status.saved_revision == open.app.revision and recovery.write never called
  } else {
    recovery.write called
  }

  claim before saving.replace_if(to, _, _) { to == path }
  claim before recovery.write(beside, table) { beside == path and table == old open.app.machine() }

  save_changes(path, edit open) catch problem {
    unsaved = "can't save the table, so it's printed above: {problem.message}"
    kept_in = recovery.write(path, open.app.machine()) catch e {
      fail Refusal { message: "{unsaved}. A recovery file can't be written either: {e.message}" }
    }

    // A LogLine puts quotes around a name that isn't one plain word.
    kept: LogLine = "It's also kept in {kept_in.display()}"
    fail Refusal { message: "{unsaved}. {kept}" }
  }
}
