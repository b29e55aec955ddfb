// Whether the table's file is up to date with the screen, and what to say if it isn't.

type Trouble = not_saved(reason: Text) | changed_by_another

// `saved_revision` is the editor's revision when its table was last read or saved.
pub type FileStatus { pub readonly saved_revision: Int = 0, trouble: Trouble? = none }

pub fn FileStatus.new() -> FileStatus { FileStatus {} }

pub fn FileStatus.note_save(edit self, revision: Int) {
  (@saved_revision, @trouble) = (revision, none)
}

pub fn FileStatus.note_failed_save(edit self, reason: Str) { @trouble = :not_saved(reason) }

// An unsaved edit matters more than whatever the file holds, so only a save ends that warning.
pub fn FileStatus.note_look(edit self, is_outdated: Bool) {
  if @has_failed_save() { return }
  @trouble = if is_outdated { :changed_by_another } else { none }
}

pub fn FileStatus.has_failed_save(self) -> Bool { @trouble is some(:not_saved(_)) }

pub fn FileStatus.warning(self) -> Text? {
  match try @trouble {
    :not_saved(reason) => "NOT SAVED: {reason}"
    :changed_by_another => "FILE CHANGED: quit and open it again to see the new table"
  }
}
