// Notes how many changes the ledger has had, in a file beside it.
//
// After a crash, the store can't tell a journal that has lost its end from one whose last write was
// cut off. This can. A change is noted after it's on disk and before it's acknowledged, so a ledger
// that's behind the note is damaged, and one that isn't has all that was acknowledged.

import crc
import io
import semaphore
import tasks
import server/rules
import ./storeroom { Unsure, database }

// `noted` is the number that this run last wrote and synced.
pub type Mark { path: Path, noted: Int? = none }

pub shared port Watermark = Mark { path, has_written_note, has_reached, advance_to }

// Notes take turns of their own, so that they don't hold up the next change.
pub shared port NoteTurns = semaphore.Semaphore

pub fn Mark.path(self) -> Path { @path }

pub fn Mark.has_written_note(self) -> Bool { @noted is not none }

pub fn Mark.has_reached(self, changes: Int) -> Bool { @noted is some(noted) and changes <= noted }

pub fn Mark.advance_to(edit self, changes: Int) { @noted = changes }

// Every note has the same size, so it can be written in place, even on a full disk.
fn note_of(changes: Int) -> Text {
  digits = changes.zero_pad(19)
  "{digits} {crc.crc32(0, digits).hex(8)}\n"
}

pub type Damage = note_cut_short(Path) | changes_lost(Path, Int)

Damage is Shown {
  fn text(self) -> LogLine {
    match self {
      :note_cut_short(path) => "the data is damaged: {path} isn't whole"
      :changes_lost(path, lost) =>
        "the data is damaged: it has lost the last {lost} of the changes that {path} counts"
    }
  }
}

// Fails if the open store lacks a change that was noted in this folder.
pub fn check(folder: Path) -> Mark {
  path: Path = "{folder}/watermark"
  if not io.exists(path) { return Mark { path } }
  note = io.read(path)
  if note.size != note_of(0).size { fail Damage.note_cut_short(path) }

  if note.cut(' ').0.to_int() is some(noted) and noted >= 0 and note == note_of(noted) {
    changes = database.state().changes()
    if changes < noted { fail Damage.changes_lost(path, noted - changes) }
  } else {
    // A power failure may tear a write, and mustn't keep the server from starting.
    Log.line("{path} is garbled, so it isn't known whether the data has lost its end")
  }

  Mark { path }
}

fn write_note(file: io.File, changes: Int) {
  file.write_at(0, note_of(changes))
  file.sync()
  Watermark.advance_to(changes)
}

// A crash may have left the journal's end or the note's name unsynced. A change waits for the one,
// where a read doesn't, and opening the note with `create` syncs the other.
fn write_first_note(path: Path) {
  changes = database.change(rules.no_caller(), (ledger, _) => ledger.changes())
  if not io.exists(path) { io.save(path, note_of(changes)) }
  write_note(io.open_to_write(path, create: true), changes)
}

// Returns once every change that has been saved is noted.
pub fn catch_up() fails Unsure {
  saved = database.state().changes()
  if Watermark.has_reached(saved) { return }
  semaphore.with_permit(NoteTurns, () => {
    path = Watermark.path()
    if not Watermark.has_written_note() or not io.exists(path) {
      write_first_note(path)
    } else if not Watermark.has_reached(saved) {
      write_note(io.open_to_write(path, create: false), database.state().changes())
    }
  }) catch e {
    Log.line("the watermark couldn't be saved: {e}")
    fail Unsure {}
  }
}
