// Keeps the record in the release's folder, so that it outlasts a crash.
import cores
import io
import json
import tasks
import ./origin
import ./record { Record }

const file = "record.json"

// A release's state/, which no other run can work on until this is dropped. It's held open, so it
// stays the same folder whatever becomes of its name.
pub type Journal { state: io.Folder, _lock: io.Lock }

pub fn lock(folder: Path) -> Journal {
  path: Path = "{folder}/state"
  if not origin.is_intact() { fail io.error(folder, :changed) }

  state = io.Folder.open_or_create(path)
  origin.remember(path, state.stat() else fail io.error(path, :missing))
  Journal { _lock: state.lock(0s), state }
}

pub fn load(journal: Journal) -> Record? {
  // Only a missing file passes for a folder with no orders.
  claim if succeeds and result is none {
    any io.Folder.read(_, _, _) failed e { e.reason is :missing }
  }

  saved = journal.state.read(file) catch io.Error { reason: :missing, .. } { return none }
  json.decode_saved<Record>(saved)
}

// This works after a signal too, and gives up on a disk that hangs.
pub fn save(journal: Journal, record: Record) {
  claim if succeeds { io.Folder.save returned _ }

  text = json.pretty(json.encode(record))
  tasks.uncanceled(30s, () => {
    cores.without_blocking(() => journal.state.save(file, text)) catch cores.Interrupted(_) {
      fail journal.state.error(file, :busy)
    }
  })
}
