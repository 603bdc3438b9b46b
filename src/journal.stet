// Keeps the record in the release's folder, so that it outlasts a crash.
import cores
import io
import json
import tasks
import ./record { Record }

// Keeps other runs out of this release until the result is dropped.
pub fn lock(state: Path) -> io.Lock {
  io.make_folders(state)
  io.lock("{state}/", 0s)
}

pub fn load(state: Path) -> Record? {
  // Only a missing file passes for a folder with no orders.
  claim if succeeds and result is none {
    any io.read(_, _) failed e { e.reason is :missing }
  }

  saved = io.read("{state}/record.json") catch io.Error { reason: :missing, .. } { return none }
  json.decode_saved<Record>(saved)
}

// This works after a signal too, and gives up on a disk that hangs.
pub fn save(state: Path, record: Record) {
  claim if succeeds { io.save returned _ }

  file: Path = "{state}/record.json"
  text = json.pretty(json.encode(record))
  tasks.uncanceled(30s, () => {
    cores.without_blocking(() => io.save(file, text)) catch cores.Interrupted(_) {
      fail io.error(file, :busy)
    }
  })
}
