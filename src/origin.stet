// Notices when the release's folder or its state/ is no longer the one that the command began with.
import cores
import io

// What each name led to at the start. A replacement is final once any task has seen it.
type Origin { folders: List<(Path, io.Stat)> = [], is_replaced: Bool = false }

shared port Start = Origin { add, all, note_replacement, has_seen_replacement }

default Start = Origin {}

fn Origin.add(edit self, take path: Path, found: io.Stat) { @folders.push((path, found)) }

fn Origin.all(self) -> List<(Path, io.Stat)> { @folders }

fn Origin.note_replacement(edit self) { @is_replaced = true }

fn Origin.has_seen_replacement(self) -> Bool { @is_replaced }

// From now on, `path` has to lead to this folder.
pub fn remember(path: Path, found: io.Stat) { Start.add(path, found) }

// Whether a check has found a folder replaced or gone.
pub fn was_replaced() -> Bool { Start.has_seen_replacement() }

// Checks the folders. A disk that doesn't answer fails the check, but shows no replacement.
pub fn is_intact() -> Bool {
  folders = Start.all()
  is_same = cores.without_blocking(() => {
    folders.all(((path, began)) => io.stat(path) is some(found) and found.is_same_file(began))
  }) catch _ {
    return false
  }

  if not is_same { Start.note_replacement() }
  not was_replaced()
}
