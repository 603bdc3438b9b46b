// Reads the pages from the release's folder. A page is known to the stores only by its hash.
import codec
import cores
import io
import sha256
import tasks
import ./plan { Edition }
import ./rules { PageList }

const read_limit = 30s

pub data Unreadable { file: Text, reason: Text, has_stalled: Bool = false }

pub Unreadable is Shown {
  fn text(self) -> Text { "can't read {@file}: {@reason}" }
}

// The task was canceled or ran out of time, which says nothing about the page.
pub data CutShort {}

pub CutShort is Shown {
  fn text(self) -> Text { "the reading was cut short" }
}

pub fn hash(contents: [u8]) -> Text { codec.hex(sha256.sha256(contents)) }

fn read(folder: Path, file: Str) -> List<u8> {
  path = folder.inside(file) else fail Unreadable { file, reason: "it's not inside the folder" }
  tasks.limit_waits(read_limit, () => cores.without_blocking(() => io.read(path))) catch e {
    if tasks.is_canceled() { fail CutShort {} }
    fail match e {
      io.Error(problem) => Unreadable { file, reason: "{problem.reason}" }
      cores.Interrupted(_) => {
        Unreadable {
          file,
          reason: "it wasn't read in {read_limit.seconds()} seconds",
          has_stalled: true,
        }
      }
    }
  }
}

pub fn page_list(folder: Path, edition: Edition) -> PageList {
  edition.pages.map(file => {
    _ = tasks.yield_now()  // Reading and hashing hold up the other tasks.
    hash(read(folder, file))
  })
}

// Returns the file's contents only if they still have this hash, so that a page that's edited
// during an upload is never sent under its old one.
pub fn read_unchanged(folder: Path, file: Str, expected_hash: Str) -> List<u8> {
  contents = read(folder, file)
  if hash(contents) != expected_hash { fail Unreadable { file, reason: "it has just changed" } }
  contents
}
