// Reads the pages from the release's folder. A page is known to the stores only by its hash.
import codec
import cores
import io
import sha256
import tasks
import ./plan { Edition, Plan }
import ./rules { CurrentPages, PageList }

pub data Unreadable { file: Text, reason: Text }

pub Unreadable is Shown {
  fn text(self) -> Text { "can't read {@file}: {@reason}" }
}

pub fn hash(contents: [u8]) -> Text { codec.hex(sha256.sha256(contents)) }

fn read(folder: Path, file: Str) -> List<u8> {
  path = folder.inside(file) else fail Unreadable { file, reason: "it's not inside the folder" }
  cores.without_blocking(() => io.read(path)) catch e {
    fail Unreadable {
      file,
      reason: match e {
        io.Error(problem) => "{problem.reason}"
        cores.Interrupted(_) => "the reading was cut short"
      },
    }
  }
}

pub fn page_list(folder: Path, edition: Edition) -> PageList {
  edition.pages.map(file => {
    _ = tasks.yield_now()  // Reading and hashing hold up the other tasks.
    hash(read(folder, file))
  })
}

pub fn are_still(folder: Path, edition: Edition, expected: PageList) -> Bool {
  (page_list(folder, edition) catch Unreadable(_) { return false }) == expected
}

pub fn readable(folder: Path, plan: Plan) -> CurrentPages {
  var current: CurrentPages = Map()
  for edition in plan.editions {
    current[edition.language] = page_list(folder, edition) catch Unreadable(_) { continue }
  }

  current
}

// Returns the file's contents only if they still have this hash, so that a page that's edited
// during an upload is never sent under its old one.
pub fn read_unchanged(folder: Path, file: Str, expected_hash: Str) -> List<u8> {
  contents = read(folder, file)
  if hash(contents) != expected_hash { fail Unreadable { file, reason: "it has just changed" } }
  contents
}
