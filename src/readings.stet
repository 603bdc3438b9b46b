// Reads the pages for run and amend, and keeps what each language's latest reading found.
//
// While a command has many tasks that need the pages, it runs `serve`, and they share its readings.
// Before and after that, it uses `read_once`. Either way each language is read by itself, so that
// a slow page holds up no other language.
import tasks
import ./pages { Unreadable }
import ./plan { Edition, Name, Plan }
import ./plan_file
import ./progress
import ./rules { CurrentPages, PageList }

pub type Reading = whole(PageList) | unreadable(Unreadable) | too_late

pub table Reading.describe(self) -> Text {
  :whole(page_list)    => "read {page_list.size.with_noun("page", "pages")}"
  :unreadable(problem) => problem.text()
  :too_late            => "its pages weren't checked in time"
}

// How many of `serve`'s readings of a language have been called for, have begun and have finished.
type Count { wanted: Int = 0, begun: Int = 0, finished: Int = 0 }

pub type Latest {
  by_language: Map<Name, Reading> = Map(),
  counts: Map<Name, Count> = Map(),
  is_logged: Bool,
}

pub shared port Readings = Latest { of, note, snapshot, count, want, begin, finish }

// Nothing has been read yet. Each reading that finds something new will get a progress line.
pub fn logged() -> Latest { Latest { is_logged: true } }

// The same, with no progress lines.
pub fn unlogged() -> Latest { Latest { is_logged: false } }

// ## What was found

// Wakes the tasks that are waiting for a reading to find something new.
pub const changed = tasks.Notify.new()

pub fn Latest.of(self, language: Name) -> Reading? { @by_language.get(language) }

pub fn Latest.snapshot(self) -> Latest { self }

pub fn Latest.pages(self) -> CurrentPages {
  // A language has just the pages of its latest reading, so one that can't be read has none.
  claim every language, page_list in result {
    @by_language.get(language) == some(:whole(page_list))
  }

  claim every language, reading in @by_language {
    if reading is :whole(page_list) { result.get(language) == some(page_list) }
  }

  var current = CurrentPages()
  for language, reading in @by_language {
    if reading is :whole(page_list) { current[language] = page_list }
  }

  current
}

// Returns whether this calls for a progress line.
fn Latest.note(edit self, language: Name, reading: Reading) -> Bool {
  // A reading replaces its own language's last one, and says nothing of any other.
  claim @by_language.get(language) == some(reading)
  claim every other: Name {
    other == language or @by_language.get(other) == (old @by_language).get(other)
  }

  if @by_language.get(language) == some(reading) { return false }
  @by_language[language] = reading
  changed.wake_all()
  @is_logged
}

pub fn current_pages() -> CurrentPages { Readings.snapshot().pages() }

pub fn pages_of(language: Name) -> PageList? {
  claim if result is some(page_list) { Readings.of(language) returned some(:whole(page_list)) }

  if Readings.of(language) is some(:whole(page_list)) { page_list } else { none }
}

fn has_stalled(language: Name) -> Bool {
  Readings.of(language) is some(:unreadable(problem)) and problem.has_stalled
}

// ## Reading

// A reading that's cut short fails, and notes nothing.
fn read_language(folder: Path, edition: Edition) {
  reading = Reading.whole(pages.page_list(folder, edition)) catch Unreadable(e) { :unreadable(e) }
  note_reading(edition.language, reading)
}

fn note_reading(language: Name, reading: Reading) {
  if Readings.note(language, reading) { progress.log("{language}: {reading.describe()}") }
}

// Reads these languages side by side, apart from any whose page last stalled. One that's cut short
// is too late, and so is an optional one that takes longer than `optional_limit`.
pub fn read_once(folder: Path, editions: [Edition], optional_limit: Duration = forever) {
  _ = tasks.map(editions.filter(edition => not has_stalled(edition.language)), edition => {
    limit = if edition.required { forever } else { optional_limit }
    tasks.limit_waits(limit, () => read_language(folder, edition)) catch _ {
      note_reading(edition.language, :too_late)
    }
  })
}

// ## Sharing the readings

const count_changed = tasks.Notify.new()

fn Latest.count(self, language: Name) -> Count { @counts.get(language) else Count {} }

fn Latest.want(edit self, language: Name, number: Int) {
  edit count = @counts.get_or_insert(language, Count {})
  if number <= count.wanted { return }
  count.wanted = number
  count_changed.wake_all()
}

fn Latest.begin(edit self, language: Name) { @counts.get_or_insert(language, Count {}).begun += 1 }

fn Latest.finish(edit self, language: Name) {
  @counts.get_or_insert(language, Count {}).finished += 1
  count_changed.wake_all()
}

// Reads each language whenever a function below calls for that, until it's canceled. One reading
// serves all the tasks that were waiting when it began.
pub fn serve(folder: Path, editions: [Edition]) {
  _ = tasks.map(editions, edition => {
    while count_changed.wait_until(forever, () => is_wanted(edition.language)) {
      Readings.begin(edition.language)
      read_language(folder, edition) catch _ { break }
      Readings.finish(edition.language)
    }
  })
}

fn is_wanted(language: Name) -> Bool {
  count = Readings.count(language)
  count.wanted > count.begun
}

// Returns false if release.json or the folder has changed. Otherwise it starts a reading of each
// language that isn't being read, and waits for none of them.
pub fn poll_folder(plan: Plan) -> Bool {
  if not plan_file.is_same_plan_and_folder(plan) { return false }
  for edition in plan.editions {
    Readings.want(edition.language, Readings.count(edition.language).finished + 1)
  }

  true
}

// Waits until the language has been read once. Returns false if it's canceled first.
pub fn await_first(language: Name) -> Bool { await_reading(language, 1) }

// Waits for a reading that begins after this call. Returns false if it's canceled first.
pub fn await_fresh(language: Name) -> Bool {
  await_reading(language, Readings.count(language).begun + 1)
}

// Whether a reading that begins after this call finds these pages.
pub fn are_still(language: Name, expected: PageList) -> Bool {
  await_fresh(language) and pages_of(language) == some(expected)
}

fn await_reading(language: Name, number: Int) -> Bool {
  Readings.want(language, number)
  count_changed.wait_until(forever, () => Readings.count(language).finished >= number)
}
