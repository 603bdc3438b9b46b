// Gives each language a task of its own for reading its pages, so that a slow page holds up no
// other language. One reading serves all the tasks that were waiting when it began.
import tasks
import ./pages { CutShort }
import ./plan { Edition, Name }

// How many readings of a language have been called for, have begun and have finished.
type Count { wanted: Int = 0, begun: Int = 0, finished: Int = 0 }

pub type Demand { counts: Map<Name, Count> = Map() }

pub shared port Readings = Demand { count, want, begin, finish }

const changed = tasks.Notify.new()

pub fn idle() -> Demand { Demand {} }

fn Demand.count(self, language: Name) -> Count { @counts.get(language) else Count {} }

fn Demand.want(edit self, language: Name, number: Int) {
  edit count = @counts.get_or_insert(language, Count {})
  if number <= count.wanted { return }
  count.wanted = number
  changed.wake_all()
}

fn Demand.begin(edit self, language: Name) { @counts.get_or_insert(language, Count {}).begun += 1 }

fn Demand.finish(edit self, language: Name) {
  @counts.get_or_insert(language, Count {}).finished += 1
  changed.wake_all()
}

// Reads each language whenever that's called for, until it's canceled.
pub fn serve(editions: [Edition], read: concurrent fn(Edition) fails CutShort) {
  _ = tasks.map(editions, edition => {
    while changed.wait_until(forever, () => is_wanted(edition.language)) {
      Readings.begin(edition.language)
      read(edition) catch _ { break }
      Readings.finish(edition.language)
    }
  })
}

fn is_wanted(language: Name) -> Bool {
  count = Readings.count(language)
  count.wanted > count.begun
}

// Starts a reading of each language that isn't being read, and waits for none of them.
pub fn prompt(editions: [Edition]) {
  for edition in editions {
    Readings.want(edition.language, Readings.count(edition.language).finished + 1)
  }
}

// Waits until the language has been read once. Returns false if it's canceled first.
pub fn await_first(language: Name) -> Bool { await_reading(language, 1) }

// Waits for a reading that begins after this call. Returns false if it's canceled first.
pub fn await_fresh(language: Name) -> Bool {
  await_reading(language, Readings.count(language).begun + 1)
}

fn await_reading(language: Name, number: Int) -> Bool {
  Readings.want(language, number)
  changed.wait_until(forever, () => Readings.count(language).finished >= number)
}
