// What the scenes expect of a command.
import server/scenarios {
  CommandResult, HostProcess, Peers, checkpoint, read_file, run_command, wait,
}
import ./fake_stores
import ./scene { wait_until }

with scenarios, Peers = fake_stores.new()

// Compares what a command reported with what the stores will really do.
pub fn expect_truthful(run: CommandResult) {
  actual = Peers.will_publish()
  rows = run.stdout.lines().map(line => line.words().list())
  reported = rows.filter_map(row => {
    if row is [store, language, "scheduled"] { "{language} at {store}" } else { none }
  })

  expect reported.all(listing => actual.has(listing))
  if run.stdout.contains("goes ahead") {
    expect actual.has("ja at hondana") and actual.any(listing => listing.starts_with("en"))
  }

  // A command that was killed, or that couldn't start, prints no report.
  if run.stdout != "" {
    expect actual.all(
      listing => reported.has(listing) or run.stdout.contains("{listing} may publish")
    )
    expect (run.exit_code == 3) == run.stdout.contains("may publish")
    expect run.exit_code != 4 or run.stderr.contains("can't save the record")
  }
}

// Expects the run to decide within a second of this time, and to act on it at once.
pub fn expect_decision_at(process: HostProcess, time_of_day: Str, published: [Text]) {
  wait_until(time_of_day)
  wait(1s)
  expect process.stderr().contains("T{time_of_day}Z tide-42 ")
  expect Peers.will_publish() == published
}

pub fn expect_postponed_by_edit(run: CommandResult) {
  expect run.stdout.starts_with("tide-42 is postponed: release.json has changed.\n")
  expect run.exit_code == 1 and Peers.will_publish().is_empty()
}

// Expects the command to refuse in these words, without calling a store or changing the record.
pub fn expect_refused(command: Str, words: Str) {
  saved = read_file("ch/state/record.json")
  since = checkpoint()
  refused = run_command(command)
  expect refused.exit_code == 2 and refused.stdout == "" and refused.stderr.contains(words)
  expect since.outgoing_calls("").is_empty() and read_file("ch/state/record.json") == saved
}

// The rows under NOT UP TO DATE, with single spaces.
pub fn shortfalls(run: CommandResult) -> List<Text> {
  section = run.stdout.cut_text("NOT UP TO DATE\n").1 else return []
  section.cut_text("\n\n").0.lines().map(line => line.words().list().join(" "))
}

// Each listing of the sample release, with its territories.
const licenses: List<(Text, Text, Text)> = [
  ("hondana", "ja", "JP"),
  ("inkwell", "en", "US FR"),
  ("inkwell", "fr", "FR"),
  ("panels", "en", "US"),
]

// Compares what an amend reported with the very orders that the stores hold.
pub fn expect_amend_truthful(amended: CommandResult) {
  if amended.stdout == "" { return }
  expect (amended.exit_code == 3) == amended.stdout.contains("may publish")
  expect amended.exit_code != 0 or shortfalls(amended) == []
  for (store, language, territories) in licenses {
    listing = "{language} at {store}"
    held = Peers.holds(store, language)
    page = read_file("ch/{language}/1.png") else panic("it was written")
    if not shortfalls(amended).any(row => row.starts_with(listing)) {
      expect held.has("{page} in {territories}")
    }

    if not amended.stdout.contains("{listing} may publish") {
      expect held.size <= if shortfalls(amended).has("{listing} not scheduled") { 0 } else { 1 }
    }
  }
}
