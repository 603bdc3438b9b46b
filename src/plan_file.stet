// Reads release.json from the folder that the command line names, and notices when it changes.
import cli
import cores
import settings
import tasks
import ./command_line { Options }
import ./origin
import ./plan { Plan }

pub data Unusable { message: Text }

pub fn load() -> Plan {
  plan = settings.load(() => {
    folder = cli.given<Options>().command.folder()
    settings.read_json<Plan>("{folder}/release.json")
  }) catch e {
    fail Unusable { message: "{e}" }
  }

  if plan.problem() is some(problem) { fail Unusable { message: "release.json: {problem}" } }
  plan
}

// A reading of the file has given exactly this plan.
pub spec fn was_found(plan: Plan) -> Bool {
  any load() returned latest { latest == plan }
}

// ## Changes during a run

// A change is final once any task has seen it, even if the file is then put back.
type Sighting { is_changed: Bool = false, latest: Plan? = none }
  claim every method {
    if old @is_changed { @is_changed }
  }

shared port Watch = Sighting { note_change, has_seen_change, note_reading, last_reading }

default Watch = Sighting {}

const changed = tasks.Notify.new()

fn Sighting.note_change(edit self) {
  claim @is_changed

  @is_changed = true
  changed.wake_all()
}

fn Sighting.has_seen_change(self) -> Bool {
  claim result == @is_changed

  @is_changed
}

fn Sighting.note_reading(edit self, take plan: Plan) { @latest = plan }

fn Sighting.last_reading(self) -> Plan? { @latest }

// Whether any check has found a change.
pub fn has_changed() -> Bool { Watch.has_seen_change() }

// The plan that the file gave at the last check that could read it.
pub fn latest() -> Plan? { Watch.last_reading() }

// Returns none if the file can't be read, isn't a valid plan, or may be another folder's.
pub fn read_again() -> Plan? {
  claim if result is some(plan) { was_found(plan) }

  // A deadline or a signal that cut the reading short would pass for a change.
  tasks.uncanceled(30s, () => {
    reading = some(cores.without_blocking(() => load())) catch _ { none }
    if origin.is_intact() { reading } else { none }
  })
}

// Reads the file again. One that can't be read, isn't a valid plan or is in a folder that was
// replaced has changed too.
pub fn is_same_plan_and_folder(plan: Plan) -> Bool {
  claim if result { was_found(plan) }

  // It passes only if no task has seen a change, and one that it sees is noted for the others.
  claim if result { last Watch.has_seen_change returned false }
  claim result or Watch.note_change called or Watch.has_seen_change returned true

  reading = read_again()
  is_same = reading is some(found) and found == plan
  if take reading is some(found) { Watch.note_reading(found) }
  if not is_same { Watch.note_change() }
  is_same and not Watch.has_seen_change()
}

// Runs `work`, and cancels it as soon as one of its tasks finds a change.
pub fn until_changed<R: Owned>(work: fn() -> R) -> R {
  tasks.cancel_when(work, () => {
    _ = changed.wait_until(forever, () => Watch.has_seen_change())
  })
}
