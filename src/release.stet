// What run, amend and withdraw each work on.
import tasks
import ./journal { Journal }
import ./origin
import ./plan { Plan }
import ./plan_file
import ./progress
import ./record { Record }
import ./storefront { Storefronts }

// One release's surroundings. `state` has its record.
pub data Release { folder: Path, state: read Journal, plan: Plan, stores: Storefronts }

// The command stopped without deciding anything. Any orders that are out may still stand.
pub data Refused { message: Text }

// Until the decision, a change to release.json or its folder stops a run just as a signal does.
pub fn Release.reason_to_stop(self) -> Text? {
  claim if result is none { plan_file.was_found(@plan) }

  if not plan_file.is_same_plan_and_folder(@plan) {
    return if origin.was_replaced() {
      "its folder was replaced"
    } else {
      "release.json has changed"
    }
  }

  if tasks.is_canceled() { "the run was interrupted" } else { none }
}

pub fn Release.load(self) -> Record? {
  saved = journal.load(@state) catch e { fail Refused { message: "can't read the record: {e}" } }
  if saved is some(earlier) and earlier.chapter != @plan.chapter {
    fail Refused { message: "this folder is for {earlier.chapter}. Each chapter needs its own" }
  }

  saved
}

pub fn Release.try_to_save(self, latest: Record) -> Bool {
  claim result == journal.save(@state, latest) returned _

  journal.save(@state, latest) catch e {
    progress.log("can't save the record: {e}")
    return false
  }

  true
}
