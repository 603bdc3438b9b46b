// Saves the ledger for an amendment's many tasks, in as few writes as it can.
import semaphore
import tasks
import ../release { Release }
import ./ledger { Ledger }

// How many saves have been asked for, how many of those the last one covered, and how it went.
pub type Tally { asked: Int = 0, covered: Int = 0, is_saved: Bool = false }

pub shared port Saves = Tally { ask, start_unless_covered, finish, went_well }
pub shared port SaveTurns = semaphore.Semaphore

pub fn new_tally() -> Tally { Tally {} }

fn Tally.ask(edit self) -> Int {
  @asked += 1
  @asked
}

fn Tally.start_unless_covered(edit self, ticket: Int) -> Bool {
  if ticket <= @covered { return false }
  @covered = @asked
  true
}

fn Tally.finish(edit self, is_saved: Bool) { @is_saved = is_saved }

fn Tally.went_well(self) -> Bool { @is_saved }

// Returns whether all that's in the ledger so far is now on disk. One save serves all the tasks
// that were waiting when it began, or a large plan would spend its margin on saves.
pub fn save(release: Release) -> Bool {
  ticket = Saves.ask()
  tasks.uncanceled(forever, () => {
    semaphore.with_permit(SaveTurns, () => {
      if Saves.start_unless_covered(ticket) {
        latest = Ledger.to_record(release.plan)
        is_saved = release.try_to_save(latest)
        if is_saved { Ledger.note_saved(latest) }
        Saves.finish(is_saved)
      }

      Saves.went_well()
    }) catch _ {
      false
    }
  })
}

// Saves the record if an old order's withdrawal is waiting for that, as after a save that failed.
pub fn save_if_holding_back(release: Release) {
  if Ledger.is_holding_back() { _ = save(release) }
}
