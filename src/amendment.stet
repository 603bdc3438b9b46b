// Brings a release that's going ahead up to date with the pages and release.json.
import semaphore
import tasks
import ./ledger { Orders }
import ./pages
import ./plan_file
import ./record { Booking, Record }
import ./release { Outcome, Refused, Release }
import ./report
import ./staging
import ./storefront { Storefronts }
import ./timing

pub fn amend(release: Release) -> Outcome {
  earlier = load_amendable(release)
  ids = earlier.bookings.map(booking => booking.id)
  with Orders = ledger.open(earlier), Saves = Tally {}, SaveTurns = semaphore.Semaphore.new(1) {
    // Each order has a task of its own for its withdrawal, so that retries hold nothing else up.
    (unchecked_ids, _) = tasks.all(
      () => {
        unchecked_ids = check(release, earlier)
        if release.reason_to_stop() is some(reason) {
          timing.log("nothing is updated: {reason}")
        } else if reason_to_postpone(release) is some(reason) {
          timing.log("postponing: {reason}")
          Orders.postpone(reason)
        }

        Orders.close()
        unchecked_ids
      },
      () => tasks.map(ids, id => withdraw_when_owed(release, id)),
    )

    is_saved = save(release)
    latest = Orders.to_record(release.plan)
    timing.log(report.headline(release.plan, latest).trim_end())

    // A reading that a signal cut short would pass for old pages.
    current = tasks.uncanceled(forever, () => pages.readable(release.folder, release.plan))
    shortfalls = latest.shortfalls(release.plan, current, unchecked_ids)
    Outcome { record: latest, shortfalls, is_saved }
  }
}

fn load_amendable(release: Release) -> Record {
  earlier = release.load() else Record { chapter: release.plan.chapter }
  if not earlier.decision.is_going_on() {
    fail Refused { message: "this release hasn't gone ahead, so there's nothing to amend. Use run" }
  }

  if earlier.obstacle_to_amending(release.plan) is some(obstacle) {
    fail Refused { message: "{obstacle}, which can't be amended. Use withdraw, and start again" }
  }

  earlier
}

// ## The check

// Asks once about each scheduled order and its review. Returns the ids of those that got no answer
// to one or the other.
fn check(release: Release, earlier: Record) -> Set<Text> {
  plan = release.plan
  stores = release.stores.without_retries()
  asked = earlier.bookings.filter(booking => booking.standing is :scheduled)
  answers = timing.until(plan, record.check_by(plan, asked, Clock.now()), () => {
    plan_file.until_changed(() => {
      tasks.map(asked, booking => {
        tasks.all(() => check_order(release, stores, booking), () => check_review(stores, booking))
      })
    })
  })

  var unchecked_ids = Set<Text>()
  for index, booking in asked {
    if answers?.get(index) != some((true, true)) { unchecked_ids.add(booking.id) }
  }

  unchecked_ids
}

// Returns whether the store answered.
fn check_order(release: Release, stores: Storefronts, booking: Booking) -> Bool {
  listing = booking.order.listing
  match stores.look_up(booking, release.plan) {
    :settled(:scheduled) => {}
    :settled(standing) => {
      timing.log("{listing}: {standing.describe()}")
      Orders.lose(booking.id, has_other_terms: false)
    }
    :other_terms => {
      timing.log("{listing}: the store holds other terms than it was given")
      Orders.lose(booking.id, has_other_terms: true)
    }
    :no_answer(reason) => {
      timing.log("{listing}: the schedule couldn't be checked: {reason}")
      return false
    }
  }

  true
}

// Returns whether the store answered.
fn check_review(stores: Storefronts, booking: Booking) -> Bool {
  verdict = staging.verdict_on(stores, booking)
  if verdict is :taken_back(why) { retract(booking, why) }
  verdict is not :no_answer
}

fn retract(booking: Booking, why: Text) {
  timing.log("{booking.order.listing}: the approval was taken back: {why}")
  Orders.retract(booking.id, why)
}

// A release that lacks a required language is postponed, unless that would split it.
fn reason_to_postpone(release: Release) -> Text? {
  checked = Orders.to_record(release.plan)
  :incomplete(missing) = checked.decision else return none
  if checked.first_missed_cutoff(release.plan, Clock.now()) is not none { return none }
  "no store has {missing.join(", ")}"
}

// ## Withdrawals

fn withdraw_when_owed(release: Release, id: Text) {
  // After a signal, the other tasks may still give this order up.
  _ = tasks.uncanceled(forever, () => {
    ledger.changed.wait_until(forever, () => Orders.owed(id) is not none or Orders.has_closed())
  })

  booking = Orders.owed(id) else return

  // This comes first, so that a kill can't leave the order counting once it's gone. But a disk that
  // fails doesn't hold up the withdrawal.
  _ = save(release)
  Orders.note_withdrawal(id, release.take_back(booking).standing)
  _ = save(release)
}

// ## Saving

// How many saves have been asked for, how many of those the last one covered, and how it went.
type Tally { asked: Int = 0, covered: Int = 0, is_saved: Bool = false }

shared port Saves = Tally { ask, start_unless_covered, finish, went_well }
shared port SaveTurns = semaphore.Semaphore

fn Tally.ask(edit self) -> Int {
  @asked += 1
  @asked
}

fn Tally.start_unless_covered(edit self, ticket: Int) -> Bool {
  if ticket <= @covered { return false }
  @covered = @asked
  true
}

fn Tally.finish(edit self, is_saved: Bool) { @is_saved = is_saved }

fn Tally.went_well(self) -> Bool { @is_saved }

// Returns whether all that's in the ledger so far is now on disk. One save serves all the tasks
// that were waiting when it began, or a large plan would spend its margin on saves.
fn save(release: Release) -> Bool {
  ticket = Saves.ask()
  tasks.uncanceled(forever, () => {
    semaphore.with_permit(SaveTurns, () => {
      if Saves.start_unless_covered(ticket) {
        Saves.finish(release.try_to_save(Orders.to_record(release.plan)))
      }

      Saves.went_well()
    }) catch _ {
      false
    }
  })
}
