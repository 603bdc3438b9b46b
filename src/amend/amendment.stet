// Brings a release that's going ahead up to date with the pages and release.json.
import semaphore
import tasks
import uuid
import ../evidence { store_confirmed }
import ../journal
import ../outcome { Outcome }
import ../plan { Listing }
import ../progress
import ../readings { Readings }
import ../record { Record }
import ../release { Refused, Release }
import ../report
import ../requests
import ../staging { Board }
import ../storefront { Storefronts }
import ../verdicts
import ./checking
import ./ledger { Ledger }
import ./leftovers { Leftovers }
import ./saving { SaveTurns, Saves, save, save_if_holding_back }
import ./updating { Update }

pub fn amend(release: Release) -> Outcome {
  // A refusal has changed nothing.
  claim if fails {
    journal.save never called
      and Storefronts.schedule never called
      and Storefronts.withdraw never called
  }

  // What's claimed of `see_through` covers every call to a store. It starts from the saved record.
  claim never uses network except [see_through]
  claim before see_through(given, earlier) {
    given.plan == release.plan and journal.load(_) returned some(earlier)
  }

  earlier = load_amendable(release)
  with Ledger = ledger.open(earlier),
      Board = staging.begin(release.plan),
      Readings = readings.logged() {
    with Saves = saving.new_tally(), SaveTurns = semaphore.Semaphore.new(1) {
      see_through(release, earlier)
    }
  }
}

fn load_amendable(release: Release) -> Record {
  earlier = release.load() else Record { chapter: release.plan.chapter }
  if not earlier.decision.is_going_on() {
    fail Refused { message: "this release hasn't gone ahead, so there's nothing to amend. Use run" }
  }

  if earlier.obstacle_to_amending(release.plan) is some(obstacle) {
    fail Refused { message: "{obstacle}, which can't be amended. Use withdraw, and start again" }
  }

  earlier
}

fn see_through(release: Release, earlier: Record) -> Outcome {
  // An order only counts, and so only replaces another, on its store's word.
  claim before Ledger.confirm(id) { store_confirmed(id) }

  // It withdraws only what the ledger says is owed, or a new order that's held on other terms.
  claim before Storefronts.withdraw(_, order) {
    order.standing is :pending or any Ledger.owed(_) returned some(owed) { owed == order }
  }

  // An order is only lost on its store's word.
  claim before Ledger.lose(id, _) {
    any Storefronts.look_up(_, asked) returned answer {
      asked.id == id and answer is :other_terms | :settled(:absent | :unconfirmed(_))
    }
  }

  claim before Ledger.retract(order, _) {
    any verdicts.verdict_on(_, asked) returned :taken_back(_) {
      asked.terms.listing == order.terms.listing and asked.terms.pages == order.terms.pages
    }
  }

  // It postpones only for want of a required language, and if it found no cutoff missed.
  claim before Ledger.postpone(_) {
    any Record.first_missed_cutoff(checked, plan, _) returned none {
      checked.decision is :incomplete(_)
        and plan == release.plan
        and Ledger.to_record(plan) returned checked
    }
  }

  // Every order is sent by an update, which goes by its own listing's cutoff.
  claim never uses Storefronts.schedule except [Update.perform]
  claim before Update.perform(update, given) {
    given.plan == release.plan and update.has_own_cutoff(release.plan, earlier)
  }

  attempt_id = "{uuid.v4(Random.bytes(16))}"
  ids = earlier.orders.map(order => order.id)
    + release.plan.listings().map(listing => record.id_for(listing, attempt_id))

  // Each order has a task of its own for its withdrawal, so that retries hold nothing else up.
  ((unchecked_ids, submitted), _) = tasks.all(
    () => {
      checked = checking.check(release, earlier)
      left = leftovers.sort_out(release.plan, earlier, checked.held_ids)
      submitted = postpone_or_update(release, earlier, left, attempt_id)
      save_if_holding_back(release)
      Ledger.close()
      (checked.unchecked_ids, submitted)
    },
    () => tasks.map(ids, id => withdraw_when_owed(release, id)),
  )

  conclude(release, unchecked_ids, submitted)
}

// Returns the listings that it set out to update.
fn postpone_or_update(
  release: Release,
  earlier: Record,
  left: Leftovers,
  attempt_id: Str,
) -> List<Listing> {
  claim before Ledger.confirm(id) { left.may_count(id) or store_confirmed(id) }

  stop = release.reason_to_stop()
  if stop is none and reason_to_postpone(release) is some(reason) {
    progress.log("postponing: {reason}")
    Ledger.postpone(reason)
    return []
  }

  left.give_up_unwanted()
  reason = stop else return updating.update_all(release, earlier, left, attempt_id)
  progress.log("nothing is updated: {reason}")
  _ = tasks.map(release.plan.editions, edition => left.settle_contested(release, edition))
  []
}

// A release that lacks a required language is postponed, unless that would split it.
fn reason_to_postpone(release: Release) -> Text? {
  checked = Ledger.to_record(release.plan)
  :incomplete(missing) = checked.decision else return none
  if checked.first_missed_cutoff(release.plan, Clock.now()) is not none { return none }
  "no store has {missing.join(", ")}"
}

fn withdraw_when_owed(release: Release, id: Text) {
  // After a signal, the other tasks may still give this order up.
  _ = tasks.uncanceled(forever, () => {
    ledger.changed.wait_until(forever, () => Ledger.owed(id) is not none or Ledger.has_closed())
  })

  order = Ledger.owed(id) else return
  progress.log("{order.terms.listing}: withdrawing {id}")

  // This comes first, so that a kill can't leave the order counting once it's gone. But a disk that
  // fails doesn't hold up the withdrawal.
  _ = save(release)
  Ledger.note_withdrawal(id, requests.take_back(release, order).standing)
  _ = save(release)
}

fn conclude(release: Release, unchecked_ids: Set<Text>, submitted: [Listing]) -> Outcome {
  is_saved = save(release)
  latest = Ledger.to_record(release.plan)
  progress.log(report.headline(release.plan, latest).trim_end())

  // A signal doesn't stop this, or the report would go by pages that are out of date, or by none.
  if latest.decision.is_going_on() {
    tasks.uncanceled(forever, () => readings.read_once(release.folder, release.plan.editions))
  }

  staged = staging.so_far()
  reviews = Map.of(submitted, listing => (listing, staged.describe(listing)))
  shortfalls = latest.shortfalls(release.plan, staged.pages(), unchecked_ids)
  Outcome { record: latest, reviews, shortfalls, is_saved }
}
