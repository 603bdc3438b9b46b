// Brings a release that's going ahead up to date with the pages and release.json.
import semaphore
import tasks
import uuid
import ../evidence { store_confirmed }
import ../journal
import ../outcome { Outcome }
import ../plan { Edition, Listing, Plan, Store }
import ../plan_file
import ../progress
import ../readings { Readings }
import ../record { Booking, Record }
import ../release { Refused, Release }
import ../report
import ../requests
import ../rules { Approval, PageList }
import ../staging { Board, Job }
import ../storefront { Storefronts }
import ../timing
import ../verdicts { Verdict }
import ./ledger { Ledger }
import ./leftovers { Leftovers }
import ./saving { SaveTurns, Saves, save, save_if_holding_back }

pub fn amend(release: Release) -> Outcome {
  // A refusal has changed nothing.
  claim if fails {
    journal.save never called
      and Storefronts.schedule never called
      and Storefronts.withdraw never called
  }

  // What's claimed of `see_through` covers every call to a store. It starts from the saved record.
  claim never uses network except [see_through]
  claim before see_through(given, earlier) {
    given.plan == release.plan and journal.load(_) returned some(earlier)
  }

  earlier = load_amendable(release)
  with Ledger = ledger.open(earlier),
      Board = staging.begin(release.plan),
      Readings = readings.logged() {
    with Saves = saving.new_tally(), SaveTurns = semaphore.Semaphore.new(1) {
      see_through(release, earlier)
    }
  }
}

fn see_through(release: Release, earlier: Record) -> Outcome {
  // An order only counts, and so only replaces another, on its store's word.
  claim before Ledger.confirm(id) { store_confirmed(id) }

  // It withdraws only what the ledger says is owed, or a new order that's held on other terms.
  claim before Storefronts.withdraw(_, booking) {
    booking.standing is :pending or any Ledger.owed(_) returned some(owed) { owed == booking }
  }

  // An order is only lost on its store's word.
  claim before Ledger.lose(id, _) {
    any Storefronts.look_up(_, asked) returned answer {
      asked.id == id and answer is :other_terms | :settled(:absent | :unconfirmed(_))
    }
  }

  claim before Ledger.retract(booking, _) {
    any verdicts.verdict_on(_, asked) returned :taken_back(_) {
      asked.order.listing == booking.order.listing and asked.order.pages == booking.order.pages
    }
  }

  // It postpones only for want of a required language, and if it found no cutoff missed.
  claim before Ledger.postpone(_) {
    any Record.first_missed_cutoff(checked, plan, _) returned none {
      checked.decision is :incomplete(_)
        and plan == release.plan
        and Ledger.to_record(plan) returned checked
    }
  }

  // Every order is sent by an update, which goes by its own listing's cutoff.
  claim never uses Storefronts.schedule except [Update.perform]
  claim before Update.perform(update, given) {
    given.plan == release.plan and update.has_own_cutoff(release.plan, earlier)
  }

  attempt_id = "{uuid.v4(Random.bytes(16))}"
  ids = earlier.bookings.map(booking => booking.id)
    + release.plan.listings().map(listing => record.id_for(listing, attempt_id))

  // Each order has a task of its own for its withdrawal, so that retries hold nothing else up.
  ((unchecked_ids, submitted), _) = tasks.all(
    () => {
      checked = check(release, earlier)
      left = leftovers.sort_out(release.plan, earlier, checked.held_ids)
      submitted = postpone_or_update(release, earlier, left, attempt_id)
      save_if_holding_back(release)
      Ledger.close()
      (checked.unchecked_ids, submitted)
    },
    () => tasks.map(ids, id => withdraw_when_owed(release, id)),
  )

  conclude(release, unchecked_ids, submitted)
}

// Returns the listings that it set out to update.
fn postpone_or_update(
  release: Release,
  earlier: Record,
  left: Leftovers,
  attempt_id: Str,
) -> List<Listing> {
  claim before Ledger.confirm(id) { left.may_count(id) or store_confirmed(id) }

  stop = release.reason_to_stop()
  if stop is none and reason_to_postpone(release) is some(reason) {
    progress.log("postponing: {reason}")
    Ledger.postpone(reason)
    return []
  }

  left.give_up_unwanted()
  reason = stop else return update_all(release, earlier, left, attempt_id)
  progress.log("nothing is updated: {reason}")
  _ = tasks.map(release.plan.editions, edition => left.settle_contested(release, edition))
  []
}

fn conclude(release: Release, unchecked_ids: Set<Text>, submitted: [Listing]) -> Outcome {
  is_saved = save(release)
  latest = Ledger.to_record(release.plan)
  progress.log(report.headline(release.plan, latest).trim_end())

  // A signal doesn't stop this, or the report would go by pages that are out of date, or by none.
  if latest.decision.is_going_on() {
    tasks.uncanceled(forever, () => readings.read_once(release.folder, release.plan.editions))
  }

  staged = staging.so_far()
  reviews = Map.of(submitted, listing => (listing, staged.describe(listing)))
  shortfalls = latest.shortfalls(release.plan, staged.pages(), unchecked_ids)
  Outcome { record: latest, reviews, shortfalls, is_saved }
}

fn load_amendable(release: Release) -> Record {
  earlier = release.load() else Record { chapter: release.plan.chapter }
  if not earlier.decision.is_going_on() {
    fail Refused { message: "this release hasn't gone ahead, so there's nothing to amend. Use run" }
  }

  if earlier.obstacle_to_amending(release.plan) is some(obstacle) {
    fail Refused { message: "{obstacle}, which can't be amended. Use withdraw, and start again" }
  }

  earlier
}

// ## The check

data Checked {
  held_ids: Set<Text>,       // The store said that it has these orders.
  unchecked_ids: Set<Text>,  // It didn't vouch for these and their reviews, so each may be lost.
}

// Asks once about each order that's scheduled or pending, and its review. It reads no page.
fn check(release: Release, earlier: Record) -> Checked {
  claim Ledger.confirm never called
  claim every id in result.held_ids { store_confirmed(id) }

  plan = release.plan
  stores = release.stores.without_retries()
  asked = earlier.bookings.filter(booking => booking.standing is :pending | :scheduled)
  findings = timing.until(plan, record.check_by(plan, asked, Clock.now()), () => {
    plan_file.until_changed(() => tasks.map(asked, booking => ask_about(release, stores, booking)))
  }) else []

  var held_ids = Set<Text>(), unchecked_ids = Set.of(asked.map(booking => booking.id))
  for finding in findings {
    if finding.is_held { held_ids.add(finding.id) }
    if finding.is_held and finding.is_approved { _ = unchecked_ids.swap_remove(finding.id) }
  }

  Checked { held_ids, unchecked_ids }
}

// What a store has vouched for. Neither is true of a call that got no answer.
data Finding { id: Text, is_held: Bool, is_approved: Bool }

fn ask_about(release: Release, stores: Storefronts, booking: Booking) -> Finding {
  claim if result.is_held { store_confirmed(result.id) }

  (is_held, is_approved) =
    tasks.all(() => check_order(release, stores, booking), () => check_review(stores, booking))
  Finding { id: booking.id, is_held, is_approved }
}

// Returns whether the store said that it has the order.
fn check_order(release: Release, stores: Storefronts, booking: Booking) -> Bool {
  claim if result { store_confirmed(booking.id) }

  listing = booking.order.listing
  match stores.look_up(booking, release.plan) {
    :settled(:scheduled) => return true
    :settled(standing) => {
      progress.log("{listing}: {standing.describe()}")
      Ledger.lose(booking.id, has_other_terms: false)
    }
    :other_terms => {
      progress.log("{listing}: the store holds other terms than it was given")
      Ledger.lose(booking.id, has_other_terms: true)
    }
    :no_answer(reason) => progress.log("{listing}: the schedule couldn't be checked: {reason}")
  }

  false
}

// Returns whether the store said that it still approves the order's pages.
fn check_review(stores: Storefronts, booking: Booking) -> Bool {
  verdict = poll_review(stores, booking)
  if verdict is :taken_back(why) { retract(booking, why) }
  verdict is :still_approved
}

// If only the license has grown, the order that counts stands or falls with the new one's review.
// So an answer about that review is judged as one about the order that counts.
fn poll_review(stores: Storefronts, booking: Booking) -> Verdict {
  claim before verdicts.verdict_on(_, asked) {
    asked.rests_on(booking.order.listing, booking.order.pages)
  }

  held = ledger.counting_on(booking.order.listing, booking.order.pages)
  verdicts.verdict_on(stores, held else booking)
}

fn retract(booking: Booking, why: Text) {
  progress.log("{booking.order.listing}: the approval was taken back: {why}")
  Ledger.retract(booking, why)
}

// A release that lacks a required language is postponed, unless that would split it.
fn reason_to_postpone(release: Release) -> Text? {
  checked = Ledger.to_record(release.plan)
  :incomplete(missing) = checked.decision else return none
  if checked.first_missed_cutoff(release.plan, Clock.now()) is not none { return none }
  "no store has {missing.join(", ")}"
}

// ## The update

// A listing that may need a new order. It goes by its own cutoff alone.
data Update { store: Store, edition: Edition, cutoff: Moment, order_id: Text }

fn Update.listing(self) -> Listing { Listing { store: @store.name, language: @edition.language } }

// Its cutoff is no later than its store's in the plan, or than that of any order it had there.
// An order for another time calls for the same notice.
spec fn Update.has_own_cutoff(self, plan: Plan, earlier: Record) -> Bool {
  plan.stores.has(@store)
    and @cutoff <= plan.time_of(@store) - @store.cutoff.duration
    and every booking in earlier.bookings {
      if booking.order.listing.language == @edition.language and booking.is_at(@store) {
        @cutoff <= plan.time_of(@store) - booking.notice()
          and if booking.order.publish_at == plan.time_of(@store) { @cutoff <= booking.cutoff }
      }
    }
}

fn Update.confirm_by(self, plan: Plan) -> Moment { @cutoff - plan.margin.duration }

fn Update.review_closes(self, plan: Plan) -> Moment { @confirm_by(plan) - plan.margin.duration }

// Works on all the listings at once, until each is done, a signal comes or release.json changes.
// Returns those that it set out to update.
fn update_all(
  release: Release,
  earlier: Record,
  left: Leftovers,
  attempt_id: Str,
) -> List<Listing> {
  claim before Ledger.confirm(id) { left.may_count(id) or store_confirmed(id) }

  plan = release.plan
  updates = possible_updates(plan, earlier, attempt_id)
  by_language = plan_file.until_changed(() => {
    tasks.race(
      () => tasks.map(plan.editions, edition => update_language(release, left, updates, edition)),
      () => {
        while timing.await_poll(plan, next_closing(plan, updates)) and readings.poll_folder(plan) {
          save_if_holding_back(release)
        }
      },
      () => readings.serve(release.folder, plan.editions),
    ).0
  })

  by_language.flat_map(listings => listings)
}

// Starts as soon as this language's own pages are read. Returns the listings that were due.
fn update_language(
  release: Release,
  left: Leftovers,
  updates: [Update],
  edition: Edition,
) -> List<Listing> {
  claim before Update.perform(update, given) { given.plan == release.plan and updates.has(update) }
  claim before Ledger.confirm(id) { left.may_count(id) or store_confirmed(id) }

  left.settle_contested(release, edition)
  if not readings.await_first(edition.language) { return [] }

  due = updates.filter(
    update => update.edition.language == edition.language and update.is_due(release.plan)
  )
  _ = tasks.map(due, update => update.perform(release))
  due.map(update => update.listing())
}

// Returns an update for every listing, whether or not it needs one.
fn possible_updates(plan: Plan, earlier: Record, attempt_id: Str) -> List<Update> {
  claim every update in result { update.has_own_cutoff(plan, earlier) }

  var updates = List<Update>()
  for store in plan.stores {
    for edition in plan.editions {
      if not store.licenses.has(edition.language) { continue }

      listing = Listing { store: store.name, language: edition.language }
      cutoff = earlier.cutoff_for(plan, store, edition.language)
      updates.push(Update { store, edition, cutoff, order_id: record.id_for(listing, attempt_id) })
    }
  }

  updates
}

fn Update.is_due(self, plan: Plan) -> Bool {
  if ledger.is_up_to_date(plan, @listing(), readings.pages_of(@edition.language)) { return false }
  if Clock.now() < @review_closes(plan) { return true }

  progress.log("{@listing()}: its review closed at {report.utc(@review_closes(plan))}")
  false
}

// When the next of these updates' reviews closes, or release_at if they all have.
fn next_closing(plan: Plan, updates: [Update]) -> Moment {
  now = Clock.now()
  closings = updates.map(update => update.review_closes(plan))
  closings.filter(closing => closing > now).min() else plan.release_at
}

fn Update.perform(self, release: Release) {
  // An order is for its store's own time and territories, in the plan that release.json has to
  // give before each try. No try is later than a margin before the cutoff.
  claim before Storefronts.schedule(_, booking, checked, send_by) {
    rules.is_agreed(release.plan, booking.order)
      and rules.is_safely_timed(release.plan, booking.order)
      and checked == release.plan
      and send_by == some(@cutoff - release.plan.margin.duration)
  }

  // Its own store approved exactly its pages, and then the files were found to be those pages.
  claim before Storefronts.schedule(_, booking) {
    booking.order.listing == @listing()
      and Update.is_approved(self, _, booking.order.pages) returned true
      and readings.are_still(@edition.language, booking.order.pages) returned true
  }

  // It's in the ledger, and that has since been saved.
  claim before Storefronts.schedule(_, booking) {
    Ledger.add(booking) called and after Ledger.add(_) returned _ { save(_) returned true }
  }

  claim Ledger.add.calls.size <= 1

  plan = release.plan
  some(some(approval)) =
    timing.until(plan, @review_closes(plan), () => @await_approval(release)) else return
  if tasks.is_canceled() { return }

  current = Map.of_pairs([(@edition.language, approval.pages)])
  [order] = rules.approved_orders(plan, current, [approval]) else panic("the store is licensed")
  booking = Booking {
    id: @order_id,
    order,
    url: "{@store.url}",
    cutoff: @cutoff,
    standing: :pending,
  }

  place(release, booking, @confirm_by(plan))
}

// Keeps the submission in step with the pages, until the store approves them as they are now.
// Returns none if it's canceled, or the pages have gone back to those of an order that will do.
fn Update.await_approval(self, release: Release) -> Approval? {
  while not tasks.is_canceled() {
    current = readings.pages_of(@edition.language)
    if ledger.is_up_to_date(release.plan, @listing(), current) { break }

    // The pages are read last, so that an edit can't hide behind an older approval.
    if current is some(page_list)
        and @is_approved(release, page_list)
        and readings.are_still(@edition.language, page_list) {
      return Approval { listing: @listing(), pages: page_list }
    }

    staging.await_poll_or_edit(
      release.plan,
      @review_closes(release.plan),
      @edition.language,
      current,
    )
  }

  none
}

// Polls the review of these pages, and does what the store is waiting for.
fn Update.is_approved(self, release: Release, page_list: PageList) -> Bool {
  claim if result { staging.said_approved(@listing(), page_list) }

  // If only the license has grown, the old order stands or falls with this same review.
  if ledger.counting_on(@listing(), page_list) is some(held) {
    verdict = verdicts.verdict_on(release.stores, held)
    :taken_back(why) = verdict else return verdict is :still_approved
    retract(held, why)
  }

  start_by = @review_closes(release.plan) - @store.lead_time()
  job = Job { listing: @listing(), edition: @edition, page_list, start_by }
  job.poll(release.folder, release.stores)
}

// Sends a new order, and then either counts it or gives it up.
fn place(release: Release, booking: Booking, deadline: Moment) {
  // The record comes first, so that a crash can't leave a schedule that nobody knows of.
  Ledger.add(booking)
  if not save(release) {
    return Ledger.give_up(Booking { ..booking, standing: :unconfirmed("it couldn't be saved") })
  }

  found = timing.until(release.plan, deadline, () => send(release, booking, deadline)) else booking
  if found.retraction is some(why) { retract(booking, why) }
  if found.standing is :scheduled { Ledger.confirm(booking.id) } else { Ledger.give_up(found) }
  _ = save(release)
}

// Tries the order until its store answers or takes the approval back. Returns it as scheduled only
// if it was confirmed by the deadline.
fn send(release: Release, booking: Booking, deadline: Moment) -> Booking {
  (found, retraction) = tasks.race(
    () => requests.schedule(release, booking, deadline, send_by: deadline),
    () => {
      // The store has only just approved, so the first poll can wait.
      if not timing.await_poll(release.plan, deadline) { return none }
      verdicts.await_retraction(release.plan, deadline, () => poll_review(release.stores, booking))
    },
  )

  if found.standing is not :scheduled or retraction is not none {
    return Booking { ..found, retraction }
  }

  if Clock.now() > deadline { return booking }  // The machine has slept.

  // What comes next can't be undone, and the last poll may have been a while ago.
  verdict = tasks.limit_waits(storefront.call_timeout, () => poll_review(release.stores, booking))
  if verdict is :taken_back(why) { Booking { ..found, retraction: why } } else { found }
}

// ## Withdrawals

fn withdraw_when_owed(release: Release, id: Text) {
  // After a signal, the other tasks may still give this order up.
  _ = tasks.uncanceled(forever, () => {
    ledger.changed.wait_until(forever, () => Ledger.owed(id) is not none or Ledger.has_closed())
  })

  booking = Ledger.owed(id) else return
  progress.log("{booking.order.listing}: withdrawing {id}")

  // This comes first, so that a kill can't leave the order counting once it's gone. But a disk that
  // fails doesn't hold up the withdrawal.
  _ = save(release)
  Ledger.note_withdrawal(id, requests.take_back(release, booking).standing)
  _ = save(release)
}
