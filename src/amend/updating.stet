// The update, in which amend sends a new order for each listing that's out of date.
import tasks
import ../evidence { store_confirmed }
import ../plan { Edition, Listing, Plan, Store }
import ../plan_file
import ../progress
import ../readings
import ../record { Order, Record }
import ../release { Release }
import ../report
import ../requests
import ../rules { Approval, PageList }
import ../staging { Job }
import ../storefront { Storefronts }
import ../timing
import ../verdicts
import ./checking { poll_review, retract }
import ./ledger { Ledger }
import ./leftovers { Leftovers }
import ./saving { save, save_if_holding_back }

// A listing that may need a new order. It goes by its own cutoff alone.
pub data Update { store: Store, edition: Edition, cutoff: Moment, order_id: Text }

fn Update.listing(self) -> Listing { Listing { store: @store.name, language: @edition.language } }

// Its cutoff is no later than its store's in the plan, or than that of any order it had there.
// An order for another time calls for the same notice.
pub spec fn Update.has_own_cutoff(self, plan: Plan, earlier: Record) -> Bool {
  plan.stores.has(@store)
    and @cutoff <= plan.time_of(@store) - @store.cutoff.duration
    and every order in earlier.orders {
      if order.terms.listing.language == @edition.language and order.is_at(@store) {
        @cutoff <= plan.time_of(@store) - order.notice()
          and if order.terms.publish_at == plan.time_of(@store) { @cutoff <= order.cutoff }
      }
    }
}

fn Update.confirm_by(self, plan: Plan) -> Moment { @cutoff - plan.margin.duration }

fn Update.review_closes(self, plan: Plan) -> Moment { @confirm_by(plan) - plan.margin.duration }

// Works on all the listings at once, until each is done, a signal comes or release.json changes.
// Returns those that it set out to update.
pub fn update_all(
  release: Release,
  earlier: Record,
  left: Leftovers,
  attempt_id: Str,
) -> List<Listing> {
  claim before Ledger.confirm(id) { left.may_count(id) or store_confirmed(id) }

  plan = release.plan
  updates = possible_updates(plan, earlier, attempt_id)
  by_language = plan_file.until_changed(() => {
    tasks.race(
      () => tasks.map(plan.editions, edition => update_language(release, left, updates, edition)),
      () => {
        while timing.await_poll(plan, next_closing(plan, updates)) and readings.poll_folder(plan) {
          save_if_holding_back(release)
        }
      },
      () => readings.serve(release.folder, plan.editions),
    ).0
  })

  by_language.flat_map(listings => listings)
}

// Starts as soon as this language's own pages are read. Returns the listings that were due.
fn update_language(
  release: Release,
  left: Leftovers,
  updates: [Update],
  edition: Edition,
) -> List<Listing> {
  claim before Update.perform(update, given) { given.plan == release.plan and updates.has(update) }
  claim before Ledger.confirm(id) { left.may_count(id) or store_confirmed(id) }

  left.settle_contested(release, edition)
  if not readings.await_first(edition.language) { return [] }

  due = updates.filter(
    update => update.edition.language == edition.language and update.is_due(release.plan)
  )
  _ = tasks.map(due, update => update.perform(release))
  due.map(update => update.listing())
}

// Returns an update for every listing, whether or not it needs one.
fn possible_updates(plan: Plan, earlier: Record, attempt_id: Str) -> List<Update> {
  claim every update in result { update.has_own_cutoff(plan, earlier) }

  var updates = List<Update>()
  for store in plan.stores {
    for edition in plan.editions {
      if not store.licenses.has(edition.language) { continue }

      listing = Listing { store: store.name, language: edition.language }
      cutoff = earlier.cutoff_for(plan, store, edition.language)
      updates.push(Update { store, edition, cutoff, order_id: record.id_for(listing, attempt_id) })
    }
  }

  updates
}

fn Update.is_due(self, plan: Plan) -> Bool {
  if ledger.is_up_to_date(plan, @listing(), readings.pages_of(@edition.language)) { return false }
  if Clock.now() < @review_closes(plan) { return true }

  progress.log("{@listing()}: its review closed at {report.utc(@review_closes(plan))}")
  false
}

// When the next of these updates' reviews closes, or release_at if they all have.
fn next_closing(plan: Plan, updates: [Update]) -> Moment {
  now = Clock.now()
  closings = updates.map(update => update.review_closes(plan))
  closings.filter(closing => closing > now).min() else plan.release_at
}

fn Update.perform(self, release: Release) {
  // An order is for its store's own time and territories, in the plan that release.json has to
  // give before each try. No try is later than a margin before the cutoff.
  claim before Storefronts.schedule(_, order, checked, send_by) {
    rules.is_agreed(release.plan, order.terms)
      and rules.is_safely_timed(release.plan, order.terms)
      and checked == release.plan
      and send_by == some(@cutoff - release.plan.margin.duration)
  }

  // Its own store approved exactly its pages, and then the files were found to be those pages.
  claim before Storefronts.schedule(_, order) {
    order.terms.listing == @listing()
      and Update.is_approved(self, _, order.terms.pages) returned true
      and readings.are_still(@edition.language, order.terms.pages) returned true
  }

  // It's in the ledger, and that has since been saved.
  claim before Storefronts.schedule(_, order) {
    Ledger.add(order) called and after Ledger.add(_) returned _ { save(_) returned true }
  }

  claim Ledger.add.calls.size <= 1

  plan = release.plan
  some(some(approval)) =
    timing.until(plan, @review_closes(plan), () => @await_approval(release)) else return
  if tasks.is_canceled() { return }

  current = Map.of_pairs([(@edition.language, approval.pages)])
  [terms] = rules.approved_terms(plan, current, [approval]) else panic("the store is licensed")
  order = Order { id: @order_id, terms, url: "{@store.url}", cutoff: @cutoff, standing: :pending }

  place(release, order, @confirm_by(plan))
}

// Keeps the submission in step with the pages, until the store approves them as they are now.
// Returns none if it's canceled, or the pages have gone back to those of an order that will do.
fn Update.await_approval(self, release: Release) -> Approval? {
  while not tasks.is_canceled() {
    current = readings.pages_of(@edition.language)
    if ledger.is_up_to_date(release.plan, @listing(), current) { break }

    // The pages are read last, so that an edit can't hide behind an older approval.
    if current is some(page_list)
        and @is_approved(release, page_list)
        and readings.are_still(@edition.language, page_list) {
      return Approval { listing: @listing(), pages: page_list }
    }

    staging.await_poll_or_edit(
      release.plan,
      @review_closes(release.plan),
      @edition.language,
      current,
    )
  }

  none
}

// Polls the review of these pages, and does what the store is waiting for.
fn Update.is_approved(self, release: Release, page_list: PageList) -> Bool {
  claim if result { staging.said_approved(@listing(), page_list) }

  // If only the license has grown, the old order stands or falls with this same review.
  if ledger.counting_on(@listing(), page_list) is some(held) {
    verdict = verdicts.verdict_on(release.stores, held)
    :taken_back(why) = verdict else return verdict is :still_approved
    retract(held, why)
  }

  start_by = @review_closes(release.plan) - @store.lead_time()
  job = Job { listing: @listing(), edition: @edition, page_list, start_by }
  job.poll(release.folder, release.stores)
}

// Sends a new order, and then either counts it or gives it up.
fn place(release: Release, order: Order, deadline: Moment) {
  // The record comes first, so that a crash can't leave a schedule that nobody knows of.
  Ledger.add(order)
  if not save(release) {
    return Ledger.give_up(Order { ..order, standing: :unconfirmed("it couldn't be saved") })
  }

  found = timing.until(release.plan, deadline, () => send(release, order, deadline)) else order
  if found.retraction is some(why) { retract(order, why) }
  if found.standing is :scheduled { Ledger.confirm(order.id) } else { Ledger.give_up(found) }
  _ = save(release)
}

// Tries the order until its store answers or takes the approval back. Returns it as scheduled only
// if it was confirmed by the deadline.
fn send(release: Release, order: Order, deadline: Moment) -> Order {
  (found, retraction) = tasks.race(
    () => requests.schedule(release, order, deadline, send_by: deadline),
    () => {
      // The store has only just approved, so the first poll can wait.
      if not timing.await_poll(release.plan, deadline) { return none }
      verdicts.await_retraction(release.plan, deadline, () => poll_review(release.stores, order))
    },
  )

  if found.standing is not :scheduled or retraction is not none {
    return Order { ..found, retraction }
  }

  if Clock.now() > deadline { return order }  // The machine has slept.

  // What comes next can't be undone, and the last poll may have been a while ago.
  verdict = tasks.limit_waits(storefront.call_timeout, () => poll_review(release.stores, order))
  if verdict is :taken_back(why) { Order { ..found, retraction: why } } else { found }
}
