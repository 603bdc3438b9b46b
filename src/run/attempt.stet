// One attempt at a release, from its reviews to its decision.
import uuid
import ../evidence { forgets_nothing, heeds_polls }
import ../journal
import ../outcome { Outcome, carry_out, unscheduled, was_carried_out }
import ../plan_file
import ../record { Order, Record }
import ../release { Refused, Release }
import ../report { utc }
import ../requests
import ../rules { CurrentPages, Terms }
import ../staging
import ../storefront { Storefronts }
import ../timing
import ./gathering { gather }
import ./recovery

// A cutoff has passed, with orders out and nothing decided. The machine may have slept, or an edit
// may have corrected that cutoff.
data Overtaken { record: Record }

spec fn counts_only_confirmed(orders: [Order]) -> Bool {
  every order in orders {
    if order.standing is :scheduled {
      any Storefronts.schedule(_, sent) returned :settled(:scheduled) { sent.id == order.id }
    }
  }
}

// No store is told to publish until the approvals are enough. So most postponements have nothing to
// withdraw, and a crash during the long wait for reviews leaves nothing scheduled.
pub fn attempt(release: Release) -> Outcome {
  // An order is for its store's own time and territories.
  claim before Storefronts.schedule(_, order) { rules.is_agreed(release.plan, order.terms) }
  claim before Storefronts.schedule(_, order) { rules.is_safely_timed(release.plan, order.terms) }

  // That's the plan that release.json has to give before each try at sending it.
  claim before Storefronts.schedule(_, _, plan) { plan == release.plan }

  // It's for the pages as they were last read, and its own store approved exactly those.
  claim before Storefronts.schedule(_, order) {
    any staging.stage(_, _, _) returned staged {
      rules.is_approved(staged.pages(), staged.approvals(), order.terms)
    }
  }

  // None is sent unless every required language has such an approval.
  claim before Storefronts.schedule(_, _) {
    any staging.stage(_, _, _) returned staged {
      rules.has_every_required_language(
        release.plan,
        rules.approved_terms(release.plan, staged.pages(), staged.approvals()),
      )
    }
  }

  // It's on disk before it's sent.
  claim before Storefronts.schedule(_, order) {
    any journal.save(_, saved) returned _ { saved.orders.has(order) }
  }

  if Clock.now() >= release.plan.reviews_close() {
    return unscheduled(release, "the reviews closed at {utc(release.plan.reviews_close())}")
  }

  staged = staging.stage(release.folder, release.plan, release.stores)
  approved = rules.approved_terms(release.plan, staged.pages(), staged.approvals())
  missing = rules.missing_languages(release.plan, approved)
  outcome = if release.reason_to_stop() is some(reason) {
    unscheduled(release, reason)
  } else if missing.is_empty() {
    schedule(release, approved, staged.pages())
  } else {
    unscheduled(release, "no store approved {missing.join(", ")} in time")
  }

  reviews = Map.of(release.plan.listings(), listing => (listing, staged.describe(listing)))
  Outcome { ..outcome, reviews }
}

fn schedule(release: Release, approved: [Terms], current: CurrentPages) -> Outcome {
  // It goes ahead only as a whole.
  claim if succeeds and result.record.decision is :go {
    record.is_whole(release.plan, result.record.orders)
  }

  claim before journal.save(_, saved) {
    any record.open(_, _, _) returned opened { forgets_nothing(opened.orders, saved.orders) }
  }

  claim if succeeds {
    after record.open(_, _, _) returned opened {
      forgets_nothing(opened.orders, result.record.orders)
    }
  }

  claim if succeeds { heeds_polls(result.record.orders) }

  // Every decision is carried out, so what's claimed of that holds for the outcome.
  claim if succeeds { was_carried_out(result) }

  // The record comes first, so that a crash can't leave a schedule that nobody knows of.
  opened = record.open(release.plan, approved, "{uuid.v4(Random.bytes(16))}")
  journal.save(release.state, opened) catch e {
    fail Refused { message: "nothing was scheduled: {e}" }
  }

  send_and_decide(release, opened, current) catch Overtaken(late) {
    recovery.recover(release, late.record)
  }
}

fn send_and_decide(release: Release, opened: Record, current: CurrentPages) -> Outcome {
  proved require every order in opened.orders { order.standing is :unconfirmed(_) }

  // It counts only the orders that a store has confirmed.
  claim before carry_out(_, decided) { counts_only_confirmed(decided.orders) }
  claim before journal.save(_, saved) { forgets_nothing(opened.orders, saved.orders) }
  claim if succeeds { forgets_nothing(opened.orders, result.record.orders) }
  claim if succeeds {
    heeds_polls(result.record.orders) and was_carried_out(result)
  }

  claim if succeeds and result.record.decision is :go {
    record.is_whole(release.plan, result.record.orders)
  }

  // The stores have until the decision is due, and no longer.
  claim before timing.until(_, deadline, _) { deadline == release.plan.decide_by() }

  // It goes ahead only if release.json still gave the plan after the stores' last answer.
  claim before carry_out(_, decided) {
    if decided.decision is :go {
      plan_file.was_found(release.plan)
        and after Storefronts.schedule(_, _) returned _ {
          Release.reason_to_stop(release) returned none
        }
    }
  }

  // Once an order is out, it decides only before every cutoff. Otherwise it hands over all it
  // knows.
  claim before carry_out(_, decided) {
    if Storefronts.schedule called {
      last recovery.is_past_a_cutoff(release, decided) returned false
    }
  }

  claim if fails Overtaken(late) {
    counts_only_confirmed(late.record.orders)
      and forgets_nothing(opened.orders, late.record.orders)
      and heeds_polls(late.record.orders)
  }

  decide_by = release.plan.decide_by()
  placed =
    gather(release, opened, decide_by, 0s, order => requests.schedule(release, order, decide_by))
  answered = Record { ..opened, orders: placed else opened.orders }

  var decided = copy answered
  decided.decide(release.plan, current)
  if release.reason_to_stop() is some(reason) { decided.decision = :postpone(reason) }
  if placed is not none and recovery.is_past_a_cutoff(release, decided) {
    fail Overtaken { record: answered }
  }

  carry_out(release, decided)
}
