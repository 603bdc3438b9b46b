// Decides a release whose orders are already out, after a crash or once a cutoff has passed.
import tasks
import ../evidence { forgets_nothing, has_pages_as_read, heeds_polls, store_has }
import ../journal
import ../outcome { Outcome, carry_out, was_carried_out }
import ../plan { Plan }
import ../plan_file
import ../readings { Readings }
import ../record { Order, Record }
import ../release { Refused, Release }
import ../requests
import ../rules { CurrentPages }
import ../storefront { Storefronts }
import ../timing
import ./gathering { gather }

// An order counts as scheduled only if a store has said that it is.
spec fn invents_no_schedule(earlier: [Order], later: [Order]) -> Bool {
  later.size == earlier.size and every index, order in later {
    if order.standing is :scheduled { earlier[index].standing is :scheduled or store_has(order.id) }
  }
}

// The last run died while it was scheduling, or a cutoff has overtaken this one. So this decides by
// what the stores have. Withdrawing it all without asking could split a release that's whole.
pub fn recover(release: Release, earlier: Record) -> Outcome {
  claim if succeeds and result.record.decision is :go {
    record.is_whole(release.plan, result.record.orders) and has_pages_as_read(result.record.orders)
  }

  claim before carry_out(_, decided) { invents_no_schedule(earlier.orders, decided.orders) }

  claim before journal.save(_, saved) { forgets_nothing(earlier.orders, saved.orders) }
  claim if succeeds { forgets_nothing(earlier.orders, result.record.orders) }
  claim if succeeds { heeds_polls(result.record.orders) }
  claim if succeeds { was_carried_out(result) }

  // It decides only if release.json still gave the plan after the stores' last answer.
  claim before carry_out(_, _) {
    plan_file.was_found(release.plan)
      and after Storefronts.look_up(_, _) returned _ {
        Release.reason_to_stop(release) returned none
      }
  }

  // Like `withdraw` without --force, it never breaks up what may be a whole release.
  claim before carry_out(_, decided) {
    if decided.decision is :postpone(_) { could_split_now(release, decided) returned false }
  }

  was_in_time = not is_past_a_cutoff(release, earlier)
  var found = survey(release, earlier)

  // The machine may have slept during that too.
  if was_in_time and is_past_a_cutoff(release, earlier) { found = survey(release, found.record) }

  var decided = found.record
  prove forgets_nothing(earlier.orders, decided.orders)
  decided.decide(release.plan, found.current)
  prove forgets_nothing(earlier.orders, decided.orders)
  if decided.decision is :postpone(reason) and could_split_now(release, decided) {
    fail Refused {
      message: "{reason}, but the stores may have a whole release, and a cutoff has passed. Check "
        + "the stores and the pages and run it again, or postpone with withdraw --force",
    }
  }

  carry_out(release, decided)
}

data Survey { record: Record, current: CurrentPages }

// Reads the pages again, and asks the stores which orders reached them and which they still
// approve.
fn survey(release: Release, earlier: Record) -> Survey {
  claim if succeeds { forgets_nothing(earlier.orders, result.record.orders) }
  claim before journal.save(_, saved) { forgets_nothing(earlier.orders, saved.orders) }
  claim if succeeds { invents_no_schedule(earlier.orders, result.record.orders) }

  claim if succeeds { heeds_polls(result.record.orders) }

  claim if succeeds {
    any readings.current_pages() returned current { identical(current, result.current) }
  }

  // The stores have only as long as the plan allows a run that takes over now.
  claim before timing.until(_, deadline, _) {
    any timing.recovery_deadline(plan, left) returned due {
      plan == release.plan and left == earlier and deadline == due
    }
  }

  found = with Readings = readings.logged() {
    orders = tasks.cancel_when(
      () => ask_again(release, earlier, order => may_still_count(release.plan, order)),
      () => readings.serve(release.folder, release.plan.editions),
    )

    Survey { record: Record { ..copy earlier, orders }, current: readings.current_pages() }
  }

  if release.reason_to_stop() is some(reason) {
    fail Refused { message: "{reason}, and stores may still publish. Run it again" }
  }

  found
}

// Looks up each order that's wanted. The others keep their standing.
fn ask_again(
  release: Release,
  earlier: Record,
  is_wanted: concurrent fn(Order) -> Bool,
) -> List<Order> {
  claim forgets_nothing(earlier.orders, result)
  claim invents_no_schedule(earlier.orders, result)
  claim heeds_polls(result)
  claim before journal.save(_, saved) { forgets_nothing(earlier.orders, saved.orders) }

  deadline = timing.recovery_deadline(release.plan, earlier)
  gather(release, earlier, deadline, storefront.call_timeout, order => {
    if is_wanted(order) { requests.look_up(release, order, deadline) } else { order }
  }) else copy earlier.orders
}

// This waits only for the order's own language, whose pages don't count unless they're read in
// time.
fn may_still_count(plan: Plan, order: Order) -> Bool {
  language = order.terms.listing.language
  not order.is_ruled_out()
    and rules.fits_plan(plan, order.terms)
    and readings.await_first(language)
    and readings.pages_of(language) == some(order.terms.pages)
}

// An edit to release.json that this run has seen may have corrected an order's cutoff.
pub fn is_past_a_cutoff(release: Release, latest: Record) -> Bool {
  claim last Clock.now returned now
    and if not result {
      every order in latest.orders {
        not record.is_past_cutoff(release.plan, order, now)
          and after plan_file.latest() returned some(edited) {
            not record.is_past_cutoff(edited, order, now)
          }
      }
    }

  edited = plan_file.latest() else release.plan
  now = Clock.now()
  now > latest.earliest_cutoff(release.plan)
    or latest.orders.any(order => now > order.cutoff_in(edited))
}

fn could_split_now(release: Release, latest: Record) -> Bool {
  claim last Clock.now returned now
    and result == record.is_too_late_to_postpone(release.plan, latest.orders, now)

  latest.could_split(release.plan, Clock.now())
}
