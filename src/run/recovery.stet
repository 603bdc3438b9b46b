// Decides a release whose orders are already out, after a crash or once a cutoff has passed.
import tasks
import ../evidence { forgets_nothing, has_pages_as_read, heeds_polls, store_has }
import ../journal
import ../outcome { Outcome, carry_out, was_carried_out }
import ../plan { Plan }
import ../plan_file
import ../readings { Readings }
import ../record { Booking, Record }
import ../release { Refused, Release }
import ../requests
import ../rules { CurrentPages }
import ../storefront { Storefronts }
import ../timing
import ./gathering { gather }

// An order counts as scheduled only if a store has said that it is.
spec fn invents_no_schedule(earlier: [Booking], later: [Booking]) -> Bool {
  later.size == earlier.size and every index, booking in later {
    if booking.standing is :scheduled {
      earlier[index].standing is :scheduled or store_has(booking.id)
    }
  }
}

// The last run died while it was scheduling, or a cutoff has overtaken this one. So this decides by
// what the stores have. Withdrawing it all without asking could split a release that's whole.
pub fn recover(release: Release, earlier: Record) -> Outcome {
  claim if succeeds and result.record.decision is :go {
    record.is_whole(release.plan, result.record.bookings)
      and has_pages_as_read(result.record.bookings)
  }

  claim before carry_out(_, decided) { invents_no_schedule(earlier.bookings, decided.bookings) }

  claim before journal.save(_, saved) { forgets_nothing(earlier.bookings, saved.bookings) }
  claim if succeeds { forgets_nothing(earlier.bookings, result.record.bookings) }
  claim if succeeds { heeds_polls(result.record.bookings) }
  claim if succeeds { was_carried_out(result) }

  // It decides only if release.json still gave the plan after the stores' last answer.
  claim before carry_out(_, _) {
    plan_file.was_found(release.plan)
      and after Storefronts.look_up(_, _) returned _ {
        Release.reason_to_stop(release) returned none
      }
  }

  // Like `withdraw` without --force, it never breaks up what may be a whole release.
  claim before carry_out(_, decided) {
    if decided.decision is :postpone(_) { could_split_now(release, decided) returned false }
  }

  was_in_time = not is_past_a_cutoff(release, earlier)
  var found = survey(release, earlier)

  // The machine may have slept during that too.
  if was_in_time and is_past_a_cutoff(release, earlier) { found = survey(release, found.record) }

  var decided = found.record
  prove forgets_nothing(earlier.bookings, decided.bookings)
  decided.decide(release.plan, found.current)
  prove forgets_nothing(earlier.bookings, decided.bookings)
  if decided.decision is :postpone(reason) and could_split_now(release, decided) {
    fail Refused {
      message: "{reason}, but the stores may have a whole release, and a cutoff has passed. Check "
        + "the stores and the pages and run it again, or postpone with withdraw --force",
    }
  }

  carry_out(release, decided)
}

data Survey { record: Record, current: CurrentPages }

// Reads the pages again, and asks the stores which orders reached them and which they still
// approve.
fn survey(release: Release, earlier: Record) -> Survey {
  claim if succeeds { forgets_nothing(earlier.bookings, result.record.bookings) }
  claim before journal.save(_, saved) { forgets_nothing(earlier.bookings, saved.bookings) }
  claim if succeeds {
    invents_no_schedule(earlier.bookings, result.record.bookings)
  }

  claim if succeeds { heeds_polls(result.record.bookings) }

  claim if succeeds {
    any readings.current_pages() returned current { identical(current, result.current) }
  }

  // The stores have only as long as the plan allows a run that takes over now.
  claim before timing.until(_, deadline, _) {
    any timing.recovery_deadline(plan, left) returned due {
      plan == release.plan and left == earlier and deadline == due
    }
  }

  found = with Readings = readings.logged() {
    bookings = tasks.cancel_when(
      () => ask_again(release, earlier, booking => may_still_count(release.plan, booking)),
      () => readings.serve(release.folder, release.plan.editions),
    )

    Survey { record: Record { ..copy earlier, bookings }, current: readings.current_pages() }
  }

  if release.reason_to_stop() is some(reason) {
    fail Refused { message: "{reason}, and stores may still publish. Run it again" }
  }

  found
}

// Looks up each order that's wanted. The others keep their standing.
fn ask_again(
  release: Release,
  earlier: Record,
  is_wanted: concurrent fn(Booking) -> Bool,
) -> List<Booking> {
  claim forgets_nothing(earlier.bookings, result)
  claim invents_no_schedule(earlier.bookings, result)
  claim heeds_polls(result)
  claim before journal.save(_, saved) { forgets_nothing(earlier.bookings, saved.bookings) }

  deadline = timing.recovery_deadline(release.plan, earlier)
  gather(release, earlier, deadline, storefront.call_timeout, booking => {
    if is_wanted(booking) { requests.look_up(release, booking, deadline) } else { booking }
  }) else copy earlier.bookings
}

// This waits only for the order's own language, whose pages don't count unless they're read in
// time.
fn may_still_count(plan: Plan, booking: Booking) -> Bool {
  language = booking.terms.listing.language
  not booking.is_ruled_out()
    and rules.fits_plan(plan, booking.terms)
    and readings.await_first(language)
    and readings.pages_of(language) == some(booking.terms.pages)
}

// An edit to release.json that this run has seen may have corrected an order's cutoff.
pub fn is_past_a_cutoff(release: Release, latest: Record) -> Bool {
  claim last Clock.now returned now
    and if not result {
      every booking in latest.bookings {
        not record.is_past_cutoff(release.plan, booking, now)
          and after plan_file.latest() returned some(edited) {
            not record.is_past_cutoff(edited, booking, now)
          }
      }
    }

  edited = plan_file.latest() else release.plan
  now = Clock.now()
  now > latest.earliest_cutoff(release.plan)
    or latest.bookings.any(booking => now > booking.cutoff_in(edited))
}

fn could_split_now(release: Release, latest: Record) -> Bool {
  claim last Clock.now returned now
    and result == record.is_too_late_to_postpone(release.plan, latest.bookings, now)

  latest.could_split(release.plan, Clock.now())
}
