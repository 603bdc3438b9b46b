// Asks a store about one order until it answers. Each function returns the order with its new
// standing.
import tasks
import ./evidence { is_same_order, store_has, store_withdrew }
import ./progress
import ./record { Booking }
import ./release { Release }
import ./storefront { Answer, Storefronts }
import ./timing

// With a `send_by`, it also looks at the clock just before each try.
pub fn schedule(
  release: Release,
  booking: Booking,
  deadline: Moment,
  send_by: Moment? = none,
) -> Booking {
  claim is_same_order(booking, result)
  claim if result.standing is :withdrawn { store_withdrew(booking.id) }

  insist(
    release,
    booking,
    "schedule",
    deadline,
    () => release.stores.schedule(booking, release.plan, send_by),
  )
}

pub fn look_up(release: Release, booking: Booking, deadline: Moment) -> Booking {
  claim is_same_order(booking, result)
  claim if result.standing is :withdrawn { store_withdrew(booking.id) }
  claim if result.standing is :scheduled { store_has(booking.id) }

  insist(
    release,
    booking,
    "schedule",
    deadline,
    () => release.stores.look_up(booking, release.plan),
  )
}

pub fn take_back(release: Release, booking: Booking) -> Booking {
  claim is_same_order(booking, result)
  claim result.standing is not :scheduled
  claim if result.standing is :withdrawn { store_withdrew(booking.id) }
  claim any Storefronts.withdraw(_, asked) returned _ { asked == booking }
  claim before insist(_, _, _, deadline, _) { deadline == booking.cutoff }

  // A signal ends the retries, but the store is still asked once.
  insist(release, booking, "withdrawal", booking.cutoff, () => {
    tasks.uncanceled(1m, () => release.stores.withdraw(booking))
  })
}

// The store may have an earlier moment, so this withdrawal doesn't wait for the decision.
pub fn disown(release: Release, booking: Booking) -> Booking {
  // It never counts toward a release, and only the store's own word makes it withdrawn.
  claim result.standing is not :scheduled and result.has_other_terms
  claim (result.standing is :withdrawn) == store_withdrew(booking.id)

  progress.log("{booking.terms.listing}: the store scheduled other terms than it was given")
  is_withdrawn = release.stores.withdraw(booking) is :settled(:withdrawn)
  standing: record.Standing = if is_withdrawn { :withdrawn } else { :unconfirmed("other terms") }
  Booking { ..booking, standing, has_other_terms: true }
}

// Asks at least once, and then again until the store answers or the deadline passes.
fn insist(
  release: Release,
  booking: Booking,
  subject: Str,
  deadline: Moment,
  ask: fn() -> Answer,
) -> Booking {
  claim is_same_order(booking, result)

  listing = booking.terms.listing
  loop {
    match ask() {
      :settled(standing) => {
        progress.log("{listing}: {standing.describe()}")
        return Booking { ..booking, standing }
      }
      :other_terms => return disown(release, booking)
      :no_answer(reason) => {
        // This is logged at once, since by the final report it may be too late to call the store.
        progress.log("{listing}: the {subject} isn't confirmed: {reason}")
        if not timing.wait_to_retry(release.plan, deadline) {
          return Booking { ..booking, standing: :unconfirmed(reason) }
        }
      }
    }
  }
}
