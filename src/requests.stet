// Asks a store about one order until it answers. Each function returns the order with its new
// standing.
import tasks
import ./evidence { is_same_order, store_has, store_withdrew }
import ./progress
import ./record { Order }
import ./release { Release }
import ./storefront { Answer, Storefronts }
import ./timing

// With a `send_by`, it also looks at the clock just before each try.
pub fn schedule(
  release: Release,
  order: Order,
  deadline: Moment,
  send_by: Moment? = none,
) -> Order {
  claim is_same_order(order, result)
  claim if result.standing is :withdrawn { store_withdrew(order.id) }

  insist(release, order, "schedule", deadline, () => {
    release.stores.schedule(order, release.plan, send_by)
  })
}

pub fn look_up(release: Release, order: Order, deadline: Moment) -> Order {
  claim is_same_order(order, result)
  claim if result.standing is :withdrawn { store_withdrew(order.id) }
  claim if result.standing is :scheduled { store_has(order.id) }

  insist(release, order, "schedule", deadline, () => release.stores.look_up(order, release.plan))
}

pub fn take_back(release: Release, order: Order) -> Order {
  claim is_same_order(order, result)
  claim result.standing is not :scheduled
  claim if result.standing is :withdrawn { store_withdrew(order.id) }
  claim any Storefronts.withdraw(_, asked) returned _ { asked == order }
  claim before insist(_, _, _, deadline, _) { deadline == order.cutoff }

  // A signal ends the retries, but the store is still asked once.
  insist(release, order, "withdrawal", order.cutoff, () => {
    tasks.uncanceled(1m, () => release.stores.withdraw(order))
  })
}

// The store may have an earlier moment, so this withdrawal doesn't wait for the decision.
pub fn disown(release: Release, order: Order) -> Order {
  // It never counts toward a release, and only the store's own word makes it withdrawn.
  claim result.standing is not :scheduled and result.has_other_terms
  claim (result.standing is :withdrawn) == store_withdrew(order.id)

  progress.log("{order.terms.listing}: the store scheduled other terms than it was given")
  is_withdrawn = release.stores.withdraw(order) is :settled(:withdrawn)
  standing: record.Standing = if is_withdrawn { :withdrawn } else { :unconfirmed("other terms") }
  Order { ..order, standing, has_other_terms: true }
}

// Asks at least once, and then again until the store answers or the deadline passes.
fn insist(
  release: Release,
  order: Order,
  subject: Str,
  deadline: Moment,
  ask: fn() -> Answer,
) -> Order {
  claim is_same_order(order, result)

  listing = order.terms.listing
  loop {
    match ask() {
      :settled(standing) => {
        progress.log("{listing}: {standing.describe()}")
        return Order { ..order, standing }
      }
      :other_terms => return disown(release, order)
      :no_answer(reason) => {
        // This is logged at once, since by the final report it may be too late to call the store.
        progress.log("{listing}: the {subject} isn't confirmed: {reason}")
        if not timing.wait_to_retry(release.plan, deadline) {
          return Order { ..order, standing: :unconfirmed(reason) }
        }
      }
    }
  }
}
