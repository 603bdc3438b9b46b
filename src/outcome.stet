// How a command ends, and carrying out the decision that gets it there.
import tasks
import ./evidence { forgets_nothing }
import ./journal
import ./plan { Listing }
import ./progress
import ./record { Order, Record, Shortfall }
import ./release { Release }
import ./report
import ./requests
import ./storefront { Storefronts }

pub data Outcome {
  record: Record,
  reviews: Map<Listing, Text> = Map(),
  shortfalls: List<(Listing, Shortfall)> = [],  // What `amend` has left out of date.
  is_saved: Bool = true,  // If not, the next run has to work the outcome out again.
}

// A postponement that has no orders, and so nothing to save or withdraw.
pub fn unscheduled(release: Release, reason: Text) -> Outcome {
  Outcome { record: Record { chapter: release.plan.chapter, decision: :postpone(reason) } }
}

pub spec fn was_carried_out(outcome: Outcome) -> Bool {
  any carry_out(_, _) returned done {
    done.record == outcome.record and done.is_saved == outcome.is_saved
  }
}

spec fn same_schedule(earlier: [Order], later: [Order]) -> Bool {
  later.size == earlier.size and every index, order in earlier {
    later[index].terms == order.terms
      and later[index].url == order.url
      and later[index].retraction == order.retraction
      and (later[index].standing is :scheduled) == (order.standing is :scheduled)
  }
}

// Saves the decision, and withdraws each order that isn't part of it. A disk that fails doesn't
// hold up the withdrawals.
pub fn carry_out(release: Release, decided: Record) -> Outcome {
  claim result.record.decision == decided.decision
  claim forgets_nothing(decided.orders, result.record.orders)
  claim before journal.save(_, saved) { forgets_nothing(decided.orders, saved.orders) }

  claim result.is_saved == last Release.try_to_save(_, result.record) returned true

  // A release that goes ahead has just the stores that it was decided with.
  claim if decided.decision.is_going_on() { same_schedule(decided.orders, result.record.orders) }

  // Each store that's owed a withdrawal is asked, and no other.
  claim before Storefronts.withdraw(_, order) { not decided.decision.keeps(order) }
  claim every order in decided.orders {
    if decided.decision.owes_withdrawal(order) {
      any Storefronts.withdraw(_, asked) returned _ { asked == order }
    }
  }

  progress.log(report.headline(release.plan, decided).trim_end())
  is_saved = release.try_to_save(decided)
  if decided.unconfirmed_withdrawals().is_empty() { return Outcome { record: decided, is_saved } }

  orders = tasks.map(decided.orders, order => {
    if decided.decision.owes_withdrawal(order) { requests.take_back(release, order) } else { order }
  })

  finished = Record { ..decided, orders }
  Outcome { record: finished, is_saved: release.try_to_save(finished) }
}
