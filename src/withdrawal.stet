// The withdraw command.
import ./evidence { forgets_nothing }
import ./journal
import ./outcome { Outcome, carry_out, unscheduled, was_carried_out }
import ./record { Record }
import ./release { Refused, Release }
import ./report { utc }

// Postpones a release by hand, or tries its unconfirmed withdrawals again.
pub fn withdraw(release: Release, is_forced: Bool) -> Outcome {
  // It takes --force to start on a release that can no longer be withdrawn whole.
  claim before carry_out(_, _) {
    is_forced or any journal.load(_) returned some(earlier) {
      earlier.decision is :postpone(_)
        or Record.first_missed_cutoff(earlier, release.plan, _) returned none
    }
  }

  // No store is asked until the record says that the release is postponed.
  claim before carry_out(_, _) {
    (any journal.load(_) returned some(earlier) { earlier.decision is :postpone(_) })
      or any journal.save(_, saved) returned _ { saved.decision is :postpone(_) }
  }

  claim if succeeds { result.record.decision is :postpone(_) }
  claim if succeeds { result.record.orders.is_empty() or was_carried_out(result) }

  claim before journal.save(_, saved) {
    any journal.load(_) returned some(earlier) { forgets_nothing(earlier.orders, saved.orders) }
  }

  claim if succeeds {
    after journal.load(_) returned some(earlier) {
      forgets_nothing(earlier.orders, result.record.orders)
    }
  }

  earlier = release.load() else return unscheduled(release, "nothing was ever scheduled")
  if earlier.decision is :postpone(_) { return carry_out(release, earlier) }

  if earlier.first_missed_cutoff(release.plan, Clock.now()) is some(order) and not is_forced {
    cutoff = order.cutoff_in(release.plan)
    fail Refused {
      message: "the cutoff for {order.terms.listing} was {utc(cutoff)}, so the others "
        + "would be withdrawn without it. To do that anyway, add --force",
    }
  }

  // Unless this is saved, the next run would report a release that's no longer there.
  postponed = Record { ..earlier, decision: :postpone("it was withdrawn by hand") }
  journal.save(release.state, postponed) catch e {
    fail Refused { message: "nothing was withdrawn: {e}" }
  }

  carry_out(release, postponed)
}
