// The run command. It finishes whatever an earlier run left, and makes a new attempt if it can.
import tasks
import ../evidence { forgets_nothing, has_pages_as_read, store_withdrew }
import ../journal
import ../outcome { Outcome, carry_out, was_carried_out }
import ../readings { Readings }
import ../record { Record }
import ../release { Refused, Release }
import ../storefront { Storefronts }
import ./attempt { attempt }
import ./recovery

// A new attempt starts only once any earlier one is wholly withdrawn.
pub fn run(release: Release) -> Outcome {
  // However it got there, it says "goes ahead" only of a whole release.
  claim if succeeds and result.record.decision is :go {
    record.is_whole(release.plan, result.record.orders)
  }

  // A new attempt overwrites the record, so every order in that has to be withdrawn first.
  claim before attempt(_) {
    journal.load returned _ and after journal.load(_) returned some(earlier) {
      every order in earlier.orders { order.standing is :withdrawn or store_withdrew(order.id) }
    }
  }

  // The report is of the new attempt's orders, or if there was none, of those in the record.
  claim before Storefronts.schedule(_, sent) {
    any record.open(_, _, _) returned opened { opened.orders.has(sent) }
  }

  claim if succeeds {
    after record.open(_, _, _) returned opened {
      forgets_nothing(opened.orders, result.record.orders)
    }
  }

  claim if succeeds {
    attempt called or after journal.load(_) returned some(earlier) {
      forgets_nothing(earlier.orders, result.record.orders)
    }
  }

  if release.load() is some(earlier) {
    outcome = resume(release, earlier)
    is_clear = not outcome.record.decision.is_going_on()
      and outcome.record.orders.all(order => order.standing is :withdrawn)
    if not is_clear or tasks.is_canceled() or Clock.now() >= release.plan.reviews_close() {
      return outcome
    }
  }

  attempt(release)
}

fn resume(release: Release, earlier: Record) -> Outcome {
  // What an earlier run scheduled goes ahead only if it fits the plan and the pages as they are
  // now.
  claim if succeeds and result.record.decision is :go {
    record.is_whole(release.plan, result.record.orders) and has_pages_as_read(result.record.orders)
  }

  claim before journal.save(_, saved) { forgets_nothing(earlier.orders, saved.orders) }
  claim if succeeds { forgets_nothing(earlier.orders, result.record.orders) }
  claim if succeeds { was_carried_out(result) }

  match earlier.decision {
    :undecided => recovery.recover(release, earlier)
    :postpone(_) => carry_out(release, earlier)
    :go | :incomplete(_) => {
      if earlier.moved_stores(release.plan).first() is some(store) {
        fail Refused {
          message: "the url of {store} has changed, and only the old address has its order. "
            + "Put its old url back, and withdraw",
        }
      }

      if earlier.orders.any(order => order.standing is :pending) {
        fail Refused {
          message: "an amend was cut short, and stores may have new orders as well as old ones. "
            + "Finish it with amend, or withdraw",
        }
      }

      scheduled = release.plan.editions.filter(edition => earlier.has_scheduled(edition.language))
      current = with Readings = readings.unlogged() {
        // A signal doesn't cut this short, or good pages would be left out.
        tasks.uncanceled(forever, () => readings.read_once(release.folder, scheduled))
        readings.current_pages()
      }

      if not earlier.fits(release.plan, current) {
        fail Refused {
          message: "release.json or the pages have changed, and the stores will still publish what "
            + "was scheduled. Withdraw that first, or bring it up to date with amend",
        }
      }

      carry_out(release, record.going_on(release.plan, earlier.orders))
    }
  }
}
