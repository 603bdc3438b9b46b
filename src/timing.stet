// Waits and deadlines that go by the wall clock, as the stores' cutoffs do.
import clock
import tasks
import ./plan { Plan }
import ./record { Order, Record }

// Runs `work`, and cancels it at the deadline. Returns none if it's too late to start.
pub fn until<R: Owned>(plan: Plan, deadline: Moment, work: fn() -> R) -> R? {
  if Clock.now() >= deadline { return none }

  // If the clock is set, or the machine wakes from sleep, that's noticed well within a margin.
  check_every = max(plan.margin.duration / 10, 1ms)
  some(tasks.cancel_when(work, () => { _ = clock.sleep_until(deadline, check_every) }))
}

// When the decision is due for a run that takes over now from one that died.
pub fn recovery_deadline(plan: Plan, earlier: Record) -> Moment {
  claim last Clock.now returned now
    and result == plan.recover_by(earlier.earliest_cutoff(plan), now)

  plan.recover_by(earlier.earliest_cutoff(plan), Clock.now())
}

// Whether this is a scheduled order whose own time has come. A store may drop what it has
// published, so its not having that order, or its review, then says nothing.
pub fn may_have_published(order: Order) -> Bool {
  claim last Clock.now returned now
    and result == (order.standing is :scheduled and now >= order.terms.publish_at)

  Clock.now() >= order.terms.publish_at and order.standing is :scheduled
}

// How long to wait before asking a store again. It shrinks as the deadline nears, so that an
// answer that's ready in time is also heard in time.
pub fn pause(plan: Plan, deadline: Moment) -> Duration {
  min(plan.poll_every.duration, max((deadline - Clock.now()) / 2, 1s))
}

// Pauses until the next poll is due. Returns false if it's canceled first.
pub fn await_poll(plan: Plan, deadline: Moment) -> Bool {
  tasks.sleep(pause(plan, deadline)) is :woke
}

// Pauses, and returns whether there's still time for another try.
pub fn wait_to_retry(plan: Plan, deadline: Moment) -> Bool {
  Clock.now() < deadline and await_poll(plan, deadline) and Clock.now() < deadline
}
