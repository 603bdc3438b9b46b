// Waits for the stores' answers that a decision goes by, in an attempt or a recovery.
import tasks
import ../evidence { forgets_nothing, is_same_order, store_withdrew }
import ../journal
import ../plan_file
import ../progress
import ../record { Order, Record }
import ../release { Release }
import ../requests
import ../timing
import ../verdicts { Verdict }

// Finds each order's standing, all at once, until the deadline or a change to release.json.
// Meanwhile it polls their reviews. A scheduled order waits for its first poll for at most
// `first_poll_time`, and nothing waits for the others. Returns none if it's too late to start.
pub fn gather(
  release: Release,
  undecided: Record,
  deadline: Moment,
  first_poll_time: Duration,
  find_standing: concurrent fn(Order) -> Order,
) -> List<Order>? {
  with Answers = Awaited { count: undecided.orders.size } {
    tasks.cancel_when(
      () => timing.until(release.plan, deadline, () => {
        plan_file.until_changed(() => {
          tasks.map(undecided.orders, order => {
            (found, retraction) = tasks.race(
              () => {
                found = find_standing(order)
                await_decision(found, first_poll_time)
                found
              },
              () => watch_approval(release, order, deadline),
            )

            answered = Order { ..found, retraction }
            if answered.has_other_terms {
              keep_disowning(release, answered, deadline)
            } else {
              answered
            }
          })
        })
      }),
      () => save_retractions(release, undecided),
    )
  }
}

// Counts the answer, and keeps its review polled until the others are in.
fn await_decision(found: Order, first_poll_time: Duration) {
  if found.standing is :scheduled {
    _ = poll_ended.wait_until(first_poll_time, () => Answers.was_polled(found.id))
  }

  Answers.note_one()
  if not found.has_other_terms { _ = all_came.wait_until(forever, () => Answers.are_all_in()) }
}

// Polls until it's canceled, or the store takes its approval back. That ends the tries at the
// order.
fn watch_approval(release: Release, order: Order, deadline: Moment) -> Text? {
  claim if result is none { order.retraction is none }
  claim every verdicts.verdict_on(_, asked) returned verdict {
    asked == order and (verdict is not :taken_back(_) or result is not none)
  }

  if order.retraction is not none { return order.retraction }
  why = try verdicts.await_retraction(release.plan, deadline, () => {
    verdict = verdicts.verdict_on(release.stores, order)
    Answers.note_poll(order.id, verdict)
    verdict
  })

  progress.log("{order.terms.listing}: the approval was taken back: {why}")
  why
}

// Tries that withdrawal again at each poll, for as long as other stores hold up the decision.
fn keep_disowning(release: Release, order: Order, deadline: Moment) -> Order {
  claim is_same_order(order, result)
  claim if result.standing is :scheduled { order.standing is :scheduled }
  claim if result.standing is :withdrawn {
    order.standing is :withdrawn or store_withdrew(order.id)
  }

  var latest = order
  while latest.standing is not :withdrawn {
    _ = all_came.wait_until(timing.pause(release.plan, deadline), () => Answers.are_all_in())
    if Answers.are_all_in() or tasks.is_canceled() { break }
    latest = requests.disown(release, order)
  }

  latest
}

// Saves them as they come, so that a run that takes over doesn't count those orders either.
fn save_retractions(release: Release, undecided: Record) {
  claim before journal.save(_, saved) { forgets_nothing(undecided.orders, saved.orders) }

  var known = Map<Text, Text>()
  loop {
    _ = retraction_came.wait_until(forever, () => Answers.retractions() != known)
    if Answers.retractions() == known { return }  // It was canceled, and has nothing left to save.

    known = Answers.retractions()
    orders = undecided.orders.map(order => {
      Order { ..order, retraction: known.get(order.id) else order.retraction }
    })

    _ = release.try_to_save(Record { ..undecided, orders })
  }
}

// ## What the tasks share

// How many answers the decision is still waiting for, and what the polls have found, by order id.
type Awaited { count: Int, polled: Set<Text> = Set(), taken_back: Map<Text, Text> = Map() }

shared port Answers = Awaited { note_one, are_all_in, note_poll, was_polled, retractions }

const all_came = tasks.Notify.new()
const poll_ended = tasks.Notify.new()
const retraction_came = tasks.Notify.new()

fn Awaited.note_one(edit self) {
  @count -= 1
  if @are_all_in() { all_came.wake_all() }
}

fn Awaited.are_all_in(self) -> Bool { @count == 0 }

fn Awaited.note_poll(edit self, id: Text, verdict: Verdict) {
  if @polled.add(id) { poll_ended.wake_all() }
  if verdict is :taken_back(why) {
    @taken_back[id] = why
    retraction_came.wake_all()
  }
}

fn Awaited.was_polled(self, id: Text) -> Bool { @polled.has(id) }

fn Awaited.retractions(self) -> Map<Text, Text> { @taken_back }
