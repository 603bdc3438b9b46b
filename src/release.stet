// Takes a release from its reviews to a decision, and sees that decision through.
import tasks
import uuid
import ./evidence {
  forgets_nothing, has_pages_as_read, heeds_polls, is_same_order, store_has, store_withdrew,
}
import ./journal { Journal }
import ./origin
import ./outcome { Outcome, carry_out, unscheduled, was_carried_out }
import ./plan { Plan }
import ./plan_file
import ./progress
import ./readings { Readings }
import ./record { Booking, Record }
import ./report { utc }
import ./requests
import ./rules { CurrentPages, Order }
import ./staging { Board }
import ./storefront { Storefronts }
import ./timing
import ./verdicts { Verdict }

// One release's surroundings. `state` has its record.
pub data Release { folder: Path, state: read Journal, plan: Plan, stores: Storefronts }

// The command stopped without deciding anything. Any orders that are out may still stand.
pub data Refused { message: Text }

// A cutoff has passed, with orders out and nothing decided. The machine may have slept, or an edit
// may have corrected that cutoff.
data Overtaken { record: Record }

spec fn counts_only_confirmed(bookings: [Booking]) -> Bool {
  every booking in bookings {
    if booking.standing is :scheduled {
      any Storefronts.schedule(_, sent) returned :settled(:scheduled) { sent.id == booking.id }
    }
  }
}

// An order counts as scheduled only if a store has said that it is.
spec fn invents_no_schedule(earlier: [Booking], later: [Booking]) -> Bool {
  later.size == earlier.size and every index, booking in later {
    if booking.standing is :scheduled {
      earlier[index].standing is :scheduled or store_has(booking.id)
    }
  }
}

// Finishes any earlier attempt first. A new one starts only once that's wholly withdrawn.
pub fn Release.run(self) -> Outcome {
  // However it got there, it says "goes ahead" only of a whole release.
  claim if succeeds and result.record.decision is :go {
    record.is_whole(@plan, result.record.bookings)
  }

  // A new attempt overwrites the record, so every order in that has to be withdrawn first.
  claim before Release.attempt(_) {
    journal.load returned _ and after journal.load(_) returned some(earlier) {
      every booking in earlier.bookings {
        booking.standing is :withdrawn or store_withdrew(booking.id)
      }
    }
  }

  // The report is of the new attempt's orders, or if there was none, of those in the record.
  claim before Storefronts.schedule(_, sent) {
    any record.open(_, _, _) returned opened { opened.bookings.has(sent) }
  }

  claim if succeeds {
    after record.open(_, _, _) returned opened {
      forgets_nothing(opened.bookings, result.record.bookings)
    }
  }

  claim if succeeds {
    Release.attempt called or after journal.load(_) returned some(earlier) {
      forgets_nothing(earlier.bookings, result.record.bookings)
    }
  }

  if @load() is some(earlier) {
    outcome = @resume(earlier)
    is_clear = not outcome.record.decision.is_going_on()
      and outcome.record.bookings.all(booking => booking.standing is :withdrawn)
    if not is_clear or tasks.is_canceled() or Clock.now() >= @plan.reviews_close() {
      return outcome
    }
  }

  @attempt()
}

// No store is told to publish until the approvals are enough. So most postponements have nothing to
// withdraw, and a crash during the long wait for reviews leaves nothing scheduled.
fn Release.attempt(self) -> Outcome {
  // An order is for its store's own time and territories.
  claim before Storefronts.schedule(_, booking) { rules.is_agreed(@plan, booking.order) }
  claim before Storefronts.schedule(_, booking) { rules.is_safely_timed(@plan, booking.order) }

  // That's the plan that release.json has to give before each try at sending it.
  claim before Storefronts.schedule(_, _, plan) { plan == @plan }

  // It's for the pages as they were last read, and its own store approved exactly those.
  claim before Storefronts.schedule(_, booking) {
    any staging.stage(_, _, _) returned staged {
      rules.is_approved(staged.pages(), staged.approvals(), booking.order)
    }
  }

  // None is sent unless every required language has such an approval.
  claim before Storefronts.schedule(_, _) {
    any staging.stage(_, _, _) returned staged {
      rules.has_every_required_language(
        @plan,
        rules.approved_orders(@plan, staged.pages(), staged.approvals()),
      )
    }
  }

  // It's on disk before it's sent.
  claim before Storefronts.schedule(_, booking) {
    any journal.save(_, saved) returned _ { saved.bookings.has(booking) }
  }

  if Clock.now() >= @plan.reviews_close() {
    return unscheduled(self, "the reviews closed at {utc(@plan.reviews_close())}")
  }

  staged = staging.stage(@folder, @plan, @stores)
  orders = rules.approved_orders(@plan, staged.pages(), staged.approvals())
  missing = rules.missing_languages(@plan, orders)
  outcome = if @reason_to_stop() is some(reason) {
    unscheduled(self, reason)
  } else if missing.is_empty() {
    @schedule(orders, staged.pages())
  } else {
    unscheduled(self, "no store approved {missing.join(", ")} in time")
  }

  reviews = Map.of(@plan.listings(), listing => (listing, staged.describe(listing)))
  Outcome { ..outcome, reviews }
}

// Until the decision, a change to release.json or its folder stops a run just as a signal does.
pub fn Release.reason_to_stop(self) -> Text? {
  claim if result is none { plan_file.was_found(@plan) }

  if not plan_file.is_same_plan_and_folder(@plan) {
    return if origin.was_replaced() {
      "its folder was replaced"
    } else {
      "release.json has changed"
    }
  }

  if tasks.is_canceled() { "the run was interrupted" } else { none }
}

fn Release.schedule(self, orders: [Order], current: CurrentPages) -> Outcome {
  // It goes ahead only as a whole.
  claim if succeeds and result.record.decision is :go {
    record.is_whole(@plan, result.record.bookings)
  }

  claim before journal.save(_, saved) {
    any record.open(_, _, _) returned opened { forgets_nothing(opened.bookings, saved.bookings) }
  }

  claim if succeeds {
    after record.open(_, _, _) returned opened {
      forgets_nothing(opened.bookings, result.record.bookings)
    }
  }

  claim if succeeds { heeds_polls(result.record.bookings) }

  // Every decision is carried out, so what's claimed of that holds for the outcome.
  claim if succeeds { was_carried_out(result) }

  // The record comes first, so that a crash can't leave a schedule that nobody knows of.
  opened = record.open(@plan, orders, "{uuid.v4(Random.bytes(16))}")
  journal.save(@state, opened) catch e { fail Refused { message: "nothing was scheduled: {e}" } }

  @send_and_decide(opened, current) catch Overtaken(late) { @recover(late.record) }
}

fn Release.send_and_decide(self, opened: Record, current: CurrentPages) -> Outcome {
  proved require every booking in opened.bookings { booking.standing is :unconfirmed(_) }

  // It counts only the orders that a store has confirmed.
  claim before carry_out(_, decided) { counts_only_confirmed(decided.bookings) }
  claim before journal.save(_, saved) { forgets_nothing(opened.bookings, saved.bookings) }
  claim if succeeds { forgets_nothing(opened.bookings, result.record.bookings) }
  claim if succeeds {
    heeds_polls(result.record.bookings) and was_carried_out(result)
  }

  claim if succeeds and result.record.decision is :go {
    record.is_whole(@plan, result.record.bookings)
  }

  // The stores have until the decision is due, and no longer.
  claim before timing.until(_, deadline, _) { deadline == @plan.decide_by() }

  // It goes ahead only if release.json still gave the plan after the stores' last answer.
  claim before carry_out(_, decided) {
    if decided.decision is :go {
      plan_file.was_found(@plan)
        and after Storefronts.schedule(_, _) returned _ {
          Release.reason_to_stop(self) returned none
        }
    }
  }

  // Once an order is out, it decides only before every cutoff. Otherwise it hands over all it
  // knows.
  claim before carry_out(_, decided) {
    if Storefronts.schedule called { last Release.is_past_a_cutoff(self, decided) returned false }
  }

  claim if fails Overtaken(late) {
    counts_only_confirmed(late.record.bookings)
      and forgets_nothing(opened.bookings, late.record.bookings)
      and heeds_polls(late.record.bookings)
  }

  decide_by = @plan.decide_by()
  placed = @gather(opened, decide_by, 0s, booking => requests.schedule(self, booking, decide_by))
  answered = Record { ..opened, bookings: placed else opened.bookings }

  var decided = copy answered
  decided.decide(@plan, current)
  if @reason_to_stop() is some(reason) { decided.decision = :postpone(reason) }
  if placed is not none and @is_past_a_cutoff(decided) { fail Overtaken { record: answered } }
  carry_out(self, decided)
}

fn Release.resume(self, earlier: Record) -> Outcome {
  // What an earlier run scheduled goes ahead only if it fits the plan and the pages as they are
  // now.
  claim if succeeds and result.record.decision is :go {
    record.is_whole(@plan, result.record.bookings) and has_pages_as_read(result.record.bookings)
  }

  claim before journal.save(_, saved) { forgets_nothing(earlier.bookings, saved.bookings) }
  claim if succeeds { forgets_nothing(earlier.bookings, result.record.bookings) }
  claim if succeeds { was_carried_out(result) }

  match earlier.decision {
    :undecided => @recover(earlier)
    :postpone(_) => carry_out(self, earlier)
    :go | :incomplete(_) => {
      if earlier.moved_stores(@plan).first() is some(store) {
        fail Refused {
          message: "the url of {store} has changed, and only the old address has its order. "
            + "Put its old url back, and withdraw",
        }
      }

      if earlier.bookings.any(booking => booking.standing is :pending) {
        fail Refused {
          message: "an amend was cut short, and stores may have new orders as well as old ones. "
            + "Finish it with amend, or withdraw",
        }
      }

      scheduled = @plan.editions.filter(edition => earlier.has_scheduled(edition.language))
      current = with Readings = readings.unlogged() {
        // A signal doesn't cut this short, or good pages would be left out.
        tasks.uncanceled(forever, () => readings.read_once(@folder, scheduled))
        readings.current_pages()
      }

      if not earlier.fits(@plan, current) {
        fail Refused {
          message: "release.json or the pages have changed, and the stores will still publish what "
            + "was scheduled. Withdraw that first, or bring it up to date with amend",
        }
      }

      carry_out(self, record.going_on(@plan, earlier.bookings))
    }
  }
}

// The last run died while it was scheduling, or a cutoff has overtaken this one. So this decides by
// what the stores have. Withdrawing it all without asking could split a release that's whole.
fn Release.recover(self, earlier: Record) -> Outcome {
  claim if succeeds and result.record.decision is :go {
    record.is_whole(@plan, result.record.bookings) and has_pages_as_read(result.record.bookings)
  }

  claim before carry_out(_, decided) { invents_no_schedule(earlier.bookings, decided.bookings) }

  claim before journal.save(_, saved) { forgets_nothing(earlier.bookings, saved.bookings) }
  claim if succeeds { forgets_nothing(earlier.bookings, result.record.bookings) }
  claim if succeeds { heeds_polls(result.record.bookings) }
  claim if succeeds { was_carried_out(result) }

  // It decides only if release.json still gave the plan after the stores' last answer.
  claim before carry_out(_, _) {
    plan_file.was_found(@plan)
      and after Storefronts.look_up(_, _) returned _ { Release.reason_to_stop(self) returned none }
  }

  // Like `withdraw` without --force, it never breaks up what may be a whole release.
  claim before carry_out(_, decided) {
    if decided.decision is :postpone(_) { Release.could_split_now(self, decided) returned false }
  }

  was_in_time = not @is_past_a_cutoff(earlier)
  var found = @survey(earlier)

  // The machine may have slept during that too.
  if was_in_time and @is_past_a_cutoff(earlier) { found = @survey(found.record) }

  var decided = found.record
  prove forgets_nothing(earlier.bookings, decided.bookings)
  decided.decide(@plan, found.current)
  prove forgets_nothing(earlier.bookings, decided.bookings)
  if decided.decision is :postpone(reason) and @could_split_now(decided) {
    fail Refused {
      message: "{reason}, but the stores may have a whole release, and a cutoff has passed. Check "
        + "the stores and the pages and run it again, or postpone with withdraw --force",
    }
  }

  carry_out(self, decided)
}

data Survey { record: Record, current: CurrentPages }

// Reads the pages again, and asks the stores which orders reached them and which they still
// approve.
fn Release.survey(self, earlier: Record) -> Survey {
  claim if succeeds { forgets_nothing(earlier.bookings, result.record.bookings) }
  claim before journal.save(_, saved) { forgets_nothing(earlier.bookings, saved.bookings) }
  claim if succeeds {
    invents_no_schedule(earlier.bookings, result.record.bookings)
  }

  claim if succeeds { heeds_polls(result.record.bookings) }

  claim if succeeds {
    any readings.current_pages() returned current { identical(current, result.current) }
  }

  // The stores have only as long as the plan allows a run that takes over now.
  claim before timing.until(_, deadline, _) {
    any timing.recovery_deadline(plan, left) returned due {
      plan == @plan and left == earlier and deadline == due
    }
  }

  found = with Readings = readings.logged() {
    bookings = tasks.cancel_when(
      () => @ask_again(earlier, booking => may_still_count(@plan, booking)),
      () => readings.serve(@folder, @plan.editions),
    )

    Survey { record: Record { ..copy earlier, bookings }, current: readings.current_pages() }
  }

  if @reason_to_stop() is some(reason) {
    fail Refused { message: "{reason}, and stores may still publish. Run it again" }
  }

  found
}

// Looks up each order that's wanted. The others keep their standing.
fn Release.ask_again(
  self,
  earlier: Record,
  is_wanted: concurrent fn(Booking) -> Bool,
) -> List<Booking> {
  claim forgets_nothing(earlier.bookings, result)
  claim invents_no_schedule(earlier.bookings, result)
  claim heeds_polls(result)
  claim before journal.save(_, saved) { forgets_nothing(earlier.bookings, saved.bookings) }

  deadline = timing.recovery_deadline(@plan, earlier)
  @gather(earlier, deadline, storefront.call_timeout, booking => {
    if is_wanted(booking) { requests.look_up(self, booking, deadline) } else { booking }
  }) else copy earlier.bookings
}

// This waits only for the order's own language, whose pages don't count unless they're read in
// time.
fn may_still_count(plan: Plan, booking: Booking) -> Bool {
  language = booking.order.listing.language
  not booking.is_ruled_out()
    and rules.has_agreed_terms(plan, booking.order)
    and readings.await_first(language)
    and readings.pages_of(language) == some(booking.order.pages)
}

// An edit to release.json that this run has seen may have corrected an order's cutoff.
fn Release.is_past_a_cutoff(self, latest: Record) -> Bool {
  claim last Clock.now returned now
    and if not result {
      every booking in latest.bookings {
        not record.is_past_cutoff(@plan, booking, now)
          and after plan_file.latest() returned some(edited) {
            not record.is_past_cutoff(edited, booking, now)
          }
      }
    }

  edited = plan_file.latest() else @plan
  now = Clock.now()
  now > latest.earliest_cutoff(@plan)
    or latest.bookings.any(booking => now > booking.cutoff_in(edited))
}

fn Release.could_split_now(self, latest: Record) -> Bool {
  claim last Clock.now returned now
    and result == record.is_too_late_to_postpone(@plan, latest.bookings, now)

  latest.could_split(@plan, Clock.now())
}

// Finds each booking's standing, all at once, until the deadline or a change to release.json.
// Meanwhile it polls their reviews. A scheduled order waits for its first poll for at most
// `first_poll_time`, and nothing waits for the others. Returns none if it's too late to start.
fn Release.gather(
  self,
  undecided: Record,
  deadline: Moment,
  first_poll_time: Duration,
  find_standing: concurrent fn(Booking) -> Booking,
) -> List<Booking>? {
  with Answers = Awaited { count: undecided.bookings.size } {
    tasks.cancel_when(
      () => timing.until(@plan, deadline, () => {
        plan_file.until_changed(() => {
          tasks.map(undecided.bookings, booking => {
            (found, retraction) = tasks.race(
              () => {
                found = find_standing(booking)
                await_decision(found, first_poll_time)
                found
              },
              () => @watch_approval(booking, deadline),
            )

            answered = Booking { ..found, retraction }
            if answered.has_other_terms { @keep_disowning(answered, deadline) } else { answered }
          })
        })
      }),
      () => @save_retractions(undecided),
    )
  }
}

// Counts the answer, and keeps its review polled until the others are in.
fn await_decision(found: Booking, first_poll_time: Duration) {
  if found.standing is :scheduled {
    _ = poll_ended.wait_until(first_poll_time, () => Answers.was_polled(found.id))
  }

  Answers.note_one()
  if not found.has_other_terms { _ = all_came.wait_until(forever, () => Answers.are_all_in()) }
}

// Polls until it's canceled, or the store takes its approval back. That ends the tries at the
// order.
fn Release.watch_approval(self, booking: Booking, deadline: Moment) -> Text? {
  claim if result is none { booking.retraction is none }
  claim every verdicts.verdict_on(_, asked) returned verdict {
    asked == booking and (verdict is not :taken_back(_) or result is not none)
  }

  if booking.retraction is not none { return booking.retraction }
  why = try verdicts.await_retraction(@plan, deadline, () => {
    verdict = verdicts.verdict_on(@stores, booking)
    Answers.note_poll(booking.id, verdict)
    verdict
  })

  progress.log("{booking.order.listing}: the approval was taken back: {why}")
  why
}

// Saves them as they come, so that a run that takes over doesn't count those orders either.
fn Release.save_retractions(self, undecided: Record) {
  claim before journal.save(_, saved) { forgets_nothing(undecided.bookings, saved.bookings) }

  var known = Map<Text, Text>()
  loop {
    _ = retraction_came.wait_until(forever, () => Answers.retractions() != known)
    if Answers.retractions() == known { return }  // It was canceled, and has nothing left to save.

    known = Answers.retractions()
    bookings = undecided.bookings.map(booking => {
      Booking { ..booking, retraction: known.get(booking.id) else booking.retraction }
    })

    _ = @try_to_save(Record { ..undecided, bookings })
  }
}

// How many answers the decision is still waiting for, and what the polls have found, by order id.
type Awaited { count: Int, polled: Set<Text> = Set(), taken_back: Map<Text, Text> = Map() }

shared port Answers = Awaited { note_one, are_all_in, note_poll, was_polled, retractions }

const all_came = tasks.Notify.new()
const poll_ended = tasks.Notify.new()
const retraction_came = tasks.Notify.new()

fn Awaited.note_one(edit self) {
  @count -= 1
  if @are_all_in() { all_came.wake_all() }
}

fn Awaited.are_all_in(self) -> Bool { @count == 0 }

fn Awaited.note_poll(edit self, id: Text, verdict: Verdict) {
  if @polled.add(id) { poll_ended.wake_all() }
  if verdict is :taken_back(why) {
    @taken_back[id] = why
    retraction_came.wake_all()
  }
}

fn Awaited.was_polled(self, id: Text) -> Bool { @polled.has(id) }

fn Awaited.retractions(self) -> Map<Text, Text> { @taken_back }

// Tries that withdrawal again at each poll, for as long as other stores hold up the decision.
fn Release.keep_disowning(self, booking: Booking, deadline: Moment) -> Booking {
  claim is_same_order(booking, result)
  claim if result.standing is :scheduled { booking.standing is :scheduled }
  claim if result.standing is :withdrawn {
    booking.standing is :withdrawn or store_withdrew(booking.id)
  }

  var latest = booking
  while latest.standing is not :withdrawn {
    _ = all_came.wait_until(timing.pause(@plan, deadline), () => Answers.are_all_in())
    if Answers.are_all_in() or tasks.is_canceled() { break }
    latest = requests.disown(self, booking)
  }

  latest
}

pub fn Release.load(self) -> Record? {
  saved = journal.load(@state) catch e { fail Refused { message: "can't read the record: {e}" } }
  if saved is some(earlier) and earlier.chapter != @plan.chapter {
    fail Refused { message: "this folder is for {earlier.chapter}. Each chapter needs its own" }
  }

  saved
}

pub fn Release.try_to_save(self, latest: Record) -> Bool {
  claim result == journal.save(@state, latest) returned _

  journal.save(@state, latest) catch e {
    progress.log("can't save the record: {e}")
    return false
  }

  true
}
