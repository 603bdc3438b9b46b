// sameday plan|run|withdraw FOLDER
//
// Stages a comic chapter with many storefronts for one release moment. README.md describes the
// release's folder.
import cli
import client
import io
import semaphore
import sockets
import system
import ./command_line { Command, Options }
import ./journal
import ./pages
import ./plan { Plan }
import ./plan_file
import ./release { Outcome, Refused, Release }
import ./report
import ./storefront
import ./timing

// Only an attempt tells a store to publish, so its claims cover every order.
claim never uses storefront.Storefronts.schedule except [release.Release.attempt]

// No call that a decision waits for is made without a deadline.
claim before storefront.Storefronts.schedule(_, _, _) inside timing.until { true }
claim before storefront.Storefronts.look_up(_, _, _) inside timing.until { true }
claim before storefront.Storefronts.review(_, _, _) inside timing.until { true }

// Only these write the record, so their claims cover every save.
claim never uses files except [files.read, journal.lock, journal.save]

claim never uses journal.save except [
  release.Release.schedule,
  release.Release.resume,
  release.Release.withdraw,
]

// This is long enough for a last try at each withdrawal, and for the saves around it.
const grace_period = 3m

fn show_plan(folder: Path, plan: Plan) -> u8 {
  Console.print(report.timeline(plan, Clock.now()).trim_end())
  for edition in plan.editions {
    _ = pages.page_list(folder, edition) catch e {
      Log.line("sameday: {edition.language} isn't ready: {system.unquoted_line(e.text())}")
    }
  }

  0
}

type Ending = finished(Outcome) | refused(Refused)

// Does the work while no other run can, and prints its report.
fn work_on(folder: Path, plan: Plan, work: fn(Release) -> Outcome fails Refused) -> Outcome {
  stores = storefront.connect(folder, plan) catch e {
    fail Refused { message: "can't call {e.store}: {e.reason}" }
  }

  state: Path = "{folder}/state"
  _lock = journal.lock(state) catch e {
    fail Refused {
      message: if e.reason is :busy { "another run is working on this release" } else { "{e}" },
    }
  }

  // A signal cancels the work, which then withdraws what it has to. The exit code still gives the
  // outcome, since whoever stopped the run needs to know whether a store may publish.
  // A failure is passed out as a value, or the signal would take the place of its exit code.
  (ending, _) = sockets.until_signal([:int, :term, :hup], grace_period, () => {
    Ending.finished(work(Release { folder, state, plan, stores })) catch e { :refused(e) }
  })

  outcome = match ending {
    :finished(outcome) => outcome
    :refused(refusal) => fail refusal
  }

  has_cutoffs = not outcome.record.unconfirmed_withdrawals().is_empty()
  edited = if has_cutoffs { plan_file.read_again() } else { none }

  // A report that nobody can read mustn't take the exit code's place either.
  _ = io.write_stdout(report.outcome(plan, outcome.record, outcome.reviews, edited)) catch e {
    Log.line("sameday: can't print the report: {e}")
  }

  outcome
}

fn exit_code(outcome: Outcome, if_postponed: u8) -> u8 {
  proved require if_postponed <= 1

  // It's 3 exactly if a store may publish what it shouldn't, whatever else went wrong.
  claim (result == 3) == any booking in outcome.record.bookings {
    booking.standing is not :withdrawn
      and not (outcome.record.decision is :go and booking.standing is :scheduled)
  }

  claim if result != 3 { (result == 4) == not outcome.is_saved }
  claim if result is not 3 | 4 {
    result == if outcome.record.decision is :go { 0 } else { if_postponed }
  }

  if not outcome.record.unconfirmed_withdrawals().is_empty() { return 3 }
  if not outcome.is_saved { return 4 }
  if outcome.record.decision is :go { 0 } else { if_postponed }
}

fn perform(command: Command) -> u8 {
  plan = plan_file.load() catch e { fail Refused { message: e.message } }

  // Failed calls are logged by the listing that made them.
  with Http = client.new_pool(quiet: true), storefront.CheckTurns = semaphore.Semaphore.new(1) {
    match command {
      :plan(folder) => show_plan(folder.path(), plan)
      :run(folder) => {
        exit_code(work_on(folder.path(), plan, release => release.run()), if_postponed: 1)
      }
      :withdraw(folder, options) => {
        outcome = work_on(folder.path(), plan, release => release.withdraw(options.force))
        exit_code(outcome, if_postponed: 0)
      }
    }
  }
}

fn main() -> u8 {
  options = cli.read<Options>("sameday") catch e { return cli.report(e) }
  perform(options.command) catch e { io.report(2, "sameday: {system.unquoted_line(e.message)}") }
}
