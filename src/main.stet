// sameday plan|run|amend|withdraw FOLDER
//
// Stages a comic chapter with many storefronts for one release moment. README.md describes the
// release's folder.
import cli
import client
import io
import semaphore
import sockets
import system
import ./amend/amendment
import ./command_line { Command, Options }
import ./journal
import ./origin
import ./outcome { Outcome }
import ./pages
import ./plan { Plan }
import ./plan_file
import ./progress
import ./readings
import ./release { Refused, Release }
import ./report
import ./run/attempt
import ./run/run
import ./storefront
import ./timing
import ./withdrawal

// Only these tell a store to publish, so their claims cover every order.
claim never uses storefront.Storefronts.schedule except [attempt.attempt, amendment.amend]

// No call that a decision waits for is made without a deadline.
claim before storefront.Storefronts.schedule(_, _, _) inside timing.until { true }
claim before storefront.Storefronts.look_up(_, _, _) inside timing.until { true }
claim before storefront.Storefronts.review(_, _, _) inside timing.until { true }

// Whatever a command decides about the pages, it goes by what's in `readings`.
claim never uses pages.page_list except [readings.read_language, show_plan]

// Only these write the record, so their claims cover every save.
claim never uses files except [files.read, journal.lock, journal.save]

// A name can come to lead elsewhere, so the record is only written through a folder that's open.
claim never uses files except [files.read, journal.lock, io.Folder.save]

claim never uses journal.save except [
  attempt.schedule,
  run.resume,
  withdrawal.withdraw,
  amendment.amend,
]

// This is long enough for a last try at each withdrawal, and for the saves around it.
const grace_period = 3m

fn show_plan(folder: Path, plan: Plan) -> u8 {
  Console.print(report.timeline(plan, Clock.now()).trim_end())
  for edition in plan.editions {
    _ = pages.page_list(folder, edition) catch e {
      Log.line("sameday: {edition.language} isn't ready: {system.unquoted_line("{e}")}")
    }
  }

  0
}

type Work = run | amend | withdraw(is_forced: Bool)
type Ending = finished(Outcome) | refused(Refused)

// Does the work while no other run can.
fn work_alone(folder: Path, plan: Plan, work: Work) -> Ending {
  // Each withdrawal is worth making, whatever becomes of the others.
  stores = storefront.connect(folder, plan, needs_every_token: work is not :withdraw(_)) catch e {
    return :refused(Refused { message: e.text() })
  }

  state = journal.lock(folder) catch e {
    message = if e.reason is :busy { "another run is working on this release" } else { "{e}" }
    return :refused(Refused { message })
  }

  // A signal cancels the work, which then withdraws what it has to. The exit code still gives the
  // outcome, since whoever stopped the run needs to know whether a store may publish. So a failure
  // is passed out as a value, or the signal would take the place of its exit code.
  (ending, _) = sockets.until_signal([:int, :term, :hup], grace_period, () => {
    release = Release { folder, state, plan, stores }
    Ending.finished(match work {
      :run => run.run(release)
      :amend => amendment.amend(release)
      :withdraw(is_forced) => withdrawal.withdraw(release, is_forced)
    }) catch e {
      :refused(e)
    }
  })

  ending
}

// Does the work, and prints its progress and its report. The lock is free by the time that it
// waits for a reader.
fn work_on(folder: Path, plan: Plan, work: Work) -> Outcome {
  ending = progress.print_during(() => {
    with Log = progress.QueuedLog {} {
      // Failed calls are logged by the listing that made them.
      with Http = client.new_pool(quiet: true), storefront.CheckTurns = semaphore.Semaphore.new(1) {
        work_alone(folder, plan, work)
      }
    }
  })

  outcome = match ending {
    :finished(outcome) => outcome
    :refused(refusal) => fail refusal
  }

  has_cutoffs = not outcome.record.unconfirmed_withdrawals().is_empty()
  edited = if has_cutoffs { plan_file.read_again() } else { none }

  // A report that nobody can read mustn't end the program, whose exit code gives the outcome.
  text = report.outcome(plan, outcome.record, outcome.reviews, edited, outcome.shortfalls)
  _ = io.write_stdout(text) catch e { Log.line("sameday: can't print the report: {e}") }

  outcome
}

fn exit_code(outcome: Outcome, if_postponed: u8) -> u8 {
  proved require if_postponed <= 1

  // It's 3 exactly if a store may publish what it shouldn't, whatever else went wrong.
  claim (result == 3) == any order in outcome.record.orders {
    order.standing is not :withdrawn
      and not (outcome.record.decision is :go | :incomplete(_) and order.standing is :scheduled)
  }

  claim if result != 3 { (result == 4) == not outcome.is_saved }
  claim if result is not 3 | 4 {
    result == match outcome.record.decision {
      :go => if outcome.shortfalls.is_empty() { 0 } else { 5 }
      :incomplete(_) => 5
      :undecided | :postpone(_) => if_postponed
    }
  }

  if not outcome.record.unconfirmed_withdrawals().is_empty() { return 3 }
  if not outcome.is_saved { return 4 }
  if not outcome.record.decision.is_going_on() { return if_postponed }
  if outcome.record.decision is :go and outcome.shortfalls.is_empty() { 0 } else { 5 }
}

fn perform(command: Command) -> u8 {
  // This comes first, or the plan could be one folder's and the record another's. If there's no
  // such folder, loading the plan says so.
  if (io.stat(command.folder()) catch _ { none }) is some(found) {
    origin.remember(command.folder(), found)
  }

  plan = plan_file.load() catch e { fail Refused { message: e.message } }

  match command {
    :plan(folder) => show_plan(folder.path(), plan)
    :run(folder) => exit_code(work_on(folder.path(), plan, :run), if_postponed: 1)
    :amend(folder) => exit_code(work_on(folder.path(), plan, :amend), if_postponed: 1)
    :withdraw(folder, options) => {
      exit_code(work_on(folder.path(), plan, :withdraw(options.force)), if_postponed: 0)
    }
  }
}

fn main() -> u8 {
  options = cli.read<Options>("sameday") catch e { return cli.report(e) }
  perform(options.command) catch e { io.report(2, "sameday: {system.unquoted_line(e.message)}") }
}
