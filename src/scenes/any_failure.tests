// Whatever fails in a run or a withdrawal, its report has to be true.
import time
import server/scenarios { Peers, run_command, set_peer, wait, write_file }
import ./helpers/expectations { expect_truthful }
import ./helpers/fake_stores
import ./helpers/sample
import ./helpers/scene {
  Patience, Stop, StoreIndex, everything, finish_reviews, run_for, with_release,
}
import ./helpers/troubles { Habits, Holdup, mend }

with scenarios, Peers = fake_stores.new()

// ## Failures at any point

test "whatever fails in a whole run, its report is true" {
  set_time_limit(120s)
  with_release(() => { expect_truthful(simulate(() => run_command("run ch"))) })
}

test "whatever fails while it schedules, the next run leaves a whole release or none" {
  set_time_limit(120s)
  with_release(() => {
    finish_reviews()
    expect_truthful(simulate(() => run_command("run ch")))

    had_time = time.format(Clock.now()) < "2027-03-01T11:45"
    run = run_command("run ch")
    expect_truthful(run)
    expect run.stdout != ""
    if had_time { expect run.exit_code == 0 }
  })
}

test "whatever fails in a postponement, no store is forgotten" {
  set_time_limit(120s)
  with_release(() => {
    finish_reviews()
    Peers.add_quirk("hondana", :refuses_schedules)
    expect_truthful(simulate(() => run_command("run ch")))

    withdrawal = run_command("withdraw ch --force")
    expect_truthful(withdrawal)
    expect withdrawal.stdout.contains("is postponed")
  })
}

test "whatever fails in a withdrawal by hand, a second one finishes it" {
  set_time_limit(120s)
  with_release(() => {
    expect run_command("run ch").exit_code == 0
    expect_truthful(simulate(() => run_command("withdraw ch")))
    expect run_command("withdraw ch").exit_code == 0 and Peers.will_publish().is_empty()
  })
}

test "flaky stores don't stop a release that has hours to spare" {
  set_time_limit(120s)
  with_release(() => {
    for name in sample.store_names { set_peer(name, :flaky(30)) }
    run = simulate(only: [], () => run_command("run ch"))
    expect_truthful(run)
    expect run.exit_code == 0
  })
}

// ## Any sequence of commands

type Step =
  | run(Patience, Stop)
  | withdraw(is_forced: Bool, Patience, Stop)
  | hold_up(StoreIndex, Holdup)
  | mend(StoreIndex)
  | redraw_page
  | pause(Patience)

type Steps = List<Step> where it.size <= 6

// Runs the command, and checks its report and what its exit code promises.
fn check_command(command: Str, patience: Patience, stop: Stop) {
  run = run_for(command, 1s + 1m * patience, stop)
  expect_truthful(run)
  goes_ahead = run.stdout.starts_with("tide-42 goes ahead")
  if run.exit_code == 0 { expect goes_ahead == (command == "run ch") }
  if run.exit_code is 0 | 1 and not goes_ahead { expect Peers.will_publish().is_empty() }
}

test "after any commands, kills and outages, each report is true" (
  habits: [Habits; 3],
  steps: Steps,
) {
  set_time_limit(120s)
  with_release(() => {
    finish_reviews()
    for index, name in sample.store_names { habits[index].start(name) }
    for number, step in steps {
      match step {
        :run(patience, stop) => check_command("run ch", patience, stop)
        :withdraw(is_forced, patience, stop) => {
          check_command(
            if is_forced { "withdraw ch --force" } else { "withdraw ch" },
            patience,
            stop,
          )
        }
        :hold_up(index, holdup) => holdup.start(sample.store_names[index])
        :mend(index) => mend(sample.store_names[index])
        :redraw_page => write_file("ch/en/1.png", "draft {number}")
        :pause(patience) => wait(1m * patience)
      }
    }

    // No order has been forgotten, so while there's time they can all still be withdrawn.
    for name in sample.store_names { mend(name) }
    has_time = time.format(Clock.now()) < "2027-03-01T10:55"
    withdrawal = run_command("withdraw ch --force")
    expect withdrawal.stdout.contains("is postponed")
    expect_truthful(withdrawal)
    if has_time {
      expect withdrawal.exit_code == 0
      expect run_command("run ch").exit_code == 0 and Peers.will_publish() == everything
    }
  })
}
