// When a run decides, and what it does once a cutoff has passed.
import server/scenarios {
  Peers, checkpoint, move_clock, remove_file, run_command, set_peer, start_command, wait,
  write_file,
}
import ./helpers/edits { Edit }
import ./helpers/expectations { expect_decision_at, expect_truthful }
import ./helpers/fake_stores
import ./helpers/sample { edit_release }
import ./helpers/scene {
  Minutes, StoreIndex, everything, finish, finish_reviews, moment_of, wait_for_orders,
  wait_for_required_approvals, wait_until, with_release,
}
import ./helpers/troubles { Holdup, break_schedules, crash_while_waiting_for }

with scenarios, Peers = fake_stores.new()

// ## Deciding on time

test "after a crash, a store that won't answer doesn't delay the decision" {
  (start, due) = each(("09:40:00", "11:55:00"), ("11:50:00", "11:55:00"), ("11:58:00", "11:59:00"))
  holdup: Holdup = each(:error, :rate_limited, :silent)
  with_release(() => {
    crash_while_waiting_for("hondana")
    holdup.start("hondana")
    wait_until(start)
    process = start_command("run ch")
    expect_decision_at(process, due, published: [])

    run = finish(process)
    expect run.exit_code == 3 and run.stdout.contains("no store confirmed the schedule for ja")
  })
}

test "after a crash and the earliest cutoff, a store gets 30 seconds to answer" {
  with_release(() => {
    crash_while_waiting_for("panels")
    break_schedules("panels", :stall)
    wait_until("12:30:00")
    process = start_command("run ch")
    expect_decision_at(process, "12:30:30", ["en at inkwell", "fr at inkwell", "ja at hondana"])
    expect finish(process).stdout.starts_with("tide-42 goes ahead")
  })
}

test "after a crash and its cutoff, a store's brief outage doesn't split a whole release" {
  holdup = each(Holdup.all)
  with_release(() => {
    crash_while_waiting_for("panels")
    wait_until("12:30:00")
    holdup.start("hondana")
    since = checkpoint()
    run = run_command("run ch")
    expect since.outgoing_calls("DELETE").is_empty()
    expect run.exit_code == 2 and run.stdout == "" and run.stderr.contains("withdraw --force")

    set_peer("hondana", :ok)
    expect run_command("run ch").exit_code == 0
    expect Peers.will_publish() == ["en at inkwell", "fr at inkwell", "ja at hondana"]
  })
}

test "the decision goes by the earliest cutoff and the margin, whichever store is silent" {
  holdup: Holdup = each(:error, :rate_limited, :silent)
  with_release(() => {
    edit_release(`"cutoff": "30m"`, `"cutoff": "3h"`)
    edit_release(`"poll_every": "10m"`, `"poll_every": "1h", "margin": "7m"`)
    holdup.start("hondana")
    process = start_command("run ch")
    expect_decision_at(process, "10:53:00", published: [])
    expect finish(process).exit_code == 3
  })
}

test "a clock that jumps past the deadline brings the decision within the margin" {
  with_release(() => {
    break_schedules("hondana", :status(500))
    process = start_command("run ch")
    wait_for_orders()
    move_clock(145m)  // It's now 11:56.
    wait(1m)
    expect Peers.will_publish().is_empty() and process.stderr().contains("is postponed")
    expect finish(process).exit_code == 3
  })
}

test "a machine that sleeps from the reviews until after the deadline sends no order" {
  with_release(() => {
    process = start_command("run ch")
    wait_for_required_approvals()
    since = checkpoint()
    move_clock(155m)
    run = finish(process)
    expect run.exit_code == 1 and since.outgoing_calls("PUT /releases").is_empty()
  })
}

// ## Taking over too late to withdraw

// What can keep a run from seeing that a release is whole.
type Doubt = held_up(StoreIndex, Holdup) | moved(StoreIndex) | lost_page | redrawn_page

type Doubts = List<Doubt> where it.size <= 3
type Lateness = Int where 0 <= it <= 150  // In minutes, from the earliest cutoff.

fn Doubt.start(self) {
  match self {
    :held_up(index, holdup) => holdup.start(sample.store_names[index])
    :moved(index) => {
      edit_release(scenarios.peer_address(sample.store_names[index]), "https://moved.example")
    }
    :lost_page => remove_file("ch/en/2.png")
    :redrawn_page => write_file("ch/ja/1.png", "redrawn")
  }
}

test "past a cutoff, no doubt makes a run break up a release that was whole" (
  doubts: Doubts,
  lateness: Lateness,
) {
  set_time_limit(120s)
  with_release(() => {
    crash_while_waiting_for("panels")
    wait_until("12:00:01")
    wait(1m * lateness)
    for doubt in Set.of(doubts) { doubt.start() }

    expect_truthful(run_command("run ch"))
    expect Peers.will_publish().has("ja at hondana") and Peers.will_publish().has("en at inkwell")
  })
}

test "past a cutoff, a run still postpones if the release can't be whole" (
  holdup: Holdup?,
  lateness: Minutes,
) {
  with_release(() => {
    crash_while_waiting_for("hondana")
    wait_until("12:00:01")
    wait(1m * lateness)
    if holdup is some(kind) { kind.start("panels") }

    run = run_command("run ch")
    expect_truthful(run)
    expect run.stdout.starts_with("tide-42 is postponed: no store confirmed the schedule for ja.")
    expect Peers.will_publish().all(listing => holdup is not none and listing == "en at panels")
  })
}

test "past the cutoff of a store that has no order, a run still postpones when in doubt" {
  with_release(() => {
    edit_release(`"cutoff": "30m"`, `"cutoff": "3h"`)
    crash_while_waiting_for("panels")
    wait_until("11:30:00")
    break_schedules("hondana", :status(500))
    process = start_command("run ch")
    wait(1m)
    set_peer("hondana", :ok)
    expect finish(process).exit_code == 1 and Peers.will_publish().is_empty()
  })
}

// ## Sleeping past a cutoff

test "a run that wakes just past a cutoff goes ahead if every store has its order" {
  with_release(() => {
    Holdup.acts_late.start("hondana")
    process = start_command("run ch")
    wait_for_orders()
    expect Peers.will_publish() == everything

    set_peer("hondana", :ok)
    move_clock(moment_of("12:00:01") - Clock.now())
    expect finish(process).exit_code == 0 and Peers.will_publish() == everything
  })
}

// A sleep either stops the machine's timers, so that only its clock jumps, or lets them run out.
type Sleep = clock_jumps | frozen

fn Sleep.last_until(self, moment: Moment) {
  length = moment - Clock.now()
  if self is :clock_jumps { return move_clock(length) }
  scenarios.main_host().pause(length)
  wait(length)
}

// What a run can wake up to.
type Waking = all_well | doubt(Doubt) | interrupted | edited(Edit)

test "whenever a run sleeps past a cutoff, it leaves a whole release whole" (
  index: StoreIndex,
  was_killed: Bool,
  sleep: Sleep,
  lateness: Lateness,
  waking: Waking,
) {
  set_time_limit(120s)
  store = sample.store_names[index]
  with_release(() => {
    finish_reviews()
    Holdup.acts_late.start(store)
    var process = start_command("run ch")
    wait(1m)
    if was_killed {
      process.signal(:kill)
      process = start_command("run ch")
      wait(1m)
    }

    expect Peers.will_publish() == everything
    set_peer(store, :ok)
    match waking {
      :doubt(doubt) => doubt.start()
      :edited(change) => edit_release(change.from, change.to)
      :all_well | :interrupted => {}
    }

    since = checkpoint()
    sleep.last_until(moment_of("12:00:01") + 1m * lateness)
    if waking is :interrupted { process.signal(:int) }
    run = finish(process)
    expect_truthful(run)
    expect Peers.will_publish().has("ja at hondana")
      and Peers.will_publish().any(listing => listing.starts_with("en"))

    if waking is :all_well {
      expect run.exit_code == 0 and Peers.will_publish() == everything
    }

    if waking is :edited(_) { expect run.exit_code == 2 }
    if not run.stdout.starts_with("tide-42 goes ahead") {
      expect run.exit_code == 2 and since.outgoing_calls("DELETE").is_empty()
    }
  })
}

test "a run that wakes past a cutoff postpones if the release can't be whole" {
  sleep = each(Sleep.all)
  with_release(() => {
    break_schedules("hondana", :status(500))
    process = start_command("run ch")
    wait_for_orders()
    set_peer("hondana", :ok)
    sleep.last_until(moment_of("12:00:01"))
    run = finish(process)
    expect run.stdout.starts_with("tide-42 is postponed: no store confirmed the schedule for ja.")
    expect run.exit_code == 1 and Peers.will_publish().is_empty()
  })
}

test "a run that wakes past a cutoff remembers a store that scheduled other terms" {
  with_release(() => {
    Peers.add_quirk("hondana", :schedules_early)
    Peers.add_quirk("hondana", :fails_withdrawals)
    break_schedules("panels", :status(500))
    process = start_command("run ch")
    wait_for_orders()
    set_peer("panels", :ok)
    set_peer("hondana", :down)
    move_clock(moment_of("12:00:01") - Clock.now())
    run = finish(process)
    expect run.exit_code == 3 and Peers.will_publish() == ["ja at hondana"]
    expect run.stdout.contains("ja at hondana may publish on terms that it wasn't given")
  })
}

test "a run that sleeps past a cutoff before any order is out postpones, even in an outage" {
  with_release(() => {
    process = start_command("run ch")
    wait_for_required_approvals()
    break_schedules("hondana", :status(500))
    since = checkpoint()
    move_clock(moment_of("12:00:01") - Clock.now())
    expect finish(process).stdout.starts_with("tide-42 is postponed")
    expect since.outgoing_calls("PUT /releases").is_empty()
  })
}
