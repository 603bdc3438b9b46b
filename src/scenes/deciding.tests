// A run's orders, and its decision.
import tasks
import server/scenarios {
  Peers, checkpoint, run_command, set_disk_fault, set_peer, start_command, wait,
}
import ./helpers/expectations { expect_truthful }
import ./helpers/fake_stores
import ./helpers/sample
import ./helpers/scene {
  Minutes, StoreIndex, everything, finish, finish_reviews, time_now, wait_for_orders, wait_until,
  with_release,
}
import ./helpers/troubles { Holdup, break_schedules }

with scenarios, Peers = fake_stores.new()

// ## The decision

test "when every store approves, each is scheduled for its own territories" {
  with_release(() => {
    run = run_command("run ch")
    expect run.exit_code == 0 and Peers.will_publish() == everything
    expect run.stdout == """
      tide-42 goes ahead at 2027-03-01T14:00:00Z.

      TERRITORY  RELEASE TIME             WHERE
      US         2027-03-01 09:00:00 EST  en at inkwell, en at panels
      FR         2027-03-01 15:00:00 CET  en at inkwell, fr at inkwell
      JP         2027-03-01 23:00:00 JST  ja at hondana

      STORE    LANGUAGE  STATE
      hondana  ja        scheduled
      inkwell  en        scheduled
      inkwell  fr        scheduled
      panels   en        scheduled

      No unconfirmed withdrawals.

      """
  })
}

test "a store that hangs doesn't hold up a release that can do without it" {
  with_release(() => {
    set_peer("inkwell", :stall)
    run = run_command("run ch")
    expect run.exit_code == 0 and Peers.will_publish() == ["en at panels", "ja at hondana"]
    expect run.stdout.contains("FR         none\n") and time_now() == "11:50"
  })
}

test "without an approval for a required language, no store is told to publish" {
  with_release(() => {
    Peers.add_quirk("hondana", :rejects_all)
    since = checkpoint()
    run = run_command("run ch")
    expect run.exit_code == 1 and since.outgoing_calls("PUT /releases").is_empty()
    expect run.stdout.starts_with("tide-42 is postponed: no store approved ja in time.")
  })
}

test "a run that starts after the reviews close calls nobody" {
  with_release(() => {
    wait(170m)
    since = checkpoint()
    expect run_command("run ch").exit_code == 1 and since.outgoing_calls("").is_empty()
  })
}

test "if a required store refuses or garbles its schedule, all of them are withdrawn" {
  quirk: fake_stores.Quirk = each(:refuses_schedules, :schedules_early)
  with_release(() => {
    Peers.add_quirk("hondana", quirk)
    run = run_command("run ch")
    expect run.exit_code == 1 and Peers.will_publish().is_empty()
    expect run.stdout.count("withdrawn") == 4
  })
}

test "a spare store that schedules an earlier moment is withdrawn without waiting for the others" {
  with_release(() => {
    Peers.add_quirk("panels", :schedules_early)
    break_schedules("hondana", :status(500))
    process = start_command("run ch")
    wait_for_orders()
    expect Peers.will_publish() == ["en at inkwell", "fr at inkwell"]

    set_peer("hondana", :ok)
    expect finish(process).exit_code == 0
  })
}

test "a store that scheduled other terms and won't withdraw them is reported" {
  (store, listing) = each(("panels", "en at panels"), ("hondana", "ja at hondana"))
  with_release(() => {
    Peers.add_quirk(store, :schedules_early)
    Peers.add_quirk(store, :fails_withdrawals)
    run = run_command("run ch")
    expect run.exit_code == 3 and Peers.will_publish().has(listing)
    expect run.stdout.contains("{listing} may publish on terms that it wasn't given")
    expect run.stdout.contains("goes ahead") == (store == "panels")
    expect_truthful(run)

    // The record remembers it too.
    expect run_command("withdraw ch --force").stdout.contains("{listing} may publish on terms")
  })
}

test "a store that scheduled other terms is asked again until it withdraws them" {
  with_release(() => {
    Peers.add_quirk("panels", :schedules_early)
    Peers.add_quirk("panels", :fails_withdrawals)
    process = start_command("run ch")
    wait(1h)
    Peers.drop_quirk("panels", :fails_withdrawals)
    expect finish(process).exit_code == 0
    expect Peers.will_publish() == ["en at inkwell", "fr at inkwell", "ja at hondana"]
  })
}

test "a store that scheduled an earlier moment is asked again while the decision waits" {
  with_release(() => {
    Peers.add_quirk("hondana", :schedules_early)  // So it takes a withdrawal only until 11:00.
    Peers.add_quirk("hondana", :fails_withdrawals)
    break_schedules("panels", :status(500))
    process = start_command("run ch")
    wait(35m)
    Peers.drop_quirk("hondana", :fails_withdrawals)
    wait_until("11:30:00")
    set_peer("panels", :ok)
    expect finish(process).exit_code == 1 and Peers.will_publish().is_empty()
  })
}

test "a required store that goes silent postpones the release before the earliest cutoff" {
  with_release(() => {
    break_schedules("hondana", :stall)
    process = start_command("run ch")
    wait(175m + 1s)
    expect Peers.will_publish().is_empty() and process.stderr().contains("is postponed")

    run = finish(process)
    expect run.exit_code == 3 and time_now() == "12:00"
    expect run.stdout.contains("ja at hondana may publish in JP at 2027-03-01T14:00:00Z")
  })
}

test "an order is tried again for as long as a store is only in trouble" {
  holdup: Holdup = each(:error, :overloaded, :rate_limited, :hangs_up, :silent, :acts_late)
  with_release(() => {
    holdup.start("hondana")
    process = start_command("run ch")
    wait_until("11:54:00")
    set_peer("hondana", :ok)
    expect finish(process).exit_code == 0 and Peers.will_publish() == everything
  })
}

test "a withdrawal is tried again until the store's own cutoff" {
  with_release(() => {
    break_schedules("inkwell", :late(1s))
    process = start_command("run ch")
    wait(235m)
    set_peer("inkwell", :ok)
    expect finish(process).exit_code == 0
    expect Peers.will_publish() == ["en at panels", "ja at hondana"]
  })
}

test "nothing is scheduled unless the record can be saved" {
  with_release(() => {
    process = start_command("run ch")
    wait(1m)
    set_disk_fault(:full)
    expect finish(process).exit_code == 2 and Peers.will_publish().is_empty()
  })
}

test "of two runs at once, one does the work" {
  with_release(() => {
    runs = tasks.map_index(2, _ => run_command("run ch"))
    expect runs.map(run => run.exit_code).sorted() == [0, 2] and Peers.will_publish() == everything
    expect runs.any(run => run.stderr.contains("another run is working on this release"))
  })
}

test "a withdrawal can't overlap a run that's still deciding" {
  with_release(() => {
    break_schedules("panels", :status(500))
    process = start_command("run ch")
    wait_for_orders()
    set_peer("panels", :ok)
    refused = run_command("withdraw ch --force")
    expect refused.exit_code == 2 and refused.stderr.contains("another run is working")
    expect finish(process).exit_code == 0 and Peers.will_publish() == everything
  })
}

// ## Orders on other terms

test "a store keeps other terms for at most a poll once it can withdraw them" (
  index: StoreIndex,
  outage: Minutes,
  holdup: Holdup?,
  was_killed: Bool,
) {
  set_time_limit(120s)
  store = sample.store_names[index]
  with_release(() => {
    finish_reviews()
    Peers.add_quirk(store, :schedules_early)
    Peers.add_quirk(store, :fails_withdrawals)
    if holdup is some(kind) { kind.start(sample.store_names[(index + 1) % 3]) }
    if was_killed {
      killed = start_command("run ch")
      wait(1m)
      killed.signal(:kill)
    }

    process = start_command("run ch")
    wait(1s + 1m * outage)
    expect Peers.will_publish().any(listing => listing.ends_with(store))

    // A store that has answered doesn't hold up the decision.
    if holdup is none { expect process.stderr().contains("Z tide-42 ") }

    Peers.drop_quirk(store, :fails_withdrawals)
    wait(10m + 1s)
    expect not Peers.will_publish().any(listing => listing.ends_with(store))
    process.signal(:kill)
  })
}
