// Approvals that are taken back once orders are out.
import server/scenarios {
  Behavior, Peers, checkpoint, run_command, set_disk_fault, set_peer, set_peer_behavior,
  start_command, wait,
}
import ./helpers/expectations { expect_truthful }
import ./helpers/fake_stores
import ./helpers/sample { edit_release }
import ./helpers/scene {
  StoreIndex, everything, finish, finish_reviews, wait_for_orders, wait_until, with_release,
}
import ./helpers/troubles {
  Holdup, Retraction, break_schedules, crash_while_waiting_for, reject_at,
}

with scenarios, Peers = fake_stores.new()

test "an approval that's taken back while another order is retried postpones the release" {
  with_release(() => {
    break_schedules("panels", :status(500))
    process = start_command("run ch")
    wait_for_orders()
    reject_at("hondana")
    wait(11m)
    set_peer("panels", :ok)
    run = finish(process)
    expect run.exit_code == 1 and Peers.will_publish().is_empty()
    expect run.stdout == """
      tide-42 is postponed: the approval of ja at hondana was taken back.

      TERRITORY  RELEASE TIME  WHERE
      US         none
      FR         none
      JP         none

      STORE    LANGUAGE  STATE
      hondana  ja        withdrawn
      inkwell  en        withdrawn
      inkwell  fr        withdrawn
      panels   en        withdrawn

      APPROVALS TAKEN BACK
      ja at hondana  rejected: a second look

      No unconfirmed withdrawals.

      """
  })
}

// Which run is told that the approval is gone. A killed one doesn't get to decide.
type Witness = only_run | killed_run | run_that_takes_over

// What the store says of its review once a run has been told.
type Afterward = same | approves_again | outage

test "no release goes ahead on an approval that its store was seen to take back" (
  index: StoreIndex,
  retraction: Retraction,
  witness: Witness,
  afterward: Afterward,
  is_own_order_held_up: Bool,
) {
  set_time_limit(120s)
  store = sample.store_names[index]
  slow_store = if is_own_order_held_up { store } else { sample.store_names[(index + 1) % 3] }
  spare_store = sample.store_names[(index + 2) % 3]
  with_release(() => {
    finish_reviews()
    wait_until("11:30:00")
    for name in [slow_store, spare_store] { Holdup.acts_late.start(name) }
    var process = start_command("run ch")
    wait(1m)
    if witness is :run_that_takes_over { process.signal(:kill) }
    Peers.answer_polls(store, retraction.status, retraction.body)
    if witness is :run_that_takes_over { process = start_command("run ch") }
    wait(10m)

    since = checkpoint()
    if afterward is :approves_again { Peers.approve_again(store) }
    if afterward is :outage { Peers.answer_polls(store, 500, "") }
    if witness is :killed_run { process.signal(:kill) }
    wait_until("11:50:01")  // The reviews have closed, so there's no new attempt.
    for name in sample.store_names { set_peer(name, :ok) }
    if witness is :killed_run { process = start_command("run ch") }

    run = finish(process)
    expect_truthful(run)
    expect since.outgoing_calls("PUT").all(call => call.peer != store)
    expect run.stdout.cut_text("APPROVALS TAKEN BACK").1?.contains(" at {store}  ") == true
    if store == "hondana" {
      expect run.exit_code == 1 and Peers.will_publish().is_empty()
    } else {
      expect run.exit_code == 0
      expect Peers.will_publish() == everything.filter(listing => not listing.ends_with(store))
    }
  })
}

test "a run that takes over hears of a lost approval, though the orders are confirmed sooner" {
  start = each("11:51:00", "12:30:00")
  with_release(() => {
    crash_while_waiting_for("panels")
    wait_until(start)
    reject_at("hondana")
    set_peer_behavior("hondana", Behavior { path: "/submissions", response: :slow(9s) })
    run = run_command("run ch")
    expect_truthful(run)
    expect run.stdout.starts_with("tide-42 is postponed: the approval of ja at hondana was taken")
    expect Peers.will_publish() == if start < "12" { [] } else { ["ja at hondana"] }
  })
}

test "a recovery that decides nothing still remembers a lost approval" {
  with_release(() => {
    crash_while_waiting_for("panels")
    wait_until("12:30:00")
    reject_at("panels")
    break_schedules("hondana", :status(500))
    since = checkpoint()
    expect run_command("run ch").exit_code == 2 and since.outgoing_calls("DELETE").is_empty()

    Peers.approve_again("panels")
    set_peer("hondana", :ok)
    run = run_command("run ch")
    expect run.exit_code == 0 and run.stdout.contains("en at panels  rejected: a second look")
  })
}

test "an order whose approval is lost between two quick tries isn't sent again" {
  with_release(() => {
    finish_reviews()
    edit_release(`"10m"`, `"1s"`)
    Holdup.rate_limited.start("panels")
    process = start_command("run ch")
    wait(1500ms)
    reject_at("panels")
    since = checkpoint()
    set_peer("panels", :ok)
    expect finish(process).exit_code == 0 and since.outgoing_calls("PUT").is_empty()
  })
}

test "a new attempt can use an approval that's given again" {
  with_release(() => {
    crash_while_waiting_for("panels")
    reject_at("hondana")
    process = start_command("run ch")
    wait(1m)
    expect Peers.will_publish().is_empty()

    Peers.approve_again("hondana")
    expect finish(process).exit_code == 0 and Peers.will_publish() == everything
  })
}

test "an outage of the reviews neither ends an approval nor holds up the decision" {
  was_killed = each(false, true)
  outage = each(
    Behavior { response: :stall },
    Behavior { response: :drop },
    Behavior { response: :status(500) },
    Behavior { response: :status(429), headers: [("retry-after", "20")] },
    Behavior { response: :status(200), body: `{"state":"approved"}` },
    Behavior { response: :status(200), body: "<html>" },
  )

  with_release(() => {
    break_schedules("panels", :late(1s))
    var process = start_command("run ch")
    wait_for_orders()
    set_peer_behavior("hondana", Behavior { ..outage, path: "/submissions" })
    set_peer("panels", :ok)
    if was_killed {
      process.signal(:kill)
      process = start_command("run ch")
    }

    // A first run's next try at the order is ten minutes after its first.
    expect process.wait_for_exit(if was_killed { 11s } else { 9m + 5s }) == 0
    expect Peers.will_publish() == everything
  })
}

test "a lost approval that can't be saved still postpones the release on time" {
  fault: scenarios.DiskFault = each(:full, :stalled("ch/state"))
  with_release(() => {
    break_schedules("panels", :status(500))
    process = start_command("run ch")
    wait_until("11:54:50")
    set_disk_fault(fault)
    reject_at("hondana")
    wait_until("11:56:01")
    expect Peers.will_publish().is_empty()
      and process.stderr().contains("is postponed: the approval of ja at hondana was taken back")

    set_disk_fault(:ok)
    expect_truthful(finish(process))
  })
}

test "a store's new address isn't asked about an approval that the old one gave" {
  with_release(() => {
    crash_while_waiting_for("panels")
    wait_until("12:30:00")
    edit_release(scenarios.peer_address("hondana"), scenarios.peer_address("moved"))
    since = checkpoint()
    expect run_command("run ch").exit_code == 2 and Peers.will_publish().size == 3
    expect since.outgoing_calls("").all(call => call.peer != "moved")
  })
}
