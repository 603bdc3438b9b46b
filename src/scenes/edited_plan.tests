// Editing release.json during a run.
import server/scenarios {
  Peers, checkpoint, remove_file, run_command, set_disk_fault, set_peer, start_command, wait,
  write_file,
}
import ./helpers/edits { Edit, Mistake }
import ./helpers/expectations { expect_postponed_by_edit, expect_truthful }
import ./helpers/fake_stores
import ./helpers/sample { edit_release }
import ./helpers/scene {
  Minutes, StoreIndex, Tenths, everything, finish, finish_reviews, time_now, time_to_orders,
  wait_for_orders, wait_for_required_approvals, wait_until, with_release,
}
import ./helpers/troubles { Holdup, break_schedules, crash_while_waiting_for }

with scenarios, Peers = fake_stores.new()

test "a new date, a lost territory or another page during the reviews schedules nothing" {
  change = each(0..3)
  with_release(() => {
    write_file("ch/ja/3.png", "page ja/3")
    process = start_command("run ch")
    wait(11m)
    match change {
      0 => edit_release("03-01T23", "03-02T23")
      1 => edit_release(`["US", "FR"]`, `["US"]`)
      else => edit_release(`"ja/2.png"`, `"ja/2.png", "ja/3.png"`)
    }

    since = checkpoint()
    expect_postponed_by_edit(finish(process))
    expect since.outgoing_calls("PUT /releases").is_empty() and time_now() == "09:20"
  })
}

test "a new date while an order is being retried withdraws them all" {
  with_release(() => {
    break_schedules("panels", :status(500))
    process = start_command("run ch")
    wait_for_orders()
    edit_release("03-01T23", "03-02T23")
    set_peer("panels", :ok)
    since = checkpoint()
    expect_postponed_by_edit(finish(process))
    expect since.outgoing_calls("PUT /releases").is_empty()
  })
}

test "a change while the last order is on its way stops the release" {
  with_release(() => {
    finish_reviews()
    break_schedules("panels", :slow(5s))
    process = start_command("run ch")
    wait(1s)
    edit_release("03-01T23", "03-02T23")
    expect_postponed_by_edit(finish(process))
  })
}

test "a change just before the reviews close is given as the reason" {
  with_release(() => {
    Peers.add_quirk("hondana", :rejects_all)
    process = start_command("run ch")
    wait(170m - 100ms)
    edit_release("03-01T23", "03-02T23")
    expect_postponed_by_edit(finish(process))
  })
}

test "a change that one order has seen stops the others at once, even if it's undone" {
  with_release(() => {
    finish_reviews()
    break_schedules("inkwell", :status(500))
    Holdup.rate_limited.start("panels")
    process = start_command("run ch")
    wait(1s)
    edit_release("03-01T23", "03-02T23")
    since = checkpoint()
    for name in sample.store_names { set_peer(name, :ok) }
    wait(5s)
    edit_release("03-02T23", "03-01T23")
    expect_postponed_by_edit(finish(process))
    expect since.outgoing_calls("PUT /releases").is_empty() and time_now() == "09:31"
  })
}

test "a change that a poll has seen postpones the release, even if it's undone" {
  with_release(() => {
    process = start_command("run ch")
    wait_for_required_approvals()
    edit_release("03-01T23", "03-02T23")
    since = checkpoint()
    wait_until("09:29:59")

    // This holds that poll's reading, which has the edit, until the edit has been undone.
    set_disk_fault(:stalled("ch/release.json"))
    wait(20s)
    expect process.exit_code() is none

    edit_release("03-02T23", "03-01T23")
    set_disk_fault(:ok)
    expect_postponed_by_edit(finish(process))
    expect since.outgoing_calls("PUT /releases").is_empty()
  })
}

test "an order that meets a brief outage doesn't wait for the next poll" {
  holdup: Holdup = each(:overloaded, :rate_limited, :hangs_up, :silent)
  with_release(() => {
    finish_reviews()
    holdup.start("panels")
    process = start_command("run ch")
    wait(200ms)
    set_peer("panels", :ok)
    expect finish(process).exit_code == 0 and time_now() == "09:31"
  })
}

test "other spacing and another order of keys aren't a change" {
  with_release(() => {
    process = start_command("run ch")
    wait(11m)
    edit_release(`": `, `":`)
    edit_release(`"en":["US", "FR"], "fr":["FR"]`, `"fr":["FR"], "en":["US", "FR"]`)
    edit_release(`"US":"America/New_York", `, "")
    edit_release(`"Asia/Tokyo"`, `"Asia/Tokyo", "US":"America/New_York"`)
    edit_release(`"language":"fr", "required":false`, `"required":false, "language":"fr"`)
    expect finish(process).exit_code == 0 and Peers.will_publish() == everything
  })
}

test "after a change, a store that was dropped is asked to withdraw until its cutoff" {
  recovers = each(true, false)
  with_release(() => {
    break_schedules("panels", :late(1s))
    process = start_command("run ch")
    wait_for_orders()
    edit_release(`"name": "panels"`, `"name": "other"`)
    edit_release(scenarios.peer_address("panels"), "https://other.example")
    remove_file("ch/tokens/panels")
    break_schedules("panels", :status(500))
    wait(230m)
    expect Peers.will_publish() == ["en at panels"]

    if recovers {
      set_peer("panels", :ok)
      expect_postponed_by_edit(finish(process))
    } else {
      run = finish(process)
      expect run.stdout.starts_with("tide-42 is postponed: release.json has changed.\n")
      expect run.exit_code == 3 and time_now() == "13:30"
      expect_truthful(run)
    }
  })
}

test "the run after a change uses the new file, and uploads only the new page" {
  is_scheduling = each(false, true)
  with_release(() => {
    if is_scheduling { break_schedules("panels", :status(500)) }
    process = start_command("run ch")
    wait(if is_scheduling { time_to_orders } else { 11m })
    write_file("ch/ja/3.png", "page ja/3")
    edit_release(`"ja/2.png"`, `"ja/2.png", "ja/3.png"`)
    edit_release("03-01T23", "03-02T23")
    set_peer("panels", :ok)
    expect_postponed_by_edit(finish(process))

    Peers.agree_on("2027-03-02T14:00:00Z")
    since = checkpoint()
    expect run_command("run ch").exit_code == 0 and Peers.will_publish() == everything
    expect since.outgoing_calls("PUT /pages").map(call => call.body) == ["page ja/3"]
  })
}

test "a change after the decision leaves the release as it is" {
  with_release(() => {
    break_schedules("inkwell", :status(500))
    process = start_command("run ch")
    wait(176m)  // It has gone ahead, and is still withdrawing from inkwell.
    edit_release("03-01T23", "03-02T23")
    set_peer("inkwell", :ok)
    expect finish(process).exit_code == 0
    expect Peers.will_publish() == ["en at panels", "ja at hondana"]
  })
}

test "a change while it's asking what a crash left decides nothing, and the next run does" {
  response: scenarios.PeerResponse = each(:status(500), :slow(5s))
  with_release(() => {
    crash_while_waiting_for("panels")
    break_schedules("hondana", response)
    process = start_command("run ch")
    wait(1s)
    edit_release("03-01T23", "03-02T23")
    run = finish(process)
    expect run.exit_code == 2 and run.stdout == "" and time_now() < "09:42"
    expect run.stderr.contains("release.json has changed, and stores may still publish")
    expect Peers.will_publish().size == 3

    set_peer("hondana", :ok)
    Peers.agree_on("2027-03-02T14:00:00Z")
    expect run_command("run ch").exit_code == 0 and Peers.will_publish() == everything
  })
}

type Change = edited(Edit) | broken(Mistake) | cut_short | removed

fn Change.make(self) {
  match self {
    :edited(change) => edit_release(change.from, change.to)
    :broken(mistake) => edit_release(mistake.from, mistake.to)
    :cut_short => write_file("ch/release.json", `{"chapter":`)
    :removed => remove_file("ch/release.json")
  }
}

type Phase = reviewing(Minutes) | scheduling(StoreIndex, Holdup, Tenths)

test "after any change before the decision, no order goes out and none is left" (
  change: Change,
  phase: Phase,
) {
  set_time_limit(120s)
  with_release(() => {
    if phase is :scheduling(index, holdup, _) {
      finish_reviews()
      holdup.start(sample.store_names[index])
    }

    process = start_command("run ch")
    wait(
      50ms + match phase {
        :reviewing(minutes) => 1m * minutes
        :scheduling(_, _, tenths) => 100ms * tenths
      }
    )

    change.make()
    for name in sample.store_names { set_peer(name, :ok) }
    wait(2ms)  // An order that has just passed its check takes up to 1 ms more to arrive.
    since = checkpoint()
    expect_postponed_by_edit(finish(process))
    expect since.outgoing_calls("PUT /releases").is_empty()
  })
}
