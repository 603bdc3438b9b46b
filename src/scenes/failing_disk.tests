// A disk that's full, or hangs.
import server/scenarios {
  HostProcess, Peers, checkpoint, run_command, set_disk_fault, set_peer, start_command,
}
import ./helpers/expectations { expect_decision_at, expect_truthful }
import ./helpers/fake_stores
import ./helpers/scene { everything, finish, wait_for_orders, wait_until, with_release }
import ./helpers/troubles { break_schedules, crash_while_waiting_for }

with scenarios, Peers = fake_stores.new()

// Runs until the orders are out and `store` is holding up the decision, and then fills the disk.
fn fill_disk_while_waiting_for(store: Str) -> HostProcess {
  break_schedules(store, :status(500))
  process = start_command("run ch")
  wait_for_orders()
  set_disk_fault(:full)
  set_peer(store, :ok)
  process
}

test "a release that can't be saved exits with 4, and the next run finds it whole" {
  with_release(() => {
    first = finish(fill_disk_while_waiting_for("panels"))
    expect first.exit_code == 4 and first.stderr.contains("can't save the record")
    expect first.stdout.starts_with("tide-42 goes ahead") and Peers.will_publish() == everything

    set_disk_fault(:ok)
    since = checkpoint()
    second = run_command("run ch")
    expect second.exit_code == 0 and second.stdout == first.stdout
    expect since.outgoing_calls("").size
      == since.outgoing_calls("GET /releases").size + since.outgoing_calls("GET /submissions").size
  })
}

test "a postponement that can't be saved is still withdrawn, and exits with 4" {
  with_release(() => {
    Peers.add_quirk("hondana", :refuses_schedules)
    run = finish(fill_disk_while_waiting_for("panels"))
    expect run.exit_code == 4 and run.stdout.starts_with("tide-42 is postponed")
    expect Peers.will_publish().is_empty()

    set_disk_fault(:ok)
    expect run_command("withdraw ch").exit_code == 0
  })
}

test "the last save is the one that counts for the exit code" {
  is_full_at_end = each(true, false)
  with_release(() => {
    Peers.add_quirk("hondana", :refuses_schedules)
    Peers.add_quirk("inkwell", :fails_withdrawals)
    process = if is_full_at_end {
      start_command("run ch")
    } else {
      fill_disk_while_waiting_for("panels")
    }

    wait_until("10:00:00")
    set_disk_fault(if is_full_at_end { :full } else { :ok })
    Peers.drop_quirk("inkwell", :fails_withdrawals)
    expect finish(process).exit_code == if is_full_at_end { 4 } else { 1 }
  })
}

test "an unconfirmed withdrawal exits with 3 even if the record can't be saved" {
  with_release(() => {
    Peers.add_quirk("hondana", :refuses_schedules)
    Peers.add_quirk("inkwell", :fails_withdrawals)
    run = finish(fill_disk_while_waiting_for("panels"))
    expect run.exit_code == 3 and run.stderr.contains("can't save the record")
    expect_truthful(run)
  })
}

test "a disk that hangs doesn't hold a postponement past the cutoff" {
  with_release(() => {
    break_schedules("inkwell", :status(500))
    break_schedules("panels", :status(500))
    process = start_command("run ch")
    wait_for_orders()
    set_disk_fault(:stalled("ch"))
    wait_until("11:59:00")
    expect Peers.will_publish().is_empty()

    set_disk_fault(:ok)
    expect_truthful(finish(process))
  })
}

type Mount = folder | plan | record | required_page | optional_page

table Mount.path(self) -> Text {
  :folder        => "ch"
  :plan          => "ch/release.json"
  :record        => "ch/state"
  :required_page => "ch/ja/1.png"
  :optional_page => "ch/fr/1.png"
}

test "whichever file hangs while orders are out, the run acts before the earliest cutoff" {
  mount = each(Mount.all)
  was_killed = each(false, true)
  with_release(() => {
    if was_killed { crash_while_waiting_for("hondana") }

    // A run reads its plan and its record before it starts, and its pages before it asks a store.
    is_page = mount is :required_page | :optional_page
    if was_killed and is_page { set_disk_fault(:stalled(mount.path())) }

    break_schedules("hondana", :status(500))
    process = start_command("run ch")
    wait_for_orders()
    set_disk_fault(:stalled(mount.path()), optional: is_page)
    wait_until("11:59:00")
    is_undecided = was_killed and mount is :folder | :plan
    if is_undecided {
      // As for any change after a crash, it stops and says that the stores may still publish.
      expect process.stderr().contains("stores may still publish")
    } else {
      expect Peers.will_publish().is_empty()
    }

    set_disk_fault(:ok)
    expect_truthful(finish(process))
  })
}

test "after a crash, a page that hangs doesn't delay the decision past the earliest cutoff" {
  with_release(() => {
    crash_while_waiting_for("hondana")
    wait_until("11:59:40")
    set_disk_fault(:stalled("ch/fr/1.png"))
    process = start_command("run ch")
    expect_decision_at(process, "11:59:50", published: [])
    expect finish(process).exit_code == 1
  })
}
