// A run that's stopped by a signal.
import unix
import server/scenarios { Peers, checkpoint, run_command, set_peer, start_command, wait }
import ./helpers/fake_stores
import ./helpers/scene {
  finish, time_now, wait_for_orders, wait_for_required_approvals, with_release,
}
import ./helpers/troubles { break_schedules, crash_while_waiting_for }

with scenarios, Peers = fake_stores.new()

test "Ctrl-C during the reviews schedules nothing, and the next run carries on" {
  with_release(() => {
    process = start_command("run ch")
    wait_for_required_approvals()
    process.signal(:int)
    run = finish(process)
    expect run.exit_code == 1 and run.stdout.contains("the run was interrupted")
    expect Peers.will_publish().is_empty()

    since = checkpoint()
    expect run_command("run ch").exit_code == 0
    expect since.outgoing_calls("PUT").size == since.outgoing_calls("PUT /releases").size
  })
}

test "a signal during the scheduling withdraws everything, and reports what it couldn't" {
  with_release(() => {
    break_schedules("panels", :stall)
    process = start_command("run ch")
    wait_for_orders()
    process.signal(:term)
    run = finish(process)
    expect run.exit_code == 3 and run.stdout.contains("en at panels may publish in US")
    expect Peers.will_publish().is_empty() and time_now() < "09:33"

    set_peer("panels", :ok)
    expect run_command("withdraw ch").exit_code == 0
  })
}

test "each signal postpones, and the record is saved all the same" {
  signal: unix.SignalKind = each(:int, :term, :hup)
  with_release(() => {
    break_schedules("panels", :status(500))
    process = start_command("run ch")
    wait_for_orders()
    set_peer("panels", :ok)
    process.signal(signal)
    expect finish(process).exit_code == 1 and Peers.will_publish().is_empty()

    since = checkpoint()
    expect run_command("withdraw ch").stdout.contains("the run was interrupted")
    expect since.outgoing_calls("").is_empty()
  })
}

test "Ctrl-C that also ends the report's reader still exits with 3 if a store may publish" {
  with_release(() => {
    break_schedules("panels", :stall)
    process = start_command("run ch")
    wait_for_orders()
    process.close_output()
    process.signal(:int)
    expect finish(process).exit_code == 3
  })
}

test "a signal while it's asking what a crash left doesn't split the release" {
  signal: unix.SignalKind = each(:int, :term, :hup)
  with_release(() => {
    crash_while_waiting_for("panels")
    wait(3h)
    break_schedules("hondana", :stall)
    process = start_command("run ch")
    wait(5s)
    process.signal(signal)
    run = finish(process)
    expect run.exit_code == 2 and run.stderr.contains("stores may still publish")

    set_peer("hondana", :ok)
    expect run_command("run ch").exit_code == 0 and Peers.will_publish().size == 3
  })
}
