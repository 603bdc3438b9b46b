// These tests run the real main on a simulated machine.
import file_details
import io
import tasks
import time
import unix
import server/scenarios {
  Behavior, CommandResult, HostProcess, Peers, checkpoint, move_clock, read_file, remove_file,
  run_command, set_disk_fault, set_peer, set_peer_behavior, start_command, wait, write_file,
}
import ./scenes/helpers/edits { Edit, Mistake }
import ./scenes/helpers/expectations {
  expect_decision_at, expect_postponed_by_edit, expect_refused, expect_truthful,
}
import ./scenes/helpers/fake_stores
import ./scenes/helpers/sample { edit_release, write_release }
import ./scenes/helpers/saved_record {
  Decision, SavedOrder, Standing, edit_order_at, edit_orders, edit_record, saved_order, utc,
}
import ./scenes/helpers/saved_release {
  move_to_2020, two_orders_report, with_scheduled_release, with_two_orders,
}
import ./scenes/helpers/scene {
  Minutes, Patience, Stop, StoreIndex, Tenths, all_but_panels, everything, finish, finish_reviews,
  moment_of, on_disk, run_for, time_now, time_to_orders, wait_for_orders,
  wait_for_required_approvals, wait_until, with_release, with_release_out,
}
import ./scenes/helpers/troubles {
  Habits, Holdup, Retraction, break_schedules, crash_while_waiting_for, mend, reject_at,
}

with scenarios, Peers = fake_stores.new()

// ## The plan

test "plan shows each store's lead time and last chance to withdraw" {
  with_release(() => {
    wait(145m)
    expect run_command("plan ch") == CommandResult {
      stdout: """
        STORE    LANGUAGES  LEAD TIME  START BY              WITHDRAW BY
        hondana  ja         20m0s      2027-03-01T11:30:00Z  2027-03-01T12:00:00Z
        inkwell  en fr      26m0s      2027-03-01T11:24:00Z  2027-03-01T13:00:00Z  late
        panels   en         7m0s       2027-03-01T11:43:00Z  2027-03-01T13:30:00Z

        Reviews close    2027-03-01T11:50:00Z
        Decision due     2027-03-01T11:55:00Z
        Earliest cutoff  2027-03-01T12:00:00Z
        Release          2027-03-01T14:00:00Z

        """,
    }
  })
}

test "plan warns of a page that isn't there yet" {
  with_release(() => {
    remove_file("ch/en/2.png")
    run = run_command("plan ch")
    expect run.exit_code == 0
    expect run.stderr == "sameday: en isn't ready: can't read en/2.png: no such file or folder\n"
  })
}

test "a mistake in the plan is refused with its reason" {
  mistake = each(Mistake.all)
  with_release(() => {
    edit_release(mistake.from, mistake.to)
    run = run_command("plan ch")
    expect run.exit_code == 2 and run.stdout == ""
    expect run.stderr.contains(mistake.message)
  })
}

// ## Reviews

test "the stores review at the same time, and the run ends with the slowest" {
  with_release(() => {
    expect run_command("run ch").exit_code == 0
    expect time_now() == "09:30"
  })
}

test "a corrected page is resubmitted by itself" {
  with_release(() => {
    write_file("ch/ja/2.png", "a typo")
    process = start_command("run ch")
    wait(1h)
    expect process.stderr().contains("ja at hondana: rejected: a typo")

    since = checkpoint()
    write_file("ch/ja/2.png", "corrected")
    expect finish(process).exit_code == 0
    expect since.outgoing_calls("PUT /pages").map(call => call.body) == ["corrected"]
  })
}

test "a review that fails is resubmitted, and one that's rejected isn't" {
  with_release(() => {
    Peers.add_quirk("hondana", :fails_once)
    Peers.add_quirk("panels", :rejects_all)
    since = checkpoint()
    expect run_command("run ch").exit_code == 0
    submissions = since.outgoing_calls("PUT /submissions")
    expect submissions.count(call => call.peer == "hondana") == 2
    expect submissions.count(call => call.peer == "panels") == 1
    expect time_now() == "11:50"
  })
}

test "a page and a store that turn up late still make it" {
  with_release(() => {
    remove_file("ch/ja/1.png")
    set_peer("hondana", :down)
    process = start_command("run ch")
    wait(1h)
    write_file("ch/ja/1.png", "at last")
    wait(90m)
    set_peer("hondana", :ok)
    run = finish(process)
    expect run.exit_code == 0
    expect run.stderr.contains("ja at hondana: submitting later than its lead time")
  })
}

test "an edit just before the reviews close voids the approval" {
  with_release(() => {
    Peers.add_quirk("panels", :rejects_all)
    process = start_command("run ch")
    wait(170m - 100ms)
    write_file("ch/ja/1.png", "redrawn")
    run = finish(process)
    expect run.exit_code == 1 and run.stdout.contains("only a different page list is approved")
  })
}

test "a language loses its approval when one of its pages can no longer be read" {
  delay = each(21m, 170m - 100ms)
  with_release(() => {
    Peers.add_quirk("panels", :rejects_all)
    process = start_command("run ch")
    wait(delay)
    expect process.stderr().contains("ja at hondana: approved")

    since = checkpoint()
    remove_file("ch/ja/2.png")
    run = finish(process)
    expect run.exit_code == 1 and since.outgoing_calls("PUT /releases").is_empty()
    expect run.stdout.starts_with("tide-42 is postponed: no store approved ja in time.")
    expect run.stdout.contains("hondana  ja        can't read ja/2.png: no such file or folder\n")
  })
}

test "an optional language whose page can no longer be read is left out" {
  with_release(() => {
    Peers.add_quirk("panels", :rejects_all)
    process = start_command("run ch")
    wait_for_orders()
    expect process.stderr().contains("fr at inkwell: approved")

    remove_file("ch/fr/1.png")
    expect finish(process).exit_code == 0
    expect Peers.will_publish() == ["en at inkwell", "ja at hondana"]
  })
}

test "a store that approves a different page list hasn't approved" {
  with_release(() => {
    Peers.add_quirk("hondana", :drops_last_page)
    run = run_command("run ch")
    expect run.exit_code == 1 and run.stdout.contains("only a different page list is approved")
  })
}

test "an approval that's taken back no longer counts, but one outlasts an outage" {
  with_release(() => {
    process = start_command("run ch")
    wait_for_required_approvals()
    Peers.add_quirk("hondana", :rejects_all)
    set_peer("panels", :down)
    run = finish(process)
    expect run.exit_code == 1 and run.stdout.contains("hondana  ja        rejected: a typo")
    expect run.stdout.contains("panels   en        approved")
  })
}

// Has the only store for ja approve it, and then answer each poll with this.
fn expect_approval_lost_to(body: Text) {
  with_release(() => {
    process = start_command("run ch")
    wait_for_required_approvals()
    expect process.stderr().contains("ja at hondana: approved")

    since = checkpoint()
    set_peer_behavior("hondana", Behavior { path: "/submissions", response: :status(200), body })
    expect finish(process).exit_code == 1 and since.outgoing_calls("PUT /releases").is_empty()
  })
}

test "a rejection whose reason is null takes an approval back" {
  expect_approval_lost_to(`{"state":"rejected","reason":null}`)
}

test "any state but approved takes an approval back, whatever else the reply has" {
  state = each("rejected", "failed", "in_review", "needs_pages", "revoked")
  rest = each("", `,"reason":null`, `,"reason":{"code":7}`, `,"reason":"x","missing":3`)
  expect_approval_lost_to("\{\"state\":\"{state}\"{rest}\}")
}

test "a page that comes back doesn't revive an approval that was taken back meanwhile" {
  with_release(() => {
    process = start_command("run ch")
    wait_for_required_approvals()
    remove_file("ch/ja/2.png")
    wait(20m)
    Peers.add_quirk("hondana", :rejects_all)
    wait(1h)

    since = checkpoint()
    set_peer("hondana", :slow(1s))  // Reading the pages is quicker than asking the store again.
    write_file("ch/ja/2.png", "page ja/2")
    run = finish(process)
    expect run.exit_code == 1 and since.outgoing_calls("PUT /releases").is_empty()
    expect run.stdout.contains("hondana  ja        rejected: a typo")
  })
}

test "an approval counts again once its page is back, even if the store is down by then" {
  with_release(() => {
    process = start_command("run ch")
    wait_for_required_approvals()
    remove_file("ch/ja/2.png")
    set_peer("hondana", :down)
    wait(1h)
    write_file("ch/ja/2.png", "page ja/2")
    wait(15m)
    expect Peers.will_publish() == ["en at inkwell", "en at panels", "fr at inkwell"]

    set_peer("hondana", :ok)
    expect finish(process).exit_code == 0 and Peers.will_publish() == everything
  })
}

test "an approval in the last seconds is heard, however seldom it polls" {
  with_release(() => {
    wait(155m - 5s)
    expect run_command("run ch").exit_code == 0
    expect Peers.will_publish() == ["en at panels", "ja at hondana"]
  })
}

test "an upload may take the store's whole upload time" {
  with_release(() => {
    set_peer_behavior("hondana", Behavior { path: "/pages", response: :slow(5m) })
    since = checkpoint()
    run = run_command("run ch")
    expect run.exit_code == 0 and not run.stderr.contains("later than its lead time")
    expect since.outgoing_calls("PUT /pages").count(call => call.peer == "hondana") == 2
  })
}

test "the report says why a store couldn't be reached" {
  with_release(() => {
    set_peer("hondana", :down)
    run = run_command("run ch")
    expect run.exit_code == 1 and run.stdout.contains("connection refused")
  })
}

test "nothing is sent if a store's token is missing" {
  with_release(() => {
    remove_file("ch/tokens/panels")
    since = checkpoint()
    run = run_command("run ch")
    expect run.exit_code == 2 and run.stderr.contains("can't call panels")
    expect since.outgoing_calls("").is_empty()
  })
}

// ## The decision

test "when every store approves, each is scheduled for its own territories" {
  with_release(() => {
    run = run_command("run ch")
    expect run.exit_code == 0 and Peers.will_publish() == everything
    expect run.stdout == """
      tide-42 goes ahead at 2027-03-01T14:00:00Z.

      TERRITORY  RELEASE TIME             WHERE
      US         2027-03-01 09:00:00 EST  en at inkwell, en at panels
      FR         2027-03-01 15:00:00 CET  en at inkwell, fr at inkwell
      JP         2027-03-01 23:00:00 JST  ja at hondana

      STORE    LANGUAGE  STATE
      hondana  ja        scheduled
      inkwell  en        scheduled
      inkwell  fr        scheduled
      panels   en        scheduled

      No unconfirmed withdrawals.

      """
  })
}

test "a store that hangs doesn't hold up a release that can do without it" {
  with_release(() => {
    set_peer("inkwell", :stall)
    run = run_command("run ch")
    expect run.exit_code == 0 and Peers.will_publish() == ["en at panels", "ja at hondana"]
    expect run.stdout.contains("FR         none\n") and time_now() == "11:50"
  })
}

test "without an approval for a required language, no store is told to publish" {
  with_release(() => {
    Peers.add_quirk("hondana", :rejects_all)
    since = checkpoint()
    run = run_command("run ch")
    expect run.exit_code == 1 and since.outgoing_calls("PUT /releases").is_empty()
    expect run.stdout.starts_with("tide-42 is postponed: no store approved ja in time.")
  })
}

test "a run that starts after the reviews close calls nobody" {
  with_release(() => {
    wait(170m)
    since = checkpoint()
    expect run_command("run ch").exit_code == 1 and since.outgoing_calls("").is_empty()
  })
}

test "if a required store refuses or garbles its schedule, all of them are withdrawn" {
  quirk: fake_stores.Quirk = each(:refuses_schedules, :schedules_early)
  with_release(() => {
    Peers.add_quirk("hondana", quirk)
    run = run_command("run ch")
    expect run.exit_code == 1 and Peers.will_publish().is_empty()
    expect run.stdout.count("withdrawn") == 4
  })
}

test "a spare store that schedules an earlier moment is withdrawn without waiting for the others" {
  with_release(() => {
    Peers.add_quirk("panels", :schedules_early)
    break_schedules("hondana", :status(500))
    process = start_command("run ch")
    wait_for_orders()
    expect Peers.will_publish() == ["en at inkwell", "fr at inkwell"]

    set_peer("hondana", :ok)
    expect finish(process).exit_code == 0
  })
}

test "a store that scheduled other terms and won't withdraw them is reported" {
  (store, listing) = each(("panels", "en at panels"), ("hondana", "ja at hondana"))
  with_release(() => {
    Peers.add_quirk(store, :schedules_early)
    Peers.add_quirk(store, :fails_withdrawals)
    run = run_command("run ch")
    expect run.exit_code == 3 and Peers.will_publish().has(listing)
    expect run.stdout.contains("{listing} may publish on terms that it wasn't given")
    expect run.stdout.contains("goes ahead") == (store == "panels")
    expect_truthful(run)

    // The record remembers it too.
    expect run_command("withdraw ch --force").stdout.contains("{listing} may publish on terms")
  })
}

test "a store that scheduled other terms is asked again until it withdraws them" {
  with_release(() => {
    Peers.add_quirk("panels", :schedules_early)
    Peers.add_quirk("panels", :fails_withdrawals)
    process = start_command("run ch")
    wait(1h)
    Peers.drop_quirk("panels", :fails_withdrawals)
    expect finish(process).exit_code == 0
    expect Peers.will_publish() == ["en at inkwell", "fr at inkwell", "ja at hondana"]
  })
}

test "a store that scheduled an earlier moment is asked again while the decision waits" {
  with_release(() => {
    Peers.add_quirk("hondana", :schedules_early)  // So it takes a withdrawal only until 11:00.
    Peers.add_quirk("hondana", :fails_withdrawals)
    break_schedules("panels", :status(500))
    process = start_command("run ch")
    wait(35m)
    Peers.drop_quirk("hondana", :fails_withdrawals)
    wait_until("11:30:00")
    set_peer("panels", :ok)
    expect finish(process).exit_code == 1 and Peers.will_publish().is_empty()
  })
}

test "a required store that goes silent postpones the release before the earliest cutoff" {
  with_release(() => {
    break_schedules("hondana", :stall)
    process = start_command("run ch")
    wait(175m + 1s)
    expect Peers.will_publish().is_empty() and process.stderr().contains("is postponed")

    run = finish(process)
    expect run.exit_code == 3 and time_now() == "12:00"
    expect run.stdout.contains("ja at hondana may publish in JP at 2027-03-01T14:00:00Z")
  })
}

test "an order is tried again for as long as a store is only in trouble" {
  holdup: Holdup = each(:error, :overloaded, :rate_limited, :hangs_up, :silent, :acts_late)
  with_release(() => {
    holdup.start("hondana")
    process = start_command("run ch")
    wait_until("11:54:00")
    set_peer("hondana", :ok)
    expect finish(process).exit_code == 0 and Peers.will_publish() == everything
  })
}

test "a withdrawal is tried again until the store's own cutoff" {
  with_release(() => {
    break_schedules("inkwell", :late(1s))
    process = start_command("run ch")
    wait(235m)
    set_peer("inkwell", :ok)
    expect finish(process).exit_code == 0
    expect Peers.will_publish() == ["en at panels", "ja at hondana"]
  })
}

test "nothing is scheduled unless the record can be saved" {
  with_release(() => {
    process = start_command("run ch")
    wait(1m)
    set_disk_fault(:full)
    expect finish(process).exit_code == 2 and Peers.will_publish().is_empty()
  })
}

test "of two runs at once, one does the work" {
  with_release(() => {
    runs = tasks.map_index(2, _ => run_command("run ch"))
    expect runs.map(run => run.exit_code).sorted() == [0, 2] and Peers.will_publish() == everything
    expect runs.any(run => run.stderr.contains("another run is working on this release"))
  })
}

test "a withdrawal can't overlap a run that's still deciding" {
  with_release(() => {
    break_schedules("panels", :status(500))
    process = start_command("run ch")
    wait_for_orders()
    set_peer("panels", :ok)
    refused = run_command("withdraw ch --force")
    expect refused.exit_code == 2 and refused.stderr.contains("another run is working")
    expect finish(process).exit_code == 0 and Peers.will_publish() == everything
  })
}

// ## Running again

test "a second run reports the release again, and calls nobody" {
  with_release(() => {
    first = run_command("run ch")
    since = checkpoint()
    second = run_command("run ch")
    expect second.exit_code == 0 and second.stdout == first.stdout
    expect since.outgoing_calls("").is_empty()
  })
}

test "a second run won't pass off what's scheduled as a plan that has changed" {
  change = each(0..4)
  with_release(() => {
    expect run_command("run ch").exit_code == 0
    match change {
      0 => edit_release("T23:00", "T23:30")
      1 => edit_release(`["US", "FR"]`, `["US"]`)
      2 => edit_release("tide-42", "tide-43")
      else => write_file("ch/en/1.png", "redrawn")
    }

    since = checkpoint()
    expect run_command("run ch").exit_code == 2 and since.outgoing_calls("").is_empty()
  })
}

test "a second run won't go ahead without a language that has become required" {
  was_killed = each(false, true)
  with_release(() => {
    if was_killed {
      crash_while_waiting_for("inkwell")
      wait(140m)  // The reviews have closed, so there's no new attempt.
    } else {
      Peers.add_quirk("inkwell", :rejects_all)
      expect run_command("run ch").exit_code == 0
    }

    expect Peers.will_publish() == ["en at panels", "ja at hondana"]
    edit_release(`"required": false`, `"required": true`)
    run = run_command("run ch")
    if was_killed {
      expect run.stdout.starts_with("tide-42 is postponed: no store confirmed the schedule for fr.")
      expect run.exit_code == 1 and Peers.will_publish().is_empty()
    } else {
      expect run.exit_code == 2 and run.stdout == "" and run.stderr.contains("Withdraw that first")
      expect Peers.will_publish() == ["en at panels", "ja at hondana"]
    }
  })
}

test "a page that's edited or lost between runs doesn't go ahead on its old approval" {
  was_killed = each(false, true)
  is_lost = each(false, true)
  with_release(() => {
    if was_killed { crash_while_waiting_for("panels") } else { _ = run_command("run ch") }
    wait(140m)
    if is_lost { remove_file("ch/ja/1.png") } else { write_file("ch/ja/1.png", "redrawn") }

    expect run_command("run ch").exit_code == if was_killed { 1 } else { 2 }
    expect Peers.will_publish() == if was_killed { [] } else { everything }
  })
}

test "after a crash, the release goes ahead if enough orders arrived, even past the cutoff" {
  delay = each(0s, 147m, 3h)
  with_release(() => {
    crash_while_waiting_for("panels")
    wait(delay)
    expect run_command("run ch").exit_code == 0
    expect Peers.will_publish() == ["en at inkwell", "fr at inkwell", "ja at hondana"]
  })
}

test "after a crash with too few orders, it withdraws them and starts again" {
  with_release(() => {
    crash_while_waiting_for("hondana")
    since = checkpoint()
    expect run_command("run ch").exit_code == 0 and Peers.will_publish() == everything
    expect since.outgoing_calls("DELETE").size == 4
      and since.outgoing_calls("PUT /pages").is_empty()
  })
}

test "after a crash and a move to a later moment, nothing stays scheduled for the old one" {
  with_release(() => {
    crash_while_waiting_for("panels")
    edit_release("T23:00", "T23:30")
    Peers.agree_on("2027-03-01T14:30:00Z")
    expect run_command("run ch").exit_code == 0 and Peers.will_publish() == everything
  })
}

test "a withdrawal that comes too late is reported, and blocks a new attempt" {
  with_release(() => {
    crash_while_waiting_for("hondana")
    wait(4h)
    edit_release("03-01T23", "03-08T23")
    for _ in 0..2 {
      run = run_command("run ch")
      expect run.exit_code == 3 and run.stdout.count("the store says that it's too late") == 3
    }
  })
}

test "an order that may still stand blocks a new attempt, even with hours to spare" {
  with_release(() => {
    expect run_command("run ch").exit_code == 0
    edit_release(`"name": "panels"`, `"name": "other"`)
    write_file("ch/tokens/other", "token")
    expect run_command("withdraw ch").exit_code == 3

    since = checkpoint()
    run = run_command("run ch")
    expect run.exit_code == 3 and run.stdout.contains("en at panels may publish in US")
    expect since.outgoing_calls("").is_empty()
  })
}

test "a second run retries an unconfirmed withdrawal, whichever way the first decided" {
  went_ahead = each(true, false)
  with_release(() => {
    Peers.add_quirk(if went_ahead { "panels" } else { "hondana" }, :refuses_schedules)
    Peers.add_quirk("panels", :fails_withdrawals)
    process = start_command("run ch")
    wait_until("12:00:00")  // It's too late for a new attempt, but not for a withdrawal at panels.
    process.signal(:int)
    expect finish(process).exit_code == 3

    Peers.drop_quirk("panels", :fails_withdrawals)
    since = checkpoint()
    run = run_command("run ch")
    expect run.exit_code == if went_ahead { 0 } else { 1 }
    expect since.outgoing_calls("DELETE").map(call => call.peer) == ["panels"]
    expect_truthful(run)
  })
}

test "after a crash, a spare store that's silent doesn't keep the others from being asked" {
  with_release(() => {
    crash_while_waiting_for("inkwell")
    break_schedules("inkwell", :stall)
    run = run_command("run ch")
    expect run.exit_code == 3 and run.stdout.starts_with("tide-42 goes ahead")
    expect Peers.will_publish() == ["en at panels", "ja at hondana"]
  })
}

test "after a crash and a move to another day, a silent store doesn't delay the withdrawals" {
  with_release(() => {
    crash_while_waiting_for("panels")
    edit_release("03-01T23", "03-02T23")
    break_schedules("panels", :stall)
    process = start_command("run ch")
    wait(1s)
    expect Peers.will_publish().is_empty()
    expect finish(process).exit_code == 3
  })
}

test "a folder whose orders were all withdrawn is still refused for another chapter" {
  command = each("run ch", "withdraw ch")
  with_release(() => {
    expect run_command("run ch").exit_code == 0 and run_command("withdraw ch").exit_code == 0
    edit_release("tide-42", "tide-43")
    refused = run_command(command)
    expect refused.exit_code == 2 and refused.stderr.contains("this folder is for tide-42")
  })
}

test "a damaged record isn't taken for an empty one" {
  with_release(() => {
    write_file("ch/state/record.json", `{"chapter":`)
    run = run_command("run ch")
    expect run.exit_code == 2 and run.stderr.contains("can't read the record")
  })
}

test "a saved release is reported again, however release.json is laid out" {
  with_scheduled_release(() => {
    run = run_command("run ch")
    expect run.exit_code == 0
    expect run.stdout == """
      tide-42 goes ahead at 2099-03-01T14:00:00Z.

      TERRITORY  RELEASE TIME             WHERE
      US         2099-03-01 09:00:00 EST  en at inkwell
      FR         2099-03-01 15:00:00 CET  en at inkwell

      STORE    LANGUAGE  STATE
      inkwell  en        scheduled

      No unconfirmed withdrawals.

      """
  })
}

test "a saved release is refused after a new date, a lost territory or another page" {
  change = each(0..3)
  with_scheduled_release(() => {
    match change {
      0 => edit_release("03-01T23", "03-02T23")
      1 => edit_release(`["US", "FR"]`, `["US"]`)
      else => edit_release(`"1.png"`, `"1.png", "2.png"`)
    }

    run = run_command("run ch")
    expect run.exit_code == 2 and run.stdout == "" and run.stderr.contains("changed")
  })
}

test "plan shows the new date, whatever was scheduled" {
  with_scheduled_release(() => {
    edit_release("03-01T23", "03-02T23")
    expect run_command("plan ch") == CommandResult {
      stdout: """
        STORE    LANGUAGES  LEAD TIME  START BY              WITHDRAW BY
        inkwell  en         6h5m0s     2099-03-02T07:15:00Z  2099-03-02T13:30:00Z

        Reviews close    2099-03-02T13:20:00Z
        Decision due     2099-03-02T13:25:00Z
        Earliest cutoff  2099-03-02T13:30:00Z
        Release          2099-03-02T14:00:00Z

        """,
    }
  })
}

// ## Deadlines

test "after a crash, a store that won't answer doesn't delay the decision" {
  (start, due) = each(("09:40:00", "11:55:00"), ("11:50:00", "11:55:00"), ("11:58:00", "11:59:00"))
  holdup: Holdup = each(:error, :rate_limited, :silent)
  with_release(() => {
    crash_while_waiting_for("hondana")
    holdup.start("hondana")
    wait_until(start)
    process = start_command("run ch")
    expect_decision_at(process, due, published: [])

    run = finish(process)
    expect run.exit_code == 3 and run.stdout.contains("no store confirmed the schedule for ja")
  })
}

test "after a crash and the earliest cutoff, a store gets 30 seconds to answer" {
  with_release(() => {
    crash_while_waiting_for("panels")
    break_schedules("panels", :stall)
    wait_until("12:30:00")
    process = start_command("run ch")
    expect_decision_at(process, "12:30:30", ["en at inkwell", "fr at inkwell", "ja at hondana"])
    expect finish(process).stdout.starts_with("tide-42 goes ahead")
  })
}

test "after a crash and its cutoff, a store's brief outage doesn't split a whole release" {
  holdup = each(Holdup.all)
  with_release(() => {
    crash_while_waiting_for("panels")
    wait_until("12:30:00")
    holdup.start("hondana")
    since = checkpoint()
    run = run_command("run ch")
    expect since.outgoing_calls("DELETE").is_empty()
    expect run.exit_code == 2 and run.stdout == "" and run.stderr.contains("withdraw --force")

    set_peer("hondana", :ok)
    expect run_command("run ch").exit_code == 0
    expect Peers.will_publish() == ["en at inkwell", "fr at inkwell", "ja at hondana"]
  })
}

test "the decision goes by the earliest cutoff and the margin, whichever store is silent" {
  holdup: Holdup = each(:error, :rate_limited, :silent)
  with_release(() => {
    edit_release(`"cutoff": "30m"`, `"cutoff": "3h"`)
    edit_release(`"poll_every": "10m"`, `"poll_every": "1h", "margin": "7m"`)
    holdup.start("hondana")
    process = start_command("run ch")
    expect_decision_at(process, "10:53:00", published: [])
    expect finish(process).exit_code == 3
  })
}

test "a clock that jumps past the deadline brings the decision within the margin" {
  with_release(() => {
    break_schedules("hondana", :status(500))
    process = start_command("run ch")
    wait_for_orders()
    move_clock(145m)  // It's now 11:56.
    wait(1m)
    expect Peers.will_publish().is_empty() and process.stderr().contains("is postponed")
    expect finish(process).exit_code == 3
  })
}

test "a machine that sleeps from the reviews until after the deadline sends no order" {
  with_release(() => {
    process = start_command("run ch")
    wait_for_required_approvals()
    since = checkpoint()
    move_clock(155m)
    run = finish(process)
    expect run.exit_code == 1 and since.outgoing_calls("PUT /releases").is_empty()
  })
}

// ## A disk that fails

// Runs until the orders are out and `store` is holding up the decision, and then fills the disk.
fn fill_disk_while_waiting_for(store: Str) -> HostProcess {
  break_schedules(store, :status(500))
  process = start_command("run ch")
  wait_for_orders()
  set_disk_fault(:full)
  set_peer(store, :ok)
  process
}

test "a release that can't be saved exits with 4, and the next run finds it whole" {
  with_release(() => {
    first = finish(fill_disk_while_waiting_for("panels"))
    expect first.exit_code == 4 and first.stderr.contains("can't save the record")
    expect first.stdout.starts_with("tide-42 goes ahead") and Peers.will_publish() == everything

    set_disk_fault(:ok)
    since = checkpoint()
    second = run_command("run ch")
    expect second.exit_code == 0 and second.stdout == first.stdout
    expect since.outgoing_calls("").size
      == since.outgoing_calls("GET /releases").size + since.outgoing_calls("GET /submissions").size
  })
}

test "a postponement that can't be saved is still withdrawn, and exits with 4" {
  with_release(() => {
    Peers.add_quirk("hondana", :refuses_schedules)
    run = finish(fill_disk_while_waiting_for("panels"))
    expect run.exit_code == 4 and run.stdout.starts_with("tide-42 is postponed")
    expect Peers.will_publish().is_empty()

    set_disk_fault(:ok)
    expect run_command("withdraw ch").exit_code == 0
  })
}

test "the last save is the one that counts for the exit code" {
  is_full_at_end = each(true, false)
  with_release(() => {
    Peers.add_quirk("hondana", :refuses_schedules)
    Peers.add_quirk("inkwell", :fails_withdrawals)
    process = if is_full_at_end {
      start_command("run ch")
    } else {
      fill_disk_while_waiting_for("panels")
    }

    wait_until("10:00:00")
    set_disk_fault(if is_full_at_end { :full } else { :ok })
    Peers.drop_quirk("inkwell", :fails_withdrawals)
    expect finish(process).exit_code == if is_full_at_end { 4 } else { 1 }
  })
}

test "an unconfirmed withdrawal exits with 3 even if the record can't be saved" {
  with_release(() => {
    Peers.add_quirk("hondana", :refuses_schedules)
    Peers.add_quirk("inkwell", :fails_withdrawals)
    run = finish(fill_disk_while_waiting_for("panels"))
    expect run.exit_code == 3 and run.stderr.contains("can't save the record")
    expect_truthful(run)
  })
}

test "a disk that hangs doesn't hold a postponement past the cutoff" {
  with_release(() => {
    break_schedules("inkwell", :status(500))
    break_schedules("panels", :status(500))
    process = start_command("run ch")
    wait_for_orders()
    set_disk_fault(:stalled("ch"))
    wait_until("11:59:00")
    expect Peers.will_publish().is_empty()

    set_disk_fault(:ok)
    expect_truthful(finish(process))
  })
}

type Mount = folder | plan | record | required_page | optional_page

table Mount.path(self) -> Text {
  :folder        => "ch"
  :plan          => "ch/release.json"
  :record        => "ch/state"
  :required_page => "ch/ja/1.png"
  :optional_page => "ch/fr/1.png"
}

test "whichever file hangs while orders are out, the run acts before the earliest cutoff" {
  mount = each(Mount.all)
  was_killed = each(false, true)
  with_release(() => {
    if was_killed { crash_while_waiting_for("hondana") }

    // A run reads its plan and its record before it starts, and its pages before it asks a store.
    is_page = mount is :required_page | :optional_page
    if was_killed and is_page { set_disk_fault(:stalled(mount.path())) }

    break_schedules("hondana", :status(500))
    process = start_command("run ch")
    wait_for_orders()
    set_disk_fault(:stalled(mount.path()), optional: is_page)
    wait_until("11:59:00")
    is_undecided = was_killed and mount is :folder | :plan
    if is_undecided {
      // As for any change after a crash, it stops and says that the stores may still publish.
      expect process.stderr().contains("stores may still publish")
    } else {
      expect Peers.will_publish().is_empty()
    }

    set_disk_fault(:ok)
    expect_truthful(finish(process))
  })
}

test "after a crash, a page that hangs doesn't delay the decision past the earliest cutoff" {
  with_release(() => {
    crash_while_waiting_for("hondana")
    wait_until("11:59:40")
    set_disk_fault(:stalled("ch/fr/1.png"))
    process = start_command("run ch")
    expect_decision_at(process, "11:59:50", published: [])
    expect finish(process).exit_code == 1
  })
}

// ## Withdrawing by hand

test "a release can be withdrawn, and scheduled again for the same moment" {
  with_release(() => {
    expect run_command("withdraw ch").exit_code == 0
    expect run_command("run ch").exit_code == 0

    withdrawal = run_command("withdraw ch")
    expect withdrawal.exit_code == 0 and Peers.will_publish().is_empty()
    expect withdrawal.stdout.starts_with("tide-42 is postponed: it was withdrawn by hand.")
    expect run_command("run ch").exit_code == 0 and Peers.will_publish() == everything
  })
}

test "past the earliest cutoff, it takes --force to split a release" {
  with_release(() => {
    expect run_command("run ch").exit_code == 0
    wait(151m)
    expect run_command("withdraw ch").exit_code == 2 and Peers.will_publish() == everything

    forced = run_command("withdraw ch --force")
    expect forced.exit_code == 3 and Peers.will_publish() == ["ja at hondana"]
    expect forced.stdout.contains("ja at hondana may publish in JP")
  })
}

test "after a crash too, it takes --force once a store is past its cutoff" {
  with_release(() => {
    crash_while_waiting_for("panels")
    wait_until("12:00:01")
    since = checkpoint()
    refused = run_command("withdraw ch")
    expect refused.exit_code == 2 and since.outgoing_calls("").is_empty()
    expect refused.stderr.contains("the cutoff for ja at hondana was 2027-03-01T12:00:00Z")

    forced = run_command("withdraw ch --force")
    expect forced.exit_code == 3 and Peers.will_publish() == ["ja at hondana"]
    expect_truthful(forced)
  })
}

test "up to the earliest cutoff, a withdrawal needs no --force" {
  was_killed = each(false, true)
  with_release(() => {
    if was_killed { crash_while_waiting_for("panels") } else { _ = run_command("run ch") }
    wait_until("11:59:59")
    expect run_command("withdraw ch").exit_code == 0 and Peers.will_publish().is_empty()
  })
}

test "the cutoff of a store that was left out doesn't call for --force" {
  with_release(() => {
    edit_release(`"cutoff": "30m"`, `"cutoff": "3h"`)
    Peers.add_quirk("panels", :refuses_schedules)
    expect run_command("run ch").exit_code == 0
    wait_until("11:30:00")
    expect run_command("withdraw ch").exit_code == 0 and Peers.will_publish().is_empty()
  })
}

test "a postponement's withdrawals are retried past a cutoff without --force" {
  with_release(() => {
    expect run_command("run ch").exit_code == 0
    Peers.add_quirk("hondana", :fails_withdrawals)
    expect run_command("withdraw ch").exit_code == 3 and time_now() == "12:00"

    wait(1m)
    since = checkpoint()
    expect run_command("withdraw ch").exit_code == 3
    expect since.outgoing_calls("DELETE").map(call => call.peer) == ["hondana"]
  })
}

test "nothing is withdrawn by hand unless the postponement can be saved" {
  with_release(() => {
    expect run_command("run ch").exit_code == 0
    set_disk_fault(:full)
    withdrawal = run_command("withdraw ch")
    expect withdrawal.exit_code == 2 and withdrawal.stderr.contains("nothing was withdrawn")
    expect Peers.will_publish() == everything
  })
}

test "a store that's taken out of the plan is still owed its withdrawal" {
  with_release(() => {
    expect run_command("run ch").exit_code == 0
    edit_release(`"name": "panels"`, `"name": "other"`)
    write_file("ch/tokens/other", "token")
    withdrawal = run_command("withdraw ch")
    expect withdrawal.exit_code == 3
      and withdrawal.stdout.contains("en at panels may publish in US")

    edit_release(`"name": "other"`, `"name": "panels"`)
    expect run_command("withdraw ch").exit_code == 0 and Peers.will_publish().is_empty()
  })
}

// ## Withdrawing without a token

test "withdraw takes down the other stores' orders when one's token is missing" {
  command = each("withdraw ch", "withdraw ch --force")
  with_release_out(() => {
    remove_file("ch/tokens/panels")
    expect run_command(command).exit_code == 3 and Peers.will_publish() == ["en at panels"]
  })
}

test "with no tokens, each withdrawal is reported as unconfirmed, and run still refuses" {
  with_two_orders(() => {
    for store in ["hondana", "inkwell"] { remove_file("ch/tokens/{store}") }
    withdrawal = run_command("withdraw ch")
    expect withdrawal.exit_code == 3
    expect withdrawal.stdout == """
      tide-42 is postponed: it was withdrawn by hand.

      TERRITORY  RELEASE TIME  WHERE
      JP         none          perhaps ja at hondana
      US         none          perhaps en at inkwell

      STORE    LANGUAGE  STATE
      hondana  ja        withdrawal unconfirmed
      inkwell  en        withdrawal unconfirmed

      UNCONFIRMED WITHDRAWALS
      ja at hondana may publish in JP at 2099-03-01T14:00:00Z
        id      a-hondana.ja
        cutoff  2099-03-01T12:00:00Z
        reason  the store's token can't be read
      en at inkwell may publish in US at 2099-03-01T14:00:00Z
        id      a-inkwell.en
        cutoff  2099-03-01T13:30:00Z
        reason  the store's token can't be read

      """

    refused = run_command("run ch")
    expect refused.exit_code == 2 and refused.stdout == "" and refused.stderr.contains("token")
  })
}

test "past a cutoff, withdraw needs --force even if that store's token is missing" {
  with_two_orders(() => {
    move_to_2020()
    remove_file("ch/tokens/hondana")
    refused = run_command("withdraw ch")
    expect refused.exit_code == 2 and refused.stdout == "" and refused.stderr.contains("--force")
  })
}

test "with nothing ever scheduled, withdraw needs no token" {
  with_two_orders(() => {
    remove_file("ch/state/record.json")
    remove_file("ch/tokens/inkwell")
    withdrawal = run_command("withdraw ch")
    expect withdrawal.exit_code == 0
    expect withdrawal.stdout == """
      tide-42 is postponed: nothing was ever scheduled.

      TERRITORY  RELEASE TIME  WHERE
      JP         none
      US         none

      STORE    LANGUAGE  STATE
      hondana  ja        not scheduled
      inkwell  en        not scheduled

      No unconfirmed withdrawals.

      """
  })
}

type BadToken = missing | empty | two_lines | not_text | folder

fn BadToken.give_to(self, store: Str) {
  path = "ch/tokens/{store}"
  match self {
    :missing => remove_file(path)
    :empty => write_file(path, "")
    :two_lines => write_file(path, "one\ntwo\n")
    :not_text => write_file(path, [0xff, 0])
    :folder => {
      remove_file(path)
      write_file("{path}/token", "t")
    }
  }
}

test "whichever tokens are unusable, withdraw takes down all the rest, and the others refuse" (
  tokens: [BadToken?; 3],
  is_panels_left_out: Bool,
) {
  set_time_limit(120s)
  with_release(() => {
    if is_panels_left_out { Peers.add_quirk("panels", :refuses_schedules) }
    expect run_command("run ch").exit_code == 0
    var shut_out = List<Text>()
    for index, store in sample.store_names {
      if tokens[index] is some(bad) {
        bad.give_to(store)
        shut_out.push(store)
      }
    }

    left = Peers.will_publish().filter(listing => shut_out.any(store => listing.ends_with(store)))
    since = checkpoint()
    if not shut_out.is_empty() {
      for command in ["run ch", "amend ch"] { expect run_command(command).exit_code == 2 }
      expect since.outgoing_calls("").is_empty()
    }

    withdrawal = run_command("withdraw ch")
    expect Peers.will_publish() == left and time_now() == "09:30"
    expect withdrawal.exit_code == if left.is_empty() { 0 } else { 3 }
    expect withdrawal.stdout.count("reason  the store's token can't be read\n") == left.size
    expect since.outgoing_calls("").all(call => not shut_out.has(call.peer))
    expect_truthful(withdrawal)

    on_disk(() => io.remove_tree("ch/tokens"))
    write_release()
    expect run_command("withdraw ch").exit_code == 0 and Peers.will_publish().is_empty()
  })
}

// ## Correcting a cutoff

test "a cutoff that's corrected to one that has passed calls for --force" {
  with_release(() => {
    edit_release(`"cutoff": "2h"`, `"cutoff": "20m"`)
    expect run_command("run ch").exit_code == 0
    wait_until("12:30:00")
    edit_release(`"cutoff": "20m"`, `"cutoff": "2h"`)

    saved = read_file("ch/state/record.json")
    refused = run_command("withdraw ch")
    expect Peers.will_publish() == everything and read_file("ch/state/record.json") == saved
    expect refused.exit_code == 2 and refused.stdout == "" and refused.stderr.contains("--force")
    expect refused.stderr.contains("the cutoff for ja at hondana was 2027-03-01T12:00:00Z")
  })
}

// hondana's real cutoff is at 12:00. release.json has that either before or after its correction.
type Correction = lengthened | shortened

type AroundNoon = Int where -30 <= it < 30  // In minutes.

fn Correction.make_after(self, send_orders: fn()) {
  (right, wrong) = (`"cutoff": "2h"`, `"cutoff": "20m"`)
  if self is :lengthened { edit_release(right, wrong) }
  send_orders()
  if self is :lengthened { edit_release(wrong, right) } else { edit_release(right, wrong) }
}

test "however a cutoff is corrected, withdraw takes down all of a release or none" (
  correction: Correction,
  minutes: AroundNoon,
  was_killed: Bool,
  new_date: Bool?,  // Whether it's a later one.
) {
  set_time_limit(120s)
  with_release(() => {
    correction.make_after(() => {
      if was_killed { crash_while_waiting_for("panels") } else { _ = run_command("run ch") }
    })

    if new_date is some(is_later) {
      edit_release("T23:00", if is_later { "T23:59" } else { "T20:00" })
    }

    wait(moment_of("12:00:30") + 1m * minutes - Clock.now())
    scheduled = Peers.will_publish()
    withdrawal = run_command("withdraw ch")
    if minutes < 0 {
      expect withdrawal.exit_code == 0 and Peers.will_publish().is_empty()
    } else {
      expect withdrawal.exit_code == 2 and Peers.will_publish() == scheduled
      expect withdrawal.stderr.contains("the cutoff for ja at hondana was 2027-03-01T12:00:00Z")
      expect run_command("withdraw ch --force").stdout.contains("cutoff  2027-03-01T12:00:00Z")
    }
  })
}

test "however a cutoff is corrected, a run in doubt postpones before it and never after" (
  correction: Correction,
  minutes: AroundNoon,
  holdup: Holdup,
) {
  set_time_limit(120s)
  with_release(() => {
    correction.make_after(() => crash_while_waiting_for("panels"))
    wait(moment_of("12:00:30") + 1m * minutes - Clock.now())
    holdup.start("hondana")
    process = start_command("run ch")
    if minutes < 0 {
      wait_until("11:59:59")
      expect process.stderr().contains("is postponed")

      // A store that acts late does so on its withdrawal too.
      expect Peers.will_publish() == if holdup is :acts_late { [] } else { ["ja at hondana"] }
    } else {
      expect process.wait_for_exit(31s) == 2 and Peers.will_publish().size == 3
    }

    process.signal(:kill)
  })
}

test "a cutoff that's corrected while orders are out postpones before it and never after" (
  minutes: AroundNoon,
) {
  set_time_limit(120s)
  with_release(() => {
    finish_reviews()
    edit_release(`"cutoff": "2h"`, `"cutoff": "20m"`)
    break_schedules("panels", :status(500))
    wait(moment_of("11:50:30") + 1m * minutes - Clock.now())
    process = start_command("run ch")
    wait(1m)
    edit_release(`"cutoff": "20m"`, `"cutoff": "2h"`)
    set_peer("panels", :ok)

    // It sees the change at its next poll, which is 30 seconds after noon if `minutes` is 0.
    run = finish(process)
    if minutes < 0 { return expect_postponed_by_edit(run) }
    expect run.exit_code == 2 and Peers.will_publish().size == 3
    expect run_command("run ch").exit_code == 0 and Peers.will_publish().size == 3
  })
}

test "the report gives a cutoff that was corrected during the run" {
  was_decided = each(false, true)
  with_release(() => {
    Peers.add_quirk("panels", :fails_withdrawals)
    if was_decided {
      Peers.add_quirk("panels", :refuses_schedules)
    } else {
      break_schedules("panels", :status(500))
    }

    process = start_command("run ch")
    wait_for_orders()
    edit_release(`"cutoff": "30m"`, `"cutoff": "45m"`)
    expect finish(process).stdout.contains("cutoff  2027-03-01T13:15:00Z")
  })
}

test "a withdrawal is retried until the recorded cutoff, however that's corrected" {
  (correction, end) = each((Correction.lengthened, "13:40"), (Correction.shortened, "12:00"))
  with_release(() => {
    correction.make_after(() => { _ = run_command("run ch") })
    Peers.add_quirk("hondana", :fails_withdrawals)
    expect run_command("withdraw ch").exit_code == 3 and time_now() == end
  })
}

test "withdraw goes by the earlier of the recorded cutoff and the corrected one" {
  case = each(0..4)
  with_two_orders(() => {
    if case == 0 {
      edit_order_at("hondana", order => order.cutoff = utc("2017-01-10T14:00"))
    } else {
      edit_release(`"2h"`, `"30000d"`)
    }

    if case == 2 { edit_release("2099", "2199") }
    if case == 3 {
      edit_record(record => record.decision = :undecided)
      edit_orders(order => order.standing = :unconfirmed("the store hasn't answered"))
    }

    refused = run_command("withdraw ch")
    expect refused.exit_code == 2 and refused.stdout == ""
    expect refused.stderr.contains("2017-01-10T14:00:00Z") and refused.stderr.contains("--force")
  })
}

test "a corrected cutoff doesn't keep a saved release from being reported again" {
  with_two_orders(() => {
    edit_release(`"2h"`, `"30000d"`)
    run = run_command("run ch")
    expect run.exit_code == 0
    expect run.stdout == two_orders_report(has_france: false) + "\nNo unconfirmed withdrawals.\n"
  })
}

test "the cutoff of a store with a new url isn't that of its old orders" {
  with_two_orders(() => {
    edit_release(`"2h"`, `"30000d"`)
    edit_release("/v1", "/v2")
    withdrawal = run_command("withdraw ch")
    expect withdrawal.exit_code == 3
    expect withdrawal.stdout == """
      tide-42 is postponed: it was withdrawn by hand.

      TERRITORY  RELEASE TIME  WHERE
      JP         none          perhaps ja at hondana
      US         none          perhaps en at inkwell

      STORE    LANGUAGE  STATE
      hondana  ja        withdrawal unconfirmed
      inkwell  en        withdrawal unconfirmed

      UNCONFIRMED WITHDRAWALS
      ja at hondana may publish in JP at 2099-03-01T14:00:00Z
        id      a-hondana.ja
        cutoff  2099-03-01T12:00:00Z
        reason  the store's url in release.json has changed
      en at inkwell may publish in US at 2099-03-01T14:00:00Z
        id      a-inkwell.en
        cutoff  2099-03-01T13:30:00Z
        reason  the store's url in release.json has changed

      """
  })
}

// ## A store with a new url

fn url_refusal(store: Str) -> Text {
  "the url of {store} has changed, and only the old address has its order. "
    + "Put its old url back, and withdraw"
}

test "run refuses a saved release whose store has a new url" {
  with_two_orders(() => {
    edit_release("inkwell.example", "real.example")
    expect_refused("run ch", url_refusal("inkwell"))
  })
}

test "a spare store may only change its url if it has no scheduled order" {
  standing: Standing = each(:scheduled, :withdrawn)
  with_two_orders(() => {
    write_file("ch/tokens/banca", "t\n")
    edit_release(
      `"30m"}`,
      `
        "30m"},
        {"name": "banca", "url": "https://real.example/v1", "licenses": {"en": ["US"]},
         "upload_time": "5m", "review_delay": "6h", "cutoff": "30m"}
        `,
    )
    at_banca = saved_order("banca", "en", ["US"], "14:00", cutoff: "13:30")
    edit_record(record => record.orders.push(SavedOrder { ..at_banca, standing }))
    if standing is :scheduled { return expect_refused("run ch", url_refusal("banca")) }

    run = run_command("run ch")
    expect run.exit_code == 0
    expect run.stdout
      == two_orders_report(has_france: false)
        + "banca    en        withdrawn\n\nNo unconfirmed withdrawals.\n"
  })
}

// ## Signals

test "Ctrl-C during the reviews schedules nothing, and the next run carries on" {
  with_release(() => {
    process = start_command("run ch")
    wait_for_required_approvals()
    process.signal(:int)
    run = finish(process)
    expect run.exit_code == 1 and run.stdout.contains("the run was interrupted")
    expect Peers.will_publish().is_empty()

    since = checkpoint()
    expect run_command("run ch").exit_code == 0
    expect since.outgoing_calls("PUT").size == since.outgoing_calls("PUT /releases").size
  })
}

test "a signal during the scheduling withdraws everything, and reports what it couldn't" {
  with_release(() => {
    break_schedules("panels", :stall)
    process = start_command("run ch")
    wait_for_orders()
    process.signal(:term)
    run = finish(process)
    expect run.exit_code == 3 and run.stdout.contains("en at panels may publish in US")
    expect Peers.will_publish().is_empty() and time_now() < "09:33"

    set_peer("panels", :ok)
    expect run_command("withdraw ch").exit_code == 0
  })
}

test "each signal postpones, and the record is saved all the same" {
  signal: unix.SignalKind = each(:int, :term, :hup)
  with_release(() => {
    break_schedules("panels", :status(500))
    process = start_command("run ch")
    wait_for_orders()
    set_peer("panels", :ok)
    process.signal(signal)
    expect finish(process).exit_code == 1 and Peers.will_publish().is_empty()

    since = checkpoint()
    expect run_command("withdraw ch").stdout.contains("the run was interrupted")
    expect since.outgoing_calls("").is_empty()
  })
}

test "Ctrl-C that also ends the report's reader still exits with 3 if a store may publish" {
  with_release(() => {
    break_schedules("panels", :stall)
    process = start_command("run ch")
    wait_for_orders()
    process.close_output()
    process.signal(:int)
    expect finish(process).exit_code == 3
  })
}

test "a signal while it's asking what a crash left doesn't split the release" {
  signal: unix.SignalKind = each(:int, :term, :hup)
  with_release(() => {
    crash_while_waiting_for("panels")
    wait(3h)
    break_schedules("hondana", :stall)
    process = start_command("run ch")
    wait(5s)
    process.signal(signal)
    run = finish(process)
    expect run.exit_code == 2 and run.stderr.contains("stores may still publish")

    set_peer("hondana", :ok)
    expect run_command("run ch").exit_code == 0 and Peers.will_publish().size == 3
  })
}

// ## Editing release.json during a run

test "a new date, a lost territory or another page during the reviews schedules nothing" {
  change = each(0..3)
  with_release(() => {
    write_file("ch/ja/3.png", "page ja/3")
    process = start_command("run ch")
    wait(11m)
    match change {
      0 => edit_release("03-01T23", "03-02T23")
      1 => edit_release(`["US", "FR"]`, `["US"]`)
      else => edit_release(`"ja/2.png"`, `"ja/2.png", "ja/3.png"`)
    }

    since = checkpoint()
    expect_postponed_by_edit(finish(process))
    expect since.outgoing_calls("PUT /releases").is_empty() and time_now() == "09:20"
  })
}

test "a new date while an order is being retried withdraws them all" {
  with_release(() => {
    break_schedules("panels", :status(500))
    process = start_command("run ch")
    wait_for_orders()
    edit_release("03-01T23", "03-02T23")
    set_peer("panels", :ok)
    since = checkpoint()
    expect_postponed_by_edit(finish(process))
    expect since.outgoing_calls("PUT /releases").is_empty()
  })
}

test "a change while the last order is on its way stops the release" {
  with_release(() => {
    finish_reviews()
    break_schedules("panels", :slow(5s))
    process = start_command("run ch")
    wait(1s)
    edit_release("03-01T23", "03-02T23")
    expect_postponed_by_edit(finish(process))
  })
}

test "a change just before the reviews close is given as the reason" {
  with_release(() => {
    Peers.add_quirk("hondana", :rejects_all)
    process = start_command("run ch")
    wait(170m - 100ms)
    edit_release("03-01T23", "03-02T23")
    expect_postponed_by_edit(finish(process))
  })
}

test "a change that one order has seen stops the others at once, even if it's undone" {
  with_release(() => {
    finish_reviews()
    break_schedules("inkwell", :status(500))
    Holdup.rate_limited.start("panels")
    process = start_command("run ch")
    wait(1s)
    edit_release("03-01T23", "03-02T23")
    since = checkpoint()
    for name in sample.store_names { set_peer(name, :ok) }
    wait(5s)
    edit_release("03-02T23", "03-01T23")
    expect_postponed_by_edit(finish(process))
    expect since.outgoing_calls("PUT /releases").is_empty() and time_now() == "09:31"
  })
}

test "a change that a poll has seen postpones the release, even if it's undone" {
  with_release(() => {
    process = start_command("run ch")
    wait_for_required_approvals()
    edit_release("03-01T23", "03-02T23")
    since = checkpoint()
    wait_until("09:29:59")

    // This holds that poll's reading, which has the edit, until the edit has been undone.
    set_disk_fault(:stalled("ch/release.json"))
    wait(20s)
    expect process.exit_code() is none

    edit_release("03-02T23", "03-01T23")
    set_disk_fault(:ok)
    expect_postponed_by_edit(finish(process))
    expect since.outgoing_calls("PUT /releases").is_empty()
  })
}

test "an order that meets a brief outage doesn't wait for the next poll" {
  holdup: Holdup = each(:overloaded, :rate_limited, :hangs_up, :silent)
  with_release(() => {
    finish_reviews()
    holdup.start("panels")
    process = start_command("run ch")
    wait(200ms)
    set_peer("panels", :ok)
    expect finish(process).exit_code == 0 and time_now() == "09:31"
  })
}

test "other spacing and another order of keys aren't a change" {
  with_release(() => {
    process = start_command("run ch")
    wait(11m)
    edit_release(`": `, `":`)
    edit_release(`"en":["US", "FR"], "fr":["FR"]`, `"fr":["FR"], "en":["US", "FR"]`)
    edit_release(`"US":"America/New_York", `, "")
    edit_release(`"Asia/Tokyo"`, `"Asia/Tokyo", "US":"America/New_York"`)
    edit_release(`"language":"fr", "required":false`, `"required":false, "language":"fr"`)
    expect finish(process).exit_code == 0 and Peers.will_publish() == everything
  })
}

test "after a change, a store that was dropped is asked to withdraw until its cutoff" {
  recovers = each(true, false)
  with_release(() => {
    break_schedules("panels", :late(1s))
    process = start_command("run ch")
    wait_for_orders()
    edit_release(`"name": "panels"`, `"name": "other"`)
    edit_release(scenarios.peer_address("panels"), "https://other.example")
    remove_file("ch/tokens/panels")
    break_schedules("panels", :status(500))
    wait(230m)
    expect Peers.will_publish() == ["en at panels"]

    if recovers {
      set_peer("panels", :ok)
      expect_postponed_by_edit(finish(process))
    } else {
      run = finish(process)
      expect run.stdout.starts_with("tide-42 is postponed: release.json has changed.\n")
      expect run.exit_code == 3 and time_now() == "13:30"
      expect_truthful(run)
    }
  })
}

test "the run after a change uses the new file, and uploads only the new page" {
  is_scheduling = each(false, true)
  with_release(() => {
    if is_scheduling { break_schedules("panels", :status(500)) }
    process = start_command("run ch")
    wait(if is_scheduling { time_to_orders } else { 11m })
    write_file("ch/ja/3.png", "page ja/3")
    edit_release(`"ja/2.png"`, `"ja/2.png", "ja/3.png"`)
    edit_release("03-01T23", "03-02T23")
    set_peer("panels", :ok)
    expect_postponed_by_edit(finish(process))

    Peers.agree_on("2027-03-02T14:00:00Z")
    since = checkpoint()
    expect run_command("run ch").exit_code == 0 and Peers.will_publish() == everything
    expect since.outgoing_calls("PUT /pages").map(call => call.body) == ["page ja/3"]
  })
}

test "a change after the decision leaves the release as it is" {
  with_release(() => {
    break_schedules("inkwell", :status(500))
    process = start_command("run ch")
    wait(176m)  // It has gone ahead, and is still withdrawing from inkwell.
    edit_release("03-01T23", "03-02T23")
    set_peer("inkwell", :ok)
    expect finish(process).exit_code == 0
    expect Peers.will_publish() == ["en at panels", "ja at hondana"]
  })
}

test "a change while it's asking what a crash left decides nothing, and the next run does" {
  response: scenarios.PeerResponse = each(:status(500), :slow(5s))
  with_release(() => {
    crash_while_waiting_for("panels")
    break_schedules("hondana", response)
    process = start_command("run ch")
    wait(1s)
    edit_release("03-01T23", "03-02T23")
    run = finish(process)
    expect run.exit_code == 2 and run.stdout == "" and time_now() < "09:42"
    expect run.stderr.contains("release.json has changed, and stores may still publish")
    expect Peers.will_publish().size == 3

    set_peer("hondana", :ok)
    Peers.agree_on("2027-03-02T14:00:00Z")
    expect run_command("run ch").exit_code == 0 and Peers.will_publish() == everything
  })
}

type Change = edited(Edit) | broken(Mistake) | cut_short | removed

fn Change.make(self) {
  match self {
    :edited(change) => edit_release(change.from, change.to)
    :broken(mistake) => edit_release(mistake.from, mistake.to)
    :cut_short => write_file("ch/release.json", `{"chapter":`)
    :removed => remove_file("ch/release.json")
  }
}

type Phase = reviewing(Minutes) | scheduling(StoreIndex, Holdup, Tenths)

test "after any change before the decision, no order goes out and none is left" (
  change: Change,
  phase: Phase,
) {
  set_time_limit(120s)
  with_release(() => {
    if phase is :scheduling(index, holdup, _) {
      finish_reviews()
      holdup.start(sample.store_names[index])
    }

    process = start_command("run ch")
    wait(
      50ms + match phase {
        :reviewing(minutes) => 1m * minutes
        :scheduling(_, _, tenths) => 100ms * tenths
      }
    )

    change.make()
    for name in sample.store_names { set_peer(name, :ok) }
    wait(2ms)  // An order that has just passed its check takes up to 1 ms more to arrive.
    since = checkpoint()
    expect_postponed_by_edit(finish(process))
    expect since.outgoing_calls("PUT /releases").is_empty()
  })
}

// ## Replacing the folder during a command

fn copy_folder(from: Path, to: Path) {
  io.make_folders(to)
  for entry in io.list(from) {
    (source, target): (Path, Path) = ("{from}/{entry.name}", "{to}/{entry.name}")
    if entry.stat.kind is :folder {
      copy_folder(source, target)
    } else {
      io.copy_file(source, target)
    }
  }
}

// Moves a folder to old, and leaves a copy in its place.
fn replace_with_copy(folder: Path) {
  io.rename(folder, "old")
  copy_folder("old", folder)
}

const replaced_headline = "tide-42 is postponed: its folder was replaced.\n"

test "a folder that's replaced during the reviews leaves the orders to the next run" {
  is_copied = each(true, false)
  with_release(() => {
    first = start_command("run ch")
    wait(11m)
    on_disk(() => if is_copied { replace_with_copy("ch") } else { io.remove("ch/state") })
    expect run_command("run ch").exit_code == 0

    stopped = finish(first)
    expect Peers.will_publish() == everything
    expect stopped.exit_code == 1 and stopped.stdout.starts_with(replaced_headline)
    expect run_command("withdraw ch").exit_code == 0 and Peers.will_publish().is_empty()
  })
}

test "a run whose link is pointed at the next chapter saves in its own folder" {
  with_release(() => {
    on_disk(() => file_details.make_symlink("ch", "current"))
    Peers.add_quirk("panels", :refuses_schedules)
    Peers.add_quirk("panels", :fails_withdrawals)
    process = start_command("run current")
    wait_for_orders()

    next_record = `{"chapter": "tide-43"}`
    write_file("next/state/record.json", next_record)
    on_disk(() => {
      io.remove("current")
      file_details.make_symlink("next", "current")
    })

    mend("panels")
    run = finish(process)
    expect read_file("next/state/record.json") == next_record
    expect run.exit_code == 0 and read_file("ch/state/record.json")?.contains("withdrawn") == true
  })
}

// What can happen to the folder ch, or to the link to it that a command was given.
table Swap      | own_record: Text? {
  copied        | "old/state/record.json"
  moved_away    | "old/state/record.json"
  next_chapter  | "old/state/record.json"
  relinked      | "ch/state/record.json"
  state_copied  | "old/record.json"
  state_removed | none
  removed       | none
}

fn Swap.make(self) {
  on_disk(() => match self {
    :copied => replace_with_copy("ch")
    :moved_away => io.rename("ch", "old")
    :next_chapter => {
      replace_with_copy("ch")
      io.save("ch/release.json", io.read_text("ch/release.json").replace("tide-42", "tide-43"))
      io.save("ch/state/record.json", `{"chapter": "tide-43"}`)
    }
    :relinked => {
      copy_folder("ch", "next")
      io.remove("current")
      file_details.make_symlink("next", "current")
    }
    :state_copied => replace_with_copy("ch/state")
    :state_removed => io.remove_tree("ch/state")
    :removed => io.remove_tree("ch")
  })
}

// What a command is doing, and how it has to end if its folder is swapped then.
table Activity     | command: Str | exit_code: Int | headline: Str {
  reviewing        | "run"        | 1              | replaced_headline
  scheduling       | "run"        | 1              | replaced_headline
  recovering       | "run"        | 2              | ""
  withdrawing_rest | "run"        | 0              | "tide-42 goes ahead"
  withdrawing_all  | "withdraw"   | 0              | "tide-42 is postponed: it was withdrawn by hand"
  amending         | "amend"      | 5              | "tide-42 goes ahead"
}

// Starts the command, which is still at it when this returns.
fn Activity.start(self) -> HostProcess {
  if self is :recovering { crash_while_waiting_for("panels") }
  if self is :withdrawing_all | :amending { expect run_command("run ch").exit_code == 0 }
  match self {
    :reviewing => {}
    :scheduling | :recovering => break_schedules("panels", :status(500))
    :withdrawing_rest | :withdrawing_all => {
      Peers.add_quirk("panels", :refuses_schedules)
      Peers.add_quirk("panels", :fails_withdrawals)
    }
    :amending => {
      write_file("ch/en/1.png", "corrected")
      for store in ["inkwell", "panels"] { Peers.add_quirk(store, :fails_schedules) }
    }
  }

  process = start_command("{@command} current")
  wait(if self is :reviewing { 11m } else { time_to_orders })
  process
}

fn Activity.published_afterward(self) -> List<Text> {
  match self {
    :reviewing | :scheduling | :withdrawing_all => []
    :recovering | :withdrawing_rest => all_but_panels
    :amending => everything
  }
}

test "however and whenever its folder is swapped, a command orders no more and saves only there" {
  set_time_limit(120s)
  swap = each(Swap.all)
  activity = each(Activity.all)
  with_release(() => {
    on_disk(() => file_details.make_symlink("ch", "current"))
    process = activity.start()
    swap.make()
    elsewhere = ["ch", "next"]
      .map(folder => "{folder}/state/record.json")
      .filter(path => some(path) != swap.own_record)
    others_records = elsewhere.map(path => read_file(path))
    since = checkpoint()
    for name in sample.store_names { mend(name) }

    run = finish(process)
    expect elsewhere.map(path => read_file(path)) == others_records
    expect since.outgoing_calls("PUT").is_empty()
    expect Peers.will_publish() == activity.published_afterward()
    expect run.stdout.starts_with(activity.headline)
    if activity is :recovering {
      expect run.stderr.contains("its folder was replaced, and stores")
    }

    has_outcome_to_save = activity is not :reviewing | :recovering
    is_unsaved = has_outcome_to_save and swap.own_record is none
    expect run.exit_code == if is_unsaved { 4 } else { activity.exit_code }
    if has_outcome_to_save and swap.own_record is some(path) {
      expect read_file(path)?.contains(`"standing": "withdrawn"`) == true
      expect read_file(path)?.contains("unconfirmed") == false
    }
  })
}

// ## Orders on other terms

test "a store keeps other terms for at most a poll once it can withdraw them" (
  index: StoreIndex,
  outage: Minutes,
  holdup: Holdup?,
  was_killed: Bool,
) {
  set_time_limit(120s)
  store = sample.store_names[index]
  with_release(() => {
    finish_reviews()
    Peers.add_quirk(store, :schedules_early)
    Peers.add_quirk(store, :fails_withdrawals)
    if holdup is some(kind) { kind.start(sample.store_names[(index + 1) % 3]) }
    if was_killed {
      killed = start_command("run ch")
      wait(1m)
      killed.signal(:kill)
    }

    process = start_command("run ch")
    wait(1s + 1m * outage)
    expect Peers.will_publish().any(listing => listing.ends_with(store))

    // A store that has answered doesn't hold up the decision.
    if holdup is none { expect process.stderr().contains("Z tide-42 ") }

    Peers.drop_quirk(store, :fails_withdrawals)
    wait(10m + 1s)
    expect not Peers.will_publish().any(listing => listing.ends_with(store))
    process.signal(:kill)
  })
}

// ## Approvals that are taken back

test "an approval that's taken back while another order is retried postpones the release" {
  with_release(() => {
    break_schedules("panels", :status(500))
    process = start_command("run ch")
    wait_for_orders()
    reject_at("hondana")
    wait(11m)
    set_peer("panels", :ok)
    run = finish(process)
    expect run.exit_code == 1 and Peers.will_publish().is_empty()
    expect run.stdout == """
      tide-42 is postponed: the approval of ja at hondana was taken back.

      TERRITORY  RELEASE TIME  WHERE
      US         none
      FR         none
      JP         none

      STORE    LANGUAGE  STATE
      hondana  ja        withdrawn
      inkwell  en        withdrawn
      inkwell  fr        withdrawn
      panels   en        withdrawn

      APPROVALS TAKEN BACK
      ja at hondana  rejected: a second look

      No unconfirmed withdrawals.

      """
  })
}

// Which run is told that the approval is gone. A killed one doesn't get to decide.
type Witness = only_run | killed_run | run_that_takes_over

// What the store says of its review once a run has been told.
type Afterward = same | approves_again | outage

test "no release goes ahead on an approval that its store was seen to take back" (
  index: StoreIndex,
  retraction: Retraction,
  witness: Witness,
  afterward: Afterward,
  is_own_order_held_up: Bool,
) {
  set_time_limit(120s)
  store = sample.store_names[index]
  slow_store = if is_own_order_held_up { store } else { sample.store_names[(index + 1) % 3] }
  spare_store = sample.store_names[(index + 2) % 3]
  with_release(() => {
    finish_reviews()
    wait_until("11:30:00")
    for name in [slow_store, spare_store] { Holdup.acts_late.start(name) }
    var process = start_command("run ch")
    wait(1m)
    if witness is :run_that_takes_over { process.signal(:kill) }
    Peers.answer_polls(store, retraction.status, retraction.body)
    if witness is :run_that_takes_over { process = start_command("run ch") }
    wait(10m)

    since = checkpoint()
    if afterward is :approves_again { Peers.approve_again(store) }
    if afterward is :outage { Peers.answer_polls(store, 500, "") }
    if witness is :killed_run { process.signal(:kill) }
    wait_until("11:50:01")  // The reviews have closed, so there's no new attempt.
    for name in sample.store_names { set_peer(name, :ok) }
    if witness is :killed_run { process = start_command("run ch") }

    run = finish(process)
    expect_truthful(run)
    expect since.outgoing_calls("PUT").all(call => call.peer != store)
    expect run.stdout.cut_text("APPROVALS TAKEN BACK").1?.contains(" at {store}  ") == true
    if store == "hondana" {
      expect run.exit_code == 1 and Peers.will_publish().is_empty()
    } else {
      expect run.exit_code == 0
      expect Peers.will_publish() == everything.filter(listing => not listing.ends_with(store))
    }
  })
}

test "a run that takes over hears of a lost approval, though the orders are confirmed sooner" {
  start = each("11:51:00", "12:30:00")
  with_release(() => {
    crash_while_waiting_for("panels")
    wait_until(start)
    reject_at("hondana")
    set_peer_behavior("hondana", Behavior { path: "/submissions", response: :slow(9s) })
    run = run_command("run ch")
    expect_truthful(run)
    expect run.stdout.starts_with("tide-42 is postponed: the approval of ja at hondana was taken")
    expect Peers.will_publish() == if start < "12" { [] } else { ["ja at hondana"] }
  })
}

test "a recovery that decides nothing still remembers a lost approval" {
  with_release(() => {
    crash_while_waiting_for("panels")
    wait_until("12:30:00")
    reject_at("panels")
    break_schedules("hondana", :status(500))
    since = checkpoint()
    expect run_command("run ch").exit_code == 2 and since.outgoing_calls("DELETE").is_empty()

    Peers.approve_again("panels")
    set_peer("hondana", :ok)
    run = run_command("run ch")
    expect run.exit_code == 0 and run.stdout.contains("en at panels  rejected: a second look")
  })
}

test "an order whose approval is lost between two quick tries isn't sent again" {
  with_release(() => {
    finish_reviews()
    edit_release(`"10m"`, `"1s"`)
    Holdup.rate_limited.start("panels")
    process = start_command("run ch")
    wait(1500ms)
    reject_at("panels")
    since = checkpoint()
    set_peer("panels", :ok)
    expect finish(process).exit_code == 0 and since.outgoing_calls("PUT").is_empty()
  })
}

test "a new attempt can use an approval that's given again" {
  with_release(() => {
    crash_while_waiting_for("panels")
    reject_at("hondana")
    process = start_command("run ch")
    wait(1m)
    expect Peers.will_publish().is_empty()

    Peers.approve_again("hondana")
    expect finish(process).exit_code == 0 and Peers.will_publish() == everything
  })
}

test "an outage of the reviews neither ends an approval nor holds up the decision" {
  was_killed = each(false, true)
  outage = each(
    Behavior { response: :stall },
    Behavior { response: :drop },
    Behavior { response: :status(500) },
    Behavior { response: :status(429), headers: [("retry-after", "20")] },
    Behavior { response: :status(200), body: `{"state":"approved"}` },
    Behavior { response: :status(200), body: "<html>" },
  )

  with_release(() => {
    break_schedules("panels", :late(1s))
    var process = start_command("run ch")
    wait_for_orders()
    set_peer_behavior("hondana", Behavior { ..outage, path: "/submissions" })
    set_peer("panels", :ok)
    if was_killed {
      process.signal(:kill)
      process = start_command("run ch")
    }

    // A first run's next try at the order is ten minutes after its first.
    expect process.wait_for_exit(if was_killed { 11s } else { 9m + 5s }) == 0
    expect Peers.will_publish() == everything
  })
}

test "a lost approval that can't be saved still postpones the release on time" {
  fault: scenarios.DiskFault = each(:full, :stalled("ch/state"))
  with_release(() => {
    break_schedules("panels", :status(500))
    process = start_command("run ch")
    wait_until("11:54:50")
    set_disk_fault(fault)
    reject_at("hondana")
    wait_until("11:56:01")
    expect Peers.will_publish().is_empty()
      and process.stderr().contains("is postponed: the approval of ja at hondana was taken back")

    set_disk_fault(:ok)
    expect_truthful(finish(process))
  })
}

test "a store's new address isn't asked about an approval that the old one gave" {
  with_release(() => {
    crash_while_waiting_for("panels")
    wait_until("12:30:00")
    edit_release(scenarios.peer_address("hondana"), scenarios.peer_address("moved"))
    since = checkpoint()
    expect run_command("run ch").exit_code == 2 and Peers.will_publish().size == 3
    expect since.outgoing_calls("").all(call => call.peer != "moved")
  })
}

// ## Taking over too late to withdraw

// What can keep a run from seeing that a release is whole.
type Doubt = held_up(StoreIndex, Holdup) | moved(StoreIndex) | lost_page | redrawn_page

type Doubts = List<Doubt> where it.size <= 3
type Lateness = Int where 0 <= it <= 150  // In minutes, from the earliest cutoff.

fn Doubt.start(self) {
  match self {
    :held_up(index, holdup) => holdup.start(sample.store_names[index])
    :moved(index) => {
      edit_release(scenarios.peer_address(sample.store_names[index]), "https://moved.example")
    }
    :lost_page => remove_file("ch/en/2.png")
    :redrawn_page => write_file("ch/ja/1.png", "redrawn")
  }
}

test "past a cutoff, no doubt makes a run break up a release that was whole" (
  doubts: Doubts,
  lateness: Lateness,
) {
  set_time_limit(120s)
  with_release(() => {
    crash_while_waiting_for("panels")
    wait_until("12:00:01")
    wait(1m * lateness)
    for doubt in Set.of(doubts) { doubt.start() }

    expect_truthful(run_command("run ch"))
    expect Peers.will_publish().has("ja at hondana") and Peers.will_publish().has("en at inkwell")
  })
}

test "past a cutoff, a run still postpones if the release can't be whole" (
  holdup: Holdup?,
  lateness: Minutes,
) {
  with_release(() => {
    crash_while_waiting_for("hondana")
    wait_until("12:00:01")
    wait(1m * lateness)
    if holdup is some(kind) { kind.start("panels") }

    run = run_command("run ch")
    expect_truthful(run)
    expect run.stdout.starts_with("tide-42 is postponed: no store confirmed the schedule for ja.")
    expect Peers.will_publish().all(listing => holdup is not none and listing == "en at panels")
  })
}

test "past the cutoff of a store that has no order, a run still postpones when in doubt" {
  with_release(() => {
    edit_release(`"cutoff": "30m"`, `"cutoff": "3h"`)
    crash_while_waiting_for("panels")
    wait_until("11:30:00")
    break_schedules("hondana", :status(500))
    process = start_command("run ch")
    wait(1m)
    set_peer("hondana", :ok)
    expect finish(process).exit_code == 1 and Peers.will_publish().is_empty()
  })
}

// ## Sleeping past a cutoff

test "a run that wakes just past a cutoff goes ahead if every store has its order" {
  with_release(() => {
    Holdup.acts_late.start("hondana")
    process = start_command("run ch")
    wait_for_orders()
    expect Peers.will_publish() == everything

    set_peer("hondana", :ok)
    move_clock(moment_of("12:00:01") - Clock.now())
    expect finish(process).exit_code == 0 and Peers.will_publish() == everything
  })
}

// A sleep either stops the machine's timers, so that only its clock jumps, or lets them run out.
type Sleep = clock_jumps | frozen

fn Sleep.last_until(self, moment: Moment) {
  length = moment - Clock.now()
  if self is :clock_jumps { return move_clock(length) }
  scenarios.main_host().pause(length)
  wait(length)
}

// What a run can wake up to.
type Waking = all_well | doubt(Doubt) | interrupted | edited(Edit)

test "whenever a run sleeps past a cutoff, it leaves a whole release whole" (
  index: StoreIndex,
  was_killed: Bool,
  sleep: Sleep,
  lateness: Lateness,
  waking: Waking,
) {
  set_time_limit(120s)
  store = sample.store_names[index]
  with_release(() => {
    finish_reviews()
    Holdup.acts_late.start(store)
    var process = start_command("run ch")
    wait(1m)
    if was_killed {
      process.signal(:kill)
      process = start_command("run ch")
      wait(1m)
    }

    expect Peers.will_publish() == everything
    set_peer(store, :ok)
    match waking {
      :doubt(doubt) => doubt.start()
      :edited(change) => edit_release(change.from, change.to)
      :all_well | :interrupted => {}
    }

    since = checkpoint()
    sleep.last_until(moment_of("12:00:01") + 1m * lateness)
    if waking is :interrupted { process.signal(:int) }
    run = finish(process)
    expect_truthful(run)
    expect Peers.will_publish().has("ja at hondana")
      and Peers.will_publish().any(listing => listing.starts_with("en"))

    if waking is :all_well {
      expect run.exit_code == 0 and Peers.will_publish() == everything
    }

    if waking is :edited(_) { expect run.exit_code == 2 }
    if not run.stdout.starts_with("tide-42 goes ahead") {
      expect run.exit_code == 2 and since.outgoing_calls("DELETE").is_empty()
    }
  })
}

test "a run that wakes past a cutoff postpones if the release can't be whole" {
  sleep = each(Sleep.all)
  with_release(() => {
    break_schedules("hondana", :status(500))
    process = start_command("run ch")
    wait_for_orders()
    set_peer("hondana", :ok)
    sleep.last_until(moment_of("12:00:01"))
    run = finish(process)
    expect run.stdout.starts_with("tide-42 is postponed: no store confirmed the schedule for ja.")
    expect run.exit_code == 1 and Peers.will_publish().is_empty()
  })
}

test "a run that wakes past a cutoff remembers a store that scheduled other terms" {
  with_release(() => {
    Peers.add_quirk("hondana", :schedules_early)
    Peers.add_quirk("hondana", :fails_withdrawals)
    break_schedules("panels", :status(500))
    process = start_command("run ch")
    wait_for_orders()
    set_peer("panels", :ok)
    set_peer("hondana", :down)
    move_clock(moment_of("12:00:01") - Clock.now())
    run = finish(process)
    expect run.exit_code == 3 and Peers.will_publish() == ["ja at hondana"]
    expect run.stdout.contains("ja at hondana may publish on terms that it wasn't given")
  })
}

test "a run that sleeps past a cutoff before any order is out postpones, even in an outage" {
  with_release(() => {
    process = start_command("run ch")
    wait_for_required_approvals()
    break_schedules("hondana", :status(500))
    since = checkpoint()
    move_clock(moment_of("12:00:01") - Clock.now())
    expect finish(process).stdout.starts_with("tide-42 is postponed")
    expect since.outgoing_calls("PUT /releases").is_empty()
  })
}

// ## Failures at any point

test "whatever fails in a whole run, its report is true" {
  set_time_limit(120s)
  with_release(() => { expect_truthful(simulate(() => run_command("run ch"))) })
}

test "whatever fails while it schedules, the next run leaves a whole release or none" {
  set_time_limit(120s)
  with_release(() => {
    finish_reviews()
    expect_truthful(simulate(() => run_command("run ch")))

    had_time = time.format(Clock.now()) < "2027-03-01T11:45"
    run = run_command("run ch")
    expect_truthful(run)
    expect run.stdout != ""
    if had_time { expect run.exit_code == 0 }
  })
}

test "whatever fails in a postponement, no store is forgotten" {
  set_time_limit(120s)
  with_release(() => {
    finish_reviews()
    Peers.add_quirk("hondana", :refuses_schedules)
    expect_truthful(simulate(() => run_command("run ch")))

    withdrawal = run_command("withdraw ch --force")
    expect_truthful(withdrawal)
    expect withdrawal.stdout.contains("is postponed")
  })
}

test "whatever fails in a withdrawal by hand, a second one finishes it" {
  set_time_limit(120s)
  with_release(() => {
    expect run_command("run ch").exit_code == 0
    expect_truthful(simulate(() => run_command("withdraw ch")))
    expect run_command("withdraw ch").exit_code == 0 and Peers.will_publish().is_empty()
  })
}

test "flaky stores don't stop a release that has hours to spare" {
  set_time_limit(120s)
  with_release(() => {
    for name in sample.store_names { set_peer(name, :flaky(30)) }
    run = simulate(only: [], () => run_command("run ch"))
    expect_truthful(run)
    expect run.exit_code == 0
  })
}

// ## Any sequence of commands

type Step =
  | run(Patience, Stop)
  | withdraw(is_forced: Bool, Patience, Stop)
  | hold_up(StoreIndex, Holdup)
  | mend(StoreIndex)
  | redraw_page
  | pause(Patience)

type Steps = List<Step> where it.size <= 6

// Runs the command, and checks its report and what its exit code promises.
fn check_command(command: Str, patience: Patience, stop: Stop) {
  run = run_for(command, 1s + 1m * patience, stop)
  expect_truthful(run)
  goes_ahead = run.stdout.starts_with("tide-42 goes ahead")
  if run.exit_code == 0 { expect goes_ahead == (command == "run ch") }
  if run.exit_code is 0 | 1 and not goes_ahead { expect Peers.will_publish().is_empty() }
}

test "after any commands, kills and outages, each report is true" (
  habits: [Habits; 3],
  steps: Steps,
) {
  set_time_limit(120s)
  with_release(() => {
    finish_reviews()
    for index, name in sample.store_names { habits[index].start(name) }
    for number, step in steps {
      match step {
        :run(patience, stop) => check_command("run ch", patience, stop)
        :withdraw(is_forced, patience, stop) => {
          check_command(
            if is_forced { "withdraw ch --force" } else { "withdraw ch" },
            patience,
            stop,
          )
        }
        :hold_up(index, holdup) => holdup.start(sample.store_names[index])
        :mend(index) => mend(sample.store_names[index])
        :redraw_page => write_file("ch/en/1.png", "draft {number}")
        :pause(patience) => wait(1m * patience)
      }
    }

    // No order has been forgotten, so while there's time they can all still be withdrawn.
    for name in sample.store_names { mend(name) }
    has_time = time.format(Clock.now()) < "2027-03-01T10:55"
    withdrawal = run_command("withdraw ch --force")
    expect withdrawal.stdout.contains("is postponed")
    expect_truthful(withdrawal)
    if has_time {
      expect withdrawal.exit_code == 0
      expect run_command("run ch").exit_code == 0 and Peers.will_publish() == everything
    }
  })
}
