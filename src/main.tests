// These tests run the real main on a simulated machine.
import file_details
import io
import tasks
import time
import unix
import server/scenarios {
  Behavior, CommandResult, HostProcess, Peers, checkpoint, move_clock, read_file, remove_file,
  run_command, set_disk_fault, set_peer, set_peer_behavior, start_command, wait, write_file,
}
import ./scenes/helpers/amending {
  kill_amend_as_panels_joins, new_ja, old_ja, start_held_up_amend, with_corrected_page,
  with_panels_left_out,
}
import ./scenes/helpers/edits { Edit, Mistake, give_slot }
import ./scenes/helpers/expectations {
  expect_amend_truthful, expect_decision_at, expect_postponed_by_edit, expect_refused,
  expect_truthful, shortfalls,
}
import ./scenes/helpers/fake_stores
import ./scenes/helpers/sample { edit_release, write_release }
import ./scenes/helpers/saved_record {
  Decision, SavedOrder, Standing, edit_order_at, edit_orders, edit_record, saved_order, utc,
}
import ./scenes/helpers/saved_release {
  move_to_2020, two_orders_report, with_scheduled_release, with_slotted_orders, with_slotted_plan,
  with_two_orders, with_unreachable_stores,
}
import ./scenes/helpers/scene {
  Language, Minutes, Patience, Stop, StoreIndex, Tenths, all_but_panels, everything, finish,
  finish_reviews, moment_of, on_disk, run_for, time_now, time_to_orders, wait_for_orders,
  wait_for_required_approvals, wait_until, with_release, with_release_out,
}
import ./scenes/helpers/troubles {
  Habits, Holdup, Retraction, break_schedules, crash_while_waiting_for, each_loss, mend, reject_at,
}

with scenarios, Peers = fake_stores.new()

// ## The plan

test "plan shows each store's lead time and last chance to withdraw" {
  with_release(() => {
    wait(145m)
    expect run_command("plan ch") == CommandResult {
      stdout: """
        STORE    LANGUAGES  LEAD TIME  START BY              WITHDRAW BY
        hondana  ja         20m0s      2027-03-01T11:30:00Z  2027-03-01T12:00:00Z
        inkwell  en fr      26m0s      2027-03-01T11:24:00Z  2027-03-01T13:00:00Z  late
        panels   en         7m0s       2027-03-01T11:43:00Z  2027-03-01T13:30:00Z

        Reviews close    2027-03-01T11:50:00Z
        Decision due     2027-03-01T11:55:00Z
        Earliest cutoff  2027-03-01T12:00:00Z
        Release          2027-03-01T14:00:00Z

        """,
    }
  })
}

test "plan warns of a page that isn't there yet" {
  with_release(() => {
    remove_file("ch/en/2.png")
    run = run_command("plan ch")
    expect run.exit_code == 0
    expect run.stderr == "sameday: en isn't ready: can't read en/2.png: no such file or folder\n"
  })
}

test "a mistake in the plan is refused with its reason" {
  mistake = each(Mistake.all)
  with_release(() => {
    edit_release(mistake.from, mistake.to)
    run = run_command("plan ch")
    expect run.exit_code == 2 and run.stdout == ""
    expect run.stderr.contains(mistake.message)
  })
}

// ## Reviews

test "the stores review at the same time, and the run ends with the slowest" {
  with_release(() => {
    expect run_command("run ch").exit_code == 0
    expect time_now() == "09:30"
  })
}

test "a corrected page is resubmitted by itself" {
  with_release(() => {
    write_file("ch/ja/2.png", "a typo")
    process = start_command("run ch")
    wait(1h)
    expect process.stderr().contains("ja at hondana: rejected: a typo")

    since = checkpoint()
    write_file("ch/ja/2.png", "corrected")
    expect finish(process).exit_code == 0
    expect since.outgoing_calls("PUT /pages").map(call => call.body) == ["corrected"]
  })
}

test "a review that fails is resubmitted, and one that's rejected isn't" {
  with_release(() => {
    Peers.add_quirk("hondana", :fails_once)
    Peers.add_quirk("panels", :rejects_all)
    since = checkpoint()
    expect run_command("run ch").exit_code == 0
    submissions = since.outgoing_calls("PUT /submissions")
    expect submissions.count(call => call.peer == "hondana") == 2
    expect submissions.count(call => call.peer == "panels") == 1
    expect time_now() == "11:50"
  })
}

test "a page and a store that turn up late still make it" {
  with_release(() => {
    remove_file("ch/ja/1.png")
    set_peer("hondana", :down)
    process = start_command("run ch")
    wait(1h)
    write_file("ch/ja/1.png", "at last")
    wait(90m)
    set_peer("hondana", :ok)
    run = finish(process)
    expect run.exit_code == 0
    expect run.stderr.contains("ja at hondana: submitting later than its lead time")
  })
}

test "an edit just before the reviews close voids the approval" {
  with_release(() => {
    Peers.add_quirk("panels", :rejects_all)
    process = start_command("run ch")
    wait(170m - 100ms)
    write_file("ch/ja/1.png", "redrawn")
    run = finish(process)
    expect run.exit_code == 1 and run.stdout.contains("only a different page list is approved")
  })
}

test "a language loses its approval when one of its pages can no longer be read" {
  delay = each(21m, 170m - 100ms)
  with_release(() => {
    Peers.add_quirk("panels", :rejects_all)
    process = start_command("run ch")
    wait(delay)
    expect process.stderr().contains("ja at hondana: approved")

    since = checkpoint()
    remove_file("ch/ja/2.png")
    run = finish(process)
    expect run.exit_code == 1 and since.outgoing_calls("PUT /releases").is_empty()
    expect run.stdout.starts_with("tide-42 is postponed: no store approved ja in time.")
    expect run.stdout.contains("hondana  ja        can't read ja/2.png: no such file or folder\n")
  })
}

test "an optional language whose page can no longer be read is left out" {
  with_release(() => {
    Peers.add_quirk("panels", :rejects_all)
    process = start_command("run ch")
    wait_for_orders()
    expect process.stderr().contains("fr at inkwell: approved")

    remove_file("ch/fr/1.png")
    expect finish(process).exit_code == 0
    expect Peers.will_publish() == ["en at inkwell", "ja at hondana"]
  })
}

test "a store that approves a different page list hasn't approved" {
  with_release(() => {
    Peers.add_quirk("hondana", :drops_last_page)
    run = run_command("run ch")
    expect run.exit_code == 1 and run.stdout.contains("only a different page list is approved")
  })
}

test "an approval that's taken back no longer counts, but one outlasts an outage" {
  with_release(() => {
    process = start_command("run ch")
    wait_for_required_approvals()
    Peers.add_quirk("hondana", :rejects_all)
    set_peer("panels", :down)
    run = finish(process)
    expect run.exit_code == 1 and run.stdout.contains("hondana  ja        rejected: a typo")
    expect run.stdout.contains("panels   en        approved")
  })
}

// Has the only store for ja approve it, and then answer each poll with this.
fn expect_approval_lost_to(body: Text) {
  with_release(() => {
    process = start_command("run ch")
    wait_for_required_approvals()
    expect process.stderr().contains("ja at hondana: approved")

    since = checkpoint()
    set_peer_behavior("hondana", Behavior { path: "/submissions", response: :status(200), body })
    expect finish(process).exit_code == 1 and since.outgoing_calls("PUT /releases").is_empty()
  })
}

test "a rejection whose reason is null takes an approval back" {
  expect_approval_lost_to(`{"state":"rejected","reason":null}`)
}

test "any state but approved takes an approval back, whatever else the reply has" {
  state = each("rejected", "failed", "in_review", "needs_pages", "revoked")
  rest = each("", `,"reason":null`, `,"reason":{"code":7}`, `,"reason":"x","missing":3`)
  expect_approval_lost_to("\{\"state\":\"{state}\"{rest}\}")
}

test "a page that comes back doesn't revive an approval that was taken back meanwhile" {
  with_release(() => {
    process = start_command("run ch")
    wait_for_required_approvals()
    remove_file("ch/ja/2.png")
    wait(20m)
    Peers.add_quirk("hondana", :rejects_all)
    wait(1h)

    since = checkpoint()
    set_peer("hondana", :slow(1s))  // Reading the pages is quicker than asking the store again.
    write_file("ch/ja/2.png", "page ja/2")
    run = finish(process)
    expect run.exit_code == 1 and since.outgoing_calls("PUT /releases").is_empty()
    expect run.stdout.contains("hondana  ja        rejected: a typo")
  })
}

test "an approval counts again once its page is back, even if the store is down by then" {
  with_release(() => {
    process = start_command("run ch")
    wait_for_required_approvals()
    remove_file("ch/ja/2.png")
    set_peer("hondana", :down)
    wait(1h)
    write_file("ch/ja/2.png", "page ja/2")
    wait(15m)
    expect Peers.will_publish() == ["en at inkwell", "en at panels", "fr at inkwell"]

    set_peer("hondana", :ok)
    expect finish(process).exit_code == 0 and Peers.will_publish() == everything
  })
}

test "an approval in the last seconds is heard, however seldom it polls" {
  with_release(() => {
    wait(155m - 5s)
    expect run_command("run ch").exit_code == 0
    expect Peers.will_publish() == ["en at panels", "ja at hondana"]
  })
}

test "an upload may take the store's whole upload time" {
  with_release(() => {
    set_peer_behavior("hondana", Behavior { path: "/pages", response: :slow(5m) })
    since = checkpoint()
    run = run_command("run ch")
    expect run.exit_code == 0 and not run.stderr.contains("later than its lead time")
    expect since.outgoing_calls("PUT /pages").count(call => call.peer == "hondana") == 2
  })
}

test "the report says why a store couldn't be reached" {
  with_release(() => {
    set_peer("hondana", :down)
    run = run_command("run ch")
    expect run.exit_code == 1 and run.stdout.contains("connection refused")
  })
}

test "nothing is sent if a store's token is missing" {
  with_release(() => {
    remove_file("ch/tokens/panels")
    since = checkpoint()
    run = run_command("run ch")
    expect run.exit_code == 2 and run.stderr.contains("can't call panels")
    expect since.outgoing_calls("").is_empty()
  })
}

// ## The decision

test "when every store approves, each is scheduled for its own territories" {
  with_release(() => {
    run = run_command("run ch")
    expect run.exit_code == 0 and Peers.will_publish() == everything
    expect run.stdout == """
      tide-42 goes ahead at 2027-03-01T14:00:00Z.

      TERRITORY  RELEASE TIME             WHERE
      US         2027-03-01 09:00:00 EST  en at inkwell, en at panels
      FR         2027-03-01 15:00:00 CET  en at inkwell, fr at inkwell
      JP         2027-03-01 23:00:00 JST  ja at hondana

      STORE    LANGUAGE  STATE
      hondana  ja        scheduled
      inkwell  en        scheduled
      inkwell  fr        scheduled
      panels   en        scheduled

      No unconfirmed withdrawals.

      """
  })
}

test "a store that hangs doesn't hold up a release that can do without it" {
  with_release(() => {
    set_peer("inkwell", :stall)
    run = run_command("run ch")
    expect run.exit_code == 0 and Peers.will_publish() == ["en at panels", "ja at hondana"]
    expect run.stdout.contains("FR         none\n") and time_now() == "11:50"
  })
}

test "without an approval for a required language, no store is told to publish" {
  with_release(() => {
    Peers.add_quirk("hondana", :rejects_all)
    since = checkpoint()
    run = run_command("run ch")
    expect run.exit_code == 1 and since.outgoing_calls("PUT /releases").is_empty()
    expect run.stdout.starts_with("tide-42 is postponed: no store approved ja in time.")
  })
}

test "a run that starts after the reviews close calls nobody" {
  with_release(() => {
    wait(170m)
    since = checkpoint()
    expect run_command("run ch").exit_code == 1 and since.outgoing_calls("").is_empty()
  })
}

test "if a required store refuses or garbles its schedule, all of them are withdrawn" {
  quirk: fake_stores.Quirk = each(:refuses_schedules, :schedules_early)
  with_release(() => {
    Peers.add_quirk("hondana", quirk)
    run = run_command("run ch")
    expect run.exit_code == 1 and Peers.will_publish().is_empty()
    expect run.stdout.count("withdrawn") == 4
  })
}

test "a spare store that schedules an earlier moment is withdrawn without waiting for the others" {
  with_release(() => {
    Peers.add_quirk("panels", :schedules_early)
    break_schedules("hondana", :status(500))
    process = start_command("run ch")
    wait_for_orders()
    expect Peers.will_publish() == ["en at inkwell", "fr at inkwell"]

    set_peer("hondana", :ok)
    expect finish(process).exit_code == 0
  })
}

test "a store that scheduled other terms and won't withdraw them is reported" {
  (store, listing) = each(("panels", "en at panels"), ("hondana", "ja at hondana"))
  with_release(() => {
    Peers.add_quirk(store, :schedules_early)
    Peers.add_quirk(store, :fails_withdrawals)
    run = run_command("run ch")
    expect run.exit_code == 3 and Peers.will_publish().has(listing)
    expect run.stdout.contains("{listing} may publish on terms that it wasn't given")
    expect run.stdout.contains("goes ahead") == (store == "panels")
    expect_truthful(run)

    // The record remembers it too.
    expect run_command("withdraw ch --force").stdout.contains("{listing} may publish on terms")
  })
}

test "a store that scheduled other terms is asked again until it withdraws them" {
  with_release(() => {
    Peers.add_quirk("panels", :schedules_early)
    Peers.add_quirk("panels", :fails_withdrawals)
    process = start_command("run ch")
    wait(1h)
    Peers.drop_quirk("panels", :fails_withdrawals)
    expect finish(process).exit_code == 0
    expect Peers.will_publish() == ["en at inkwell", "fr at inkwell", "ja at hondana"]
  })
}

test "a store that scheduled an earlier moment is asked again while the decision waits" {
  with_release(() => {
    Peers.add_quirk("hondana", :schedules_early)  // So it takes a withdrawal only until 11:00.
    Peers.add_quirk("hondana", :fails_withdrawals)
    break_schedules("panels", :status(500))
    process = start_command("run ch")
    wait(35m)
    Peers.drop_quirk("hondana", :fails_withdrawals)
    wait_until("11:30:00")
    set_peer("panels", :ok)
    expect finish(process).exit_code == 1 and Peers.will_publish().is_empty()
  })
}

test "a required store that goes silent postpones the release before the earliest cutoff" {
  with_release(() => {
    break_schedules("hondana", :stall)
    process = start_command("run ch")
    wait(175m + 1s)
    expect Peers.will_publish().is_empty() and process.stderr().contains("is postponed")

    run = finish(process)
    expect run.exit_code == 3 and time_now() == "12:00"
    expect run.stdout.contains("ja at hondana may publish in JP at 2027-03-01T14:00:00Z")
  })
}

test "an order is tried again for as long as a store is only in trouble" {
  holdup: Holdup = each(:error, :overloaded, :rate_limited, :hangs_up, :silent, :acts_late)
  with_release(() => {
    holdup.start("hondana")
    process = start_command("run ch")
    wait_until("11:54:00")
    set_peer("hondana", :ok)
    expect finish(process).exit_code == 0 and Peers.will_publish() == everything
  })
}

test "a withdrawal is tried again until the store's own cutoff" {
  with_release(() => {
    break_schedules("inkwell", :late(1s))
    process = start_command("run ch")
    wait(235m)
    set_peer("inkwell", :ok)
    expect finish(process).exit_code == 0
    expect Peers.will_publish() == ["en at panels", "ja at hondana"]
  })
}

test "nothing is scheduled unless the record can be saved" {
  with_release(() => {
    process = start_command("run ch")
    wait(1m)
    set_disk_fault(:full)
    expect finish(process).exit_code == 2 and Peers.will_publish().is_empty()
  })
}

test "of two runs at once, one does the work" {
  with_release(() => {
    runs = tasks.map_index(2, _ => run_command("run ch"))
    expect runs.map(run => run.exit_code).sorted() == [0, 2] and Peers.will_publish() == everything
    expect runs.any(run => run.stderr.contains("another run is working on this release"))
  })
}

test "a withdrawal can't overlap a run that's still deciding" {
  with_release(() => {
    break_schedules("panels", :status(500))
    process = start_command("run ch")
    wait_for_orders()
    set_peer("panels", :ok)
    refused = run_command("withdraw ch --force")
    expect refused.exit_code == 2 and refused.stderr.contains("another run is working")
    expect finish(process).exit_code == 0 and Peers.will_publish() == everything
  })
}

// ## Running again

test "a second run reports the release again, and calls nobody" {
  with_release(() => {
    first = run_command("run ch")
    since = checkpoint()
    second = run_command("run ch")
    expect second.exit_code == 0 and second.stdout == first.stdout
    expect since.outgoing_calls("").is_empty()
  })
}

test "a second run won't pass off what's scheduled as a plan that has changed" {
  change = each(0..4)
  with_release(() => {
    expect run_command("run ch").exit_code == 0
    match change {
      0 => edit_release("T23:00", "T23:30")
      1 => edit_release(`["US", "FR"]`, `["US"]`)
      2 => edit_release("tide-42", "tide-43")
      else => write_file("ch/en/1.png", "redrawn")
    }

    since = checkpoint()
    expect run_command("run ch").exit_code == 2 and since.outgoing_calls("").is_empty()
  })
}

test "a second run won't go ahead without a language that has become required" {
  was_killed = each(false, true)
  with_release(() => {
    if was_killed {
      crash_while_waiting_for("inkwell")
      wait(140m)  // The reviews have closed, so there's no new attempt.
    } else {
      Peers.add_quirk("inkwell", :rejects_all)
      expect run_command("run ch").exit_code == 0
    }

    expect Peers.will_publish() == ["en at panels", "ja at hondana"]
    edit_release(`"required": false`, `"required": true`)
    run = run_command("run ch")
    if was_killed {
      expect run.stdout.starts_with("tide-42 is postponed: no store confirmed the schedule for fr.")
      expect run.exit_code == 1 and Peers.will_publish().is_empty()
    } else {
      expect run.exit_code == 2 and run.stdout == "" and run.stderr.contains("Withdraw that first")
      expect Peers.will_publish() == ["en at panels", "ja at hondana"]
    }
  })
}

test "a page that's edited or lost between runs doesn't go ahead on its old approval" {
  was_killed = each(false, true)
  is_lost = each(false, true)
  with_release(() => {
    if was_killed { crash_while_waiting_for("panels") } else { _ = run_command("run ch") }
    wait(140m)
    if is_lost { remove_file("ch/ja/1.png") } else { write_file("ch/ja/1.png", "redrawn") }

    expect run_command("run ch").exit_code == if was_killed { 1 } else { 2 }
    expect Peers.will_publish() == if was_killed { [] } else { everything }
  })
}

test "after a crash, the release goes ahead if enough orders arrived, even past the cutoff" {
  delay = each(0s, 147m, 3h)
  with_release(() => {
    crash_while_waiting_for("panels")
    wait(delay)
    expect run_command("run ch").exit_code == 0
    expect Peers.will_publish() == ["en at inkwell", "fr at inkwell", "ja at hondana"]
  })
}

test "after a crash with too few orders, it withdraws them and starts again" {
  with_release(() => {
    crash_while_waiting_for("hondana")
    since = checkpoint()
    expect run_command("run ch").exit_code == 0 and Peers.will_publish() == everything
    expect since.outgoing_calls("DELETE").size == 4
      and since.outgoing_calls("PUT /pages").is_empty()
  })
}

test "after a crash and a move to a later moment, nothing stays scheduled for the old one" {
  with_release(() => {
    crash_while_waiting_for("panels")
    edit_release("T23:00", "T23:30")
    Peers.agree_on("2027-03-01T14:30:00Z")
    expect run_command("run ch").exit_code == 0 and Peers.will_publish() == everything
  })
}

test "a withdrawal that comes too late is reported, and blocks a new attempt" {
  with_release(() => {
    crash_while_waiting_for("hondana")
    wait(4h)
    edit_release("03-01T23", "03-08T23")
    for _ in 0..2 {
      run = run_command("run ch")
      expect run.exit_code == 3 and run.stdout.count("the store says that it's too late") == 3
    }
  })
}

test "an order that may still stand blocks a new attempt, even with hours to spare" {
  with_release(() => {
    expect run_command("run ch").exit_code == 0
    edit_release(`"name": "panels"`, `"name": "other"`)
    write_file("ch/tokens/other", "token")
    expect run_command("withdraw ch").exit_code == 3

    since = checkpoint()
    run = run_command("run ch")
    expect run.exit_code == 3 and run.stdout.contains("en at panels may publish in US")
    expect since.outgoing_calls("").is_empty()
  })
}

test "a second run retries an unconfirmed withdrawal, whichever way the first decided" {
  went_ahead = each(true, false)
  with_release(() => {
    Peers.add_quirk(if went_ahead { "panels" } else { "hondana" }, :refuses_schedules)
    Peers.add_quirk("panels", :fails_withdrawals)
    process = start_command("run ch")
    wait_until("12:00:00")  // It's too late for a new attempt, but not for a withdrawal at panels.
    process.signal(:int)
    expect finish(process).exit_code == 3

    Peers.drop_quirk("panels", :fails_withdrawals)
    since = checkpoint()
    run = run_command("run ch")
    expect run.exit_code == if went_ahead { 0 } else { 1 }
    expect since.outgoing_calls("DELETE").map(call => call.peer) == ["panels"]
    expect_truthful(run)
  })
}

test "after a crash, a spare store that's silent doesn't keep the others from being asked" {
  with_release(() => {
    crash_while_waiting_for("inkwell")
    break_schedules("inkwell", :stall)
    run = run_command("run ch")
    expect run.exit_code == 3 and run.stdout.starts_with("tide-42 goes ahead")
    expect Peers.will_publish() == ["en at panels", "ja at hondana"]
  })
}

test "after a crash and a move to another day, a silent store doesn't delay the withdrawals" {
  with_release(() => {
    crash_while_waiting_for("panels")
    edit_release("03-01T23", "03-02T23")
    break_schedules("panels", :stall)
    process = start_command("run ch")
    wait(1s)
    expect Peers.will_publish().is_empty()
    expect finish(process).exit_code == 3
  })
}

test "a folder whose orders were all withdrawn is still refused for another chapter" {
  command = each("run ch", "withdraw ch")
  with_release(() => {
    expect run_command("run ch").exit_code == 0 and run_command("withdraw ch").exit_code == 0
    edit_release("tide-42", "tide-43")
    refused = run_command(command)
    expect refused.exit_code == 2 and refused.stderr.contains("this folder is for tide-42")
  })
}

test "a damaged record isn't taken for an empty one" {
  with_release(() => {
    write_file("ch/state/record.json", `{"chapter":`)
    run = run_command("run ch")
    expect run.exit_code == 2 and run.stderr.contains("can't read the record")
  })
}

test "a saved release is reported again, however release.json is laid out" {
  with_scheduled_release(() => {
    run = run_command("run ch")
    expect run.exit_code == 0
    expect run.stdout == """
      tide-42 goes ahead at 2099-03-01T14:00:00Z.

      TERRITORY  RELEASE TIME             WHERE
      US         2099-03-01 09:00:00 EST  en at inkwell
      FR         2099-03-01 15:00:00 CET  en at inkwell

      STORE    LANGUAGE  STATE
      inkwell  en        scheduled

      No unconfirmed withdrawals.

      """
  })
}

test "a saved release is refused after a new date, a lost territory or another page" {
  change = each(0..3)
  with_scheduled_release(() => {
    match change {
      0 => edit_release("03-01T23", "03-02T23")
      1 => edit_release(`["US", "FR"]`, `["US"]`)
      else => edit_release(`"1.png"`, `"1.png", "2.png"`)
    }

    run = run_command("run ch")
    expect run.exit_code == 2 and run.stdout == "" and run.stderr.contains("changed")
  })
}

test "plan shows the new date, whatever was scheduled" {
  with_scheduled_release(() => {
    edit_release("03-01T23", "03-02T23")
    expect run_command("plan ch") == CommandResult {
      stdout: """
        STORE    LANGUAGES  LEAD TIME  START BY              WITHDRAW BY
        inkwell  en         6h5m0s     2099-03-02T07:15:00Z  2099-03-02T13:30:00Z

        Reviews close    2099-03-02T13:20:00Z
        Decision due     2099-03-02T13:25:00Z
        Earliest cutoff  2099-03-02T13:30:00Z
        Release          2099-03-02T14:00:00Z

        """,
    }
  })
}

// ## Deadlines

test "after a crash, a store that won't answer doesn't delay the decision" {
  (start, due) = each(("09:40:00", "11:55:00"), ("11:50:00", "11:55:00"), ("11:58:00", "11:59:00"))
  holdup: Holdup = each(:error, :rate_limited, :silent)
  with_release(() => {
    crash_while_waiting_for("hondana")
    holdup.start("hondana")
    wait_until(start)
    process = start_command("run ch")
    expect_decision_at(process, due, published: [])

    run = finish(process)
    expect run.exit_code == 3 and run.stdout.contains("no store confirmed the schedule for ja")
  })
}

test "after a crash and the earliest cutoff, a store gets 30 seconds to answer" {
  with_release(() => {
    crash_while_waiting_for("panels")
    break_schedules("panels", :stall)
    wait_until("12:30:00")
    process = start_command("run ch")
    expect_decision_at(process, "12:30:30", ["en at inkwell", "fr at inkwell", "ja at hondana"])
    expect finish(process).stdout.starts_with("tide-42 goes ahead")
  })
}

test "after a crash and its cutoff, a store's brief outage doesn't split a whole release" {
  holdup = each(Holdup.all)
  with_release(() => {
    crash_while_waiting_for("panels")
    wait_until("12:30:00")
    holdup.start("hondana")
    since = checkpoint()
    run = run_command("run ch")
    expect since.outgoing_calls("DELETE").is_empty()
    expect run.exit_code == 2 and run.stdout == "" and run.stderr.contains("withdraw --force")

    set_peer("hondana", :ok)
    expect run_command("run ch").exit_code == 0
    expect Peers.will_publish() == ["en at inkwell", "fr at inkwell", "ja at hondana"]
  })
}

test "the decision goes by the earliest cutoff and the margin, whichever store is silent" {
  holdup: Holdup = each(:error, :rate_limited, :silent)
  with_release(() => {
    edit_release(`"cutoff": "30m"`, `"cutoff": "3h"`)
    edit_release(`"poll_every": "10m"`, `"poll_every": "1h", "margin": "7m"`)
    holdup.start("hondana")
    process = start_command("run ch")
    expect_decision_at(process, "10:53:00", published: [])
    expect finish(process).exit_code == 3
  })
}

test "a clock that jumps past the deadline brings the decision within the margin" {
  with_release(() => {
    break_schedules("hondana", :status(500))
    process = start_command("run ch")
    wait_for_orders()
    move_clock(145m)  // It's now 11:56.
    wait(1m)
    expect Peers.will_publish().is_empty() and process.stderr().contains("is postponed")
    expect finish(process).exit_code == 3
  })
}

test "a machine that sleeps from the reviews until after the deadline sends no order" {
  with_release(() => {
    process = start_command("run ch")
    wait_for_required_approvals()
    since = checkpoint()
    move_clock(155m)
    run = finish(process)
    expect run.exit_code == 1 and since.outgoing_calls("PUT /releases").is_empty()
  })
}

// ## A disk that fails

// Runs until the orders are out and `store` is holding up the decision, and then fills the disk.
fn fill_disk_while_waiting_for(store: Str) -> HostProcess {
  break_schedules(store, :status(500))
  process = start_command("run ch")
  wait_for_orders()
  set_disk_fault(:full)
  set_peer(store, :ok)
  process
}

test "a release that can't be saved exits with 4, and the next run finds it whole" {
  with_release(() => {
    first = finish(fill_disk_while_waiting_for("panels"))
    expect first.exit_code == 4 and first.stderr.contains("can't save the record")
    expect first.stdout.starts_with("tide-42 goes ahead") and Peers.will_publish() == everything

    set_disk_fault(:ok)
    since = checkpoint()
    second = run_command("run ch")
    expect second.exit_code == 0 and second.stdout == first.stdout
    expect since.outgoing_calls("").size
      == since.outgoing_calls("GET /releases").size + since.outgoing_calls("GET /submissions").size
  })
}

test "a postponement that can't be saved is still withdrawn, and exits with 4" {
  with_release(() => {
    Peers.add_quirk("hondana", :refuses_schedules)
    run = finish(fill_disk_while_waiting_for("panels"))
    expect run.exit_code == 4 and run.stdout.starts_with("tide-42 is postponed")
    expect Peers.will_publish().is_empty()

    set_disk_fault(:ok)
    expect run_command("withdraw ch").exit_code == 0
  })
}

test "the last save is the one that counts for the exit code" {
  is_full_at_end = each(true, false)
  with_release(() => {
    Peers.add_quirk("hondana", :refuses_schedules)
    Peers.add_quirk("inkwell", :fails_withdrawals)
    process = if is_full_at_end {
      start_command("run ch")
    } else {
      fill_disk_while_waiting_for("panels")
    }

    wait_until("10:00:00")
    set_disk_fault(if is_full_at_end { :full } else { :ok })
    Peers.drop_quirk("inkwell", :fails_withdrawals)
    expect finish(process).exit_code == if is_full_at_end { 4 } else { 1 }
  })
}

test "an unconfirmed withdrawal exits with 3 even if the record can't be saved" {
  with_release(() => {
    Peers.add_quirk("hondana", :refuses_schedules)
    Peers.add_quirk("inkwell", :fails_withdrawals)
    run = finish(fill_disk_while_waiting_for("panels"))
    expect run.exit_code == 3 and run.stderr.contains("can't save the record")
    expect_truthful(run)
  })
}

test "a disk that hangs doesn't hold a postponement past the cutoff" {
  with_release(() => {
    break_schedules("inkwell", :status(500))
    break_schedules("panels", :status(500))
    process = start_command("run ch")
    wait_for_orders()
    set_disk_fault(:stalled("ch"))
    wait_until("11:59:00")
    expect Peers.will_publish().is_empty()

    set_disk_fault(:ok)
    expect_truthful(finish(process))
  })
}

type Mount = folder | plan | record | required_page | optional_page

table Mount.path(self) -> Text {
  :folder        => "ch"
  :plan          => "ch/release.json"
  :record        => "ch/state"
  :required_page => "ch/ja/1.png"
  :optional_page => "ch/fr/1.png"
}

test "whichever file hangs while orders are out, the run acts before the earliest cutoff" {
  mount = each(Mount.all)
  was_killed = each(false, true)
  with_release(() => {
    if was_killed { crash_while_waiting_for("hondana") }

    // A run reads its plan and its record before it starts, and its pages before it asks a store.
    is_page = mount is :required_page | :optional_page
    if was_killed and is_page { set_disk_fault(:stalled(mount.path())) }

    break_schedules("hondana", :status(500))
    process = start_command("run ch")
    wait_for_orders()
    set_disk_fault(:stalled(mount.path()), optional: is_page)
    wait_until("11:59:00")
    is_undecided = was_killed and mount is :folder | :plan
    if is_undecided {
      // As for any change after a crash, it stops and says that the stores may still publish.
      expect process.stderr().contains("stores may still publish")
    } else {
      expect Peers.will_publish().is_empty()
    }

    set_disk_fault(:ok)
    expect_truthful(finish(process))
  })
}

test "after a crash, a page that hangs doesn't delay the decision past the earliest cutoff" {
  with_release(() => {
    crash_while_waiting_for("hondana")
    wait_until("11:59:40")
    set_disk_fault(:stalled("ch/fr/1.png"))
    process = start_command("run ch")
    expect_decision_at(process, "11:59:50", published: [])
    expect finish(process).exit_code == 1
  })
}

// ## Withdrawing by hand

test "a release can be withdrawn, and scheduled again for the same moment" {
  with_release(() => {
    expect run_command("withdraw ch").exit_code == 0
    expect run_command("run ch").exit_code == 0

    withdrawal = run_command("withdraw ch")
    expect withdrawal.exit_code == 0 and Peers.will_publish().is_empty()
    expect withdrawal.stdout.starts_with("tide-42 is postponed: it was withdrawn by hand.")
    expect run_command("run ch").exit_code == 0 and Peers.will_publish() == everything
  })
}

test "past the earliest cutoff, it takes --force to split a release" {
  with_release(() => {
    expect run_command("run ch").exit_code == 0
    wait(151m)
    expect run_command("withdraw ch").exit_code == 2 and Peers.will_publish() == everything

    forced = run_command("withdraw ch --force")
    expect forced.exit_code == 3 and Peers.will_publish() == ["ja at hondana"]
    expect forced.stdout.contains("ja at hondana may publish in JP")
  })
}

test "after a crash too, it takes --force once a store is past its cutoff" {
  with_release(() => {
    crash_while_waiting_for("panels")
    wait_until("12:00:01")
    since = checkpoint()
    refused = run_command("withdraw ch")
    expect refused.exit_code == 2 and since.outgoing_calls("").is_empty()
    expect refused.stderr.contains("the cutoff for ja at hondana was 2027-03-01T12:00:00Z")

    forced = run_command("withdraw ch --force")
    expect forced.exit_code == 3 and Peers.will_publish() == ["ja at hondana"]
    expect_truthful(forced)
  })
}

test "up to the earliest cutoff, a withdrawal needs no --force" {
  was_killed = each(false, true)
  with_release(() => {
    if was_killed { crash_while_waiting_for("panels") } else { _ = run_command("run ch") }
    wait_until("11:59:59")
    expect run_command("withdraw ch").exit_code == 0 and Peers.will_publish().is_empty()
  })
}

test "the cutoff of a store that was left out doesn't call for --force" {
  with_release(() => {
    edit_release(`"cutoff": "30m"`, `"cutoff": "3h"`)
    Peers.add_quirk("panels", :refuses_schedules)
    expect run_command("run ch").exit_code == 0
    wait_until("11:30:00")
    expect run_command("withdraw ch").exit_code == 0 and Peers.will_publish().is_empty()
  })
}

test "a postponement's withdrawals are retried past a cutoff without --force" {
  with_release(() => {
    expect run_command("run ch").exit_code == 0
    Peers.add_quirk("hondana", :fails_withdrawals)
    expect run_command("withdraw ch").exit_code == 3 and time_now() == "12:00"

    wait(1m)
    since = checkpoint()
    expect run_command("withdraw ch").exit_code == 3
    expect since.outgoing_calls("DELETE").map(call => call.peer) == ["hondana"]
  })
}

test "nothing is withdrawn by hand unless the postponement can be saved" {
  with_release(() => {
    expect run_command("run ch").exit_code == 0
    set_disk_fault(:full)
    withdrawal = run_command("withdraw ch")
    expect withdrawal.exit_code == 2 and withdrawal.stderr.contains("nothing was withdrawn")
    expect Peers.will_publish() == everything
  })
}

test "a store that's taken out of the plan is still owed its withdrawal" {
  with_release(() => {
    expect run_command("run ch").exit_code == 0
    edit_release(`"name": "panels"`, `"name": "other"`)
    write_file("ch/tokens/other", "token")
    withdrawal = run_command("withdraw ch")
    expect withdrawal.exit_code == 3
      and withdrawal.stdout.contains("en at panels may publish in US")

    edit_release(`"name": "other"`, `"name": "panels"`)
    expect run_command("withdraw ch").exit_code == 0 and Peers.will_publish().is_empty()
  })
}

// ## Withdrawing without a token

test "withdraw takes down the other stores' orders when one's token is missing" {
  command = each("withdraw ch", "withdraw ch --force")
  with_release_out(() => {
    remove_file("ch/tokens/panels")
    expect run_command(command).exit_code == 3 and Peers.will_publish() == ["en at panels"]
  })
}

test "with no tokens, each withdrawal is reported as unconfirmed, and run still refuses" {
  with_two_orders(() => {
    for store in ["hondana", "inkwell"] { remove_file("ch/tokens/{store}") }
    withdrawal = run_command("withdraw ch")
    expect withdrawal.exit_code == 3
    expect withdrawal.stdout == """
      tide-42 is postponed: it was withdrawn by hand.

      TERRITORY  RELEASE TIME  WHERE
      JP         none          perhaps ja at hondana
      US         none          perhaps en at inkwell

      STORE    LANGUAGE  STATE
      hondana  ja        withdrawal unconfirmed
      inkwell  en        withdrawal unconfirmed

      UNCONFIRMED WITHDRAWALS
      ja at hondana may publish in JP at 2099-03-01T14:00:00Z
        id      a-hondana.ja
        cutoff  2099-03-01T12:00:00Z
        reason  the store's token can't be read
      en at inkwell may publish in US at 2099-03-01T14:00:00Z
        id      a-inkwell.en
        cutoff  2099-03-01T13:30:00Z
        reason  the store's token can't be read

      """

    refused = run_command("run ch")
    expect refused.exit_code == 2 and refused.stdout == "" and refused.stderr.contains("token")
  })
}

test "past a cutoff, withdraw needs --force even if that store's token is missing" {
  with_two_orders(() => {
    move_to_2020()
    remove_file("ch/tokens/hondana")
    refused = run_command("withdraw ch")
    expect refused.exit_code == 2 and refused.stdout == "" and refused.stderr.contains("--force")
  })
}

test "with nothing ever scheduled, withdraw needs no token" {
  with_two_orders(() => {
    remove_file("ch/state/record.json")
    remove_file("ch/tokens/inkwell")
    withdrawal = run_command("withdraw ch")
    expect withdrawal.exit_code == 0
    expect withdrawal.stdout == """
      tide-42 is postponed: nothing was ever scheduled.

      TERRITORY  RELEASE TIME  WHERE
      JP         none
      US         none

      STORE    LANGUAGE  STATE
      hondana  ja        not scheduled
      inkwell  en        not scheduled

      No unconfirmed withdrawals.

      """
  })
}

type BadToken = missing | empty | two_lines | not_text | folder

fn BadToken.give_to(self, store: Str) {
  path = "ch/tokens/{store}"
  match self {
    :missing => remove_file(path)
    :empty => write_file(path, "")
    :two_lines => write_file(path, "one\ntwo\n")
    :not_text => write_file(path, [0xff, 0])
    :folder => {
      remove_file(path)
      write_file("{path}/token", "t")
    }
  }
}

test "whichever tokens are unusable, withdraw takes down all the rest, and the others refuse" (
  tokens: [BadToken?; 3],
  is_panels_left_out: Bool,
) {
  set_time_limit(120s)
  with_release(() => {
    if is_panels_left_out { Peers.add_quirk("panels", :refuses_schedules) }
    expect run_command("run ch").exit_code == 0
    var shut_out = List<Text>()
    for index, store in sample.store_names {
      if tokens[index] is some(bad) {
        bad.give_to(store)
        shut_out.push(store)
      }
    }

    left = Peers.will_publish().filter(listing => shut_out.any(store => listing.ends_with(store)))
    since = checkpoint()
    if not shut_out.is_empty() {
      for command in ["run ch", "amend ch"] { expect run_command(command).exit_code == 2 }
      expect since.outgoing_calls("").is_empty()
    }

    withdrawal = run_command("withdraw ch")
    expect Peers.will_publish() == left and time_now() == "09:30"
    expect withdrawal.exit_code == if left.is_empty() { 0 } else { 3 }
    expect withdrawal.stdout.count("reason  the store's token can't be read\n") == left.size
    expect since.outgoing_calls("").all(call => not shut_out.has(call.peer))
    expect_truthful(withdrawal)

    on_disk(() => io.remove_tree("ch/tokens"))
    write_release()
    expect run_command("withdraw ch").exit_code == 0 and Peers.will_publish().is_empty()
  })
}

// ## Correcting a cutoff

test "a cutoff that's corrected to one that has passed calls for --force" {
  with_release(() => {
    edit_release(`"cutoff": "2h"`, `"cutoff": "20m"`)
    expect run_command("run ch").exit_code == 0
    wait_until("12:30:00")
    edit_release(`"cutoff": "20m"`, `"cutoff": "2h"`)

    saved = read_file("ch/state/record.json")
    refused = run_command("withdraw ch")
    expect Peers.will_publish() == everything and read_file("ch/state/record.json") == saved
    expect refused.exit_code == 2 and refused.stdout == "" and refused.stderr.contains("--force")
    expect refused.stderr.contains("the cutoff for ja at hondana was 2027-03-01T12:00:00Z")
  })
}

// hondana's real cutoff is at 12:00. release.json has that either before or after its correction.
type Correction = lengthened | shortened

type AroundNoon = Int where -30 <= it < 30  // In minutes.

fn Correction.make_after(self, send_orders: fn()) {
  (right, wrong) = (`"cutoff": "2h"`, `"cutoff": "20m"`)
  if self is :lengthened { edit_release(right, wrong) }
  send_orders()
  if self is :lengthened { edit_release(wrong, right) } else { edit_release(right, wrong) }
}

test "however a cutoff is corrected, withdraw takes down all of a release or none" (
  correction: Correction,
  minutes: AroundNoon,
  was_killed: Bool,
  new_date: Bool?,  // Whether it's a later one.
) {
  set_time_limit(120s)
  with_release(() => {
    correction.make_after(() => {
      if was_killed { crash_while_waiting_for("panels") } else { _ = run_command("run ch") }
    })

    if new_date is some(is_later) {
      edit_release("T23:00", if is_later { "T23:59" } else { "T20:00" })
    }

    wait(moment_of("12:00:30") + 1m * minutes - Clock.now())
    scheduled = Peers.will_publish()
    withdrawal = run_command("withdraw ch")
    if minutes < 0 {
      expect withdrawal.exit_code == 0 and Peers.will_publish().is_empty()
    } else {
      expect withdrawal.exit_code == 2 and Peers.will_publish() == scheduled
      expect withdrawal.stderr.contains("the cutoff for ja at hondana was 2027-03-01T12:00:00Z")
      expect run_command("withdraw ch --force").stdout.contains("cutoff  2027-03-01T12:00:00Z")
    }
  })
}

test "however a cutoff is corrected, a run in doubt postpones before it and never after" (
  correction: Correction,
  minutes: AroundNoon,
  holdup: Holdup,
) {
  set_time_limit(120s)
  with_release(() => {
    correction.make_after(() => crash_while_waiting_for("panels"))
    wait(moment_of("12:00:30") + 1m * minutes - Clock.now())
    holdup.start("hondana")
    process = start_command("run ch")
    if minutes < 0 {
      wait_until("11:59:59")
      expect process.stderr().contains("is postponed")

      // A store that acts late does so on its withdrawal too.
      expect Peers.will_publish() == if holdup is :acts_late { [] } else { ["ja at hondana"] }
    } else {
      expect process.wait_for_exit(31s) == 2 and Peers.will_publish().size == 3
    }

    process.signal(:kill)
  })
}

test "a cutoff that's corrected while orders are out postpones before it and never after" (
  minutes: AroundNoon,
) {
  set_time_limit(120s)
  with_release(() => {
    finish_reviews()
    edit_release(`"cutoff": "2h"`, `"cutoff": "20m"`)
    break_schedules("panels", :status(500))
    wait(moment_of("11:50:30") + 1m * minutes - Clock.now())
    process = start_command("run ch")
    wait(1m)
    edit_release(`"cutoff": "20m"`, `"cutoff": "2h"`)
    set_peer("panels", :ok)

    // It sees the change at its next poll, which is 30 seconds after noon if `minutes` is 0.
    run = finish(process)
    if minutes < 0 { return expect_postponed_by_edit(run) }
    expect run.exit_code == 2 and Peers.will_publish().size == 3
    expect run_command("run ch").exit_code == 0 and Peers.will_publish().size == 3
  })
}

test "the report gives a cutoff that was corrected during the run" {
  was_decided = each(false, true)
  with_release(() => {
    Peers.add_quirk("panels", :fails_withdrawals)
    if was_decided {
      Peers.add_quirk("panels", :refuses_schedules)
    } else {
      break_schedules("panels", :status(500))
    }

    process = start_command("run ch")
    wait_for_orders()
    edit_release(`"cutoff": "30m"`, `"cutoff": "45m"`)
    expect finish(process).stdout.contains("cutoff  2027-03-01T13:15:00Z")
  })
}

test "a withdrawal is retried until the recorded cutoff, however that's corrected" {
  (correction, end) = each((Correction.lengthened, "13:40"), (Correction.shortened, "12:00"))
  with_release(() => {
    correction.make_after(() => { _ = run_command("run ch") })
    Peers.add_quirk("hondana", :fails_withdrawals)
    expect run_command("withdraw ch").exit_code == 3 and time_now() == end
  })
}

test "withdraw goes by the earlier of the recorded cutoff and the corrected one" {
  case = each(0..4)
  with_two_orders(() => {
    if case == 0 {
      edit_order_at("hondana", order => order.cutoff = utc("2017-01-10T14:00"))
    } else {
      edit_release(`"2h"`, `"30000d"`)
    }

    if case == 2 { edit_release("2099", "2199") }
    if case == 3 {
      edit_record(record => record.decision = :undecided)
      edit_orders(order => order.standing = :unconfirmed("the store hasn't answered"))
    }

    refused = run_command("withdraw ch")
    expect refused.exit_code == 2 and refused.stdout == ""
    expect refused.stderr.contains("2017-01-10T14:00:00Z") and refused.stderr.contains("--force")
  })
}

test "a corrected cutoff doesn't keep a saved release from being reported again" {
  with_two_orders(() => {
    edit_release(`"2h"`, `"30000d"`)
    run = run_command("run ch")
    expect run.exit_code == 0
    expect run.stdout == two_orders_report(has_france: false) + "\nNo unconfirmed withdrawals.\n"
  })
}

test "the cutoff of a store with a new url isn't that of its old orders" {
  with_two_orders(() => {
    edit_release(`"2h"`, `"30000d"`)
    edit_release("/v1", "/v2")
    withdrawal = run_command("withdraw ch")
    expect withdrawal.exit_code == 3
    expect withdrawal.stdout == """
      tide-42 is postponed: it was withdrawn by hand.

      TERRITORY  RELEASE TIME  WHERE
      JP         none          perhaps ja at hondana
      US         none          perhaps en at inkwell

      STORE    LANGUAGE  STATE
      hondana  ja        withdrawal unconfirmed
      inkwell  en        withdrawal unconfirmed

      UNCONFIRMED WITHDRAWALS
      ja at hondana may publish in JP at 2099-03-01T14:00:00Z
        id      a-hondana.ja
        cutoff  2099-03-01T12:00:00Z
        reason  the store's url in release.json has changed
      en at inkwell may publish in US at 2099-03-01T14:00:00Z
        id      a-inkwell.en
        cutoff  2099-03-01T13:30:00Z
        reason  the store's url in release.json has changed

      """
  })
}

// ## A store with a new url

fn url_refusal(store: Str) -> Text {
  "the url of {store} has changed, and only the old address has its order. "
    + "Put its old url back, and withdraw"
}

test "run refuses a saved release whose store has a new url" {
  with_two_orders(() => {
    edit_release("inkwell.example", "real.example")
    expect_refused("run ch", url_refusal("inkwell"))
  })
}

test "a spare store may only change its url if it has no scheduled order" {
  standing: Standing = each(:scheduled, :withdrawn)
  with_two_orders(() => {
    write_file("ch/tokens/banca", "t\n")
    edit_release(
      `"30m"}`,
      `
        "30m"},
        {"name": "banca", "url": "https://real.example/v1", "licenses": {"en": ["US"]},
         "upload_time": "5m", "review_delay": "6h", "cutoff": "30m"}
        `,
    )
    at_banca = saved_order("banca", "en", ["US"], "14:00", cutoff: "13:30")
    edit_record(record => record.orders.push(SavedOrder { ..at_banca, standing }))
    if standing is :scheduled { return expect_refused("run ch", url_refusal("banca")) }

    run = run_command("run ch")
    expect run.exit_code == 0
    expect run.stdout
      == two_orders_report(has_france: false)
        + "banca    en        withdrawn\n\nNo unconfirmed withdrawals.\n"
  })
}

// ## Signals

test "Ctrl-C during the reviews schedules nothing, and the next run carries on" {
  with_release(() => {
    process = start_command("run ch")
    wait_for_required_approvals()
    process.signal(:int)
    run = finish(process)
    expect run.exit_code == 1 and run.stdout.contains("the run was interrupted")
    expect Peers.will_publish().is_empty()

    since = checkpoint()
    expect run_command("run ch").exit_code == 0
    expect since.outgoing_calls("PUT").size == since.outgoing_calls("PUT /releases").size
  })
}

test "a signal during the scheduling withdraws everything, and reports what it couldn't" {
  with_release(() => {
    break_schedules("panels", :stall)
    process = start_command("run ch")
    wait_for_orders()
    process.signal(:term)
    run = finish(process)
    expect run.exit_code == 3 and run.stdout.contains("en at panels may publish in US")
    expect Peers.will_publish().is_empty() and time_now() < "09:33"

    set_peer("panels", :ok)
    expect run_command("withdraw ch").exit_code == 0
  })
}

test "each signal postpones, and the record is saved all the same" {
  signal: unix.SignalKind = each(:int, :term, :hup)
  with_release(() => {
    break_schedules("panels", :status(500))
    process = start_command("run ch")
    wait_for_orders()
    set_peer("panels", :ok)
    process.signal(signal)
    expect finish(process).exit_code == 1 and Peers.will_publish().is_empty()

    since = checkpoint()
    expect run_command("withdraw ch").stdout.contains("the run was interrupted")
    expect since.outgoing_calls("").is_empty()
  })
}

test "Ctrl-C that also ends the report's reader still exits with 3 if a store may publish" {
  with_release(() => {
    break_schedules("panels", :stall)
    process = start_command("run ch")
    wait_for_orders()
    process.close_output()
    process.signal(:int)
    expect finish(process).exit_code == 3
  })
}

test "a signal while it's asking what a crash left doesn't split the release" {
  signal: unix.SignalKind = each(:int, :term, :hup)
  with_release(() => {
    crash_while_waiting_for("panels")
    wait(3h)
    break_schedules("hondana", :stall)
    process = start_command("run ch")
    wait(5s)
    process.signal(signal)
    run = finish(process)
    expect run.exit_code == 2 and run.stderr.contains("stores may still publish")

    set_peer("hondana", :ok)
    expect run_command("run ch").exit_code == 0 and Peers.will_publish().size == 3
  })
}

// ## Editing release.json during a run

test "a new date, a lost territory or another page during the reviews schedules nothing" {
  change = each(0..3)
  with_release(() => {
    write_file("ch/ja/3.png", "page ja/3")
    process = start_command("run ch")
    wait(11m)
    match change {
      0 => edit_release("03-01T23", "03-02T23")
      1 => edit_release(`["US", "FR"]`, `["US"]`)
      else => edit_release(`"ja/2.png"`, `"ja/2.png", "ja/3.png"`)
    }

    since = checkpoint()
    expect_postponed_by_edit(finish(process))
    expect since.outgoing_calls("PUT /releases").is_empty() and time_now() == "09:20"
  })
}

test "a new date while an order is being retried withdraws them all" {
  with_release(() => {
    break_schedules("panels", :status(500))
    process = start_command("run ch")
    wait_for_orders()
    edit_release("03-01T23", "03-02T23")
    set_peer("panels", :ok)
    since = checkpoint()
    expect_postponed_by_edit(finish(process))
    expect since.outgoing_calls("PUT /releases").is_empty()
  })
}

test "a change while the last order is on its way stops the release" {
  with_release(() => {
    finish_reviews()
    break_schedules("panels", :slow(5s))
    process = start_command("run ch")
    wait(1s)
    edit_release("03-01T23", "03-02T23")
    expect_postponed_by_edit(finish(process))
  })
}

test "a change just before the reviews close is given as the reason" {
  with_release(() => {
    Peers.add_quirk("hondana", :rejects_all)
    process = start_command("run ch")
    wait(170m - 100ms)
    edit_release("03-01T23", "03-02T23")
    expect_postponed_by_edit(finish(process))
  })
}

test "a change that one order has seen stops the others at once, even if it's undone" {
  with_release(() => {
    finish_reviews()
    break_schedules("inkwell", :status(500))
    Holdup.rate_limited.start("panels")
    process = start_command("run ch")
    wait(1s)
    edit_release("03-01T23", "03-02T23")
    since = checkpoint()
    for name in sample.store_names { set_peer(name, :ok) }
    wait(5s)
    edit_release("03-02T23", "03-01T23")
    expect_postponed_by_edit(finish(process))
    expect since.outgoing_calls("PUT /releases").is_empty() and time_now() == "09:31"
  })
}

test "a change that a poll has seen postpones the release, even if it's undone" {
  with_release(() => {
    process = start_command("run ch")
    wait_for_required_approvals()
    edit_release("03-01T23", "03-02T23")
    since = checkpoint()
    wait_until("09:29:59")

    // This holds that poll's reading, which has the edit, until the edit has been undone.
    set_disk_fault(:stalled("ch/release.json"))
    wait(20s)
    expect process.exit_code() is none

    edit_release("03-02T23", "03-01T23")
    set_disk_fault(:ok)
    expect_postponed_by_edit(finish(process))
    expect since.outgoing_calls("PUT /releases").is_empty()
  })
}

test "an order that meets a brief outage doesn't wait for the next poll" {
  holdup: Holdup = each(:overloaded, :rate_limited, :hangs_up, :silent)
  with_release(() => {
    finish_reviews()
    holdup.start("panels")
    process = start_command("run ch")
    wait(200ms)
    set_peer("panels", :ok)
    expect finish(process).exit_code == 0 and time_now() == "09:31"
  })
}

test "other spacing and another order of keys aren't a change" {
  with_release(() => {
    process = start_command("run ch")
    wait(11m)
    edit_release(`": `, `":`)
    edit_release(`"en":["US", "FR"], "fr":["FR"]`, `"fr":["FR"], "en":["US", "FR"]`)
    edit_release(`"US":"America/New_York", `, "")
    edit_release(`"Asia/Tokyo"`, `"Asia/Tokyo", "US":"America/New_York"`)
    edit_release(`"language":"fr", "required":false`, `"required":false, "language":"fr"`)
    expect finish(process).exit_code == 0 and Peers.will_publish() == everything
  })
}

test "after a change, a store that was dropped is asked to withdraw until its cutoff" {
  recovers = each(true, false)
  with_release(() => {
    break_schedules("panels", :late(1s))
    process = start_command("run ch")
    wait_for_orders()
    edit_release(`"name": "panels"`, `"name": "other"`)
    edit_release(scenarios.peer_address("panels"), "https://other.example")
    remove_file("ch/tokens/panels")
    break_schedules("panels", :status(500))
    wait(230m)
    expect Peers.will_publish() == ["en at panels"]

    if recovers {
      set_peer("panels", :ok)
      expect_postponed_by_edit(finish(process))
    } else {
      run = finish(process)
      expect run.stdout.starts_with("tide-42 is postponed: release.json has changed.\n")
      expect run.exit_code == 3 and time_now() == "13:30"
      expect_truthful(run)
    }
  })
}

test "the run after a change uses the new file, and uploads only the new page" {
  is_scheduling = each(false, true)
  with_release(() => {
    if is_scheduling { break_schedules("panels", :status(500)) }
    process = start_command("run ch")
    wait(if is_scheduling { time_to_orders } else { 11m })
    write_file("ch/ja/3.png", "page ja/3")
    edit_release(`"ja/2.png"`, `"ja/2.png", "ja/3.png"`)
    edit_release("03-01T23", "03-02T23")
    set_peer("panels", :ok)
    expect_postponed_by_edit(finish(process))

    Peers.agree_on("2027-03-02T14:00:00Z")
    since = checkpoint()
    expect run_command("run ch").exit_code == 0 and Peers.will_publish() == everything
    expect since.outgoing_calls("PUT /pages").map(call => call.body) == ["page ja/3"]
  })
}

test "a change after the decision leaves the release as it is" {
  with_release(() => {
    break_schedules("inkwell", :status(500))
    process = start_command("run ch")
    wait(176m)  // It has gone ahead, and is still withdrawing from inkwell.
    edit_release("03-01T23", "03-02T23")
    set_peer("inkwell", :ok)
    expect finish(process).exit_code == 0
    expect Peers.will_publish() == ["en at panels", "ja at hondana"]
  })
}

test "a change while it's asking what a crash left decides nothing, and the next run does" {
  response: scenarios.PeerResponse = each(:status(500), :slow(5s))
  with_release(() => {
    crash_while_waiting_for("panels")
    break_schedules("hondana", response)
    process = start_command("run ch")
    wait(1s)
    edit_release("03-01T23", "03-02T23")
    run = finish(process)
    expect run.exit_code == 2 and run.stdout == "" and time_now() < "09:42"
    expect run.stderr.contains("release.json has changed, and stores may still publish")
    expect Peers.will_publish().size == 3

    set_peer("hondana", :ok)
    Peers.agree_on("2027-03-02T14:00:00Z")
    expect run_command("run ch").exit_code == 0 and Peers.will_publish() == everything
  })
}

type Change = edited(Edit) | broken(Mistake) | cut_short | removed

fn Change.make(self) {
  match self {
    :edited(change) => edit_release(change.from, change.to)
    :broken(mistake) => edit_release(mistake.from, mistake.to)
    :cut_short => write_file("ch/release.json", `{"chapter":`)
    :removed => remove_file("ch/release.json")
  }
}

type Phase = reviewing(Minutes) | scheduling(StoreIndex, Holdup, Tenths)

test "after any change before the decision, no order goes out and none is left" (
  change: Change,
  phase: Phase,
) {
  set_time_limit(120s)
  with_release(() => {
    if phase is :scheduling(index, holdup, _) {
      finish_reviews()
      holdup.start(sample.store_names[index])
    }

    process = start_command("run ch")
    wait(
      50ms + match phase {
        :reviewing(minutes) => 1m * minutes
        :scheduling(_, _, tenths) => 100ms * tenths
      }
    )

    change.make()
    for name in sample.store_names { set_peer(name, :ok) }
    wait(2ms)  // An order that has just passed its check takes up to 1 ms more to arrive.
    since = checkpoint()
    expect_postponed_by_edit(finish(process))
    expect since.outgoing_calls("PUT /releases").is_empty()
  })
}

// ## Replacing the folder during a command

fn copy_folder(from: Path, to: Path) {
  io.make_folders(to)
  for entry in io.list(from) {
    (source, target): (Path, Path) = ("{from}/{entry.name}", "{to}/{entry.name}")
    if entry.stat.kind is :folder {
      copy_folder(source, target)
    } else {
      io.copy_file(source, target)
    }
  }
}

// Moves a folder to old, and leaves a copy in its place.
fn replace_with_copy(folder: Path) {
  io.rename(folder, "old")
  copy_folder("old", folder)
}

const replaced_headline = "tide-42 is postponed: its folder was replaced.\n"

test "a folder that's replaced during the reviews leaves the orders to the next run" {
  is_copied = each(true, false)
  with_release(() => {
    first = start_command("run ch")
    wait(11m)
    on_disk(() => if is_copied { replace_with_copy("ch") } else { io.remove("ch/state") })
    expect run_command("run ch").exit_code == 0

    stopped = finish(first)
    expect Peers.will_publish() == everything
    expect stopped.exit_code == 1 and stopped.stdout.starts_with(replaced_headline)
    expect run_command("withdraw ch").exit_code == 0 and Peers.will_publish().is_empty()
  })
}

test "a run whose link is pointed at the next chapter saves in its own folder" {
  with_release(() => {
    on_disk(() => file_details.make_symlink("ch", "current"))
    Peers.add_quirk("panels", :refuses_schedules)
    Peers.add_quirk("panels", :fails_withdrawals)
    process = start_command("run current")
    wait_for_orders()

    next_record = `{"chapter": "tide-43"}`
    write_file("next/state/record.json", next_record)
    on_disk(() => {
      io.remove("current")
      file_details.make_symlink("next", "current")
    })

    mend("panels")
    run = finish(process)
    expect read_file("next/state/record.json") == next_record
    expect run.exit_code == 0 and read_file("ch/state/record.json")?.contains("withdrawn") == true
  })
}

// What can happen to the folder ch, or to the link to it that a command was given.
table Swap      | own_record: Text? {
  copied        | "old/state/record.json"
  moved_away    | "old/state/record.json"
  next_chapter  | "old/state/record.json"
  relinked      | "ch/state/record.json"
  state_copied  | "old/record.json"
  state_removed | none
  removed       | none
}

fn Swap.make(self) {
  on_disk(() => match self {
    :copied => replace_with_copy("ch")
    :moved_away => io.rename("ch", "old")
    :next_chapter => {
      replace_with_copy("ch")
      io.save("ch/release.json", io.read_text("ch/release.json").replace("tide-42", "tide-43"))
      io.save("ch/state/record.json", `{"chapter": "tide-43"}`)
    }
    :relinked => {
      copy_folder("ch", "next")
      io.remove("current")
      file_details.make_symlink("next", "current")
    }
    :state_copied => replace_with_copy("ch/state")
    :state_removed => io.remove_tree("ch/state")
    :removed => io.remove_tree("ch")
  })
}

// What a command is doing, and how it has to end if its folder is swapped then.
table Activity     | command: Str | exit_code: Int | headline: Str {
  reviewing        | "run"        | 1              | replaced_headline
  scheduling       | "run"        | 1              | replaced_headline
  recovering       | "run"        | 2              | ""
  withdrawing_rest | "run"        | 0              | "tide-42 goes ahead"
  withdrawing_all  | "withdraw"   | 0              | "tide-42 is postponed: it was withdrawn by hand"
  amending         | "amend"      | 5              | "tide-42 goes ahead"
}

// Starts the command, which is still at it when this returns.
fn Activity.start(self) -> HostProcess {
  if self is :recovering { crash_while_waiting_for("panels") }
  if self is :withdrawing_all | :amending { expect run_command("run ch").exit_code == 0 }
  match self {
    :reviewing => {}
    :scheduling | :recovering => break_schedules("panels", :status(500))
    :withdrawing_rest | :withdrawing_all => {
      Peers.add_quirk("panels", :refuses_schedules)
      Peers.add_quirk("panels", :fails_withdrawals)
    }
    :amending => {
      write_file("ch/en/1.png", "corrected")
      for store in ["inkwell", "panels"] { Peers.add_quirk(store, :fails_schedules) }
    }
  }

  process = start_command("{@command} current")
  wait(if self is :reviewing { 11m } else { time_to_orders })
  process
}

fn Activity.published_afterward(self) -> List<Text> {
  match self {
    :reviewing | :scheduling | :withdrawing_all => []
    :recovering | :withdrawing_rest => all_but_panels
    :amending => everything
  }
}

test "however and whenever its folder is swapped, a command orders no more and saves only there" {
  set_time_limit(120s)
  swap = each(Swap.all)
  activity = each(Activity.all)
  with_release(() => {
    on_disk(() => file_details.make_symlink("ch", "current"))
    process = activity.start()
    swap.make()
    elsewhere = ["ch", "next"]
      .map(folder => "{folder}/state/record.json")
      .filter(path => some(path) != swap.own_record)
    others_records = elsewhere.map(path => read_file(path))
    since = checkpoint()
    for name in sample.store_names { mend(name) }

    run = finish(process)
    expect elsewhere.map(path => read_file(path)) == others_records
    expect since.outgoing_calls("PUT").is_empty()
    expect Peers.will_publish() == activity.published_afterward()
    expect run.stdout.starts_with(activity.headline)
    if activity is :recovering {
      expect run.stderr.contains("its folder was replaced, and stores")
    }

    has_outcome_to_save = activity is not :reviewing | :recovering
    is_unsaved = has_outcome_to_save and swap.own_record is none
    expect run.exit_code == if is_unsaved { 4 } else { activity.exit_code }
    if has_outcome_to_save and swap.own_record is some(path) {
      expect read_file(path)?.contains(`"standing": "withdrawn"`) == true
      expect read_file(path)?.contains("unconfirmed") == false
    }
  })
}

// ## Orders on other terms

test "a store keeps other terms for at most a poll once it can withdraw them" (
  index: StoreIndex,
  outage: Minutes,
  holdup: Holdup?,
  was_killed: Bool,
) {
  set_time_limit(120s)
  store = sample.store_names[index]
  with_release(() => {
    finish_reviews()
    Peers.add_quirk(store, :schedules_early)
    Peers.add_quirk(store, :fails_withdrawals)
    if holdup is some(kind) { kind.start(sample.store_names[(index + 1) % 3]) }
    if was_killed {
      killed = start_command("run ch")
      wait(1m)
      killed.signal(:kill)
    }

    process = start_command("run ch")
    wait(1s + 1m * outage)
    expect Peers.will_publish().any(listing => listing.ends_with(store))

    // A store that has answered doesn't hold up the decision.
    if holdup is none { expect process.stderr().contains("Z tide-42 ") }

    Peers.drop_quirk(store, :fails_withdrawals)
    wait(10m + 1s)
    expect not Peers.will_publish().any(listing => listing.ends_with(store))
    process.signal(:kill)
  })
}

// ## Approvals that are taken back

test "an approval that's taken back while another order is retried postpones the release" {
  with_release(() => {
    break_schedules("panels", :status(500))
    process = start_command("run ch")
    wait_for_orders()
    reject_at("hondana")
    wait(11m)
    set_peer("panels", :ok)
    run = finish(process)
    expect run.exit_code == 1 and Peers.will_publish().is_empty()
    expect run.stdout == """
      tide-42 is postponed: the approval of ja at hondana was taken back.

      TERRITORY  RELEASE TIME  WHERE
      US         none
      FR         none
      JP         none

      STORE    LANGUAGE  STATE
      hondana  ja        withdrawn
      inkwell  en        withdrawn
      inkwell  fr        withdrawn
      panels   en        withdrawn

      APPROVALS TAKEN BACK
      ja at hondana  rejected: a second look

      No unconfirmed withdrawals.

      """
  })
}

// Which run is told that the approval is gone. A killed one doesn't get to decide.
type Witness = only_run | killed_run | run_that_takes_over

// What the store says of its review once a run has been told.
type Afterward = same | approves_again | outage

test "no release goes ahead on an approval that its store was seen to take back" (
  index: StoreIndex,
  retraction: Retraction,
  witness: Witness,
  afterward: Afterward,
  is_own_order_held_up: Bool,
) {
  set_time_limit(120s)
  store = sample.store_names[index]
  slow_store = if is_own_order_held_up { store } else { sample.store_names[(index + 1) % 3] }
  spare_store = sample.store_names[(index + 2) % 3]
  with_release(() => {
    finish_reviews()
    wait_until("11:30:00")
    for name in [slow_store, spare_store] { Holdup.acts_late.start(name) }
    var process = start_command("run ch")
    wait(1m)
    if witness is :run_that_takes_over { process.signal(:kill) }
    Peers.answer_polls(store, retraction.status, retraction.body)
    if witness is :run_that_takes_over { process = start_command("run ch") }
    wait(10m)

    since = checkpoint()
    if afterward is :approves_again { Peers.approve_again(store) }
    if afterward is :outage { Peers.answer_polls(store, 500, "") }
    if witness is :killed_run { process.signal(:kill) }
    wait_until("11:50:01")  // The reviews have closed, so there's no new attempt.
    for name in sample.store_names { set_peer(name, :ok) }
    if witness is :killed_run { process = start_command("run ch") }

    run = finish(process)
    expect_truthful(run)
    expect since.outgoing_calls("PUT").all(call => call.peer != store)
    expect run.stdout.cut_text("APPROVALS TAKEN BACK").1?.contains(" at {store}  ") == true
    if store == "hondana" {
      expect run.exit_code == 1 and Peers.will_publish().is_empty()
    } else {
      expect run.exit_code == 0
      expect Peers.will_publish() == everything.filter(listing => not listing.ends_with(store))
    }
  })
}

test "a run that takes over hears of a lost approval, though the orders are confirmed sooner" {
  start = each("11:51:00", "12:30:00")
  with_release(() => {
    crash_while_waiting_for("panels")
    wait_until(start)
    reject_at("hondana")
    set_peer_behavior("hondana", Behavior { path: "/submissions", response: :slow(9s) })
    run = run_command("run ch")
    expect_truthful(run)
    expect run.stdout.starts_with("tide-42 is postponed: the approval of ja at hondana was taken")
    expect Peers.will_publish() == if start < "12" { [] } else { ["ja at hondana"] }
  })
}

test "a recovery that decides nothing still remembers a lost approval" {
  with_release(() => {
    crash_while_waiting_for("panels")
    wait_until("12:30:00")
    reject_at("panels")
    break_schedules("hondana", :status(500))
    since = checkpoint()
    expect run_command("run ch").exit_code == 2 and since.outgoing_calls("DELETE").is_empty()

    Peers.approve_again("panels")
    set_peer("hondana", :ok)
    run = run_command("run ch")
    expect run.exit_code == 0 and run.stdout.contains("en at panels  rejected: a second look")
  })
}

test "an order whose approval is lost between two quick tries isn't sent again" {
  with_release(() => {
    finish_reviews()
    edit_release(`"10m"`, `"1s"`)
    Holdup.rate_limited.start("panels")
    process = start_command("run ch")
    wait(1500ms)
    reject_at("panels")
    since = checkpoint()
    set_peer("panels", :ok)
    expect finish(process).exit_code == 0 and since.outgoing_calls("PUT").is_empty()
  })
}

test "a new attempt can use an approval that's given again" {
  with_release(() => {
    crash_while_waiting_for("panels")
    reject_at("hondana")
    process = start_command("run ch")
    wait(1m)
    expect Peers.will_publish().is_empty()

    Peers.approve_again("hondana")
    expect finish(process).exit_code == 0 and Peers.will_publish() == everything
  })
}

test "an outage of the reviews neither ends an approval nor holds up the decision" {
  was_killed = each(false, true)
  outage = each(
    Behavior { response: :stall },
    Behavior { response: :drop },
    Behavior { response: :status(500) },
    Behavior { response: :status(429), headers: [("retry-after", "20")] },
    Behavior { response: :status(200), body: `{"state":"approved"}` },
    Behavior { response: :status(200), body: "<html>" },
  )

  with_release(() => {
    break_schedules("panels", :late(1s))
    var process = start_command("run ch")
    wait_for_orders()
    set_peer_behavior("hondana", Behavior { ..outage, path: "/submissions" })
    set_peer("panels", :ok)
    if was_killed {
      process.signal(:kill)
      process = start_command("run ch")
    }

    // A first run's next try at the order is ten minutes after its first.
    expect process.wait_for_exit(if was_killed { 11s } else { 9m + 5s }) == 0
    expect Peers.will_publish() == everything
  })
}

test "a lost approval that can't be saved still postpones the release on time" {
  fault: scenarios.DiskFault = each(:full, :stalled("ch/state"))
  with_release(() => {
    break_schedules("panels", :status(500))
    process = start_command("run ch")
    wait_until("11:54:50")
    set_disk_fault(fault)
    reject_at("hondana")
    wait_until("11:56:01")
    expect Peers.will_publish().is_empty()
      and process.stderr().contains("is postponed: the approval of ja at hondana was taken back")

    set_disk_fault(:ok)
    expect_truthful(finish(process))
  })
}

test "a store's new address isn't asked about an approval that the old one gave" {
  with_release(() => {
    crash_while_waiting_for("panels")
    wait_until("12:30:00")
    edit_release(scenarios.peer_address("hondana"), scenarios.peer_address("moved"))
    since = checkpoint()
    expect run_command("run ch").exit_code == 2 and Peers.will_publish().size == 3
    expect since.outgoing_calls("").all(call => call.peer != "moved")
  })
}

// ## Taking over too late to withdraw

// What can keep a run from seeing that a release is whole.
type Doubt = held_up(StoreIndex, Holdup) | moved(StoreIndex) | lost_page | redrawn_page

type Doubts = List<Doubt> where it.size <= 3
type Lateness = Int where 0 <= it <= 150  // In minutes, from the earliest cutoff.

fn Doubt.start(self) {
  match self {
    :held_up(index, holdup) => holdup.start(sample.store_names[index])
    :moved(index) => {
      edit_release(scenarios.peer_address(sample.store_names[index]), "https://moved.example")
    }
    :lost_page => remove_file("ch/en/2.png")
    :redrawn_page => write_file("ch/ja/1.png", "redrawn")
  }
}

test "past a cutoff, no doubt makes a run break up a release that was whole" (
  doubts: Doubts,
  lateness: Lateness,
) {
  set_time_limit(120s)
  with_release(() => {
    crash_while_waiting_for("panels")
    wait_until("12:00:01")
    wait(1m * lateness)
    for doubt in Set.of(doubts) { doubt.start() }

    expect_truthful(run_command("run ch"))
    expect Peers.will_publish().has("ja at hondana") and Peers.will_publish().has("en at inkwell")
  })
}

test "past a cutoff, a run still postpones if the release can't be whole" (
  holdup: Holdup?,
  lateness: Minutes,
) {
  with_release(() => {
    crash_while_waiting_for("hondana")
    wait_until("12:00:01")
    wait(1m * lateness)
    if holdup is some(kind) { kind.start("panels") }

    run = run_command("run ch")
    expect_truthful(run)
    expect run.stdout.starts_with("tide-42 is postponed: no store confirmed the schedule for ja.")
    expect Peers.will_publish().all(listing => holdup is not none and listing == "en at panels")
  })
}

test "past the cutoff of a store that has no order, a run still postpones when in doubt" {
  with_release(() => {
    edit_release(`"cutoff": "30m"`, `"cutoff": "3h"`)
    crash_while_waiting_for("panels")
    wait_until("11:30:00")
    break_schedules("hondana", :status(500))
    process = start_command("run ch")
    wait(1m)
    set_peer("hondana", :ok)
    expect finish(process).exit_code == 1 and Peers.will_publish().is_empty()
  })
}

// ## Sleeping past a cutoff

test "a run that wakes just past a cutoff goes ahead if every store has its order" {
  with_release(() => {
    Holdup.acts_late.start("hondana")
    process = start_command("run ch")
    wait_for_orders()
    expect Peers.will_publish() == everything

    set_peer("hondana", :ok)
    move_clock(moment_of("12:00:01") - Clock.now())
    expect finish(process).exit_code == 0 and Peers.will_publish() == everything
  })
}

// A sleep either stops the machine's timers, so that only its clock jumps, or lets them run out.
type Sleep = clock_jumps | frozen

fn Sleep.last_until(self, moment: Moment) {
  length = moment - Clock.now()
  if self is :clock_jumps { return move_clock(length) }
  scenarios.main_host().pause(length)
  wait(length)
}

// What a run can wake up to.
type Waking = all_well | doubt(Doubt) | interrupted | edited(Edit)

test "whenever a run sleeps past a cutoff, it leaves a whole release whole" (
  index: StoreIndex,
  was_killed: Bool,
  sleep: Sleep,
  lateness: Lateness,
  waking: Waking,
) {
  set_time_limit(120s)
  store = sample.store_names[index]
  with_release(() => {
    finish_reviews()
    Holdup.acts_late.start(store)
    var process = start_command("run ch")
    wait(1m)
    if was_killed {
      process.signal(:kill)
      process = start_command("run ch")
      wait(1m)
    }

    expect Peers.will_publish() == everything
    set_peer(store, :ok)
    match waking {
      :doubt(doubt) => doubt.start()
      :edited(change) => edit_release(change.from, change.to)
      :all_well | :interrupted => {}
    }

    since = checkpoint()
    sleep.last_until(moment_of("12:00:01") + 1m * lateness)
    if waking is :interrupted { process.signal(:int) }
    run = finish(process)
    expect_truthful(run)
    expect Peers.will_publish().has("ja at hondana")
      and Peers.will_publish().any(listing => listing.starts_with("en"))

    if waking is :all_well {
      expect run.exit_code == 0 and Peers.will_publish() == everything
    }

    if waking is :edited(_) { expect run.exit_code == 2 }
    if not run.stdout.starts_with("tide-42 goes ahead") {
      expect run.exit_code == 2 and since.outgoing_calls("DELETE").is_empty()
    }
  })
}

test "a run that wakes past a cutoff postpones if the release can't be whole" {
  sleep = each(Sleep.all)
  with_release(() => {
    break_schedules("hondana", :status(500))
    process = start_command("run ch")
    wait_for_orders()
    set_peer("hondana", :ok)
    sleep.last_until(moment_of("12:00:01"))
    run = finish(process)
    expect run.stdout.starts_with("tide-42 is postponed: no store confirmed the schedule for ja.")
    expect run.exit_code == 1 and Peers.will_publish().is_empty()
  })
}

test "a run that wakes past a cutoff remembers a store that scheduled other terms" {
  with_release(() => {
    Peers.add_quirk("hondana", :schedules_early)
    Peers.add_quirk("hondana", :fails_withdrawals)
    break_schedules("panels", :status(500))
    process = start_command("run ch")
    wait_for_orders()
    set_peer("panels", :ok)
    set_peer("hondana", :down)
    move_clock(moment_of("12:00:01") - Clock.now())
    run = finish(process)
    expect run.exit_code == 3 and Peers.will_publish() == ["ja at hondana"]
    expect run.stdout.contains("ja at hondana may publish on terms that it wasn't given")
  })
}

test "a run that sleeps past a cutoff before any order is out postpones, even in an outage" {
  with_release(() => {
    process = start_command("run ch")
    wait_for_required_approvals()
    break_schedules("hondana", :status(500))
    since = checkpoint()
    move_clock(moment_of("12:00:01") - Clock.now())
    expect finish(process).stdout.starts_with("tide-42 is postponed")
    expect since.outgoing_calls("PUT /releases").is_empty()
  })
}

// ## Failures at any point

test "whatever fails in a whole run, its report is true" {
  set_time_limit(120s)
  with_release(() => { expect_truthful(simulate(() => run_command("run ch"))) })
}

test "whatever fails while it schedules, the next run leaves a whole release or none" {
  set_time_limit(120s)
  with_release(() => {
    finish_reviews()
    expect_truthful(simulate(() => run_command("run ch")))

    had_time = time.format(Clock.now()) < "2027-03-01T11:45"
    run = run_command("run ch")
    expect_truthful(run)
    expect run.stdout != ""
    if had_time { expect run.exit_code == 0 }
  })
}

test "whatever fails in a postponement, no store is forgotten" {
  set_time_limit(120s)
  with_release(() => {
    finish_reviews()
    Peers.add_quirk("hondana", :refuses_schedules)
    expect_truthful(simulate(() => run_command("run ch")))

    withdrawal = run_command("withdraw ch --force")
    expect_truthful(withdrawal)
    expect withdrawal.stdout.contains("is postponed")
  })
}

test "whatever fails in a withdrawal by hand, a second one finishes it" {
  set_time_limit(120s)
  with_release(() => {
    expect run_command("run ch").exit_code == 0
    expect_truthful(simulate(() => run_command("withdraw ch")))
    expect run_command("withdraw ch").exit_code == 0 and Peers.will_publish().is_empty()
  })
}

test "flaky stores don't stop a release that has hours to spare" {
  set_time_limit(120s)
  with_release(() => {
    for name in sample.store_names { set_peer(name, :flaky(30)) }
    run = simulate(only: [], () => run_command("run ch"))
    expect_truthful(run)
    expect run.exit_code == 0
  })
}

// ## Any sequence of commands

type Step =
  | run(Patience, Stop)
  | withdraw(is_forced: Bool, Patience, Stop)
  | hold_up(StoreIndex, Holdup)
  | mend(StoreIndex)
  | redraw_page
  | pause(Patience)

type Steps = List<Step> where it.size <= 6

// Runs the command, and checks its report and what its exit code promises.
fn check_command(command: Str, patience: Patience, stop: Stop) {
  run = run_for(command, 1s + 1m * patience, stop)
  expect_truthful(run)
  goes_ahead = run.stdout.starts_with("tide-42 goes ahead")
  if run.exit_code == 0 { expect goes_ahead == (command == "run ch") }
  if run.exit_code is 0 | 1 and not goes_ahead { expect Peers.will_publish().is_empty() }
}

test "after any commands, kills and outages, each report is true" (
  habits: [Habits; 3],
  steps: Steps,
) {
  set_time_limit(120s)
  with_release(() => {
    finish_reviews()
    for index, name in sample.store_names { habits[index].start(name) }
    for number, step in steps {
      match step {
        :run(patience, stop) => check_command("run ch", patience, stop)
        :withdraw(is_forced, patience, stop) => {
          check_command(
            if is_forced { "withdraw ch --force" } else { "withdraw ch" },
            patience,
            stop,
          )
        }
        :hold_up(index, holdup) => holdup.start(sample.store_names[index])
        :mend(index) => mend(sample.store_names[index])
        :redraw_page => write_file("ch/en/1.png", "draft {number}")
        :pause(patience) => wait(1m * patience)
      }
    }

    // No order has been forgotten, so while there's time they can all still be withdrawn.
    for name in sample.store_names { mend(name) }
    has_time = time.format(Clock.now()) < "2027-03-01T10:55"
    withdrawal = run_command("withdraw ch --force")
    expect withdrawal.stdout.contains("is postponed")
    expect_truthful(withdrawal)
    if has_time {
      expect withdrawal.exit_code == 0
      expect run_command("run ch").exit_code == 0 and Peers.will_publish() == everything
    }
  })
}

// ## Amending: refusals and the report

test "amend refuses a release that hasn't gone ahead" {
  case = each(0..3)
  with_unreachable_stores(() => {
    if case == 0 {
      remove_file("ch/state/record.json")
    } else {
      decision: Decision = if case == 1 { :undecided } else { :postpone("it was late") }
      edit_record(record => record.decision = decision)
      edit_orders(order => order.standing = :unconfirmed("the store hasn't answered"))
    }

    expect_refused("amend ch", "Use run")
  })
}

test "amend refuses a change that only a withdrawal can follow" {
  change = each(0..6)
  with_unreachable_stores(() => {
    match change {
      0 => edit_release("03-01T23", "03-02T23")
      1 => edit_order_at("inkwell", order => order.terms.territories.push("FR"))
      2 => edit_release("1/inkwell", "1/elsewhere")
      3 => {
        edit_release(`"name": "inkwell"`, `"name": "other"`)
        write_file("ch/tokens/other", "t\n")
      }
      4 => {
        edit_release(`{"en": ["US"]}`, `{"ja": ["US"]}`)
        edit_release(`{"ja": ["JP"]}`, `{"ja": ["JP"], "en": ["US"]}`)
      }
      else => {
        edit_release(
          `["en.png"]}`,
          `["en.png"]}, {"language": "fr", "required": true, "pages": ["fr.png"]}`,
        )
        edit_release(`{"en": ["US"]}`, `{"en": ["US"], "fr": ["FR"]}`)
        write_file("ch/fr.png", "fr")
      }
    }

    expect_refused("amend ch", "Use withdraw")
  })
}

test "orders that get no answer are kept, and reported as not checked" {
  with_unreachable_stores(() => {
    amended = run_command("amend ch")
    expect amended.exit_code == 5
    expect amended.stdout == two_orders_report(has_france: true) + """

      NOT UP TO DATE
      ja at hondana  not checked
      en at inkwell  not checked

      No unconfirmed withdrawals.

      """
  })
}

test "listings whose reviews have closed are reported with the first reason that applies" {
  with_unreachable_stores(() => {
    write_file("ch/ja.png", "ja, corrected")
    edit_order_at("hondana", order => order.cutoff = utc("2017-01-10T14:00"))
    edit_release(`["JP"]`, `["JP", "US"]`)
    edit_release(`["US"]`, `["US", "FR"]`)
    write_file("ch/tokens/banca", "t\n")
    edit_release(
      `"30m"}`,
      `
        "30000d"},
        {"name": "banca", "url": "http://127.0.0.1:1/banca", "licenses": {"en": ["FR"]},
         "upload_time": "5m", "review_delay": "6h", "cutoff": "30000d"}
        `,
    )

    amended = run_command("amend ch")
    expect amended.exit_code == 5
    expect amended.stdout == two_orders_report(has_france: true) + """
      banca    en        not scheduled

      NOT UP TO DATE
      ja at hondana  old pages
      en at inkwell  fewer territories
      en at banca    not scheduled

      No unconfirmed withdrawals.

      """

    refused = run_command("run ch")
    expect refused.exit_code == 2 and refused.stderr.contains("amend")

    write_file("ch/ja.png", "ja")
    run = run_command("run ch")
    expect run.exit_code == 0
    expect run.stdout
      == two_orders_report(has_france: true)
        + "banca    en        not scheduled\n\nNo unconfirmed withdrawals.\n"
  })
}

// ## Amending: the check

test "with nothing to amend, it asks once about each order and review, and reports as run did" {
  with_release_out(() => {
    since = checkpoint()
    amended = run_command("amend ch")
    expect amended.exit_code == 0 and amended.stdout == run_command("run ch").stdout
    expect since.outgoing_calls("GET /releases").size == 4
    expect since.outgoing_calls("GET /submissions").size == 4 and since.outgoing_calls("").size == 8
  })
}

test "an order or a review that gets no answer is asked about once, and the order is kept" {
  path = each("/releases", "/submissions")
  response: scenarios.PeerResponse = each(:status(500), :status(503), :stall, :drop)
  with_release_out(() => {
    set_peer_behavior("hondana", Behavior { path, response })
    since = checkpoint()
    amended = run_command("amend ch")
    expect amended.exit_code == 5 and shortfalls(amended) == ["ja at hondana not checked"]
    expect since.outgoing_calls("").size == 8 and Peers.will_publish() == everything
    expect time_now() == "09:30"
  })
}

test "a lost order stops counting and is withdrawn" {
  loss = each_loss()
  with_release_out(() => {
    wait_until("13:25:00")  // It's too late for a new order at panels.
    loss.happen_at("panels")
    since = checkpoint()
    amended = run_command("amend ch")
    expect amended.exit_code == 5 and amended.stdout.starts_with("tide-42 goes ahead")
    expect shortfalls(amended) == ["en at panels not scheduled"]
    expect amended.stdout.contains("panels   en        withdrawn\n")
    expect amended.stdout.contains("APPROVALS TAKEN BACK") == (loss is :approval(_))
    expect since.outgoing_calls("DELETE").map(call => call.peer) == ["panels"]
    expect_truthful(amended)
    expect run_command("run ch").exit_code == 0
  })
}

test "a lost order that isn't withdrawn exits with 3, and never counts again" {
  with_release_out(() => {
    wait_until("13:25:00")
    reject_at("panels")
    Peers.add_quirk("panels", :fails_withdrawals)
    process = start_command("amend ch")
    wait(1s)
    process.signal(each(:kill, :int))
    expect_truthful(finish(process))

    Peers.approve_again("panels")
    amended = run_command("amend ch")
    expect amended.exit_code == 3 and amended.stdout.contains("en at panels may publish in US")
    expect time_now() == "13:30" and shortfalls(amended) == ["en at panels not scheduled"]
  })
}

test "past a cutoff, a release that loses a required language is incomplete" {
  with_release_out(() => {
    wait_until("13:25:00")
    Peers.drop_schedules("hondana")
    amended = run_command("amend ch")
    expect amended.exit_code == 5
    expect amended.stdout.starts_with("tide-42 is incomplete: no store has ja.\n")
    expect Peers.will_publish() == ["en at inkwell", "en at panels", "fr at inkwell"]

    run = run_command("run ch")
    expect run.exit_code == 5
    expect run.stdout
      == amended.stdout.replace("NOT UP TO DATE\nja at hondana  not scheduled\n\n", "")
    expect run_command("amend ch").stdout == amended.stdout
    expect run_command("withdraw ch").stderr.contains("--force")

    edit_release(`"ja", "required": true`, `"ja", "required": false`)
    expect run_command("run ch").exit_code == 0
  })
}

test "an incomplete release names each missing language, and run still refuses what doesn't fit" {
  with_release_out(() => {
    wait_until("13:25:00")
    edit_release(`"required": false`, `"required": true`)
    for store in ["inkwell", "panels"] { Peers.drop_schedules(store) }
    expect run_command("amend ch").stdout.starts_with("tide-42 is incomplete: no store has en, fr.")

    write_file("ch/ja/1.png", "redrawn")
    expect run_command("run ch").exit_code == 2
  })
}

test "if a required language has lost its only order, the release is postponed" {
  loss = each_loss()
  with_release_out(() => {
    loss.happen_at("hondana")
    since = checkpoint()
    amended = run_command("amend ch")
    expect amended.exit_code == 1 and since.outgoing_calls("PUT").is_empty()
    expect amended.stdout.starts_with("tide-42 is postponed: no store has ja.\n")
    expect Peers.will_publish().is_empty()

    Peers.approve_again("hondana")
    expect_refused("amend ch", "Use run")
    expect run_command("run ch").exit_code == 0 and Peers.will_publish() == everything
  })
}

test "it postpones only while every remaining order can be withdrawn, by the earlier cutoff" {
  (start, cutoff, is_postponed) = each(
    ("12:59:50", "1h", true),  // The cutoff of the lost order has passed.
    ("13:00:01", "1h", false),
    ("12:30:00", "100m", false),
    ("13:00:01", "10m", false),
  )

  with_release_out(() => {
    edit_release(`"1h"`, "\"{cutoff}\"")
    Peers.drop_schedules("hondana")
    wait_until(start)
    amended = run_command("amend ch")
    expect amended.exit_code == if is_postponed { 1 } else { 5 }
    expect Peers.will_publish() == if is_postponed { [] } else { everything[..3] }
  })
}

test "a store that's silent in the check doesn't hold a postponement past a cutoff" {
  with_release_out(() => {
    Peers.drop_schedules("hondana")
    set_peer_behavior("panels", Behavior { path: "/submissions", response: :stall })
    wait_until("12:59:52")
    amended = run_command("amend ch")
    expect amended.exit_code == 1 and Peers.will_publish().is_empty()
  })
}

test "Ctrl-C or a change to release.json during the check doesn't postpone" {
  is_signal = each(true, false)
  with_release_out(() => {
    Peers.drop_schedules("hondana")
    set_peer_behavior("panels", Behavior { path: "/submissions", response: :stall })
    process = start_command("amend ch")
    wait(5s)
    if is_signal { process.signal(:int) } else { edit_release(`"10m"`, `"11m"`) }
    amended = finish(process)
    expect amended.exit_code == 5 and amended.stdout.starts_with("tide-42 is incomplete")
    expect shortfalls(amended) == ["ja at hondana not scheduled", "en at panels not checked"]
    expect Peers.will_publish() == everything[..3]
    expect run_command("amend ch").exit_code == 1 and Peers.will_publish().is_empty()
  })
}

test "a postponement by amend goes ahead on a full disk, and 3 and 4 outrank its exit code" {
  is_withdrawn = each(true, false)
  with_release_out(() => {
    Peers.drop_schedules("hondana")
    if not is_withdrawn { Peers.add_quirk("panels", :fails_withdrawals) }
    set_disk_fault(:full)
    amended = run_command("amend ch")
    expect amended.exit_code == if is_withdrawn { 4 } else { 3 }
    expect Peers.will_publish() == if is_withdrawn { [] } else { ["en at panels"] }
    expect_truthful(amended)
  })
}

// ## Amending: a listing with no order

test "a late store joins by its own cutoff, and the others are left alone" {
  with_panels_left_out(() => {
    wait_until("13:14:50")
    since = checkpoint()
    amended = run_command("amend ch")
    expect amended.exit_code == 0 and Peers.will_publish() == everything
    expect since.outgoing_calls("PUT").all(call => call.peer == "panels")
    expect since.outgoing_calls("PUT /releases").size == 1
    expect since.outgoing_calls("DELETE").is_empty()

    run = run_command("run ch")
    expect run.exit_code == 0 and run.stdout == amended.stdout
  })
}

test "a review closes two margins before its listing's cutoff, and isn't begun after that" {
  is_closed = each(false, true)
  with_panels_left_out(() => {
    wait_until(if is_closed { "13:20:00" } else { "13:15:01" })
    since = checkpoint()
    amended = run_command("amend ch")
    expect amended.exit_code == 5 and time_now() == "13:20"
    expect shortfalls(amended) == ["en at panels not scheduled"]
    expect since.outgoing_calls("PUT /releases").is_empty()
    expect since.outgoing_calls("").any(call => call.peer == "panels") == not is_closed

    state = if is_closed { "not scheduled" } else { "in review" }
    expect amended.stdout.contains("panels   en        {state}\n")
  })
}

test "a new order is tried until one margin before its cutoff, and is then withdrawn" {
  is_in_time = each(true, false)
  with_panels_left_out(() => {
    break_schedules("panels", :status(500))
    process = start_command("amend ch")
    wait_until(if is_in_time { "13:24:50" } else { "13:25:00" })
    set_peer("panels", :ok)
    amended = finish(process)
    expect amended.exit_code == if is_in_time { 0 } else { 5 }
    expect Peers.will_publish() == if is_in_time { everything } else { all_but_panels }
  })
}

test "a machine that wakes past a listing's deadline sends no order" (seconds: Tenths) {
  with_panels_left_out(() => {
    edit_release(`"10m"`, `"7s"`)
    wait_until("13:10:00")
    Holdup.overloaded.start("panels")
    process = start_command("amend ch")
    wait(6m + 100ms * seconds)
    since = checkpoint()
    move_clock(10m)
    set_peer("panels", :ok)
    expect finish(process).exit_code == 5 and since.outgoing_calls("PUT /releases").is_empty()
  })
}

test "a lost order that isn't the last of its language gets a new one, in the plan's order" {
  is_dropped = each(true, false)
  with_release_out(() => {
    first = run_command("run ch")
    if is_dropped { Peers.drop_schedules("inkwell") } else { Peers.delay_schedules("inkwell") }
    amended = run_command("amend ch")
    expect amended.exit_code == 0 and amended.stdout == first.stdout
    expect Peers.will_publish() == everything
  })
}

test "amend can make an incomplete release whole again" {
  with_release_out(() => {
    wait_until("13:10:00")
    for store in ["inkwell", "panels"] { Peers.drop_schedules(store) }
    Peers.add_quirk("panels", :refuses_schedules)
    expect run_command("amend ch").stdout.starts_with("tide-42 is incomplete: no store has en.")

    Peers.drop_quirk("panels", :refuses_schedules)
    amended = run_command("amend ch")
    expect amended.exit_code == 5 and amended.stdout.starts_with("tide-42 goes ahead")
    expect Peers.will_publish() == ["en at panels", "ja at hondana"]
    expect run_command("run ch").exit_code == 0
  })
}

test "a new order that can't be saved isn't sent" {
  with_panels_left_out(() => {
    set_disk_fault(:full)
    since = checkpoint()
    amended = run_command("amend ch")
    expect amended.exit_code == 4 and since.outgoing_calls("PUT /releases").is_empty()
    expect shortfalls(amended) == ["en at panels not scheduled"]
  })
}

// ## Amending: replacing an order

test "a corrected page gets a new order, and only then is the old one withdrawn" {
  with_corrected_page(() => {
    since = checkpoint()
    amended = run_command("amend ch")
    expect amended.exit_code == 0 and Peers.holds("hondana", "ja") == new_ja
    expect Peers.will_publish() == everything and Peers.listings_emptied().is_empty()
    expect since.outgoing_calls("PUT /pages").map(call => call.body) == ["corrected"]
    expect since.outgoing_calls("PUT /releases").size == 1
    expect amended.stdout.contains("hondana  ja        scheduled\n")

    run = run_command("run ch")
    expect run.exit_code == 0 and run.stdout == amended.stdout
    expect run_command("withdraw ch").exit_code == 0 and Peers.will_publish().is_empty()
  })
}

test "each listing is replaced as soon as its own store approves, past another's cutoff" {
  with_release_out(() => {
    wait_until("12:10:00")
    for page in ["ja/1", "en/1"] { write_file("ch/{page}.png", "corrected") }
    process = start_command("amend ch")
    wait(11m)
    expect Peers.holds("panels", "en") == ["corrected in US"]
    expect Peers.holds("inkwell", "en") == ["page en/1 in US FR"]

    amended = finish(process)
    expect Peers.holds("inkwell", "en") == ["corrected in US FR"]
    expect amended.exit_code == 5 and shortfalls(amended) == ["ja at hondana old pages"]
  })
}

// The release has gone ahead with en at inkwell in US alone, and FR has since been licensed.
fn with_wider_license(story: fn()) {
  with_release(() => {
    edit_release(`["US", "FR"]`, `["US"]`)
    expect run_command("run ch").exit_code == 0
    edit_release(`["US"], "fr"`, `["US", "FR"], "fr"`)
    story()
  })
}

test "a wider license gets a new order, and the same one in another order doesn't" {
  with_wider_license(() => {
    expect run_command("amend ch").exit_code == 0 and Peers.listings_emptied().is_empty()
    expect Peers.holds("inkwell", "en") == ["page en/1 in US FR"]

    edit_release(`["US", "FR"]`, `["FR", "US"]`)
    since = checkpoint()
    expect run_command("amend ch").exit_code == 0 and since.outgoing_calls("PUT").is_empty()
  })
}

type Setback = rejected | refused | other_terms | unconfirmed | loses_approval | last_poll_rejects

test "if the new order comes to nothing, it's withdrawn and the old one stays" {
  setback = each(Setback.all)
  with_corrected_page(() => {
    if setback is :rejected { write_file("ch/ja/1.png", "a typo") }
    if setback is :refused { Peers.add_quirk("hondana", :refuses_schedules) }
    if setback is :other_terms { Peers.add_quirk("hondana", :schedules_early) }
    if setback is :unconfirmed | :loses_approval { Peers.add_quirk("hondana", :fails_schedules) }
    if setback is :last_poll_rejects { break_schedules("hondana", :slow(4s)) }
    process = start_command("amend ch")
    wait(20m + 6s)
    if setback is :loses_approval | :last_poll_rejects {
      Peers.retract_page("hondana", "corrected")
    }

    amended = finish(process)
    expect amended.exit_code == 5 and shortfalls(amended) == ["ja at hondana old pages"]
    expect amended.stdout.contains("hondana  ja        scheduled\n")
    expect Peers.holds("hondana", "ja") == old_ja and Peers.listings_emptied().is_empty()
    expect time_now() == match setback {
      :rejected => "11:50"
      :unconfirmed => "11:55"
      :loses_approval => "10:00"
      :refused | :other_terms | :last_poll_rejects => "09:50"
    }
  })
}

test "an old order doesn't stay on an approval that's taken back during the update" {
  is_order_out = each(true, false)
  with_wider_license(() => {
    if is_order_out {
      Peers.add_quirk("inkwell", :fails_schedules)
    } else {
      Peers.answer_polls("inkwell", 500, "")
    }

    process = start_command("amend ch")
    wait(1m)
    Peers.approve_again("inkwell")
    Peers.retract_page("inkwell", "page en/1")
    wait(10m)
    expect Peers.holds("inkwell", "en").is_empty()
    expect shortfalls(finish(process))[0] == "en at inkwell not scheduled"
  })
}

test "a listing goes by the earlier of its order's cutoff and a corrected one" {
  (cutoff, end) = each(("150m", "11:25"), ("1h", "11:55"))
  with_corrected_page(() => {
    edit_release(`"2h"`, "\"{cutoff}\"")
    expect finish(start_held_up_amend()).exit_code == 5 and time_now() == end
  })
}

test "an old order whose withdrawal isn't confirmed is reported, and a later amend retries it" {
  with_corrected_page(() => {
    Peers.add_quirk("hondana", :fails_withdrawals)
    process = start_command("amend ch")
    wait(1h)
    process.signal(:int)
    amended = finish(process)
    expect amended.exit_code == 3 and amended.stdout.contains("ja at hondana may publish in JP")
    expect amended.stdout.contains("hondana  ja        scheduled\n") and shortfalls(amended) == []

    Peers.drop_quirk("hondana", :fails_withdrawals)
    since = checkpoint()
    expect run_command("amend ch").exit_code == 0 and since.outgoing_calls("PUT").is_empty()
    expect Peers.holds("hondana", "ja") == new_ja
  })
}

test "Ctrl-C or a change to release.json withdraws unconfirmed orders, and keeps confirmed ones" {
  is_signal = each(true, false)
  with_corrected_page(() => {
    write_file("ch/en/1.png", "corrected")
    since = checkpoint()
    process = start_held_up_amend()  // By now panels has confirmed, and inkwell is reviewing.
    if is_signal { process.signal(:int) } else { edit_release(`"10m"`, `"11m"`) }

    amended = finish(process)
    expect amended.exit_code == 5 and amended.stdout.starts_with("tide-42 goes ahead")
    expect shortfalls(amended) == ["ja at hondana old pages", "en at inkwell old pages"]
    expect Peers.holds("panels", "en") == ["corrected in US"]
    expect Peers.holds("hondana", "ja") == old_ja and Peers.will_publish() == everything
    expect Peers.listings_emptied().is_empty()
    expect since.outgoing_calls("DELETE").count(call => call.peer == "hondana") == 1
    expect since.outgoing_calls("PUT /releases").map(call => call.peer) == ["panels", "hondana"]
  })
}

test "a page that changes again is followed until its order goes out, and then only reported" {
  with_corrected_page(() => {
    process = start_command("amend ch")
    wait(15m)
    write_file("ch/ja/1.png", "third")
    write_file("ch/fr/1.png", "too late")
    expect shortfalls(finish(process)) == ["fr at inkwell old pages"]
    expect Peers.holds("hondana", "ja") == ["third in JP"]
  })
}

test "a page that's saved again just as its store approves gets no order for the stale pages" {
  is_being_read = each(false, true)
  with_corrected_page(() => {
    since = checkpoint()
    process = start_command("amend ch")
    wait(20m - 1s)  // The next poll reads the pages, and hears of the approval 4 seconds later.
    set_peer_behavior("hondana", Behavior { path: "/submissions", response: :slow(4s) })

    // That reading then gets past the first page before the edit, and ends after the approval.
    if is_being_read { set_disk_fault(:stalled("ch/ja/2.png")) }
    wait(3s)
    write_file("ch/ja/1.png", "third")
    wait(5s)
    expect process.stderr().contains("ja at hondana: approved")

    set_disk_fault(:ok)
    expect finish(process).exit_code == 0 and Peers.holds("hondana", "ja") == ["third in JP"]
    expect since.outgoing_calls("PUT /releases").size == 1
  })
}

test "a page that's put back needs no new order, and one that's missing is waited for" {
  is_put_back = each(true, false)
  with_corrected_page(() => {
    if not is_put_back { remove_file("ch/ja/1.png") }
    since = checkpoint()
    process = start_command("amend ch")
    wait(15m)
    write_file("ch/ja/1.png", if is_put_back { "page ja/1" } else { "corrected" })
    expect finish(process).exit_code == 0
    expect since.outgoing_calls("PUT /releases").size == if is_put_back { 0 } else { 1 }
  })
}

test "the old order stays until the record has its replacement" {
  is_mended = each(true, false)
  with_corrected_page(() => {
    write_file("ch/fr/1.png", "a typo")  // This keeps the update going until 12:50.
    process = start_held_up_amend()
    set_disk_fault(:full)
    Peers.drop_quirk("hondana", :fails_schedules)
    wait(30m)
    expect Peers.holds("hondana", "ja") == new_ja + old_ja

    if is_mended { set_disk_fault(:ok) }
    amended = finish(process)
    expect amended.exit_code == if is_mended { 5 } else { 3 }
    expect Peers.holds("hondana", "ja") == if is_mended { new_ja } else { new_ja + old_ja }
  })
}

test "no other command can overlap an amend" {
  with_corrected_page(() => {
    runs = tasks.map_index(2, _ => run_command("amend ch"))
    expect runs.map(run => run.exit_code).sorted() == [0, 2]
    expect Peers.holds("hondana", "ja") == new_ja
  })
}

// ## Amending: after a kill

// Kills an amend that has sent its new order for ja, and hasn't heard back.
fn kill_amend_with_order_out(has_arrived: Bool) {
  process = start_held_up_amend()
  if has_arrived {
    Peers.drop_quirk("hondana", :fails_schedules)
    Holdup.acts_late.start("hondana")
    wait(10m)
  }

  process.signal(:kill)
  mend("hondana")
  expect Peers.holds("hondana", "ja") == if has_arrived { new_ja + old_ja } else { old_ja }
}

test "after a kill, run refuses, and the next amend finishes the job" {
  has_arrived = each(true, false)
  with_corrected_page(() => {
    kill_amend_with_order_out(has_arrived)
    since = checkpoint()
    refused = run_command("run ch")
    expect refused.exit_code == 2 and refused.stderr.contains("Finish it with amend")
    expect since.outgoing_calls("").is_empty()

    expect run_command("amend ch").exit_code == 0 and Peers.holds("hondana", "ja") == new_ja
    expect since.outgoing_calls("PUT").size == if has_arrived { 0 } else { 1 }
    expect Peers.listings_emptied().is_empty() and run_command("run ch").exit_code == 0
  })
}

test "after a kill, withdraw takes down old and new orders alike" {
  with_corrected_page(() => {
    kill_amend_with_order_out(has_arrived: true)
    expect run_command("withdraw ch").exit_code == 0 and Peers.will_publish().is_empty()
  })
}

test "an order that arrived before the kill counts, even once its review has closed" {
  is_past_cutoff = each(false, true)
  with_corrected_page(() => {
    kill_amend_with_order_out(has_arrived: true)
    wait_until(if is_past_cutoff { "12:01:00" } else { "11:58:00" })
    amended = run_command("amend ch")
    expect shortfalls(amended) == [] and amended.exit_code == if is_past_cutoff { 3 } else { 0 }
    expect Peers.holds("hondana", "ja") == if is_past_cutoff { new_ja + old_ja } else { new_ja }
  })
}

test "an order that a kill left is withdrawn if it's no longer approved or wanted" {
  is_put_back = each(true, false)
  with_corrected_page(() => {
    kill_amend_with_order_out(has_arrived: true)
    if is_put_back {
      write_file("ch/ja/1.png", "page ja/1")
    } else {
      Peers.retract_page("hondana", "corrected")
    }

    since = checkpoint()
    expect run_command("amend ch").exit_code == if is_put_back { 0 } else { 5 }
    expect Peers.holds("hondana", "ja") == old_ja and since.outgoing_calls("PUT").is_empty()
  })
}

test "an order that a kill left is replaced if its store doesn't answer the check" {
  with_corrected_page(() => {
    kill_amend_with_order_out(has_arrived: true)
    set_peer("hondana", :down)
    process = start_command("amend ch")
    wait(1m)
    set_peer("hondana", :ok)
    expect finish(process).exit_code == 0 and Peers.holds("hondana", "ja") == new_ja
    expect Peers.listings_emptied().is_empty()
  })
}

test "an order that a kill left outside the license is withdrawn" {
  with_panels_left_out(() => {
    kill_amend_as_panels_joins()
    edit_release(`{"en": ["US"]}`, `{"en": ["FR"]}`)
    wait_until("13:25:00")
    expect run_command("amend ch").exit_code == 5 and Peers.will_publish() == all_but_panels
  })
}

test "past the cutoff of an order that a kill left, neither withdraw nor amend postpones" {
  with_panels_left_out(() => {
    kill_amend_as_panels_joins()
    Peers.drop_schedules("inkwell")
    edit_release(`"30m"`, `"3h"`)
    edit_release(`"2h"`, `"1h"`)
    edit_order_at("hondana", order => order.cutoff += 1h)  // So only that of panels has passed.
    refused = run_command("withdraw ch")
    expect refused.exit_code == 2 and refused.stderr.contains("en at panels was")

    Holdup.error.start("panels")
    Peers.add_quirk("inkwell", :refuses_schedules)
    amended = run_command("amend ch")
    expect amended.exit_code == 3 and amended.stdout.starts_with("tide-42 is incomplete")
    expect Peers.will_publish() == ["en at panels", "ja at hondana"]
  })
}

// ## Amending: failures at any point

// Leaves a correction of en approved, so that a simulation spends its faults on what follows.
fn with_correction_approved(story: fn()) {
  with_release_out(() => {
    write_file("ch/en/1.png", "corrected")
    process = start_command("amend ch")
    wait(1m)
    process.signal(:kill)
    wait(30m)
    story()
  })
}

test "whatever fails in an amend, no listing loses its order, and the next one finishes the job" {
  set_time_limit(120s)
  with_correction_approved(() => {
    expect_amend_truthful(simulate(() => run_command("amend ch")))
    expect Peers.listings_emptied().is_empty()

    had_time = time_now() < "12:45"
    amended = run_command("amend ch")
    expect_amend_truthful(amended)
    expect amended.stdout.starts_with("tide-42 goes ahead") and Peers.listings_emptied().is_empty()
    if had_time { expect amended.exit_code == 0 }
  })
}

test "whatever fails in an amend, withdraw then finds every order" {
  set_time_limit(120s)
  with_correction_approved(() => {
    _ = simulate(() => run_command("amend ch"))
    had_time = time_now() < "11:55"
    withdrawal = run_command("withdraw ch --force")
    expect_truthful(withdrawal)
    if had_time {
      expect withdrawal.exit_code == 0 and Peers.will_publish().is_empty()
    }
  })
}

test "whatever fails as amend postpones, no store is forgotten" {
  set_time_limit(120s)
  with_release_out(() => {
    Peers.drop_schedules("hondana")
    expect_amend_truthful(simulate(() => run_command("amend ch")))
    withdrawal = run_command("withdraw ch --force")
    expect withdrawal.stdout.contains("is postponed")
    expect_truthful(withdrawal)
  })
}

type AmendStep =
  | amend(Patience, Stop)
  | run(Stop)
  | hold_up(StoreIndex, Holdup)
  | misbehave(StoreIndex, Habits)
  | mend(StoreIndex)
  | redraw(Language, is_put_back: Bool)
  | drop_orders(StoreIndex)
  | pause(Patience)

type AmendSteps = List<AmendStep> where it.size <= 7

test "after any amends, kills and outages, each report is true and no listing has been emptied" (
  steps: AmendSteps,
) {
  set_time_limit(120s)
  with_correction_approved(() => {
    var droppers = Set<Text>()
    for number, step in steps {
      match step {
        :amend(patience, stop) => {
          expect_amend_truthful(run_for("amend ch", 1s + 1m * patience, stop))
        }
        :run(stop) => { _ = run_for("run ch", 1s, stop) }
        :hold_up(index, holdup) => holdup.start(sample.store_names[index])
        :misbehave(index, habits) => habits.start(sample.store_names[index])
        :mend(index) => mend(sample.store_names[index])
        :redraw(language, is_put_back) => {
          page = "{language.name}/1"
          write_file("ch/{page}.png", if is_put_back { "page {page}" } else { "draft {number}" })
        }
        :drop_orders(index) => {
          Peers.drop_schedules(sample.store_names[index])
          droppers.add(sample.store_names[index])
        }
        :pause(patience) => wait(1m * patience)
      }

      // Only the loss of a required language can postpone it.
      if read_file("ch/state/record.json")?.contains("postpone") == true {
        expect droppers.has("hondana") or (droppers.has("inkwell") and droppers.has("panels"))
        return
      }

      expect Peers.listings_emptied().all(listing => droppers.any(name => listing.ends_with(name)))
    }

    // No order has been forgotten, so while there's time they can all be put right.
    for name in sample.store_names { mend(name) }
    has_time = time_now() < "10:55"
    amended = run_command("amend ch")
    expect_amend_truthful(amended)
    if has_time {
      expect amended.exit_code == 0 or (amended.exit_code == 1 and droppers.size > 0)
    }
  })
}

// ## Slots

fn remove_banca() {
  text = read_file("ch/release.json") else panic("it was written")
  (others, _) = text.cut_text(`{"name": "banca"`)
  write_file("ch/release.json", others.trim_end().trim_suffix(",") + "]}")
}

test "plan shows each store's own time, and counts its cutoff back from that" {
  with_slotted_plan(() => {
    expect run_command("plan ch") == CommandResult {
      stdout: """
        STORE    LANGUAGES  LEAD TIME  START BY              WITHDRAW BY
        hondana  ja         24h10m0s   2099-02-28T10:25:00Z  2099-03-01T11:40:00Z
        inkwell  en         6h5m0s     2099-03-01T04:30:00Z  2099-03-01T13:30:00Z
        banca    en         1h5m0s     2099-03-01T09:30:00Z  2099-03-01T10:45:00Z

        Reviews close       2099-03-01T10:35:00Z
        Decision due        2099-03-01T10:40:00Z
        Earliest cutoff     2099-03-01T10:45:00Z
        Release             2099-03-01T13:40:00Z
        Release at inkwell  2099-03-01T14:00:00Z
        Release at banca    2099-03-01T13:45:00Z

        """,
    }
  })
}

test "slots count from midnight UTC, and a store that has one at release_at gets no row" {
  with_slotted_plan(() => {
    remove_banca()
    edit_release("22:40:00+09:00", "18:30:00+05:30")
    edit_release(`"slot": "1h"`, `"slot": "90m"`)
    edit_release(`"cutoff": "2h"`, `"cutoff": "2h", "slot": "1h"`)
    expect run_command("plan ch") == CommandResult {
      stdout: """
        STORE    LANGUAGES  LEAD TIME  START BY              WITHDRAW BY
        hondana  ja         24h10m0s   2099-02-28T10:40:00Z  2099-03-01T11:00:00Z
        inkwell  en         6h5m0s     2099-03-01T04:45:00Z  2099-03-01T13:00:00Z

        Reviews close       2099-03-01T10:50:00Z
        Decision due        2099-03-01T10:55:00Z
        Earliest cutoff     2099-03-01T11:00:00Z
        Release             2099-03-01T13:00:00Z
        Release at inkwell  2099-03-01T13:30:00Z

        """,
    }
  })
}

test "a tie goes to the later slot, and the earliest cutoff is never later than release_at" {
  with_slotted_plan(() => {
    remove_banca()
    edit_release("22:40:00+09:00", "23:30:00Z")
    edit_release(`"30m", "slot": "1h"`, `"20m", "slot": "1d"`)
    edit_release(`"cutoff": "2h"`, `"cutoff": "10m", "slot": "1h"`)
    expect run_command("plan ch") == CommandResult {
      stdout: """
        STORE    LANGUAGES  LEAD TIME  START BY              WITHDRAW BY
        hondana  ja         24h10m0s   2099-02-28T23:10:00Z  2099-03-01T23:50:00Z
        inkwell  en         6h5m0s     2099-03-01T17:15:00Z  2099-03-01T23:40:00Z

        Reviews close       2099-03-01T23:20:00Z
        Decision due        2099-03-01T23:25:00Z
        Earliest cutoff     2099-03-01T23:30:00Z
        Release             2099-03-01T23:30:00Z
        Release at hondana  2099-03-02T00:00:00Z
        Release at inkwell  2099-03-02T00:00:00Z

        """,
    }
  })
}

test "a slot that isn't a whole number of minutes that divides a day is refused" {
  slot = each(`"7m"`, `"90s"`, `"30s"`, `"0m"`, `"-30m"`, `"2d"`, `"hourly"`, "30")
  with_slotted_plan(() => {
    edit_release(`"15m"`, slot)
    refused = run_command("plan ch")
    expect refused.exit_code == 2 and refused.stdout == "" and refused.stderr.contains("slot")
  })
}

test "a release_at so late that no slot follows it is refused" {
  with_slotted_plan(() => {
    edit_release("2099-03-01T22:40:00+09:00", "+020237-04-25T10:45:00.000001Z")
    refused = run_command("plan ch")
    expect refused.exit_code == 2 and refused.stderr.contains("inkwell has a slot")
  })
}

// Moves the sample release to this hour and minute in UTC. inkwell only publishes on the hour, and
// panels on the half hour, though release.json doesn't say so yet.
fn with_release_at(time_of_day: Str, story: fn()) {
  with_release(() => {
    edit_release("23:00:00+09:00", "{time_of_day}:00Z")
    Peers.agree_on("2027-03-01T{time_of_day}:00Z")
    Peers.publish_every("inkwell", 1h)
    Peers.publish_every("panels", 30m)
    story()
  })
}

// The same, with both slots in release.json.
fn with_slots_at(time_of_day: Str, story: fn()) {
  with_release_at(time_of_day, () => {
    give_slot("inkwell", "1h")
    give_slot("panels", "30m")
    story()
  })
}

test "each store is scheduled for its next slot, even if an earlier one is nearer" {
  (release_at, at_inkwell, at_panels) = each(
    ("13:00", "13:00", "13:00"),
    ("13:01", "14:00", "13:30"),
    ("13:30", "14:00", "13:30"),
    ("13:40", "14:00", "14:00"),
  )

  with_slots_at(release_at, () => {
    expect run_command("run ch").exit_code == 0 and Peers.will_publish() == everything
    expect Peers.times_at("hondana") == [release_at]
    expect Peers.times_at("inkwell") == [at_inkwell, at_inkwell]
    expect Peers.times_at("panels") == [at_panels]
  })
}

test "withdraw goes by the cutoff before a store's slot, even once that slot is edited" {
  is_in_time = each(true, false)
  with_slots_at("13:10", () => {
    Peers.publish_every("hondana", 1h)
    give_slot("hondana", "60m")
    expect run_command("run ch").exit_code == 0
    edit_release(`"60m"`, each(`"60m"`, `"10m"`, `"1d"`))
    wait_until(if is_in_time { "11:59:00" } else { "12:00:01" })
    expect run_command("withdraw ch").exit_code == if is_in_time { 0 } else { 2 }
    expect Peers.will_publish() == if is_in_time { [] } else { everything }
  })
}

test "after a crash, an order only counts if it's still for its store's time" {
  is_moved = each(false, true)
  with_slots_at("13:40", () => {
    crash_while_waiting_for("inkwell")
    slot = if is_moved { 15m } else { 1h }
    edit_release(`"slot": "30m"`, "\"slot\": \"{slot}\"")
    Peers.publish_every("panels", slot)
    since = checkpoint()
    expect run_command("run ch").exit_code == 0
    expect since.outgoing_calls("PUT /releases").size == if is_moved { 4 } else { 0 }
    expect Peers.times_at("panels") == [if is_moved { "13:45" } else { "14:00" }]
  })
}

test "a territory's time is its earliest order's, and a later listing says by how much" {
  with_slotted_orders(() => {
    run = run_command("run ch")
    expect run.exit_code == 0
    expect run.stdout == """
      tide-42 goes ahead at 2099-03-01T13:40:00Z.

      TERRITORY  RELEASE TIME             WHERE
      JP         2099-03-01 22:40:00 JST  ja at hondana, en at inkwell (+20m0s)
      US         2099-03-01 09:00:00 EST  en at inkwell
      FR         2099-03-01 14:45:00 CET  en at inkwell (+15m0s), en at banca

      STORE    LANGUAGE  STATE
      hondana  ja        scheduled
      inkwell  en        scheduled
      banca    en        scheduled

      No unconfirmed withdrawals.

      """
  })
}

test "run refuses a saved release only if a new slot moves a scheduled order's time" {
  (slot, is_moved) = each((`"15m"`, true), ("null", true), (`"1d"`, true), (`"30m"`, false))
  with_slotted_orders(() => {
    edit_release(`"slot": "1h"`, "\"slot\": {slot}")
    run = run_command("run ch")
    expect run.exit_code == if is_moved { 2 } else { 0 }
    expect run.stderr.contains("release.json or the pages have changed") == is_moved
  })
}

// ## Slots: amending

test "amend refuses a scheduled order that's no longer for its store's time" {
  (from, to) = each(
    (`"slot": "1h"`, `"slot": "15m"`),
    (`, "slot": "1h"`, ""),
    (`"cutoff": "2h"`, `"cutoff": "2h", "slot": "1h"`),
    ("22:40", "22:41"),
  )

  with_slotted_orders(() => {
    edit_release(from, to)
    expect_refused("amend ch", "no longer that store's time, which can't be amended. Use withdraw")
  })
}

test "with no slots, amend refuses a new release_at even if nothing is scheduled" {
  standing: Standing = each(:scheduled, :pending, :withdrawn)
  with_unreachable_stores(() => {
    edit_orders(order => order.standing = standing)
    edit_release("T23:00", each("T22:40", "T23:20"))
    expect_refused("amend ch", "release_at has changed")
  })
}

test "a withdrawn order for another time doesn't stand in amend's way" {
  with_slotted_orders(() => {
    edit_release(`"3h"`, `"30000d"`)
    edit_order_at("banca", order => {
      order.terms.publish_at -= 5m
      order.cutoff -= 5m
      order.standing = :withdrawn
    })

    amended = run_command("amend ch")
    expect amended.exit_code == 5
    expect amended.stdout == """
      tide-42 goes ahead at 2099-03-01T13:40:00Z.

      TERRITORY  RELEASE TIME             WHERE
      JP         2099-03-01 22:40:00 JST  ja at hondana, en at inkwell (+20m0s)
      US         2099-03-01 09:00:00 EST  en at inkwell
      FR         2099-03-01 15:00:00 CET  en at inkwell

      STORE    LANGUAGE  STATE
      hondana  ja        scheduled
      inkwell  en        scheduled
      banca    en        withdrawn

      NOT UP TO DATE
      ja at hondana  not checked
      en at inkwell  not checked
      en at banca    not scheduled

      No unconfirmed withdrawals.

      """
  })
}

// The release has gone ahead for 13:10 without inkwell, which refused that time.
fn with_time_refused(story: fn()) {
  with_release_at("13:10", () => {
    Peers.publish_every("panels", 1m)
    expect run_command("run ch").exit_code == 0
    expect Peers.will_publish() == ["en at panels", "ja at hondana"]
    story()
  })
}

test "a store that refused its order can be given a slot and join" {
  with_time_refused(() => {
    give_slot("inkwell", "1h")
    amended = run_command("amend ch")
    expect amended.exit_code == 0 and Peers.times_at("inkwell") == ["14:00", "14:00"]
    expect amended.stdout.contains("08:10:00 EST  en at inkwell (+50m0s), en at panels\n")
    expect run_command("run ch").stdout == amended.stdout
  })
}

test "a store that refused its slot too can lose it, or be given another" {
  is_mended = each(true, false)
  with_time_refused(() => {
    give_slot("inkwell", "30m")
    expect run_command("amend ch").exit_code == 5

    edit_release(`"slot": "30m", `, if is_mended { `"slot": "1h", ` } else { "" })
    write_file("ch/ja/1.png", "corrected")
    expect run_command("amend ch").exit_code == if is_mended { 0 } else { 5 }
    expect Peers.holds("hondana", "ja") == new_ja
    expect Peers.times_at("inkwell") == if is_mended { ["14:00", "14:00"] } else { [] }
  })
}

test "a corrected page's new order is for its store's time too" {
  with_slots_at("13:10", () => {
    expect run_command("run ch").exit_code == 0
    write_file("ch/en/1.png", "corrected")
    expect run_command("amend ch").exit_code == 0
    expect Peers.holds("panels", "en") == ["corrected in US"]
    expect Peers.times_at("panels") == ["13:30"] and Peers.times_at("inkwell") == ["14:00", "14:00"]
  })
}

test "an order that a kill left is replaced if its store has since been given a slot" {
  with_panels_left_out(() => {
    kill_amend_as_panels_joins()
    give_slot("panels", "45m")
    Peers.publish_every("panels", 45m)
    expect run_command("amend ch").exit_code == 0 and Peers.times_at("panels") == ["14:15"]
  })
}

test "a store that's given a slot joins by the cutoff before it, with the longest notice it has had" {
  (cutoff, start, is_in_time) = each(
    ("1h", "12:49:50", true),  // The refused order's cutoff was at 12:10.
    ("1h", "12:50:00", false),
    ("10m", "12:49:50", true),
    ("10m", "12:50:00", false),
    ("61m", "12:49:50", false),
  )

  with_time_refused(() => {
    edit_release(`"1h"`, "\"{cutoff}\"")
    give_slot("inkwell", "1h")
    wait_until(start)
    expect run_command("amend ch").exit_code == if is_in_time { 0 } else { 5 }
    expect Peers.times_at("inkwell") == if is_in_time { ["14:00", "14:00"] } else { [] }
    expect read_file("ch/state/record.json")?.contains("T13:00:00") == is_in_time
  })
}

test "past release_at, a silent store still doesn't hold a postponement past a cutoff" {
  with_release(() => {
    for store in sample.store_names {
      give_slot(store, "1d")
      Peers.publish_every(store, 24h)
    }

    expect run_command("run ch").exit_code == 0
    Peers.drop_schedules("hondana")
    set_peer_behavior("panels", Behavior { path: "/submissions", response: :stall })
    wait_until("22:59:52")
    amended = run_command("amend ch")
    expect amended.exit_code == 1 and Peers.will_publish().is_empty()
  })
}

test "whatever fails as a store joins on its slot, the next amend leaves it just that time" {
  set_time_limit(120s)
  with_time_refused(() => {
    give_slot("inkwell", "1h")
    expect_amend_truthful(simulate(() => run_command("amend ch")))

    had_time = time_now() < "12:45"
    amended = run_command("amend ch")
    expect_amend_truthful(amended)
    if had_time {
      expect amended.exit_code == 0 and Peers.times_at("inkwell") == ["14:00", "14:00"]
    }
  })
}

// ## Amending a chapter that's out

// hondana publishes at 14:00, and the others at midnight. They take withdrawals until 23:00 or
// later.
fn with_staggered_release(story: fn()) {
  with_release(() => {
    for store in ["inkwell", "panels"] {
      give_slot(store, "1d")
      Peers.publish_every(store, 24h)
    }

    story()
  })
}

test "amend keeps an order that its store no longer has once it's published" {
  is_all_out = each(false, true)
  with_staggered_release(() => {
    first = run_command("run ch")
    wait_until("14:00:00")
    Peers.drop_schedules("hondana")
    if is_all_out {
      wait(10h)
      for store in ["inkwell", "panels"] { Peers.drop_schedules(store) }
    }

    since = checkpoint()
    amended = run_command("amend ch")
    expect since.outgoing_calls("DELETE").is_empty()
    expect amended.exit_code == 5 and amended.stdout.starts_with("tide-42 goes ahead")
    unchecked = if is_all_out { everything } else { ["ja at hondana"] }
    expect shortfalls(amended).sorted() == unchecked.map(listing => "{listing} not checked")
    expect run_command("run ch").stdout == first.stdout
  })
}

test "a release that's past its time is still reported if its stores don't answer" {
  with_unreachable_stores(() => {
    move_to_2020()
    amended = run_command("amend ch")
    expect amended.exit_code == 5
    expect amended.stdout == two_orders_report(has_france: true).replace("2099", "2020") + """

      NOT UP TO DATE
      ja at hondana  not checked
      en at inkwell  not checked

      No unconfirmed withdrawals.

      """
  })
}

// What a store may stop answering about once it has published.
type Forgotten = order | review | both

fn Forgotten.happen_at(self, store: Str) {
  if self is :order | :both { Peers.drop_schedules(store) }
  if self is :review | :both { Peers.answer_polls(store, 404, "") }
}

test "a store that lacks an order or its review has lost it before its time, and never after" {
  forgotten = each(Forgotten.all)
  start = each("13:59:58", "14:00:00", "22:00:00")
  is_redrawn = each(false, true)
  with_staggered_release(() => {
    expect run_command("run ch").exit_code == 0
    if is_redrawn { write_file("ch/ja/1.png", "redrawn") }
    wait_until(start)
    forgotten.happen_at("hondana")
    since = checkpoint()
    amended = run_command("amend ch")
    if start < "14" {
      expect amended.stdout.starts_with("tide-42 is postponed: no store has ja.")
      expect Peers.will_publish().all(listing => listing == "ja at hondana")
      return
    }

    expect since.outgoing_calls("DELETE").is_empty() and amended.exit_code == 5
    expect shortfalls(amended)
      == ["ja at hondana {if is_redrawn { "old pages" } else { "not checked" }}"]
    expect not amended.stdout.contains("APPROVALS TAKEN BACK")
  })
}

test "an answer that comes after the order's time is judged then" {
  forgotten = each(Forgotten.all)
  with_staggered_release(() => {
    expect run_command("run ch").exit_code == 0
    wait_until("13:59:58")
    set_peer("hondana", :slow(4s))
    forgotten.happen_at("hondana")
    expect shortfalls(run_command("amend ch")) == ["ja at hondana not checked"]
  })
}

test "past an order's time, any other loss is still one" {
  loss = each_loss()
  if loss is :dropped | :approval(:forgotten) { return }
  with_staggered_release(() => {
    expect run_command("run ch").exit_code == 0
    wait_until("14:30:00")
    loss.happen_at("hondana")
    amended = run_command("amend ch")
    expect amended.stdout.starts_with("tide-42 is postponed: no store has ja.")
    expect amended.exit_code == 3 and Peers.will_publish() == ["ja at hondana"]
  })
}

test "one store's time doesn't excuse another whose time is still to come" {
  forgotten = each(Forgotten.all)
  with_staggered_release(() => {
    expect run_command("run ch").exit_code == 0
    wait_until("23:25:00")  // It's too late for a new order at panels.
    for store in ["hondana", "panels"] { forgotten.happen_at(store) }
    amended = run_command("amend ch")
    expect shortfalls(amended) == ["ja at hondana not checked", "en at panels not scheduled"]
    expect amended.stdout.contains("panels   en        withdrawn\n")
  })
}

test "a published order isn't lost with a killed amend's order that shares its review" {
  forgotten = each(Forgotten.all)
  with_staggered_release(() => {
    expect run_command("run ch").exit_code == 0
    edit_release(`["JP"]`, `["JP", "US"]`)
    break_schedules("hondana", :status(500))
    _ = run_for("amend ch", 1m, :kill)
    set_peer("hondana", :ok)
    wait_until("14:30:00")
    forgotten.happen_at("hondana")
    since = checkpoint()
    amended = run_command("amend ch")
    expect amended.exit_code == 5 and shortfalls(amended) == ["ja at hondana fewer territories"]
    expect since.outgoing_calls("DELETE").map(call => call.peer) == ["hondana"]
  })
}

test "a run that sleeps until a store has published doesn't withdraw the other languages" {
  forgotten = each(Forgotten.all)
  with_staggered_release(() => {
    Holdup.acts_late.start("panels")
    process = start_command("run ch")
    wait_for_orders()
    set_peer("panels", :ok)
    forgotten.happen_at("hondana")
    since = checkpoint()
    move_clock(moment_of("14:30:00") - Clock.now())

    // As in an outage, it can't tell whether the release is whole unless the order is still there.
    expect finish(process).exit_code == if forgotten is :review { 0 } else { 2 }
    expect since.outgoing_calls("DELETE").is_empty()
  })
}

// ## Slow pages

fn stall_page(language: Str) { set_disk_fault(:stalled("ch/{language}/1.png")) }

fn set_margin(margin: Duration) {
  edit_release(`"poll_every"`, "\"margin\": \"{margin}\", \"poll_every\"")
}

const all_but_french: List<Text> = ["en at inkwell", "en at panels", "ja at hondana"]

test "a release goes ahead on time without a language whose page stalls" {
  with_release(() => {
    finish_reviews()
    set_margin(60s)
    wait_until("11:57:25")
    stall_page("fr")
    process = start_command("run ch")
    expect_decision_at(process, "11:58:00", published: all_but_french)

    run = finish(process)
    expect run.exit_code == 0
    expect run.stdout.contains("fr        can't read fr/1.png: it wasn't read in 30 seconds\n")
  })
}

test "amend submits a correction at once while another language's page stalls" {
  with_corrected_page(() => {
    wait_until("11:34:55")  // Its review will end 5 seconds before it closes.
    stall_page("fr")
    process = start_command("amend ch")
    wait_until("11:50:00")
    expect Peers.holds("hondana", "ja") == new_ja

    amended = finish(process)
    expect amended.exit_code == 5 and shortfalls(amended) == ["fr at inkwell old pages"]
  })
}

test "a page that's being read as amend's update ends isn't called unreadable" {
  with_corrected_page(() => {
    process = start_command("amend ch")
    wait(20m - 1s)  // The next poll finds the approval.
    stall_page("fr")
    wait(10s)
    set_disk_fault(:ok)
    amended = finish(process)
    expect amended.exit_code == 0 and not amended.stderr.contains("can't read")
  })
}

test "a page is unreadable after 30 seconds, and no sooner" {
  with_release(() => {
    stall_page("fr")
    planned = start_command("plan ch")
    process = start_command("run ch")
    wait(29s)
    expect not process.stderr().contains("can't read") and planned.exit_code() is none

    wait(2s)
    for command in [planned, process] {
      expect command.stderr().contains("can't read fr/1.png: it wasn't read in 30 seconds")
    }

    set_disk_fault(:ok)
    expect finish(process).exit_code == 0 and Peers.will_publish() == everything
  })
}

type MarginSeconds = Int where 2 <= it <= 120
type LeadSeconds = Int where 0 <= it <= 100

test "whenever a page stalls, the decision is on time and only its own language is lost" (
  language: Language,
  margin_seconds: MarginSeconds,
  lead_seconds: LeadSeconds,
) {
  set_time_limit(120s)
  margin = 1s * margin_seconds
  with_release(() => {
    finish_reviews()
    set_margin(margin)
    reject_at("panels")  // So the reviews last until they close.
    reviews_close = moment_of("12:00:00") - margin * 2
    wait(reviews_close - 2m - Clock.now())
    process = start_command("run ch")
    wait(reviews_close - 100ms - 1s * lead_seconds - Clock.now())
    stall_page(language.name)

    // The other languages keep at least half the margin for their orders.
    run = finish(process)
    if language is :fr {
      expect Clock.now() < reviews_close + margin / 2 + 500ms
      expect run.exit_code == 0 and Peers.will_publish() == ["en at inkwell", "ja at hondana"]
    } else {
      expect Clock.now() < reviews_close + margin + 500ms
      expect run.stdout.starts_with("tide-42 is postponed: no store approved {language.name} in")
      expect run.exit_code == 1 and Peers.will_publish().is_empty()
    }
  })
}

test "a page that's slow as the reviews close still counts, if it's read in time" {
  (language, delay) = each(("fr", 9s), ("ja", 19s))
  with_release(() => {
    finish_reviews()
    set_margin(20s)
    reject_at("panels")
    process = start_command("run ch")
    wait_until("11:59:19.900")
    stall_page(language)
    wait(delay)
    set_disk_fault(:ok)
    run = finish(process)
    expect run.exit_code == 0 and Peers.will_publish() == all_but_panels
    expect not run.stderr.contains("can't read")
  })
}

test "while a page stalls, each poll still sees an edit to another page or to release.json" {
  command = each("run ch", "amend ch")
  is_page = each(true, false)
  (stalled, edited, store) = each(("fr", "ja", "hondana"), ("ja", "fr", "inkwell"))
  with_release(() => {
    if command == "amend ch" { expect run_command("run ch").exit_code == 0 }
    edit_release(`"10m"`, `"2s"`)
    write_file("ch/{edited}/1.png", "a draft")
    process = start_command(command)
    wait(1s)
    stall_page(stalled)
    wait(4s)

    since = checkpoint()
    if is_page {
      write_file("ch/{edited}/1.png", "corrected")
    } else {
      edit_release(`"2s"`, `"3s"`)
    }

    wait(2s)
    if is_page {
      uploads = since.outgoing_calls("PUT /pages").map(call => (call.peer, call.body))
      expect uploads == [(store, "corrected")]
    } else if command == "run ch" {
      expect process.exit_code() == 1
    } else {
      expect process.stderr().contains("tide-42 goes ahead")
    }

    process.signal(:kill)
  })
}

test "after a crash, a page that stalls takes no time from another language's store" {
  language = each("fr", "ja")
  with_release(() => {
    edit_release(`"ja", "required": true`, `"ja", "required": false`)
    crash_while_waiting_for("panels")
    wait_until("11:59:20")  // The decision is due in 20 seconds.
    stall_page(language)
    set_peer_behavior("inkwell", Behavior { path: "/releases", response: :slow(9s) })
    process = start_command("run ch")
    wait_until("11:59:41")
    expect process.stderr().contains("T11:59:40Z tide-42 goes ahead")
    expect finish(process).exit_code == 0
    expect Peers.will_publish()
      == all_but_panels.filter(listing => not listing.starts_with(language))
  })
}

test "a page that no order is for doesn't hold up a later run" {
  was_killed = each(false, true)
  with_release(() => {
    remove_file("ch/fr/1.png")
    if was_killed { break_schedules("panels", :status(500)) }
    _ = run_for("run ch", 171m, :kill)
    set_peer("panels", :ok)
    write_file("ch/fr/1.png", "page fr/1")
    set_disk_fault(:stalled("ch/fr/1.png"), optional: true)
    expect start_command("run ch").wait_for_exit(1s) == 0
  })
}

test "a page of a killed amend's order holds up neither a correction nor a postponement" {
  is_lost = each(false, true)
  with_release_out(() => {
    write_file("ch/fr/1.png", "corrected")
    Holdup.acts_late.start("inkwell")
    _ = run_for("amend ch", time_to_orders, :kill)
    set_peer("inkwell", :ok)
    expect Peers.holds("inkwell", "fr").size == 2

    if is_lost { Peers.drop_schedules("hondana") } else { write_file("ch/ja/1.png", "redrawn") }
    set_disk_fault(:stalled("ch/fr/1.png"), optional: is_lost)
    since = checkpoint()
    process = start_command("amend ch")
    wait(1s)
    if is_lost {
      expect Peers.will_publish().is_empty()
    } else {
      expect since.outgoing_calls("PUT /pages").map(call => call.body) == ["redrawn"]
    }

    set_disk_fault(:ok)
    expect finish(process).exit_code == if is_lost { 1 } else { 0 }
  })
}

type Reader = first_run | second_run | amend

test "whatever stops a command while it reads a good page, the page isn't blamed" {
  reader = each(Reader.all)
  is_signal = each(true, false)
  with_release(() => {
    if reader is not :first_run { expect run_command("run ch").exit_code == 0 }
    edit_release(`"10m"`, `"2s"`)
    stall_page("fr")
    process = start_command(if reader is :amend { "amend ch" } else { "run ch" })
    wait(5s)
    if is_signal { process.signal(:int) } else { edit_release(`"2s"`, `"3s"`) }
    wait(5s)
    set_disk_fault(:ok)

    run = finish(process)
    expect not run.stderr.contains("can't read") and not run.stdout.contains("can't read")
    expect run.exit_code == if reader is :first_run { 1 } else { 0 }
  })
}
