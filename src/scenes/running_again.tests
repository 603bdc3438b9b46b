// A run that follows a decision or a crash.
import server/scenarios {
  CommandResult, Peers, checkpoint, remove_file, run_command, start_command, wait, write_file,
}
import ./helpers/expectations { expect_refused, expect_truthful }
import ./helpers/fake_stores
import ./helpers/sample { edit_release }
import ./helpers/saved_record { Decision, SavedOrder, Standing, edit_record, saved_order }
import ./helpers/saved_release { two_orders_report, with_scheduled_release, with_two_orders }
import ./helpers/scene { everything, finish, wait_until, with_release }
import ./helpers/troubles { break_schedules, crash_while_waiting_for }

with scenarios, Peers = fake_stores.new()

// ## Running again

test "a second run reports the release again, and calls nobody" {
  with_release(() => {
    first = run_command("run ch")
    since = checkpoint()
    second = run_command("run ch")
    expect second.exit_code == 0 and second.stdout == first.stdout
    expect since.outgoing_calls("").is_empty()
  })
}

test "a second run won't pass off what's scheduled as a plan that has changed" {
  change = each(0..4)
  with_release(() => {
    expect run_command("run ch").exit_code == 0
    match change {
      0 => edit_release("T23:00", "T23:30")
      1 => edit_release(`["US", "FR"]`, `["US"]`)
      2 => edit_release("tide-42", "tide-43")
      else => write_file("ch/en/1.png", "redrawn")
    }

    since = checkpoint()
    expect run_command("run ch").exit_code == 2 and since.outgoing_calls("").is_empty()
  })
}

test "a second run won't go ahead without a language that has become required" {
  was_killed = each(false, true)
  with_release(() => {
    if was_killed {
      crash_while_waiting_for("inkwell")
      wait(140m)  // The reviews have closed, so there's no new attempt.
    } else {
      Peers.add_quirk("inkwell", :rejects_all)
      expect run_command("run ch").exit_code == 0
    }

    expect Peers.will_publish() == ["en at panels", "ja at hondana"]
    edit_release(`"required": false`, `"required": true`)
    run = run_command("run ch")
    if was_killed {
      expect run.stdout.starts_with("tide-42 is postponed: no store confirmed the schedule for fr.")
      expect run.exit_code == 1 and Peers.will_publish().is_empty()
    } else {
      expect run.exit_code == 2 and run.stdout == "" and run.stderr.contains("Withdraw that first")
      expect Peers.will_publish() == ["en at panels", "ja at hondana"]
    }
  })
}

test "a page that's edited or lost between runs doesn't go ahead on its old approval" {
  was_killed = each(false, true)
  is_lost = each(false, true)
  with_release(() => {
    if was_killed { crash_while_waiting_for("panels") } else { _ = run_command("run ch") }
    wait(140m)
    if is_lost { remove_file("ch/ja/1.png") } else { write_file("ch/ja/1.png", "redrawn") }

    expect run_command("run ch").exit_code == if was_killed { 1 } else { 2 }
    expect Peers.will_publish() == if was_killed { [] } else { everything }
  })
}

test "after a crash, the release goes ahead if enough orders arrived, even past the cutoff" {
  delay = each(0s, 147m, 3h)
  with_release(() => {
    crash_while_waiting_for("panels")
    wait(delay)
    expect run_command("run ch").exit_code == 0
    expect Peers.will_publish() == ["en at inkwell", "fr at inkwell", "ja at hondana"]
  })
}

test "after a crash with too few orders, it withdraws them and starts again" {
  with_release(() => {
    crash_while_waiting_for("hondana")
    since = checkpoint()
    expect run_command("run ch").exit_code == 0 and Peers.will_publish() == everything
    expect since.outgoing_calls("DELETE").size == 4
      and since.outgoing_calls("PUT /pages").is_empty()
  })
}

test "after a crash and a move to a later moment, nothing stays scheduled for the old one" {
  with_release(() => {
    crash_while_waiting_for("panels")
    edit_release("T23:00", "T23:30")
    Peers.agree_on("2027-03-01T14:30:00Z")
    expect run_command("run ch").exit_code == 0 and Peers.will_publish() == everything
  })
}

test "a withdrawal that comes too late is reported, and blocks a new attempt" {
  with_release(() => {
    crash_while_waiting_for("hondana")
    wait(4h)
    edit_release("03-01T23", "03-08T23")
    for _ in 0..2 {
      run = run_command("run ch")
      expect run.exit_code == 3 and run.stdout.count("the store says that it's too late") == 3
    }
  })
}

test "an order that may still stand blocks a new attempt, even with hours to spare" {
  with_release(() => {
    expect run_command("run ch").exit_code == 0
    edit_release(`"name": "panels"`, `"name": "other"`)
    write_file("ch/tokens/other", "token")
    expect run_command("withdraw ch").exit_code == 3

    since = checkpoint()
    run = run_command("run ch")
    expect run.exit_code == 3 and run.stdout.contains("en at panels may publish in US")
    expect since.outgoing_calls("").is_empty()
  })
}

test "a second run retries an unconfirmed withdrawal, whichever way the first decided" {
  went_ahead = each(true, false)
  with_release(() => {
    Peers.add_quirk(if went_ahead { "panels" } else { "hondana" }, :refuses_schedules)
    Peers.add_quirk("panels", :fails_withdrawals)
    process = start_command("run ch")
    wait_until("12:00:00")  // It's too late for a new attempt, but not for a withdrawal at panels.
    process.signal(:int)
    expect finish(process).exit_code == 3

    Peers.drop_quirk("panels", :fails_withdrawals)
    since = checkpoint()
    run = run_command("run ch")
    expect run.exit_code == if went_ahead { 0 } else { 1 }
    expect since.outgoing_calls("DELETE").map(call => call.peer) == ["panels"]
    expect_truthful(run)
  })
}

test "after a crash, a spare store that's silent doesn't keep the others from being asked" {
  with_release(() => {
    crash_while_waiting_for("inkwell")
    break_schedules("inkwell", :stall)
    run = run_command("run ch")
    expect run.exit_code == 3 and run.stdout.starts_with("tide-42 goes ahead")
    expect Peers.will_publish() == ["en at panels", "ja at hondana"]
  })
}

test "after a crash and a move to another day, a silent store doesn't delay the withdrawals" {
  with_release(() => {
    crash_while_waiting_for("panels")
    edit_release("03-01T23", "03-02T23")
    break_schedules("panels", :stall)
    process = start_command("run ch")
    wait(1s)
    expect Peers.will_publish().is_empty()
    expect finish(process).exit_code == 3
  })
}

test "a folder whose orders were all withdrawn is still refused for another chapter" {
  command = each("run ch", "withdraw ch")
  with_release(() => {
    expect run_command("run ch").exit_code == 0 and run_command("withdraw ch").exit_code == 0
    edit_release("tide-42", "tide-43")
    refused = run_command(command)
    expect refused.exit_code == 2 and refused.stderr.contains("this folder is for tide-42")
  })
}

test "a damaged record isn't taken for an empty one" {
  with_release(() => {
    write_file("ch/state/record.json", `{"chapter":`)
    run = run_command("run ch")
    expect run.exit_code == 2 and run.stderr.contains("can't read the record")
  })
}

test "a saved release is reported again, however release.json is laid out" {
  with_scheduled_release(() => {
    run = run_command("run ch")
    expect run.exit_code == 0
    expect run.stdout == """
      tide-42 goes ahead at 2099-03-01T14:00:00Z.

      TERRITORY  RELEASE TIME             WHERE
      US         2099-03-01 09:00:00 EST  en at inkwell
      FR         2099-03-01 15:00:00 CET  en at inkwell

      STORE    LANGUAGE  STATE
      inkwell  en        scheduled

      No unconfirmed withdrawals.

      """
  })
}

test "a saved release is refused after a new date, a lost territory or another page" {
  change = each(0..3)
  with_scheduled_release(() => {
    match change {
      0 => edit_release("03-01T23", "03-02T23")
      1 => edit_release(`["US", "FR"]`, `["US"]`)
      else => edit_release(`"1.png"`, `"1.png", "2.png"`)
    }

    run = run_command("run ch")
    expect run.exit_code == 2 and run.stdout == "" and run.stderr.contains("changed")
  })
}

test "plan shows the new date, whatever was scheduled" {
  with_scheduled_release(() => {
    edit_release("03-01T23", "03-02T23")
    expect run_command("plan ch") == CommandResult {
      stdout: """
        STORE    LANGUAGES  LEAD TIME  START BY              WITHDRAW BY
        inkwell  en         6h5m0s     2099-03-02T07:15:00Z  2099-03-02T13:30:00Z

        Reviews close    2099-03-02T13:20:00Z
        Decision due     2099-03-02T13:25:00Z
        Earliest cutoff  2099-03-02T13:30:00Z
        Release          2099-03-02T14:00:00Z

        """,
    }
  })
}

// ## A store with a new url

fn url_refusal(store: Str) -> Text {
  "the url of {store} has changed, and only the old address has its order. "
    + "Put its old url back, and withdraw"
}

test "run refuses a saved release whose store has a new url" {
  with_two_orders(() => {
    edit_release("inkwell.example", "real.example")
    expect_refused("run ch", url_refusal("inkwell"))
  })
}

test "a spare store may only change its url if it has no scheduled order" {
  standing: Standing = each(:scheduled, :withdrawn)
  with_two_orders(() => {
    write_file("ch/tokens/banca", "t\n")
    edit_release(
      `"30m"}`,
      `
        "30m"},
        {"name": "banca", "url": "https://real.example/v1", "licenses": {"en": ["US"]},
         "upload_time": "5m", "review_delay": "6h", "cutoff": "30m"}
        `,
    )
    at_banca = saved_order("banca", "en", ["US"], "14:00", cutoff: "13:30")
    edit_record(record => record.orders.push(SavedOrder { ..at_banca, standing }))
    if standing is :scheduled { return expect_refused("run ch", url_refusal("banca")) }

    run = run_command("run ch")
    expect run.exit_code == 0
    expect run.stdout
      == two_orders_report(has_france: false)
        + "banca    en        withdrawn\n\nNo unconfirmed withdrawals.\n"
  })
}
