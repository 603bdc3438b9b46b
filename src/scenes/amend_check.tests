// What amend refuses, and its check of the orders that are out.
import server/scenarios {
  Behavior, Peers, checkpoint, remove_file, run_command, set_disk_fault, set_peer_behavior,
  start_command, wait, write_file,
}
import ./helpers/expectations { expect_refused, expect_truthful, shortfalls }
import ./helpers/fake_stores
import ./helpers/sample { edit_release }
import ./helpers/saved_record { Decision, edit_order_at, edit_orders, edit_record, utc }
import ./helpers/saved_release { two_orders_report, with_unreachable_stores }
import ./helpers/scene { everything, finish, time_now, wait_until, with_release_out }
import ./helpers/troubles { each_loss, reject_at }

with scenarios, Peers = fake_stores.new()

// ## Refusals and the report

test "amend refuses a release that hasn't gone ahead" {
  case = each(0..3)
  with_unreachable_stores(() => {
    if case == 0 {
      remove_file("ch/state/record.json")
    } else {
      decision: Decision = if case == 1 { :undecided } else { :postpone("it was late") }
      edit_record(record => record.decision = decision)
      edit_orders(order => order.standing = :unconfirmed("the store hasn't answered"))
    }

    expect_refused("amend ch", "Use run")
  })
}

test "amend refuses a change that only a withdrawal can follow" {
  change = each(0..6)
  with_unreachable_stores(() => {
    match change {
      0 => edit_release("03-01T23", "03-02T23")
      1 => edit_order_at("inkwell", order => order.terms.territories.push("FR"))
      2 => edit_release("1/inkwell", "1/elsewhere")
      3 => {
        edit_release(`"name": "inkwell"`, `"name": "other"`)
        write_file("ch/tokens/other", "t\n")
      }
      4 => {
        edit_release(`{"en": ["US"]}`, `{"ja": ["US"]}`)
        edit_release(`{"ja": ["JP"]}`, `{"ja": ["JP"], "en": ["US"]}`)
      }
      else => {
        edit_release(
          `["en.png"]}`,
          `["en.png"]}, {"language": "fr", "required": true, "pages": ["fr.png"]}`,
        )
        edit_release(`{"en": ["US"]}`, `{"en": ["US"], "fr": ["FR"]}`)
        write_file("ch/fr.png", "fr")
      }
    }

    expect_refused("amend ch", "Use withdraw")
  })
}

test "orders that get no answer are kept, and reported as not checked" {
  with_unreachable_stores(() => {
    amended = run_command("amend ch")
    expect amended.exit_code == 5
    expect amended.stdout == two_orders_report(has_france: true) + """

      NOT UP TO DATE
      ja at hondana  not checked
      en at inkwell  not checked

      No unconfirmed withdrawals.

      """
  })
}

test "listings whose reviews have closed are reported with the first reason that applies" {
  with_unreachable_stores(() => {
    write_file("ch/ja.png", "ja, corrected")
    edit_order_at("hondana", order => order.cutoff = utc("2017-01-10T14:00"))
    edit_release(`["JP"]`, `["JP", "US"]`)
    edit_release(`["US"]`, `["US", "FR"]`)
    write_file("ch/tokens/banca", "t\n")
    edit_release(
      `"30m"}`,
      `
        "30000d"},
        {"name": "banca", "url": "http://127.0.0.1:1/banca", "licenses": {"en": ["FR"]},
         "upload_time": "5m", "review_delay": "6h", "cutoff": "30000d"}
        `,
    )

    amended = run_command("amend ch")
    expect amended.exit_code == 5
    expect amended.stdout == two_orders_report(has_france: true) + """
      banca    en        not scheduled

      NOT UP TO DATE
      ja at hondana  old pages
      en at inkwell  fewer territories
      en at banca    not scheduled

      No unconfirmed withdrawals.

      """

    refused = run_command("run ch")
    expect refused.exit_code == 2 and refused.stderr.contains("amend")

    write_file("ch/ja.png", "ja")
    run = run_command("run ch")
    expect run.exit_code == 0
    expect run.stdout
      == two_orders_report(has_france: true)
        + "banca    en        not scheduled\n\nNo unconfirmed withdrawals.\n"
  })
}

// ## The check

test "with nothing to amend, it asks once about each order and review, and reports as run did" {
  with_release_out(() => {
    since = checkpoint()
    amended = run_command("amend ch")
    expect amended.exit_code == 0 and amended.stdout == run_command("run ch").stdout
    expect since.outgoing_calls("GET /releases").size == 4
    expect since.outgoing_calls("GET /submissions").size == 4 and since.outgoing_calls("").size == 8
  })
}

test "an order or a review that gets no answer is asked about once, and the order is kept" {
  path = each("/releases", "/submissions")
  response: scenarios.PeerResponse = each(:status(500), :status(503), :stall, :drop)
  with_release_out(() => {
    set_peer_behavior("hondana", Behavior { path, response })
    since = checkpoint()
    amended = run_command("amend ch")
    expect amended.exit_code == 5 and shortfalls(amended) == ["ja at hondana not checked"]
    expect since.outgoing_calls("").size == 8 and Peers.will_publish() == everything
    expect time_now() == "09:30"
  })
}

test "a lost order stops counting and is withdrawn" {
  loss = each_loss()
  with_release_out(() => {
    wait_until("13:25:00")  // It's too late for a new order at panels.
    loss.happen_at("panels")
    since = checkpoint()
    amended = run_command("amend ch")
    expect amended.exit_code == 5 and amended.stdout.starts_with("tide-42 goes ahead")
    expect shortfalls(amended) == ["en at panels not scheduled"]
    expect amended.stdout.contains("panels   en        withdrawn\n")
    expect amended.stdout.contains("APPROVALS TAKEN BACK") == (loss is :approval(_))
    expect since.outgoing_calls("DELETE").map(call => call.peer) == ["panels"]
    expect_truthful(amended)
    expect run_command("run ch").exit_code == 0
  })
}

test "a lost order that isn't withdrawn exits with 3, and never counts again" {
  with_release_out(() => {
    wait_until("13:25:00")
    reject_at("panels")
    Peers.add_quirk("panels", :fails_withdrawals)
    process = start_command("amend ch")
    wait(1s)
    process.signal(each(:kill, :int))
    expect_truthful(finish(process))

    Peers.approve_again("panels")
    amended = run_command("amend ch")
    expect amended.exit_code == 3 and amended.stdout.contains("en at panels may publish in US")
    expect time_now() == "13:30" and shortfalls(amended) == ["en at panels not scheduled"]
  })
}

test "past a cutoff, a release that loses a required language is incomplete" {
  with_release_out(() => {
    wait_until("13:25:00")
    Peers.drop_schedules("hondana")
    amended = run_command("amend ch")
    expect amended.exit_code == 5
    expect amended.stdout.starts_with("tide-42 is incomplete: no store has ja.\n")
    expect Peers.will_publish() == ["en at inkwell", "en at panels", "fr at inkwell"]

    run = run_command("run ch")
    expect run.exit_code == 5
    expect run.stdout
      == amended.stdout.replace("NOT UP TO DATE\nja at hondana  not scheduled\n\n", "")
    expect run_command("amend ch").stdout == amended.stdout
    expect run_command("withdraw ch").stderr.contains("--force")

    edit_release(`"ja", "required": true`, `"ja", "required": false`)
    expect run_command("run ch").exit_code == 0
  })
}

test "an incomplete release names each missing language, and run still refuses what doesn't fit" {
  with_release_out(() => {
    wait_until("13:25:00")
    edit_release(`"required": false`, `"required": true`)
    for store in ["inkwell", "panels"] { Peers.drop_schedules(store) }
    expect run_command("amend ch").stdout.starts_with("tide-42 is incomplete: no store has en, fr.")

    write_file("ch/ja/1.png", "redrawn")
    expect run_command("run ch").exit_code == 2
  })
}

test "if a required language has lost its only order, the release is postponed" {
  loss = each_loss()
  with_release_out(() => {
    loss.happen_at("hondana")
    since = checkpoint()
    amended = run_command("amend ch")
    expect amended.exit_code == 1 and since.outgoing_calls("PUT").is_empty()
    expect amended.stdout.starts_with("tide-42 is postponed: no store has ja.\n")
    expect Peers.will_publish().is_empty()

    Peers.approve_again("hondana")
    expect_refused("amend ch", "Use run")
    expect run_command("run ch").exit_code == 0 and Peers.will_publish() == everything
  })
}

test "it postpones only while every remaining order can be withdrawn, by the earlier cutoff" {
  (start, cutoff, is_postponed) = each(
    ("12:59:50", "1h", true),  // The cutoff of the lost order has passed.
    ("13:00:01", "1h", false),
    ("12:30:00", "100m", false),
    ("13:00:01", "10m", false),
  )

  with_release_out(() => {
    edit_release(`"1h"`, "\"{cutoff}\"")
    Peers.drop_schedules("hondana")
    wait_until(start)
    amended = run_command("amend ch")
    expect amended.exit_code == if is_postponed { 1 } else { 5 }
    expect Peers.will_publish() == if is_postponed { [] } else { everything[..3] }
  })
}

test "a store that's silent in the check doesn't hold a postponement past a cutoff" {
  with_release_out(() => {
    Peers.drop_schedules("hondana")
    set_peer_behavior("panels", Behavior { path: "/submissions", response: :stall })
    wait_until("12:59:52")
    amended = run_command("amend ch")
    expect amended.exit_code == 1 and Peers.will_publish().is_empty()
  })
}

test "Ctrl-C or a change to release.json during the check doesn't postpone" {
  is_signal = each(true, false)
  with_release_out(() => {
    Peers.drop_schedules("hondana")
    set_peer_behavior("panels", Behavior { path: "/submissions", response: :stall })
    process = start_command("amend ch")
    wait(5s)
    if is_signal { process.signal(:int) } else { edit_release(`"10m"`, `"11m"`) }
    amended = finish(process)
    expect amended.exit_code == 5 and amended.stdout.starts_with("tide-42 is incomplete")
    expect shortfalls(amended) == ["ja at hondana not scheduled", "en at panels not checked"]
    expect Peers.will_publish() == everything[..3]
    expect run_command("amend ch").exit_code == 1 and Peers.will_publish().is_empty()
  })
}

test "a postponement by amend goes ahead on a full disk, and 3 and 4 outrank its exit code" {
  is_withdrawn = each(true, false)
  with_release_out(() => {
    Peers.drop_schedules("hondana")
    if not is_withdrawn { Peers.add_quirk("panels", :fails_withdrawals) }
    set_disk_fault(:full)
    amended = run_command("amend ch")
    expect amended.exit_code == if is_withdrawn { 4 } else { 3 }
    expect Peers.will_publish() == if is_withdrawn { [] } else { ["en at panels"] }
    expect_truthful(amended)
  })
}
