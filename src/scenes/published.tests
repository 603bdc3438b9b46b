// A chapter that some stores have already published.
import server/scenarios {
  Peers, checkpoint, move_clock, run_command, set_peer, start_command, wait, write_file,
}
import ./helpers/edits { give_slot }
import ./helpers/expectations { shortfalls }
import ./helpers/fake_stores
import ./helpers/sample { edit_release }
import ./helpers/saved_release { move_to_2020, two_orders_report, with_unreachable_stores }
import ./helpers/scene {
  everything, finish, moment_of, run_for, wait_for_orders, wait_until, with_release,
}
import ./helpers/troubles { Holdup, break_schedules, each_loss }

with scenarios, Peers = fake_stores.new()

// hondana publishes at 14:00, and the others at midnight. They take withdrawals until 23:00 or
// later.
fn with_staggered_release(story: fn()) {
  with_release(() => {
    for store in ["inkwell", "panels"] {
      give_slot(store, "1d")
      Peers.publish_every(store, 24h)
    }

    story()
  })
}

test "amend keeps an order that its store no longer has once it's published" {
  is_all_out = each(false, true)
  with_staggered_release(() => {
    first = run_command("run ch")
    wait_until("14:00:00")
    Peers.drop_schedules("hondana")
    if is_all_out {
      wait(10h)
      for store in ["inkwell", "panels"] { Peers.drop_schedules(store) }
    }

    since = checkpoint()
    amended = run_command("amend ch")
    expect since.outgoing_calls("DELETE").is_empty()
    expect amended.exit_code == 5 and amended.stdout.starts_with("tide-42 goes ahead")
    unchecked = if is_all_out { everything } else { ["ja at hondana"] }
    expect shortfalls(amended).sorted() == unchecked.map(listing => "{listing} not checked")
    expect run_command("run ch").stdout == first.stdout
  })
}

test "a release that's past its time is still reported if its stores don't answer" {
  with_unreachable_stores(() => {
    move_to_2020()
    amended = run_command("amend ch")
    expect amended.exit_code == 5
    expect amended.stdout == two_orders_report(has_france: true).replace("2099", "2020") + """

      NOT UP TO DATE
      ja at hondana  not checked
      en at inkwell  not checked

      No unconfirmed withdrawals.

      """
  })
}

// What a store may stop answering about once it has published.
type Forgotten = order | review | both

fn Forgotten.happen_at(self, store: Str) {
  if self is :order | :both { Peers.drop_schedules(store) }
  if self is :review | :both { Peers.answer_polls(store, 404, "") }
}

test "a store that lacks an order or its review has lost it before its time, and never after" {
  forgotten = each(Forgotten.all)
  start = each("13:59:58", "14:00:00", "22:00:00")
  is_redrawn = each(false, true)
  with_staggered_release(() => {
    expect run_command("run ch").exit_code == 0
    if is_redrawn { write_file("ch/ja/1.png", "redrawn") }
    wait_until(start)
    forgotten.happen_at("hondana")
    since = checkpoint()
    amended = run_command("amend ch")
    if start < "14" {
      expect amended.stdout.starts_with("tide-42 is postponed: no store has ja.")
      expect Peers.will_publish().all(listing => listing == "ja at hondana")
      return
    }

    expect since.outgoing_calls("DELETE").is_empty() and amended.exit_code == 5
    expect shortfalls(amended)
      == ["ja at hondana {if is_redrawn { "old pages" } else { "not checked" }}"]
    expect not amended.stdout.contains("APPROVALS TAKEN BACK")
  })
}

test "an answer that comes after the order's time is judged then" {
  forgotten = each(Forgotten.all)
  with_staggered_release(() => {
    expect run_command("run ch").exit_code == 0
    wait_until("13:59:58")
    set_peer("hondana", :slow(4s))
    forgotten.happen_at("hondana")
    expect shortfalls(run_command("amend ch")) == ["ja at hondana not checked"]
  })
}

test "past an order's time, any other loss is still one" {
  loss = each_loss()
  if loss is :dropped | :approval(:forgotten) { return }
  with_staggered_release(() => {
    expect run_command("run ch").exit_code == 0
    wait_until("14:30:00")
    loss.happen_at("hondana")
    amended = run_command("amend ch")
    expect amended.stdout.starts_with("tide-42 is postponed: no store has ja.")
    expect amended.exit_code == 3 and Peers.will_publish() == ["ja at hondana"]
  })
}

test "one store's time doesn't excuse another whose time is still to come" {
  forgotten = each(Forgotten.all)
  with_staggered_release(() => {
    expect run_command("run ch").exit_code == 0
    wait_until("23:25:00")  // It's too late for a new order at panels.
    for store in ["hondana", "panels"] { forgotten.happen_at(store) }
    amended = run_command("amend ch")
    expect shortfalls(amended) == ["ja at hondana not checked", "en at panels not scheduled"]
    expect amended.stdout.contains("panels   en        withdrawn\n")
  })
}

test "a published order isn't lost with a killed amend's order that shares its review" {
  forgotten = each(Forgotten.all)
  with_staggered_release(() => {
    expect run_command("run ch").exit_code == 0
    edit_release(`["JP"]`, `["JP", "US"]`)
    break_schedules("hondana", :status(500))
    _ = run_for("amend ch", 1m, :kill)
    set_peer("hondana", :ok)
    wait_until("14:30:00")
    forgotten.happen_at("hondana")
    since = checkpoint()
    amended = run_command("amend ch")
    expect amended.exit_code == 5 and shortfalls(amended) == ["ja at hondana fewer territories"]
    expect since.outgoing_calls("DELETE").map(call => call.peer) == ["hondana"]
  })
}

test "a run that sleeps until a store has published doesn't withdraw the other languages" {
  forgotten = each(Forgotten.all)
  with_staggered_release(() => {
    Holdup.acts_late.start("panels")
    process = start_command("run ch")
    wait_for_orders()
    set_peer("panels", :ok)
    forgotten.happen_at("hondana")
    since = checkpoint()
    move_clock(moment_of("14:30:00") - Clock.now())

    // As in an outage, it can't tell whether the release is whole unless the order is still there.
    expect finish(process).exit_code == if forgotten is :review { 0 } else { 2 }
    expect since.outgoing_calls("DELETE").is_empty()
  })
}
