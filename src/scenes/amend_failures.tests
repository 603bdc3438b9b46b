// An amend that's killed, or meets any other failure.
import server/scenarios {
  Peers, checkpoint, read_file, run_command, set_peer, start_command, wait, write_file,
}
import ./helpers/amending {
  kill_amend_as_panels_joins, new_ja, old_ja, start_held_up_amend, with_corrected_page,
  with_panels_left_out,
}
import ./helpers/expectations { expect_amend_truthful, expect_truthful, shortfalls }
import ./helpers/fake_stores
import ./helpers/sample { edit_release }
import ./helpers/saved_record { edit_order_at }
import ./helpers/scene {
  Language, Patience, Stop, StoreIndex, all_but_panels, finish, run_for, time_now, wait_until,
  with_release_out,
}
import ./helpers/troubles { Habits, Holdup, mend }

with scenarios, Peers = fake_stores.new()

// ## After a kill

// Kills an amend that has sent its new order for ja, and hasn't heard back.
fn kill_amend_with_order_out(has_arrived: Bool) {
  process = start_held_up_amend()
  if has_arrived {
    Peers.drop_quirk("hondana", :fails_schedules)
    Holdup.acts_late.start("hondana")
    wait(10m)
  }

  process.signal(:kill)
  mend("hondana")
  expect Peers.holds("hondana", "ja") == if has_arrived { new_ja + old_ja } else { old_ja }
}

test "after a kill, run refuses, and the next amend finishes the job" {
  has_arrived = each(true, false)
  with_corrected_page(() => {
    kill_amend_with_order_out(has_arrived)
    since = checkpoint()
    refused = run_command("run ch")
    expect refused.exit_code == 2 and refused.stderr.contains("Finish it with amend")
    expect since.outgoing_calls("").is_empty()

    expect run_command("amend ch").exit_code == 0 and Peers.holds("hondana", "ja") == new_ja
    expect since.outgoing_calls("PUT").size == if has_arrived { 0 } else { 1 }
    expect Peers.listings_emptied().is_empty() and run_command("run ch").exit_code == 0
  })
}

test "after a kill, withdraw takes down old and new orders alike" {
  with_corrected_page(() => {
    kill_amend_with_order_out(has_arrived: true)
    expect run_command("withdraw ch").exit_code == 0 and Peers.will_publish().is_empty()
  })
}

test "an order that arrived before the kill counts, even once its review has closed" {
  is_past_cutoff = each(false, true)
  with_corrected_page(() => {
    kill_amend_with_order_out(has_arrived: true)
    wait_until(if is_past_cutoff { "12:01:00" } else { "11:58:00" })
    amended = run_command("amend ch")
    expect shortfalls(amended) == [] and amended.exit_code == if is_past_cutoff { 3 } else { 0 }
    expect Peers.holds("hondana", "ja") == if is_past_cutoff { new_ja + old_ja } else { new_ja }
  })
}

test "an order that a kill left is withdrawn if it's no longer approved or wanted" {
  is_put_back = each(true, false)
  with_corrected_page(() => {
    kill_amend_with_order_out(has_arrived: true)
    if is_put_back {
      write_file("ch/ja/1.png", "page ja/1")
    } else {
      Peers.retract_page("hondana", "corrected")
    }

    since = checkpoint()
    expect run_command("amend ch").exit_code == if is_put_back { 0 } else { 5 }
    expect Peers.holds("hondana", "ja") == old_ja and since.outgoing_calls("PUT").is_empty()
  })
}

test "an order that a kill left is replaced if its store doesn't answer the check" {
  with_corrected_page(() => {
    kill_amend_with_order_out(has_arrived: true)
    set_peer("hondana", :down)
    process = start_command("amend ch")
    wait(1m)
    set_peer("hondana", :ok)
    expect finish(process).exit_code == 0 and Peers.holds("hondana", "ja") == new_ja
    expect Peers.listings_emptied().is_empty()
  })
}

test "an order that a kill left outside the license is withdrawn" {
  with_panels_left_out(() => {
    kill_amend_as_panels_joins()
    edit_release(`{"en": ["US"]}`, `{"en": ["FR"]}`)
    wait_until("13:25:00")
    expect run_command("amend ch").exit_code == 5 and Peers.will_publish() == all_but_panels
  })
}

test "past the cutoff of an order that a kill left, neither withdraw nor amend postpones" {
  with_panels_left_out(() => {
    kill_amend_as_panels_joins()
    Peers.drop_schedules("inkwell")
    edit_release(`"30m"`, `"3h"`)
    edit_release(`"2h"`, `"1h"`)
    edit_order_at("hondana", order => order.cutoff += 1h)  // So only that of panels has passed.
    refused = run_command("withdraw ch")
    expect refused.exit_code == 2 and refused.stderr.contains("en at panels was")

    Holdup.error.start("panels")
    Peers.add_quirk("inkwell", :refuses_schedules)
    amended = run_command("amend ch")
    expect amended.exit_code == 3 and amended.stdout.starts_with("tide-42 is incomplete")
    expect Peers.will_publish() == ["en at panels", "ja at hondana"]
  })
}

// ## Failures at any point

// Leaves a correction of en approved, so that a simulation spends its faults on what follows.
fn with_correction_approved(story: fn()) {
  with_release_out(() => {
    write_file("ch/en/1.png", "corrected")
    process = start_command("amend ch")
    wait(1m)
    process.signal(:kill)
    wait(30m)
    story()
  })
}

test "whatever fails in an amend, no listing loses its order, and the next one finishes the job" {
  set_time_limit(120s)
  with_correction_approved(() => {
    expect_amend_truthful(simulate(() => run_command("amend ch")))
    expect Peers.listings_emptied().is_empty()

    had_time = time_now() < "12:45"
    amended = run_command("amend ch")
    expect_amend_truthful(amended)
    expect amended.stdout.starts_with("tide-42 goes ahead") and Peers.listings_emptied().is_empty()
    if had_time { expect amended.exit_code == 0 }
  })
}

test "whatever fails in an amend, withdraw then finds every order" {
  set_time_limit(120s)
  with_correction_approved(() => {
    _ = simulate(() => run_command("amend ch"))
    had_time = time_now() < "11:55"
    withdrawal = run_command("withdraw ch --force")
    expect_truthful(withdrawal)
    if had_time {
      expect withdrawal.exit_code == 0 and Peers.will_publish().is_empty()
    }
  })
}

test "whatever fails as amend postpones, no store is forgotten" {
  set_time_limit(120s)
  with_release_out(() => {
    Peers.drop_schedules("hondana")
    expect_amend_truthful(simulate(() => run_command("amend ch")))
    withdrawal = run_command("withdraw ch --force")
    expect withdrawal.stdout.contains("is postponed")
    expect_truthful(withdrawal)
  })
}

type AmendStep =
  | amend(Patience, Stop)
  | run(Stop)
  | hold_up(StoreIndex, Holdup)
  | misbehave(StoreIndex, Habits)
  | mend(StoreIndex)
  | redraw(Language, is_put_back: Bool)
  | drop_orders(StoreIndex)
  | pause(Patience)

type AmendSteps = List<AmendStep> where it.size <= 7

test "after any amends, kills and outages, each report is true and no listing has been emptied" (
  steps: AmendSteps,
) {
  set_time_limit(120s)
  with_correction_approved(() => {
    var droppers = Set<Text>()
    for number, step in steps {
      match step {
        :amend(patience, stop) => {
          expect_amend_truthful(run_for("amend ch", 1s + 1m * patience, stop))
        }
        :run(stop) => { _ = run_for("run ch", 1s, stop) }
        :hold_up(index, holdup) => holdup.start(sample.store_names[index])
        :misbehave(index, habits) => habits.start(sample.store_names[index])
        :mend(index) => mend(sample.store_names[index])
        :redraw(language, is_put_back) => {
          page = "{language.name}/1"
          write_file("ch/{page}.png", if is_put_back { "page {page}" } else { "draft {number}" })
        }
        :drop_orders(index) => {
          Peers.drop_schedules(sample.store_names[index])
          droppers.add(sample.store_names[index])
        }
        :pause(patience) => wait(1m * patience)
      }

      // Only the loss of a required language can postpone it.
      if read_file("ch/state/record.json")?.contains("postpone") == true {
        expect droppers.has("hondana") or (droppers.has("inkwell") and droppers.has("panels"))
        return
      }

      expect Peers.listings_emptied().all(listing => droppers.any(name => listing.ends_with(name)))
    }

    // No order has been forgotten, so while there's time they can all be put right.
    for name in sample.store_names { mend(name) }
    has_time = time_now() < "10:55"
    amended = run_command("amend ch")
    expect_amend_truthful(amended)
    if has_time {
      expect amended.exit_code == 0 or (amended.exit_code == 1 and droppers.size > 0)
    }
  })
}
