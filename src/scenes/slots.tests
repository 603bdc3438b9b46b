// Stores that only publish on a slot.
import server/scenarios {
  Behavior, CommandResult, Peers, checkpoint, read_file, run_command, set_peer_behavior, write_file,
}
import ./helpers/amending { kill_amend_as_panels_joins, new_ja, with_panels_left_out }
import ./helpers/edits { give_slot }
import ./helpers/expectations { expect_amend_truthful, expect_refused }
import ./helpers/fake_stores
import ./helpers/sample { edit_release }
import ./helpers/saved_record { Decision, Standing, edit_order_at, edit_orders }
import ./helpers/saved_release { with_slotted_orders, with_slotted_plan, with_unreachable_stores }
import ./helpers/scene { everything, time_now, wait_until, with_release }
import ./helpers/troubles { crash_while_waiting_for }

with scenarios, Peers = fake_stores.new()

// ## Planning and running

fn remove_banca() {
  text = read_file("ch/release.json") else panic("it was written")
  (others, _) = text.cut_text(`{"name": "banca"`)
  write_file("ch/release.json", others.trim_end().trim_suffix(",") + "]}")
}

test "plan shows each store's own time, and counts its cutoff back from that" {
  with_slotted_plan(() => {
    expect run_command("plan ch") == CommandResult {
      stdout: """
        STORE    LANGUAGES  LEAD TIME  START BY              WITHDRAW BY
        hondana  ja         24h10m0s   2099-02-28T10:25:00Z  2099-03-01T11:40:00Z
        inkwell  en         6h5m0s     2099-03-01T04:30:00Z  2099-03-01T13:30:00Z
        banca    en         1h5m0s     2099-03-01T09:30:00Z  2099-03-01T10:45:00Z

        Reviews close       2099-03-01T10:35:00Z
        Decision due        2099-03-01T10:40:00Z
        Earliest cutoff     2099-03-01T10:45:00Z
        Release             2099-03-01T13:40:00Z
        Release at inkwell  2099-03-01T14:00:00Z
        Release at banca    2099-03-01T13:45:00Z

        """,
    }
  })
}

test "slots count from midnight UTC, and a store that has one at release_at gets no row" {
  with_slotted_plan(() => {
    remove_banca()
    edit_release("22:40:00+09:00", "18:30:00+05:30")
    edit_release(`"slot": "1h"`, `"slot": "90m"`)
    edit_release(`"cutoff": "2h"`, `"cutoff": "2h", "slot": "1h"`)
    expect run_command("plan ch") == CommandResult {
      stdout: """
        STORE    LANGUAGES  LEAD TIME  START BY              WITHDRAW BY
        hondana  ja         24h10m0s   2099-02-28T10:40:00Z  2099-03-01T11:00:00Z
        inkwell  en         6h5m0s     2099-03-01T04:45:00Z  2099-03-01T13:00:00Z

        Reviews close       2099-03-01T10:50:00Z
        Decision due        2099-03-01T10:55:00Z
        Earliest cutoff     2099-03-01T11:00:00Z
        Release             2099-03-01T13:00:00Z
        Release at inkwell  2099-03-01T13:30:00Z

        """,
    }
  })
}

test "a slot may be on the next day, but the earliest cutoff is never later than release_at" {
  with_slotted_plan(() => {
    remove_banca()
    edit_release("22:40:00+09:00", "23:30:00Z")
    edit_release(`"30m", "slot": "1h"`, `"20m", "slot": "1d"`)
    edit_release(`"cutoff": "2h"`, `"cutoff": "10m", "slot": "1h"`)
    expect run_command("plan ch") == CommandResult {
      stdout: """
        STORE    LANGUAGES  LEAD TIME  START BY              WITHDRAW BY
        hondana  ja         24h10m0s   2099-02-28T23:10:00Z  2099-03-01T23:50:00Z
        inkwell  en         6h5m0s     2099-03-01T17:15:00Z  2099-03-01T23:40:00Z

        Reviews close       2099-03-01T23:20:00Z
        Decision due        2099-03-01T23:25:00Z
        Earliest cutoff     2099-03-01T23:30:00Z
        Release             2099-03-01T23:30:00Z
        Release at hondana  2099-03-02T00:00:00Z
        Release at inkwell  2099-03-02T00:00:00Z

        """,
    }
  })
}

test "a slot that isn't a whole number of minutes that divides a day is refused" {
  slot = each(`"7m"`, `"90s"`, `"30s"`, `"0m"`, `"-30m"`, `"2d"`, `"hourly"`, "30")
  with_slotted_plan(() => {
    edit_release(`"15m"`, slot)
    refused = run_command("plan ch")
    expect refused.exit_code == 2 and refused.stdout == "" and refused.stderr.contains("slot")
  })
}

test "a release_at so late that no slot follows it is refused" {
  with_slotted_plan(() => {
    edit_release("2099-03-01T22:40:00+09:00", "+020237-04-25T10:45:00.000001Z")
    refused = run_command("plan ch")
    expect refused.exit_code == 2 and refused.stderr.contains("inkwell has a slot")
  })
}

// Moves the sample release to this hour and minute in UTC. inkwell only publishes on the hour, and
// panels on the half hour, though release.json doesn't say so yet.
fn with_release_at(time_of_day: Str, story: fn()) {
  with_release(() => {
    edit_release("23:00:00+09:00", "{time_of_day}:00Z")
    Peers.agree_on("2027-03-01T{time_of_day}:00Z")
    Peers.publish_every("inkwell", 1h)
    Peers.publish_every("panels", 30m)
    story()
  })
}

// The same, with both slots in release.json.
fn with_slots_at(time_of_day: Str, story: fn()) {
  with_release_at(time_of_day, () => {
    give_slot("inkwell", "1h")
    give_slot("panels", "30m")
    story()
  })
}

test "each store is scheduled for its next slot, even if an earlier one is nearer" {
  (release_at, at_inkwell, at_panels) = each(
    ("13:00", "13:00", "13:00"),
    ("13:01", "14:00", "13:30"),
    ("13:30", "14:00", "13:30"),
    ("13:40", "14:00", "14:00"),
  )

  with_slots_at(release_at, () => {
    expect run_command("run ch").exit_code == 0 and Peers.will_publish() == everything
    expect Peers.times_at("hondana") == [release_at]
    expect Peers.times_at("inkwell") == [at_inkwell, at_inkwell]
    expect Peers.times_at("panels") == [at_panels]
  })
}

test "withdraw goes by the cutoff before a store's slot, even once that slot is edited" {
  is_in_time = each(true, false)
  with_slots_at("13:10", () => {
    Peers.publish_every("hondana", 1h)
    give_slot("hondana", "60m")
    expect run_command("run ch").exit_code == 0
    edit_release(`"60m"`, each(`"60m"`, `"10m"`, `"1d"`))
    wait_until(if is_in_time { "11:59:00" } else { "12:00:01" })
    expect run_command("withdraw ch").exit_code == if is_in_time { 0 } else { 2 }
    expect Peers.will_publish() == if is_in_time { [] } else { everything }
  })
}

test "after a crash, an order only counts if it's still for its store's time" {
  is_moved = each(false, true)
  with_slots_at("13:40", () => {
    crash_while_waiting_for("inkwell")
    slot = if is_moved { 15m } else { 1h }
    edit_release(`"slot": "30m"`, "\"slot\": \"{slot}\"")
    Peers.publish_every("panels", slot)
    since = checkpoint()
    expect run_command("run ch").exit_code == 0
    expect since.outgoing_calls("PUT /releases").size == if is_moved { 4 } else { 0 }
    expect Peers.times_at("panels") == [if is_moved { "13:45" } else { "14:00" }]
  })
}

test "a territory's time is its earliest order's, and a later listing says by how much" {
  with_slotted_orders(() => {
    run = run_command("run ch")
    expect run.exit_code == 0
    expect run.stdout == """
      tide-42 goes ahead at 2099-03-01T13:40:00Z.

      TERRITORY  RELEASE TIME             WHERE
      JP         2099-03-01 22:40:00 JST  ja at hondana, en at inkwell (+20m0s)
      US         2099-03-01 09:00:00 EST  en at inkwell
      FR         2099-03-01 14:45:00 CET  en at inkwell (+15m0s), en at banca

      STORE    LANGUAGE  STATE
      hondana  ja        scheduled
      inkwell  en        scheduled
      banca    en        scheduled

      No unconfirmed withdrawals.

      """
  })
}

test "run refuses a saved release only if a new slot moves a scheduled order's time" {
  (slot, is_moved) = each((`"15m"`, true), ("null", true), (`"1d"`, true), (`"30m"`, false))
  with_slotted_orders(() => {
    edit_release(`"slot": "1h"`, "\"slot\": {slot}")
    run = run_command("run ch")
    expect run.exit_code == if is_moved { 2 } else { 0 }
    expect run.stderr.contains("release.json or the pages have changed") == is_moved
  })
}

// ## Amending

test "amend refuses a scheduled order that's no longer for its store's time" {
  (from, to) = each(
    (`"slot": "1h"`, `"slot": "15m"`),
    (`, "slot": "1h"`, ""),
    (`"cutoff": "2h"`, `"cutoff": "2h", "slot": "1h"`),
    ("22:40", "22:41"),
  )

  with_slotted_orders(() => {
    edit_release(from, to)
    expect_refused("amend ch", "no longer that store's time, which can't be amended. Use withdraw")
  })
}

test "with no slots, amend refuses a new release_at even if nothing is scheduled" {
  standing: Standing = each(:scheduled, :pending, :withdrawn)
  with_unreachable_stores(() => {
    edit_orders(order => order.standing = standing)
    edit_release("T23:00", each("T22:40", "T23:20"))
    expect_refused("amend ch", "release_at has changed")
  })
}

test "a withdrawn order for another time doesn't stand in amend's way" {
  with_slotted_orders(() => {
    edit_release(`"3h"`, `"30000d"`)
    edit_order_at("banca", order => {
      order.terms.publish_at -= 5m
      order.cutoff -= 5m
      order.standing = :withdrawn
    })

    amended = run_command("amend ch")
    expect amended.exit_code == 5
    expect amended.stdout == """
      tide-42 goes ahead at 2099-03-01T13:40:00Z.

      TERRITORY  RELEASE TIME             WHERE
      JP         2099-03-01 22:40:00 JST  ja at hondana, en at inkwell (+20m0s)
      US         2099-03-01 09:00:00 EST  en at inkwell
      FR         2099-03-01 15:00:00 CET  en at inkwell

      STORE    LANGUAGE  STATE
      hondana  ja        scheduled
      inkwell  en        scheduled
      banca    en        withdrawn

      NOT UP TO DATE
      ja at hondana  not checked
      en at inkwell  not checked
      en at banca    not scheduled

      No unconfirmed withdrawals.

      """
  })
}

// The release has gone ahead for 13:10 without inkwell, which refused that time.
fn with_time_refused(story: fn()) {
  with_release_at("13:10", () => {
    Peers.publish_every("panels", 1m)
    expect run_command("run ch").exit_code == 0
    expect Peers.will_publish() == ["en at panels", "ja at hondana"]
    story()
  })
}

test "a store that refused its order can be given a slot and join" {
  with_time_refused(() => {
    give_slot("inkwell", "1h")
    amended = run_command("amend ch")
    expect amended.exit_code == 0 and Peers.times_at("inkwell") == ["14:00", "14:00"]
    expect amended.stdout.contains("08:10:00 EST  en at inkwell (+50m0s), en at panels\n")
    expect run_command("run ch").stdout == amended.stdout
  })
}

test "a store that refused its slot too can lose it, or be given another" {
  is_mended = each(true, false)
  with_time_refused(() => {
    give_slot("inkwell", "30m")
    expect run_command("amend ch").exit_code == 5

    edit_release(`"slot": "30m", `, if is_mended { `"slot": "1h", ` } else { "" })
    write_file("ch/ja/1.png", "corrected")
    expect run_command("amend ch").exit_code == if is_mended { 0 } else { 5 }
    expect Peers.holds("hondana", "ja") == new_ja
    expect Peers.times_at("inkwell") == if is_mended { ["14:00", "14:00"] } else { [] }
  })
}

test "a corrected page's new order is for its store's time too" {
  with_slots_at("13:10", () => {
    expect run_command("run ch").exit_code == 0
    write_file("ch/en/1.png", "corrected")
    expect run_command("amend ch").exit_code == 0
    expect Peers.holds("panels", "en") == ["corrected in US"]
    expect Peers.times_at("panels") == ["13:30"] and Peers.times_at("inkwell") == ["14:00", "14:00"]
  })
}

test "an order that a kill left is replaced if its store has since been given a slot" {
  with_panels_left_out(() => {
    kill_amend_as_panels_joins()
    give_slot("panels", "45m")
    Peers.publish_every("panels", 45m)
    expect run_command("amend ch").exit_code == 0 and Peers.times_at("panels") == ["14:15"]
  })
}

test "a store that's given a slot joins by the cutoff before it, with the longest notice it has had" {
  (cutoff, start, is_in_time) = each(
    ("1h", "12:49:50", true),  // The refused order's cutoff was at 12:10.
    ("1h", "12:50:00", false),
    ("10m", "12:49:50", true),
    ("10m", "12:50:00", false),
    ("61m", "12:49:50", false),
  )

  with_time_refused(() => {
    edit_release(`"1h"`, "\"{cutoff}\"")
    give_slot("inkwell", "1h")
    wait_until(start)
    expect run_command("amend ch").exit_code == if is_in_time { 0 } else { 5 }
    expect Peers.times_at("inkwell") == if is_in_time { ["14:00", "14:00"] } else { [] }
    expect read_file("ch/state/record.json")?.contains("T13:00:00") == is_in_time
  })
}

test "past release_at, a silent store still doesn't hold a postponement past a cutoff" {
  with_release(() => {
    for store in sample.store_names {
      give_slot(store, "1d")
      Peers.publish_every(store, 24h)
    }

    expect run_command("run ch").exit_code == 0
    Peers.drop_schedules("hondana")
    set_peer_behavior("panels", Behavior { path: "/submissions", response: :stall })
    wait_until("22:59:52")
    amended = run_command("amend ch")
    expect amended.exit_code == 1 and Peers.will_publish().is_empty()
  })
}

test "whatever fails as a store joins on its slot, the next amend leaves it just that time" {
  set_time_limit(120s)
  with_time_refused(() => {
    give_slot("inkwell", "1h")
    expect_amend_truthful(simulate(() => run_command("amend ch")))

    had_time = time_now() < "12:45"
    amended = run_command("amend ch")
    expect_amend_truthful(amended)
    if had_time {
      expect amended.exit_code == 0 and Peers.times_at("inkwell") == ["14:00", "14:00"]
    }
  })
}
