// A cutoff that's corrected once orders are out.
import server/scenarios { Peers, read_file, run_command, set_peer, start_command, wait }
import ./helpers/expectations { expect_postponed_by_edit }
import ./helpers/fake_stores
import ./helpers/sample { edit_release }
import ./helpers/saved_record { edit_order_at, edit_orders, edit_record, utc }
import ./helpers/saved_release { two_orders_report, with_two_orders }
import ./helpers/scene {
  everything, finish, finish_reviews, moment_of, time_now, wait_for_orders, wait_until,
  with_release,
}
import ./helpers/troubles { Holdup, break_schedules, crash_while_waiting_for }

with scenarios, Peers = fake_stores.new()

test "a cutoff that's corrected to one that has passed calls for --force" {
  with_release(() => {
    edit_release(`"cutoff": "2h"`, `"cutoff": "20m"`)
    expect run_command("run ch").exit_code == 0
    wait_until("12:30:00")
    edit_release(`"cutoff": "20m"`, `"cutoff": "2h"`)

    saved = read_file("ch/state/record.json")
    refused = run_command("withdraw ch")
    expect Peers.will_publish() == everything and read_file("ch/state/record.json") == saved
    expect refused.exit_code == 2 and refused.stdout == "" and refused.stderr.contains("--force")
    expect refused.stderr.contains("the cutoff for ja at hondana was 2027-03-01T12:00:00Z")
  })
}

// hondana's real cutoff is at 12:00. release.json has that either before or after its correction.
type Correction = lengthened | shortened

type AroundNoon = Int where -30 <= it < 30  // In minutes.

fn Correction.make_after(self, send_orders: fn()) {
  (right, wrong) = (`"cutoff": "2h"`, `"cutoff": "20m"`)
  if self is :lengthened { edit_release(right, wrong) }
  send_orders()
  if self is :lengthened { edit_release(wrong, right) } else { edit_release(right, wrong) }
}

test "however a cutoff is corrected, withdraw takes down all of a release or none" (
  correction: Correction,
  minutes: AroundNoon,
  was_killed: Bool,
  new_date: Bool?,  // Whether it's a later one.
) {
  set_time_limit(120s)
  with_release(() => {
    correction.make_after(() => {
      if was_killed { crash_while_waiting_for("panels") } else { _ = run_command("run ch") }
    })

    if new_date is some(is_later) {
      edit_release("T23:00", if is_later { "T23:59" } else { "T20:00" })
    }

    wait(moment_of("12:00:30") + 1m * minutes - Clock.now())
    scheduled = Peers.will_publish()
    withdrawal = run_command("withdraw ch")
    if minutes < 0 {
      expect withdrawal.exit_code == 0 and Peers.will_publish().is_empty()
    } else {
      expect withdrawal.exit_code == 2 and Peers.will_publish() == scheduled
      expect withdrawal.stderr.contains("the cutoff for ja at hondana was 2027-03-01T12:00:00Z")
      expect run_command("withdraw ch --force").stdout.contains("cutoff  2027-03-01T12:00:00Z")
    }
  })
}

test "however a cutoff is corrected, a run in doubt postpones before it and never after" (
  correction: Correction,
  minutes: AroundNoon,
  holdup: Holdup,
) {
  set_time_limit(120s)
  with_release(() => {
    correction.make_after(() => crash_while_waiting_for("panels"))
    wait(moment_of("12:00:30") + 1m * minutes - Clock.now())
    holdup.start("hondana")
    process = start_command("run ch")
    if minutes < 0 {
      wait_until("11:59:59")
      expect process.stderr().contains("is postponed")

      // A store that acts late does so on its withdrawal too.
      expect Peers.will_publish() == if holdup is :acts_late { [] } else { ["ja at hondana"] }
    } else {
      expect process.wait_for_exit(31s) == 2 and Peers.will_publish().size == 3
    }

    process.signal(:kill)
  })
}

test "a cutoff that's corrected while orders are out postpones before it and never after" (
  minutes: AroundNoon,
) {
  set_time_limit(120s)
  with_release(() => {
    finish_reviews()
    edit_release(`"cutoff": "2h"`, `"cutoff": "20m"`)
    break_schedules("panels", :status(500))
    wait(moment_of("11:50:30") + 1m * minutes - Clock.now())
    process = start_command("run ch")
    wait(1m)
    edit_release(`"cutoff": "20m"`, `"cutoff": "2h"`)
    set_peer("panels", :ok)

    // It sees the change at its next poll, which is 30 seconds after noon if `minutes` is 0.
    run = finish(process)
    if minutes < 0 { return expect_postponed_by_edit(run) }
    expect run.exit_code == 2 and Peers.will_publish().size == 3
    expect run_command("run ch").exit_code == 0 and Peers.will_publish().size == 3
  })
}

test "the report gives a cutoff that was corrected during the run" {
  was_decided = each(false, true)
  with_release(() => {
    Peers.add_quirk("panels", :fails_withdrawals)
    if was_decided {
      Peers.add_quirk("panels", :refuses_schedules)
    } else {
      break_schedules("panels", :status(500))
    }

    process = start_command("run ch")
    wait_for_orders()
    edit_release(`"cutoff": "30m"`, `"cutoff": "45m"`)
    expect finish(process).stdout.contains("cutoff  2027-03-01T13:15:00Z")
  })
}

test "a withdrawal is retried until the recorded cutoff, however that's corrected" {
  (correction, end) = each((Correction.lengthened, "13:40"), (Correction.shortened, "12:00"))
  with_release(() => {
    correction.make_after(() => { _ = run_command("run ch") })
    Peers.add_quirk("hondana", :fails_withdrawals)
    expect run_command("withdraw ch").exit_code == 3 and time_now() == end
  })
}

test "withdraw goes by the earlier of the recorded cutoff and the corrected one" {
  case = each(0..4)
  with_two_orders(() => {
    if case == 0 {
      edit_order_at("hondana", order => order.cutoff = utc("2017-01-10T14:00"))
    } else {
      edit_release(`"2h"`, `"30000d"`)
    }

    if case == 2 { edit_release("2099", "2199") }
    if case == 3 {
      edit_record(record => record.decision = :undecided)
      edit_orders(order => order.standing = :unconfirmed("the store hasn't answered"))
    }

    refused = run_command("withdraw ch")
    expect refused.exit_code == 2 and refused.stdout == ""
    expect refused.stderr.contains("2017-01-10T14:00:00Z") and refused.stderr.contains("--force")
  })
}

test "a corrected cutoff doesn't keep a saved release from being reported again" {
  with_two_orders(() => {
    edit_release(`"2h"`, `"30000d"`)
    run = run_command("run ch")
    expect run.exit_code == 0
    expect run.stdout == two_orders_report(has_france: false) + "\nNo unconfirmed withdrawals.\n"
  })
}

test "the cutoff of a store with a new url isn't that of its old orders" {
  with_two_orders(() => {
    edit_release(`"2h"`, `"30000d"`)
    edit_release("/v1", "/v2")
    withdrawal = run_command("withdraw ch")
    expect withdrawal.exit_code == 3
    expect withdrawal.stdout == """
      tide-42 is postponed: it was withdrawn by hand.

      TERRITORY  RELEASE TIME  WHERE
      JP         none          perhaps ja at hondana
      US         none          perhaps en at inkwell

      STORE    LANGUAGE  STATE
      hondana  ja        withdrawal unconfirmed
      inkwell  en        withdrawal unconfirmed

      UNCONFIRMED WITHDRAWALS
      ja at hondana may publish in JP at 2099-03-01T14:00:00Z
        id      a-hondana.ja
        cutoff  2099-03-01T12:00:00Z
        reason  the store's url in release.json has changed
      en at inkwell may publish in US at 2099-03-01T14:00:00Z
        id      a-inkwell.en
        cutoff  2099-03-01T13:30:00Z
        reason  the store's url in release.json has changed

      """
  })
}
