// The withdraw command.
import io
import server/scenarios {
  Peers, checkpoint, remove_file, run_command, set_disk_fault, wait, write_file,
}
import ./helpers/expectations { expect_truthful }
import ./helpers/fake_stores
import ./helpers/sample { edit_release, write_release }
import ./helpers/saved_release { move_to_2020, with_two_orders }
import ./helpers/scene { everything, on_disk, time_now, wait_until, with_release, with_release_out }
import ./helpers/troubles { crash_while_waiting_for }

with scenarios, Peers = fake_stores.new()

// ## Withdrawing by hand

test "a release can be withdrawn, and scheduled again for the same moment" {
  with_release(() => {
    expect run_command("withdraw ch").exit_code == 0
    expect run_command("run ch").exit_code == 0

    withdrawal = run_command("withdraw ch")
    expect withdrawal.exit_code == 0 and Peers.will_publish().is_empty()
    expect withdrawal.stdout.starts_with("tide-42 is postponed: it was withdrawn by hand.")
    expect run_command("run ch").exit_code == 0 and Peers.will_publish() == everything
  })
}

test "past the earliest cutoff, it takes --force to split a release" {
  with_release(() => {
    expect run_command("run ch").exit_code == 0
    wait(151m)
    expect run_command("withdraw ch").exit_code == 2 and Peers.will_publish() == everything

    forced = run_command("withdraw ch --force")
    expect forced.exit_code == 3 and Peers.will_publish() == ["ja at hondana"]
    expect forced.stdout.contains("ja at hondana may publish in JP")
  })
}

test "after a crash too, it takes --force once a store is past its cutoff" {
  with_release(() => {
    crash_while_waiting_for("panels")
    wait_until("12:00:01")
    since = checkpoint()
    refused = run_command("withdraw ch")
    expect refused.exit_code == 2 and since.outgoing_calls("").is_empty()
    expect refused.stderr.contains("the cutoff for ja at hondana was 2027-03-01T12:00:00Z")

    forced = run_command("withdraw ch --force")
    expect forced.exit_code == 3 and Peers.will_publish() == ["ja at hondana"]
    expect_truthful(forced)
  })
}

test "up to the earliest cutoff, a withdrawal needs no --force" {
  was_killed = each(false, true)
  with_release(() => {
    if was_killed { crash_while_waiting_for("panels") } else { _ = run_command("run ch") }
    wait_until("11:59:59")
    expect run_command("withdraw ch").exit_code == 0 and Peers.will_publish().is_empty()
  })
}

test "the cutoff of a store that was left out doesn't call for --force" {
  with_release(() => {
    edit_release(`"cutoff": "30m"`, `"cutoff": "3h"`)
    Peers.add_quirk("panels", :refuses_schedules)
    expect run_command("run ch").exit_code == 0
    wait_until("11:30:00")
    expect run_command("withdraw ch").exit_code == 0 and Peers.will_publish().is_empty()
  })
}

test "a postponement's withdrawals are retried past a cutoff without --force" {
  with_release(() => {
    expect run_command("run ch").exit_code == 0
    Peers.add_quirk("hondana", :fails_withdrawals)
    expect run_command("withdraw ch").exit_code == 3 and time_now() == "12:00"

    wait(1m)
    since = checkpoint()
    expect run_command("withdraw ch").exit_code == 3
    expect since.outgoing_calls("DELETE").map(call => call.peer) == ["hondana"]
  })
}

test "nothing is withdrawn by hand unless the postponement can be saved" {
  with_release(() => {
    expect run_command("run ch").exit_code == 0
    set_disk_fault(:full)
    withdrawal = run_command("withdraw ch")
    expect withdrawal.exit_code == 2 and withdrawal.stderr.contains("nothing was withdrawn")
    expect Peers.will_publish() == everything
  })
}

test "a store that's taken out of the plan is still owed its withdrawal" {
  with_release(() => {
    expect run_command("run ch").exit_code == 0
    edit_release(`"name": "panels"`, `"name": "other"`)
    write_file("ch/tokens/other", "token")
    withdrawal = run_command("withdraw ch")
    expect withdrawal.exit_code == 3
      and withdrawal.stdout.contains("en at panels may publish in US")

    edit_release(`"name": "other"`, `"name": "panels"`)
    expect run_command("withdraw ch").exit_code == 0 and Peers.will_publish().is_empty()
  })
}

// ## Withdrawing without a token

test "withdraw takes down the other stores' orders when one's token is missing" {
  command = each("withdraw ch", "withdraw ch --force")
  with_release_out(() => {
    remove_file("ch/tokens/panels")
    expect run_command(command).exit_code == 3 and Peers.will_publish() == ["en at panels"]
  })
}

test "with no tokens, each withdrawal is reported as unconfirmed, and run still refuses" {
  with_two_orders(() => {
    for store in ["hondana", "inkwell"] { remove_file("ch/tokens/{store}") }
    withdrawal = run_command("withdraw ch")
    expect withdrawal.exit_code == 3
    expect withdrawal.stdout == """
      tide-42 is postponed: it was withdrawn by hand.

      TERRITORY  RELEASE TIME  WHERE
      JP         none          perhaps ja at hondana
      US         none          perhaps en at inkwell

      STORE    LANGUAGE  STATE
      hondana  ja        withdrawal unconfirmed
      inkwell  en        withdrawal unconfirmed

      UNCONFIRMED WITHDRAWALS
      ja at hondana may publish in JP at 2099-03-01T14:00:00Z
        id      a-hondana.ja
        cutoff  2099-03-01T12:00:00Z
        reason  the store's token can't be read
      en at inkwell may publish in US at 2099-03-01T14:00:00Z
        id      a-inkwell.en
        cutoff  2099-03-01T13:30:00Z
        reason  the store's token can't be read

      """

    refused = run_command("run ch")
    expect refused.exit_code == 2 and refused.stdout == "" and refused.stderr.contains("token")
  })
}

test "past a cutoff, withdraw needs --force even if that store's token is missing" {
  with_two_orders(() => {
    move_to_2020()
    remove_file("ch/tokens/hondana")
    refused = run_command("withdraw ch")
    expect refused.exit_code == 2 and refused.stdout == "" and refused.stderr.contains("--force")
  })
}

test "with nothing ever scheduled, withdraw needs no token" {
  with_two_orders(() => {
    remove_file("ch/state/record.json")
    remove_file("ch/tokens/inkwell")
    withdrawal = run_command("withdraw ch")
    expect withdrawal.exit_code == 0
    expect withdrawal.stdout == """
      tide-42 is postponed: nothing was ever scheduled.

      TERRITORY  RELEASE TIME  WHERE
      JP         none
      US         none

      STORE    LANGUAGE  STATE
      hondana  ja        not scheduled
      inkwell  en        not scheduled

      No unconfirmed withdrawals.

      """
  })
}

type BadToken = missing | empty | two_lines | not_text | folder

fn BadToken.give_to(self, store: Str) {
  path = "ch/tokens/{store}"
  match self {
    :missing => remove_file(path)
    :empty => write_file(path, "")
    :two_lines => write_file(path, "one\ntwo\n")
    :not_text => write_file(path, [0xff, 0])
    :folder => {
      remove_file(path)
      write_file("{path}/token", "t")
    }
  }
}

test "whichever tokens are unusable, withdraw takes down all the rest, and the others refuse" (
  tokens: [BadToken?; 3],
  is_panels_left_out: Bool,
) {
  set_time_limit(120s)
  with_release(() => {
    if is_panels_left_out { Peers.add_quirk("panels", :refuses_schedules) }
    expect run_command("run ch").exit_code == 0
    var shut_out = List<Text>()
    for index, store in sample.store_names {
      if tokens[index] is some(bad) {
        bad.give_to(store)
        shut_out.push(store)
      }
    }

    left = Peers.will_publish().filter(listing => shut_out.any(store => listing.ends_with(store)))
    since = checkpoint()
    if not shut_out.is_empty() {
      for command in ["run ch", "amend ch"] { expect run_command(command).exit_code == 2 }
      expect since.outgoing_calls("").is_empty()
    }

    withdrawal = run_command("withdraw ch")
    expect Peers.will_publish() == left and time_now() == "09:30"
    expect withdrawal.exit_code == if left.is_empty() { 0 } else { 3 }
    expect withdrawal.stdout.count("reason  the store's token can't be read\n") == left.size
    expect since.outgoing_calls("").all(call => not shut_out.has(call.peer))
    expect_truthful(withdrawal)

    on_disk(() => io.remove_tree("ch/tokens"))
    write_release()
    expect run_command("withdraw ch").exit_code == 0 and Peers.will_publish().is_empty()
  })
}
