// Each command, on a folder that was left on an earlier day.
import server/scenarios { Peers, remove_file, run_command }
import ./helpers/expectations { expect_refused }
import ./helpers/fake_stores
import ./helpers/sample { edit_release }
import ./helpers/saved_record { Decision, SavedOrder, edit_order_at, edit_record, hash_of }
import ./helpers/saved_release { move_to_2020, with_two_orders }

with scenarios, Peers = fake_stores.new()

test "plan marks a release whose day has passed as late" {
  with_two_orders(() => {
    move_to_2020()
    edit_release(`"10m", "review_delay": "1d"`, `"5m", "review_delay": "6h"`)
    edit_release(`"chapter"`, `"margin": "20m", "chapter"`)
    remove_file("ch/en.png")
    planned = run_command("plan ch")
    expect planned.exit_code == 0 and planned.stderr.contains("en isn't ready")
    expect planned.stdout == """
      STORE    LANGUAGES  LEAD TIME  START BY              WITHDRAW BY
      hondana  ja         6h5m0s     2020-03-01T05:15:00Z  2020-03-01T12:00:00Z  late
      inkwell  en         6h5m0s     2020-03-01T05:15:00Z  2020-03-01T13:30:00Z  late

      Reviews close    2020-03-01T11:20:00Z
      Decision due     2020-03-01T11:40:00Z
      Earliest cutoff  2020-03-01T12:00:00Z
      Release          2020-03-01T14:00:00Z

      """
  })
}

test "a first run on a day that has passed says when the reviews closed" {
  with_two_orders(() => {
    move_to_2020()
    remove_file("ch/state/record.json")
    run = run_command("run ch")
    expect run.exit_code == 1
    expect run.stdout == """
      tide-42 is postponed: the reviews closed at 2020-03-01T11:50:00Z.

      TERRITORY  RELEASE TIME  WHERE
      JP         none
      US         none

      STORE    LANGUAGE  STATE
      hondana  ja        not scheduled
      inkwell  en        not scheduled

      No unconfirmed withdrawals.

      """
  })
}

test "withdraw refuses another chapter's record" {
  with_two_orders(() => {
    edit_release("tide-42", "tide-43")
    expect_refused("withdraw ch", "this folder is for tide-42")
  })
}

test "run refuses a record with an order that amend was still sending" {
  with_two_orders(() => {
    edit_record(record => {
      var new_order = SavedOrder { ..record.orders[0], id: "b-hondana.ja", standing: :pending }
      new_order.terms.pages = [hash_of("corrected")]
      record.orders.insert(1, new_order)
    })

    expect_refused("run ch", "cut short")
  })
}

test "an incomplete release is reported again, with the approval that was taken back" {
  with_two_orders(() => {
    edit_record(record => record.decision = :incomplete(["ja"]))
    edit_order_at("hondana", order => {
      order.standing = :withdrawn
      order.retraction = "rejected: a second look"
    })

    run = run_command("run ch")
    expect run.exit_code == 5
    expect run.stdout == """
      tide-42 is incomplete: no store has ja.

      TERRITORY  RELEASE TIME             WHERE
      JP         none
      US         2099-03-01 09:00:00 EST  en at inkwell

      STORE    LANGUAGE  STATE
      hondana  ja        withdrawn
      inkwell  en        scheduled

      APPROVALS TAKEN BACK
      ja at hondana  rejected: a second look

      No unconfirmed withdrawals.

      """
  })
}

test "a postponement still reports an order on other terms, long after its cutoff" {
  with_two_orders(() => {
    move_to_2020()
    for store in ["hondana", "inkwell"] { remove_file("ch/tokens/{store}") }
    edit_record(record => {
      record.decision = :postpone("no store confirmed the schedule for ja")
      record.orders[0].standing = :unconfirmed("other terms")
      record.orders[0].has_other_terms = true
      record.orders[1].standing = :withdrawn
    })

    withdrawal = run_command("withdraw ch")
    expect withdrawal.exit_code == 3
    expect withdrawal.stdout == """
      tide-42 is postponed: no store confirmed the schedule for ja.

      TERRITORY  RELEASE TIME  WHERE
      JP         none          perhaps ja at hondana
      US         none

      STORE    LANGUAGE  STATE
      hondana  ja        withdrawal unconfirmed
      inkwell  en        withdrawn

      UNCONFIRMED WITHDRAWALS
      ja at hondana may publish on terms that it wasn't given
        id      a-hondana.ja
        cutoff  2020-03-01T12:00:00Z
        reason  the store's token can't be read

      """
  })
}
