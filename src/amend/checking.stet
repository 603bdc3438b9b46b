// The check, in which amend asks the stores about the orders that are out.
import tasks
import ../evidence { store_confirmed }
import ../plan_file
import ../progress
import ../record { Order, Record }
import ../release { Release }
import ../storefront { Storefronts }
import ../timing
import ../verdicts { Verdict }
import ./ledger { Ledger }

pub data Checked {
  held_ids: Set<Text>,       // The store said that it has these orders.
  unchecked_ids: Set<Text>,  // It didn't vouch for these and their reviews, so each may be lost.
}

// Asks once about each order that's scheduled or pending, and its review. It reads no page.
pub fn check(release: Release, earlier: Record) -> Checked {
  claim Ledger.confirm never called
  claim every id in result.held_ids { store_confirmed(id) }

  plan = release.plan
  stores = release.stores.without_retries()
  asked = earlier.orders.filter(order => order.standing is :pending | :scheduled)
  findings = timing.until(plan, record.check_by(plan, asked, Clock.now()), () => {
    plan_file.until_changed(() => tasks.map(asked, order => ask_about(release, stores, order)))
  }) else []

  var held_ids = Set<Text>(), unchecked_ids = Set.of(asked.map(order => order.id))
  for finding in findings {
    if finding.is_held { held_ids.add(finding.id) }
    if finding.is_held and finding.is_approved { _ = unchecked_ids.swap_remove(finding.id) }
  }

  Checked { held_ids, unchecked_ids }
}

// What a store has vouched for. Neither is true of a call that got no answer.
data Finding { id: Text, is_held: Bool, is_approved: Bool }

fn ask_about(release: Release, stores: Storefronts, order: Order) -> Finding {
  claim if result.is_held { store_confirmed(result.id) }

  (is_held, is_approved) =
    tasks.all(() => check_order(release, stores, order), () => check_review(stores, order))
  Finding { id: order.id, is_held, is_approved }
}

// Returns whether the store said that it has the order.
fn check_order(release: Release, stores: Storefronts, order: Order) -> Bool {
  claim if result { store_confirmed(order.id) }

  listing = order.terms.listing
  match stores.look_up(order, release.plan) {
    :settled(:scheduled) => return true
    :settled(standing) => {
      progress.log("{listing}: {standing.describe()}")
      Ledger.lose(order.id, has_other_terms: false)
    }
    :other_terms => {
      progress.log("{listing}: the store holds other terms than it was given")
      Ledger.lose(order.id, has_other_terms: true)
    }
    :no_answer(reason) => progress.log("{listing}: the schedule couldn't be checked: {reason}")
  }

  false
}

// Returns whether the store said that it still approves the order's pages.
fn check_review(stores: Storefronts, order: Order) -> Bool {
  verdict = poll_review(stores, order)
  if verdict is :taken_back(why) { retract(order, why) }
  verdict is :still_approved
}

// ## Reviews, which the update polls too

// If only the license has grown, the order that counts stands or falls with the new one's review.
// So an answer about that review is judged as one about the order that counts.
pub fn poll_review(stores: Storefronts, order: Order) -> Verdict {
  claim before verdicts.verdict_on(_, asked) {
    asked.rests_on(order.terms.listing, order.terms.pages)
  }

  held = ledger.counting_on(order.terms.listing, order.terms.pages)
  verdicts.verdict_on(stores, held else order)
}

pub fn retract(order: Order, why: Text) {
  progress.log("{order.terms.listing}: the approval was taken back: {why}")
  Ledger.retract(order, why)
}
