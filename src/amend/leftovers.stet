// Decides what becomes of each leftover, which is an order that a killed amend was still sending.
import tasks
import ../plan { Edition, Plan }
import ../readings { Readings }
import ../record { Order, Record }
import ../release { Release }
import ../rules
import ./ledger { Ledger }
import ./saving { save_if_holding_back }

type Fate =
  | counts     // Its listing has no other order.
  | contested  // It counts unless the old order is up to date again, which depends on the pages.
  | unwanted   // It's withdrawn, and its listing is updated afresh.

// `is_held` is whether its store has just said that it has the order. One that the check found to
// have lost its approval has already stopped being pending, so the ledger won't count it.
fn fate_of(plan: Plan, leftover: Order, is_held: Bool) -> Fate {
  if not is_held or not rules.fits_plan(plan, leftover.terms) { return :unwanted }
  if Ledger.counting(leftover.terms.listing) is none { :counts } else { :contested }
}

// The leftovers that stay pending until amend knows that it isn't postponing.
pub data Leftovers { contested: List<Order> = [], unwanted: List<Order> = [] }

pub spec fn Leftovers.may_count(self, id: Text) -> Bool {
  any leftover in @contested { leftover.id == id }
}

// Counts those that need nothing more, so that the release isn't postponed for want of them.
// Returns the rest.
pub fn sort_out(plan: Plan, earlier: Record, held_ids: Set<Text>) -> Leftovers {
  claim before Ledger.confirm(id) { held_ids.has(id) }
  claim every leftover in result.contested { held_ids.has(leftover.id) }

  var rest = Leftovers {}
  for order in earlier.orders {
    if order.standing is not :pending { continue }
    match fate_of(plan, order, held_ids.has(order.id)) {
      :counts => Ledger.confirm(order.id)
      :contested => rest.contested.push(order)
      :unwanted => rest.unwanted.push(order)
    }
  }

  rest
}

// Until this is called, their cutoffs can keep amend from postponing, as their stores may have
// them.
pub fn Leftovers.give_up_unwanted(self) {
  for leftover in @unwanted { Ledger.give_up(leftover) }
}

// This takes one language, so that a slow page holds up no other.
pub fn Leftovers.settle_contested(self, release: Release, edition: Edition) {
  claim before Ledger.confirm(id) { @may_count(id) }

  plan = release.plan
  own = @contested.filter(leftover => leftover.terms.listing.language == edition.language)
  if own.is_empty() { return }

  // This reading has to outlast a signal, so it's kept apart from those that the update shares.
  time_left = record.check_by(plan, own, Clock.now()) - Clock.now()
  current = with Readings = readings.unlogged() {
    tasks.uncanceled(time_left, () => readings.read_once(release.folder, [edition]))
    readings.pages_of(edition.language)
  }

  for leftover in own {
    if ledger.is_up_to_date(plan, leftover.terms.listing, current) {
      Ledger.give_up(leftover)
    } else {
      Ledger.confirm(leftover.id)
    }
  }

  save_if_holding_back(release)
}
