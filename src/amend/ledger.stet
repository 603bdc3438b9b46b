// The orders of a release that's being amended, as all of the amendment's tasks see them.
import tasks
import ../plan { Listing, Plan }
import ../record { Order, Record, Standing }
import ../rules { PageList }

// What the ledger holds.
pub type Entries {
  orders: Map<Text, Order>,      // By id.
  held_back: Set<Text> = Set(),  // The old orders whose replacement isn't saved yet.
  postponement: Text? = none,    // It holds the reason.
  is_closed: Bool = false,       // No more withdrawals will become owed.
}
  // No order is dropped or altered, and none counts again once it has been given up or lost.
  claim every method {
    every id, earlier in old @orders {
      @orders.get(id) is some(later)
        and later.id == earlier.id
        and later.terms == earlier.terms
        and if later.standing is :pending | :scheduled { earlier.standing is :pending | :scheduled }
    }
  }

  // Short of a postponement, an order that isn't lost only stops counting in favor of another.
  claim every method except [lose, retract] {
    @postponement is not none or every _, earlier in old @orders {
      if earlier.standing is :scheduled {
        any _, later in @orders {
          later.standing is :scheduled and later.terms.listing == earlier.terms.listing
        }
      }
    }
  }

  // Only `confirm` makes an order count.
  claim every method except [confirm] {
    every id, later in @orders {
      if later.standing is :scheduled { (old @orders).get(id)?.standing == some(:scheduled) }
    }
  }

pub shared port Ledger = Entries {
  add,
  confirm,
  give_up,
  counting,
  lose,
  retract,
  postpone,
  close,
  has_closed,
  owed,
  is_holding_back,
  note_saved,
  note_withdrawal,
  to_record,
}

// Wakes the tasks that are waiting for a withdrawal to become owed.
pub const changed = tasks.Notify.new()

pub fn open(earlier: Record) -> Entries {
  Entries { orders: Map.of(earlier.orders, order => (order.id, order)) }
}

// Enters a new order, which doesn't count until it's confirmed.
pub fn Entries.add(edit self, order: Order) {
  if @orders.has(order.id) { panic("a listing gets one new order") }
  @orders[order.id] = Order { ..order, standing: :pending }
}

// The store has confirmed this new order, so it takes the old one's place, unless it has already
// been given up.
pub fn Entries.confirm(edit self, id: Text) {
  claim every other, later in @orders {
    if other != id and later.standing is :scheduled { (old @orders).get(other) == some(later) }
  }

  confirmed = copy @orders.get(id) else panic("the order is in the ledger")
  if confirmed.standing is not :pending { return }

  for other_id, edit order in @orders {
    if other_id == id {
      order.standing = :scheduled
    } else if order.standing is :scheduled and order.terms.listing == confirmed.terms.listing {
      order.standing = :unconfirmed("it was replaced, and the store hasn't been asked")
      @held_back.add(other_id)
    }
  }
}

// This new order will never count. `found` has the last that was heard of it.
pub fn Entries.give_up(edit self, found: Order) {
  edit order = @orders.get(found.id) else panic("the order is in the ledger")
  if order.standing is not :pending { return }
  order.has_other_terms = found.has_other_terms
  order.standing = match found.standing {
    :pending | :scheduled => :unconfirmed("it wasn't confirmed in time")
    :unconfirmed(_) | :absent | :withdrawn => found.standing
  }

  changed.wake_all()
}

// Returns the order that counts for this listing.
pub fn Entries.counting(self, listing: Listing) -> Order? {
  claim if result is some(held) {
    held.standing is :scheduled and held.terms.listing == listing
  }

  for _, order in @orders {
    if order.standing is :scheduled and order.terms.listing == listing { return order }
  }

  none
}

// The store doesn't hold this order as it was given, so it stops counting.
pub fn Entries.lose(edit self, id: Text, has_other_terms: Bool) {
  claim every other: Text {
    other == id or @orders.get(other) == (old @orders).get(other)
  }

  edit order = @orders.get(id) else panic("the order is in the ledger")
  if has_other_terms { order.has_other_terms = true }
  if order.standing is :pending | :scheduled {
    order.standing = if has_other_terms { :unconfirmed("other terms") } else { :absent }
  }

  changed.wake_all()
}

// The store has taken back the approval that this order rests on. So it stops counting, and so does
// any other order for the same pages at that store.
pub fn Entries.retract(edit self, retracted: Order, why: Text) {
  claim every id, earlier in old @orders {
    @orders.get(id) == some(earlier)
      or id == retracted.id
      or (earlier.terms.listing == retracted.terms.listing
        and earlier.terms.pages == retracted.terms.pages)
  }

  for id, edit order in @orders {
    is_live = order.standing is :pending | :scheduled
    has_same_review = order.rests_on(retracted.terms.listing, retracted.terms.pages)
    if id == retracted.id or (is_live and has_same_review) {
      order.retraction = why
      if is_live { order.standing = :unconfirmed("the approval was taken back") }
    }
  }

  changed.wake_all()
}

pub fn Entries.postpone(edit self, reason: Text) {
  @postponement = reason
  changed.wake_all()
}

pub fn Entries.close(edit self) {
  @is_closed = true
  changed.wake_all()
}

pub fn Entries.has_closed(self) -> Bool { @is_closed }

// Returns the order with this id, if it's to be withdrawn now.
pub fn Entries.owed(self, id: Text) -> Order? {
  // Short of a postponement, that's never one that counts.
  claim if result is some(order) {
    @orders.get(id) == some(order)
      and (@postponement is not none or order.standing is :unconfirmed(_) | :absent)
  }

  order = try @orders.get(id)
  if order.standing is :withdrawn { return none }
  if @postponement is not none { return order }
  if order.standing is :unconfirmed(_) | :absent and not @held_back.has(id) { order } else { none }
}

pub fn Entries.is_holding_back(self) -> Bool { not @held_back.is_empty() }

// An old order is only withdrawn once the record has stopped counting it. Otherwise the next
// command could take it to be there still, and give up the new one.
pub fn Entries.note_saved(edit self, saved: Record) {
  for order in saved.orders {
    if order.standing is not :scheduled { _ = @held_back.swap_remove(order.id) }
  }

  changed.wake_all()
}

pub fn Entries.note_withdrawal(edit self, id: Text, standing: Standing) {
  edit order = @orders.get(id) else panic("the order is in the ledger")
  if standing is :pending | :scheduled or (order.standing is :scheduled and @postponement is none) {
    panic("only an order that was owed a withdrawal has been asked for one")
  }

  order.standing = standing
}

pub fn Entries.to_record(self, plan: Plan) -> Record {
  claim every _, order in @orders { result.orders.has(order) }
  claim if @postponement is none {
    result.decision is :go | :incomplete(_)
      and (result.decision is :go) == every edition in plan.editions {
        if edition.required {
          any _, order in @orders {
            order.standing is :scheduled and order.terms.listing.language == edition.language
          }
        }
      }
  }

  // New orders come in no particular order, and the report follows the record.
  var places = Map<Listing, Int>()
  for place, listing in plan.listings() { places[listing] = place }
  orders = @orders.values().sorted_by(order => places.get(order.terms.listing) else places.size)

  var latest = record.going_on(plan, orders)
  if @postponement is some(reason) { latest.decision = :postpone(reason) }
  latest
}

// ## Questions about the order that counts

// Returns the order that counts for this listing, if it rests on the review of these pages.
pub fn counting_on(listing: Listing, page_list: PageList) -> Order? {
  held = try Ledger.counting(listing)
  if held.rests_on(listing, page_list) { held } else { none }
}

pub fn is_up_to_date(plan: Plan, listing: Listing, current: PageList?) -> Bool {
  Ledger.counting(listing) is some(held) and held.shortfall(plan, current) is none
}
