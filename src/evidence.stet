// The terms that several modules' claims use for what a command has heard, read and kept.
import ./readings
import ./record { Order }
import ./storefront { Storefronts }
import ./verdicts

// During this call, the store confirmed that it has withdrawn the order with this id.
pub spec fn store_withdrew(id: Text) -> Bool {
  any Storefronts.withdraw(_, asked) returned :settled(:withdrawn) { asked.id == id }
}

// Asked during this call, the store said that it has the order with this id.
pub spec fn store_has(id: Text) -> Bool {
  any Storefronts.look_up(_, asked) returned :settled(:scheduled) { asked.id == id }
}

// During this call, the store said that it has the order with this id, on that order's terms.
pub spec fn store_confirmed(id: Text) -> Bool {
  (any Storefronts.schedule(_, sent) returned :settled(:scheduled) { sent.id == id })
    or any Storefronts.look_up(_, asked) returned :settled(:scheduled) { asked.id == id }
}

pub spec fn is_same_order(earlier: Order, later: Order) -> Bool {
  later.id == earlier.id
    and later.terms == earlier.terms
    and later.url == earlier.url
    and later.retraction == earlier.retraction
}

// `later` has the same orders, revives no approval, and takes no order as newly withdrawn without
// the store's word.
pub spec fn forgets_nothing(earlier: [Order], later: [Order]) -> Bool {
  later.size == earlier.size and every index, order in earlier {
    later.get(index) is some(kept)
      and kept.id == order.id
      and kept.terms == order.terms
      and (order.retraction is none or kept.retraction is not none)
      and if kept.standing is :withdrawn {
        order.standing is :withdrawn or store_withdrew(order.id)
      }
  }
}

// Each order whose approval a poll found to be taken back during this call is marked as that.
pub spec fn heeds_polls(orders: [Order]) -> Bool {
  every verdicts.verdict_on(_, asked) returned verdict {
    verdict is not :taken_back(_)
      or any order in orders { order.id == asked.id and order.retraction is not none }
  }
}

// All that's scheduled has the pages that a reading found during this call.
pub spec fn has_pages_as_read(orders: [Order]) -> Bool {
  any readings.current_pages() returned current { record.has_pages(current, orders) }
}
