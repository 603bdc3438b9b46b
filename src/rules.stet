// Decides what the stores may be told. Nothing here reads a file, a clock or the network.
import ./plan { Listing, Name, Plan, Store, is_on_slot }

// The SHA-256 hash of each page in hex, in reading order.
pub type PageList = List<Text>

// Each language's pages as they are now. A language whose pages can't all be read is left out.
pub type CurrentPages = Map<Name, PageList>

// A store's word that it has reviewed these pages and accepts them.
pub data Approval { listing: Listing, pages: PageList }

// An instruction to a store to publish.
pub data Order { listing: Listing, pages: PageList, publish_at: Moment, territories: List<Name> }

// The order is for its own store's time, and names only territories in that store's license.
pub spec fn is_agreed(plan: Plan, order: Order) -> Bool {
  any store in plan.stores {
    store.name == order.listing.store
      and order.publish_at == plan.time_of(store)
      and store.licenses.get(order.listing.language) is some(licensed)
      and every territory in order.territories { licensed.has(territory) }
  }
}

// However its time was worked out, the order isn't early, and is on any slot that its store has.
pub spec fn is_safely_timed(plan: Plan, order: Order) -> Bool {
  order.publish_at >= plan.release_at and any store in plan.stores {
    store.name == order.listing.store and match store.slot {
      none => order.publish_at == plan.release_at
      some(slot) => if plan.has_days_to_spare() { is_on_slot(order.publish_at, slot) }
    }
  }
}

// The order is for the current pages, and its own store approved exactly those.
pub spec fn is_approved(current: CurrentPages, approvals: [Approval], order: Order) -> Bool {
  current.get(order.listing.language) == some(order.pages) and any approval in approvals {
    approval.listing == order.listing and approval.pages == order.pages
  }
}

spec fn is_usable(store: Store, current: CurrentPages, approval: Approval) -> Bool {
  approval.listing.store == store.name
    and store.licenses.has(approval.listing.language)
    and current.get(approval.listing.language) == some(approval.pages)
}

pub spec fn has_every_required_language(plan: Plan, orders: [Order]) -> Bool {
  every edition in plan.editions {
    if edition.required {
      any order in orders { order.listing.language == edition.language }
    }
  }
}

// Returns none unless the approval is of the current pages, by a store that's licensed for them.
fn order_for(plan: Plan, current: CurrentPages, approval: Approval) -> Order? {
  listing = approval.listing
  if current.get(listing.language) != some(approval.pages) { return none }

  store = try plan.stores.first_where(store => {
    store.name == listing.store and store.licenses.has(listing.language)
  })

  territories = try store.licenses.get(listing.language)
  Order { listing, pages: approval.pages, publish_at: plan.time_of(store), territories }
}

// Returns an order for each listing whose store has approved the current pages.
pub fn approved_orders(plan: Plan, current: CurrentPages, approvals: [Approval]) -> List<Order> {
  claim every order in result { is_agreed(plan, order) }
  claim every order in result { is_safely_timed(plan, order) }
  claim every order in result { is_approved(current, approvals, order) }

  // An order has its store's whole license, so no territory is left out.
  claim every order in result {
    any store in plan.stores {
      store.name == order.listing.store
        and store.licenses.get(order.listing.language) == some(order.territories)
    }
  }

  // No store that's ready is left out.
  claim every store in plan.stores {
    every approval in approvals {
      if is_usable(store, current, approval) {
        any order in result { order.listing == approval.listing }
      }
    }
  }

  approvals.filter_map(approval => order_for(plan, current, approval))
}

// Returns the required languages that none of the orders is for.
pub fn missing_languages(plan: Plan, orders: [Order]) -> List<Name> {
  claim result.is_empty() == has_every_required_language(plan, orders)

  var missing = List<Name>()
  for edition in plan.editions {
    if edition.required and not orders.any(order => order.listing.language == edition.language) {
      missing.push(edition.language)
    }
  }

  missing
}

// Whether an order that was sent earlier is still one that the plan and the pages call for.
pub fn still_holds(plan: Plan, current: CurrentPages, order: Order) -> Bool {
  claim result
    == (is_agreed(plan, order) and current.get(order.listing.language) == some(order.pages))

  has_agreed_terms(plan, order) and current.get(order.listing.language) == some(order.pages)
}

pub fn has_agreed_terms(plan: Plan, order: Order) -> Bool {
  claim result == is_agreed(plan, order)

  plan.stores.any(store => {
    store.name == order.listing.store
      and order.publish_at == plan.time_of(store)
      and store.licenses.get(order.listing.language) is some(licensed)
      and order.territories.all(territory => licensed.has(territory))
  })
}

pub fn is_for_stores_time(plan: Plan, order: Order) -> Bool {
  plan.stores.any(store => {
    store.name == order.listing.store and order.publish_at == plan.time_of(store)
  })
}

// The order names every territory in its store's license.
pub spec fn names_whole_license(plan: Plan, order: Order) -> Bool {
  any store in plan.stores {
    store.name == order.listing.store
      and store.licenses.get(order.listing.language) is some(licensed)
      and every territory in licensed { order.territories.has(territory) }
  }
}

pub fn has_whole_license(plan: Plan, order: Order) -> Bool {
  claim result == names_whole_license(plan, order)

  plan.stores.any(store => {
    store.name == order.listing.store
      and store.licenses.get(order.listing.language) is some(licensed)
      and licensed.all(territory => order.territories.has(territory))
  })
}
