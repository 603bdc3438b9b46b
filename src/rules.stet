// Decides what the stores may be told. Nothing here reads a file, a clock or the network.
import ./plan { Listing, Name, Plan, Store, is_on_slot }

// The SHA-256 hash of each page in hex, in reading order.
pub type PageList = List<Text>

// Each language's pages as they are now. A language whose pages can't all be read is left out.
pub type CurrentPages = Map<Name, PageList>

// A store's word that it has reviewed these pages and accepts them.
pub data Approval { listing: Listing, pages: PageList }

// What an order tells a store to publish, when and where.
pub data Terms { listing: Listing, pages: PageList, publish_at: Moment, territories: List<Name> }

// The order is for its own store's time, and names only territories in that store's license.
pub spec fn is_agreed(plan: Plan, terms: Terms) -> Bool {
  any store in plan.stores {
    store.name == terms.listing.store
      and terms.publish_at == plan.time_of(store)
      and store.licenses.get(terms.listing.language) is some(licensed)
      and every territory in terms.territories { licensed.has(territory) }
  }
}

// However its time was worked out, the order isn't early, and is on any slot that its store has.
pub spec fn is_safely_timed(plan: Plan, terms: Terms) -> Bool {
  terms.publish_at >= plan.release_at and any store in plan.stores {
    store.name == terms.listing.store and match store.slot {
      none => terms.publish_at == plan.release_at
      some(slot) => if plan.has_days_to_spare() { is_on_slot(terms.publish_at, slot) }
    }
  }
}

// The order is for the current pages, and its own store approved exactly those.
pub spec fn is_approved(current: CurrentPages, approvals: [Approval], terms: Terms) -> Bool {
  current.get(terms.listing.language) == some(terms.pages) and any approval in approvals {
    approval.listing == terms.listing and approval.pages == terms.pages
  }
}

spec fn is_usable(store: Store, current: CurrentPages, approval: Approval) -> Bool {
  approval.listing.store == store.name
    and store.licenses.has(approval.listing.language)
    and current.get(approval.listing.language) == some(approval.pages)
}

pub spec fn has_every_required_language(plan: Plan, all_terms: [Terms]) -> Bool {
  every edition in plan.editions {
    if edition.required {
      any terms in all_terms { terms.listing.language == edition.language }
    }
  }
}

// Returns none unless the approval is of the current pages, by a store that's licensed for them.
fn terms_for(plan: Plan, current: CurrentPages, approval: Approval) -> Terms? {
  listing = approval.listing
  if current.get(listing.language) != some(approval.pages) { return none }

  store = try plan.stores.first_where(store => {
    store.name == listing.store and store.licenses.has(listing.language)
  })

  territories = try store.licenses.get(listing.language)
  Terms { listing, pages: approval.pages, publish_at: plan.time_of(store), territories }
}

// Returns the terms of an order for each listing whose store has approved the current pages.
pub fn approved_terms(plan: Plan, current: CurrentPages, approvals: [Approval]) -> List<Terms> {
  claim every terms in result { is_agreed(plan, terms) }
  claim every terms in result { is_safely_timed(plan, terms) }
  claim every terms in result { is_approved(current, approvals, terms) }

  // An order has its store's whole license, so no territory is left out.
  claim every terms in result {
    any store in plan.stores {
      store.name == terms.listing.store
        and store.licenses.get(terms.listing.language) == some(terms.territories)
    }
  }

  // No store that's ready is left out.
  claim every store in plan.stores {
    every approval in approvals {
      if is_usable(store, current, approval) {
        any terms in result { terms.listing == approval.listing }
      }
    }
  }

  approvals.filter_map(approval => terms_for(plan, current, approval))
}

// Returns the required languages that none of these terms are for.
pub fn missing_languages(plan: Plan, all_terms: [Terms]) -> List<Name> {
  claim result.is_empty() == has_every_required_language(plan, all_terms)

  var missing = List<Name>()
  for edition in plan.editions {
    if edition.required and not all_terms.any(terms => terms.listing.language == edition.language) {
      missing.push(edition.language)
    }
  }

  missing
}

// Whether an order that was sent earlier is still one that the plan and the pages call for.
pub fn still_holds(plan: Plan, current: CurrentPages, terms: Terms) -> Bool {
  claim result
    == (is_agreed(plan, terms) and current.get(terms.listing.language) == some(terms.pages))

  fits_plan(plan, terms) and current.get(terms.listing.language) == some(terms.pages)
}

pub fn fits_plan(plan: Plan, terms: Terms) -> Bool {
  claim result == is_agreed(plan, terms)

  plan.stores.any(store => {
    store.name == terms.listing.store
      and terms.publish_at == plan.time_of(store)
      and store.licenses.get(terms.listing.language) is some(licensed)
      and terms.territories.all(territory => licensed.has(territory))
  })
}

pub fn is_for_stores_time(plan: Plan, terms: Terms) -> Bool {
  plan.stores.any(store => {
    store.name == terms.listing.store and terms.publish_at == plan.time_of(store)
  })
}

// The order names every territory in its store's license.
pub spec fn names_whole_license(plan: Plan, terms: Terms) -> Bool {
  any store in plan.stores {
    store.name == terms.listing.store
      and store.licenses.get(terms.listing.language) is some(licensed)
      and every territory in licensed { terms.territories.has(territory) }
  }
}

pub fn has_whole_license(plan: Plan, terms: Terms) -> Bool {
  claim result == names_whole_license(plan, terms)

  plan.stores.any(store => {
    store.name == terms.listing.store
      and store.licenses.get(terms.listing.language) is some(licensed)
      and licensed.all(territory => terms.territories.has(territory))
  })
}
