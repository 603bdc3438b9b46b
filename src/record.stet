// What the stores have been told in one attempt at a release, and what was decided.
import json { Json }
import ./plan { Listing, Name, Plan, Store }
import ./rules { CurrentPages, PageList, Terms }

// What's known of an order. Unless it's withdrawn, the store may publish.
pub type Standing =
  | unconfirmed(Text)  // It holds the reason.
  | absent             // The store said that it lacks the order, which may still be on its way.
  | pending            // `amend` is sending it, and has neither counted it nor given it up.
  | scheduled
  | withdrawn

const absent_reason = "the store has no such schedule"

// Why the order is neither scheduled nor withdrawn, unless it's still being sent.
pub table Standing.reason(self) -> Text? {
  :unconfirmed(reason)                 => reason
  :absent                              => absent_reason
  :pending or :scheduled or :withdrawn => none
}

pub table Standing.describe(self) -> Text {
  :unconfirmed(reason) => "unconfirmed: {reason}"
  :absent              => "unconfirmed: {absent_reason}"
  :pending             => "pending"
  :scheduled           => "scheduled"
  :withdrawn           => "withdrawn"
}

// A standing as record.json has it. The file has no case for `absent`.
pub type SavedStanding = unconfirmed(Text) | pending | scheduled | withdrawn

// This is part of the file's format, so it stays as it is if the message is reworded.
const saved_absent = SavedStanding.unconfirmed("the store has no such schedule")

pub Standing is StandIn {
  fn stand_in(self) -> SavedStanding {
    match self {
      :unconfirmed(reason) => :unconfirmed(reason)
      :absent => saved_absent
      :pending => :pending
      :scheduled => :scheduled
      :withdrawn => :withdrawn
    }
  }

  fn from_stand_in(take saved: SavedStanding) -> Standing? {
    if saved == saved_absent { return :absent }
    match saved {
      :unconfirmed(reason) => :unconfirmed(reason)
      :pending => :pending
      :scheduled => :scheduled
      :withdrawn => :withdrawn
    }
  }
}

// An instruction to a store to publish, which has been sent or is about to be.
pub data Order {
  id: Text,
  terms: Terms,
  url: Text,       // Only the store at this address can confirm a withdrawal.
  cutoff: Moment,  // As it was when the order was sent. It may since have been corrected.
  standing: Standing = :unconfirmed("the store hasn't answered"),
  has_other_terms: Bool = false,  // The store said that it scheduled something else.
  retraction: Text? = none,  // What the store said of its review, if it took its approval back.
}

pub Order is Json { terms as "order" }

// Whatever the store says from now on, this order doesn't count toward a release.
pub fn Order.is_ruled_out(self) -> Bool { @has_other_terms or @retraction is not none }

// Whether the review of these pages for this listing is the one that the order relies on.
pub fn Order.rests_on(self, listing: Listing, pages: PageList) -> Bool {
  @terms.listing == listing and @terms.pages == pages
}

pub fn Order.is_at(self, store: Store) -> Bool {
  store.name == @terms.listing.store and store.url.text() == @url
}

pub fn Order.is_at_any(self, stores: [Store]) -> Bool { stores.any(store => @is_at(store)) }

// It's too late by the record, or by the notice that the order's store now asks for.
pub spec fn is_past_cutoff(plan: Plan, order: Order, now: Moment) -> Bool {
  now > order.cutoff or any store in plan.stores {
    order.is_at(store) and now > order.terms.publish_at - store.cutoff.duration
  }
}

// The last moment at which a withdrawal is sure to be taken.
pub fn Order.cutoff_in(self, plan: Plan) -> Moment {
  claim every now: Moment { (now > result) == is_past_cutoff(plan, self, now) }

  var earliest = @cutoff
  for store in plan.stores {
    if @is_at(store) {
      earliest = min(earliest, @terms.publish_at - store.cutoff.duration)
    }
  }

  earliest
}

// How long before its own time the order had to be withdrawn, when it was sent.
pub fn Order.notice(self) -> Duration { @terms.publish_at - @cutoff }

pub type Decision =
  | undecided
  | go
  | incomplete(List<Name>)  // It went ahead, and these required languages now have no store.
  | postpone(Text)

// Whether what's scheduled is meant to be published.
pub fn Decision.is_going_on(self) -> Bool { self is :go | :incomplete(_) }

pub data Record { chapter: Name, decision: Decision = :undecided, orders: List<Order> = [] }

pub Record is Json {
  is_saved = true
  orders as "bookings"
}

// A store takes a withdrawn id as final, so each attempt needs an `attempt_id` of its own.
pub fn open(plan: Plan, all_terms: [Terms], attempt_id: Str) -> Record {
  claim result.orders.size == all_terms.size
  claim every index, terms in all_terms { result.orders[index].terms == terms }
  claim every order in result.orders { order.standing is :unconfirmed(_) }
  claim every order in result.orders {
    any store in plan.stores {
      store.name == order.terms.listing.store
        and order.cutoff == plan.time_of(store) - store.cutoff.duration
    }
  }

  Record {
    chapter: plan.chapter,
    orders: all_terms.map(terms => new_order(plan, terms, attempt_id)),
  }
}

fn new_order(plan: Plan, terms: Terms, attempt_id: Str) -> Order {
  store = plan.stores.first_where(store => store.name == terms.listing.store)
    else panic("an order's store is in the plan")
  id = id_for(terms.listing, attempt_id)
  Order { id, terms, url: "{store.url}", cutoff: plan.cutoff_of(store) }
}

pub fn id_for(listing: Listing, attempt_id: Str) -> Text {
  "{attempt_id}-{listing.store}.{listing.language}"
}

fn Record.scheduled_terms(self) -> List<Terms> {
  @orders.filter(order => order.standing is :scheduled).map(order => order.terms)
}

pub fn Record.has_scheduled(self, language: Name) -> Bool {
  @scheduled_terms().any(terms => terms.listing.language == language)
}

spec fn has_store_for(orders: [Order], language: Name) -> Bool {
  any order in orders {
    order.standing is :scheduled and order.terms.listing.language == language
  }
}

// The order went to the address that the plan gives for its store.
spec fn went_to_its_store(plan: Plan, order: Order) -> Bool {
  any store in plan.stores {
    store.name == order.terms.listing.store and store.url.text() == order.url
  }
}

// Every required language is scheduled, and all that's scheduled is on the plan's terms and at its
// addresses, with an approval that hasn't been seen to be taken back.
pub spec fn is_whole(plan: Plan, orders: [Order]) -> Bool {
  (every edition in plan.editions {
    if edition.required { has_store_for(orders, edition.language) }
  })
    and every order in orders {
      if order.standing is :scheduled {
        rules.is_agreed(plan, order.terms)
          and went_to_its_store(plan, order)
          and order.retraction is none
      }
    }
}

pub spec fn has_pages(current: CurrentPages, orders: [Order]) -> Bool {
  every order in orders {
    if order.standing is :scheduled {
      current.get(order.terms.listing.language) == some(order.terms.pages)
    }
  }
}

// Goes ahead with the stores that have confirmed, if they're enough.
pub fn Record.decide(edit self, plan: Plan, current: CurrentPages) {
  claim (@decision is :go) == every edition in plan.editions {
    if edition.required { has_store_for(@orders, edition.language) }
  }

  claim @decision is not :undecided
  claim if @decision is :go { is_whole(plan, @orders) and has_pages(current, @orders) }

  // An order counts exactly if its store confirmed it and kept its approval, and it's for its
  // store's address and time, its own territories and the current pages. None is dropped, or taken
  // to be withdrawn.
  claim @orders.size == old @orders.size
  claim every index, earlier in old @orders {
    @orders[index].id == earlier.id
      and @orders[index].terms == earlier.terms
      and @orders[index].retraction == earlier.retraction
      and (@orders[index].standing is :withdrawn) == (earlier.standing is :withdrawn)
      and (@orders[index].standing is :scheduled)
        == (earlier.standing is :scheduled
          and earlier.retraction is none
          and went_to_its_store(plan, earlier)
          and rules.still_holds(plan, current, earlier.terms))
  }

  for edit order in @orders {
    if order.standing is not :scheduled { continue }
    if order.retraction is not none {
      order.standing = :unconfirmed("the approval was taken back")
    } else if not order.is_at_any(plan.stores)
        or not rules.still_holds(plan, current, order.terms) {
      order.standing = :unconfirmed("the plan or the pages have changed")
    }
  }

  missing = rules.missing_languages(plan, @scheduled_terms())
  @decision = if missing.is_empty() { :go } else { :postpone(@why_missing(missing)) }
}

fn Record.why_missing(self, languages: [Name]) -> Text {
  lost = @orders
    .filter(order => order.retraction is not none and languages.has(order.terms.listing.language))
    .map(order => order.terms.listing.text())
  if lost.is_empty() {
    return "no store confirmed the schedule for {languages.join(", ")}"
  }

  "the approval of {lost.join(" and ")} was taken back"
}

// Whether what's scheduled is still a release that the plan and the pages call for, apart from the
// languages that it's already known to lack.
pub fn Record.fits(self, plan: Plan, current: CurrentPages) -> Bool {
  claim if @decision is not :incomplete(_) {
    result == (is_whole(plan, @orders) and has_pages(current, @orders))
  }

  claim if result {
    has_pages(current, @orders) and every order in @orders {
      if order.standing is :scheduled {
        rules.is_agreed(plan, order.terms)
          and went_to_its_store(plan, order)
          and order.retraction is none
      }
    }
  }

  all_terms = @scheduled_terms()
  all_terms.all(terms => rules.still_holds(plan, current, terms))
    and @orders.all(order => {
      order.standing is not :scheduled
        or (order.retraction is none and order.is_at_any(plan.stores))
    })
    and rules.missing_languages(plan, all_terms)
      .all(language => @decision is :incomplete(lacking) and lacking.has(language))
}

// Returns the stores that have a scheduled order, and have since been given another url.
pub fn Record.moved_stores(self, plan: Plan) -> List<Name> {
  plan.stores
    .filter(store => @orders.any(order => {
      order.standing is :scheduled
        and order.terms.listing.store == store.name
        and not order.is_at(store)
    }))
    .map(store => store.name)
}

// The record of a release that goes on with these orders, whether or not they make it whole.
pub fn going_on(plan: Plan, take orders: List<Order>) -> Record {
  claim result.orders == old orders and result.decision is :go | :incomplete(_)
  claim (result.decision is :go) == every edition in plan.editions {
    if edition.required { has_store_for(result.orders, edition.language) }
  }

  var latest = Record { chapter: plan.chapter, orders }
  missing = rules.missing_languages(plan, latest.scheduled_terms())
  latest.decision = if missing.is_empty() { :go } else { :incomplete(missing) }
  latest
}

// Whether the order is part of a release that's going ahead.
pub fn Decision.keeps(self, order: Order) -> Bool {
  @is_going_on() and order.standing is :scheduled
}

pub fn Decision.owes_withdrawal(self, order: Order) -> Bool {
  // After a postponement, only a store's confirmation settles an order.
  claim if self is :undecided | :postpone(_) { result == (order.standing is not :withdrawn) }

  not @keeps(order) and order.standing is not :withdrawn
}

pub fn Record.unconfirmed_withdrawals(self) -> List<Order> {
  claim every order in @orders {
    order.standing is :withdrawn
      or (@decision is :go | :incomplete(_) and order.standing is :scheduled)
      or result.has(order)
  }

  @orders.filter(order => @decision.owes_withdrawal(order))
}

// The earliest cutoff of all, whether it's a store's in the plan or an order's.
pub fn Record.earliest_cutoff(self, plan: Plan) -> Moment {
  claim result <= plan.earliest_cutoff()
  claim every order in @orders { result <= order.cutoff_in(plan) }
  claim result == plan.earliest_cutoff() or any order in @orders { result == order.cutoff_in(plan) }

  var earliest = plan.earliest_cutoff()
  for order in @orders { earliest = min(earliest, order.cutoff_in(plan)) }
  earliest
}

// Returns an order that's meant to publish and can no longer be withdrawn.
pub fn Record.first_missed_cutoff(self, plan: Plan, now: Moment) -> read Order? {
  // After a crash, any order may have arrived, whatever the record says of it.
  claim if @decision is :undecided {
    (result is none) == every order in @orders { not is_past_cutoff(plan, order, now) }
  }

  claim if @decision is :go | :incomplete(_) {
    (result is none) == every order in @orders {
      if order.standing is :pending | :scheduled { not is_past_cutoff(plan, order, now) }
    }
  }

  @orders.first_where(order => {
    is_meant = @decision is :undecided
      or (@decision.is_going_on() and order.standing is :pending | :scheduled)
    is_meant and now > order.cutoff_in(plan)
  })
}

// For all that's known, the store has this order and still approves it, and it's on the plan's
// terms.
spec fn may_count(plan: Plan, order: Order) -> Bool {
  order.standing is not :absent | :withdrawn
    and not order.has_other_terms
    and order.retraction is none
    and rules.is_agreed(plan, order.terms)
}

// The stores may have a whole release, and it's too late to withdraw a part of it.
pub spec fn is_too_late_to_postpone(plan: Plan, orders: [Order], now: Moment) -> Bool {
  (any order in orders { may_count(plan, order) and is_past_cutoff(plan, order, now) })
    and every edition in plan.editions {
      if edition.required {
        any order in orders {
          may_count(plan, order) and order.terms.listing.language == edition.language
        }
      }
    }
}

// Whether a postponement could break up a release that would otherwise come out whole.
pub fn Record.could_split(self, plan: Plan, now: Moment) -> Bool {
  claim result == is_too_late_to_postpone(plan, @orders, now)

  possible = @orders.filter(order => {
    order.standing is not :absent | :withdrawn
      and not order.is_ruled_out()
      and rules.fits_plan(plan, order.terms)
  })

  possible.any(order => now > order.cutoff_in(plan))
    and rules.missing_languages(plan, possible.map(order => order.terms)).is_empty()
}

// ## Amending

// Returns the change to the plan that only a withdrawal and a new run can follow, if there is one.
pub fn Record.obstacle_to_amending(self, plan: Plan) -> Text? {
  claim (result is none)
    == (not @is_for_another_moment(plan)
      and (every order in @orders {
        if order.standing is :scheduled {
          rules.is_agreed(plan, order.terms) and any store in plan.stores { order.is_at(store) }
        }
      })
      and every edition in plan.editions {
        if edition.required {
          any order in @orders { order.terms.listing.language == edition.language }
        }
      })

  // With no slots, it only lets a release through if it has an order for release_at.
  claim if result is none and every store in plan.stores { store.slot is none } {
    @orders.is_empty() or any order in @orders { order.terms.publish_at == plan.release_at }
  }

  if @is_for_another_moment(plan) { return "release_at has changed" }

  for order in @orders {
    terms = order.terms
    if order.standing is not :scheduled { continue }
    if not order.is_at_any(plan.stores) {
      return "{terms.listing} is scheduled, and that store is gone or has another url"
    }

    if not rules.is_for_stores_time(plan, terms) {
      return "{terms.listing} is scheduled for what's no longer that store's time"
    }

    if not rules.fits_plan(plan, terms) {
      return "{terms.listing} is scheduled outside its license"
    }
  }

  unordered = rules.missing_languages(plan, @orders.map(order => order.terms))
  if unordered.is_empty() { return none }
  "no store ever had an order for {unordered.join(", ")}"
}

// Whether the orders show that release_at has changed. It takes all of them, since any one may be
// from before its store gained or lost a slot.
fn Record.is_for_another_moment(self, plan: Plan) -> Bool {
  // It's never said of a release with an order that still fits.
  claim every order in @orders {
    if rules.is_agreed(plan, order.terms) { not result }
  }

  all_terms = @orders.map(order => order.terms)
  slotted = plan.stores.filter(store => store.slot is not none)
  all_terms.any(terms => slotted.all(store => store.name != terms.listing.store))
    and all_terms.all(terms => {
      terms.publish_at != plan.release_at and not rules.is_for_stores_time(plan, terms)
    })
}

// The cutoff that a new order for this language goes by. A correction only brings it forward, but
// it moves with the store's time.
pub fn Record.cutoff_for(self, plan: Plan, store: Store, language: Name) -> Moment {
  claim result <= plan.time_of(store) - store.cutoff.duration
  claim every order in @orders {
    if order.terms.listing.language == language and order.is_at(store) {
      result <= plan.time_of(store) - order.notice()
        and if order.terms.publish_at == plan.time_of(store) { result <= order.cutoff }
    }
  }

  var earliest = plan.cutoff_of(store)
  for order in @orders {
    if order.terms.listing.language == language and order.is_at(store) {
      earliest = min(earliest, plan.time_of(store) - order.notice())
    }
  }

  earliest
}

// Why a listing isn't up to date.
pub table Shortfall | words: Str {
  not_scheduled     | "not scheduled"
  old_pages         | "old pages"
  fewer_territories | "fewer territories"
  not_checked       | "not checked"
}

// Each listing that isn't up to date, in the plan's order, with the first reason that applies.
pub fn Record.shortfalls(
  self,
  plan: Plan,
  current: CurrentPages,
  unchecked_ids: Set<Text>,
) -> List<(Listing, Shortfall)> {
  // Nothing is listed only if every listing has a checked order that's all that it should be.
  claim if result.is_empty() {
    every listing in plan.listings() {
      any order in @orders {
        order.terms.listing == listing
          and order.standing is :scheduled
          and current.get(listing.language) == some(order.terms.pages)
          and rules.names_whole_license(plan, order.terms)
          and not unchecked_ids.has(order.id)
      }
    }
  }

  plan.listings().filter_map(listing => {
    (listing, try @shortfall_of(listing, plan, current, unchecked_ids))
  })
}

fn Record.shortfall_of(
  self,
  listing: Listing,
  plan: Plan,
  current: CurrentPages,
  unchecked_ids: Set<Text>,
) -> Shortfall? {
  order = @orders.first_where(held => @decision.keeps(held) and held.terms.listing == listing)
    else return :not_scheduled
  if order.shortfall(plan, current.get(listing.language)) is some(shortfall) { return shortfall }
  if unchecked_ids.has(order.id) { :not_checked } else { none }
}

// Returns none if the order has its language's current pages and its store's whole license.
pub fn Order.shortfall(self, plan: Plan, current: PageList?) -> Shortfall? {
  if current != some(@terms.pages) { return :old_pages }
  if rules.has_whole_license(plan, @terms) { none } else { :fewer_territories }
}

// When the check of these orders is due, if it starts at `now`. That's in time to postpone before
// the next of their cutoffs.
pub fn check_by(plan: Plan, orders: [Order], now: Moment) -> Moment {
  claim every order in orders {
    if now <= order.cutoff_in(plan) { result <= order.cutoff_in(plan) }
  }

  cutoffs = orders.map(order => order.cutoff_in(plan))
  next = cutoffs.filter(cutoff => now <= cutoff).min() else plan.release_at
  plan.recover_by(next, now)
}
