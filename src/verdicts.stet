// Polls the review that an order rests on, since its store may take the approval back.
import ./plan { Plan }
import ./record { Order }
import ./staging { said_approved }
import ./storefront { Storefronts }
import ./timing

pub type Verdict = still_approved | taken_back(Text) | no_answer

// Any review but an approval of just the order's pages takes it back. A poll that fails doesn't,
// and nor does one that finds no review once the store may have published.
spec fn keeps_approval(order: Order) -> Bool {
  after Storefronts.review(_, _, _) returned review {
    (review is some(:approved(reviewed)) and reviewed.pages == order.terms.pages)
      or (review is none and timing.may_have_published(order) returned true)
  }
}

pub fn verdict_on(stores: Storefronts, order: Order) -> Verdict {
  claim before Storefronts.review(_, listing, page_list) {
    listing == order.terms.listing and page_list == order.terms.pages
  }

  claim if result is :still_approved { said_approved(order.terms.listing, order.terms.pages) }

  claim (result is not :taken_back(_)) == keeps_approval(order)

  // A missing review never takes down an order that its store may have published.
  claim if result is :taken_back(_) {
    after Storefronts.review(_, _, _) returned none {
      timing.may_have_published(order) returned false
    }
  }

  if not stores.can_call(order) { return :no_answer }
  review = stores.review(order.terms.listing, order.terms.pages) catch _ { return :no_answer }
  if review is none and timing.may_have_published(order) { return :no_answer }

  state = staging.state_of(review)
  if state == :approved(order.terms.pages) { return :still_approved }
  :taken_back(state.why_unapproved())
}

// Polls now and then after each pause, until the store takes its approval back. Returns what the
// store said, or none if it's canceled first.
pub fn await_retraction(plan: Plan, deadline: Moment, poll: fn() -> Verdict) -> Text? {
  loop {
    if poll() is :taken_back(why) { return why }
    if not timing.await_poll(plan, deadline) { return none }
  }
}
