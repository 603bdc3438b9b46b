// Words what the commands print.
import time
import tzdata
import unicode
import ./plan { Listing, Name, Plan }
import ./record { Order, Record, Shortfall }

pub fn utc(moment: Moment) -> Text { "{time.Timestamp.of(moment)}" }

pub fn timeline(plan: Plan, now: Moment) -> Text {
  var rows: List<List<Text>> = [["STORE", "LANGUAGES", "LEAD TIME", "START BY", "WITHDRAW BY"]]
  for store in plan.stores {
    var row: List<Text> = [
      store.name,
      store.licenses.keys().join(" "),
      time.format_duration(store.lead_time()),
      utc(plan.latest_start(store)),
      utc(plan.cutoff_of(store)),
    ]
    if now > plan.latest_start(store) { row.push("late") }
    rows.push(row)
  }

  var deadlines: List<List<Text>> = [
    ["Reviews close", utc(plan.reviews_close())],
    ["Decision due", utc(plan.decide_by())],
    ["Earliest cutoff", utc(plan.earliest_cutoff())],
    ["Release", utc(plan.release_at)],
  ]
  for store in plan.stores {
    if plan.time_of(store) != plan.release_at {
      deadlines.push(["Release at {store.name}", utc(plan.time_of(store))])
    }
  }

  "{unicode.format_table(rows, [])}\n{unicode.format_table(deadlines, [])}"
}

// `reviews` says how far each listing's review got, if this run asked. `edited` is the plan that
// release.json gives by now, which may have corrected a cutoff.
pub fn outcome(
  plan: Plan,
  record: Record,
  reviews: Map<Listing, Text>,
  edited: Plan? = none,
  shortfalls: [(Listing, Shortfall)] = [],
) -> Text {
  sections: List<Text> = [
    headline(plan, record),
    territory_table(plan, record),
    listing_table(plan, record, reviews),
    retraction_table(record),
    shortfall_table(shortfalls),
    withdrawal_table(edited else plan, record),
  ]
  sections.filter(section => not section.is_empty()).join("\n")
}

pub fn headline(plan: Plan, record: Record) -> Text {
  match record.decision {
    :go => "{record.chapter} goes ahead at {utc(plan.release_at)}.\n"
    :incomplete(missing) => "{record.chapter} is incomplete: no store has {missing.join(", ")}.\n"
    :postpone(reason) => "{record.chapter} is postponed: {reason}.\n"
    :undecided => panic("a run decides before it reports")
  }
}

fn territory_table(plan: Plan, record: Record) -> Text {
  kept = record.orders.filter(order => record.decision.keeps(order))
  doubtful = record.unconfirmed_withdrawals()

  var rows: List<List<Text>> = [["TERRITORY", "RELEASE TIME", "WHERE"]]
  for territory, zone_name in plan.territories {
    zone = tzdata.load(zone_name) else panic("a ZoneName names a zone")
    var when: Text = "none", places = List<Text>()
    sure = releases_in(territory, kept)
    if sure.map(((_, moment)) => moment).min() is some(earliest) {
      when = zone.format("%F %T %Z", earliest)
      places = sure.map(((listing, moment)) => with_delay(listing, moment - earliest))
    }

    places += releases_in(territory, doubtful).map(((listing, _)) => "perhaps {listing}")
    rows.push(
      if places.is_empty() { [territory, when] } else { [territory, when, places.join(", ")] }
    )
  }

  unicode.format_table(rows, [])
}

fn releases_in(territory: Name, orders: [Order]) -> List<(Listing, Moment)> {
  orders
    .filter(order => order.terms.territories.has(territory))
    .map(order => (order.terms.listing, order.terms.publish_at))
}

fn with_delay(listing: Listing, delay: Duration) -> Text {
  if delay == 0s { listing.text() } else { "{listing} (+{time.format_duration(delay)})" }
}

fn listing_table(plan: Plan, record: Record, reviews: Map<Listing, Text>) -> Text {
  var states = Map<Listing, Text>()
  for listing in plan.listings() { states[listing] = reviews.get(listing) else "not scheduled" }
  for listing, orders in record.orders.group_by(order => order.terms.listing) {
    states[listing] = if orders.any(order => record.decision.keeps(order)) {
      "scheduled"
    } else if orders.all(order => order.standing is :withdrawn) {
      "withdrawn"
    } else {
      "withdrawal unconfirmed"
    }
  }

  var rows: List<List<Text>> = [["STORE", "LANGUAGE", "STATE"]]
  for listing, state in states { rows.push([listing.store, listing.language, state]) }
  unicode.format_table(rows, [])
}

fn retraction_table(record: Record) -> Text {
  var rows = List<List<Text>>()
  for order in record.orders {
    if order.retraction is some(why) { rows.push([order.terms.listing.text(), why]) }
  }

  if rows.is_empty() { "" } else { "APPROVALS TAKEN BACK\n{unicode.format_table(rows, [])}" }
}

fn shortfall_table(shortfalls: [(Listing, Shortfall)]) -> Text {
  var rows = List<List<Text>>()
  for (listing, shortfall) in shortfalls { rows.push([listing.text(), shortfall.words]) }
  if rows.is_empty() { "" } else { "NOT UP TO DATE\n{unicode.format_table(rows, [])}" }
}

// This has what a person needs in order to take it up with the store.
fn withdrawal_table(plan: Plan, record: Record) -> Text {
  orders = record.unconfirmed_withdrawals()
  if orders.is_empty() { return "No unconfirmed withdrawals.\n" }

  var text = "UNCONFIRMED WITHDRAWALS\n"
  for order in orders {
    terms = order.terms
    risk = if order.has_other_terms {
      "may publish on terms that it wasn't given"
    } else {
      "may publish in {terms.territories.join(" ")} at {utc(terms.publish_at)}"
    }

    cutoff = order.cutoff_in(plan)
    var rows: List<List<Text>> = [["  id", order.id], ["  cutoff", utc(cutoff)]]
    if order.standing.reason() is some(reason) { rows.push(["  reason", reason]) }
    text.add("{terms.listing} {risk}\n{unicode.format_table(rows, [])}")
  }

  text
}
