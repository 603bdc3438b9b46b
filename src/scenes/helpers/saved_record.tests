// Writes and edits state/record.json. These types repeat the program's on purpose: they're the file
// as it's saved today, so a change that couldn't open such a file fails the scenes.
import codec
import json { Json }
import sha256
import time
import server/scenarios { read_file, write_file }

pub type Standing = unconfirmed(Text) | pending | scheduled | withdrawn
pub type Decision = undecided | go | incomplete(List<Text>) | postpone(Text)

pub data Listing { store: Text, language: Text }
pub data Terms { listing: Listing, pages: List<Text>, publish_at: Moment, territories: List<Text> }

pub data SavedOrder {
  id: Text,
  terms: Terms,
  url: Text,
  cutoff: Moment,
  standing: Standing = :scheduled,
  has_other_terms: Bool = false,
  retraction: Text? = none,
}

pub data SavedRecord { chapter: Text, decision: Decision, orders: List<SavedOrder> }

pub SavedOrder is Json { terms as "order" }
pub SavedRecord is Json { orders as "bookings" }

const file = "ch/state/record.json"

// Reads a date and a time in UTC, such as 2099-03-01T14:00.
pub fn utc(minute: Str) -> Moment { time.parse("{minute}:00Z") else panic("it's a moment") }

pub fn hash_of(page: Str) -> Text { codec.hex(sha256.sha256(page)) }

// An order for one page, whose text is the language's name. Its times are on 2099-03-01 in UTC.
pub fn saved_order(
  store: Str,
  language: Str,
  territories: [Text],
  publish_at: Str,
  cutoff: Str,
) -> SavedOrder {
  SavedOrder {
    id: "a-{store}.{language}",
    terms: Terms {
      listing: Listing { store, language },
      pages: [hash_of(language)],
      publish_at: utc("2099-03-01T{publish_at}"),
      territories,
    },
    url: "https://{store}.example/v1",
    cutoff: utc("2099-03-01T{cutoff}"),
  }
}

// Writes the record of a release that went ahead with these orders.
pub fn write_record(orders: [SavedOrder]) {
  write_file(file, json.encode(SavedRecord { chapter: "tide-42", decision: :go, orders }))
}

pub fn edit_record(change: fn(edit SavedRecord)) {
  text = read_file(file) else panic("there's a record")
  var record = json.decode_strict<SavedRecord>(text) catch e { panic("{e}") }
  change(edit record)
  write_file(file, json.encode(record))
}

pub fn edit_orders(change: fn(edit SavedOrder)) {
  edit_record(record => {
    for edit order in record.orders { change(edit order) }
  })
}

pub fn edit_order_at(store: Str, change: fn(edit SavedOrder)) {
  edit_record(record => {
    edit order = record.orders.first_where(saved => saved.terms.listing.store == store)
      else panic("the store has an order")
    change(edit order)
  })
}
