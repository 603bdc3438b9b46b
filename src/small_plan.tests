// A plan for the tests that need no machine.
import ./plan { Edition, Listing, Name, Plan, Span, Store }
import ./record { Record, Standing }
import ./rules { Approval, CurrentPages, PageList }

pub const moment = Moment.from_seconds(1_800_000_000)

fn store(name: Name, licenses: [(Name, List<Name>)]) -> Store {
  hour = Span { duration: 1h }
  Store {
    name,
    url: "https://store.example",
    upload_time: hour,
    review_delay: hour,
    cutoff: hour,
    licenses: Map.of(licenses, ((language, territories)) => (language, territories)),
  }
}

pub fn two_stores() -> Plan {
  Plan {
    chapter: "tide-42",
    release_at: moment,
    territories: Map.of_pairs([
      ("JP", "Asia/Tokyo"),
      ("US", "America/Los_Angeles"),
      ("GB", "Europe/London"),
      ("IE", "Europe/Dublin"),
    ]),
    editions: [
      Edition { language: "ja", required: true, pages: ["ja.png"] },
      Edition { language: "en", required: true, pages: ["en.png"] },
      Edition { language: "fr", required: false, pages: ["fr.png"] },
    ],
    stores: [store("a", [("ja", ["JP"]), ("en", ["US"])]), store("b", [("en", ["GB", "IE"])])],
  }
}

pub fn current_pages() -> CurrentPages { Map.of_pairs([("ja", ["j"]), ("en", ["1", "2"])]) }

pub fn approval(store_name: Name, language: Name, pages: PageList) -> Approval {
  Approval { listing: Listing { store: store_name, language }, pages }
}

// The orders are for ja at a, en at a, and en at b.
pub fn record_with(standings: [Standing]) -> Record {
  approvals = [
    approval("a", "ja", ["j"]),
    approval("a", "en", ["1", "2"]),
    approval("b", "en", ["1", "2"]),
  ]
  approved = rules.approved_terms(two_stores(), current_pages(), approvals)
  var opened = record.open(two_stores(), approved, "first")
  for index, standing in standings { opened.orders[index].standing = standing }
  opened
}
