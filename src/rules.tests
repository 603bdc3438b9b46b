import ./plan { Edition, Span }

const moment = Moment.from_seconds(1_800_000_000)

fn store(name: Name, licenses: [(Name, List<Name>)]) -> Store {
  hour = Span { duration: 1h }
  Store {
    name,
    url: "https://store.example",
    upload_time: hour,
    review_delay: hour,
    cutoff: hour,
    licenses: Map.of(licenses, ((language, territories)) => (language, territories)),
  }
}

fn two_stores() -> Plan {
  Plan {
    chapter: "tide-42",
    release_at: moment,
    territories: Map(),
    editions: [
      Edition { language: "ja", required: true, pages: ["ja.png"] },
      Edition { language: "en", required: true, pages: ["en.png"] },
      Edition { language: "fr", required: false, pages: ["fr.png"] },
    ],
    stores: [store("a", [("ja", ["JP"]), ("en", ["US"])]), store("b", [("en", ["GB", "IE"])])],
  }
}

fn current_pages() -> CurrentPages { Map.of_pairs([("ja", ["j"]), ("en", ["1", "2"])]) }

fn approval(store_name: Name, language: Name, pages: PageList) -> Approval {
  Approval { listing: Listing { store: store_name, language }, pages }
}

test "an approval becomes an order for that store's own territories" {
  expect approved_orders(two_stores(), current_pages(), [approval("b", "en", ["1", "2"])]) == [
    Order {
      listing: Listing { store: "b", language: "en" },
      pages: ["1", "2"],
      publish_at: moment,
      territories: ["GB", "IE"],
    },
  ]
}

test "an approval of any other page list counts for nothing" {
  others: List<PageList> = [["2", "1"], ["1"], ["1", "2", "2"], ["1", "3"], ["j"], []]
  for pages in others {
    expect approved_orders(two_stores(), current_pages(), [approval("b", "en", pages)]).is_empty()
  }
}

test "an approval from a store without the license counts for nothing" {
  approvals = [approval("b", "ja", ["j"]), approval("c", "ja", ["j"])]
  expect approved_orders(two_stores(), current_pages(), approvals).is_empty()
}

test "two stores for one language don't make up for another, and an optional one isn't missed" {
  plan = two_stores()
  var approvals: List<Approval> = [approval("a", "en", ["1", "2"]), approval("b", "en", ["1", "2"])]
  expect missing_languages(plan, []) == ["ja", "en"]
  expect missing_languages(plan, approved_orders(plan, current_pages(), approvals)) == ["ja"]

  approvals.push(approval("a", "ja", ["j"]))
  expect missing_languages(plan, approved_orders(plan, current_pages(), approvals)).is_empty()
}
