import ./small_plan { approval, current_pages, moment, two_stores }

test "an approval becomes an order for that store's own territories" {
  expect approved_terms(two_stores(), current_pages(), [approval("b", "en", ["1", "2"])]) == [
    Terms {
      listing: Listing { store: "b", language: "en" },
      pages: ["1", "2"],
      publish_at: moment,
      territories: ["GB", "IE"],
    },
  ]
}

test "an approval of any other page list counts for nothing" {
  others: List<PageList> = [["2", "1"], ["1"], ["1", "2", "2"], ["1", "3"], ["j"], []]
  for pages in others {
    expect approved_terms(two_stores(), current_pages(), [approval("b", "en", pages)]).is_empty()
  }
}

test "an approval from a store without the license counts for nothing" {
  approvals = [approval("b", "ja", ["j"]), approval("c", "ja", ["j"])]
  expect approved_terms(two_stores(), current_pages(), approvals).is_empty()
}

test "two stores for one language don't make up for another, and an optional one isn't missed" {
  plan = two_stores()
  var approvals: List<Approval> = [approval("a", "en", ["1", "2"]), approval("b", "en", ["1", "2"])]
  expect missing_languages(plan, []) == ["ja", "en"]
  expect missing_languages(plan, approved_terms(plan, current_pages(), approvals)) == ["ja"]

  approvals.push(approval("a", "ja", ["j"]))
  expect missing_languages(plan, approved_terms(plan, current_pages(), approvals)).is_empty()
}
