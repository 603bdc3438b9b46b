fn one_store() -> Storefronts {
  front = Storefront { api: web.Client { site: web.site("https://a.example/v1") }, upload_time: 1m }
  Storefronts { chapter: "tide-42", by_name: Map.of_pairs([("a", front)]) }
}

fn english() -> Listing { Listing { store: "a", language: "en" } }

fn review_given(status: u16, body: Str) -> Review? {
  var http = web.FakeHttp { replies: [web.reply(status, body)] }
  with Http = edit http { one_store().review(english(), ["1"]) }
}

test "each state of a review is read" {
  expect review_given(404, "") is none
  expect review_given(200, `{"state":"in_review","queue":3}`) == :in_review
  expect review_given(200, `{"state":"needs_pages","missing":["1"]}`)
    == :needs_pages(Missing { missing: ["1"] })
  expect review_given(200, `{"state":"approved","pages":["1"]}`)
    == :approved(Reviewed { pages: ["1"] })
  expect review_given(200, `{"state":"rejected","reason":"typo"}`)
    == :rejected(Reason { reason: "typo" })
  expect review_given(200, `{"state":"failed"}`) == :failed(Reason {})
}

test "an approval that doesn't say which pages it's for isn't one" {
  expect review_given(200, `{"state":"approved"}`) fails error.Error { .. }
  expect review_given(500, `{"state":"approved","pages":["1"]}`) fails error.Error { .. }
}

test "a submission's id depends on its language and on the order of its pages" {
  first = Submission { chapter: "tide-42", language: "en", pages: ["1", "2"] }
  expect first.id() != Submission { ..first, pages: ["2", "1"] }.id()
  expect first.id() != Submission { ..first, language: "fr" }.id()
  expect first.id() != Submission { ..first, chapter: "tide-43" }.id()
}
