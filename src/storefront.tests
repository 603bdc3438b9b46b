import system { FakeDisk, FakeEnv }
import time

const url = "https://a.example/v1"

fn one_store() -> Storefronts {
  front = Storefront {
    url,
    api: web.Client { site: web.site("https://a.example/v1") },
    upload_time: 1m,
  }

  Storefronts { chapter: "tide-42", by_name: Map.of_pairs([("a", front)]) }
}

fn english() -> Listing { Listing { store: "a", language: "en" } }

fn review_given(status: u16, body: Str) -> Review? {
  var http = web.FakeHttp { replies: [web.reply(status, body)] }
  with Http = edit http { one_store().review(english(), ["1"]) }
}

test "each state of a review is read" {
  expect review_given(404, "") is none
  expect review_given(200, `{"state":"in_review","queue":3}`) == :in_review
  expect review_given(200, `{"state":"needs_pages","missing":["1"]}`)
    == :needs_pages(Missing { missing: ["1"] })
  expect review_given(200, `{"state":"approved","pages":["1"]}`)
    == :approved(Reviewed { pages: ["1"] })
  expect review_given(200, `{"state":"rejected","reason":"typo"}`)
    == :rejected(Reason { reason: "typo" })
  expect review_given(200, `{"state":"failed"}`) == :failed(Reason {})
}

test "a review that failed or was rejected is read as that, whatever its reason is" {
  reason = each("null", "7", `["a typo"]`, `{"code":7}`)
  expect review_given(200, "\{\"state\":\"failed\",\"reason\":{reason}\}") is some(:failed(_))
  expect review_given(200, "\{\"state\":\"rejected\",\"reason\":{reason}\}") is some(:rejected(_))
}

test "an approval that doesn't say which pages it's for isn't one" {
  expect review_given(200, `{"state":"approved"}`) fails error.Error { .. }
  expect review_given(500, `{"state":"approved","pages":["1"]}`) fails error.Error { .. }
}

test "a submission's id depends on its language and on the order of its pages" {
  first = Submission { chapter: "tide-42", language: "en", pages: ["1", "2"] }
  expect first.id() != Submission { ..first, pages: ["2", "1"] }.id()
  expect first.id() != Submission { ..first, language: "fr" }.id()
  expect first.id() != Submission { ..first, chapter: "tide-43" }.id()
}

fn order() -> Order {
  publish_at = time.parse("2027-03-01T14:00:00Z") else panic("it's a time")
  terms = Terms { listing: english(), pages: ["1"], publish_at, territories: ["US", "GB"] }
  Order { id: "first-a.en", terms, url, cutoff: publish_at }
}

fn disk_with_plan() -> FakeDisk {
  var disk = FakeDisk.new()
  disk.write_file(
    "ch/release.json",
    `
      {"chapter": "tide-42", "release_at": "2027-03-01T14:00:00Z",
       "territories": {"US": "America/New_York", "GB": "Europe/London"},
       "editions": [{"language": "en", "required": true, "pages": ["1.png"]}],
       "stores": [{"name": "a", "url": "https://a.example/v1", "licenses": {"en": ["US", "GB"]},
                   "upload_time": "1m", "review_delay": "1m", "cutoff": "0s"}]}
      `,
  )
  disk
}

with Fs, Disk, FileInfo, FileControl = disk_with_plan(),
  Env = FakeEnv { arguments: ["run", "ch"], trusts_arguments: true },
  CheckTurns = semaphore.Semaphore.new(1)

fn schedule_given(status: u16, body: Str) -> Answer {
  var http = web.FakeHttp { replies: [web.reply(status, body)] }
  with Http = edit http { one_store().schedule(order(), plan_file.load()) }
}

fn look_up_given(status: u16, body: Str) -> Answer {
  var http = web.FakeHttp { replies: [web.reply(status, body)] }
  with Http = edit http { one_store().look_up(order(), plan_file.load()) }
}

fn withdrawal_given(status: u16) -> Answer {
  var http = web.FakeHttp { replies: [web.reply(status)] }
  with Http = edit http { one_store().withdraw(order()) }
}

test "a schedule is confirmed only by a reply with the same terms" {
  terms = json.encode(one_store().schedule_for(order().terms))
  expect schedule_given(200, terms) == :settled(:scheduled)
  expect schedule_given(201, terms.replace(`"US","GB"`, `"GB","US"`)) == :settled(:scheduled)
  expect schedule_given(200, terms.replace("14:00:00.000Z", "23:00:00+09:00"))
    == :settled(:scheduled)

  expect schedule_given(200, terms.replace("14:00:00", "13:59:59")) == :other_terms
  expect schedule_given(200, terms.replace(`"GB"`, `"GB","IE"`)) == :other_terms
  expect schedule_given(200, terms.replace(`["1"]`, `["2"]`)) == :other_terms
  expect schedule_given(200, "<html>") is :no_answer(_)
  expect schedule_given(500, terms) is :no_answer(_)
  expect schedule_given(409, terms) is :settled(:unconfirmed(_))
}

test "a reply that differs from the order in any one term confirms nothing" {
  var held = one_store().schedule_for(order().terms)
  expect look_up_given(200, json.encode(held)) == :settled(:scheduled)

  match each(0..7) {
    0 => held.submission = Submission { chapter: "tide-42", language: "fr", pages: ["1"] }.id()
    1 => held.pages = ["1", "1"]
    2 => held.pages = []
    3 => held.publish_at += 1ms
    4 => held.publish_at -= 1ms
    5 => held.territories = ["US"]
    else => held.territories = ["US", "IE"]
  }

  expect schedule_given(200, json.encode(held)) == :other_terms
  expect look_up_given(200, json.encode(held)) == :other_terms
}

test "a schedule that's only accepted, or isn't there, isn't confirmed" {
  terms = json.encode(one_store().schedule_for(order().terms))
  expect schedule_given(202, terms) is :no_answer(_)
  expect look_up_given(202, terms) is :no_answer(_)
  expect look_up_given(404, terms) == :settled(:absent)
}

test "a withdrawal is confirmed only by a 200 or a 204" {
  expect withdrawal_given(each(200, 204)) == :settled(:withdrawn)
  expect withdrawal_given(409) is :settled(:unconfirmed(_))
  for status in [202, 302, 401, 404, 500] { expect withdrawal_given(u16(status)) is :no_answer(_) }
}

test "a withdrawal isn't sent to a store that never had the order" {
  var moved = order(), gone = order()
  moved.url = "https://b.example"
  gone.terms.listing.store = "b"

  var http = web.FakeHttp { replies: [] }
  with Http = edit http {
    expect one_store().withdraw(moved) is :settled(:unconfirmed(_))
    expect one_store().withdraw(gone) is :settled(:unconfirmed(_))
  }

  expect http.sent.is_empty()
}
