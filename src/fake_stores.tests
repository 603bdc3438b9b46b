// The three storefronts of the sample release, as they behave on a good day.
import codec
import json { Json }
import sha256
import server/scenarios { FakeResponse, PeerRequest, Peers }

table Shop | review_delay: Duration {
  hondana  | 15m
  inkwell  | 25m
  panels   | 5m
}

// What a test can make a store do.
pub type Quirk =
  | fails_once       // Its next review fails.
  | drops_last_page  // It approves the list without its last page.
  | rejects_all

data Sent { chapter: Text, language: Text, pages: List<Text> }

Sent is Json

data Submission { sent: Sent, submitted_at: Moment, is_failed: Bool }

pub shared type FakeStores {
  quirks: Set<(Text, Quirk)> = Set(),
  pages: Map<(Text, Text), (Text, Moment)> = Map(),  // A page's text, and when it came.
  submissions: Map<(Text, Text), Submission> = Map(),
}

pub fn new() -> FakeStores { FakeStores {} }

pub fn FakeStores.add_quirk(edit self, store: Str, quirk: Quirk) { @quirks.add((store, quirk)) }

pub FakeStores is Peers {
  fn respond(edit self, request: PeerRequest) -> FakeResponse {
    store = request.peer
    expect request.header("authorization") == "Bearer token-of-{store}"

    match request.route {
      ["PUT", "pages", hash] => {
        expect codec.hex(sha256.sha256(request.body)) == hash
        _ = @pages.get_or_insert((store, hash), (request.body, request.at))
        FakeResponse { status: 204 }
      }
      ["PUT", "submissions", id] => {
        if @submissions.get((store, id))?.is_failed != false {
          sent = json.try_decode<Sent>(request.body) else panic("a submission is well formed")
          is_failed = @quirks.swap_remove((store, :fails_once))
          @submissions[(store, id)] = Submission { sent, submitted_at: request.at, is_failed }
        }

        FakeResponse { body: @review(store, id, request.at) else panic("it was just submitted") }
      }
      ["GET", "submissions", id] => {
        FakeResponse {
          body: @review(store, id, request.at) else return FakeResponse { status: 404 },
        }
      }
      else => panic("the API has no such call")
    }
  }
}

// A review starts when the last page arrives. It rejects any page that has the word "typo".
fn FakeStores.review(self, store: Text, id: Text, now: Moment) -> Text? {
  submission = try @submissions.get((store, id))
  hashes = submission.sent.pages
  missing = hashes.filter(hash => not @pages.has((store, hash)))
  if not missing.is_empty() { return state("needs_pages", "missing", json.encode(missing)) }

  uploads = hashes.filter_map(hash => @pages.get((store, hash)))
  var started_at = submission.submitted_at
  for (_, arrived_at) in uploads { started_at = max(started_at, arrived_at) }

  shop = Shop.from_name(store) else panic("the store is one of the sample's")
  if now < started_at + shop.review_delay { return `{"state":"in_review"}` }
  if submission.is_failed { return state("failed", "reason", `"out of ink"`) }
  if @quirks.has((store, :rejects_all)) or uploads.any(((text, _)) => text.contains("typo")) {
    return state("rejected", "reason", `"a typo"`)
  }

  count = hashes.size - if @quirks.has((store, :drops_last_page)) { 1 } else { 0 }
  state("approved", "pages", json.encode(copy hashes[..count]))
}

fn state(name: Str, field: Str, value: Str) -> Text {
  "\{\"state\":\"{name}\",\"{field}\":{value}\}"
}
