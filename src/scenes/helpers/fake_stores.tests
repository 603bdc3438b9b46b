// The three storefronts of the sample release, as they behave on a good day.
import codec
import json { Json }
import sha256
import time
import server/scenarios { FakeResponse, PeerRequest, Peers }

table Shop | review_delay: Duration | notice: Duration | licenses: Str {
  hondana  | 15m                    | 2h               | "ja-JP"
  inkwell  | 25m                    | 1h               | "en-US en-FR fr-FR"
  panels   | 5m                     | 30m              | "en-US"
}

fn shop(name: Str) -> Shop {
  Shop.from_name(name) else panic("the store is one of the sample's")
}

// What a test can make a store do.
pub type Quirk =
  | fails_once       // Its next review fails.
  | drops_last_page  // It approves the list without its last page.
  | rejects_all
  | refuses_schedules
  | fails_schedules  // It answers an order with 500, and everything else as usual.
  | fails_withdrawals
  | schedules_early  // It takes the moment to be an hour earlier, and says so.

data Sent { chapter: Text, language: Text, pages: List<Text> }

data Terms { submission: Text, pages: List<Text>, publish_at: Moment, territories: List<Text> }

Sent is Json
Terms is Json

data Submission { sent: Sent, submitted_at: Moment, is_failed: Bool }

pub shared type FakeStores {
  quirks: Set<(Text, Quirk)> = Set(),
  pages: Map<(Text, Text), (Text, Moment)> = Map(),  // A page's text, and when it came.
  submissions: Map<(Text, Text), Submission> = Map(),
  schedules: Map<(Text, Text), Terms> = Map(),
  withdrawn: Set<(Text, Text)> = Set(),
  retracted: Set<(Text, Text)> = Set(),  // A poll rejects any submission with this page.
  gaps: List<Text> = [],  // Each listing that a withdrawal has left with no schedule.
  poll_answers: Map<Text, (Int, Text)> = Map(),  // A status and a body, in place of a store's own.
  slots: Map<Text, Duration> = Map(),  // These stores refuse any time that's between two slots.
  agreed_moment: Text = "2027-03-01T14:00:00Z",
}

pub fn new() -> FakeStores { FakeStores {} }

pub fn FakeStores.add_quirk(edit self, store: Str, quirk: Quirk) { @quirks.add((store, quirk)) }

pub fn FakeStores.drop_quirk(edit self, store: Str, quirk: Quirk) {
  _ = @quirks.swap_remove((store, quirk))
}

pub fn FakeStores.answer_polls(edit self, store: Str, status: Int, body: Str) {
  @poll_answers[store] = (status, body)
}

pub fn FakeStores.retract_page(edit self, store: Str, text: Str) {
  @retracted.add((store, codec.hex(sha256.sha256(text))))
}

pub fn FakeStores.approve_again(edit self, store: Str) { _ = @poll_answers.swap_remove(store) }

// The store loses its schedules, as if they had never arrived.
pub fn FakeStores.drop_schedules(edit self, store: Str) {
  @schedules.retain(((holder, _), _) => holder != store)
}

pub fn FakeStores.delay_schedules(edit self, store: Str) {
  for (holder, _), edit terms in @schedules {
    if holder == store { terms.publish_at += 1m }
  }
}

pub fn FakeStores.agree_on(edit self, moment: Str) { @agreed_moment = moment }

pub fn FakeStores.publish_every(edit self, store: Str, slot: Duration) { @slots[store] = slot }

// The hour and minute in UTC of each schedule that a store has.
pub fn FakeStores.times_at(self, store: Str) -> List<Text> {
  @schedules.filter_map(((holder, _), terms) => {
    if holder == store { copy time.format(terms.publish_at)[11..16] } else { none }
  })
}

// What will be published if nothing more is done, as in "en at panels".
pub fn FakeStores.will_publish(self) -> List<Text> {
  @schedules.map(((store, _), terms) => "{@sent(store, terms).language} at {store}").sorted()
}

// The first page and the territories of each schedule that a store has for this language.
pub fn FakeStores.holds(self, store: Str, language: Str) -> List<Text> {
  @schedules
    .filter_map(((holder, _), terms) => {
      if holder != store or @sent(holder, terms).language != language { return none }
      (text, _) = @pages.get((holder, terms.pages[0])) else panic("it was uploaded")
      "{text} in {terms.territories.join(" ")}"
    })
    .sorted()
}

pub fn FakeStores.listings_emptied(self) -> List<Text> { @gaps }

fn FakeStores.sent(self, store: Text, terms: Terms) -> Sent {
  (@submissions.get((store, terms.submission)) else panic("it was submitted")).sent
}

pub FakeStores is Peers {
  fn respond(edit self, request: PeerRequest) -> FakeResponse {
    store = request.peer
    expect request.header("authorization") == "Bearer token-of-{store}"

    match request.route {
      ["PUT", "pages", hash] => {
        expect codec.hex(sha256.sha256(request.body)) == hash
        _ = @pages.get_or_insert((store, hash), (request.body, request.at))
        FakeResponse { status: 204 }
      }
      ["PUT", "submissions", id] => {
        if @submissions.get((store, id))?.is_failed != false {
          sent = json.try_decode<Sent>(request.body) else panic("a submission is well formed")
          is_failed = @quirks.swap_remove((store, :fails_once))
          @submissions[(store, id)] = Submission { sent, submitted_at: request.at, is_failed }
        }

        FakeResponse { body: @review(store, id, request.at) else panic("it was just submitted") }
      }
      ["GET", "submissions", id] => {
        if @poll_answers.get(store) is some((status, body)) { return FakeResponse { status, body } }
        if @submissions.get((store, id)) is some(submission)
            and submission.sent.pages.any(hash => @retracted.has((store, hash))) {
          return FakeResponse { body: state("rejected", "reason", `"a second look"`) }
        }

        FakeResponse {
          body: @review(store, id, request.at) else return FakeResponse { status: 404 },
        }
      }
      ["PUT", "releases", id] => @schedule(store, id, request)
      ["GET", "releases", id] => {
        terms = @schedules.get((store, id)) else return FakeResponse { status: 404 }
        FakeResponse { body: json.encode(terms) }
      }
      ["DELETE", "releases", id] => {
        if @quirks.has((store, :fails_withdrawals)) { return FakeResponse { status: 500 } }
        if @schedules.get((store, id)) is some(terms)
            and request.at > terms.publish_at - shop(store).notice {
          return FakeResponse { status: 409 }
        }

        if @schedules.swap_remove((store, id)) is some(terms) {
          language = copy @sent(store, terms).language
          if @holds(store, language).is_empty() { @gaps.push("{language} at {store}") }
        }

        @withdrawn.add((store, id))
        FakeResponse { status: 204 }
      }
      else => panic("the API has no such call")
    }
  }
}

// The rules of NOTES.md are checked here, on every order that reaches a store.
fn FakeStores.schedule(edit self, store: Text, id: Text, request: PeerRequest) -> FakeResponse {
  var terms = json.try_decode<Terms>(request.body) else panic("an order is well formed")
  language = @sent(store, terms).language
  agreed = time.parse(@agreed_moment) else panic("it's a time")
  slot = copy @slots.get(store)
  expect terms.publish_at == agreed
    or (slot is some(length) and agreed < terms.publish_at < agreed + length)
  expect terms.territories.all(place => shop(store).licenses.words().has("{language}-{place}"))
  expect @has_approval("ja", request.at) and @has_approval("en", request.at)
  expect @review(store, terms.submission, request.at)
    == state("approved", "pages", json.encode(terms.pages))

  if @quirks.has((store, :fails_schedules)) { return FakeResponse { status: 500 } }
  if @withdrawn.has((store, id)) or @quirks.has((store, :refuses_schedules)) {
    return FakeResponse { status: 409 }
  }

  if slot is some(length) and terms.publish_at.micros() % length.micros() != 0 {
    return FakeResponse { status: 409 }
  }

  if @quirks.has((store, :schedules_early)) { terms.publish_at -= 1h }
  @schedules[(store, id)] = terms
  FakeResponse { body: json.encode(terms) }
}

fn FakeStores.has_approval(self, language: Str, now: Moment) -> Bool {
  @submissions.any(((store, id), submission) => {
    submission.sent.language == language
      and @review(store, id, now) is some(review)
      and review.contains("approved")
  })
}

// A review starts when the last page arrives. It rejects any page that has the word "typo".
fn FakeStores.review(self, store: Text, id: Text, now: Moment) -> Text? {
  submission = try @submissions.get((store, id))
  hashes = submission.sent.pages
  missing = hashes.filter(hash => not @pages.has((store, hash)))
  if not missing.is_empty() { return state("needs_pages", "missing", json.encode(missing)) }

  uploads = hashes.filter_map(hash => @pages.get((store, hash)))
  var started_at = submission.submitted_at
  for (_, arrived_at) in uploads { started_at = max(started_at, arrived_at) }

  if now < started_at + shop(store).review_delay { return `{"state":"in_review"}` }
  if submission.is_failed { return state("failed", "reason", `"out of ink"`) }
  if @quirks.has((store, :rejects_all)) or uploads.any(((text, _)) => text.contains("typo")) {
    return state("rejected", "reason", `"a typo"`)
  }

  count = hashes.size - if @quirks.has((store, :drops_last_page)) { 1 } else { 0 }
  state("approved", "pages", json.encode(copy hashes[..count]))
}

fn state(name: Str, field: Str, value: Str) -> Text {
  "\{\"state\":\"{name}\",\"{field}\":{value}\}"
}
