// The calls to the storefronts, which README.md describes. Each of them is safe to repeat.
import error
import json { Json }
import semaphore
import settings
import web
import client/credential_file
import ./pages
import ./plan { Listing, Name, Plan }
import ./plan_file
import ./record { Order, Standing }
import ./rules { PageList, Terms }
import ./timing
import ./progress

pub const call_timeout = 10s
const retry = web.Retry {}
const one_try = web.Retry { max_attempts: 1 }

type Storefront { url: Text, api: web.Client, upload_time: Duration, has_token: Bool = true }

pub type Storefronts { chapter: Name, by_name: Map<Name, Storefront> }

pub data BadAccess { store: Name, reason: Text }

pub BadAccess is Shown {
  fn text(self) -> Text { "can't call {@store}: {@reason}" }
}

// Each store's token is in the file tokens/NAME, and is only ever sent to that store. Unless it
// `needs_every_token`, a store whose token can't be read is kept, and isn't asked about any order.
pub fn connect(folder: Path, plan: Plan, needs_every_token: Bool) -> Storefronts {
  var by_name = Map<Name, Storefront>()
  for store in plan.stores {
    url = settings.parse_url(store.url)
      else fail BadAccess { store: store.name, reason: "its url isn't an http or https address" }
    site = web.site(url) catch e {
      fail BadAccess { store: store.name, reason: e.operator_message() }
    }

    var front = Storefront {
      url: "{store.url}",
      api: web.Client { site, timeout: call_timeout, retry },
      upload_time: store.upload_time.duration,
    }

    {
      front.api.auth = credential_file.read("{folder}/tokens/{store.name}", url, :bearer)
    } catch e {
      problem = BadAccess { store: store.name, reason: e.operator_message() }
      if needs_every_token { fail problem }
      progress.log(problem.text())
      front.has_token = false
    }

    by_name[store.name] = front
  }

  Storefronts { chapter: plan.chapter, by_name }
}

// The same stores, for calls that are only tried once.
pub fn Storefronts.without_retries(self) -> Storefronts {
  var stores = copy self
  for _, edit front in stores.by_name { front.api.retry = one_try }
  stores
}

fn Storefronts.of(self, listing: Listing) -> read Storefront {
  @by_name.get(listing.store) else panic("a listing's store is in the plan")
}

// ## Reviews

data Submission { chapter: Name, language: Name, pages: PageList }

Submission is Json

// Other pages make another submission, so a late answer about old pages can't pass for a new one.
fn Submission.id(self) -> Text { pages.hash("{@chapter} {@language} {@pages.join(" ")}") }

fn Storefronts.submission(self, listing: Listing, page_list: PageList) -> Submission {
  Submission { chapter: @chapter, language: listing.language, pages: page_list }
}

pub type Review =
  | needs_pages(Missing)
  | in_review
  | approved(Reviewed)
  | rejected(Reason)  // The pages have to change.
  | failed(Reason)    // The store had a problem of its own, and the same pages can be sent again.
  | unclear(Reason)   // The store named a state other than approved, and the rest is unreadable.

pub data Missing { missing: List<Text> }
pub data Reviewed { pages: PageList }
pub data Reason { reason: Text = "no reason was given" }

pub Review is Json { tag = :member("state") }

data State is Json { state: Text }

// A failure passes for an outage, which an approval outlasts. So a reply that names any other state
// is a review, whatever the rest of it is.
fn review_in(reply: json.RawJson) -> Review {
  reply.decode<Review>() catch e {
    match json.try_decode<State>(reply.text())?.state {
      none | some("approved") => fail error.other("the store's answer isn't a review: {e}")
      some("rejected") => :rejected(Reason {})
      some("failed") => :failed(Reason {})
      some(state) => :unclear(Reason { reason: "can't read a review whose state is {state}" })
    }
  }
}

// Returns none if the store hasn't heard of these pages.
pub fn Storefronts.review(self, listing: Listing, page_list: PageList) -> Review? {
  id = @submission(listing, page_list).id()
  path: Url = "/submissions/{id}"
  reply = @of(listing).api.get_json<json.RawJson>(path) catch error.Error { cause: :missing, .. } {
    return none
  }

  review_in(reply)
}

pub fn Storefronts.submit(self, listing: Listing, page_list: PageList) -> Review {
  submission = @submission(listing, page_list)
  body = json.encode(submission)
  call = web.Request { method: "PUT", body: :json(body) }
  response = @of(listing).api.request("/submissions/{submission.id()}", call)
  review_in(response.parse_json<json.RawJson>())
}

pub fn Storefronts.upload(self, listing: Listing, hash: Str, contents: [u8]) {
  front = @of(listing)
  call = web.Request {
    method: "PUT",
    body: :bytes("application/octet-stream", contents),
    timeout: front.upload_time + call_timeout,
  }

  _ = front.api.request("/pages/{hash}", call)
}

// ## Schedules

// An order's terms, as they're sent to a store and as it repeats them.
data Schedule { submission: Text, pages: PageList, publish_at: Moment, territories: List<Text> }

Schedule is Json

// The terms have the order's submission, pages and moment, and its territories in any order.
spec fn Storefronts.says_same(self, schedule: Schedule, terms: Terms) -> Bool {
  schedule.submission == @submission(terms.listing, terms.pages).id()
    and schedule.pages == terms.pages
    and schedule.publish_at == terms.publish_at
    and covers(schedule.territories, terms.territories)
    and covers(terms.territories, schedule.territories)
}

spec fn covers(all: [Text], part: [Text]) -> Bool {
  every name in part { all.has(name) }
}

// A reply has repeated the order.
spec fn Storefronts.was_confirmed(self, terms: Terms) -> Bool {
  any web.Response.parse_json<Schedule>(response) returned held {
    response.status is 200 | 201 and @says_same(held, terms)
  }
}

fn Storefronts.schedule_for(self, terms: Terms) -> Schedule {
  claim result.publish_at == terms.publish_at
  claim result.territories == terms.territories and result.pages == terms.pages

  Schedule {
    submission: @submission(terms.listing, terms.pages).id(),
    pages: terms.pages,
    publish_at: terms.publish_at,
    territories: terms.territories,
  }
}

fn Schedule.matches(self, other: Schedule) -> Bool {
  @submission == other.submission
    and @pages == other.pages
    and @publish_at == other.publish_at
    and Set.of(@territories) == Set.of(other.territories)
}

pub type Answer =
  | settled(Standing)  // Asking again wouldn't change it.
  | other_terms        // The store has scheduled something that it wasn't told to.
  | no_answer(Text)

// Sends the order, for as long as release.json gives `plan` and the clock is before any `send_by`.
pub fn Storefronts.schedule(self, order: Order, plan: Plan, send_by: Moment? = none) -> Answer {
  claim never uses network except [send_if_unchanged]
  claim before send_if_unchanged(_, _, _, checked, deadline) {
    checked == plan and deadline == send_by
  }

  claim result is not :settled(:withdrawn)
  claim (result is :settled(:scheduled)) == @was_confirmed(order.terms)

  // What's sent is this very order, under its own id and with its own store's client.
  claim before web.Client.send(client, path, sent) {
    path == path_of(order)
      and @by_name.get(order.terms.listing.store) is some(front)
      and identical(client.site, front.api.site)
      and sent.method == "PUT"
      and sent.body is :json(body)
      and any json.encode<Schedule>(schedule) returned text {
        text == body and @says_same(schedule, order.terms)
      }
  }

  schedule = @schedule_for(order.terms)
  body = json.encode(schedule)
  call = web.Request { method: "PUT", body: :json(body) }
  response = @send_under(plan, order, call, send_by) catch e { return e }
  if response.status == 409 {
    return :settled(:unconfirmed("the store refused the schedule"))
  }

  confirmation(schedule, response)
}

// Asks whether the order is scheduled, and changes nothing.
pub fn Storefronts.look_up(self, order: Order, plan: Plan) -> Answer {
  claim before web.Client.send(_, path, sent) { path == path_of(order) and sent.method == "GET" }
  claim result is not :settled(:withdrawn)
  claim (result is :settled(:scheduled)) == @was_confirmed(order.terms)

  // No reply rules out an order that the store may have published, unless it gives other terms.
  claim if result is :settled(:absent | :unconfirmed(_)) {
    web.Client.send never called or timing.may_have_published(order) returned false
  }

  response = @send_under(plan, order, web.Request {}, none) catch e { return e }
  if response.status != 404 { return confirmation(@schedule_for(order.terms), response) }
  if timing.may_have_published(order) {
    return :no_answer("the store no longer has it, and may have published it")
  }

  :settled(:absent)
}

fn confirmation(schedule: Schedule, response: web.Response) -> Answer {
  if response.status is not 200 | 201 { return unexpected(response) }
  held = response.parse_json<Schedule>() catch e { return :no_answer(e.operator_message()) }
  if held.matches(schedule) { :settled(:scheduled) } else { :other_terms }
}

// A 404 confirms nothing, since the order may still be on its way to the store. Nor does a 202.
pub fn Storefronts.withdraw(self, order: Order) -> Answer {
  claim (result is :settled(:withdrawn)) == any web.Client.send(_, path, call) returned sent {
    path == path_of(order)
      and call.method == "DELETE"
      and sent is :response(response)
      and response.status is 200 | 204
  }

  claim result is not :settled(:scheduled)

  call = web.Request { method: "DELETE" }
  response = response_in(@api_for(order).send(path_of(order), call)) catch e { return e }
  match response.status {
    200 | 204 => :settled(:withdrawn)
    409 => :settled(:unconfirmed("the store says that it's too late"))
    else => unexpected(response)
  }
}

// Retries as the client would by itself, but checks release.json before each try.
fn Storefronts.send_under(
  self,
  plan: Plan,
  order: Order,
  call: web.Request,
  send_by: Moment?,
) -> web.Response fails Answer {
  api = @api_for(order)
  tries = api.retry else one_try
  response_in(
    web.with_retries(call, tries, () => send_if_unchanged(api, order, call, plan, send_by))
  )
}

// The checks take turns. If a large plan's all began at once, they'd time out waiting for the
// processor, and that would pass for a change.
pub shared port CheckTurns = semaphore.Semaphore

fn send_if_unchanged(
  api: web.Client,
  order: Order,
  call: web.Request,
  plan: Plan,
  send_by: Moment?,
) -> web.SendResult {
  // One check allows one try.
  claim before web.Client.send(client, _, _) { plan_file.was_found(plan) and client.retry is none }
  claim web.Client.send.calls.size <= 1
  claim before web.Client.send(_, _, _) {
    if send_by is some(deadline) { last is_before(deadline) returned true }
  }

  claim never uses network except [web.Client.send]

  is_same = semaphore.with_permit(
    CheckTurns,
    () => plan_file.is_same_plan_and_folder(plan),
  ) catch _ {
    false
  }

  if not is_same { return :canceled(none) }

  // A machine that has just woken may get here before the deadline has canceled this task.
  if send_by is some(deadline) and not is_before(deadline) { return :canceled(none) }
  web.Client { ..api, retry: none }.send(path_of(order), call)
}

fn is_before(deadline: Moment) -> Bool {
  claim last Clock.now returned now and result == (now < deadline)

  Clock.now() < deadline
}

// An order may be from an earlier run, whose plan had other stores.
fn Storefronts.api_for(self, order: Order) -> read web.Client fails Answer {
  front = @by_name.get(order.terms.listing.store)
    else fail Answer.settled(:unconfirmed("the store is no longer in release.json"))
  if front.url != order.url {
    fail Answer.settled(:unconfirmed("the store's url in release.json has changed"))
  }

  if not front.has_token {
    fail Answer.settled(:unconfirmed("the store's token can't be read"))
  }

  front.api
}

// Whether the plan still has the store that this order went to, and its token could be read.
pub fn Storefronts.can_call(self, order: Order) -> Bool {
  _ = @api_for(order) catch _ { return false }
  true
}

fn path_of(order: Order) -> Url { "/releases/{order.id}" }

fn response_in(take sent: web.SendResult) -> web.Response fails Answer {
  match take sent {
    :response(response) => response
    other => fail Answer.no_answer(other.describe())
  }
}

fn unexpected(response: web.Response) -> Answer {
  :no_answer("the store answered with status {response.status}")
}
