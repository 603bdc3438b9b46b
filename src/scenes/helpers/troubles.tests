// What can go wrong at a store.
import server/scenarios { Behavior, Peers, set_peer, set_peer_behavior, start_command }
import ./fake_stores
import ./scene { wait_for_orders }

with scenarios, Peers = fake_stores.new()

pub fn break_schedules(store: Str, response: scenarios.PeerResponse) {
  set_peer_behavior(store, Behavior { path: "/releases", response })
}

// Kills a run while it's scheduling. Every order arrives, apart from those to `store`.
pub fn crash_while_waiting_for(store: Str) {
  break_schedules(store, :status(500))
  process = start_command("run ch")
  wait_for_orders()
  process.signal(:kill)
  set_peer(store, :ok)
}

// The ways in which a store can keep a run from deciding. They differ in how soon it's asked again.
pub type Holdup = error | overloaded | rate_limited | hangs_up | silent | acts_late

// It's optional, since a change may stop the run before the store is asked.
pub fn Holdup.start(self, store: Str) {
  response: scenarios.PeerResponse = match self {
    :error => :status(500)
    :overloaded => :status(503)
    :rate_limited => :status(429)
    :hangs_up => :drop
    :silent => :stall
    :acts_late => :late(1s)
  }

  headers: List<(Text, Text)> = if self is :rate_limited { [("retry-after", "5")] } else { [] }
  set_peer_behavior(store, Behavior { path: "/releases", response, headers }, optional: true)
}

// How a store behaves until it's mended.
pub data Habits { refuses: Bool, garbles: Bool, fails_withdrawals: Bool }

pub fn Habits.start(self, store: Str) {
  if @refuses { Peers.add_quirk(store, :refuses_schedules) }
  if @garbles { Peers.add_quirk(store, :schedules_early) }
  if @fails_withdrawals { Peers.add_quirk(store, :fails_withdrawals) }
}

pub fn mend(store: Str) {
  set_peer(store, :ok)
  for quirk in fake_stores.Quirk.all { Peers.drop_quirk(store, quirk) }
}

pub fn reject_at(store: Str) {
  Peers.answer_polls(store, 200, `{"state":"rejected","reason":"a second look"}`)
}

// The answers that end an approval during the reviews.
pub table Retraction | status: Int | body: Str {
  rejected           | 200         | `{"state":"rejected","reason":"a second look"}`
  null_reason        | 200         | `{"state":"rejected","reason":null}`
  failed             | 200         | `{"state":"failed"}`
  in_review          | 200         | `{"state":"in_review"}`
  needs_pages        | 200         | `{"state":"needs_pages","missing":[]}`
  unlisted           | 200         | `{"state":"revoked"}`
  other_pages        | 200         | `{"state":"approved","pages":["0"]}`
  forgotten          | 404         | ""
}

pub type Loss = dropped | other_terms | approval(Retraction)

pub fn Loss.happen_at(self, store: Str) {
  match self {
    :dropped => Peers.drop_schedules(store)
    :other_terms => Peers.delay_schedules(store)
    :approval(retraction) => Peers.answer_polls(store, retraction.status, retraction.body)
  }
}

pub fn each_loss() -> Loss {
  match each(0..3) {
    0 => :dropped
    1 => :other_terms
    else => :approval(each(Retraction.all))
  }
}
