// What the publisher has agreed to, as release.json gives it, and the deadlines that follow.
import json { Json }
import system { Setting }
import time
import tzdata

// A store, a language or a territory. These are used in file names and addresses.
pub type Name = Text where is_name(it), "must be made of letters, digits, - and _"

fn is_name(text: Str) -> Bool {
  not text.is_empty() and text.bytes.all(c => c.is_letter() or c.is_digit() or c is '-' | '_')
}

pub type ZoneName = Text where tzdata.load(it) is not none, "must be a zone such as Asia/Tokyo"

// A length of time that's written as "90s", "1h30m" or "2d".
pub data Span { duration: Duration } where duration >= 0s, "can't be negative"

pub Span is Shown {
  fn text(self) -> Text { time.format_duration(@duration) }
}

pub Span is FromText {
  misfit = "must be a length of time, such as 90s, 1h30m or 2d"

  fn read(text: Str) -> Span? {
    duration = try time.parse_duration(text)
    if duration >= 0s { Span { duration } } else { none }
  }
}

pub type PositiveSpan = Span where it.duration > 0s, "can't be zero"

// How far apart the times are at which a store can publish, starting from midnight UTC.
pub type Slot = Span
  where is_slot_length(it.duration), "must be a whole number of minutes that divides 24 hours"

fn is_slot_length(length: Duration) -> Bool {
  length > 0s and length.round_down(1m) == length and 24h.round_down(length) == 24h
}

// The chapter in one language.
pub data Edition {
  language: Name,
  required: Bool,
  pages: List<Text>,  // File names inside the release's folder, in reading order.
} where not pages.is_empty(), "needs at least one page"

pub type Territories = List<Name> where not it.is_empty(), "needs at least one territory"

pub data Store {
  name: Name,
  url: Setting,
  upload_time: Span,
  review_delay: Span,
  cutoff: Span,                      // How long before its time it stops taking withdrawals.
  licenses: Map<Name, Territories>,  // Where it may publish each language.
  slot: Slot? = none,
}

pub data Plan {
  chapter: Name,
  release_at: Moment,
  margin: PositiveSpan = Span { duration: 5m },
  poll_every: PositiveSpan = Span { duration: 30s },
  territories: Map<Name, ZoneName>,
  editions: List<Edition>,
  stores: List<Store>,
}

pub Plan is Json

// One language at one store. Each is reviewed, scheduled and withdrawn by itself.
pub data Listing is Json { store: Name, language: Name }

pub Listing is Shown {
  fn text(self) -> Text { "{@language} at {@store}" }
}

pub fn Store.listings(self) -> List<Listing> {
  @licenses.keys().map(language => Listing { store: @name, language })
}

pub fn Plan.listings(self) -> List<Listing> { @stores.flat_map(store => store.listings()) }

// Returns what's wrong with the plan as a whole, if anything. Its types check each value.
pub fn Plan.problem(self) -> Text? {
  claim if result is none {
    @has_days_to_spare() or every store in @stores { store.slot is none }
  }

  if not @editions.any(edition => edition.required) { return "no language is required" }

  for edition in @editions {
    language = edition.language
    if @editions.count(other => other.language == language) > 1 {
      return "the language {language} is listed twice"
    }

    if edition.required and not @stores.any(store => store.licenses.has(language)) {
      return "{language} is required, but no store is licensed for it"
    }
  }

  for store in @stores {
    if @store_problem(store) is some(problem) { return "the store {store.name} {problem}" }
  }

  none
}

fn Plan.store_problem(self, store: Store) -> Text? {
  if @stores.count(other => other.name == store.name) > 1 { return "is listed twice" }
  if store.licenses.is_empty() { return "has no license" }
  if store.slot is not none and not @has_days_to_spare() {
    return "has a slot, and release_at is too late for one"
  }

  for language, territories in store.licenses {
    if not @editions.any(edition => edition.language == language) {
      return "is licensed for {language}, which has no edition"
    }

    for territory in territories {
      if not @territories.has(territory) {
        return "is licensed in {territory}, which isn't one of the territories"
      }
    }
  }

  none
}

// The moment is midnight UTC, or a multiple of the slot's length after it.
pub spec fn is_on_slot(moment: Moment, slot: Slot) -> Bool {
  moment.micros().floor_mod(24h.micros()) % slot.duration.micros() == 0
}

// Moments end in the year 20237, and on their last day there may be no next slot.
pub fn Plan.has_days_to_spare(self) -> Bool { @release_at + 24h - @release_at == 24h }

// When this store publishes. An earlier slot may be nearer, but it's before the agreed moment.
pub fn Plan.time_of(self, store: Store) -> Moment {
  claim result >= @release_at
  claim match store.slot {
    none => result == @release_at
    some(slot) => result - @release_at < slot.duration
      and if @has_days_to_spare() { is_on_slot(result, slot) }
  }

  slot = store.slot else return @release_at
  next = @release_at.round_up(slot.duration)
  proof days_keep_slots(next.micros(), slot.duration.micros())
  next
}

// A slot divides a day, so counting slots from 1970 is the same as counting them from midnight.
proof fn days_keep_slots(micros: Int, length: Int) {
  require length > 0

  spec day = 24h.micros()
  claim if day % length == 0 and micros.floor_mod(length) == 0 {
    micros.floor_mod(day) % length == 0
  }
}

// The last moment at which this store takes a withdrawal.
pub fn Plan.cutoff_of(self, store: Store) -> Moment { @time_of(store) - store.cutoff.duration }

pub fn Plan.earliest_cutoff(self) -> Moment {
  claim every store in @stores { result <= @cutoff_of(store) }
  claim result <= @release_at
  claim result == @release_at or any store in @stores { result == @cutoff_of(store) }

  var earliest = @release_at
  for store in @stores { earliest = min(earliest, @cutoff_of(store)) }
  earliest
}

// When scheduling ends and the decision is due. It leaves every store a margin for a withdrawal.
pub fn Plan.decide_by(self) -> Moment {
  claim every store in @stores {
    result <= @time_of(store) - store.cutoff.duration - @margin.duration
  }

  claim result == @earliest_cutoff() - @margin.duration

  @earliest_cutoff() - @margin.duration
}

// When the worker stops waiting for approvals. It leaves a margin for scheduling.
pub fn Plan.reviews_close(self) -> Moment {
  claim every store in @stores {
    result <= @time_of(store) - store.cutoff.duration - @margin.duration * 2
  }

  @decide_by() - @margin.duration
}

// When the decision is due for a run that takes over at `now` from one that died, if the earliest
// cutoff is `cutoff`. However late it is, the stores get some time to say what they have.
pub fn Plan.recover_by(self, cutoff: Moment, now: Moment) -> Moment {
  claim if now <= cutoff { result <= cutoff }
  claim result >= cutoff - @margin.duration
  claim if Moment.epoch() <= now <= cutoff - @margin.duration - @margin.duration {
    result == cutoff - @margin.duration
  }

  claim if now > cutoff { result == now + 30s }

  time_left = cutoff - now
  if time_left < 0s { now + 30s } else { max(cutoff - @margin.duration, now + time_left / 2) }
}

pub fn Store.lead_time(self) -> Duration { @upload_time.duration + @review_delay.duration }

// An upload that starts after this isn't expected to be approved in time.
pub fn Plan.latest_start(self, store: Store) -> Moment { @reviews_close() - store.lead_time() }
