// Gets every listing reviewed. Nothing here can make a store publish.
import tasks
import server/slots
import ./pages
import ./plan { Edition, Listing, Name, Plan, Store }
import ./plan_file
import ./readings { Reading, Readings }
import ./rules { Approval, CurrentPages, PageList }
import ./storefront { Storefronts }
import ./timing
import ./progress

// How far a listing's review has got.
pub type ReviewState =
  | not_submitted
  | uploading
  | in_review
  | approved(PageList)
  | rejected(Text)
  | trouble(Text)

pub table ReviewState.why_unapproved(self) -> Text {
  :not_submitted    => "not submitted"
  :uploading        => "uploading"
  :in_review        => "in review"
  :approved(_)      => "only a different page list is approved"
  :rejected(reason) => "rejected: {reason}"
  :trouble(reason)  => reason
}

// Whether the store has approved just the pages that this reading found.
fn ReviewState.approves(self, reading: Reading?) -> Bool {
  self is :approved(reviewed) and reading is some(:whole(current)) and current == reviewed
}

// A problem with the pages comes before any news of their review.
fn ReviewState.describe(self, reading: Reading?) -> Text {
  if reading is some(found) and found is not :whole(_) { return found.describe() }
  if @approves(reading) { "approved" } else { @why_unapproved() }
}

// ## What the tasks share

// The latest news of each listing's review.
pub type Reviews { states: Map<Listing, ReviewState> }

pub shared port Board = Reviews { has_approved, has_every_approval, set_state, snapshot }

const changed = tasks.Notify.new()

// What's known before any store has been asked.
pub fn begin(plan: Plan) -> Reviews {
  Reviews { states: Map.of(plan.listings(), listing => (listing, ReviewState.not_submitted)) }
}

fn Reviews.has_approved(self, listing: Listing, page_list: PageList) -> Bool {
  @states.get(listing) == some(:approved(page_list))
}

// These two count an approval of any pages, even if they aren't the current ones.
fn Reviews.has_every_approval(self) -> Bool { @states.all((_, state) => state is :approved(_)) }

fn Reviews.has_any_approval(self, language: Name) -> Bool {
  @states.any((listing, state) => listing.language == language and state is :approved(_))
}

fn Reviews.snapshot(self) -> Reviews { self }

// Returns whether it has changed.
fn Reviews.set_state(edit self, listing: Listing, state: ReviewState) -> Bool {
  // The latest news replaces an approval, and says nothing of any other listing.
  claim @states.get(listing) == some(state)
  claim every other: Listing {
    other == listing or @states.get(other) == (old @states).get(other)
  }

  if @states.get(listing) == some(state) { return false }
  @states[listing] = state
  changed.wake_all()
  true
}

// All that's known of the pages and their reviews at one moment.
pub type Staged { latest: readings.Latest, states: Map<Listing, ReviewState> }

pub fn so_far() -> Staged {
  Staged { latest: Readings.snapshot(), states: Board.snapshot().states }
}

pub fn Staged.pages(self) -> CurrentPages { @latest.pages() }

pub fn Staged.approvals(self) -> List<Approval> {
  // These are exactly the listings whose latest news is an approval, each with the pages it named.
  claim every approval in result {
    @states.get(approval.listing) == some(:approved(approval.pages))
  }

  claim every listing, state in @states {
    if state is :approved(reviewed) { result.has(Approval { listing, pages: reviewed }) }
  }

  @states.filter_map((listing, state) => {
    if state is :approved(reviewed) { Approval { listing, pages: reviewed } } else { none }
  })
}

fn Staged.is_complete(self) -> Bool {
  @states.all((listing, state) => state.approves(@latest.of(listing.language)))
}

pub fn Staged.describe(self, listing: Listing) -> Text {
  state = @states.get(listing) else panic("the listing is in the plan")
  state.describe(@latest.of(listing.language))
}

// ## The tasks

// Works on all the listings at once, until each is approved, the reviews close or release.json
// changes.
pub fn stage(folder: Path, plan: Plan, stores: Storefronts) -> Staged {
  claim before timing.until(_, deadline, _) { deadline == plan.reviews_close() }

  with Board = begin(plan), Readings = readings.logged() {
    has_finished = timing.until(plan, plan.reviews_close(), () => {
      tasks.race(
        () => await_approvals(plan),
        () => {
          while readings.poll_folder(plan) and timing.await_poll(plan, plan.reviews_close()) {}
        },
        () => readings.serve(folder, plan.editions),
        () => follow_all(folder, plan, stores),
      ).0
    })

    // Either way, the pages are read last, so that an edit can't hide behind an older approval.
    if has_finished != true and not tasks.is_canceled() and not plan_file.has_changed() {
      read_after_reviews(folder, plan)
    }

    so_far()
  }
}

// Returns true once every listing is approved for the pages as they are, or false if it's canceled.
fn await_approvals(plan: Plan) -> Bool {
  languages = Set.of(plan.listings().map(listing => listing.language)).keys()
  while await_complete() {
    if tasks.map(languages, language => readings.await_fresh(language)).has(false) { return false }
    if is_complete() { return true }
  }

  false
}

// The last thing that's needed may be an approval, or a page that's put back.
fn await_complete() -> Bool {
  (by_review, by_reading) = tasks.race(
    () => changed.wait_until(forever, is_complete),
    () => readings.changed.wait_until(forever, is_complete),
  )

  by_review or by_reading
}

// The first test saves copying the board at each piece of news.
fn is_complete() -> Bool { Board.has_every_approval() and so_far().is_complete() }

// The orders wait for this, so it only reads the languages that may get one. The release can't do
// without a required language, but an optional one leaves the others half their time.
fn read_after_reviews(folder: Path, plan: Plan) {
  time_left = plan.decide_by() - Clock.now()
  if time_left <= 0s { return }  // The machine has slept, and no order will be sent.

  reviews = Board.snapshot()
  approved = plan.editions.filter(edition => reviews.has_any_approval(edition.language))
  tasks.limit_waits(time_left, () => {
    readings.read_once(folder, approved, optional_limit: time_left / 2)
  })
}

fn follow_all(folder: Path, plan: Plan, stores: Storefronts) {
  _ = tasks.map(plan.stores, store => {
    editions = plan.editions.filter(edition => store.licenses.has(edition.language))
    _ = tasks.map(editions, edition => follow(folder, plan, stores, store, edition))
  })
}

// Keeps one listing's submission in step with its pages, until it's canceled. It goes on after an
// approval, since the pages may change or the store may take it back.
fn follow(folder: Path, plan: Plan, stores: Storefronts, store: Store, edition: Edition) {
  listing = Listing { store: store.name, language: edition.language }
  var last_whole: PageList? = none
  while not tasks.is_canceled() {
    // It keeps asking while a page can't be read. Otherwise an approval that the store took back
    // meanwhile would count again when the page returned.
    current = readings.pages_of(edition.language)
    last_whole = current else last_whole
    if last_whole is some(page_list) {
      job = Job { listing, edition, page_list, start_by: plan.latest_start(store) }
      _ = job.poll(folder, stores)
    }

    await_poll_or_edit(plan, plan.reviews_close(), edition.language, current)
  }
}

// Waits until the next poll is due, or the language's pages are no longer `current`.
pub fn await_poll_or_edit(plan: Plan, deadline: Moment, language: Name, current: PageList?) {
  _ = readings.changed.wait_until(
    timing.pause(plan, deadline),
    () => readings.pages_of(language) != current,
  )
}

// One page list on its way to one store.
pub data Job { listing: Listing, edition: read Edition, page_list: read PageList, start_by: Moment }

// During this call, the store said that it has reviewed exactly these pages, and approves them.
pub spec fn said_approved(listing: Listing, page_list: PageList) -> Bool {
  (any Storefronts.review(_, asked, _) returned some(:approved(reviewed)) {
    asked == listing and reviewed.pages == page_list
  })
    or any Storefronts.submit(_, asked, _) returned :approved(reviewed) {
      asked == listing and reviewed.pages == page_list
    }
}

// Advances the job, and returns whether the store has just said that it approves these pages.
pub fn Job.poll(self, folder: Path, stores: Storefronts) -> Bool {
  claim if result { said_approved(@listing, @page_list) }

  state = @advance(folder, stores) catch e {
    // A poll that fails doesn't take an approval back.
    if not tasks.is_canceled() and not Board.has_approved(@listing, @page_list) {
      @note(:trouble("{e}"))
    }

    return false
  }

  @note(state)
  state == :approved(@page_list)
}

fn Job.note(self, state: ReviewState) {
  if Board.set_state(@listing, state) {
    progress.log("{@listing}: {state.describe(Readings.of(@listing.language))}")
  }
}

// Asks the store how far it has got, and does what it's waiting for. So the same steps resume an
// upload, and resubmit after a failure, a correction or a restart.
fn Job.advance(self, folder: Path, stores: Storefronts) -> ReviewState {
  var review = stores.review(@listing, @page_list)
  if review is none | some(:failed(_)) {
    @note(state_of(review))
    if Clock.now() > @start_by {
      progress.log("{@listing}: submitting later than its lead time")
    }

    review = stores.submit(@listing, @page_list)
  }

  if review is some(:needs_pages(needed)) {
    @note(:uploading)
    var unsent = Set.of(needed.missing)
    for index, hash in @page_list {
      if unsent.swap_remove(hash) {
        stores.upload(@listing, hash, @read_for_upload(folder, index))
      }
    }

    review = stores.review(@listing, @page_list)
  }

  state_of(review)
}

// A language's uploads take turns to read. If a large plan's all read at once, a good page could
// use up its 30 seconds waiting for the processor.
fn Job.read_for_upload(self, folder: Path, index: Int) -> List<u8> {
  slots.run_when_free(@listing.language, () => 1, forever, () => {
    pages.read_unchanged(folder, @edition.pages[index], @page_list[index])
  }) else fail pages.CutShort {}
}

pub fn state_of(review: storefront.Review?) -> ReviewState {
  // Only a store's approval counts as one, and it's for the pages that the store named.
  claim match review {
    some(:approved(reviewed)) => result == :approved(reviewed.pages)
    else => result is not :approved(_)
  }

  match review else return :not_submitted {
    :needs_pages(_) => :uploading
    :in_review => :in_review
    :approved(reviewed) => :approved(reviewed.pages)
    :rejected(why) => :rejected(why.reason)
    :failed(why) => :trouble("the review failed: {why.reason}")
    :unclear(why) => :trouble(why.reason)
  }
}
