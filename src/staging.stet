// Gets every listing reviewed. Nothing here can make a store publish.
import tasks
import server/slots
import ./pages
import ./plan { Edition, Listing, Name, Plan, Store }
import ./plan_file
import ./readers { Readings }
import ./record { Booking }
import ./rules { Approval, CurrentPages, PageList }
import ./storefront { Storefronts }
import ./timing
import ./progress

type ReviewState =
  | not_submitted
  | uploading
  | in_review
  | approved(PageList)
  | rejected(Text)
  | trouble(Text)

data PageProblem { words: Text, has_stalled: Bool = false }

// All that's known of the pages and their reviews.
pub type Staged {
  pub readonly pages: CurrentPages = Map(),
  page_problems: Map<Name, PageProblem> = Map(),
  states: Map<Listing, ReviewState>,
}
  claim every language, _ in @page_problems { not @pages.has(language) }

pub fn Staged.approvals(self) -> List<Approval> {
  // These are exactly the listings whose latest news is an approval, each with the pages it named.
  claim every approval in result {
    @states.get(approval.listing) == some(:approved(approval.pages))
  }

  claim every listing, state in @states {
    if state is :approved(reviewed) { result.has(Approval { listing, pages: reviewed }) }
  }

  @states.filter_map((listing, state) => {
    if state is :approved(reviewed) { Approval { listing, pages: reviewed } } else { none }
  })
}

fn Staged.is_approved(self, listing: Listing) -> Bool {
  @states.get(listing) is some(:approved(reviewed))
    and @pages.get(listing.language) == some(reviewed)
}

fn Staged.is_complete(self) -> Bool { @states.all((listing, _) => @is_approved(listing)) }

// Whether a store has approved some pages of this language, even if they aren't the current ones.
fn Staged.has_any_approval(self, language: Name) -> Bool {
  @states.any((listing, state) => listing.language == language and state is :approved(_))
}

pub fn Staged.has_stalled(self, language: Name) -> Bool {
  @page_problems.get(language)?.has_stalled == true
}

pub fn Staged.describe(self, listing: Listing) -> Text {
  if @page_problems.get(listing.language) is some(problem) { return problem.words }

  if @is_approved(listing) { return "approved" }
  (@states.get(listing) else panic("the listing is in the plan")).why_unapproved()
}

table ReviewState.why_unapproved(self) -> Text {
  :not_submitted    => "not submitted"
  :uploading        => "uploading"
  :in_review        => "in review"
  :approved(_)      => "only a different page list is approved"
  :rejected(reason) => "rejected: {reason}"
  :trouble(reason)  => reason
}

// ## What the tasks share

pub shared port Board = Staged {
  pages_of,
  has_approved,
  is_complete,
  set_pages,
  set_state,
  snapshot,
}

const changed = tasks.Notify.new()

// What's known before any store has been asked.
pub fn begin(plan: Plan) -> Staged {
  Staged { states: Map.of(plan.listings(), listing => (listing, ReviewState.not_submitted)) }
}

fn Staged.pages_of(self, language: Name) -> PageList? { @pages.get(language) }

fn Staged.has_approved(self, listing: Listing, page_list: PageList) -> Bool {
  @states.get(listing) == some(:approved(page_list))
}

fn Staged.snapshot(self) -> Staged { self }

type Reading = whole(PageList) | unreadable(PageProblem)

// Returns whether anything changed.
fn Staged.set_pages(edit self, language: Name, reading: Reading) -> Bool {
  // A language has just the pages of its latest reading, so one that can't be read has none.
  claim match reading {
    :whole(page_list) => @pages.get(language) == some(page_list)
    :unreadable(_) => not @pages.has(language)
  }

  claim every other: Name {
    other == language or @pages.get(other) == (old @pages).get(other)
  }

  match reading {
    :whole(page_list) => {
      if @pages.get(language) == some(page_list) { return false }
      @pages[language] = page_list
      _ = @page_problems.swap_remove(language)
    }
    :unreadable(problem) => {
      if @page_problems.get(language) == some(problem) { return false }
      @page_problems[language] = problem
      _ = @pages.swap_remove(language)
    }
  }

  changed.wake_all()
  true
}

// Returns the listing's new description, if it has changed.
fn Staged.set_state(edit self, listing: Listing, state: ReviewState) -> Text? {
  // The latest news replaces an approval, and says nothing of any other listing.
  claim @states.get(listing) == some(state)
  claim every other: Listing {
    other == listing or @states.get(other) == (old @states).get(other)
  }

  if @states.get(listing) == some(state) { return none }
  @states[listing] = state
  changed.wake_all()
  @describe(listing)
}

// ## The tasks

// Works on all the listings at once, until each is approved, the reviews close or release.json
// changes.
pub fn stage(folder: Path, plan: Plan, stores: Storefronts) -> Staged {
  claim before timing.until(_, deadline, _) { deadline == plan.reviews_close() }

  with Board = begin(plan), Readings = readers.idle() {
    is_complete = timing.until(plan, plan.reviews_close(), () => {
      tasks.race(
        () => await_approvals(plan),
        () => watch_folder(plan),
        () => serve_readings(folder, plan),
        () => follow_all(folder, plan, stores),
      ).0
    })

    // Either way, the pages are read last, so that an edit can't hide behind an older approval.
    if is_complete != true and not tasks.is_canceled() and not plan_file.has_changed() {
      read_after_reviews(folder, plan)
    }

    Board.snapshot()
  }
}

// Returns true once every listing is approved for the pages as they are, or false if it's canceled.
fn await_approvals(plan: Plan) -> Bool {
  languages = Set.of(plan.listings().map(listing => listing.language)).keys()
  while changed.wait_until(forever, () => Board.is_complete()) {
    if tasks.map(languages, language => readers.await_fresh(language)).has(false) { return false }
    if Board.is_complete() { return true }
  }

  false
}

// Checks release.json and has the pages read at each poll, until it's canceled or finds a change.
fn watch_folder(plan: Plan) {
  while plan_file.is_same_plan_and_folder(plan) {
    readers.prompt(plan.editions)
    if tasks.sleep(timing.pause(plan, plan.reviews_close())) is not :woke { return }
  }
}

// The orders wait for this, so it only reads the languages that may get one. The release can't do
// without a required language, but an optional one leaves the others half their time.
fn read_after_reviews(folder: Path, plan: Plan) {
  time_left = plan.decide_by() - Clock.now()
  if time_left <= 0s { return }  // The machine has slept, and no order will be sent.

  staged = Board.snapshot()
  _ = tasks.map(plan.editions, edition => {
    if not staged.has_any_approval(edition.language) or staged.has_stalled(edition.language) {
      return
    }

    limit = if edition.required { time_left } else { time_left / 2 }
    tasks.limit_waits(limit, () => read_pages(folder, edition)) catch _ {
      note_pages(edition.language, :unreadable(PageProblem {
        words: "its pages weren't checked in time",
      }))
    }
  })
}

// Puts a language's pages on the board whenever a reading is called for, until it's canceled.
pub fn serve_readings(folder: Path, plan: Plan) {
  readers.serve(plan.editions, edition => read_pages(folder, edition))
}

// A reading that's cut short fails, and leaves the board as it was.
pub fn read_pages(folder: Path, edition: Edition) {
  reading = Reading.whole(pages.page_list(folder, edition)) catch pages.Unreadable(e) {
    :unreadable(PageProblem { words: e.text(), has_stalled: e.has_stalled })
  }

  note_pages(edition.language, reading)
}

fn note_pages(language: Name, reading: Reading) {
  if not Board.set_pages(language, reading) { return }
  progress.log(match reading {
    :whole(page_list) => "{language}: read {page_list.size.with_noun("page", "pages")}"
    :unreadable(problem) => "{language}: {problem.words}"
  })
}

// Each language's pages, as its latest reading found them.
pub fn current_pages() -> CurrentPages { Board.snapshot().pages }

// Whether a reading that begins after this call finds these pages.
pub fn are_still(language: Name, expected: PageList) -> Bool {
  readers.await_fresh(language) and Board.pages_of(language) == some(expected)
}

fn follow_all(folder: Path, plan: Plan, stores: Storefronts) {
  _ = tasks.map(plan.stores, store => {
    editions = plan.editions.filter(edition => store.licenses.has(edition.language))
    _ = tasks.map(editions, edition => follow(folder, plan, stores, store, edition))
  })
}

// Keeps one listing's submission in step with its pages, until it's canceled. It goes on after an
// approval, since the pages may change or the store may take it back.
fn follow(folder: Path, plan: Plan, stores: Storefronts, store: Store, edition: Edition) {
  listing = Listing { store: store.name, language: edition.language }
  var last_whole: PageList? = none
  while not tasks.is_canceled() {
    // It keeps asking while a page can't be read. Otherwise an approval that the store took back
    // meanwhile would count again when the page returned.
    current = Board.pages_of(edition.language)
    last_whole = current else last_whole
    if last_whole is some(page_list) {
      job = Job { listing, edition, page_list, start_by: plan.latest_start(store) }
      _ = job.poll(folder, stores)
    }

    wait_for_poll(plan, plan.reviews_close(), edition.language, current)
  }
}

// Waits until the next poll is due, or the language's pages are no longer `current`.
pub fn wait_for_poll(plan: Plan, deadline: Moment, language: Name, current: PageList?) {
  _ = changed.wait_until(timing.pause(plan, deadline), () => Board.pages_of(language) != current)
}

// One page list on its way to one store.
pub data Job { listing: Listing, edition: read Edition, page_list: read PageList, start_by: Moment }

// During this call, the store said that it has reviewed exactly these pages, and approves them.
pub spec fn said_approved(listing: Listing, page_list: PageList) -> Bool {
  (any Storefronts.review(_, asked, _) returned some(:approved(reviewed)) {
    asked == listing and reviewed.pages == page_list
  })
    or any Storefronts.submit(_, asked, _) returned :approved(reviewed) {
      asked == listing and reviewed.pages == page_list
    }
}

// Advances the job, and returns whether the store has just said that it approves these pages.
pub fn Job.poll(self, folder: Path, stores: Storefronts) -> Bool {
  claim if result { said_approved(@listing, @page_list) }

  state = @advance(folder, stores) catch e {
    // A poll that fails doesn't take an approval back.
    if not tasks.is_canceled() and not Board.has_approved(@listing, @page_list) {
      @note(:trouble("{e}"))
    }

    return false
  }

  @note(state)
  state == :approved(@page_list)
}

fn Job.note(self, state: ReviewState) {
  if Board.set_state(@listing, state) is some(words) { progress.log("{@listing}: {words}") }
}

// Asks the store how far it has got, and does what it's waiting for. So the same steps resume an
// upload, and resubmit after a failure, a correction or a restart.
fn Job.advance(self, folder: Path, stores: Storefronts) -> ReviewState {
  var review = stores.review(@listing, @page_list)
  if review is none | some(:failed(_)) {
    @note(state_of(review))
    if Clock.now() > @start_by {
      progress.log("{@listing}: submitting later than its lead time")
    }

    review = stores.submit(@listing, @page_list)
  }

  if review is some(:needs_pages(needed)) {
    @note(:uploading)
    var unsent = Set.of(needed.missing)
    for index, hash in @page_list {
      if unsent.swap_remove(hash) {
        stores.upload(@listing, hash, @read_for_upload(folder, index))
      }
    }

    review = stores.review(@listing, @page_list)
  }

  state_of(review)
}

// A language's uploads take turns to read. If a large plan's all read at once, a good page could
// use up its 30 seconds waiting for the processor.
fn Job.read_for_upload(self, folder: Path, index: Int) -> List<u8> {
  slots.run_when_free(@listing.language, () => 1, forever, () => {
    pages.read_unchanged(folder, @edition.pages[index], @page_list[index])
  }) else fail pages.CutShort {}
}

fn state_of(review: storefront.Review?) -> ReviewState {
  // Only a store's approval counts as one, and it's for the pages that the store named.
  claim match review {
    some(:approved(reviewed)) => result == :approved(reviewed.pages)
    else => result is not :approved(_)
  }

  match review else return :not_submitted {
    :needs_pages(_) => :uploading
    :in_review => :in_review
    :approved(reviewed) => :approved(reviewed.pages)
    :rejected(why) => :rejected(why.reason)
    :failed(why) => :trouble("the review failed: {why.reason}")
    :unclear(why) => :trouble(why.reason)
  }
}

// ## After the reviews

// Any review but an approval of just the order's pages takes it back. A poll that fails doesn't,
// and nor does one that finds no review once the store may have published.
spec fn keeps_approval(booking: Booking) -> Bool {
  after Storefronts.review(_, _, _) returned review {
    (review is some(:approved(reviewed)) and reviewed.pages == booking.order.pages)
      or (review is none and timing.may_have_published(booking) returned true)
  }
}

// Polls the review that an order rests on. Returns what the store said, if it no longer approves.
pub fn retraction_of(stores: Storefronts, booking: Booking) -> Text? {
  claim before Storefronts.review(_, listing, page_list) {
    listing == booking.order.listing and page_list == booking.order.pages
  }

  claim (result is none) == keeps_approval(booking)

  if verdict_on(stores, booking) is :taken_back(why) { why } else { none }
}

pub type Verdict = still_approved | taken_back(Text) | no_answer

pub fn verdict_on(stores: Storefronts, booking: Booking) -> Verdict {
  claim if result is :still_approved { said_approved(booking.order.listing, booking.order.pages) }

  claim (result is not :taken_back(_)) == keeps_approval(booking)

  // A missing review never takes down an order that its store may have published.
  claim if result is :taken_back(_) {
    after Storefronts.review(_, _, _) returned none {
      timing.may_have_published(booking) returned false
    }
  }

  if not stores.can_call(booking) { return :no_answer }
  review = stores.review(booking.order.listing, booking.order.pages) catch _ { return :no_answer }
  if review is none and timing.may_have_published(booking) { return :no_answer }

  state = state_of(review)
  if state == :approved(booking.order.pages) { return :still_approved }
  :taken_back(state.why_unapproved())
}
