// Gets every listing reviewed. Nothing here can make a store publish.
import tasks
import ./pages
import ./plan { Edition, Listing, Name, Plan, Store }
import ./plan_file
import ./record { Booking }
import ./rules { Approval, CurrentPages, PageList }
import ./storefront { Storefronts }
import ./timing

type Progress =
  | not_submitted
  | uploading
  | in_review
  | approved(PageList)
  | rejected(Text)
  | trouble(Text)

// All that's known of the pages and their reviews.
pub type Staged {
  pub readonly pages: CurrentPages = Map(),
  page_problems: Map<Name, Text> = Map(),
  progress: Map<Listing, Progress>,
}
  claim every language, _ in @page_problems { not @pages.has(language) }

pub fn Staged.approvals(self) -> List<Approval> {
  // These are exactly the listings whose latest news is an approval, each with the pages it named.
  claim every approval in result {
    @progress.get(approval.listing) == some(:approved(approval.pages))
  }

  claim every listing, progress in @progress {
    if progress is :approved(reviewed) { result.has(Approval { listing, pages: reviewed }) }
  }

  @progress.filter_map((listing, progress) => {
    if progress is :approved(reviewed) { Approval { listing, pages: reviewed } } else { none }
  })
}

fn Staged.is_approved(self, listing: Listing) -> Bool {
  @progress.get(listing) is some(:approved(reviewed))
    and @pages.get(listing.language) == some(reviewed)
}

fn Staged.is_complete(self) -> Bool { @progress.all((listing, _) => @is_approved(listing)) }

pub fn Staged.describe(self, listing: Listing) -> Text {
  if @page_problems.get(listing.language) is some(problem) { return problem }

  if @is_approved(listing) { return "approved" }
  (@progress.get(listing) else panic("the listing is in the plan")).why_unapproved()
}

table Progress.why_unapproved(self) -> Text {
  :not_submitted    => "not submitted"
  :uploading        => "uploading"
  :in_review        => "in review"
  :approved(_)      => "only a different page list is approved"
  :rejected(reason) => "rejected: {reason}"
  :trouble(reason)  => reason
}

// ## What the tasks share

pub shared port Board = Staged {
  pages_of,
  has_approved,
  is_complete,
  set_pages,
  set_progress,
  snapshot,
}

const changed = tasks.Notify.new()

// What's known before any store has been asked.
pub fn begin(plan: Plan) -> Staged {
  Staged { progress: Map.of(plan.listings(), listing => (listing, Progress.not_submitted)) }
}

fn Staged.pages_of(self, language: Name) -> PageList? { @pages.get(language) }

fn Staged.has_approved(self, listing: Listing, page_list: PageList) -> Bool {
  @progress.get(listing) == some(:approved(page_list))
}

fn Staged.snapshot(self) -> Staged { self }

type Reading = whole(PageList) | unreadable(Text)

// Returns whether anything changed.
fn Staged.set_pages(edit self, language: Name, reading: Reading) -> Bool {
  // A language has just the pages of its latest reading, so one that can't be read has none.
  claim match reading {
    :whole(page_list) => @pages.get(language) == some(page_list)
    :unreadable(_) => not @pages.has(language)
  }

  claim every other: Name {
    other == language or @pages.get(other) == (old @pages).get(other)
  }

  match reading {
    :whole(page_list) => {
      if @pages.get(language) == some(page_list) { return false }
      @pages[language] = page_list
      _ = @page_problems.swap_remove(language)
    }
    :unreadable(problem) => {
      if @page_problems.get(language) == some(problem) { return false }
      @page_problems[language] = problem
      _ = @pages.swap_remove(language)
    }
  }

  changed.wake_all()
  true
}

// Returns the listing's new description, if it has changed.
fn Staged.set_progress(edit self, listing: Listing, progress: Progress) -> Text? {
  // The latest news replaces an approval, and says nothing of any other listing.
  claim @progress.get(listing) == some(progress)
  claim every other: Listing {
    other == listing or @progress.get(other) == (old @progress).get(other)
  }

  if @progress.get(listing) == some(progress) { return none }
  @progress[listing] = progress
  changed.wake_all()
  @describe(listing)
}

// ## The tasks

// Works on all the listings at once, until each is approved, the reviews close or release.json
// changes.
pub fn stage(folder: Path, plan: Plan, stores: Storefronts) -> Staged {
  claim before timing.until(_, deadline, _) { deadline == plan.reviews_close() }

  with Board = begin(plan) {
    is_complete = timing.until(plan, plan.reviews_close(), () => {
      tasks.cancel_when(() => watch_pages(folder, plan), () => follow_all(folder, plan, stores))
    })

    // Either way, the pages are read last, so that an edit can't hide behind an older approval.
    if is_complete != true and not tasks.is_canceled() { read_pages(folder, plan) }
    Board.snapshot()
  }
}

// Returns true once every listing is approved for the pages as they are, or false if it's canceled
// or release.json has changed.
fn watch_pages(folder: Path, plan: Plan) -> Bool {
  while not tasks.is_canceled() and plan_file.is_unchanged(plan) {
    read_pages(folder, plan)
    if Board.is_complete() { return true }
    _ = changed.wait_until(timing.pause(plan, plan.reviews_close()), () => Board.is_complete())
  }

  false
}

pub fn read_pages(folder: Path, plan: Plan) {
  for edition in plan.editions {
    reading = Reading.whole(pages.page_list(folder, edition)) catch e { :unreadable(e.text()) }
    if Board.set_pages(edition.language, reading) {
      timing.log(match reading {
        :whole(page_list) => "{edition.language}: read {page_list.size.with_noun("page", "pages")}"
        :unreadable(problem) => "{edition.language}: {problem}"
      })
    }
  }
}

fn follow_all(folder: Path, plan: Plan, stores: Storefronts) {
  _ = tasks.map(plan.stores, store => {
    editions = plan.editions.filter(edition => store.licenses.has(edition.language))
    _ = tasks.map(editions, edition => follow(folder, plan, stores, store, edition))
  })
}

// Keeps one listing's submission in step with its pages, until it's canceled. It goes on after an
// approval, since the pages may change or the store may take it back.
fn follow(folder: Path, plan: Plan, stores: Storefronts, store: Store, edition: Edition) {
  listing = Listing { store: store.name, language: edition.language }
  var last_whole: PageList? = none
  while not tasks.is_canceled() {
    // It keeps asking while a page can't be read. Otherwise an approval that the store took back
    // meanwhile would count again when the page returned.
    current = Board.pages_of(edition.language)
    last_whole = current else last_whole
    if last_whole is some(page_list) {
      job = Job { listing, edition, page_list, start_by: plan.latest_start(store) }
      _ = job.poll(folder, stores)
    }

    wait_for_poll(plan, plan.reviews_close(), edition.language, current)
  }
}

// Waits until the next poll is due, or the language's pages are no longer `current`.
pub fn wait_for_poll(plan: Plan, deadline: Moment, language: Name, current: PageList?) {
  _ = changed.wait_until(timing.pause(plan, deadline), () => Board.pages_of(language) != current)
}

// One page list on its way to one store.
pub data Job { listing: Listing, edition: read Edition, page_list: read PageList, start_by: Moment }

// During this call, the store said that it has reviewed exactly these pages, and approves them.
pub spec fn said_approved(listing: Listing, page_list: PageList) -> Bool {
  (any Storefronts.review(_, asked, _) returned some(:approved(reviewed)) {
    asked == listing and reviewed.pages == page_list
  })
    or any Storefronts.submit(_, asked, _) returned :approved(reviewed) {
      asked == listing and reviewed.pages == page_list
    }
}

// Advances the job, and returns whether the store has just said that it approves these pages.
pub fn Job.poll(self, folder: Path, stores: Storefronts) -> Bool {
  claim if result { said_approved(@listing, @page_list) }

  progress = @advance(folder, stores) catch e {
    // A poll that fails doesn't take an approval back.
    if not tasks.is_canceled() and not Board.has_approved(@listing, @page_list) {
      @note(:trouble("{e}"))
    }

    return false
  }

  @note(progress)
  progress == :approved(@page_list)
}

fn Job.note(self, progress: Progress) {
  if Board.set_progress(@listing, progress) is some(words) { timing.log("{@listing}: {words}") }
}

// Asks the store how far it has got, and does what it's waiting for. So the same steps resume an
// upload, and resubmit after a failure, a correction or a restart.
fn Job.advance(self, folder: Path, stores: Storefronts) -> Progress {
  var review = stores.review(@listing, @page_list)
  if review is none | some(:failed(_)) {
    @note(progress_of(review))
    if Clock.now() > @start_by {
      timing.log("{@listing}: submitting later than its lead time")
    }

    review = stores.submit(@listing, @page_list)
  }

  if review is some(:needs_pages(needed)) {
    @note(:uploading)
    var unsent = Set.of(needed.missing)
    for index, hash in @page_list {
      if unsent.swap_remove(hash) {
        stores.upload(@listing, hash, pages.read_unchanged(folder, @edition.pages[index], hash))
      }
    }

    review = stores.review(@listing, @page_list)
  }

  progress_of(review)
}

fn progress_of(review: storefront.Review?) -> Progress {
  // Only a store's approval counts as one, and it's for the pages that the store named.
  claim match review {
    some(:approved(reviewed)) => result == :approved(reviewed.pages)
    else => result is not :approved(_)
  }

  match review else return :not_submitted {
    :needs_pages(_) => :uploading
    :in_review => :in_review
    :approved(reviewed) => :approved(reviewed.pages)
    :rejected(why) => :rejected(why.reason)
    :failed(why) => :trouble("the review failed: {why.reason}")
    :unclear(why) => :trouble(why.reason)
  }
}

// ## After the reviews

// Any review but an approval of just the order's pages takes it back. A poll that fails doesn't,
// and nor does one that finds no review once the store may have published.
spec fn keeps_approval(booking: Booking) -> Bool {
  after Storefronts.review(_, _, _) returned review {
    (review is some(:approved(reviewed)) and reviewed.pages == booking.order.pages)
      or (review is none and timing.may_have_published(booking) returned true)
  }
}

// Polls the review that an order rests on. Returns what the store said, if it no longer approves.
pub fn retraction_of(stores: Storefronts, booking: Booking) -> Text? {
  claim before Storefronts.review(_, listing, page_list) {
    listing == booking.order.listing and page_list == booking.order.pages
  }

  claim (result is none) == keeps_approval(booking)

  if verdict_on(stores, booking) is :taken_back(why) { why } else { none }
}

pub type Verdict = still_approved | taken_back(Text) | no_answer

pub fn verdict_on(stores: Storefronts, booking: Booking) -> Verdict {
  claim if result is :still_approved { said_approved(booking.order.listing, booking.order.pages) }

  claim (result is not :taken_back(_)) == keeps_approval(booking)

  if not stores.can_call(booking) { return :no_answer }
  review = stores.review(booking.order.listing, booking.order.pages) catch _ { return :no_answer }
  if review is none and timing.may_have_published(booking) { return :no_answer }

  progress = progress_of(review)
  if progress == :approved(booking.order.pages) { return :still_approved }
  :taken_back(progress.why_unapproved())
}
