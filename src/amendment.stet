// Brings a release that's going ahead up to date with the pages and release.json.
import ./pages
import ./record { Record }
import ./release { Outcome, Refused, Release }

pub fn amend(release: Release) -> Outcome {
  earlier = load_amendable(release)
  current = pages.readable(release.folder, release.plan)
  unchecked_ids = Set.of(earlier.bookings.map(booking => booking.id))
  Outcome { record: earlier, shortfalls: earlier.shortfalls(release.plan, current, unchecked_ids) }
}

fn load_amendable(release: Release) -> Record {
  earlier = release.load() else Record { chapter: release.plan.chapter }
  if earlier.decision is not :go {
    fail Refused { message: "this release hasn't gone ahead, so there's nothing to amend. Use run" }
  }

  if earlier.obstacle_to_amending(release.plan) is some(obstacle) {
    fail Refused { message: "{obstacle}, which can't be amended. Use withdraw, and start again" }
  }

  earlier
}
