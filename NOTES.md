# Notes

## Open questions
- **Past a cutoff, is a release still "whole" if a required language has lost its approval?** Taken
  as no, on the view that a store doesn't publish what it no longer approves. So a recovery postpones
  it without `--force`. If that store refuses the withdrawal and publishes after all, its language
  comes out alone. The report warns of that, with exit code 3.

## Rules that must always hold
1. No store is ever told to publish before the agreed moment.
2. No store is ever told to publish outside the territories that it's licensed for.
3. The release goes ahead only when every required language has an approving store.
4. An approval counts only for the exact page list that the store reviewed.
5. The decision comes before the earliest cutoff, while every store can still withdraw. Once a cutoff
   has passed, only `withdraw --force` postpones a release that may be whole on the plan's terms.
6. A store that may have been told to publish is never forgotten. After a postponement it has either
   confirmed the withdrawal, or is reported as unconfirmed.
7. No store is told a moment, a territory or a list of page files that release.json had stopped
   giving when it was checked for that order.
8. A release never goes ahead on a plan that was changed before the last check.
9. A release never goes ahead on an approval that its store was seen to take back.
10. A run decides and withdraws on time, whether or not anyone reads its progress.

## Other rules
- The stores' API is the one in README.md. A real store needs an adapter in front of it.
- One store for each required language is enough, anywhere in the world. A territory may go without
  a language if its own store isn't ready.
- A run decides as soon as every store has approved and confirmed. Until then, even a store that
  isn't needed gets all the time there is.
- Lead times are estimates. A store that's past its "start by" is still tried, with a warning. One
  page's upload is given the store's whole `upload_time` and 10 seconds more, and is then retried.
- A `failed` review is resubmitted as it is. A `rejected` one waits for its pages to change.
- A store can take an approval back at any time, by naming other pages or any other state, even one
  that README.md doesn't list, or by answering 404. But an approval outlasts an outage, or a reply
  that names no state.
- Once orders are out, an approval that's taken back is gone for that attempt, even if it's given
  again. The run saves that at once, and withdraws the order at the decision, which still waits for
  the other orders. A new attempt can use a new approval.
- No decision waits for a poll of a review, except that a recovery gives the first poll of each
  order 10 seconds after the store has confirmed it, within its deadline. A review is only polled at
  the address that its order went to.
- A language with a page that can't be read has no approval. If the same page comes back, so does
  the approval, unless the store has taken it back meanwhile.
- The tokens are read once, at the start. The pages are read at every poll, until scheduling begins.
  An edit to a page after that isn't published.
- The same value in other words is no change, so `"2h"` may become `"120m"`, a moment may take
  another offset, and a default may be written out. The order of a list does count.
- A change to release.json is final once a run has seen it, even if it's then undone. A check that
  can't read the file, or finds it half saved, counts as a change.
- A store that says it scheduled another moment, other territories or other pages is withdrawn at
  once, and doesn't count. If that fails, it's tried again at each poll, even before the decision.
- A withdrawal is retried until the order's recorded cutoff, even if that has been corrected, so a
  run may outlast its decision by hours. Each failure is logged as it happens. A signal ends the
  retries after one try at each store, but a change to release.json doesn't.
- After a release has gone ahead, `run` reports it again from the record. If the plan or the pages no
  longer fit it, `run` refuses, and the stores keep what they have until `withdraw`.
- After a postponement, `run` starts a new attempt if the reviews are still open, but only once
  every earlier order is confirmed as withdrawn. If a store never will confirm, settle it with that
  store, and then delete `state/`.
- After a crash during scheduling, `run` asks the stores what they have, and goes ahead with just
  those if they're enough. If not, it postpones. They have until the decision is due, or half the
  time that's left to the earliest cutoff if that's longer, or 30 seconds once it has passed.
- A run that takes over seconds before the earliest cutoff still decides before it, since either
  guess can be wrong. A store that doesn't answer in half the time left doesn't count.
- A run that finds a cutoff has passed, with orders out and nothing decided, recovers as a run after
  a crash does. It reads the pages again, and asks even the stores that had confirmed, but not one
  that scheduled other terms. A recovery that began before a cutoff and ends after it asks again.
- A change to release.json or a signal during a recovery exits with 2, and leaves the decision to
  the next run. That includes one that a run wakes up to past a cutoff, and an edit that moves an
  order's cutoff into the past.
- In a recovery, `run` doesn't postpone if the stores may have a whole release on the plan's terms,
  and one of them is past its cutoff. It exits with 2, and postponing takes `withdraw --force`. A
  store may have its order unless it has said otherwise, even if the pages have since changed.
- `withdraw` refuses without `--force` once a scheduled store is past its cutoff. It also refuses if
  it can't save that it has postponed a release.
- An order's cutoff is the earlier of the recorded one and the order's own moment less the `cutoff`
  that release.json now gives for a store with the same name and url. A new `release_at` moves
  neither. It's what a command checks and prints, and a run after a crash takes its deadline from it.
- The run that sent an order withdraws it at the address it went to, whatever release.json says by
  then. A later command can only do so while that store has the same name and url in release.json.
- A disk that hangs gets 30 seconds for each page, check or save, which then counts as failed. That
  can put the withdrawals 90 seconds behind the decision's deadline, or two minutes if approvals are
  being taken back, so `margin` should be longer.
- A run needs two file descriptors for each language at each store. If the hard limit is lower, a
  check of release.json can fail, which counts as a change.
- While standard error isn't read, the latest 100,000 progress lines are kept for it. The report and
  the exit wait until they're read, but another command can use the folder meanwhile. A kill loses
  them. If the system won't give the run a second descriptor for that stream, a line can block it.
- The exit code gives the outcome even if the report can't be printed.
- Once a folder has a record of orders, even withdrawn ones, it's refused for any other `chapter`.
- One run works on a folder at a time. Two copies of a folder know nothing of each other.
