# Notes

## Open questions
- **Should a 404 count as no answer for an order that was never recorded as confirmed?** After a kill,
  the record doesn't say whether a store got its order, so past its time a 404 may mean "never had it"
  or "published it". The ticket only names scheduled orders, so it's still taken as the first. A `run`
  that's restarted after one store has published can then withdraw the other languages (exit code 3).

## Rules that must always hold
1. No store is ever told to publish before the agreed moment.
2. No store is ever told to publish outside the territories that it's licensed for.
3. The release goes ahead only when every required language has an approving store.
4. An approval counts only for the exact page list that the store reviewed.
5. The decision comes before the earliest cutoff, while every store can still withdraw. Once a cutoff
   has passed, only `withdraw --force` postpones a release that may be whole on the plan's terms.
6. A store that may have been told to publish is never forgotten. After a postponement it has either
   confirmed the withdrawal, or is reported as unconfirmed.
7. No store is told a moment, a territory or a list of page files that release.json had stopped
   giving when it was checked for that order.
8. A release never goes ahead on a plan that was changed before the last check.
9. A release never goes ahead on an approval that its store was seen to take back.
10. A run decides and withdraws on time, whether or not anyone reads its progress.
11. Unless it postpones, `amend` never withdraws an order that counts before its store has confirmed
    the replacement.
12. `amend` sends no order later than one margin before that listing's cutoff.
13. A store with a slot is only ever sent a time that's one of its slots.
14. A plan with no `slot` gets the same answers as it did before there were slots.
15. Replacing a folder never makes a running command overwrite another's record.
16. An order only counts for the address that it went to.
17. A page that stalls never delays the decision past its deadline, or makes another language miss one.

## Other rules
- The stores' API is the one in README.md. A real store needs an adapter in front of it.
- One store for each required language is enough, anywhere in the world. A territory may go without
  a language if its own store isn't ready.
- A run decides as soon as every store has approved and confirmed. Until then, even a store that
  isn't needed gets all the time there is.
- A store's time is its first slot at or after `release_at`, or with no `slot`, `release_at` itself.
  Its orders are for that time, and its `cutoff` counts back from it. The earliest cutoff is never
  later than `release_at`. A plan with a slot is invalid on the clock's last day, in the year 20237.
- A new `slot` or `release_at` that moves no scheduled order's time needs no withdrawal.
- Lead times are estimates. A store that's past its "start by" is still tried, with a warning. One
  page's upload is given the store's whole `upload_time` and 10 seconds more, and is then retried.
- A `failed` review is resubmitted as it is. A `rejected` one waits for its pages to change.
- A store can take an approval back at any time, by naming other pages or any other state, even one
  that README.md doesn't list, or by answering 404. But an approval outlasts an outage, a reply that
  names no state, or a 404 once the order is scheduled and its time has come.
- Once orders are out, an approval that's taken back is gone for that attempt, even if it's given
  again. The run saves that at once, and withdraws the order at the decision, which still waits for
  the other orders. A new attempt can use a new approval.
- No decision waits for a poll of a review, except that a recovery gives the first poll of each
  order 10 seconds after the store has confirmed it, within its deadline. `amend` likewise polls once
  more before a confirmed order counts. A review is only polled at the address that its order went to.
- A language with a page that can't be read has no approval. If the same page comes back, so does
  the approval, unless the store has taken it back meanwhile.
- Only a page's own failure or its 30 seconds make it unreadable, and never a reading that was canceled.
- A page that last stalled isn't tried again as the reviews close, or for `amend`'s report. One that
  first stalls at the close holds the orders for up to 30 seconds, or half the margin if it's optional
  and that's less. A language that runs out of time there is reported as `its pages weren't checked in
  time`.
- A recovery reads the pages and asks the stores within the same deadline, and each order waits only
  for its own language. It and a second `run` read no language that has no order.
- The tokens are read once, at the start. The pages are read at every poll, until scheduling begins.
  An edit to a page after that isn't published without `amend`.
- The same value in other words is no change, so `"2h"` may become `"120m"`, a moment may take
  another offset, and a default may be written out. The order of a list does count.
- A change to release.json is final once a run has seen it, even if it's then undone. A check that
  can't read the file, or finds it half saved, counts as a change.
- A store that says it scheduled another moment, other territories or other pages is withdrawn at
  once, and doesn't count. If that fails, it's tried again at each poll, even before the decision.
- A withdrawal is retried until the order's recorded cutoff, even if that has been corrected, so a
  run may outlast its decision by hours. Each failure is logged as it happens. A signal ends the
  retries after one try at each store, but a change to release.json doesn't.
- After a release has gone ahead, `run` reports it again from the record. If the plan or the pages no
  longer fit it, `run` refuses, and the stores keep what they have until `amend` or `withdraw`.
- After a postponement, `run` starts a new attempt if the reviews are still open, but only once
  every earlier order is confirmed as withdrawn. If a store never will confirm, settle it with that
  store, and then delete `state/`.
- After a crash during scheduling, `run` asks the stores what they have, and goes ahead with just
  those if they're enough. If not, it postpones. They have until the decision is due, or half the
  time that's left to the earliest cutoff if that's longer, or 30 seconds once it has passed.
- A run that takes over seconds before the earliest cutoff still decides before it, since either
  guess can be wrong. A store that doesn't answer in half the time left doesn't count.
- A run that finds a cutoff has passed, with orders out and nothing decided, recovers as a run after
  a crash does. It reads the pages again, and asks even the stores that had confirmed, but not one
  that scheduled other terms. A recovery that began before a cutoff and ends after it asks again.
- Once an order's time has come, a 404 counts as no answer in a recovery too, if the run itself had
  heard the store confirm that order. The time is judged as the answer arrives.
- A change to release.json or a signal during a recovery exits with 2, and leaves the decision to
  the next run. That includes one that a run wakes up to past a cutoff, and an edit that moves an
  order's cutoff into the past.
- In a recovery, `run` doesn't postpone if the stores may have a whole release on the plan's terms,
  and one of them is past its cutoff. It exits with 2, and postponing takes `withdraw --force`. A
  store may have its order unless it has said otherwise, even if the pages have since changed.
- A release isn't whole once a required language has lost its approval, so a recovery postpones it
  without `--force`. If that store publishes after all, the report has warned of it, with exit code 3.
- `withdraw` refuses without `--force` once a scheduled store is past its cutoff, or one that a killed
  `amend` was sending an order to. It also refuses if it can't save that it has postponed a release.
- `withdraw` logs each token that it can't read. If that store's url has changed too, the report gives
  the url as the reason. A `url` that isn't an http or https address still makes it refuse.
- An order's cutoff is the earlier of the recorded one and the order's own moment less the `cutoff`
  that release.json now gives for a store with the same name and url. A new `release_at` or
  `slot` moves neither. It's what a command checks and prints, and a run after a crash takes its
  deadline from it.
- The run that sent an order withdraws it at the address it went to, whatever release.json says by
  then. A later command can only do so while that store has the same name and url in release.json.
- A disk that hangs gets 30 seconds for each check or save, which then counts as failed. That
  can put the withdrawals 90 seconds behind the decision's deadline, or two minutes if approvals are
  being taken back, so `margin` should be longer.
- A run needs two file descriptors for each language at each store. If the hard limit is lower, a
  check of release.json can fail, which counts as a change. Each try at a page that has stalled also
  keeps a descriptor and a thread until the disk answers, and there's a try every 30 seconds or so.
- While standard error isn't read, the latest 100,000 progress lines are kept for it. The report and
  the exit wait until they're read, but another command can use the folder meanwhile. A kill loses
  them. If the system won't give the run a second descriptor for that stream, a line can block it.
- The exit code gives the outcome even if the report can't be printed.
- Once a folder has a record of orders, even withdrawn ones, it's refused for any other `chapter`.
- One run works on a folder at a time. Two copies of a folder know nothing of each other.
- A replaced folder is a change to release.json for every rule here, and is the reason that's given if
  both have happened. A save to a `state/` that was only moved succeeds, so it doesn't exit with 4.
  Nor does a run that's stopped in its reviews, which has nothing to save.

## Other rules for `amend`
- An order that isn't scheduled may be for another time than its store's, so a store that has no
  scheduled order can gain, change or lose a `slot`. The record doesn't hold `release_at`, which is
  taken to have changed if no order is for it or for its store's time, and one's store has no slot.
- The check makes one call about each order and one about its review, with no retries. It has as long
  as a recovery would, by the next cutoff that's still to come.
- The check postpones for any required language that has no store, even if it had none before, as
  when a language whose order was refused has since become required. Only the cutoffs of orders that
  count, or that a killed `amend` left unanswered, can keep it from that.
- Only the check postpones. If a required language loses its last store during the update, as when a
  store takes back the approval that both its orders rest on, the release is reported as incomplete.
  The next `amend` postpones it, if it still can.
- Ctrl-C or a change to release.json during the check doesn't postpone either. What was found to be
  lost is withdrawn, and the report goes by the plan that `amend` started with.
- If the folder was replaced, the report's `old pages` go by the pages that are now under its name.
- A listing's cutoff is the earliest of its store's in release.json and of every order that it has had
  at that address. An order for another time gives the same notice, counted back from the store's
  time. Its new order is recorded with that cutoff.
- A language with a page that can't be read has `old pages`, and is waited for as in a run.
- A listing's pages are read again just before its order. If they're back to what the old order has,
  no new one is sent. An edit after that waits for the next `amend`.
- A new order is only sent once it's saved. If it can't be, the listing keeps what it has.
- An old order isn't withdrawn until its replacement's confirmation is saved. So with a failed disk a
  store may keep both, and `amend` exits with 3.
- After a kill, a new order counts if its store says that it has it, however late that is, unless it
  has lost its approval or its license, isn't for its store's time, or the old order is up to date
  again. Otherwise it's withdrawn, and the listing is updated afresh. Until then `run` refuses, and
  suggests `amend`.
- Once an order is lost, replaced or given up, it never counts again, even if its store still has it.
  But if that can't be saved, the next `amend` only knows what the store says by then.
- A postponement's report has every listing under NOT UP TO DATE, as `not scheduled`.
- A listing with no order that counts is `withdrawal unconfirmed` if any of its orders is. An approval
  that was taken back stays in the report, even once the listing has a new order.
- `run` reports an incomplete release as going ahead once the missing languages are no longer required.
