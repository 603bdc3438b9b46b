# Notes

## Open questions
There are none.

## Rules that must always hold
1. No store is ever told to publish before the agreed moment, or between two of its slots.
2. No store is ever told to publish outside the territories that it's licensed for.
3. The release goes ahead only when every required language has an approving store.
4. An approval counts only for the exact page list that the store reviewed, and never once the store
   was seen to take it back.
5. The decision comes before the earliest cutoff, while every store can still withdraw. Once a cutoff
   has passed, only `withdraw --force` postpones a release that may be whole on the plan's terms.
6. A store that may have been told to publish is never forgotten. After a postponement it has either
   confirmed the withdrawal, or is reported as unconfirmed.
7. No order is sent, and no release goes ahead, on a plan that release.json had stopped giving when it
   was checked for that order or that decision.
8. A run decides and withdraws on time, whether or not anyone reads its progress.
9. A page that stalls never delays the decision past its deadline, or makes another language miss one.
10. Unless it postpones, `amend` never withdraws an order that counts before its store has confirmed
    the replacement.
11. `amend` sends no order later than one margin before that listing's cutoff.
12. Replacing a folder never makes a running command overwrite another's record.
13. An order only counts for the address that it went to.

## Other rules
These are the ones that neither SPEC.md nor README.md gives.

### The plan and the folder
- The same value in other words is no change to release.json, so `"2h"` may become `"120m"`, a moment
  may take another offset, and a default may be written out. The order of a list does count.
- A change is final once a command has seen it, even if it's then undone. If the folder was replaced
  too, that's the reason that's given.
- A plan with a slot is invalid on the clock's last day, in the year 20237.
- A new `slot` or `release_at` that moves no scheduled order's time needs no withdrawal.
- Once a folder has a record of orders, even withdrawn ones, it's refused for any other `chapter`.

### Pages and reviews
- Lead times are estimates. A store that's past its "start by" is still tried, with a warning. One
  page's upload is given the store's whole `upload_time` and 10 seconds more, and is then retried.
- A `failed` review is resubmitted as it is. A `rejected` one waits for its pages to change.
- A store can take an approval back at any time, by naming other pages or any other state, even one
  that README.md doesn't list, or by answering 404. But an approval outlasts an outage, a reply that
  names no state, or a 404 once the order is scheduled and its time has come.
- Only a page's own failure or its 30 seconds make it unreadable, and never a reading that was canceled.
  If the same page comes back, so does its approval, unless the store has taken that back meanwhile.
- A page that last stalled isn't tried again as the reviews close, or for `amend`'s report. A language
  that runs out of time at the close is reported as `its pages weren't checked in time`.

### Orders and withdrawals
- A run decides as soon as every store has approved and confirmed. Until then, even a store that
  isn't needed gets all the time there is.
- Once orders are out, an approval that's taken back is gone for that attempt, even if it's given
  again. The order is withdrawn at the decision, which still waits for the other orders.
- A review is only polled at the address that its order went to. The run that sent an order withdraws
  it there too, whatever release.json says by then.
- A store that says it scheduled another moment, other territories or other pages is withdrawn at
  once, and doesn't count. If that fails, it's tried again at each poll, even before the decision.
- A withdrawal is retried until the order's recorded cutoff, even if that has been corrected, so a
  run may outlast its decision by hours. Each failure is logged as it happens. A signal ends the
  retries after one try at each store, but a change to release.json doesn't.
- After a postponement, `run` starts a new attempt if the reviews are still open, but only once
  every earlier order is confirmed as withdrawn.
- `withdraw` refuses if it can't save that it has postponed a release, or if a `url` isn't an http or
  https address. It logs each token that it can't read, and if that store's url has changed too, the
  report gives the url as the reason.

### Cutoffs
- An order's cutoff is the earlier of the recorded one and the order's own moment less the `cutoff`
  that release.json now gives for a store with the same name and url. A new `release_at` or `slot`
  moves neither. It's what a command checks and prints. `amend` records a new order with its listing's.
- `withdraw` needs `--force` past the cutoff of an order that a killed `amend` was sending, as it does
  past that of a scheduled one.

### Recoveries
- The pages and the stores share one deadline: a margin before the earliest cutoff, or half the time
  that's left to it if that's longer, or 30 seconds once it has passed. A recovery that began before a
  cutoff and ends after it asks again.
- Even the stores that had confirmed are asked, but not one that scheduled other terms. Each order
  waits only for its own language's pages, and once it's confirmed, for up to 10 seconds for its
  review's first poll. Neither a recovery nor a second `run` reads a language that has no order.
- A 404 means that the store never had the order, unless this same run had heard it confirmed and its
  time has come as the answer arrives. Then it counts as no answer.
- Past a cutoff, a release may be whole so long as each required language has an order that its store
  hasn't denied, even if the pages have since changed. An order that has lost its approval is no part
  of it, so that can postpone without `--force`. If its store may still publish, the exit code is 3.

### `amend`
- An order that isn't scheduled may be for another time than its store's, so a store that has no
  scheduled order can gain, change or lose a `slot`. The record doesn't hold `release_at`, which is
  taken to have changed if no order is for it or for its store's time, and one's store has no slot.
- The check has as long as a recovery would, by the next cutoff that's still to come.
- The check postpones for any required language that has no store, even if it had none before, as
  when a language whose order was refused has since become required. Only the cutoffs of orders that
  count, or that a killed `amend` left unanswered, can keep it from that.
- Only a check that isn't stopped postpones. After Ctrl-C or a change to release.json, what was found
  to be lost is still withdrawn. If a required language has no store then, or loses its last one
  during the update, the release is incomplete, and the next `amend` postpones it if it still can.
- A language with a page that can't be read has `old pages`, and is waited for as in a run. If the
  folder was replaced, `old pages` goes by the pages that are now under its name.
- A listing's pages are read again just before its order. If they're back to what the old order has,
  no new one is sent. An edit after that waits for the next `amend`.
- A confirmed order's review is polled once more, for up to 10 seconds, before the order counts.
- If a new order can't be saved, the listing keeps what it has. If its confirmation can't be, the store
  keeps both orders, and `amend` exits with 3.
- After a kill, a new order counts if its store says that it has it, however late that is, unless it
  has lost its approval or its license, isn't for its store's time, or the old order is up to date
  again. Otherwise it's withdrawn, and the listing is updated afresh. Until then `run` refuses, and
  suggests `amend`.
- Once an order is lost, replaced or given up, it never counts again, even if its store still has it.
  But if that can't be saved, the next `amend` only knows what the store says by then.

### Progress and the report
- While standard error isn't read, the latest 100,000 progress lines are kept for it, and a kill loses
  them. Another command can use the folder while the report waits for their reader.
- The exit code gives the outcome even if the report can't be printed.
- When `amend` postpones, its report has every listing under NOT UP TO DATE, as `not scheduled`.
- A listing with no order that counts is `withdrawal unconfirmed` if any of its orders is. An approval
  that was taken back stays in the report, even once the listing has a new order.
- `run` reports an incomplete release as going ahead once the missing languages are no longer required.
