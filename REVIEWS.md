# Reviews

## 2027-01-07, at 55db090
I ran the built program against stand-in stores, and found two bugs. Neither is about slots.

These turned up nothing: 20 spellings of `slot`, repeated and misspelled keys, a record cut short,
redirects, replies with extra fields or control characters, `nohup`, closed or shared output, and a
store joining on its slot after `release_at`. Nor did 400 random sequences of 14 commands, with new
slots, moments, licenses and pages and dropped orders between them. For those I compared the stores'
orders and the report's times with a model.

### Bug 1: a folder that's replaced during a run loses orders, and `withdraw` says all is well
**Input.** Two stores, `ja` at a and `en` at b, and b's review is still open.
1. Start `sameday run ch`.
2. Replace the folder with a copy: `cp -r ch new; mv ch old; mv new ch`. Or just remove `ch/state`,
   which is empty during a first attempt's reviews.
3. Start `sameday run ch` again, and let b approve.
4. When both have ended, run `sameday withdraw ch`.

**The right answer.** Only one run sends orders, or else the record keeps both runs' orders. NOTES.md
says that one run works on a folder at a time, and rule 6 that no store is forgotten.

**What it did.** Both runs went ahead, and each store held two orders. `withdraw` exited with 0, and
printed `none` for every territory and `No unconfirmed withdrawals.` Each store still held an order.

**It can also overwrite another chapter's record.** `cur` is a link to one chapter's folder, and
`sameday run cur` has gone ahead and is retrying an optional store's withdrawal. Point `cur` at the
next chapter's folder, run that to exit code 0, and let the withdrawal succeed. The first run then
saved its record over the next chapter's, with no warning. `withdraw cur` refused with `this folder is
for …`, naming the first chapter, and the next chapter's orders stood with no record of them. Renaming
the folders did the same as the link.

### Bug 2: after a crash, a large release withdraws good orders that it never asked about
**Input.** The size in README.md: 120 stores, each with 12 languages in 200 territories. One store's
`cutoff` is `1h`, and the others' are `2s`. Kill `run` once the stores hold all 1,440 orders, before it
decides. Just after the first store's cutoff, run it again. Every store answers at once.

**The right answer.** It goes ahead with all 1,440. NOTES.md says that a recovery asks the stores what
they have and gives them 30 seconds, and every store had its order and its approval.

**What it did.** In the 30 seconds it asked about 837 orders. It then withdrew 604 of the 1,440, and
exited with 0. The time it needs grows as the square of the stores: a plain `run` took 3 s with 30,
12 s with 60 and 46 s with 120, where `withdraw` took 0.6 s. At that rate it takes about 100 such
stores to see this.

### Gaps for the owner to decide
I saw each of these. All but the last follow README.md or NOTES.md.
1. **With slots, a recovery can run past a cutoff that it had time to meet.** Three stores had a slot
   40 s after `release_at`, and a cutoff 20 s before it. A killed run was restarted 2 s after
   `release_at`. At once it knew that `en` had no order, but it gave a failing optional store 30 s,
   since `release_at` counts as a cutoff that has passed. By then `ja` couldn't be withdrawn, and it
   would come out alone (exit code 3).
2. **`amend` can postpone a release that's already partly out.** README.md doesn't say what
   `GET /releases/ID` answers once a store has published. With a 404 from the `ja` store, an `amend`
   between `release_at` and the `en` store's slot took `ja` as lost, and withdrew `en` (exit code 3).
3. **A required language can come out hours late.** With `"slot": "24h"` and a release at 13:10, `en`
   was 10h50m behind `ja`, with exit code 0. The ticket's nearest slot can be early, so the next one is
   used, as NOTES.md's open question says. That reading agrees with SPEC.md.
4. **Giving a store a slot and making its language required, in one edit, postpones everything.** The
   store had refused its order, and `amend` withdrew the others without letting it join.
5. **A restart 2 s before the cutoff split a release** whose `en` store took 2 s to answer.
6. **An approval that's taken back after the decision is only seen by `amend`.** A second `run` called
   no store, and still said `goes ahead`.
7. **While `amend` retries an old order's withdrawal,** the store holds both orders, and `withdraw` is
   refused until `amend` is stopped. That can last until the cutoff.
8. **Two copies of a folder each schedule the chapter,** and `withdraw` in one leaves the other's orders.
9. **A page, a token or release.json can't be a link to somewhere outside the folder.** The program says
   so, but README.md doesn't. For a page, `run` logs it and goes on waiting.

## 2027-01-07, second review, at 8a48dab
I looked where the review above didn't: https, a disk that stalls, pages of a real size, stores that
answer oddly, and edits between commands. I ran the built program against stand-in stores, and found
five bugs. The code hasn't changed since that review, so its two are still open.

These turned up nothing: https with 480 listings through a run, three amends and a withdrawal, a bad
certificate while standard error is blocked, a killed TLS helper, signals to the whole process group,
a pipe as a page, a stalled sync during `amend`, replies with no length, and 28 spellings of moments
and lengths of time. Memory stayed flat over 160,000 calls. Local times matched Python's in 597 zones,
apart from about a dozen, where Python had an older edition of the zone data.

Unless it says otherwise, `ja` at a and `en` at b are required, and any `fr` at c is optional.

### Bug 1: after a store's url changes, `run` says it's scheduled without ever calling it
**Input.** Run to exit code 0. Give b another `url`, as when a rehearsal against a test store is over,
or the first address was the wrong account's. Run again.

**The right answer.** It refuses with exit code 2, as `amend` does for the same folder: `that store is
gone or has another url`. The store that release.json now names has no pages, no approval and no order,
and rule 3 calls for an approving store. NOTES.md's "an order fits the plan for as long as it's for its
store's time" could be read to allow this, but everywhere else a new url is another store.

**What it did.** It printed `ch goes ahead`, `en at b` and `scheduled`, and exited with 0, with no
warning. The new address got no call. It did the same with every store's url changed.

### Bug 2: a save that stalls at its rename holds the withdrawals past the cutoff
**Input.** The cutoffs are 130 s away, and `margin` is `60s`. a confirms its order and b refuses. The
rename that saves the postponement takes 140 s:

    strace -f -o trace -e trace=renameat -e inject=renameat:delay_enter=140s:when=2 sameday run ch

**The right answer.** a is withdrawn after 30 s, with 100 s to spare. NOTES.md says that a disk that
hangs gets 30 seconds for each save, and can put the withdrawals 90 seconds behind.

**What it did.** It logged the postponement at once, and then did nothing for all 140 s. a answered
that it was too late, so `ja` would come out alone (exit code 3).

### Bug 3: one optional page that stalls costs the whole release, or another language's correction
**Input.** The reviews close in 30 s, the release is in 160 s, and `margin` is `60s`. a and b approve
at once. Each read of one `fr` page takes 150 s:

    strace -f -o trace -P "$PWD/ch/fr0.png" -e inject=preadv2:delay_enter=150s sameday run ch

**The right answer.** It goes ahead with `ja` and `en`. NOTES.md gives each page 30 seconds, after which
it counts as failed, and rule 5 puts the decision before the earliest cutoff.

**What it did.** It waited out the whole of a read that began as the reviews closed, and decided 20 s
after `release_at`. It exited with 1 and `no store confirmed the schedule for ja, en`, though it had
sent no order.

**`amend` does the same.** With a corrected `ja` page, 130 s until that review closed, and 140 s for each
read of the `fr` page, it never submitted the correction. It exited with 5 after 280 s.

### Bug 4: with pages of a real size, `amend` takes minutes where `run` takes seconds
**Input.** 120 stores, each with 12 languages of 40 pages of 5 MB. The stores need no uploads, and
approve at once. Run, correct one page in each language, and amend.

**The right answer.** Some seconds. `run` read and ordered the same pages in 8 s, and README.md says that
`amend` sends each order as soon as its store approves.

**What it did.** It took 353 s and 7.9 GB of memory. Every store had approved after 13 s, but the first
order went out after 335 s, which is longer than the default margin. With 40 stores it took 90 s and
2.6 GB.

### Bug 5: a page that's named with `./` is "not inside the folder"
**Input.** `"pages": ["./ja0.png", "./ja1.png"]`, as `find .` prints them. Both files are there.

**The right answer.** It reads them, or else refuses the plan at once and says why.

**What it did.** `run` said `can't read ./ja0.png: it's not inside the folder`, which is false. It waited
until the reviews closed, and then postponed. With `fr`'s pages named that way, `plan` gave the same
reason as a warning, and `run` went ahead without `fr`.

### More gaps for the owner to decide
I saw each of these. README.md and NOTES.md allow them, or don't say.
1. **`amend` can say "goes ahead" on an approval that was taken back while it ran.** a rejected the old
   `ja` pages as superseded once the correction was submitted, and never finished the new review. The
   report had `ja` as `scheduled` with `old pages`, and no approval taken back (exit code 5).
2. **A brief 404 from a gateway makes `amend` postpone everything.** For 2 s, b's address answered every
   call with an HTML 404 page. `amend` withdrew both good orders (exit code 1), as it did for a 410.
3. **A store that's slow to join keeps `amend` from taking a correction.** While it waited for c, I saved
   a new `ja` page. It logged the new reading but didn't submit it, and ended when c's review closed. By
   then `ja`'s had closed too.
4. **A failing optional store does the same to `run`, with no warning.** A `ja` page was corrected while
   c's order was being retried. `run` exited with 0 on the old pages, too late for `amend`.
5. **A token that's replaced during a run can split a release.** The run kept sending the old one to
   withdraw, and got 401 until the cutoff (exit code 3). `withdraw` was refused until the run ended.
6. **`withdraw --force` withdraws nothing if any store's token is missing,** even that of a store that was
   just added to release.json and has no order (exit code 2).
7. **A withdrawal obeys `Retry-After` past the cutoff.** With 17 s left, a 503 asked for 25 s. Nothing was
   logged until the next try, which was too late (exit code 3). With `Retry-After: 3600` it tried again
   at the next poll, in time.
8. **A second Ctrl-C ends the withdrawals, with no report.** The last line was `ch is postponed`, while a
   still held its order. A later `withdraw` is needed, and nothing says so.
