# Reviews

## 2027-01-07, at 55db090
I ran the built program against stand-in stores, and found two bugs. Neither is about slots.

These turned up nothing: 20 spellings of `slot`, repeated and misspelled keys, a record cut short,
redirects, replies with extra fields or control characters, `nohup`, closed or shared output, and a
store joining on its slot after `release_at`. Nor did 400 random sequences of 14 commands, with new
slots, moments, licenses and pages and dropped orders between them. For those I compared the stores'
orders and the report's times with a model.

### Bug 1: a folder that's replaced during a run loses orders, and `withdraw` says all is well
**Input.** Two stores, `ja` at a and `en` at b, and b's review is still open.
1. Start `sameday run ch`.
2. Replace the folder with a copy: `cp -r ch new; mv ch old; mv new ch`. Or just remove `ch/state`,
   which is empty during a first attempt's reviews.
3. Start `sameday run ch` again, and let b approve.
4. When both have ended, run `sameday withdraw ch`.

**The right answer.** Only one run sends orders, or else the record keeps both runs' orders. NOTES.md
says that one run works on a folder at a time, and rule 6 that no store is forgotten.

**What it did.** Both runs went ahead, and each store held two orders. `withdraw` exited with 0, and
printed `none` for every territory and `No unconfirmed withdrawals.` Each store still held an order.

**It can also overwrite another chapter's record.** `cur` is a link to one chapter's folder, and
`sameday run cur` has gone ahead and is retrying an optional store's withdrawal. Point `cur` at the
next chapter's folder, run that to exit code 0, and let the withdrawal succeed. The first run then
saved its record over the next chapter's, with no warning. `withdraw cur` refused with `this folder is
for …`, naming the first chapter, and the next chapter's orders stood with no record of them. Renaming
the folders did the same as the link.

### Bug 2: after a crash, a large release withdraws good orders that it never asked about
**Input.** The size in README.md: 120 stores, each with 12 languages in 200 territories. One store's
`cutoff` is `1h`, and the others' are `2s`. Kill `run` once the stores hold all 1,440 orders, before it
decides. Just after the first store's cutoff, run it again. Every store answers at once.

**The right answer.** It goes ahead with all 1,440. NOTES.md says that a recovery asks the stores what
they have and gives them 30 seconds, and every store had its order and its approval.

**What it did.** In the 30 seconds it asked about 837 orders. It then withdrew 604 of the 1,440, and
exited with 0. The time it needs grows as the square of the stores: a plain `run` took 3 s with 30,
12 s with 60 and 46 s with 120, where `withdraw` took 0.6 s. At that rate it takes about 100 such
stores to see this.

### Gaps for the owner to decide
I saw each of these. All but the last follow README.md or NOTES.md.
1. **With slots, a recovery can run past a cutoff that it had time to meet.** Three stores had a slot
   40 s after `release_at`, and a cutoff 20 s before it. A killed run was restarted 2 s after
   `release_at`. At once it knew that `en` had no order, but it gave a failing optional store 30 s,
   since `release_at` counts as a cutoff that has passed. By then `ja` couldn't be withdrawn, and it
   would come out alone (exit code 3).
2. **`amend` can postpone a release that's already partly out.** README.md doesn't say what
   `GET /releases/ID` answers once a store has published. With a 404 from the `ja` store, an `amend`
   between `release_at` and the `en` store's slot took `ja` as lost, and withdrew `en` (exit code 3).
3. **A required language can come out hours late.** With `"slot": "24h"` and a release at 13:10, `en`
   was 10h50m behind `ja`, with exit code 0. The ticket's nearest slot can be early, so the next one is
   used, as NOTES.md's open question says. That reading agrees with SPEC.md.
4. **Giving a store a slot and making its language required, in one edit, postpones everything.** The
   store had refused its order, and `amend` withdrew the others without letting it join.
5. **A restart 2 s before the cutoff split a release** whose `en` store took 2 s to answer.
6. **An approval that's taken back after the decision is only seen by `amend`.** A second `run` called
   no store, and still said `goes ahead`.
7. **While `amend` retries an old order's withdrawal,** the store holds both orders, and `withdraw` is
   refused until `amend` is stopped. That can last until the cutoff.
8. **Two copies of a folder each schedule the chapter,** and `withdraw` in one leaves the other's orders.
9. **A page, a token or release.json can't be a link to somewhere outside the folder.** The program says
   so, but README.md doesn't. For a page, `run` logs it and goes on waiting.
