# sameday

sameday is for a comics publisher who has promised that a chapter will come out in several languages,
at several storefronts, at one moment. It uploads the pages to all the stores at once and waits for
their reviews. Then, while every store can still withdraw, it either goes ahead or postpones
everything. Its report gives each territory's release time, and any withdrawal that a store hasn't
confirmed.

## Try a release
This releases a chapter at two stand-in stores on your own machine. You need `stet` and Python 3. From
the top of this repository, build the program and start the stores, which stop after ten minutes.

```sh
stet build -o tmp/sameday
python3 test/stand_in.py 8420 &
```

Each chapter has a folder, which holds its pages, a token for each store, and its plan in release.json.

```sh
mkdir -p tmp/tide-42/tokens
echo "a page in Japanese" > tmp/tide-42/ja-1.png
echo "a page in English" > tmp/tide-42/en-1.png
echo "a page in French" > tmp/tide-42/fr-1.png
echo token-of-hondana > tmp/tide-42/tokens/hondana
echo token-of-inkwell > tmp/tide-42/tokens/inkwell
cat > tmp/tide-42/release.json <<'END'
{
  "chapter": "tide-42",
  "release_at": "2099-03-01T23:00:00+09:00",
  "poll_every": "1s",
  "territories": {"JP": "Asia/Tokyo", "US": "America/New_York", "FR": "Europe/Paris"},
  "editions": [
    {"language": "ja", "required": true, "pages": ["ja-1.png"]},
    {"language": "en", "required": true, "pages": ["en-1.png"]},
    {"language": "fr", "required": false, "pages": ["fr-1.png"]}
  ],
  "stores": [
    {"name": "hondana", "url": "http://127.0.0.1:8420/hondana",
     "licenses": {"ja": ["JP"]},
     "upload_time": "10m", "review_delay": "1d", "cutoff": "2h"},
    {"name": "inkwell", "url": "http://127.0.0.1:8420/inkwell",
     "licenses": {"en": ["US", "FR"], "fr": ["FR"]},
     "upload_time": "5m", "review_delay": "6h", "cutoff": "30m"}
  ]
}
END
```

`plan` shows the deadlines without calling a store, and warns of any page that isn't there yet.

```sh
tmp/sameday plan tmp/tide-42
```
```text
STORE    LANGUAGES  LEAD TIME  START BY              WITHDRAW BY
hondana  ja         24h10m0s   2099-02-28T11:40:00Z  2099-03-01T12:00:00Z
inkwell  en fr      6h5m0s     2099-03-01T05:45:00Z  2099-03-01T13:30:00Z

Reviews close    2099-03-01T11:50:00Z
Decision due     2099-03-01T11:55:00Z
Earliest cutoff  2099-03-01T12:00:00Z
Release          2099-03-01T14:00:00Z
```

`run` does the work, which takes a second or two with these stores. It prints its progress, and then
this report.

```sh
tmp/sameday run tmp/tide-42
```
```text
tide-42 goes ahead at 2099-03-01T14:00:00Z.

TERRITORY  RELEASE TIME             WHERE
JP         2099-03-01 23:00:00 JST  ja at hondana
US         2099-03-01 09:00:00 EST  en at inkwell
FR         2099-03-01 15:00:00 CET  en at inkwell, fr at inkwell

STORE    LANGUAGE  STATE
hondana  ja        scheduled
inkwell  en        scheduled
inkwell  fr        scheduled

No unconfirmed withdrawals.
```

The stores would now publish by themselves. To go further, change a page and use `amend` in place of
`run`, or call the release off with `withdraw`. For real use, build with `stet release -o out/sameday`,
keep the files in out/ together, and read "Limits" below.

## Words and commands
- A **listing** is one language at one store, such as `en at inkwell`. Each is reviewed, scheduled and
  withdrawn by itself.
- An **order** tells a store to publish one listing. Its *terms* are the pages, the moment and the
  territories. It's *scheduled* once the store has confirmed those terms, and it *counts* for as long as
  it's part of the release.
- A store's **cutoff** is when it stops taking withdrawals. `"cutoff": "2h"` puts that two hours before
  the release.
- The **margin** is the time that's kept in hand for each of the last two steps. The reviews close two
  margins before the earliest cutoff, which leaves one for sending the orders and one for withdrawing
  them. Set it with `margin` in release.json, where it's 5m by default.
- A **poll** asks a store how a review is going. There's one every `poll_every`, which is 30s by default.
- A store's **lead time** is its `upload_time` plus its `review_delay`.
- The **record** is the program's own account of its orders and its decision. It's kept in the folder's
  `state/`.

There are four commands.

    sameday plan FOLDER                 # show each store's lead time and deadlines
    sameday run FOLDER                  # get the chapter reviewed, then schedule or postpone it
    sameday amend FOLDER                # bring a release that's going ahead up to date
    sameday withdraw FOLDER [--force]   # postpone by hand, or retry a postponement's withdrawals

### Stores that only publish on a slot
A store with `"slot": "30m"` publishes at midnight UTC and every 30 minutes after it. The length has
to be a whole number of minutes that divides 24 hours. **A store's time is its first slot at or after
`release_at`, even if an earlier slot is nearer,** since no store may publish early. With no `slot`,
it's `release_at`. Its orders are for that time, and its `cutoff` counts back from it, though the
earliest cutoff is never later than `release_at`. `plan` shows each time that differs:

    Release             2099-03-01T13:40:00Z
    Release at inkwell  2099-03-01T14:00:00Z

In the report, a territory's RELEASE TIME is the earliest among the orders that count there, and one
that's later says by how much, as in `en at inkwell (+20m0s)`.

A store that has no scheduled order, as when it refused the time, can be given a slot and join by
`amend`. A slot that moves a scheduled order's time takes `withdraw` and a new `run`.

## What a run does
1. **The reviews** last until every store has approved, or it's two margins before the earliest cutoff.
   To correct a page, or supply a late one, just save the file. That language is submitted again.
2. **Scheduling** only begins if every required language has an approving store. The run sends each
   approved listing its order, and keeps trying until one margin before the earliest cutoff. The reviews
   are still polled. If a store takes its approval back, that order isn't sent again and no longer
   counts, and the report says so.
3. **The decision.** It goes ahead if every required language has a store that confirmed its
   schedule and kept its approval, and withdraws the other orders. Otherwise it withdraws them all.

**A page that isn't read in 30 seconds is unreadable,** and its language has no approval until it can
be read. Each language is read by itself, so the others carry on meanwhile. As the reviews close, the
approved languages are read once more. A required one has until the decision is due, and an optional
one is left out if it takes more than half that time.

Progress goes to standard error, and the report to standard output. Ctrl-C before the decision
postpones. Once a release has gone ahead, another `run` reports it again from the record. If the plan
or the pages no longer fit it, `run` refuses, and the stores keep what they have until you use `amend`
or `withdraw`. One command works on a folder at a time, and a second is refused.

**If a run is killed or the machine stops, run it again before the earliest cutoff,** as some stores
may have been scheduled and others not. The new run makes a *recovery*: it reads the pages again, asks
the stores which orders they have, and goes ahead with just those if they're enough. If they aren't,
it postpones. Past a cutoff, if it can't tell whether the release is whole, it exits with 2 and leaves
the stores as they are. Then run it again, or use `withdraw --force`. A run that finds that a cutoff
has passed with its orders out, as when the machine has slept, recovers in the same way.

`run` and `amend` refuse to start unless they can read every store's token. `withdraw` goes on at the
other stores, and doesn't call one whose token is missing or unusable. Each withdrawal that's owed there
is unconfirmed, with the reason `the store's token can't be read`, so mend it and `withdraw` again.

If standard error is blocked, as by a pager or Ctrl-S, the run still decides and withdraws on time.
Its progress lines, its report and its exit wait for the reader.

| Exit code | Meaning |
|-|-|
| 0 | The release goes ahead. For `amend`, it's all up to date too. For `withdraw`, nothing is left scheduled |
| 1 | It's postponed, and nothing is left scheduled |
| 2 | The command decided nothing, and says why it stopped. Orders that this run or an earlier one sent may still stand |
| 3 | A withdrawal is unconfirmed, so that store may publish. The report says what was decided. To try again, run `run` after a release, `amend` after an amendment or `withdraw` after a postponement |
| 4 | The report is true, but couldn't be saved. Mend the disk, and run `run` again after a release, `amend` after an amendment or `withdraw` after a postponement |
| 5 | `amend` has left something out of date, or the release is incomplete. `amend` can try again |

## Amending a release
Once a release has gone ahead, `amend` publishes a corrected page, lets a late store join, widens a
license and notices a dropped schedule. It refuses, with exit code 2, if a scheduled order is no
longer for its store's time or is outside its license, that store is gone or has another url, or a
required language never had an order. Even with nothing scheduled, it refuses if the earlier orders
show that `release_at` has changed. Those take `withdraw` and a new `run`.

1. **The check** asks once about each scheduled order and its review. An order is lost if the store
   lacks it, holds other terms or has taken its approval back. It's withdrawn, and no longer counts.
   One that gets no answer is kept. **If that leaves a required language with no store, `amend`
   postpones the release,** so long as every remaining order can still be withdrawn. Once a scheduled
   order's own time has come, an answer that the store lacks it or its review counts as no answer,
   since a store may drop what it has published.
2. **The update** submits each listing that has no order, old pages or less than its whole license,
   and sends it one new order as soon as its store approves the current pages. Each listing goes by
   its own cutoff. Its review closes two margins before that, and its order has to be confirmed one
   margin before.

**A store briefly holds both orders,** since the old one is only withdrawn once the store has
confirmed the new one and that's saved. If that withdrawal isn't confirmed, the store may publish
both, and the exit code is 3. If the new order is refused, loses its approval or isn't confirmed in
time, it's withdrawn and the old one stays, unless the lost approval was the old one's too.

Ctrl-C or a change to release.json ends the update without postponing. New orders that aren't
confirmed are withdrawn, and the others stay. The report goes by the release.json that `amend` began
with, so run it again after an edit. **If it's killed, run it again before the cutoffs,** or stores
may keep both orders. `withdraw` takes down old and new alike.

The report lists what's left to do, with the first reason that applies: `not scheduled`, `old pages`,
`fewer territories`, or `not checked` if the check got no answer about the order or its review.

    NOT UP TO DATE
    ja at hondana  old pages
    en at banca    not scheduled

If a required language has no store and the release wasn't postponed, the report begins
`CHAPTER is incomplete: no store has ja.` The other languages will still come out, and a later `run`
reports the same.

## When the plan changes
Until it has decided, `run` reads release.json again at every poll, before each try at an order, and
just before the decision. Any changed value counts, and so does a file that's missing or isn't a
valid plan. Spacing and the order of an object's keys don't. On a change, it sends no more orders,
withdraws those it has sent, and reports `CHAPTER is postponed: release.json has changed.` with exit
code 1, or 3 if a withdrawal is unconfirmed. If it was still asking the stores what a killed run had
left, or a cutoff has passed with orders out, it stops with exit code 2 instead, as it does for
Ctrl-C, and **that schedule stands until you run it again.**

An edit can come too late to be seen, so after any edit, look at how the run ended:

- **If it postponed,** start `run` again. It uses the new file, and uploads only the pages that a
  store lacks. It doesn't restart by itself.
- **If it went ahead,** the stores have the old plan. Run `amend`, or if that refuses, `withdraw`
  before the old plan's earliest cutoff and then `run`. If the first run is still retrying a
  withdrawal, stop it with Ctrl-C first.
- **If you've corrected a `cutoff`,** the orders that are out go by the earlier of the old one and
  the new one. Once that has passed, `withdraw` needs `--force`.
- **If you've given a new url to a store with a scheduled order,** `run` and `amend` refuse with exit
  code 2, since only the old address has that order. Put the old url back and `withdraw`, and then
  change it and `run`. A store with no scheduled order may change its url.
- **If a withdrawal is still owed to a store that you've removed, renamed or given a new url,** put
  its old entry and token back until `withdraw` exits with 0. That postpones the release, so to keep
  one that went ahead, use `run` instead.

## When the folder is replaced
A command only writes to the `state/` that it began with, even if that has been moved. Wherever it
checks release.json, it also checks that the folder's name and its `state/` still lead where they did.
If either is replaced or gone, that counts as a change, and a run reports
`CHAPTER is postponed: its folder was replaced.` After a decision, the withdrawals carry on. If
`state/` has been deleted, an outcome with orders can't be saved, so the exit code is 4 unless 3
applies.

## Limits
### What it needs
- **It hasn't been tried with a real storefront.** Each store needs an adapter in front of it that
  offers the calls under "What a store has to provide". Rehearse with a test account first.
- **It relies on the machine's clock,** so keep that set.
- **A page's name can't begin with `./`.** Such a page is said to be "not inside the folder", and its
  language is never submitted. Write `ja-1.png`, and not `./ja-1.png`.
- **No page, token or release.json can link outside the folder.** Copy the file in. `run` goes on
  waiting for a page that it can't read, so try `plan` first, which warns of one.
- **A run needs two file descriptors for each listing.** With fewer, a check of release.json can fail,
  which counts as a change, so raise the hard limit for a large plan. If the system won't give it a
  second descriptor for standard error, a progress line can block it, so keep reading those.
- **Each try at a page that has stalled keeps a descriptor and a thread** until the disk answers, and
  there's a try every 30 seconds or so. Keep the folder on a local disk.
- **With 120 stores, 12 languages and 200 territories, a recovery can run out of time.** It then
  withdraws good orders, or decides nothing. Restart a run of that size well before the decision is
  due, since past a cutoff it only has 30 seconds. If it has left stores out, `amend` orders from those
  whose reviews are still open. If it decides nothing, check with the stores before you force a
  withdrawal.

### What "goes ahead" doesn't promise
- **"Goes ahead" needs one store for each required language anywhere,** so a main territory may get
  nothing. Read the report's territories. Then use `amend` to bring in a late store, or `withdraw`.
- **A change to a review after the last poll isn't seen.** The decision doesn't wait for another poll,
  and there are none after it, even though the release may be days away. Nor is a page published
  that's edited once scheduling has begun. Run `amend`, which looks at both again.
- **An edit to release.json can land just after a check.** An order may then go out on the old terms,
  and is withdrawn at the next check. But there are no more after the one just before the decision,
  and the release then goes ahead on the old plan. Stop the run with Ctrl-C, and read its report, before
  you edit.
- **A folder that's swapped after the last check isn't seen either.** The outcome is then only in the
  folder that the run began with, so use that one to amend or withdraw. Stop the command before you
  move or replace its folder.
- **Separate copies of a folder know nothing of each other.** Each can schedule the chapter, and
  `withdraw` only takes down the orders in its own record. If a copy is made while orders are out, its
  record has them too, and a `run` there may count them just before the first run withdraws them. Work
  in one copy.

### What can split a release
A release is split if some stores publish while others have been withdrawn. Take up any unconfirmed
withdrawal with its store. If a store never will confirm one, settle it with them, and then delete
`state/` to start afresh.

- **A save that stalls at its rename** holds up the withdrawals for as long as it stalls, even past a
  cutoff. Any other step of a save, or a check of release.json, counts as failed after 30 seconds. Those
  can put the withdrawals 90 seconds behind the decision's deadline, or two minutes if approvals are
  being taken back. Keep the folder on a local disk, and `margin` well above two minutes.
- **A store's `Retry-After` can be obeyed past a cutoff,** and the next try at the withdrawal is then
  too late. Keep `margin` well above the waits that your stores ask for, and don't leave `withdraw` to
  the last minute.
- **A token that's replaced during a run isn't picked up,** since tokens are read once, at the start.
  The store may then refuse the withdrawal. Keep the old token valid until the run ends, or else stop
  the run with Ctrl-C and use `withdraw`.
- **A second Ctrl-C ends the withdrawals,** with no report. Press it once and wait. If you've pressed it
  twice, use `withdraw` before the earliest cutoff, or `amend` if that's what you stopped.
- **A recovery that starts only seconds before the earliest cutoff** still decides before it. A store
  that's slow to answer doesn't count, and may be too late to withdraw once the others have been.
  Restart a killed run promptly.
- **A recovery between `release_at` and a slot's cutoff** gives the stores 30 seconds, even if that
  cutoff comes sooner. Restart before `release_at`. If it's too late for that and the cutoff is near,
  use `withdraw`, which doesn't stop to ask what the stores have.
- **Once a store has published, restarting a killed run can withdraw the other languages.** After a
  kill, a 404 is taken to mean that the store never had an unconfirmed order, but a store may drop what
  it has published. Once `release_at` has passed, ask the stores what they have before you restart.

### What `amend` can miss
- **It can postpone on a gateway's brief 404,** since it asks only once, and takes that as a lost order.
  Don't amend while a store is under maintenance. If it does happen, `run` schedules the release again,
  so long as the reviews are still open.
- **It doesn't poll the old pages' review while it waits for the new one.** So it can report an old
  order as scheduled after its approval was taken back. If the report says `old pages`, run `amend`
  again, which starts by checking that review.
- **It can't tell whether a store did publish.** Look at the storefront.

## What a store has to provide
Each call goes to the store's `url`, with the file `tokens/NAME` as its bearer token, and has to be
safe to repeat. test/stand_in.py is a small store that does this.

| Call | What it does |
|-|-|
| `PUT /submissions/ID` | Takes `{chapter, language, pages}`, where each page is a SHA-256 hash in hex. It restarts a review that failed, and answers as `GET` does |
| `GET /submissions/ID` | Answers 404, or with a `state`: `needs_pages` with `missing`, `in_review`, `approved` with the `pages` that were reviewed, or `rejected` or `failed` with a `reason` |
| `PUT /pages/HASH` | Takes a page's bytes. A review starts when no page is missing |
| `PUT /releases/ID` | Schedules `{submission, pages, publish_at, territories}`, and answers 200 or 201 with what it scheduled, or 409 to refuse |
| `GET /releases/ID` | Answers with what's scheduled, or 404 |
| `DELETE /releases/ID` | Answers 200 or 204 once it's withdrawn, or 409 if it's too late. **The store has to refuse that ID from then on, even if it hadn't seen it,** since an order may arrive late |

## What's proved, and what's tested
What's proved holds for every input and every answer from a store, and `stet prove` checks it. What's
only tested has held in the cases that `stet test --scripts` tries.

In short, it's proved that no store is told to publish early or outside its licensed territories, that
an order only has pages that its store approved, and that `run` only says "goes ahead" when every
required language is scheduled. Reading the files and the stores' replies, noting what each review says,
acting on time and the report's words are only tested.

The details follow. The first five parts are about `run` and `withdraw`, and `amend` has its own.

Each proof is about one command, and the record that it read when it started. Keeping a second command
out is only tested. It's proved that the record is only ever saved through a folder that's open, and
never by a path. That it's the one that the command began with, and noticing a replacement, are only
tested.

For every command, these are only tested too: parsing release.json, reading and hashing the pages,
that a slow page costs no other language its deadline, reading a store's reply, what's written to the
record's file, and that it outlasts a power cut.

**Orders.** It's proved that whenever a run sends an order to publish:
- release.json has been read again for that very try, and gave the plan that the run started with.
- It's for that store's time in that plan, and only for territories in that store's license.
- That time is never before `release_at`. With no slot it's `release_at`, and otherwise it's one of
  the store's slots, less than a slot's length later.
- It has the pages as they were when the reviews ended, and that store approved exactly those.
- Every required language had such an approval when the reviews ended.
- It has been saved in the record first.
- The call has that order's moment, territories and pages, and goes to the address that's held for
  that store.

Which lengths a slot may have, refusing a `release_at` that no slot follows, setting up each store's
address and token, and working out the ids of submissions are only tested.

**Approvals.** It's proved that:
- No approval counts for a language while its pages are noted as unreadable.
- Only a review whose state is `approved` becomes an approval, and only of the pages that it names.
- Every licensed store with an approval of the current pages is in the list of orders, with all the
  territories in its license.
- Once orders are out, any review that a poll reads, other than an approval of exactly that order's
  pages, marks the order as having lost its approval. A poll that fails doesn't, and nor does one that
  finds no review of a scheduled order whose time has come.
- A release never goes ahead with a marked order in it, and a later command keeps the marks that it
  finds in the record until a new attempt begins.

Polling, noting what each poll finds during the reviews, and sending every order in the list are only
tested. So is that a mark is saved at once, and that its order isn't sent again. If a mark can't be
saved, the next run only knows what the store says by then.

**Going ahead.** It's proved that:
- When a run decides, an order counts as scheduled only after a reply that repeats its submission,
  pages, moment and territories, or if the record already had it as scheduled.
- The rule that decides says to go ahead exactly when every required language has a confirmed
  schedule that still fits the plan and the pages, and hasn't lost its approval.
- `run` says "goes ahead" only if every required language is scheduled, and all that's scheduled is
  for its store's time and licensed territories, and is recorded as sent to the url that its store
  has. That includes a second run and one after a crash, where the orders also have to match the
  pages as they're read again.
- A run decides to go ahead only if release.json, read again after the stores' last answer, still
  gave its plan. No check of the file passes after one has found a change.

Checking the file at each poll, and stopping when it has changed and only then, are only tested. So is
that a second run of a decided release counts just the orders that the record does. It doesn't ask the
stores about them.

**Withdrawals.** It's proved that:
- An order becomes withdrawn only after a 200 or a 204 to a `DELETE` of its id.
- No order is dropped from the record, or from the outcome that's reported. A new attempt replaces
  them only once they're all withdrawn.
- After a decision, each order that's owed a withdrawal is tried at least once, and none that's part
  of the release is.
- The list of unconfirmed withdrawals has every order in the record that's neither withdrawn nor
  part of a release that's going ahead.
- `withdraw` saves the postponement before it asks a store. Unless it's forced or only retrying, it
  first finds that no store that's meant to publish is past its cutoff. After a crash, that's every
  store with an order.
- A run that has sent orders doesn't decide on their answers if it finds that one is past its cutoff.
- In the recovery that follows that or a crash, `run` doesn't decide to postpone if the stores may
  have a whole release on the plan's terms and one of them is past its cutoff. An order that has lost
  its approval is no part of such a release.
- In those three rules, an order is past its cutoff if it is by the record or by release.json.

Which address a `DELETE` goes to, which replies say that a store lacks an order, the retries, the
time that `withdraw` compares the cutoffs with, going on without a store's token, and matching an order
to its store by name and url are only tested.

**Deadlines.** It's proved that:
- Scheduling's time limit is one margin before the earliest cutoff.
- The reviews' limit is at least two margins before every store's cutoff.
- After a crash, the limit is no later than the earliest cutoff, in the plan or of an order, unless
  that has passed. `release_at` counts as a cutoff here. Once one has passed, the limit is 30 seconds,
  **even if another store's cutoff comes sooner.**

It's only tested that the reviews close a margin before scheduling ends, that the calls stop at the
limit, that the decision follows at once, and that no poll, stalled page or blocked standard error
makes it late. Nothing proves that there's time to ask every store, and after a crash a very large plan
can run out of it.

**Amending.** It's proved that:
- The rule that refuses a changed plan does so in exactly the cases under "Amending a release". For a
  new `release_at`, just two things are proved: it isn't taken to have changed while any order still
  fits the plan, and with no slots the rule refuses if no order is for `release_at`.
- A refusal has saved, ordered and withdrawn nothing.
- A new order is for its store's own time and territories, so it's never early or off a slot. The store
  said that it approves those pages, and the files were found to match them. release.json is read again
  for each try, and the call has that order's terms.
- Just before each try, the listing's cutoff was more than a margin away. That's the earliest of its
  cutoff in release.json and those of its earlier orders at that store. If an earlier order was for
  another time, its cutoff moves with the store's time.
- A new order only comes to count once its store has repeated its terms.
- In the list of orders that `amend` keeps while it works, none is dropped, and none counts again once
  it has stopped.
- Unless `amend` postpones, an order that counts is never picked for withdrawal. It only stops counting
  if it's lost or another order for its listing counts. When a withdrawal's result is written down,
  that rule is checked on every call.
- An order is only taken as lost after an answer about it or its review, or if its store is gone.
- When it asks about a scheduled order whose time has come, no reply is taken to mean that the store
  lacks that order, and a missing review doesn't take its approval back.
- It postpones only if a required language has no store, and no order that counts is past its cutoff.
  A lost order doesn't count, so its store may be past its cutoff, or have published already.
- The rule that decides says "goes ahead" only if every required language has an order that counts.
- The rule that lists what's out of date lists nothing only if every listing has an order that counts,
  has the current pages and the whole license, and isn't marked as unchecked.

These parts of `amend` are only tested:
- That it obeys the rule that refuses a changed plan, and reports what the last two rules give.
- That an order is only recorded as withdrawn once its store confirms that, and that each withdrawal
  that's owed is tried.
- That its list starts with the record's orders, that a new order is saved before it's sent, and that
  its confirmation is saved before the old one is withdrawn.
- The reviews' deadlines, and the time that a postponement compares the cutoffs with.
- That the reading of the files that a new order goes by began after its store's approval.
- That a published order isn't lost along with a new one that shares its review.
- Marking orders as unchecked, noticing a lost approval, stopping at a signal or a change, and
  finishing after a kill.

**Exit codes.** It's proved that the rule that picks the code gives 3 exactly when a withdrawal is
unconfirmed, and otherwise 4 exactly when the outcome is marked as unsaved, as it is if a run's
last save fails. Failing those, it gives 5 exactly when the release is incomplete, or goes ahead with
something listed as out of date. That the program exits with that code, and the report's words, are
only tested.

The tests run the whole program against fake stores, with lost and late calls, kills, power cuts, a
disk that fails or hangs, a machine that sleeps and generated sequences of commands, and compare its
report with what the stores would publish. test/unread_progress.py blocks a real pipe, socket and
terminal, and test/replaced_folder.py swaps real folders. test/readme.py follows "Try a release".
slow/large_plan.py releases 12 languages in 200 territories at each of 120 stores, and amends them all.

## Where the code is
Each file in src/ begins by saying what it's for. `.ci/run` checks a change.

| For | Look in |
|-|-|
| The commands | main.stet, and then run/, amend/ or withdrawal.stet |
| What they share | release.stet, outcome.stet, timing.stet and, for their claims, evidence.stet |
| The rules, which use no file, clock or network | plan.stet, rules.stet and record.stet |
| The stores | storefront.stet makes each call, for staging.stet (reviews), requests.stet (orders) and verdicts.stet (later polls) |
| The folder | readings.stet and pages.stet (pages), plan_file.stet and origin.stet (changes), and journal.stet (the record) |
| What's printed | report.stet and progress.stet |
| Tests of the whole program | scenes/, by subject, with what they share in scenes/helpers/ |
