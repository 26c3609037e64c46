# Reviews

## 2027-01-07, at 5e3ee50

One small bug, in the words of an error. I saw no wrong finding, lost data, panic or slow request,
and nobody reached a log that wasn't theirs or shared with them.

### What I tried

All of it was on the built server, with Postgres.

- 3,000 random logs with flits, times, deadlines, `credits` and odd names, against a model of my
  own. The totals, paged findings, comparisons and CSV rows all agreed.
- The edges of `credits`, `time` and `held`, repeated fields, JSON that's cut short or doubled, odd
  queries and account names, and names that a spreadsheet could run.
- Logs of 16 MiB, and logs with 35,000 findings. No upload, export or comparison took over 1.2 s
  alone, and 32 at once all succeeded. So did an upload that took 77 s to send.
- A stranger on each route of a log, one revision or key sent 12 times at once, 30 uploads racing
  for a quota across two servers, and 300 races of sharing, reading and deleting.
- Killing the server during uploads, and retrying them. Each log was saved whole and once.

### Bugs

1. **The error for a negative `credits` gives the wrong range.** It's minor, since the status is
   right and nothing is saved.
   - Input: `POST /logs` with this body. A `credits` of 4294967297 does the same.

         {"design": "d", "revision": "r",
          "channels": [{"name": "a", "from": "x", "to": "y", "buffer": 4}],
          "events": [{"channel": "a", "event": "return", "credits": -1}]}

   - Right answer: 400 with `must be 1 to 1000000`, which is the range in README.md and the ticket,
     and what 0 and 1000001 get.
   - What it did: 400 with `events[0].credits: must be 0 to 4294967295`. A designer who believes
     that and sends 0 is refused again.

### For the owner to decide

These look deliberate, and README.md or NOTES.md names most of them, but each could mislead a user.
Unless it says otherwise, an example has one channel with a buffer of 4.

1. **Without flit names, one lost credit can pass unseen, or get healthy ones called late.** With a
   deadline of 10, a send at 0 is lost, and each later send is returned 1 after it. With a send
   every 2, the log has no finding. With 100 sends, one every 10, it has no leak, and a `late` says
   "100 credits came back after the deadline", though none did. Must-hold 2 of the ticket holds only
   for the credits that the replay takes to have come back.
2. **A return of too many credits is refused whole, so one slip brings other findings.** Two sends
   and return 3 also get "2 of 4 credits never came back". If four sends follow, two are refused.
   In the ticket's case 5, ending the log with a return 3 on east reports a cycle, though the log
   says that east's flits left. NOTES.md has this as an open question.
3. **A comparison's `gone` doesn't mean fixed, and nothing in the reply warns of that.** A `late`
   and an imbalance were gone when the next log had no deadline or `held`. A leak was gone when the
   next log left out its `end`, and when the channel was renamed.
4. **Uploading a revision again turns its comparison around.** Upload r1 with a leak and r2 without,
   then delete r1 and upload it again. Now r2 has no earlier revision, and r1's leak is `new` since
   r2.
5. **A deadlock that comes from the senders' own counters isn't reported as a cycle.** Two channels
   with buffers of 2 each send once with `held` 0, and wait on each other. They get imbalances and
   leaks only.
6. **A repeated `idempotency-key` doesn't always get the first reply,** as NOTES.md says it does. It
   gets 409 `already_done` if the log has since been deleted, which seems right, so the note should
   say so. Each repeat also uses up the quota of keys: with `QUOTA_KEYS=50`, the 51st try of one
   saved upload got 429.
7. **The CSV has a time such as 123456789012345 as a plain number,** which Excel shows and saves
   rounded. I checked the file, and had no Excel to try.

## 2027-01-07, a second look, at 0098192

I found no new bug. The code hasn't changed since the review above, so its one bug is still open.

### What I tried

All of it was on the built server, with Postgres, and in places that the review above left out.

- Crashing Postgres four times under two busy servers. Callers got 503 and retried, and each of 425
  uploads was saved whole and once.
- Upgrading databases that three earlier builds had filled, with 250 random logs each. Their
  findings were unchanged, and each log got the same findings and totals when it was sent again.
- A database of 9 million findings and 200,000 logs shared with one reviewer, with fresh and stale
  statistics. No read took over 0.3 s.
- 64 of the largest comparisons, exports, downloads or deletes at once, and 96 uploads of 16 MiB.
  All succeeded. So did 31 shapes of large log, chosen to use the most memory.
- Paging across two servers, 1,200 damaged cursors, and a cursor from another list. Logging out on
  one server and reading on the other, and logging out during an upload.
- An idempotency key used again with another body, route or account, and after a 400.
- Uploads that were chunked, gzipped, dropped midway, in UTF-16, or had a byte order mark or one
  16 MB token. Odd account names as reviewers, filtering by odd design names, and README.md's
  first audit as it's written.

I had no spreadsheet to open the CSV in.

### For the owner to decide

None of these breaks a rule in SPEC.md, README.md or NOTES.md, but each could mislead a user.

1. **A flit that could take either of two channels can be reported as deadlocked.** `a` and `b` each
   have a buffer of 1, and send once. `a` waits on `escape`, which has a credit, and then on `b`,
   and `b` waits on `a`. That's a cycle, since only the last wait counts. A log can't say "either",
   as a design with adaptive routing would need to.
2. **A reviewer's comparison skips revisions that weren't shared.** r1 is clean, r2 and r3 have the
   same leak, and only r1 and r3 are shared. The same URL calls the leak `remaining` for the owner,
   and `new` for the reviewer. Only the reply's `base` shows why.
3. **A misspelled or empty query parameter is ignored,** though an unknown field in a log gets 400.
   `comparison?Base=1` and `comparison?base=` compare with the previous upload, `/logs?flaged=true`
   lists clean logs too, and `findings.csv?kind=cycle` exports every kind.
4. **Events at the same time go by their order in the file.** With a buffer of 1, a send at 0, a
   send and then a return at 5, and a return at 8 get a `refused_send` and a `refused_return`. A
   simulator may print one cycle's events in either order.
5. **`/healthz` says 200 `ok` while Postgres is down,** and other requests get 503.
6. **Large uploads at once need more memory than README.md lets on,** since it gives no figure. With
   `STET_MEMORY=1GiB`, 3 of 8 uploads of 16 MiB got 500, and with 2GiB, 2 of 32 did. With 256MiB,
   most such logs failed even alone. The server stayed up, and in the first two runs I checked that
   only the uploads that got 201 were saved.
7. **An account keeps 20 sessions, which no page says.** After 21 more logins my first token got
   401, so a script that logs in for each upload can sign its designer out.
