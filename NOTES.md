# Notes

## Open questions about the spec

- **What in a log can break the balance?** A send or a return only moves a credit, so neither can.
  So any event may carry `held`, the sender's own counter as the design logged it, and the event
  breaks the balance if that plus the credits in flight isn't the buffer's size. The replay flags it
  and keeps its own count, so the balance still holds afterward. A log with no `held` can show
  leaks, refusals and cycles, but no imbalance.
- **Is "the first event" the log's or each channel's?** Each channel's, which includes the log's.
- **Does a cycle count if it clears later?** No. Only one that still stands at the end of the log is
  reported, since one that cleared wasn't a deadlock.
- **Are engineers and designers the same people?** There's one kind of account, and anyone may sign
  up. A log belongs to whoever uploaded it, who can let other accounts read it.

## Rules that must always hold

1. After every replayed event, a channel's credits in flight plus those its sender holds equal its
   buffer's size, in whatever order they come back.
2. The first event that breaks that balance on a channel is flagged, and no earlier one is.
3. An event that would take a count below zero is refused, and changes nothing.
4. Each credit in flight at the end is either counted in a leak or pending, never both. None is
   pending past its deadline, or without one.
5. A reported cycle is real: each channel waits on the next, which has no credit to give, and the
   last waits on the first.
6. A comparison never loses a finding, or calls one gone that's still there.
7. Nobody sees my logs or findings unless I shared them, and nobody else changes them.
8. A saved log's `finding_count` is the number of its saved findings.
9. A designer's logs never pass their quota, however many are uploaded at once.
10. A channel has a `late` finding exactly when one of its credits came back after its deadline.
11. A credit that came back within its deadline is never counted as late, whatever came back with
    it.
12. A return without `credits`, or with 1, is a single return. A log that has only those gets the
    findings and totals that it got before returns had `credits`.
13. No request at or under `/logs` succeeds with one of its query's parameters ignored.
14. An upload that gets 201 is saved whole, and one that's turned away for lack of memory saves
    nothing. With 1 GiB or more, none gets 500 for lack of memory.

## Other rules

- A malformed log gets 400, and nothing is saved. That covers an unknown field, an undeclared or
  repeated channel, a wait on a channel that isn't a next hop, a `flit` on a wait, `credits` on a
  send or a wait, and times that are missing, out of order or past the `end`. A refused event is a
  finding.
- A log's default `end` is the time of its last event, on any channel, even if that was refused.
- The `detail` of a `refused_return` speaks of *matching* credits if any return that it counts named
  a flit. It says that *too few* were in flight, and not that none was, if any had `credits` over 1.
- A refused return is never late, since no credit came back.
- A name in a log can't have a control character, a line break or a mark that changes the direction
  of text.
- A refused event's `held` is still checked, against the counts that it left unchanged.
- A channel's wait lasts until its next `wait`, or its next `return` that's applied. So it waits on
  one channel at a time.
- Cycles and refusals go by the replay's counts, and not by `held`. So a stall that's caused only by
  a sender's wrong counter shows as an imbalance, and not as a cycle.
- A deadlocked channel is also flagged as a leak, unless all of its credits are still pending. Its
  cycle is reported either way.
- A cycle is listed from its least name. Names of channels and designs are compared exactly.
- A designer has one log for each design and revision. Another gets 409 `revision_taken`, and one
  that's past their quota gets 409 `over_quota`.
- An upload waits for its turn only once all of it has arrived, so a slow sender holds no turn. A
  smaller one may go ahead of one that doesn't fit yet, and a repeat of one that's saved needs none.
- A write that repeats an `idempotency-key` within a day gets the first reply. But once an upload's
  log has been deleted, its repeat gets 409 `already_done`, and saves nothing.
- Each write that has a key counts toward the account's quota of keys, even a repeat. Past that
  quota, a write that has one gets 429, and a write that has none still goes through.
- Two findings are the same if they have the same kind and channels. So one is `gone` if its channel
  was renamed or left out, and an imbalance is gone if the later log has no `held` to show it. A
  leak is gone if the later log's credits are only pending, and a `late` if that log has no
  deadline.
- The CSV has a `time` as a plain number, so Excel shows one of over 11 digits rounded.
- A parameter that a route doesn't take, or that's empty, gets its 400 before the log is looked up,
  and uses none of the quota of keys. A path or a method that no route has still gets 404 or 405.
- A log that the caller may not read gets 404. A reviewer can't share it or delete it, sees only
  themselves among its reviewers, and may remove themselves.

The owner has settled these:

- A return of more `credits` than are in flight, or than its flit has, is refused whole, and counts
  as one refused event. No credit comes back, so those that were in flight may show as a leak too,
  and the channel's wait goes on.
- A `credits` of `null` gets 400, though a `null` in any other optional field is taken as missing.
- Any return that's applied ends a wait, even if a younger flit leaves first. So if the oldest flit
  is still stuck, the log has to say `wait` again, or its cycle isn't reported.
- Logs are numbered by one counter, so a gap between my ids shows that others uploaded, but not who
  or what.
- An account's name can't be an email address, which is any with an `@` after its first character.
  That gets 400 `bad_name`. An older account with such a name works, but can't be made a reviewer.
- A reviewer doesn't have to agree. So a stranger can fill my list with their logs, and share them
  again after I leave.
- The quota is for each account, and counts a log's uploaded bytes. Its findings can take about five
  times as much again, and one address may sign up 600 accounts an hour.
- An export only marks names that look like numbers, so Excel may turn `DEC1` or `MAR12` into a
  date.
