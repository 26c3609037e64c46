# Notes

## Rules that must always hold

1. After every replayed event, a channel's credits in flight plus those its sender holds equal its
   buffer's size, in whatever order they come back.
2. The first event whose `held` breaks that balance on a channel is flagged, and no earlier one is.
3. An event that would take a count below zero is refused, and changes nothing.
4. A return without `credits`, or with 1, is a single return.
5. Each credit in flight at the end is either counted in a leak or pending, never both. None is
   pending past its deadline, or without one.
6. A channel has a `late` finding exactly when one of its credits came back after its deadline. It
   never counts a credit that came back in time, whatever came back with it.
7. A reported cycle is real: each channel waits on the next, which has no credit to give, and the
   last waits on the first.
8. A comparison never loses a finding, or calls one gone that's still there.
9. Nobody sees my logs or findings unless I shared them, and nobody else changes them.
10. An upload that gets 201 is saved whole, and a saved log's `finding_count` is the number of its
    saved findings.
11. An upload that's turned away for lack of memory saves nothing. With 1 GiB or more, none gets 500
    for lack of memory.
12. A designer's logs never pass their quota, however many are uploaded at once.
13. No request at or under `/logs` succeeds with one of its query's parameters ignored.

## Other rules

### Logs

- A malformed log gets 400, and nothing is saved. An unknown field makes a log malformed, but a
  refused event doesn't.
- A `null` in any optional field but `credits` is taken as missing.
- A name in a log can't have a control character, a line break or a mark that changes the direction
  of text. Names of channels and designs are compared exactly.
- The last event, whose time is the default `end`, may be on any channel, and may have been refused.

### Findings

- A stall that's caused only by a sender's wrong counter shows as an imbalance, and not as a cycle.
- A deadlocked channel is also flagged as a leak, unless all of its credits are still pending. Its
  cycle is reported either way.
- A refused return is never late, since no credit came back.
- The `detail` of a `refused_return` speaks of *matching* credits if any return that it counts named
  a flit. It says that *too few* were in flight, and not that none was, if any had `credits` over 1.
- The CSV has a `time` as a plain number, so Excel shows one of over 11 digits rounded.
- An export only marks names that look like numbers, so Excel may turn `DEC1` or `MAR12` into a
  date.

### Uploads and other requests

- A designer has one log for each design and revision. Another gets 409 `revision_taken`, and one
  that's past their quota gets 409 `over_quota`.
- The quota is for each account, and counts a log's uploaded bytes. Its findings can take about five
  times as much again, and one address may sign up 600 accounts an hour.
- An upload waits for its turn only once all of it has arrived, so a slow sender holds no turn. A
  smaller one may go ahead of one that doesn't fit yet, and a repeat of one that's saved needs none.
- A write that repeats an `idempotency-key` within a day gets the first reply. But once an upload's
  log has been deleted, its repeat gets 409 `already_done`, and saves nothing.
- Even a repeat counts toward the account's quota of keys. Past that quota, a write that has a key
  gets 429, and a write that has none still goes through.
- A parameter that a route doesn't take, or that's empty, gets its 400 before the log is looked up,
  and uses none of the quota of keys. A path or a method that no route has gets 404 or 405, whatever
  the query.

### Accounts and reviewers

- An account's name can't be an email address, which is any with an `@` after its first character.
  That gets 400 `bad_name`. An older account with such a name works, but can't be made a reviewer.
- A log that the caller may not read gets 404.
- A reviewer can't share a log or delete it, sees only themselves among its reviewers, and may
  remove themselves.
- A reviewer doesn't have to agree. So a stranger can fill my list with their logs, and share them
  again after I leave.
- Logs are numbered by one counter, so a gap between my ids shows that others uploaded, but not who
  or what.
