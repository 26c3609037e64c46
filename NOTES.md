# Notes

## Open questions about the spec

- **What in a log can break the balance?** A send or a return only moves a credit, so neither can.
  So any event may carry `held`, the sender's own counter as the design logged it, and the event
  breaks the balance if that plus the credits in flight isn't the buffer's size. The replay flags it
  and keeps its own count, so the balance still holds afterward. A log with no `held` can show
  leaks, refusals and cycles, but no imbalance.
- **Is "the first event" the log's or each channel's?** Each channel's, which includes the log's.
- **When is a credit "never" returned?** When it's still in flight at the end of the log. So a log
  that's cut off in mid-traffic shows leaks.
- **Does a cycle count if it clears later?** No. Only one that still stands at the end of the log is
  reported, since one that cleared wasn't a deadlock.
- **Are engineers and designers the same people?** There's one kind of account, and anyone may sign
  up. A log belongs to whoever uploaded it, who can let other accounts read it.
- **Is the number of uploads private?** No. Logs are numbered by one counter, which also orders a
  design's revisions. So a gap between my ids shows that others uploaded, but not who or what.
  Random ids would hide that, but change every log's URL.
- **May an account be named by an email address?** No, since nothing confirms one, and a stranger
  could take a colleague's and be given their logs. Allowing it safely needs a way to send mail.
- **Does a reviewer have to agree?** No. So a stranger can fill my list with their logs, and share
  them again after I leave. The alternative is an invitation that I accept.
- **How much disk may one person use?** The quota counts a log's uploaded bytes, and its findings can
  take about five times as much again. It's also for each account, and one address may sign up 600
  an hour. So on an open network, sign-up would need an invitation.
- **Should an export mark every name that has a digit?** It only marks those that look like numbers,
  so Excel may turn `DEC1` or `MAR12` into a date. Marking them all would show `vc0` as `'vc0`.

## Rules that must always hold

1. After every replayed event, a channel's credits in flight plus those its sender holds equal its
   buffer's size.
2. The first event that breaks that balance on a channel is flagged, and no earlier one is.
3. An event that would take a count below zero is refused, and changes nothing.
4. A credit that's never returned is flagged.
5. A reported cycle is real: each channel waits on the next, which has no credit to give, and the
   last waits on the first.
6. A comparison never loses a finding, or calls one gone that's still there.
7. Nobody sees my logs or findings unless I shared them, and nobody else changes them.
8. A saved log's `finding_count` is the number of its saved findings.
9. A designer's logs never pass their quota, however many are uploaded at once.

## Other rules

- A malformed log gets 400, and nothing is saved. That covers an unknown field, an undeclared or
  repeated channel, and a wait on a channel that isn't a next hop. A refused event is a finding.
- A name in a log can't have a control character, a line break or a mark that changes the direction
  of text.
- A refused event's `held` is still checked, against the counts that it left unchanged.
- A channel's wait lasts until its next `return` or `wait`, so it waits on one channel at a time.
- Cycles and refusals go by the replay's counts, and not by `held`. So a stall that's caused only by
  a sender's wrong counter shows as an imbalance, and not as a cycle.
- A deadlocked channel is also flagged as a leak, since its credits never come back.
- A cycle is listed from its least name. Names of channels and designs are compared exactly.
- A designer has one log for each design and revision. Another gets 409 `revision_taken`, and one
  that's past their quota gets 409 `over_quota`.
- A write that repeats an `idempotency-key` within a day gets the first reply. Past an account's
  quota of keys, a write that has one gets 429, and a write that has none still goes through.
- Two findings are the same if they have the same kind and channels. So one is `gone` if its channel
  was renamed or left out, and an imbalance is gone if the later log has no `held` to show it.
- The previous revision is the same owner's latest earlier upload of the design that the caller may
  read. If there's none, the reply is 404 `no_earlier_revision`.
- An account's name can't be an email address, which is any with an `@` after its first character.
  That gets 400 `bad_name`. An older account with such a name works, but can't be made a reviewer.
- A log that the caller may not read gets 404. A reviewer can't share it or delete it, sees only
  themselves among its reviewers, and may remove themselves.
