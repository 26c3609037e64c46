# Notes

## Open questions about the spec

- **What in a log can break the balance?** A send or a return only moves a credit, so neither can.
  So any event may carry `held`, the sender's own counter as the design logged it, and the event
  breaks the balance if that plus the credits in flight isn't the buffer's size. The replay flags it
  and keeps its own count, so the balance still holds afterward. A log with no `held` can show
  leaks, refusals and cycles, but no imbalance.
- **Is "the first event" the log's or each channel's?** Each channel's, which includes the log's.
- **When is a credit "never" returned?** When it's still in flight at the end of the log. So a log
  that's cut off in mid-traffic shows leaks.
- **Does a cycle count if it clears later?** No. Only one that still stands at the end of the log is
  reported, since one that cleared wasn't a deadlock.
- **Are engineers and designers the same people?** There's one kind of account, and anyone may sign
  up. A log belongs to whoever uploaded it, who can let other accounts read it.

## Rules that must always hold

1. After every replayed event, a channel's credits in flight plus those its sender holds equal its
   buffer's size.
2. The first event that breaks that balance on a channel is flagged, and no earlier one is.
3. An event that would take a count below zero is refused, and changes nothing.
4. A credit that's never returned is flagged.
5. A reported cycle is real: each channel waits on the next, which has no credit to give, and the
   last waits on the first.
6. A comparison never loses a finding, or calls one gone that's still there.
7. Nobody sees my logs or findings unless I shared them, and nobody else changes them.
