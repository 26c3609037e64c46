# Credit Flow Path Auditor

This is an HTTP service that checks an interconnect's flow of credits. A sender spends a credit to
send a flit over a virtual channel, and gets it back when the flit leaves the receiver's buffer. A
designer uploads a log of those events, and the service replays it and flags credits that are lost
or late, counters that don't add up, and channels that wait on each other in a cycle. Engineers can
then review the findings, compare them from one revision to the next, and export them as CSV.

## A first audit

Run `stet run` in this folder, which starts the server on a development database of its own. Once it
says `ready 8080`, open another terminal in the same folder. These commands need curl 7.82 or later,
and a database that's still empty.

Sign up, and upload a log in which two channels each spend their only credit and then wait on each
other. The replies on this page have line breaks added.

```sh
url=http://127.0.0.1:8080
token=$(curl -s $url/signup --json '{"name": "ann", "password": "correct horse"}' | sed 's/.*"token":"\([^"]*\)".*/\1/')
api() { curl -s -H "Authorization: Bearer $token" "$@"; echo; }

api $url/logs --json @samples/deadlock.json
```

```json
{"id":1,"owner":"ann","design":"pair","revision":"r1","uploaded_at":"2027-01-07T20:40:18.267638Z",
 "event_count":4,"finding_count":3,"credits":{"total":2,"held":0,"in_flight":2,"pending":0}}
```

Ask for its three findings. Neither credit came back, and the channels are deadlocked from event 4.

```sh
api $url/logs/1/findings
```

```json
{"items":[
  {"kind":"leak","channels":["east"],"event":1,"count":1,"detail":"1 of 1 credit never came back."},
  {"kind":"leak","channels":["west"],"event":2,"count":1,"detail":"1 of 1 credit never came back."},
  {"kind":"cycle","channels":["east","west"],"event":4,
   "detail":"Each channel starves for the credits of the next, and the last for the first's."}]}
```

In the next revision the channels drain, but a sender's counter misses its last credit. Upload that
log, and export its findings.

```sh
api $url/logs --json @samples/drained.json > /dev/null
api $url/logs/2/findings.csv
```

```csv
design,revision,kind,channels,event,count,detail,time
pair,r2,imbalance,east,8,,The log's 1 held plus 0 in flight isn't the buffer's 2.,
```

To compare the two, run `api $url/logs/2/comparison`. It lists the imbalance as `new`, and the two
leaks and the cycle as `gone`.

## Running it on your own database

The server keeps its data in Postgres 14 or later, and creates its own tables.

    stet build
    DATABASE_URL=postgres://user:password@localhost/auditor tmp/main

To try it on a development database instead, run `kit/bin/with-database tmp/main`.

| Setting | Default | |
|-|-|-|
| `HOST`, `PORT` | 127.0.0.1, 8080 | Where it listens |
| `HOSTS` | | The names that it answers to, once it's deployed |
| `QUOTA_LOGS`, `QUOTA_BYTES` | 1,000 logs, 1 GiB | How much one designer may keep uploaded |
| `QUOTA_KEYS` | 20,000 | How many writes with an `idempotency-key` header one account may send to each copy of the server in a day |
| `STET_MEMORY` | The container's limit, or the machine's memory | The server's limit on memory, as in `STET_MEMORY=1GiB` |

### Memory

Give the server at least 1 GiB. The largest log takes about 200 MiB while it's audited and saved,
and uploads that don't fit together wait their turn. One of the largest runs for each 768 MiB of the
limit. In a container, set `STET_MEMORY` to two thirds of the container's own limit.

An upload may wait 30 s before its body is read, and then 30 s for its turn. If it can't wait any
longer, or other requests leave it too little memory, it gets 503 and saves nothing. Send it again.

## Logs

    {
      "design": "pair", "revision": "r1",
      "channels": [{"name": "east", "from": "n0", "to": "n1", "buffer": 1}],
      "events": [{"channel": "east", "event": "send", "held": 0}]
    }

A channel is one hop of a path, between two nodes. Its sender starts with all of the buffer's
credits. Events are replayed in the order given, and are numbered from 1.

| `event` | Meaning |
|-|-|
| `send` | The sender spends one credit, and a flit enters the buffer |
| `return` | A flit leaves the buffer, and its credit goes back. With `credits`, that many do |
| `wait` | The oldest flit needs a credit of the channel named by `on`, which starts where this one ends |

**A channel waits on one channel at a time,** so each `wait` replaces the one before. A log can't say
that a flit could take either of two channels, as it can with adaptive routing. Only the last one
named counts, so that flit can show as part of a cycle though its other way out is free.

Any return that's applied ends its channel's wait, even if a younger flit leaves first. So if the
oldest flit is still stuck, the log has to say `wait` again, or its cycle isn't reported. Nor is a
cycle that clears before the log ends, since that wasn't a deadlock.

Any event may have `held`, which is the sender's own credit counter just after it. Only that can
break the balance, so a log with no `held` never shows an imbalance.

A send or a return may have a `flit`, which is a name. Names may repeat, and are compared exactly. A
return that has one gives back the oldest credit in flight on its channel whose send had that name,
and is refused if there's none. Any other return gives back the channel's oldest.

A return may have `credits`, a whole number from 1 to 1,000,000, whose default is 1. It gives back
that many: the channel's oldest, or with a `flit`, the oldest whose sends had that name.

    {"channel": "east", "event": "return", "credits": 3, "held": 4}

That's one event, with one number, and its `held` is the counter once they're all back. It ends the
channel's wait, and each of its credits is late or not by its own send's time. If fewer are in
flight, or fewer of its flit, the whole return is refused and none comes back. Any other value of
`credits`, even `null`, gets 400, and so does `credits` on a send or a wait.

A log may have 16 MiB and 5,000 channels, a name 100 bytes, and a buffer 1,000,000 credits.

### Times and deadlines

Most runs stop in mid-traffic. A deadline tells a lost credit from one that's still on its way.

    {
      "design": "pair", "revision": "r3", "deadline": 10, "end": 60,
      "channels": [{"name": "east", "from": "n0", "to": "n1", "buffer": 4}],
      "events": [
        {"channel": "east", "event": "send", "flit": "p", "time": 0},
        {"channel": "east", "event": "send", "flit": "q", "time": 1},
        {"channel": "east", "event": "return", "flit": "q", "time": 3},
        {"channel": "east", "event": "send", "flit": "r", "time": 55}
      ]
    }

Here p's credit is a leak, with event 1 and time 0, and r's is pending.

| Field | On | Meaning |
|-|-|-|
| `time` | Every event, or none | When it happened, in your own unit. It can't be less than the one before |
| `end` | The log | When the run stopped. It can't be before the last event's time, which is its default |
| `deadline` | The log, or a channel | How long a credit may stay in flight. A channel's overrides the log's |

Each is a whole number from 0 to 999,999,999,999,999. A log with an `end` or any deadline needs
times.

**Events that have the same time go by their order in the file.** So if a sender spends a credit in
the moment that it comes back, log the return first. Otherwise the send may be refused, and so may
the return that answers it.

A credit that's in flight at the end is *pending* if its channel has a deadline, and `end` minus its
send's time is at most that. Any other is leaked. A log's `credits` has the `total`, and how many
are `held`, `in_flight` and `pending`, where `in_flight` includes the pending ones.

**Without flit names, a credit that's lost on a busy channel can pass as pending,** since the log
doesn't say which came back. Each later return is taken for the oldest credit's, so the loss may
show as a `late`, as a leak that names a later send, or not at all.

## Findings

Each has a `kind`, its `channels`, an `event` number and a `detail` in words. If the log has times,
it also has that event's `time`.

| `kind` | Meaning | `event` | `count` |
|-|-|-|-|
| `imbalance` | `held` plus the credits in flight isn't the buffer's size | The channel's first such | |
| `leak` | Credits are in flight at the end, and aren't pending | The send that spent the oldest of them | Credits |
| `late` | A credit came back more than the deadline after its send. Its return is still applied | The return that brought the first | Credits |
| `cycle` | At the end, each channel waits on the next, which has no credit left | The latest of its waits | |
| `refused_send` | The sender had no credit | The first | Events |
| `refused_return` | Fewer credits were in flight than it gives back, or fewer of the flit that it names | The first | Events |
| `refused_wait` | The buffer was empty | The first | Events |

## Routes

| Route | |
|-|-|
| `POST /signup`, `POST /login` | Take a `name` and a `password`, and return the `token` that the routes below need |
| `POST /logout` | Ends that token's session |
| `POST /logs` | Audits and saves a log |
| `GET /logs?flagged=true&design=…` | Your logs and those shared with you, newest first. Both filters are optional |
| `GET /logs/:id`, `DELETE /logs/:id` | One log's summary, or deletes it |
| `GET /logs/:id/source` | The log as it was uploaded |
| `GET /logs/:id/findings?kind=…` | Its findings, in the order of their events |
| `GET /logs/:id/findings.csv` | All of them, for a spreadsheet |
| `GET /logs/:id/comparison?base=…` | Which are `new`, `gone` and `remaining` since the log whose id is `base`, or else since the design's previous upload |
| `GET`, `POST /logs/:id/reviewers` | Who else may read it, or adds the account with this `name` |
| `DELETE /logs/:id/reviewers/:name` | Removes a reviewer |

The CSV's columns are `design`, `revision`, `kind`, `channels`, `event`, `count`, `detail` and
`time`. A cycle's channels are joined by ` > `. A name that has such a `>` of its own, or that
starts with `"`, is written as a JSON string.

A list has up to `limit` of its `items`, which is a whole number from 1 to 100, and by default 100.
For more, pass its `next` as `?after=`.

`GET /healthz` needs no token. It gets 200 `ok` if the database answers within 3 s, and 503 if not.

### Accounts

Designers and the engineers who review their logs have the same kind of account, and anyone may sign
up. A log belongs to whoever uploaded it, who can let other accounts read it as its reviewers.

**An account keeps 20 tokens.** Each login after that ends an earlier one, usually the one that has
gone unused the longest, which then gets 401. So a script that logs in for each upload can sign its
designer out. Have it log in once and keep the token, or log out when it's done.

### Comparing revisions

Two findings are the same if they have the same kind and channels, so `gone` may not mean fixed. The
later log may have renamed the channel or left it out, or may lack the `held`, `deadline` or `end`
that showed the fault. A leak is also gone if the later log's credits are only pending.

**The previous revision goes by the order of uploads,** and not by the revisions' names. It's the
same owner's latest earlier upload of the design, among those that the caller may read. If there's
none, the reply is 404 `no_earlier_revision`.

So a reviewer who was given only r1 and r3 sees r3 compared with r1, while its owner sees it
compared with r2. And a revision that's deleted and uploaded again moves last, after those that used
to follow it. The reply's `base` says which log was used, and `?base=` lets you choose.

### Query parameters

At or under `/logs`, these are the only ones that are taken:

| Route | Parameters |
|-|-|
| `GET /logs` | `flagged`, `design`, `after`, `limit` |
| `GET /logs/:id/findings` | `kind`, `after`, `limit` |
| `GET /logs/:id/reviewers` | `after`, `limit` |
| `GET /logs/:id/comparison` | `base` |

Any other gets 400, with an error that names it, and nothing changes. Names are compared exactly.
One that's repeated or has an empty value gets 400 too, except that an empty `after` means the first
page. A bare `?` or a stray `&` is harmless, and a caller with no token gets 401 whatever the query.

## What's proved, and what's tested

The audit is proved for every log: credits always add up, each finding is true of the log as it's
replayed, and none is missed. So is the way that a comparison sorts findings into new, gone and
remaining. The rest is only tested. That includes how the JSON is read, a finding's words, how
findings are saved and exported, accounts, quotas and who may see a log.

### What the replay assumes

The proofs are about the log as it's replayed, which can differ from what the design did:

- Counts are the replay's own. A logged `held` is checked against them, and never changes them.
- A return is taken to bring the oldest credits that match. So if one is lost and flits have no
  names, later credits can be called late though each was on time, and the loss can pass as pending.
- A return of too many credits brings none back, so its channel can also show a leak or a cycle.

### Proved

These rules hold of the audit for every log, from its parsed JSON to its report:

- A log is accepted exactly when all of these hold:
  - It has 1 to 5,000 channels with different names, and each event is on one of them.
  - Each wait has an `on` that's a next hop, and has no `flit`. No other event has an `on`.
  - Only returns have `credits`, and it's never `null`.
  - Its times follow the rules above.
- The audit always ends, and never panics. It could still pass a request's limit on time or memory.
- Each event is replayed on its own channel, once and in order.
- After every event, a channel's credits in flight plus those held equal its buffer's size, in
  whatever order they come back.
- An event is refused exactly when it's a send with no credit, a return of more credits than are in
  flight (of its flit, if it names one), or a wait by a channel with none in flight. It then moves
  no credit, and starts or ends no wait.
- Each kind of refusal on a channel gets one finding, which names the first and counts them all.
- A return that isn't refused gives back as many credits as it says, or one if it doesn't say, and
  ends its channel's wait. They're the oldest of its flit, or the oldest of all if it names none.
- A channel gets an `imbalance` exactly when an event's `held` breaks the balance, even if that
  event was refused. The finding names the first such event.
- A credit that's in flight at the end is pending exactly when it has a deadline and is within it.
  Any others on a channel make one `leak`, which counts them and names the send of the oldest. The
  leaks' counts and `pending` add up to `in_flight`.
- A channel gets a `late` exactly when one of its credits came back after its deadline. The finding
  counts those credits, and names the return that brought the first. A credit that came back within
  its deadline is never counted, whatever came back with it.
- A cycle is reported exactly when it stands at the end of the log: each channel waits on the next,
  whose credits are all in flight, and the last waits on the first. A channel waits from its latest
  `wait` until its next return, leaving out refused events.
- A cycle lists each channel once, starting from the name that sorts first. Its event is the latest
  of its waits.
- A report has no other findings, and none twice. They're in the order of their events, and each has
  its event's time if the log has times.
- A report's totals of credits are the sums of its channels'.

This holds of a comparison, for any two lists of findings:

- A finding is `remaining` if both lists have its kind on the same channels, `new` if only the later
  one does, and `gone` if only the earlier does.

### Checked by the database

These rules aren't proved, but the database checks them at each commit:

- A log's held and in-flight totals add up to its total, and no more are pending than are in flight.
- A log's `finding_count`, which decides `?flagged=`, is the number of its saved findings. The
  program can't get around this check, but someone who edits the table `finding_tally` or truncates
  `finding` by hand can.

### Only tested

- The JSON is parsed correctly, with each name and each number's range checked, and an error gives
  its field's own range.
- A finding's `detail` has the right words and numbers.
- The claims mean what the spec does. Audits of random networks are compared with a plain model,
  which shares no logic with the code or its claims.
- A report is saved, paged, compared and exported as it was made, and the right log is taken as the
  previous revision. These tests use a real Postgres, with races, crashes and lost replies for
  uploads.
- Accounts and quotas work as described, and only the right people may read or change a log. The
  routes are also run with and without a private log, and an outsider has to get the same replies.
  The one exception is that a new log's id shows how many uploads came before it.
- No route at or under `/logs` ignores a query parameter.
- `/healthz` fails while the database is down or silent, and passes during uploads.
- The built server takes the largest logs, alone and in a batch, with flits that come back in any
  order and with returns of many credits (test/largest.py).
- Uploads take turns in 1 GiB, and one that finds no room gets 503 and saves nothing
  (test/memory.py).
- A request's work doesn't grow with other designers' logs (test/crowded.py).
- The first audit on this page gives the replies that are shown (test/first_audit.py).
