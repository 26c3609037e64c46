# Credit Flow Path Auditor

An HTTP service for interconnect designers. Upload a log of credit events, and it replays each hop
and flags credits that are never returned, counters that don't add up, and cyclic waits. Engineers
review the flagged logs, compare one revision's findings with the next's, and export them as CSV.

## Running it

It keeps its data in Postgres 14 or later, and creates its own tables.

    stet build
    DATABASE_URL=postgres://user:password@localhost/auditor tmp/main

To try it on a development database instead, run `kit/bin/with-database tmp/main`.

| Setting | Default | |
|-|-|-|
| `HOST`, `PORT` | 127.0.0.1, 8080 | Where it listens |
| `HOSTS` | | The names that it answers to, once it's deployed |
| `QUOTA_LOGS`, `QUOTA_BYTES` | 1,000 logs, 1 GiB | How much one designer may keep uploaded |

## A first audit

In the first revision two channels deadlock, and in the second they drain, but a sender misses its
last credit.

    url=http://127.0.0.1:8080
    token=$(curl -s $url/signup --json '{"name": "ann", "password": "correct horse"}' | sed 's/.*"token":"\([^"]*\)".*/\1/')
    api() { curl -s -H "Authorization: Bearer $token" "$@"; echo; }

    api $url/logs --json @samples/deadlock.json
    api $url/logs/1/findings
    api $url/logs --json @samples/drained.json
    api $url/logs/2/comparison
    api $url/logs/1/findings.csv

## Logs

    {
      "design": "pair", "revision": "r1",
      "channels": [{"name": "east", "from": "n0", "to": "n1", "buffer": 1}],
      "events": [{"channel": "east", "event": "send", "held": 0}]
    }

A channel is one hop of a path, between two nodes. Its sender starts with all of the buffer's
credits. Events are replayed in the order given, and are numbered from 1.

| `event` | Meaning |
|-|-|
| `send` | The sender spends one credit, and a flit enters the buffer |
| `return` | The oldest flit leaves the buffer, and its credit goes back |
| `wait` | The oldest flit needs a credit of the channel named by `on`, which starts where this one ends |

Any event may have `held`, which is the sender's own credit counter just after it.

A log may have 16 MiB and 5,000 channels, a name 100 bytes, and a buffer 1,000,000 credits.

## Findings

Each has a `kind`, its `channels`, an `event` number and a `detail` in words.

| `kind` | Meaning | `event` | `count` |
|-|-|-|-|
| `imbalance` | `held` plus the credits in flight isn't the buffer's size | The channel's first such | |
| `leak` | Credits are still in flight at the end | The send that spent the oldest | Credits |
| `cycle` | At the end, each channel waits on the next, which has no credit left | The latest of its waits | |
| `refused_send` | The sender had no credit | The first | Events |
| `refused_return` | No credit was in flight | The first | Events |
| `refused_wait` | The buffer was empty | The first | Events |

## Routes

| Route | |
|-|-|
| `POST /signup`, `POST /login` | Take a `name` and a `password`, and return the `token` that the routes below need |
| `POST /logout` | Ends that token's session |
| `POST /logs` | Audits and saves a log |
| `GET /logs?flagged=true&design=…` | Your logs and those shared with you, newest first. Both filters are optional |
| `GET /logs/:id`, `DELETE /logs/:id` | One log's summary, or deletes it |
| `GET /logs/:id/source` | The log as it was uploaded |
| `GET /logs/:id/findings?kind=…` | Its findings, in the order of their events |
| `GET /logs/:id/findings.csv` | All of them, for a spreadsheet |
| `GET /logs/:id/comparison?base=…` | Which are `new`, `gone` and `remaining` since the log whose id is `base`, or else since the design's previous upload |
| `GET`, `POST /logs/:id/reviewers` | Who else may read it, or adds the account with this `name` |
| `DELETE /logs/:id/reviewers/:name` | Removes a reviewer |

A list has up to 100 `items`. For more, pass its `next` as `?after=`. `GET /healthz` needs no token.

## What's proved, and what's tested

Proved, for every input:

- After every event, a channel's credits in flight plus those held equal its buffer's size.
- An event is refused exactly when it would take a count below zero, or is a wait with no flit, and
  it then changes nothing.
- Given a channel's events, the replay picks out exactly the first whose logged counter breaks the
  balance, and ends with as many credits in flight as were spent and not returned. The channel gets
  an imbalance finding just if there's such an event, and a leak finding, with that count, just if
  any credits are left in flight.
- Each cycle that the search returns is real: every channel in it waits on the next, whose credits
  are all in flight, and the last waits on the first.
- Given two lists of findings, a comparison calls one new, gone or remaining exactly by whether the
  other list has its kind on the same channels.

Only tested:

- Reading a log, sorting its events into hops, and gathering the findings into a report, which is
  compared with a plain model on generated logs. That includes which send a leak names.
- That no cycle is missed, which is tried on every arrangement of four channels.
- Saving, listing, exporting, quotas and who may see what, on a real Postgres, with races, crashes
  and lost replies for uploads. test/largest.py sends the largest logs through the built server.

The database also checks, as each log is saved, that its held and in-flight totals add up.
