// The findings that a designer gets for an uploaded log.
import csv
import json
import server/scenarios { TestClient }
import ./audit
import ./clients { column, exported_lines, paged_findings, sign_up, upload }
import ./comparison
import ./main { with_server }
import ./model { random_log }
import ./samples { deadlock_of, in_brief, on_one, on_ring }
import ./trace { Declared, Trace }

with scenarios

// Uploads the log, and reads back its findings and then its number of pending credits.
fn audited(client: TestClient, trace: Trace) -> List<Text> {
  id = upload(client, trace).int_at("id")
  paged_findings(client, id).map(finding => in_brief(finding))
    + ["pending {client.get("/logs/{id}").int_at("credits.pending")}"]
}

// ## Lost, late and pending credits

test "a credit is pending up to its deadline, and leaked after that" {
  with_server(() => {
    (ann, sends) = (sign_up("ann"), "a send @9, a send @10, a send @20")
    expect audited(ann, on_one(sends, "r1", deadline: 10)) == ["leak a at 1 @9 x1", "pending 2"]
    expect ann.get("/logs/1").json_at("credits") == `{"total":4,"held":1,"in_flight":3,"pending":2}`
    expect audited(ann, on_one(sends, "r2", deadline: 10, end: 30))
      == ["leak a at 1 @9 x2", "pending 1"]
    expect audited(ann, on_one(sends, "r3", deadline: 11)) == ["pending 3"]
    expect audited(ann, on_one(sends, "r4")) == ["leak a at 1 @9 x3", "pending 0"]
    expect column(ann.get("/logs?flagged=true"), "revision") == ["r4", "r2", "r1"]
  })
}

test "only its flit's name shows that a credit was lost on a busy channel" {
  with_server(() => {
    ann = sign_up("ann")
    events =
      "a send #p @0, a send #q @1, a return #q @3, a send #r @50, a return #r @52, a send #s @55"
    var trace = on_one(events, deadline: 10)
    expect audited(ann, trace) == ["leak a at 1 @0 x1", "pending 1"]
    expect ann.get("/logs/1").int_at("credits.in_flight") == 2

    trace.revision = "r2"
    for edit logged in trace.events { logged.flit = none }
    expect audited(ann, trace) == ["late a at 5 @52 x1", "pending 2"]

    changes = ann.get("/logs/2/comparison")
    expect column(changes, "kind", "findings.new") == ["late"]
    expect column(changes, "kind", "findings.gone") == ["leak"]
    expect changes.int_at("findings.remaining.size") == 0
  })
}

test "a channel's late returns are one finding, which is filtered and exported" {
  with_server(() => {
    ann = sign_up("ann")
    events = "a send @0, b send @0, b return @2, b send @2, b return @5, a return @10, b send @10, b return @14"
    var trace = on_one(events, deadline: 10)
    trace.channels.push(Declared { name: "b", from: "n1", to: "n2", buffer: 4, deadline: 2 })
    uploaded = upload(ann, trace)
    expect ann.get("/logs/1/findings?kind=late").json_at("items")
      == `[{"kind":"late","channels":["b"],"event":5,"time":5,"count":2,"detail":"2 credits came back after the deadline."}]`
    expect ann.get("/logs/1/findings?kind=leak").int_at("items.size") == 0
    expect exported_lines(ann, uploaded) == [
      "design,revision,kind,channels,event,count,detail,time",
      "d,r1,late,b,5,2,2 credits came back after the deadline.,5",
    ]
  })
}

test "flits need no times" {
  with_server(() => {
    ann = sign_up("ann")
    uploaded =
      upload(ann, on_one("a send #p, a send #q, a send #p, a return #p, a return #x 2, a return"))
    expect uploaded.int_at("credits.pending") == 0
    expect not ann.get("/logs/1/findings").body.contains(`"time"`)
    expect exported_lines(ann, uploaded)[1..] == [
      "d,r1,leak,a,3,1,1 of 4 credits never came back.,",
      "d,r1,refused_return,a,5,1,No matching credit was in flight to return.,",
    ]
  })
}

test "a deadline needs no events, and may be 0 at the latest time" {
  with_server(() => {
    ann = sign_up("ann")
    expect audited(ann, on_one("", "r1", deadline: 10, end: 30)) == ["pending 0"]

    events = "a send @999999999999999, a return @999999999999999"
    expect audited(ann, on_one(events, "r2", deadline: 0)) == ["pending 0"]
  })
}

test "events that have the same time go by their order in the log" {
  with_server(() => {
    ann = sign_up("ann")
    expect audited(ann, on_ring("a send @0, a send @5, a return @5, a return @8"))
      == ["refused_send a at 2 @5 x1", "refused_return a at 4 @8 x1", "pending 0"]
    expect audited(ann, on_ring("a send @0, a return @5, a send @5, a return @8", "r2"))
      == ["pending 0"]
  })
}

// ## Cycles

test "a cycle outlasts a refused return, and is reported though its credits are pending" {
  with_server(() => {
    events =
      "east send #p @0, west send #q @0, east wait west @1, west wait east @1, east return #x @2"
    var trace = on_one(events, deadline: 100)
    trace.channels = [
      Declared { name: "east", from: "n0", to: "n1", buffer: 1 },
      Declared { name: "west", from: "n1", to: "n0", buffer: 1 },
    ]
    expect audited(sign_up("ann"), trace)
      == ["cycle east>west at 4 @1", "refused_return east at 5 @2 x1", "pending 2"]
  })
}

test "only a channel's last wait counts, so a flit with a way out can show in a cycle" {
  channels: List<Declared> = [
    Declared { name: "a", from: "x", to: "y", buffer: 1 },
    Declared { name: "b", from: "y", to: "x", buffer: 1 },
    Declared { name: "escape", from: "y", to: "z", buffer: 1 },
  ]

  with_server(() => {
    ann = sign_up("ann")
    escape_first = on_one("a send, b send, a wait escape, a wait b, b wait a", "r1")
    expect audited(ann, Trace { ..escape_first, channels })
      == ["leak a at 1 x1", "leak b at 2 x1", "cycle a>b at 5", "pending 0"]

    escape_last = on_one("a send, b send, a wait b, a wait escape, b wait a", "r2")
    expect audited(ann, Trace { ..escape_last, channels })
      == ["leak a at 1 x1", "leak b at 2 x1", "pending 0"]
  })
}

test "a stall that comes from the senders' own counters shows as imbalances, and not as a cycle" {
  with_server(() => {
    var trace = on_one("a send 0, b send 0, a wait b, b wait a")
    trace.channels = [
      Declared { name: "a", from: "x", to: "y", buffer: 2 },
      Declared { name: "b", from: "y", to: "x", buffer: 2 },
    ]
    expect audited(sign_up("ann"), trace)
      == ["imbalance a at 1", "leak a at 1 x1", "imbalance b at 2", "leak b at 2 x1", "pending 0"]
  })
}

// ## Returns of several credits

test "a return of several credits is one event, whose counter has them all back" {
  with_server(() => {
    (ann, sends) = (sign_up("ann"), "a send, a send, a send")
    expect audited(ann, on_one("{sends}, a return *2 3")) == ["leak a at 3 x1", "pending 0"]
    expect ann.get("/logs/1").int_at("event_count") == 4
    expect ann.get("/logs/1").json_at("credits") == `{"total":4,"held":3,"in_flight":1,"pending":0}`
    expect audited(ann, on_one("{sends}, a return *2 2", "r2"))
      == ["leak a at 3 x1", "imbalance a at 4", "pending 0"]
  })
}

test "a receiver that saves up its credits isn't flagged" {
  with_server(() => {
    (ann, round) = (sign_up("ann"), "a send, a send, a send, a send, a return *4")
    expect audited(ann, on_one("{round}, {round}, a send, a return *1")) == ["pending 0"]
    expect ann.get("/logs/1").int_at("event_count") == 12
    expect ann.get("/logs/1").int_at("credits.in_flight") == 0
  })
}

test "a return of several credits takes the oldest of its flit, or the oldest of all" {
  with_server(() => {
    (ann, sends) = (sign_up("ann"), "a send #p, a send #q, a send #p, a send #p")
    expect audited(ann, on_one("{sends}, a return #p *2")) == ["leak a at 2 x2", "pending 0"]
    expect audited(ann, on_one("{sends}, a return #p *2, a return #q", "r2"))
      == ["leak a at 4 x1", "pending 0"]
    expect audited(ann, on_one("{sends}, a return *2", "r3")) == ["leak a at 3 x2", "pending 0"]
  })
}

test "a late finding counts just the credits that were late" {
  with_server(() => {
    ann = sign_up("ann")
    events = "a send @0, a send @1, a send @2, a send @5, a return *3 @12"
    expect audited(ann, on_one(events, deadline: 10)) == ["late a at 5 @12 x2", "pending 1"]
    expect ann.get("/logs/1").int_at("credits.in_flight") == 1
    expect audited(ann, on_one("{events}, a return @16", "r2", deadline: 10))
      == ["late a at 5 @12 x3", "pending 0"]
    expect ann.get("/logs/2").int_at("credits.in_flight") == 0
  })
}

test "a return of several credits ends a wait, unless it's refused" {
  with_server(() => {
    ann = sign_up("ann")
    stuck = "east send, east send, west send, west send, east wait west, west wait east"
    var trace = on_one("{stuck}, east return *2, east send, east send")
    trace.channels = [
      Declared { name: "east", from: "n0", to: "n1", buffer: 2 },
      Declared { name: "west", from: "n1", to: "n0", buffer: 2 },
    ]
    expect audited(ann, trace) == ["leak west at 3 x2", "leak east at 8 x2", "pending 0"]

    too_many = Trace { ..on_one("{stuck}, east return *3 0", "r2"), channels: trace.channels }
    expect audited(ann, too_many) == [
      "leak east at 1 x2",
      "leak west at 3 x2",
      "cycle east>west at 6",
      "refused_return east at 7 x1",
      "pending 0",
    ]
  })
}

// ## From the proved report to the reply

// Uploads the log, and expects to be given back just what `audit` reports.
fn upload_and_read_back(client: TestClient, trace: Trace) -> Int {
  report = audit.audit(trace)
  saved = upload(client, trace)
  expect saved.int_at("event_count") == trace.events.size
  expect saved.int_at("finding_count") == report.findings.size
  expect saved.json_at("credits") == json.encode(report.credits)
  expect paged_findings(client, saved.int_at("id")) == report.findings
  saved.int_at("id")
}

test "the routes give back what the audit and the comparison found" (first: u64, second: u64) {
  (before, after) = (random_log(first).trace, Trace { ..random_log(second).trace, revision: "r2" })
  with_server(() => {
    ann = sign_up("ann")
    _ = upload_and_read_back(ann, before)
    id = upload_and_read_back(ann, after)

    findings = audit.audit(after).findings
    expect ann.get("/logs/{id}/comparison").json_at("findings")
      == json.encode(comparison.compare(audit.audit(before).findings, findings))

    sheet = ann.get("/logs/{id}/findings.csv").body.trim_prefix("\u{feff}")
    expect csv.rows(sheet, ',')[1..].map(row => row.join("|")) == findings.map(finding => {
      (channels, count) = (finding.channels.join(" > "), finding.count.map(n => "{n}") else "")
      time = finding.time.map(time => "{time}") else ""
      "model|r2|{finding.kind}|{channels}|{finding.event}|{count}|{finding.detail}|{time}"
    })
  })
}

test "names that mean something in a SQL array, or differ only slightly, are kept exactly" {
  names: List<Text> = [
    "NULL",
    "null",
    "a,b",
    `{"a"}`,
    `a\`,
    " a",
    "a ",
    "'",
    "\u{e9}",
    "e\u{301}",
    "\u{1f600}",
  ]

  with_server(() => {
    ann = sign_up("ann")
    findings = paged_findings(ann, upload_and_read_back(ann, deadlock_of(names)))
    expect findings.size == names.size + 1
    expect findings[names.size].channels == names[5..] + names[..5]
  })
}
