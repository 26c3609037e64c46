// Logs that get 400, and what the designer is told.
import json
import server/scenarios
import server/test_db
import ./clients { sign_up, upload }
import ./main { with_server }
import ./samples { on_one, on_ring }

with scenarios

test "a malformed log is turned away, and told where it's wrong" {
  with_server(() => {
    ann = sign_up("ann")
    undeclared = upload(ann, on_ring("a send, x send"))
    expect undeclared.status() == 400
    expect undeclared.text_at("error") == "event 2 is on a channel that isn't declared"

    // Skipping a misspelled counter would hide an imbalance.
    good = json.encode(on_ring("a send 0"))
    misspelled = ann.post("/logs", good.replace("held", "hled"))
    expect misspelled.status() == 400 and misspelled.contains("events[0]")

    no_room = ann.post("/logs", good.replace(`"buffer":2`, `"buffer":0`))
    expect no_room.status() == 400 and no_room.text_at("field") == "channels[3].buffer"
    expect ann.post("/logs", good[..20]).status() == 400
    expect ann.post("/logs", good).status() == 201
  })
}

test "a log with a bad time or flit is turned away, and nothing is saved" {
  with_server(() => {
    ann = sign_up("ann")
    expect upload(ann, on_ring("a send @5, a return @4")).status() == 400
    expect upload(ann, on_ring("a send @5, a return")).status() == 400

    good = json.encode(on_ring("a send @7"))
    for time in ["-1", "1.5", "1000000000000000", `"7"`] {
      reply = ann.post("/logs", good.replace(`"time":7`, `"time":` + time))
      expect reply.status() == 400 and reply.text_at("field") == "events[0].time"
    }

    expect upload(ann, on_ring("a send #p, a wait b #p")).status() == 400
    named = json.encode(on_ring("a send #p"))
    for flit in ["", "p".repeat(101), `p\u0000`] {
      reply = ann.post("/logs", named.replace(`"p"`, "\"{flit}\""))
      expect reply.status() == 400 and reply.text_at("field") == "events[0].flit"
    }

    expect test_db.rows("select id from log").is_empty()
  })
}

test "a log with a bad end or deadline is turned away, and nothing is saved" {
  with_server(() => {
    ann = sign_up("ann")
    var own_deadline = on_one("a send")
    own_deadline.channels[0].deadline = 3
    for trace in [
      on_one("a send", deadline: 3),
      own_deadline,
      on_one("a send", end: 3),
      on_one("a send @5", end: 4),
    ] {
      expect upload(ann, trace).status() == 400
    }

    var good = on_one("", deadline: 777, end: 888)
    good.channels[0].deadline = 555
    for (field, value) in [("deadline", "777"), ("end", "888"), ("channels[0].deadline", "555")] {
      for bad in ["-1", "1.5", "1000000000000000"] {
        reply = ann.post("/logs", json.encode(good).replace(value, bad))
        expect reply.status() == 400 and reply.text_at("field") == field
      }
    }

    expect test_db.rows("select id from log").is_empty()
  })
}

test "a log with bad credits is turned away, and nothing is saved" {
  with_server(() => {
    ann = sign_up("ann")
    good = json.encode(on_ring("a send, a return *1000000"))
    for credits in ["0", "-1", "1.5", `"2"`, "1000001", "4294967297", "true", "[2]"] {
      reply = ann.post("/logs", good.replace("1000000", credits))
      expect reply.status() == 400 and reply.text_at("field") == "events[1].credits"
    }

    expect ann.post("/logs", good.replace("1000000", "null")).status() == 400
    for events in ["a send *1", "a send, a wait b *1"] {
      misplaced = json.encode(on_ring(events))
      expect ann.post("/logs", misplaced).status() == 400
      expect ann.post("/logs", misplaced.replace(`"credits":1`, `"credits":null`)).status() == 400
    }

    expect test_db.rows("select id from log").is_empty()
    expect ann.post("/logs", good).status() == 201
  })
}

test "a null in any optional field but credits is taken as missing" {
  with_server(() => {
    ann = sign_up("ann")
    log = `{"design":"d","revision":"r1","end":null,"deadline":null,`
      + `"channels":[{"name":"a","from":"x","to":"y","buffer":4,"deadline":null}],`
      + `"events":[{"channel":"a","event":"send","on":null,"held":null,"time":null,"flit":null}]}`
    expect ann.post("/logs", log).status() == 201
    expect ann.get("/logs/1/findings").json_at("items")
      == `[{"kind":"leak","channels":["a"],"event":1,"count":1,"detail":"1 of 4 credits never came back."}]`
  })
}

// ## The ranges that errors state

test "credits that are out of range are told their own range" {
  with_server(() => {
    (ann, log) = (sign_up("ann"), json.encode(on_one("a return *777")))
    for credits in ["-1", "0", "1000001", "4294967296", "4294967297"] {
      reply = ann.post("/logs", log.replace("777", credits))
      expect reply.status() == 400
      expect reply.text_at("error") == "events[0].credits: must be 1 to 1000000"
    }

    unreadable = ann.post("/logs", log.replace("777", "1" + "0".repeat(30)))
    expect unreadable.status() == 400
    expect unreadable.text_at("error") == "events[0].credits: is out of range"
    expect test_db.rows("select id from log").is_empty()
  })
}

// Each number in a log, with the range that README.md gives it.
table NumberField | path: Str              | low: Int | high: Int {
  buffer          | "channels[0].buffer"   | 1        | 1_000_000
  credits         | "events[0].credits"    | 1        | 1_000_000
  time            | "events[0].time"       | 0        | 999_999_999_999_999
  end             | "end"                  | 0        | 999_999_999_999_999
  deadline        | "deadline"             | 0        | 999_999_999_999_999
  own_deadline    | "channels[0].deadline" | 0        | 999_999_999_999_999
}

test "no error states a range that isn't its field's own" (drawn: Int) {
  // A narrower type would show at one of its ends.
  var numbers: List<Int> = [drawn, -1, 0, 1_000_001, Int.min_value(), Int.max_value()]
  for bits in [7, 8, 15, 16, 31, 32, 53] { numbers.append([1 << bits, -(1 << bits) - 1]) }

  var trace = on_one("a return *7702 @7703", deadline: 7705, end: 7704)
  trace.channels[0].buffer = 7701
  trace.channels[0].deadline = 7706
  log = json.encode(trace)
  with_server(() => {
    ann = sign_up("ann")
    for field in NumberField.all {
      marker = "770{Int(field) + 1}"
      for number in numbers.filter(n => n < field.low or n > field.high) {
        expect ann.post("/logs", log.replace(marker, "{number}")).text_at("error")
          == "{field.path}: must be {field.low} to {field.high}"
      }

      for unreadable in ["9223372036854775808", "-9223372036854775809"] {
        expect ann.post("/logs", log.replace(marker, unreadable)).text_at("error")
          == "{field.path}: is out of range"
      }
    }

    for number in numbers.filter(n => n < 1 or n > 100) {
      expect ann.get("/logs?limit={number}").text_at("error") == "limit: it must be 1 to 100"
    }
  })
}
