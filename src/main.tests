// These tests run the real server beside an empty database, on a simulated network and clock.
import json
import keys { FakeKeys }
import random
import sql
import server/access_test { Customer }
import server/db { Schema }
import server/scenarios { Reply, TestClient, anonymous, as_user, becomes_true, kill, start, wait }
import server/test_db
import server/two_worlds
import ./clients { Person, ann_with_three_revisions, column, credentials, share, sign_up, upload }
import ./samples { deadlock, on_one, on_ring }
import ./trace { Trace }

with scenarios

// The test database accepts any client, so its password is empty.
with Keys, KeyChecks = FakeKeys.with_keys([("DATABASE_URL", "".bytes)])

// The database starts with `migrations` applied and then `old_rows` added, and the server runs any
// later migrations itself.
pub fn with_server(
  settings: [Str] = [],
  migrations: [db.Step] = database.Migrations.steps,
  old_rows: [Sql] = [],
  scene: fn(),
) {
  test_db.run(main, migrations, settings: settings, inserts: old_rows, scene)
}

// ## Reviewing

test "logs are listed newest first, by design or by whether they're flagged" {
  with_server(() => {
    ann = sign_up("ann")
    _ = upload(ann, on_ring(deadlock, "r1"))
    _ = upload(ann, on_ring("a send, a return", "r2"))
    _ = upload(ann, on_ring("a send", "m1", design: "mesh"))
    expect column(ann.get("/logs"), "revision") == ["m1", "r2", "r1"]
    expect column(ann.get("/logs?flagged=true"), "revision") == ["m1", "r1"]
    expect column(ann.get("/logs?flagged=false"), "revision") == ["r2"]
    expect column(ann.get("/logs?design=ring&flagged=true"), "revision") == ["r1"]
  })
}

test "a log's findings are paged in the order of their events" {
  with_server(() => {
    ann = sign_up("ann")
    path = "/logs/{upload(ann, on_ring(deadlock)).int_at("id")}/findings"
    _ = upload(ann, on_ring("a return", "r2"))

    first = ann.get("{path}?limit=3")
    expect column(first, "channels.0") == ["a", "b", "c"]
    expect first.json_at("items.0")
      == `{"kind":"leak","channels":["a"],"event":1,"count":1,"detail":"1 of 1 credit never came back."}`
    expect column(ann.get("{path}?after={first.text_at("next")}"), "kind") == ["cycle"]
    expect ann.get("{path}?kind=cycle").json_at("items.0.channels") == `["a","b","c"]`
  })
}

test "a log outlasts a restart, and reads back as it was sent" {
  with_server(() => {
    (ann, sent) = (sign_up("ann"), json.encode(on_ring(deadlock)) + "\n")
    saved = ann.post("/logs", sent)
    kill()
    start([])
    expect ann.get("/logs/{saved.int_at("id")}").body == saved.body
    expect ann.get("/logs/{saved.int_at("id")}/source").body == sent
  })
}

test "deleting a log takes its findings and its source, and frees its revision" {
  with_server(() => {
    ann = sign_up("ann")
    id = upload(ann, on_ring(deadlock)).int_at("id")
    expect ann.delete("/logs/{id}").status() == 204
    for part in ["", "/findings", "/source"] { expect ann.get("/logs/{id}{part}").status() == 404 }
    expect test_db.rows("select log_id from finding union select log_id from log_source").is_empty()
    expect upload(ann, on_ring(deadlock)).status() == 201
  })
}

// ## Sharing

// The status of each way to read a log, without repeats.
fn read_statuses(client: TestClient, id: Int) -> List<Int> {
  parts = ["", "/findings", "/findings.csv", "/source", "/comparison?base={id}", "/reviewers"]
  Set.of(parts.map(part => Int(client.get("/logs/{id}{part}").status()))).keys()
}

test "a reviewer reads just the log that's shared, for as long as it is" {
  with_server(() => {
    (ann, bo, cy) = (sign_up("ann"), sign_up("bo"), sign_up("cy"))
    private = upload(ann, on_ring(deadlock, "r1")).int_at("id")
    id = upload(ann, on_ring(deadlock, "r2")).int_at("id")
    expect read_statuses(bo, id) == [404]

    expect share(ann, id, "Bo") == 204 and share(ann, id, "bo") == 204
    expect column(ann.get("/logs/{id}/reviewers"), "name") == ["bo"]
    expect read_statuses(bo, id) == [200]
    expect column(bo.get("/logs?flagged=true"), "owner") == ["ann"]
    expect read_statuses(bo, private) == [404] and read_statuses(cy, id) == [404]
    expect bo.get("/logs/{id}/comparison").status() == 404
    expect bo.get("/logs/{id}/comparison?base={private}").status() == 404

    expect ann.delete("/logs/{id}/reviewers/bo").status() == 204
    expect read_statuses(bo, id) == [404] and bo.get("/logs").int_at("items.size") == 0
  })
}

test "a reviewer may leave, but changes nothing else" {
  with_server(() => {
    (ann, bo, cy) = (sign_up("ann"), sign_up("bo"), sign_up("cy"))
    id = upload(ann, on_ring(deadlock)).int_at("id")
    expect share(bo, id, "bo") == 404 and share(ann, id, "nobody") == 404
    expect share(ann, id, "bo") == 204
    expect share(bo, id, "cy") == 403 and read_statuses(cy, id) == [404]

    expect share(ann, id, "cy") == 204
    expect bo.delete("/logs/{id}/reviewers/cy").status() == 404
    expect bo.delete("/logs/{id}").status() == 404
    expect bo.delete("/logs/{id}/reviewers/bo").status() == 204
    expect column(ann.get("/logs/{id}/reviewers"), "name") == ["cy"]
  })
}

test "a reviewer can't find the other reviewers by trying to add them" {
  with_server(() => {
    (ann, bo, _, _) = (sign_up("ann"), sign_up("bo"), sign_up("cy"), sign_up("di"))
    id = upload(ann, on_ring(deadlock)).int_at("id")
    expect share(ann, id, "bo") == 204 and share(ann, id, "cy") == 204
    expect ["bo", "cy", "di"].map(name => share(bo, id, name)) == [403, 403, 403]
  })
}

// Names of up to six characters, most of which mean something in a path or an address.
fn odd_name(edit rng: random.Rng) -> Text {
  characters = "aB\u{c9}\u{df}1@./\\%?#;:+* '".char_list()
  var name = ""
  for _ in 0..1 + rng.below(6) { name.push_char(characters[rng.below(characters.size)]) }
  name
}

test "whoever can sign up can be made a reviewer, and be removed" (seed: u64) {
  var rng = random.new(seed)
  names = List.filled_by(8, _ => odd_name(edit rng))
  with_server(() => {
    ann = sign_up("ann")
    id = upload(ann, on_ring(deadlock)).int_at("id")
    for name in names {
      joined = anonymous().post("/signup", credentials(name))
      if joined.status() is 400 | 409 { continue }

      reviewer = as_user("reviewer").with_login(joined)
      expect share(ann, id, name) == 204 and reviewer.get("/logs/{id}").status() == 200
      expect ann.delete("/logs/{id}/reviewers/{name.percent_encode()}").status() == 204
      expect reviewer.get("/logs/{id}").status() == 404
    }
  })
}

type Request = add(by: Person, whom: Person) | remove(by: Person, whom: Person) | delete(by: Person)
type Requests = List<Request> where it.size <= 12

test "who may read and change a log agrees with a plain set of reviewers" (requests: Requests) {
  set_time_limit(5m)
  with_server(() => {
    clients = Person.all.map(person => sign_up(person.name))
    var id = upload(clients[0], on_ring(deadlock)).int_at("id"), reviewers = Set<Person>()
    for request in requests {
      match request {
        :add(by, whom) => {
          status = share(clients[Int(by)], id, whom.name)
          expect status == if by == :ann { 204 } else if reviewers.has(by) { 403 } else { 404 }
          if by == :ann { reviewers.add(whom) }
        }
        :remove(by, whom) => {
          is_removed = reviewers.has(whom) and (by == :ann or by == whom)
          status = clients[Int(by)].delete("/logs/{id}/reviewers/{whom}").status()
          expect status == if is_removed { 204 } else { 404 }
          if is_removed { reviewers.swap_remove(whom) }
        }
        :delete(by) => {
          expect clients[Int(by)].delete("/logs/{id}").status()
            == if by == :ann { 204 } else { 404 }

          // The same revision, uploaded again, has none of the old one's reviewers.
          if by == :ann {
            id = upload(clients[0], on_ring(deadlock)).int_at("id")
            reviewers.clear()
          }
        }
      }

      for person in Person.all {
        (client, may_read) = (clients[Int(person)], person == :ann or reviewers.has(person))
        expect read_statuses(client, id) == [if may_read { 200 } else { 404 }]
        expect client.get("/logs").int_at("items.size") == if may_read { 1 } else { 0 }
        if may_read {
          shown = reviewers.keys().filter(other => person == :ann or other == person)
          expect column(client.get("/logs/{id}/reviewers"), "name")
            == shown.map(other => "{other}").sorted()
        }
      }
    }
  })
}

test "a log that's deleted as it's shared and read is seen whole or not at all" {
  set_time_limit(5m)
  with_server(() => {
    (ann, bo) = (sign_up("ann"), sign_up("bo"))
    id = upload(ann, on_ring(deadlock)).int_at("id")
    whole = ann.get("/logs/{id}/findings.csv").body
    simulate(only: [], () => {
      _ = tasks.map_index(3, task => match task {
        0 => expect share(ann, id, "bo") is 204 | 404
        1 => expect ann.delete("/logs/{id}").status() == 204
        else => {
          export = ann.get("/logs/{id}/findings.csv")
          expect export.status() == 404 or export.body == whole
        }
      })
    })

    expect read_statuses(bo, id) == [404]
    expect test_db.rows("select log_id from reviewer union select log_id from finding").is_empty()
  })
}

test "sharing a log as it's deleted gets 204 or 404, whenever the delete comes" {
  with_server(() => {
    (ann, _) = (sign_up("ann"), sign_up("bo"))
    for delay_ms in -30..30 {
      id = upload(ann, on_ring(deadlock)).int_at("id")
      _ = tasks.map_index(2, task => if task == 0 {
        wait(Duration.from_ms(max(-delay_ms, 0)))
        expect share(ann, id, "bo") is 204 | 404
      } else {
        wait(Duration.from_ms(max(delay_ms, 0)))
        expect ann.delete("/logs/{id}").status() == 204
      })
    }

    expect test_db.rows("select log_id from reviewer").is_empty()
  })
}

// ## Queries

fn refuses_parameter(reply: Reply, name: Str) -> Bool {
  reply.status() == 400
    and reply.text_at("field") == name
    and reply.text_at("error").starts_with("{name}: ")
}

test "a mistyped or empty base isn't taken to mean the previous revision" {
  with_server(() => {
    ann = ann_with_three_revisions()
    expect column(ann.get("/logs/3/comparison?base=1"), "kind", "findings.new") == ["leak"]
    for query in ["", "?"] {
      reply = ann.get("/logs/3/comparison{query}")
      expect column(reply, "after.kind", "findings.remaining") == ["leak"]
    }

    expect refuses_parameter(ann.get("/logs/3/comparison?Base=1"), "Base")
    expect refuses_parameter(ann.get("/logs/3/comparison?base="), "base")
    expect refuses_parameter(ann.get("/logs/3/comparison?base"), "base")
  })
}

test "a mistyped or empty filter doesn't list every log" {
  with_server(() => {
    ann = ann_with_three_revisions()
    for query in ["flagged=true", "flagged=true&", "flagged=true&after=", "&&flagged=true"] {
      expect column(ann.get("/logs?{query}"), "revision") == ["r3", "r2"]
    }

    first = ann.get("/logs?flagged=true&limit=1")
    expect column(first, "revision") == ["r3"]
    expect column(ann.get("/logs?flagged=true&limit=1&after={first.text_at("next")}"), "revision")
      == ["r2"]

    expect refuses_parameter(ann.get("/logs?flaged=true"), "flaged")
    expect refuses_parameter(ann.get("/logs?flagged="), "flagged")
    expect refuses_parameter(ann.get("/logs?design="), "design")
    expect refuses_parameter(ann.get("/logs?flagged=true&kind=leak"), "kind")
    expect anonymous().get("/logs?flaged=true").status() == 401
  })
}

test "a log's parts refuse a filter that they don't have, and that says nothing of the log" {
  with_server(() => {
    (ann, bob) = (ann_with_three_revisions(), sign_up("bob"))
    expect column(ann.get("/logs/3/findings?kind=leak"), "kind") == ["leak"]
    expect refuses_parameter(ann.get("/logs/3/findings?Kind=leak"), "Kind")
    expect refuses_parameter(ann.get("/logs/3/findings?kind="), "kind")
    expect refuses_parameter(ann.get("/logs/3/findings.csv?kind=cycle"), "kind")
    expect refuses_parameter(ann.get("/logs/3/source?x=1"), "x")
    expect refuses_parameter(ann.get("/logs/3/reviewers?name=bob"), "name")

    private = bob.get("/logs/3/findings?Kind=leak")
    missing = bob.get("/logs/99/findings?Kind=leak")
    expect private.status() == missing.status() and private.body == missing.body
  })
}

test "a write that has a parameter isn't done" {
  with_server(() => {
    ann = ann_with_three_revisions()
    expect refuses_parameter(ann.delete("/logs/3?dry_run=true"), "dry_run")
    expect refuses_parameter(
      ann.post("/logs?deadline=10", json.encode(on_one("", "r4"))),
      "deadline",
    )
    expect column(ann.get("/logs"), "revision") == ["r3", "r2", "r1"]
  })
}

test "HEAD takes what GET does, and a path's spelling doesn't get around the check" {
  with_server(() => {
    ann = sign_up("ann")
    expect ann.call("HEAD", "/logs?flagged=true", "").status() == 200
    expect ann.call("HEAD", "/logs?flaged=true", "").status() == 400
    expect refuses_parameter(ann.get("/%6cogs?flaged=true"), "flaged")
    expect ann.get("/logs?fl%61gged=true").status() == 200
    expect ann.post("/logout?x=1", "").status() == 204
  })
}

// What README.md says that each route takes.
table documented_parameters(method: Str, pattern: Str) -> Str {
  "GET" | "/logs"                => "flagged design after limit"
  "GET" | "/logs/:id/findings"   => "kind after limit"
  "GET" | "/logs/:id/reviewers"  => "after limit"
  "GET" | "/logs/:id/comparison" => "base"
  _     | _                      => ""
}

// Each has a value that would be good if its name were. An empty `after` is the first page.
const sample_parameters: Str =
  "flagged=true design=d kind=leak base=1 limit=1 after= Limit=1 limit[]=1 id=3 name=bob x=1"

// This asks the server for its routes, so it covers any that's added later.
test "no route of a log succeeds with a parameter ignored" {
  with_server(() => {
    (ann, _) = (ann_with_three_revisions(), sign_up("bob"))
    expect share(ann, 3, "bob") == 204
    routes = scenarios.served_routes().filter(((_, pattern)) => pattern.starts_with("/logs"))
    expect routes.size >= 10

    for (method, pattern) in routes {
      path = pattern.replace(":id", "3").replace(":name", "bob")
      body = if method != "POST" {
        ""
      } else if pattern == "/logs" {
        json.encode(on_one("", "r4"))
      } else {
        `{"name":"ann"}`
      }

      taken = documented_parameters(method, pattern).words().list()
      for pair in sample_parameters.words() {
        (name, _) = pair.cut('=')
        for (query, is_good) in [
          ("{pair}", taken.has(name)),
          ("&{pair}&", taken.has(name)),
          ("{name}=", taken.has(name) and name == "after"),
          ("{name}", taken.has(name) and name == "after"),
          // No parameter may have a NUL, so a route that accepts one didn't read it.
          ("{name}=%00", false),
          ("{pair}&{name}=%00", false),
          ("{name}=%00&{pair}", false),
          ("{pair}&{name}=", false),
          ("{pair}&other=1", false),
          ("{pair}&=1", false),
          ("{pair}&%zz", false),
        ] {
          expect ann.call(method, "{path}?{query}", body).status()
            == if is_good { 200 } else { 400 }
        }
      }

      expect anonymous().call(method, "{path}?x=1", body).status() == 401
    }

    expect column(ann.get("/logs"), "revision") == ["r3", "r2", "r1"]
    expect column(ann.get("/logs/3/reviewers"), "name") == ["bob"]
  })
}

// ## The health check

fn is_healthy() -> Bool {
  reply = anonymous().get("/healthz")
  expect reply.status() == 503 or (reply.status() == 200 and reply.body == "ok")
  reply.status() == 200
}

test "the health check fails while the database is down, and passes once it's back" {
  with_server(() => {
    ann = ann_with_three_revisions()
    expect is_healthy()

    scenarios.set_peer("sql", :down)
    wait(2s)
    expect not is_healthy()

    scenarios.set_peer("sql", :ok)
    expect becomes_true(10s, is_healthy)
    expect column(ann.get("/logs"), "revision") == ["r3", "r2", "r1"]
  })
}

type DatabaseState = up | refusing | silent | hanging_up
type DatabaseStates = List<DatabaseState> where it.size <= 4

test "the health check passes just when a designer can be served" (states: DatabaseStates) {
  with_server(() => {
    ann = sign_up("ann")
    for state in states {
      scenarios.set_peer("sql", match state {
        :up => :ok
        :refusing => :down
        :silent => :stall
        :hanging_up => :drop
      })

      wait(if state == :up { 10s } else { 2s })
      asked = Clock.monotonic()
      expect is_healthy() == (state == :up)
      expect Clock.monotonic() - asked < 5s
      expect (ann.get("/logs").status() == 200) == (state == :up)
    }
  })
}

test "the health check passes while uploads wait for the database's connections" {
  with_server(settings: ["SQL_POOL=4"], () => {
    ann = sign_up("ann")
    scenarios.set_peer("sql", :slow(100ms))
    _ = tasks.map_index(21, at => if at < 20 {
      expect upload(ann, on_ring(deadlock, "r{at}")).status() == 201
    } else {
      for _ in 0..10 {
        wait(1s)
        expect is_healthy()
      }
    })
  })
}

// ## Keeping designers apart

fn set_up_designer(name: Str) -> Customer {
  designer = sign_up(name)
  events = "a send 0 #p @1, a wait b @2, a return 1 #p *1 @5, a send @6"
  var timed = Trace { ..on_ring(events, "{name} 1", design: name), deadline: 2, end: 9 }
  timed.channels[0].deadline = 1
  base = upload(designer, timed).int_at("id")
  id = upload(designer, on_ring(deadlock, "{name} 2", design: name)).int_at("id")
  _ = designer.get("/logs/{id}/comparison?base={base}")
  for reviewer in ["{name}_first", "{name}_second", "{name}_third"] {
    _ = sign_up(reviewer)
    expect share(designer, id, reviewer) == 204
  }

  expect designer.delete("/logs/{id}/reviewers/{name}_third").status() == 204
  for path in ["/logs/{id}/reviewers", "/logs", "/logs/{id}/findings"] {
    _ = designer.get("{path}?after={designer.get("{path}?limit=1").text_at("next")}")
  }

  Customer {
    people: [designer, as_user(name).with_login(anonymous().post("/login", credentials(name)))],
  }
}

// This finds each route by itself, and fails if one designer can see or change another's data.
test "each route keeps designers apart" {
  set_time_limit(5m)
  access_test.run(scene => with_server(scene), set_up_designer, [
    // An owner may name any account as a reviewer of their own log.
    :shared_input("POST /logs/:id/reviewers", "name"),
    :shared_input("DELETE /logs/:id/reviewers/:name", "name"),
  ])
}

// Logs are numbered by one counter, so the id of an outsider's own upload does tell them that
// somebody uploaded something (see NOTES.md). The next test covers the rest of that route.
test "nothing but the next id tells an outsider that a private log exists" {
  set_time_limit(15m)
  two_worlds.run(
    scene => with_server(scene),
    worlds => {
      (ann, bo) = (sign_up("ann"), sign_up("bo"))
      _ = upload(bo, on_ring("a send", "r1"))
      _ = worlds.secretly(
        owner: ann,
        outsiders: [bo, anonymous()],
        () => upload(ann, on_ring(deadlock, "r1")),
      )
      worlds.also_get(["/logs?flagged=true", "/logs?design=ring", "/logs?limit=1"])
    },
    except: ["POST /logs"],
  )
}

// In one world, the private log is an earlier revision of the one that Bo reviews. The quota is
// tight, so that it would show if it counted Ann's bytes as Bo's.
test "no reply tells a reviewer what's in a log that wasn't shared" {
  set_time_limit(15m)
  two_worlds.run(
    scene => with_server(settings: ["QUOTA_BYTES=1200"], scene),
    worlds => {
      (ann, bo) = (sign_up("ann"), sign_up("bo"))
      _ = worlds.secretly_either(
        owner: ann,
        outsiders: [bo],
        () => upload(ann, on_ring(deadlock, "r1")),
        () => upload(ann, on_ring("", "m1", design: "mesh")),
      )
      expect share(ann, upload(ann, on_ring("a send", "r2")).int_at("id"), "bo") == 204
      expect upload(bo, on_ring("", "r1")).status() == 201
      worlds.also_get(["/logs?flagged=true", "/logs?design=mesh", "/logs?limit=1"])
    },
  )
}
