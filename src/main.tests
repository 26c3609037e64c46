// These tests run the real server beside an empty database, on a simulated network and clock.
import json
import keys { FakeKeys }
import sql
import server/access_test { Customer }
import server/db { Schema }
import server/scenarios { Reply, anonymous, as_user, becomes_true, wait }
import server/test_db
import server/two_worlds
import ./clients { ann_with_three_revisions, column, credentials, share, sign_up, upload }
import ./samples { deadlock, on_one, on_ring }
import ./trace { Trace }

with scenarios

// The test database accepts any client, so its password is empty.
with Keys, KeyChecks = FakeKeys.with_keys([("DATABASE_URL", "".bytes)])

// The database starts with `migrations` applied and then `old_rows` added, and the server runs any
// later migrations itself.
pub fn with_server(
  settings: [Str] = [],
  migrations: [db.Step] = database.Migrations.steps,
  old_rows: [Sql] = [],
  scene: fn(),
) {
  test_db.run(main, migrations, settings: settings, inserts: old_rows, scene)
}

// ## Queries

fn refuses_parameter(reply: Reply, name: Str) -> Bool {
  reply.status() == 400
    and reply.text_at("field") == name
    and reply.text_at("error").starts_with("{name}: ")
}

test "a mistyped or empty base isn't taken to mean the previous revision" {
  with_server(() => {
    ann = ann_with_three_revisions()
    expect column(ann.get("/logs/3/comparison?base=1"), "kind", "findings.new") == ["leak"]
    for query in ["", "?"] {
      reply = ann.get("/logs/3/comparison{query}")
      expect column(reply, "after.kind", "findings.remaining") == ["leak"]
    }

    expect refuses_parameter(ann.get("/logs/3/comparison?Base=1"), "Base")
    expect refuses_parameter(ann.get("/logs/3/comparison?base="), "base")
    expect refuses_parameter(ann.get("/logs/3/comparison?base"), "base")
  })
}

test "a mistyped or empty filter doesn't list every log" {
  with_server(() => {
    ann = ann_with_three_revisions()
    for query in ["flagged=true", "flagged=true&", "flagged=true&after=", "&&flagged=true"] {
      expect column(ann.get("/logs?{query}"), "revision") == ["r3", "r2"]
    }

    first = ann.get("/logs?flagged=true&limit=1")
    expect column(first, "revision") == ["r3"]
    expect column(ann.get("/logs?flagged=true&limit=1&after={first.text_at("next")}"), "revision")
      == ["r2"]

    expect refuses_parameter(ann.get("/logs?flaged=true"), "flaged")
    expect refuses_parameter(ann.get("/logs?flagged="), "flagged")
    expect refuses_parameter(ann.get("/logs?design="), "design")
    expect refuses_parameter(ann.get("/logs?flagged=true&kind=leak"), "kind")
    expect anonymous().get("/logs?flaged=true").status() == 401
  })
}

test "a log's parts refuse a filter that they don't have, and that says nothing of the log" {
  with_server(() => {
    (ann, bob) = (ann_with_three_revisions(), sign_up("bob"))
    expect column(ann.get("/logs/3/findings?kind=leak"), "kind") == ["leak"]
    expect refuses_parameter(ann.get("/logs/3/findings?Kind=leak"), "Kind")
    expect refuses_parameter(ann.get("/logs/3/findings?kind="), "kind")
    expect refuses_parameter(ann.get("/logs/3/findings.csv?kind=cycle"), "kind")
    expect refuses_parameter(ann.get("/logs/3/source?x=1"), "x")
    expect refuses_parameter(ann.get("/logs/3/reviewers?name=bob"), "name")

    private = bob.get("/logs/3/findings?Kind=leak")
    missing = bob.get("/logs/99/findings?Kind=leak")
    expect private.status() == missing.status() and private.body == missing.body
  })
}

test "a write that has a parameter isn't done" {
  with_server(() => {
    ann = ann_with_three_revisions()
    expect refuses_parameter(ann.delete("/logs/3?dry_run=true"), "dry_run")
    expect refuses_parameter(
      ann.post("/logs?deadline=10", json.encode(on_one("", "r4"))),
      "deadline",
    )
    expect column(ann.get("/logs"), "revision") == ["r3", "r2", "r1"]
  })
}

test "HEAD takes what GET does, and a path's spelling doesn't get around the check" {
  with_server(() => {
    ann = sign_up("ann")
    expect ann.call("HEAD", "/logs?flagged=true", "").status() == 200
    expect ann.call("HEAD", "/logs?flaged=true", "").status() == 400
    expect refuses_parameter(ann.get("/%6cogs?flaged=true"), "flaged")
    expect ann.get("/logs?fl%61gged=true").status() == 200
    expect ann.post("/logout?x=1", "").status() == 204
  })
}

// What README.md says that each route takes.
table documented_parameters(method: Str, pattern: Str) -> Str {
  "GET" | "/logs"                => "flagged design after limit"
  "GET" | "/logs/:id/findings"   => "kind after limit"
  "GET" | "/logs/:id/reviewers"  => "after limit"
  "GET" | "/logs/:id/comparison" => "base"
  _     | _                      => ""
}

// Each has a value that would be good if its name were. An empty `after` is the first page.
const sample_parameters: Str =
  "flagged=true design=d kind=leak base=1 limit=1 after= Limit=1 limit[]=1 id=3 name=bob x=1"

// This asks the server for its routes, so it covers any that's added later.
test "no route of a log succeeds with a parameter ignored" {
  with_server(() => {
    (ann, _) = (ann_with_three_revisions(), sign_up("bob"))
    expect share(ann, 3, "bob") == 204
    routes = scenarios.served_routes().filter(((_, pattern)) => pattern.starts_with("/logs"))
    expect routes.size >= 10

    for (method, pattern) in routes {
      path = pattern.replace(":id", "3").replace(":name", "bob")
      body = if method != "POST" {
        ""
      } else if pattern == "/logs" {
        json.encode(on_one("", "r4"))
      } else {
        `{"name":"ann"}`
      }

      taken = documented_parameters(method, pattern).words().list()
      for pair in sample_parameters.words() {
        (name, _) = pair.cut('=')
        for (query, is_good) in [
          ("{pair}", taken.has(name)),
          ("&{pair}&", taken.has(name)),
          ("{name}=", taken.has(name) and name == "after"),
          ("{name}", taken.has(name) and name == "after"),
          // No parameter may have a NUL, so a route that accepts one didn't read it.
          ("{name}=%00", false),
          ("{pair}&{name}=%00", false),
          ("{name}=%00&{pair}", false),
          ("{pair}&{name}=", false),
          ("{pair}&other=1", false),
          ("{pair}&=1", false),
          ("{pair}&%zz", false),
        ] {
          expect ann.call(method, "{path}?{query}", body).status()
            == if is_good { 200 } else { 400 }
        }
      }

      expect anonymous().call(method, "{path}?x=1", body).status() == 401
    }

    expect column(ann.get("/logs"), "revision") == ["r3", "r2", "r1"]
    expect column(ann.get("/logs/3/reviewers"), "name") == ["bob"]
  })
}

// ## The health check

fn is_healthy() -> Bool {
  reply = anonymous().get("/healthz")
  expect reply.status() == 503 or (reply.status() == 200 and reply.body == "ok")
  reply.status() == 200
}

test "the health check fails while the database is down, and passes once it's back" {
  with_server(() => {
    ann = ann_with_three_revisions()
    expect is_healthy()

    scenarios.set_peer("sql", :down)
    wait(2s)
    expect not is_healthy()

    scenarios.set_peer("sql", :ok)
    expect becomes_true(10s, is_healthy)
    expect column(ann.get("/logs"), "revision") == ["r3", "r2", "r1"]
  })
}

type DatabaseState = up | refusing | silent | hanging_up
type DatabaseStates = List<DatabaseState> where it.size <= 4

test "the health check passes just when a designer can be served" (states: DatabaseStates) {
  with_server(() => {
    ann = sign_up("ann")
    for state in states {
      scenarios.set_peer("sql", match state {
        :up => :ok
        :refusing => :down
        :silent => :stall
        :hanging_up => :drop
      })

      wait(if state == :up { 10s } else { 2s })
      asked = Clock.monotonic()
      expect is_healthy() == (state == :up)
      expect Clock.monotonic() - asked < 5s
      expect (ann.get("/logs").status() == 200) == (state == :up)
    }
  })
}

test "the health check passes while uploads wait for the database's connections" {
  with_server(settings: ["SQL_POOL=4"], () => {
    ann = sign_up("ann")
    scenarios.set_peer("sql", :slow(100ms))
    _ = tasks.map_index(21, at => if at < 20 {
      expect upload(ann, on_ring(deadlock, "r{at}")).status() == 201
    } else {
      for _ in 0..10 {
        wait(1s)
        expect is_healthy()
      }
    })
  })
}

// ## Keeping designers apart

fn set_up_designer(name: Str) -> Customer {
  designer = sign_up(name)
  events = "a send 0 #p @1, a wait b @2, a return 1 #p *1 @5, a send @6"
  var timed = Trace { ..on_ring(events, "{name} 1", design: name), deadline: 2, end: 9 }
  timed.channels[0].deadline = 1
  base = upload(designer, timed).int_at("id")
  id = upload(designer, on_ring(deadlock, "{name} 2", design: name)).int_at("id")
  _ = designer.get("/logs/{id}/comparison?base={base}")
  for reviewer in ["{name}_first", "{name}_second", "{name}_third"] {
    _ = sign_up(reviewer)
    expect share(designer, id, reviewer) == 204
  }

  expect designer.delete("/logs/{id}/reviewers/{name}_third").status() == 204
  for path in ["/logs/{id}/reviewers", "/logs", "/logs/{id}/findings"] {
    _ = designer.get("{path}?after={designer.get("{path}?limit=1").text_at("next")}")
  }

  Customer {
    people: [designer, as_user(name).with_login(anonymous().post("/login", credentials(name)))],
  }
}

// This finds each route by itself, and fails if one designer can see or change another's data.
test "each route keeps designers apart" {
  set_time_limit(5m)
  access_test.run(scene => with_server(scene), set_up_designer, [
    // An owner may name any account as a reviewer of their own log.
    :shared_input("POST /logs/:id/reviewers", "name"),
    :shared_input("DELETE /logs/:id/reviewers/:name", "name"),
  ])
}

// Logs are numbered by one counter, so the id of an outsider's own upload does tell them that
// somebody uploaded something (see NOTES.md). The next test covers the rest of that route.
test "nothing but the next id tells an outsider that a private log exists" {
  set_time_limit(15m)
  two_worlds.run(
    scene => with_server(scene),
    worlds => {
      (ann, bo) = (sign_up("ann"), sign_up("bo"))
      _ = upload(bo, on_ring("a send", "r1"))
      _ = worlds.secretly(
        owner: ann,
        outsiders: [bo, anonymous()],
        () => upload(ann, on_ring(deadlock, "r1")),
      )
      worlds.also_get(["/logs?flagged=true", "/logs?design=ring", "/logs?limit=1"])
    },
    except: ["POST /logs"],
  )
}

// In one world, the private log is an earlier revision of the one that Bo reviews. The quota is
// tight, so that it would show if it counted Ann's bytes as Bo's.
test "no reply tells a reviewer what's in a log that wasn't shared" {
  set_time_limit(15m)
  two_worlds.run(
    scene => with_server(settings: ["QUOTA_BYTES=1200"], scene),
    worlds => {
      (ann, bo) = (sign_up("ann"), sign_up("bo"))
      _ = worlds.secretly_either(
        owner: ann,
        outsiders: [bo],
        () => upload(ann, on_ring(deadlock, "r1")),
        () => upload(ann, on_ring("", "m1", design: "mesh")),
      )
      expect share(ann, upload(ann, on_ring("a send", "r2")).int_at("id"), "bo") == 204
      expect upload(bo, on_ring("", "r1")).status() == 201
      worlds.also_get(["/logs?flagged=true", "/logs?design=mesh", "/logs?limit=1"])
    },
  )
}
