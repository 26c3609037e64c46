// How a test starts the server. Each subject's tests are in a file of its name, and share the
// helpers in clients.tests and the logs in samples.tests.
import sql
import server/db { Schema }
import server/scenarios { anonymous, becomes_true, wait }
import server/test_db
import ./clients { ann_with_three_revisions, column, sign_up, upload }
import ./samples { deadlock, on_ring }

with scenarios

// Runs the real server beside a new database, on a simulated network and clock. The database starts
// with `migrations` applied and then `old_rows` added, and the server runs any later migrations.
pub fn with_server(
  settings: [Str] = [],
  migrations: [db.Step] = database.Migrations.steps,
  old_rows: [Sql] = [],
  scene: fn(),
) {
  test_db.run(main, migrations, settings: settings, inserts: old_rows, scene)
}

// ## The health check

fn is_healthy() -> Bool {
  reply = anonymous().get("/healthz")
  expect reply.status() == 503 or (reply.status() == 200 and reply.body == "ok")
  reply.status() == 200
}

test "the health check fails while the database is down, and passes once it's back" {
  with_server(() => {
    ann = ann_with_three_revisions()
    expect is_healthy()

    scenarios.set_peer("sql", :down)
    wait(2s)
    expect not is_healthy()

    scenarios.set_peer("sql", :ok)
    expect becomes_true(10s, is_healthy)
    expect column(ann.get("/logs"), "revision") == ["r3", "r2", "r1"]
  })
}

type DatabaseState = up | refusing | silent | hanging_up
type DatabaseStates = List<DatabaseState> where it.size <= 4

test "the health check passes just when a designer can be served" (states: DatabaseStates) {
  with_server(() => {
    ann = sign_up("ann")
    for state in states {
      scenarios.set_peer("sql", match state {
        :up => :ok
        :refusing => :down
        :silent => :stall
        :hanging_up => :drop
      })

      wait(if state == :up { 10s } else { 2s })
      asked = Clock.monotonic()
      expect is_healthy() == (state == :up)
      expect Clock.monotonic() - asked < 5s
      expect (ann.get("/logs").status() == 200) == (state == :up)
    }
  })
}

test "the health check passes while uploads wait for the database's connections" {
  with_server(settings: ["SQL_POOL=4"], () => {
    ann = sign_up("ann")
    scenarios.set_peer("sql", :slow(100ms))
    _ = tasks.map_index(21, at => if at < 20 {
      expect upload(ann, on_ring(deadlock, "r{at}")).status() == 201
    } else {
      for _ in 0..10 {
        wait(1s)
        expect is_healthy()
      }
    })
  })
}
