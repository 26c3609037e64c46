import error
import sql
import server/db { Schema }
import server/scenarios
import server/test_db
import ./clients { column, sign_up, upload }
import ./main { with_server }
import ./samples { deadlock, on_ring }

with scenarios

// Sends a statement that no route does, and returns how many rows it changed.
fn change_rows(statement: sql.Statement) -> Int {
  with db.Pool = db.new_pool(), db.Db = test_db.of_scene() { db.execute(statement) }
}

// The database's complaint about a statement that it has to refuse.
fn refusal_of(statement: sql.Statement) -> Text {
  _ = change_rows(statement) catch e { return "{e}" }
  panic("the database accepted the statement")
}

// ## Constraints

test "the database refuses totals that don't add up" {
  with_server(() => {
    _ = upload(sign_up("ann"), on_ring(deadlock))
    expect change_rows("update log set credits_held = 3, credits_in_flight = 2") == 1
    expect change_rows("update log set credits_held = 4") fails error.Error { .. }
    expect change_rows("update log set credits_pending = 2") == 1
    expect change_rows("update log set credits_pending = 3") fails error.Error { .. }
  })
}

test "the database refuses a log that's out of step with its findings" {
  with_server(() => {
    ann = sign_up("ann")
    _ = upload(ann, on_ring(deadlock, "flagged"))
    _ = upload(ann, on_ring("", "clean"))
    for complaint in [
      refusal_of("update log set finding_count = 0"),
      refusal_of("delete from finding where kind = 'cycle'"),
      refusal_of("update finding set log_id = (select id from log where revision = 'clean')"),
      refusal_of("""
        insert into finding (log_id, position, kind, channels, event, detail)
        select id, 0, 'leak', array['a'], 1, '' from log where revision = 'clean'
        """),
      refusal_of("""
        insert into log (
          owner_id, design, revision, bytes, event_count, finding_count,
          credits_total, credits_held, credits_in_flight)
        select owner_id, design, 'empty', 0, 0, 1, 0, 0, 0 from log where revision = 'clean'
        """),
    ] {
      expect complaint.contains("log_has_its_findings")
    }

    expect column(ann.get("/logs?flagged=true"), "revision") == ["flagged"]
    expect change_rows("delete from log") == 2
  })
}

// ## Migrations

// The migrations up to "create_reviewer", which made the tables before they had a tally of
// findings, times or pending credits.
const early_migrations: List<db.Step> = Migrations.steps[..6]

test "a log from before the tally is held to its findings too" {
  old_rows: [Sql] = [
    "insert into st_member (id, name, stamp) values ('m', 'ann', '0')",
    """
      insert into log (
        owner_id, design, revision, bytes, event_count, finding_count,
        credits_total, credits_held, credits_in_flight)
      values ('m', 'ring', 'r1', 0, 1, 1, 1, 0, 1)
      """,
    "insert into finding select id, 0, 'leak', array['a'], 1, 1, '' from log",
  ]

  with_server(migrations: early_migrations, old_rows: old_rows, () => {
    expect refusal_of("delete from finding").contains("log_has_its_findings")
    expect change_rows("with gone as (delete from finding) update log set finding_count = 0") == 1
  })
}

test "a log from before times keeps its leak, and has nothing pending" {
  old_rows: [Sql] = [
    "insert into st_member (id, name, stamp) values ('m', 'old', '0')",
    """
      insert into log (
        owner_id, design, revision, bytes, event_count, finding_count,
        credits_total, credits_held, credits_in_flight)
      values ('m', 'ring', 'r1', 0, 1, 1, 4, 3, 1)
      """,
    "insert into finding select id, 0, 'leak', array['a'], 1, 1, 'Lost.' from log",
  ]

  with_server(migrations: early_migrations, old_rows: old_rows, () => {
    ann = sign_up("ann")
    expect change_rows("update log set owner_id = (select id from st_member where name = 'ann')")
      == 1
    expect ann.get("/logs/1").json_at("credits") == `{"total":4,"held":3,"in_flight":1,"pending":0}`
    expect ann.get("/logs/1/findings").json_at("items")
      == `[{"kind":"leak","channels":["a"],"event":1,"count":1,"detail":"Lost."}]`
    expect ann.get("/logs/1/findings.csv").body.ends_with("ring,r1,leak,a,1,1,Lost.,\r\n")
  })
}
