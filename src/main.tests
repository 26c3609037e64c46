// These tests run the real server beside an empty database, on a simulated network and clock.
import json
import keys { FakeKeys }
import tasks
import server/db { Schema }
import server/scenarios { Reply, TestClient, anonymous, as_user }
import server/test_db
import ./samples { deadlock, on_ring }

with scenarios

// The test database accepts any client, so its password is empty.
with Keys, KeyChecks = FakeKeys.with_keys([("DATABASE_URL", "".bytes)])

fn with_server(scene: fn()) { test_db.run(main, database.Migrations.steps, scene) }

fn credentials(name: Str, password: Str = "correct horse") -> Text {
  json.object().put("name", name).put("password", password).finish()
}

test "a name can be signed up only once" {
  with_server(() => {
    expect anonymous().post("/signup", credentials("ann")).text_at("name") == "ann"
    expect anonymous().post("/signup", credentials("Ann")).status() == 409
    expect anonymous().post("/signup", credentials("bo", "short")).status() == 400
  })
}

fn sign_up(name: Str) -> TestClient {
  as_user(name).with_login(anonymous().post("/signup", credentials(name)))
}

test "logging in takes the password, and logging out ends just that session" {
  with_server(() => {
    first = sign_up("ann")
    expect anonymous().post("/login", credentials("ann", "wrong horse")).status() == 401

    second = as_user("ann").with_login(anonymous().post("/login", credentials("ann")))
    expect second.post("/logout", "").status() == 204
    expect second.post("/logout", "").status() == 401
    expect first.post("/logout", "").status() == 204
  })
}

// ## Uploads

fn upload(client: TestClient, events: Str, revision: Str = "r1", design: Str = "ring") -> Reply {
  client.post("/logs", json.encode(on_ring(events, revision, design)))
}

test "an upload is audited" {
  with_server(() => {
    reply = upload(sign_up("ann"), deadlock)
    expect reply.status() == 201 and reply.text_at("design") == "ring"
    expect reply.int_at("event_count") == 6 and reply.int_at("finding_count") == 4
    expect reply.json_at("credits") == `{"total":5,"held":2,"in_flight":3}`
    expect upload(anonymous(), deadlock).status() == 401
  })
}

test "a malformed log is turned away, and told where it's wrong" {
  with_server(() => {
    ann = sign_up("ann")
    undeclared = upload(ann, "a send, x send")
    expect undeclared.status() == 400
    expect undeclared.text_at("error") == "event 2 is on a channel that isn't declared"

    // Skipping a misspelled counter would hide an imbalance.
    good = json.encode(on_ring("a send 0"))
    misspelled = ann.post("/logs", good.replace("held", "hled"))
    expect misspelled.status() == 400 and misspelled.contains("events[0]")

    no_room = ann.post("/logs", good.replace(`"buffer":2`, `"buffer":0`))
    expect no_room.status() == 400 and no_room.text_at("field") == "channels[3].buffer"
    expect ann.post("/logs", good[..20]).status() == 400
    expect ann.post("/logs", good).status() == 201
  })
}

test "when a revision is uploaded twice at once, only one is kept" {
  with_server(() => {
    ann = sign_up("ann")
    statuses = tasks.map_index(2, _ => upload(ann, deadlock).status())
    expect statuses.sorted() == [201, 409]
    expect upload(sign_up("bo"), deadlock).status() == 201
  })
}
