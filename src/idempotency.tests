// An upload that's sent again with the same idempotency key.
import tasks
import server/scenarios { becomes_true }
import server/test_db
import ./clients { column, sign_up, upload }
import ./main { with_server }
import ./samples { deadlock, on_ring }

with scenarios

test "an upload that's retried is saved whole and once, whatever fails" {
  set_time_limit(15m)
  with_server(() => {
    ann = sign_up("ann").with_header("idempotency-key", "k")
    _ = simulate(() => upload(ann, on_ring(deadlock)))
    expect becomes_true(2m, () => upload(ann, on_ring(deadlock)).end is :status(201))

    listed = ann.get("/logs")
    expect listed.int_at("items.size") == 1
    expect ann.get("/logs/{listed.int_at("items.0.id")}/findings").int_at("items.size") == 4
  })
}

test "a key that's sent twice at once saves one log, and can't be used for another" {
  with_server(() => {
    ann = sign_up("ann").with_header("idempotency-key", "k")
    expect ann.post("/logs", "[]").status() == 400
    replies = tasks.map_index(3, _ => upload(ann, on_ring(deadlock)))
    expect replies.all(reply => reply.status() == 201 and reply.body == replies[0].body)

    expect upload(ann, on_ring(deadlock, "r2")).text_at("code") == "key_reused"
    expect ann.post("/logs", "[]").text_at("code") == "key_reused"
    expect column(ann.get("/logs"), "revision") == ["r1"]
  })
}

test "a repeat gets the first reply until its log is deleted, and counts toward the quota" {
  with_server(settings: ["QUOTA_KEYS=3"], () => {
    ann = sign_up("ann")
    keyed = ann.with_header("idempotency-key", "k1")
    (first, again) = (upload(keyed, on_ring(deadlock)), upload(keyed, on_ring(deadlock)))
    expect first.status() == 201 and again.status() == 201 and again.body == first.body

    expect ann.delete("/logs/{first.int_at("id")}").status() == 204
    deleted = upload(keyed, on_ring(deadlock))
    expect deleted.status() == 409 and deleted.text_at("code") == "already_done"
    expect upload(keyed, on_ring(deadlock)).status() == 429
    expect test_db.rows("select id from log").is_empty()
  })
}
