import server/scenarios { kill, start }
import server/test_db
import ./clients { column, sign_up, upload }
import ./main { with_server }
import ./samples { deadlock, on_ring }

with scenarios

test "logs are listed newest first, by design or by whether they're flagged" {
  with_server(() => {
    ann = sign_up("ann")
    _ = upload(ann, on_ring(deadlock, "r1"))
    _ = upload(ann, on_ring("a send, a return", "r2"))
    _ = upload(ann, on_ring("a send", "m1", design: "mesh"))
    expect column(ann.get("/logs"), "revision") == ["m1", "r2", "r1"]
    expect column(ann.get("/logs?flagged=true"), "revision") == ["m1", "r1"]
    expect column(ann.get("/logs?flagged=false"), "revision") == ["r2"]
    expect column(ann.get("/logs?design=ring&flagged=true"), "revision") == ["r1"]
  })
}

test "a log's findings are paged in the order of their events" {
  with_server(() => {
    ann = sign_up("ann")
    path = "/logs/{upload(ann, on_ring(deadlock)).int_at("id")}/findings"
    _ = upload(ann, on_ring("a return", "r2"))

    first = ann.get("{path}?limit=3")
    expect column(first, "channels.0") == ["a", "b", "c"]
    expect first.json_at("items.0")
      == `{"kind":"leak","channels":["a"],"event":1,"count":1,"detail":"1 of 1 credit never came back."}`
    expect column(ann.get("{path}?after={first.text_at("next")}"), "kind") == ["cycle"]
    expect ann.get("{path}?kind=cycle").json_at("items.0.channels") == `["a","b","c"]`
  })
}

test "a log outlasts a restart, and reads back as it was sent" {
  with_server(() => {
    (ann, sent) = (sign_up("ann"), json.encode(on_ring(deadlock)) + "\n")
    saved = ann.post("/logs", sent)
    kill()
    start([])
    expect ann.get("/logs/{saved.int_at("id")}").body == saved.body
    expect ann.get("/logs/{saved.int_at("id")}/source").body == sent
  })
}

test "deleting a log takes its findings and its source, and frees its revision" {
  with_server(() => {
    ann = sign_up("ann")
    id = upload(ann, on_ring(deadlock)).int_at("id")
    expect ann.delete("/logs/{id}").status() == 204
    for part in ["", "/findings", "/source"] { expect ann.get("/logs/{id}{part}").status() == 404 }
    expect test_db.rows("select log_id from finding union select log_id from log_source").is_empty()
    expect upload(ann, on_ring(deadlock)).status() == 201
  })
}
