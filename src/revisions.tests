import server/scenarios
import ./clients { ann_with_three_revisions, column, share, sign_up, upload }
import ./main { with_server }
import ./samples { deadlock, on_one, on_ring }

with scenarios

test "a log is compared with its design's previous revision, or with the one that's named" {
  with_server(() => {
    ann = sign_up("ann")
    first = upload(ann, on_ring(deadlock, "r9")).int_at("id")
    _ = upload(ann, on_ring("b send", "r10"))
    _ = upload(ann, on_ring("", "other", design: "mesh"))
    _ = upload(sign_up("bo"), on_ring("", "bo's"))
    path = "/logs/{upload(ann, on_ring("a send, b return", "r11")).int_at("id")}/comparison"
    _ = upload(ann, on_ring("", "r12"))

    previous = ann.get(path)
    expect previous.text_at("base.revision") == "r10" and previous.text_at("log.revision") == "r11"
    expect column(previous, "kind", "findings.new") == ["leak", "refused_return"]
    expect column(previous, "channels.0", "findings.gone") == ["b"]
    expect previous.int_at("findings.remaining.size") == 0

    named = ann.get("{path}?base={first}")
    expect column(named, "kind", "findings.new") == ["refused_return"]
    expect column(named, "kind", "findings.gone") == ["leak", "leak", "cycle"]
    expect column(named, "after.channels.0", "findings.remaining") == ["a"]

    expect ann.get("/logs/{first}/comparison").text_at("code") == "no_earlier_revision"
    expect ann.get("{path}?base=999").status() == 404
  })
}

test "another designer's design of the same name isn't an earlier revision" {
  with_server(() => {
    (ann, bo) = (sign_up("ann"), sign_up("bo"))
    _ = upload(ann, on_ring(deadlock, "r1"))
    expect share(bo, upload(bo, on_ring("", "bo's")).int_at("id"), "ann") == 204
    id = upload(ann, on_ring(deadlock, "r2")).int_at("id")
    expect ann.get("/logs/{id}/comparison").text_at("base.revision") == "r1"
    expect column(ann.get("/logs?limit=2"), "owner") == ["ann", "bo"]
    expect column(ann.get("/logs?after={ann.get("/logs?limit=2").text_at("next")}"), "revision")
      == ["r1"]
  })
}

test "a reviewer's comparison skips a revision that wasn't shared" {
  with_server(() => {
    (ann, bob) = (ann_with_three_revisions(), sign_up("bob"))
    expect share(ann, 1, "bob") == 204 and share(ann, 3, "bob") == 204

    for_ann = ann.get("/logs/3/comparison")
    expect for_ann.text_at("base.revision") == "r2" and for_ann.int_at("findings.new.size") == 0
    expect column(for_ann, "after.kind", "findings.remaining") == ["leak"]

    for_bob = bob.get("/logs/3/comparison")
    expect for_bob.text_at("base.revision") == "r1"
    expect column(for_bob, "kind", "findings.new") == ["leak"]
  })
}

test "a revision that's uploaded again moves last" {
  with_server(() => {
    ann = sign_up("ann")
    first = upload(ann, on_one("", "r1")).int_at("id")
    second = upload(ann, on_one("a send", "r2")).int_at("id")
    expect ann.delete("/logs/{first}").status() == 204
    again = upload(ann, on_one("", "r1")).int_at("id")

    changes = ann.get("/logs/{again}/comparison")
    expect changes.text_at("base.revision") == "r2"
    expect column(changes, "kind", "findings.gone") == ["leak"]

    earliest = ann.get("/logs/{second}/comparison")
    expect earliest.status() == 404 and earliest.text_at("code") == "no_earlier_revision"
  })
}
