// A log that's turned away is in malformed.tests or quota.tests, and a repeat in idempotency.tests.
import json
import tasks
import server/scenarios { anonymous }
import ./clients { Person, sign_up, upload }
import ./main { with_server }
import ./samples { deadlock, on_ring }

with scenarios

test "an upload is audited" {
  with_server(() => {
    reply = upload(sign_up("ann"), on_ring(deadlock))
    expect reply.status() == 201 and reply.text_at("design") == "ring"
    expect reply.int_at("event_count") == 6 and reply.int_at("finding_count") == 4
    expect reply.json_at("credits") == `{"total":5,"held":2,"in_flight":3,"pending":0}`
    expect upload(anonymous(), on_ring(deadlock)).status() == 401
  })
}

test "when a revision is uploaded twice at once, only one is kept" {
  with_server(() => {
    ann = sign_up("ann")
    statuses = tasks.map_index(2, _ => upload(ann, on_ring(deadlock)).status())
    expect statuses.sorted() == [201, 409]
    expect upload(sign_up("bo"), on_ring(deadlock)).status() == 201
  })
}

test "the time that a log takes to arrive doesn't count against its turn" {
  with_server(() => {
    slow = sign_up("ann").with_slow_body(90s).with_timeout(3m)
    expect slow.post("/logs", json.encode(on_ring(deadlock)).pad_end(100_000)).status() == 201
  })
}

type Uploaders = List<Person> where it.size <= 8

// A save that's run again is quick here, but with large logs that piles up until some fail. It
// shows as a gap in the ids, since each try takes one.
test "uploads that overlap are each saved at the first try" (uploaders: Uploaders) {
  with_server(() => {
    clients = Person.all.map(person => sign_up(person.name))
    ids = tasks.map_index(uploaders.size, at => {
      upload(clients[Int(uploaders[at])], on_ring(deadlock, "r{at}")).int_at("id")
    })

    expect ids.sorted() == List.filled_by(uploaders.size, at => at + 1)
  })
}
