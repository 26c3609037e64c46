import server/access_test { Customer }
import server/scenarios { anonymous, as_user }
import server/two_worlds
import ./clients { log_in, share, sign_up, upload }
import ./main { with_server }
import ./samples { deadlock, on_ring }
import ./trace { Trace }

with scenarios

fn set_up_designer(name: Str) -> Customer {
  designer = sign_up(name)
  events = "a send 0 #p @1, a wait b @2, a return 1 #p *1 @5, a send @6"
  var timed = Trace { ..on_ring(events, "{name} 1", design: name), deadline: 2, end: 9 }
  timed.channels[0].deadline = 1
  base = upload(designer, timed).int_at("id")
  id = upload(designer, on_ring(deadlock, "{name} 2", design: name)).int_at("id")
  _ = designer.get("/logs/{id}/comparison?base={base}")
  for reviewer in ["{name}_first", "{name}_second", "{name}_third"] {
    _ = sign_up(reviewer)
    expect share(designer, id, reviewer) == 204
  }

  expect designer.delete("/logs/{id}/reviewers/{name}_third").status() == 204
  for path in ["/logs/{id}/reviewers", "/logs", "/logs/{id}/findings"] {
    _ = designer.get("{path}?after={designer.get("{path}?limit=1").text_at("next")}")
  }

  Customer { people: [designer, log_in(name)] }
}

// This finds each route by itself, and fails if one designer can see or change another's data.
test "each route keeps designers apart" {
  set_time_limit(5m)
  access_test.run(scene => with_server(scene), set_up_designer, [
    // An owner may name any account as a reviewer of their own log.
    :shared_input("POST /logs/:id/reviewers", "name"),
    :shared_input("DELETE /logs/:id/reviewers/:name", "name"),
  ])
}

// Logs are numbered by one counter, so the id of an outsider's own upload does tell them that
// somebody uploaded something (see NOTES.md). The next test covers the rest of that route.
test "nothing but the next id tells an outsider that a private log exists" {
  set_time_limit(15m)
  two_worlds.run(
    scene => with_server(scene),
    worlds => {
      (ann, bo) = (sign_up("ann"), sign_up("bo"))
      _ = upload(bo, on_ring("a send", "r1"))
      _ = worlds.secretly(
        owner: ann,
        outsiders: [bo, anonymous()],
        () => upload(ann, on_ring(deadlock, "r1")),
      )
      worlds.also_get(["/logs?flagged=true", "/logs?design=ring", "/logs?limit=1"])
    },
    except: ["POST /logs"],
  )
}

// In one world, the private log is an earlier revision of the one that Bo reviews. The quota is
// tight, so that it would show if it counted Ann's bytes as Bo's.
test "no reply tells a reviewer what's in a log that wasn't shared" {
  set_time_limit(15m)
  two_worlds.run(
    scene => with_server(settings: ["QUOTA_BYTES=1200"], scene),
    worlds => {
      (ann, bo) = (sign_up("ann"), sign_up("bo"))
      _ = worlds.secretly_either(
        owner: ann,
        outsiders: [bo],
        () => upload(ann, on_ring(deadlock, "r1")),
        () => upload(ann, on_ring("", "m1", design: "mesh")),
      )
      expect share(ann, upload(ann, on_ring("a send", "r2")).int_at("id"), "bo") == 204
      expect upload(bo, on_ring("", "r1")).status() == 201
      worlds.also_get(["/logs?flagged=true", "/logs?design=mesh", "/logs?limit=1"])
    },
  )
}
