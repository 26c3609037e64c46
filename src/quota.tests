import json
import tasks
import server/scenarios { wait }
import server/test_db
import ./clients { share, sign_up, upload }
import ./main { with_server }
import ./samples { deadlock, on_one, on_ring }

with scenarios

// ## Logs and bytes

test "uploads that race can't pass a designer's quota of logs" {
  with_server(settings: ["QUOTA_LOGS=2"], () => {
    ann = sign_up("ann")
    first = upload(ann, on_ring("", "first")).int_at("id")
    statuses = tasks.map_index(3, at => upload(ann, on_ring(deadlock, "r{at}")).status())
    expect statuses.sorted() == [201, 409, 409]
    expect upload(ann, on_ring("", "last")).text_at("code") == "over_quota"
    expect upload(sign_up("bo"), on_ring("")).status() == 201

    expect ann.delete("/logs/{first}").status() == 204
    expect upload(ann, on_ring("", "last")).status() == 201
  })
}

test "in any order, two uploads can't both take the last of a quota" {
  set_time_limit(5m)
  size = json.encode(on_ring(deadlock)).size
  quota = each("QUOTA_LOGS=1", "QUOTA_BYTES={2 * size - 1}")
  with_server(settings: ["{quota}"], () => {
    ann = sign_up("ann")
    simulate(only: [], () => {
      statuses = tasks.map_index(2, at => upload(ann, on_ring(deadlock, "r{at}")).status())
      expect statuses.sorted() == [201, 409]
    })
  })
}

test "a designer's logs may fill their quota of bytes exactly" {
  size = json.encode(on_ring("")).size
  with_server(settings: ["QUOTA_BYTES={2 * size}"], () => {
    ann = sign_up("ann")
    expect upload(ann, on_ring("", "r1")).status() == 201
    expect upload(ann, on_ring("", "r10")).text_at("code") == "over_quota"
    expect upload(ann, on_ring("", "r2")).status() == 201
  })
}

// ## Idempotency keys

fn saved_keys() -> Int { test_db.rows("select 1 from acted_once").size }

test "sharing a log again and again can't fill the database with keys" {
  with_server(settings: ["QUOTA_KEYS=3"], () => {
    (ann, bo) = (sign_up("ann"), sign_up("bo"))
    id = upload(ann, on_ring(deadlock)).int_at("id")
    statuses = List.filled_by(5, at => share(ann.with_header("idempotency-key", "k{at}"), id, "bo"))
    expect statuses == [204, 204, 204, 429, 429] and saved_keys() == 3

    // That holds up no other write, and no other account or day.
    expect share(ann, id, "bo") == 204
    expect upload(bo.with_header("idempotency-key", "k"), on_ring("")).status() == 201
    wait(25h)
    expect share(ann.with_header("idempotency-key", "k5"), id, "bo") == 204
  })
}

test "a write that's refused for its query uses no key" {
  with_server(settings: ["QUOTA_KEYS=1"], () => {
    (ann, log) = (sign_up("ann").with_header("idempotency-key", "k"), on_one(""))
    expect ann.post("/logs?x=1", json.encode(log)).status() == 400
    expect upload(ann, log).status() == 201
  })
}

// Only a large body is let in before it's read.
test "an upload counts once toward the quota of keys, whatever its size" {
  log = json.encode(on_one("")).pad_end(each(0, 100_000))
  with_server(settings: ["QUOTA_KEYS=2"], () => {
    ann = sign_up("ann")
    statuses = List.filled_by(3, at => {
      ann.with_header("idempotency-key", "k{at}").post("/logs", log.replace("r1", "r{at}")).status()
    })

    expect statuses == [201, 201, 429]
  })
}

type Write = upload_log | add_reviewer | remove_reviewer | delete_log
type Writes = List<Write> where it.size <= 4

test "no mix of writes stores more keys than an account's quota" (first: Write, rest: Writes) {
  with_server(settings: ["QUOTA_KEYS=2"], () => {
    (ann, _) = (sign_up("ann"), sign_up("bo"))
    for at, write in [first, first, first] + rest {
      id = upload(ann, on_ring("", "r{at}")).int_at("id")
      expect share(ann, id, "bo") == 204

      keyed = ann.with_header("idempotency-key", "k{at}")
      status = match write {
        :upload_log => Int(upload(keyed, on_ring("", "keyed {at}")).status())
        :add_reviewer => share(keyed, id, "bo")
        :remove_reviewer => Int(keyed.delete("/logs/{id}/reviewers/bo").status())
        :delete_log => Int(keyed.delete("/logs/{id}").status())
      }

      expect saved_keys() == min(at + 1, 2)
      expect status == if at >= 2 { 429 } else if write == :upload_log { 201 } else { 204 }
    }
  })
}
