import random
import tasks
import server/scenarios { TestClient, anonymous, as_user, wait }
import server/test_db
import ./clients { Person, column, credentials, share, sign_up, upload }
import ./main { with_server }
import ./samples { deadlock, on_ring }

with scenarios

// The status of each way to read a log, without repeats.
fn read_statuses(client: TestClient, id: Int) -> List<Int> {
  parts = ["", "/findings", "/findings.csv", "/source", "/comparison?base={id}", "/reviewers"]
  Set.of(parts.map(part => Int(client.get("/logs/{id}{part}").status()))).keys()
}

test "a reviewer reads just the log that's shared, for as long as it is" {
  with_server(() => {
    (ann, bo, cy) = (sign_up("ann"), sign_up("bo"), sign_up("cy"))
    private = upload(ann, on_ring(deadlock, "r1")).int_at("id")
    id = upload(ann, on_ring(deadlock, "r2")).int_at("id")
    expect read_statuses(bo, id) == [404]

    expect share(ann, id, "Bo") == 204 and share(ann, id, "bo") == 204
    expect column(ann.get("/logs/{id}/reviewers"), "name") == ["bo"]
    expect read_statuses(bo, id) == [200]
    expect column(bo.get("/logs?flagged=true"), "owner") == ["ann"]
    expect read_statuses(bo, private) == [404] and read_statuses(cy, id) == [404]
    expect bo.get("/logs/{id}/comparison").status() == 404
    expect bo.get("/logs/{id}/comparison?base={private}").status() == 404

    expect ann.delete("/logs/{id}/reviewers/bo").status() == 204
    expect read_statuses(bo, id) == [404] and bo.get("/logs").int_at("items.size") == 0
  })
}

test "a reviewer may leave, but changes nothing else" {
  with_server(() => {
    (ann, bo, cy) = (sign_up("ann"), sign_up("bo"), sign_up("cy"))
    id = upload(ann, on_ring(deadlock)).int_at("id")
    expect share(bo, id, "bo") == 404 and share(ann, id, "nobody") == 404
    expect share(ann, id, "bo") == 204
    expect share(bo, id, "cy") == 403 and read_statuses(cy, id) == [404]

    expect share(ann, id, "cy") == 204
    expect bo.delete("/logs/{id}/reviewers/cy").status() == 404
    expect bo.delete("/logs/{id}").status() == 404
    expect bo.delete("/logs/{id}/reviewers/bo").status() == 204
    expect column(ann.get("/logs/{id}/reviewers"), "name") == ["cy"]
  })
}

test "a reviewer can't find the other reviewers by trying to add them" {
  with_server(() => {
    (ann, bo, _, _) = (sign_up("ann"), sign_up("bo"), sign_up("cy"), sign_up("di"))
    id = upload(ann, on_ring(deadlock)).int_at("id")
    expect share(ann, id, "bo") == 204 and share(ann, id, "cy") == 204
    expect ["bo", "cy", "di"].map(name => share(bo, id, name)) == [403, 403, 403]
  })
}

// Names of up to six characters, most of which mean something in a path or an address.
fn odd_name(edit rng: random.Rng) -> Text {
  characters = "aB\u{c9}\u{df}1@./\\%?#;:+* '".char_list()
  var name = ""
  for _ in 0..1 + rng.below(6) { name.push_char(characters[rng.below(characters.size)]) }
  name
}

test "whoever can sign up can be made a reviewer, and be removed" (seed: u64) {
  var rng = random.new(seed)
  names = List.filled_by(8, _ => odd_name(edit rng))
  with_server(() => {
    ann = sign_up("ann")
    id = upload(ann, on_ring(deadlock)).int_at("id")
    for name in names {
      joined = anonymous().post("/signup", credentials(name))
      if joined.status() is 400 | 409 { continue }

      reviewer = as_user("reviewer").with_login(joined)
      expect share(ann, id, name) == 204 and reviewer.get("/logs/{id}").status() == 200
      expect ann.delete("/logs/{id}/reviewers/{name.percent_encode()}").status() == 204
      expect reviewer.get("/logs/{id}").status() == 404
    }
  })
}

type Request = add(by: Person, whom: Person) | remove(by: Person, whom: Person) | delete(by: Person)
type Requests = List<Request> where it.size <= 12

test "who may read and change a log agrees with a plain set of reviewers" (requests: Requests) {
  set_time_limit(5m)
  with_server(() => {
    clients = Person.all.map(person => sign_up(person.name))
    var id = upload(clients[0], on_ring(deadlock)).int_at("id"), reviewers = Set<Person>()
    for request in requests {
      match request {
        :add(by, whom) => {
          status = share(clients[Int(by)], id, whom.name)
          expect status == if by == :ann { 204 } else if reviewers.has(by) { 403 } else { 404 }
          if by == :ann { reviewers.add(whom) }
        }
        :remove(by, whom) => {
          is_removed = reviewers.has(whom) and (by == :ann or by == whom)
          status = clients[Int(by)].delete("/logs/{id}/reviewers/{whom}").status()
          expect status == if is_removed { 204 } else { 404 }
          if is_removed { reviewers.swap_remove(whom) }
        }
        :delete(by) => {
          expect clients[Int(by)].delete("/logs/{id}").status()
            == if by == :ann { 204 } else { 404 }

          // The same revision, uploaded again, has none of the old one's reviewers.
          if by == :ann {
            id = upload(clients[0], on_ring(deadlock)).int_at("id")
            reviewers.clear()
          }
        }
      }

      for person in Person.all {
        (client, may_read) = (clients[Int(person)], person == :ann or reviewers.has(person))
        expect read_statuses(client, id) == [if may_read { 200 } else { 404 }]
        expect client.get("/logs").int_at("items.size") == if may_read { 1 } else { 0 }
        if may_read {
          shown = reviewers.keys().filter(other => person == :ann or other == person)
          expect column(client.get("/logs/{id}/reviewers"), "name")
            == shown.map(other => "{other}").sorted()
        }
      }
    }
  })
}

test "a log that's deleted as it's shared and read is seen whole or not at all" {
  set_time_limit(5m)
  with_server(() => {
    (ann, bo) = (sign_up("ann"), sign_up("bo"))
    id = upload(ann, on_ring(deadlock)).int_at("id")
    whole = ann.get("/logs/{id}/findings.csv").body
    simulate(only: [], () => {
      _ = tasks.map_index(3, task => match task {
        0 => expect share(ann, id, "bo") is 204 | 404
        1 => expect ann.delete("/logs/{id}").status() == 204
        else => {
          export = ann.get("/logs/{id}/findings.csv")
          expect export.status() == 404 or export.body == whole
        }
      })
    })

    expect read_statuses(bo, id) == [404]
    expect test_db.rows("select log_id from reviewer union select log_id from finding").is_empty()
  })
}

test "sharing a log as it's deleted gets 204 or 404, whenever the delete comes" {
  with_server(() => {
    (ann, _) = (sign_up("ann"), sign_up("bo"))
    for delay_ms in -30..30 {
      id = upload(ann, on_ring(deadlock)).int_at("id")
      _ = tasks.map_index(2, task => if task == 0 {
        wait(Duration.from_ms(max(-delay_ms, 0)))
        expect share(ann, id, "bo") is 204 | 404
      } else {
        wait(Duration.from_ms(max(delay_ms, 0)))
        expect ann.delete("/logs/{id}").status() == 204
      })
    }

    expect test_db.rows("select log_id from reviewer").is_empty()
  })
}
