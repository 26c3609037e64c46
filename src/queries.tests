import json
import server/scenarios { Reply, anonymous }
import ./clients { ann_with_three_revisions, column, share, sign_up }
import ./main { with_server }
import ./samples { on_one }

with scenarios

fn refuses_parameter(reply: Reply, name: Str) -> Bool {
  reply.status() == 400
    and reply.text_at("field") == name
    and reply.text_at("error").starts_with("{name}: ")
}

test "a mistyped or empty base isn't taken to mean the previous revision" {
  with_server(() => {
    ann = ann_with_three_revisions()
    expect column(ann.get("/logs/3/comparison?base=1"), "kind", "findings.new") == ["leak"]
    for query in ["", "?"] {
      reply = ann.get("/logs/3/comparison{query}")
      expect column(reply, "after.kind", "findings.remaining") == ["leak"]
    }

    expect refuses_parameter(ann.get("/logs/3/comparison?Base=1"), "Base")
    expect refuses_parameter(ann.get("/logs/3/comparison?base="), "base")
    expect refuses_parameter(ann.get("/logs/3/comparison?base"), "base")
  })
}

test "a mistyped or empty filter doesn't list every log" {
  with_server(() => {
    ann = ann_with_three_revisions()
    for query in ["flagged=true", "flagged=true&", "flagged=true&after=", "&&flagged=true"] {
      expect column(ann.get("/logs?{query}"), "revision") == ["r3", "r2"]
    }

    first = ann.get("/logs?flagged=true&limit=1")
    expect column(first, "revision") == ["r3"]
    expect column(ann.get("/logs?flagged=true&limit=1&after={first.text_at("next")}"), "revision")
      == ["r2"]

    expect refuses_parameter(ann.get("/logs?flaged=true"), "flaged")
    expect refuses_parameter(ann.get("/logs?flagged="), "flagged")
    expect refuses_parameter(ann.get("/logs?design="), "design")
    expect refuses_parameter(ann.get("/logs?flagged=true&kind=leak"), "kind")
    expect anonymous().get("/logs?flaged=true").status() == 401
  })
}

test "a log's parts refuse a filter that they don't have, and that says nothing of the log" {
  with_server(() => {
    (ann, bob) = (ann_with_three_revisions(), sign_up("bob"))
    expect column(ann.get("/logs/3/findings?kind=leak"), "kind") == ["leak"]
    expect refuses_parameter(ann.get("/logs/3/findings?Kind=leak"), "Kind")
    expect refuses_parameter(ann.get("/logs/3/findings?kind="), "kind")
    expect refuses_parameter(ann.get("/logs/3/findings.csv?kind=cycle"), "kind")
    expect refuses_parameter(ann.get("/logs/3/source?x=1"), "x")
    expect refuses_parameter(ann.get("/logs/3/reviewers?name=bob"), "name")

    private = bob.get("/logs/3/findings?Kind=leak")
    missing = bob.get("/logs/99/findings?Kind=leak")
    expect private.status() == missing.status() and private.body == missing.body
  })
}

test "a write that has a parameter isn't done" {
  with_server(() => {
    ann = ann_with_three_revisions()
    expect refuses_parameter(ann.delete("/logs/3?dry_run=true"), "dry_run")
    expect refuses_parameter(
      ann.post("/logs?deadline=10", json.encode(on_one("", "r4"))),
      "deadline",
    )
    expect column(ann.get("/logs"), "revision") == ["r3", "r2", "r1"]
  })
}

test "HEAD takes what GET does, and a path's spelling doesn't get around the check" {
  with_server(() => {
    ann = sign_up("ann")
    expect ann.call("HEAD", "/logs?flagged=true", "").status() == 200
    expect ann.call("HEAD", "/logs?flaged=true", "").status() == 400
    expect refuses_parameter(ann.get("/%6cogs?flaged=true"), "flaged")
    expect ann.get("/logs?fl%61gged=true").status() == 200
    expect ann.post("/logout?x=1", "").status() == 204
  })
}

test "a method or a path that no route has gets 405 or 404, whatever the query" {
  with_server(() => {
    ann = ann_with_three_revisions()
    expect ann.put("/logs?x=1", "").status() == 405
    expect ann.get("/logs/3/nothing?x=1").status() == 404
  })
}

// What README.md says that each route takes.
table documented_parameters(method: Str, pattern: Str) -> Str {
  "GET" | "/logs"                => "flagged design after limit"
  "GET" | "/logs/:id/findings"   => "kind after limit"
  "GET" | "/logs/:id/reviewers"  => "after limit"
  "GET" | "/logs/:id/comparison" => "base"
  _     | _                      => ""
}

// Each has a value that would be good if its name were. An empty `after` is the first page.
const sample_parameters: Str =
  "flagged=true design=d kind=leak base=1 limit=1 after= Limit=1 limit[]=1 id=3 name=bob x=1"

// This asks the server for its routes, so it covers any that's added later.
test "no route of a log succeeds with a parameter ignored" {
  with_server(() => {
    (ann, _) = (ann_with_three_revisions(), sign_up("bob"))
    expect share(ann, 3, "bob") == 204
    routes = scenarios.served_routes().filter(((_, pattern)) => pattern.starts_with("/logs"))
    expect routes.size >= 10

    for (method, pattern) in routes {
      path = pattern.replace(":id", "3").replace(":name", "bob")
      body = if method != "POST" {
        ""
      } else if pattern == "/logs" {
        json.encode(on_one("", "r4"))
      } else {
        `{"name":"ann"}`
      }

      taken = documented_parameters(method, pattern).words().list()
      for pair in sample_parameters.words() {
        (name, _) = pair.cut('=')
        for (query, is_good) in [
          ("{pair}", taken.has(name)),
          ("&{pair}&", taken.has(name)),
          ("{name}=", taken.has(name) and name == "after"),
          ("{name}", taken.has(name) and name == "after"),
          // No parameter may have a NUL, so a route that accepts one didn't read it.
          ("{name}=%00", false),
          ("{pair}&{name}=%00", false),
          ("{name}=%00&{pair}", false),
          ("{pair}&{name}=", false),
          ("{pair}&other=1", false),
          ("{pair}&=1", false),
          ("{pair}&%zz", false),
        ] {
          expect ann.call(method, "{path}?{query}", body).status()
            == if is_good { 200 } else { 400 }
        }
      }

      expect anonymous().call(method, "{path}?x=1", body).status() == 401
    }

    expect column(ann.get("/logs"), "revision") == ["r3", "r2", "r1"]
    expect column(ann.get("/logs/3/reviewers"), "name") == ["bob"]
  })
}
