// Which query parameters the routes at or under /logs take. The library would ignore any other, and
// take an empty one as missing, so the caller would get the answer to another question.
import error
import url
import server/http

// A route that isn't listed takes none. Its handler has to read each that is.
table parameters_of(method: Str, pattern: Str) -> [Str] {
  "GET" or "HEAD" | "/logs"                => ["flagged", "design", "after", "limit"]
  "GET" or "HEAD" | "/logs/:id/findings"   => ["kind", "after", "limit"]
  "GET" or "HEAD" | "/logs/:id/reviewers"  => ["after", "limit"]
  "GET" or "HEAD" | "/logs/:id/comparison" => ["base"]
  _               | _                      => []
}

// The library's usual order of refusals, and then the query's, before any route runs.
pub data Strict {}

pub Strict is http.Order<Text> {
  fn answer(self, edit arrived: http.Arrived<Text>, steps: http.OrderSteps<Text>) -> http.Response {
    arrived.require_path()
    route = arrived.require_route()
    if arrived.pattern(route).split('/').get(1) == "logs" {
      arrived.require_caller()
      (_, query) = arrived.request().target().cut('?')
      check_query(query else "", parameters_of(route.method, arrived.pattern(route)))
    }

    arrived.run(steps, route)
  }
}

fn check_query(query: Str, taken: [Str]) {
  var seen = Set<Text>()
  for url.Param { name, value } in url.parse_query(query) {
    if not taken.has(name) { refuse(name, "it isn't a parameter that this route takes") }
    if seen.has(name) { refuse(name, "it was sent more than once") }

    // An empty `after` is the first page.
    if value.is_empty() and name != "after" { refuse(name, "it can't be empty") }
    seen.add(name)
  }
}

fn refuse(name: Str, take reason: error.Sentence) -> never {
  fail error.with_field(error.bad_request(reason), name)
}
