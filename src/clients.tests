// What designers and reviewers do in the server's tests, whatever the subject.
import json
import server/scenarios { Reply, TestClient, anonymous, as_user }
import ./audit { Finding }
import ./samples { on_one }
import ./trace { Trace }

pub type Person = ann | bo | cy

pub fn credentials(name: Str, password: Str = "correct horse") -> Text {
  json.object().put("name", name).put("password", password).finish()
}

pub fn sign_up(name: Str) -> TestClient {
  as_user(name).with_login(anonymous().post("/signup", credentials(name)))
}

pub fn log_in(name: Str) -> TestClient {
  as_user(name).with_login(anonymous().post("/login", credentials(name)))
}

// A test only posts to /logs itself when the log's exact text matters.
pub fn upload(client: TestClient, trace: Trace) -> Reply {
  client.post("/logs", json.encode(trace))
}

// Ann's r1 is clean, and her r2 and r3 have the same leak. Their ids are 1 to 3.
pub fn ann_with_three_revisions() -> TestClient {
  ann = sign_up("ann")
  for (revision, events) in [("r1", ""), ("r2", "a send"), ("r3", "a send")] {
    expect upload(ann, on_one(events, revision)).status() == 201
  }

  ann
}

pub fn share(owner: TestClient, id: Int, name: Str) -> Int {
  owner.post("/logs/{id}/reviewers", json.object().put("name", name).finish()).status()
}

// ## Reading replies

// One field of each item in a reply's list.
pub fn column(reply: Reply, field: Str, list: Str = "items") -> List<Text> {
  List.filled_by(reply.int_at("{list}.size"), at => reply.text_at("{list}.{at}.{field}"))
}

data FindingPage is json.Json { items: List<Finding>, next: Text? }

pub fn paged_findings(client: TestClient, id: Int) -> List<Finding> {
  var found = List<Finding>(), query = ""
  loop {
    page = json.decode<FindingPage>(client.get("/logs/{id}/findings?limit=7{query}").body)
    found.append(page.items)
    query = "&after={page.next else return found}"
  }
}

pub fn exported_lines(client: TestClient, uploaded: Reply) -> List<Text> {
  reply = client.get("/logs/{uploaded.int_at("id")}/findings.csv")
  expect reply.header("content-type") == "text/csv; charset=utf-8"
  reply.body.trim_prefix("\u{feff}").lines().map(line => copy line)
}
