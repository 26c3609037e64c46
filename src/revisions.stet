// The route that compares a log's findings with those of another revision.
import error
import json { Json }
import server/db { Tx }
import server/http { SignedIn }
import server/verbs { Verbs }
import ./comparison { Comparison }
import ./logs { AuditedLog }

pub fn add_routes(edit router: http.Router<Text>) {
  router.with(http.Options { cpu: logs.cpu_for_all_findings }, group => {
    group.query("GET /logs/:id/comparison", compare_logs)
  })
}

data Against is http.Query { base: Int? = none }
data Compared is Json { base: AuditedLog, log: AuditedLog, findings: Comparison }

fn compare_logs(caller: SignedIn<Text>, edit tx: Tx, id: Int, against: Against) -> Compared {
  log = logs.find(caller, edit tx, id)
  base = match against.base {
    some(base_id) => logs.find(caller, edit tx, base_id)
    none => previous_revision(caller, edit tx, log)
  }

  before = logs.all_findings(caller, edit tx, base)
  after = logs.all_findings(caller, edit tx, log)
  Compared { base, log, findings: comparison.compare(before, after) }
}

// Revisions are free text, such as a commit's hash, so they go by the order of their uploads.
fn previous_revision(caller: SignedIn<Text>, edit tx: Tx, log: AuditedLog) -> AuditedLog {
  tx.one<AuditedLog>("""
    select * from {logs.visible(caller)} earlier
    where owner = {log.owner} and design = {log.design} and id < {log.id} order by id desc limit 1
    """)
    else fail error.new(404, "this design has no earlier revision", code: "no_earlier_revision")
}
