// The routes for a design review, each of which takes all of a log's findings at once.
import csv
import error
import json { Json }
import server/db { Tx }
import server/http { SignedIn }
import server/sheets
import server/verbs { Verbs }
import ./access
import ./audit { Finding }
import ./comparison { Comparison }
import ./logs { AuditedLog }

pub fn add_routes(edit router: http.Router<Text>) {
  router.with(http.Options { cpu: 2s }, group => {
    group.query("GET /logs/:id/comparison", compare_logs)
    group.query("GET /logs/:id/findings.csv", export_findings)
  })
}

data Against is http.Query { base: Int? = none }
data Compared is Json { base: AuditedLog, log: AuditedLog, findings: Comparison }

fn compare_logs(caller: SignedIn<Text>, edit tx: Tx, id: Int, against: Against) -> Compared {
  log = logs.find(caller, edit tx, id)
  base = match against.base {
    some(base_id) => logs.find(caller, edit tx, base_id)
    none => previous_revision(caller, edit tx, log)
  }

  before = all_findings(caller, edit tx, base)
  after = all_findings(caller, edit tx, log)
  Compared { base, log, findings: comparison.compare(before, after) }
}

// Revisions are free text, such as a commit's hash, so they go by the order of their uploads.
fn previous_revision(caller: SignedIn<Text>, edit tx: Tx, log: AuditedLog) -> AuditedLog {
  tx.one<AuditedLog>("""
    select * from {logs.visible(caller)} earlier
    where owner = {log.owner} and design = {log.design} and id < {log.id} order by id desc limit 1
    """)
    else fail error.new(404, "this design has no earlier revision", code: "no_earlier_revision")
}

fn export_findings(caller: SignedIn<Text>, edit tx: Tx, id: Int) -> http.Response {
  log = logs.find(caller, edit tx, id)

  // The names are marked as words, so that a spreadsheet doesn't turn revision 1.10 into 1.1.
  var sheet = csv.Writer.for_people(',', [:words, :words, :general, :words])
  sheet.write_row(["design", "revision", "kind", "channels", "event", "count", "detail", "time"])
  for finding in all_findings(caller, edit tx, log) {
    sheet.write_row([
      log.design,
      log.revision,
      finding.kind.name,
      channels_cell(finding.channels),
      "{finding.event}",
      finding.count.map(count => "{count}") else "",
      finding.detail,
      finding.time.map(time => "{time}") else "",
    ])
  }

  sheets.download("findings-{id}.csv", sheet)
}

// A name is quoted if it could be taken for several, or for one that's quoted.
fn channels_cell(names: [Text]) -> Text {
  shown = names.map(name => {
    if " {name} ".contains(" > ") or name.starts_with(`"`) { json.quote(name) } else { name }
  })

  shown.join(" > ")
}

fn all_findings(caller: SignedIn<Text>, edit tx: Tx, log: AuditedLog) -> List<Finding> {
  tx.all<Finding>(
    "select * from {access.visible_findings(caller)} where log_id = {log.id} order by position"
  )
}
