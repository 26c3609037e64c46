// The route that exports a log's findings as CSV.
import csv
import json
import server/db { Tx }
import server/http { SignedIn }
import server/sheets
import server/verbs { Verbs }
import ./logs

pub fn add_routes(edit router: http.Router<Text>) {
  router.with(http.Options { cpu: logs.cpu_for_all_findings }, group => {
    group.query("GET /logs/:id/findings.csv", export_findings)
  })
}

fn export_findings(caller: SignedIn<Text>, edit tx: Tx, id: Int) -> http.Response {
  log = logs.find(caller, edit tx, id)

  // The names are marked as words, so that a spreadsheet doesn't turn revision 1.10 into 1.1.
  var sheet = csv.Writer.for_people(',', [:words, :words, :general, :words])
  sheet.write_row(["design", "revision", "kind", "channels", "event", "count", "detail", "time"])
  for finding in logs.all_findings(caller, edit tx, log) {
    sheet.write_row([
      log.design,
      log.revision,
      finding.kind.name,
      channels_cell(finding.channels),
      "{finding.event}",
      finding.count.map(count => "{count}") else "",
      finding.detail,
      finding.time.map(time => "{time}") else "",
    ])
  }

  sheets.download("findings-{id}.csv", sheet)
}

// A name is quoted if it could be taken for several, or for one that's quoted.
fn channels_cell(names: [Text]) -> Text {
  shown = names.map(name => {
    if " {name} ".contains(" > ") or name.starts_with(`"`) { json.quote(name) } else { name }
  })

  shown.join(" > ")
}
