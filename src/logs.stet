// The routes for logs that have been uploaded.
import error
import json { Json }
import sql { Row }
import server/db { Page, Tx }
import server/http { SignedIn }
import server/members_sql
import server/owned
import server/row_ids { Id }
import server/verbs { Verbs }
import ./access { Logs }
import ./audit { Credits, Finding, Kind }
import ./quota { Writer }
import ./trace { Name }

pub fn add_routes(edit router: http.Router<Text>) {
  router.read("GET /logs", list_logs)
  router.query("GET /logs/:id", find)
  router.query("GET /logs/:id/findings", list_findings)
  router.read("GET /logs/:id/source", download_source)
  router.change("DELETE /logs/:id", delete_log)
}

pub data AuditedLog {
  id: Id<Logs>,
  owner: Text,
  design: Text,
  revision: Text,
  uploaded_at: Moment,
  event_count: Int,
  finding_count: Int,
  credits: Credits,
}

pub AuditedLog is Json
pub AuditedLog is Row

// The logs that the caller may read, each with its owner's name.
pub fn visible(caller: SignedIn<Text>) -> sql.Rows<AuditedLog> {
  """
    select log.*, member.name as owner
    from {access.visible_logs(caller)}
    join {members_sql.member_names()} member on member.id = log.owner_id
    """
}

pub data LogId is Row { id: Int }

// A finding as it's saved, with its place in its log's order.
pub data FindingRow is Row { position: Int, finding: Finding }

// Reads a list's `after` and `limit` from the query string.
pub type Paging = owned.Wanted<100>

data LogFilter is http.Query { design: Name? = none, flagged: Bool? = none }

fn list_logs(caller: SignedIn<Text>, filter: LogFilter, paging: Paging) -> Page<AuditedLog> {
  // A page of `visible` would scan everyone's logs, since its join keeps the pager from looking up
  // the caller's own and shared ones separately.
  var rows = access.visible_logs(caller)
  if filter.design is some(design) { rows = rows.where("design = {design}") }
  if filter.flagged is some(flagged) { rows = rows.where("(finding_count > 0) = {flagged}") }
  page = db.page<LogId>(rows, "id desc", paging.page())

  // A log that has just been deleted or unshared is left out.
  ids = page.items.map(log => log.id)
  items = db.all<AuditedLog>(
    "select * from {visible(caller)} listed where id = any({ids}) order by id desc"
  )
  Page { items, next: page.next }
}

// A log that the caller may not see gets 404, as if it didn't exist.
pub fn find(caller: SignedIn<Text>, edit tx: Tx, id: Int) -> AuditedLog {
  error.found(tx.find<AuditedLog>(visible(caller), id))
}

data FindingFilter is http.Query { kind: Kind? = none }

fn list_findings(
  caller: SignedIn<Text>,
  edit tx: Tx,
  id: Int,
  filter: FindingFilter,
  paging: Paging,
) -> Page<Finding> {
  log = find(caller, edit tx, id)
  var rows = access.visible_findings(caller).where("log_id = {log.id}")
  if filter.kind is some(kind) { rows = rows.where("kind = {kind}") }
  page = tx.page<FindingRow>(rows, "position", paging.page())
  Page { items: page.items.map(row => row.finding), next: page.next }
}

// A route that takes all of a log's findings at once needs more than the usual time.
pub const cpu_for_all_findings = 2s

pub fn all_findings(caller: SignedIn<Text>, edit tx: Tx, log: AuditedLog) -> List<Finding> {
  tx.all<Finding>(
    "select * from {access.visible_findings(caller)} where log_id = {log.id} order by position"
  )
}

fn download_source(caller: SignedIn<Text>, id: Int) -> http.Response {
  source = db.one<List<u8>>("select body from {access.visible_sources(caller)} where log_id = {id}")
  http.bytes(200, "application/json", error.found(source)).as_attachment("log-{id}.json")
}

fn delete_log(writer: Writer, edit tx: Tx, id: Int) {
  tx.must_change("delete from {access.own_logs(writer.caller)} where id = {id}")
}
