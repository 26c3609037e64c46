// Which rows a caller may reach. A statement takes each table from one of these functions, so a
// handler can't forget the rule.
import sql
import server/http { SignedIn }
import server/row_ids
import server/tables

pub type Logs {}

Logs is tables.Shared {
  name = "log"
  fixed = ["owner_id"]
}

pub Logs is row_ids.Table {
  Key = Int
  fn column() -> row_ids.Column { Logs.whole().ids_in("id") }
}

pub type Sources {}

Sources is tables.OfParent {
  Parent = Logs
  name = "log_source"
  parent_column = "log_id"
}

pub type Findings {}

Findings is tables.OfParent {
  Parent = Logs
  name = "finding"
  parent_column = "log_id"
}

// Who may read each log, besides its owner.
pub type Reviewers {}

Reviewers is tables.Shared {
  name = "reviewer"
  fixed = ["log_id", "member_id"]
}

// ## What a log's owner may change

pub fn own_logs(caller: SignedIn<Text>) -> sql.Writable<Logs, sql.Everyone> {
  Logs.rows().restrict_to("owner_id = {caller.id}")
}

pub fn own_source(caller: SignedIn<Text>, log_id: Int) -> sql.Writable<Sources> {
  Sources.under(own_logs(caller).as_parents()).writable().under_parent(log_id)
}

pub fn own_findings(caller: SignedIn<Text>, log_id: Int) -> sql.Writable<Findings> {
  Findings.under(own_logs(caller).as_parents()).writable().under_parent(log_id)
}

// Only the owner adds a reviewer. A reviewer reaches just their own row, so that they can leave.
pub fn reviewers(caller: SignedIn<Text>) -> sql.Writable<Reviewers, sql.Everyone> {
  Reviewers.rows().restrict_to(
    "member_id = {caller.id} or log_id in (select log.id from {own_logs(caller)})",
    after_write: "log_id in (select log.id from {own_logs(caller)})",
  )
}

// ## What a log's owner and its reviewers may read

pub fn visible_logs(caller: SignedIn<Text>) -> sql.Rows<Logs> { seen_by(caller).read_only() }

pub fn visible_sources(caller: SignedIn<Text>) -> sql.Rows<Sources> {
  Sources.under(seen_by(caller).as_parents()).readable()
}

pub fn visible_findings(caller: SignedIn<Text>) -> sql.Rows<Findings> {
  Findings.under(seen_by(caller).as_parents()).readable()
}

fn seen_by(caller: SignedIn<Text>) -> sql.Writable<Logs, sql.Everyone> {
  Logs.rows().where_any([
    "owner_id = {caller.id}",
    "id in (select reviewer.log_id from {Reviewers.rows()} where reviewer.member_id = {caller.id})",
  ])
}
