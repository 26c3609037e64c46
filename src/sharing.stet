// The routes by which a designer lets engineers review a log.
import error
import json { Json }
import sql { Row }
import server/db { Page, Tx }
import server/http { SignedIn }
import server/members_sql
import server/verbs { Verbs }
import ./access
import ./logs { LogId, Paging }
import ./quota { Writer }

pub fn add_routes(edit router: http.Router<Text>) {
  router.query("GET /logs/:id/reviewers", list_reviewers)

  // The library finds a name outside the transaction.
  router.change_after("POST /logs/:id/reviewers", named_in_body, add_reviewer)
  router.change_after("DELETE /logs/:id/reviewers/:name", named_in_path, remove_reviewer)
}

data Reviewer is Json, Row { name: Text }

fn list_reviewers(caller: SignedIn<Text>, edit tx: Tx, id: Int, paging: Paging) -> Page<Reviewer> {
  log = logs.find(caller, edit tx, id)
  rows: sql.Rows<Reviewer> = """
    select member.name
    from {access.reviewers(caller)}
    join {members_sql.member_names()} member on member.id = member_id
    where log_id = {log.id}
    """
  tx.page<Reviewer>(rows, "name", paging.page())
}

data Grant { log_id: Int, member_id: Text }

fn named_in_body(_: Writer, take _key: http.CallKey, id: Int, reviewer: Reviewer) -> Grant {
  Grant { log_id: id, member_id: member_id(reviewer.name) }
}

fn named_in_path(_: Writer, take _key: http.CallKey, id: Int, name: Str) -> Grant {
  Grant { log_id: id, member_id: member_id(name) }
}

fn add_reviewer(writer: Writer, edit tx: Tx, grant: Grant) {
  caller = writer.caller

  // The lock keeps the log from being deleted before the insert.
  own = tx.find_for_update<LogId>(access.own_logs(caller), grant.log_id)
  log = logs.find(caller, edit tx, grant.log_id)

  // The insert only checks a row that it adds, so its reply would tell a reviewer who the others
  // are.
  if own is none { fail error.forbidden("only its owner may share a log") }

  tx.execute("""
    insert into {access.reviewers(caller)} (log_id, member_id) values ({log.id}, {grant.member_id})
    on conflict (log_id, member_id) do nothing
    """)
}

fn remove_reviewer(writer: Writer, edit tx: Tx, grant: Grant) {
  tx.must_change("""
    delete from {access.reviewers(writer.caller)}
    where log_id = {grant.log_id} and member_id = {grant.member_id}
    """)
}

fn member_id(name: Str) -> Text {
  member = members_sql.by_name(name)
    else fail error.new(404, "nobody has that name", code: "no_such_account")
  member.id
}
