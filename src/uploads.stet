// Takes a log, audits it, and saves it with its findings in one transaction.
import error
import server/db { Tx }
import server/http { Created, Request }
import server/verbs { Verbs }
import ./access
import ./audit { Report }
import ./logs { AuditedLog, FindingRow }
import ./quota { Writer }
import ./trace { Trace }

const max_log_bytes = 16 << 20

pub fn add_routes(edit router: http.Router<Text>) {
  limits = http.Options { max_body: max_log_bytes, memory: 512 << 20, cpu: 5s }

  // The replay comes before the transaction, so it holds no connection.
  router.with(limits, group => group.change_after("POST /logs", audit_upload, save))
}

data Upload { design: Text, revision: Text, source: List<u8>, event_count: Int, report: Report }

fn audit_upload(
  _: Writer,
  take _key: http.CallKey,
  request: Request,
  body: http.Body,
  sent: http.Later<Trace>,
) -> Upload {
  request.compute(() => {
    trace = sent.read()
    Upload {
      design: trace.design,
      revision: trace.revision,
      source: body.bytes,
      event_count: trace.events.size,
      report: audit.audit(trace),
    }
  })
}

fn save(writer: Writer, edit tx: Tx, upload: Upload) -> Created<AuditedLog> {
  caller = writer.caller
  Report { credits, findings } = upload.report
  id = tx.execute_one<Int>("""
    insert into {access.own_logs(caller)} (
      owner_id, design, revision, bytes, event_count, finding_count,
      credits_total, credits_held, credits_in_flight, credits_pending)
    values (
      {caller.id}, {upload.design}, {upload.revision}, {upload.source.size}, {upload.event_count},
      {findings.size}, {credits.total}, {credits.held}, {credits.in_flight}, {credits.pending})
    on conflict (owner_id, design, revision) do nothing returning id
    """)
    else fail error.conflict("that revision already has a log", code: "revision_taken")
  quota.check_early(caller, edit tx)

  tx.must_change("insert into {access.own_source(caller, id)} (body) values ({upload.source})")
  rows =
    List.filled_by(findings.size, position => FindingRow { position, finding: findings[position] })
  _ = tx.insert_all(access.own_findings(caller, id), rows)

  quota.enforce(caller, edit tx)
  Created(logs.find(caller, edit tx, id))
}
