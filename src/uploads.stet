// Takes a log, audits it, and saves it with its findings in one transaction.
import error
import server/db { Tx }
import server/http { Created, Request, SignedIn }
import server/marks
import server/repeats
import server/verbs
import ./access
import ./audit { Report }
import ./logs { AuditedLog, FindingRow }
import ./memory
import ./quota { Writer }
import ./trace { Trace }

const max_log_bytes = 16 << 20

// The most memory that an upload takes to audit and save, for each of its bytes. A log that's all
// findings takes about 20, and the largest logs about 12.
const memory_per_byte = 24

type Call = http.Call<SignedIn<Text>>
data Inputs { body: http.Body, sent: http.Later<Trace> }

const route =
  http.plan<http.Writes, Text, SignedIn<Text>>("POST /logs", Writer.checks, http.taken_by<Inputs>)

pub fn add_routes(edit router: http.Router<Text>) {
  // An upload that has waited for its turn still has the usual 30 s.
  time_limit = memory.longest_wait + 30s
  limits = http.Options { max_body: max_log_bytes, memory: 512 << 20, cpu: 5s, time_limit }
  router.with(limits, group => group.writes(route, take_upload, before_body: enter))
}

fn enter(call: Call) { Writer.enter(call.by, call.request) }

// These are the steps of a `change_after`, which can't hold one turn across the audit and the save.
// The body has arrived by now, so a slow sender holds no turn.
fn take_upload(call: Call) -> http.Response {
  if not call.ran_before_body() { enter(call) }
  key = repeats.key_sent(call)
  if earlier_reply(call, key) is some(reply) { return reply }

  inputs = call.inputs<Inputs>()
  memory.in_turn(memory_per_byte * inputs.body.bytes.size, () => {
    // The replay comes before the transaction, so it holds no connection.
    upload = audit_upload(call.request, inputs)
    change_once(call, key, (writer, tx) => save(writer, edit tx, upload))
  })
}

data KeyIsNew {}

// A repeat is answered without a turn or an audit.
fn earlier_reply(call: Call, key: repeats.Key?) -> http.Response? {
  if key is none { return none }
  change_once(call, key, (_, _) => fail KeyIsNew {}) catch KeyIsNew(_) { return none }
}

fn change_once<E>(
  call: Call,
  key: repeats.Key?,
  run: marks.ChangeBy<Writer, Tx, Created<AuditedLog>, E>,
) -> http.Response {
  verbs.change_once<http.Router<Text>, Writer, Inputs, Created<AuditedLog>>(
    call, key, :optional, run,
  )
}

data Upload { design: Text, revision: Text, source: List<u8>, event_count: Int, report: Report }

fn audit_upload(request: Request, inputs: Inputs) -> Upload {
  request.compute(() => {
    trace = inputs.sent.read()
    Upload {
      design: trace.design,
      revision: trace.revision,
      source: inputs.body.bytes,
      event_count: trace.events.size,
      report: audit.audit(trace),
    }
  })
}

fn save(writer: Writer, edit tx: Tx, upload: Upload) -> Created<AuditedLog> {
  caller = writer.caller
  Report { credits, findings } = upload.report
  id = tx.execute_one<Int>("""
    insert into {access.own_logs(caller)} (
      owner_id, design, revision, bytes, event_count, finding_count,
      credits_total, credits_held, credits_in_flight, credits_pending)
    values (
      {caller.id}, {upload.design}, {upload.revision}, {upload.source.size}, {upload.event_count},
      {findings.size}, {credits.total}, {credits.held}, {credits.in_flight}, {credits.pending})
    on conflict (owner_id, design, revision) do nothing returning id
    """)
    else fail error.conflict("that revision already has a log", code: "revision_taken")
  quota.check_early(caller, edit tx)

  tx.must_change("insert into {access.own_source(caller, id)} (body) values ({upload.source})")
  rows =
    List.filled_by(findings.size, position => FindingRow { position, finding: findings[position] })
  _ = tx.insert_all(access.own_findings(caller, id), rows)

  quota.enforce(caller, edit tx)
  Created(logs.find(caller, edit tx, id))
}
