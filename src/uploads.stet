// An upload takes its turn with memory, audits its log, and saves that with its findings in one
// transaction.
import error
import server/db { Tx }
import server/http { Created, Request, SignedIn }
import server/marks
import server/repeats
import server/verbs
import ./access
import ./audit { Report }
import ./logs { AuditedLog, FindingRow }
import ./memory
import ./quota { Writer }
import ./trace { Trace }

type Call = http.Call<SignedIn<Text>>
data Inputs { body: http.Body, sent: http.Later<Trace> }

// The body has arrived by now, so a slow sender holds no turn.
fn take_upload(call: Call, key: repeats.Key?) -> http.Response {
  inputs = call.inputs<Inputs>()
  memory.in_turn(memory.needed_for(inputs.body.bytes.size), () => {
    // The audit comes before the transaction, so it holds no connection.
    upload = audit_upload(call.request, inputs)
    commit_unless_repeat(call, key, (writer, tx) => save(writer, edit tx, upload))
  })
}

data Upload { design: Text, revision: Text, source: List<u8>, event_count: Int, report: Report }

fn audit_upload(request: Request, inputs: Inputs) -> Upload {
  request.compute(() => {
    trace = inputs.sent.read()
    Upload {
      design: trace.design,
      revision: trace.revision,
      source: inputs.body.bytes,
      event_count: trace.events.size,
      report: audit.audit(trace),
    }
  })
}

fn save(writer: Writer, edit tx: Tx, upload: Upload) -> Created<AuditedLog> {
  caller = writer.caller
  Report { credits, findings } = upload.report
  id = tx.execute_one<Int>("""
    insert into {access.own_logs(caller)} (
      owner_id, design, revision, bytes, event_count, finding_count,
      credits_total, credits_held, credits_in_flight, credits_pending)
    values (
      {caller.id}, {upload.design}, {upload.revision}, {upload.source.size}, {upload.event_count},
      {findings.size}, {credits.total}, {credits.held}, {credits.in_flight}, {credits.pending})
    on conflict (owner_id, design, revision) do nothing returning id
    """)
    else fail error.conflict("that revision already has a log", code: "revision_taken")

  // This spares the slow writes below if the log already doesn't fit.
  quota.check_usage(caller, edit tx)

  tx.must_change("insert into {access.own_source(caller, id)} (body) values ({upload.source})")
  rows =
    List.filled_by(findings.size, position => FindingRow { position, finding: findings[position] })
  _ = tx.insert_all(access.own_findings(caller, id), rows)

  quota.lock_and_check_usage(caller, edit tx)
  Created(logs.find(caller, edit tx, id))
}

// ## The route

const max_log_bytes = 16 << 20

const route =
  http.plan<http.Writes, Text, SignedIn<Text>>("POST /logs", Writer.checks, http.taken_by<Inputs>)

pub fn add_routes(edit router: http.Router<Text>) {
  limits = http.Options {
    max_body: max_log_bytes,
    memory: memory.limit_per_upload,
    cpu: 5s,
    // An upload that has waited for its turn still has the usual 30 s.
    time_limit: memory.longest_wait + 30s,
  }

  router.with(limits, group => group.writes(route, answer, before_body: count_key))
}

// These are the steps of a `change_after`, which can't hold one turn across the audit and the save.
fn answer(call: Call) -> http.Response {
  // The library only runs `before_body` for a large body, so that it can be refused unread. A small
  // one's key is counted here instead, and either way it counts once.
  if not call.ran_before_body() { count_key(call) }

  key = repeats.key_sent(call)
  earlier_reply(call, key) else take_upload(call, key)
}

// Fails with 429 if the request has an idempotency key that's past the account's quota.
fn count_key(call: Call) { Writer.enter(call.by, call.request) }

// Runs `change` in a transaction, and saves its reply under the key. If the key already has a
// reply, it returns that one and doesn't run `change`.
fn commit_unless_repeat<E>(
  call: Call,
  key: repeats.Key?,
  change: marks.ChangeBy<Writer, Tx, Created<AuditedLog>, E>,
) -> http.Response {
  verbs.change_once<http.Router<Text>, Writer, Inputs, Created<AuditedLog>>(
    call, key, :optional, change,
  )
}

data KeyIsNew {}

// Finds a repeat's first reply, so that it needs no turn or audit. This starts a change under the
// key, which only runs if the key is new. It then fails on purpose, so that the transaction is
// rolled back and the key is left free for the real save.
fn earlier_reply(call: Call, key: repeats.Key?) -> http.Response? {
  if key is none { return none }
  commit_unless_repeat(call, key, (_, _) => fail KeyIsNew {}) catch KeyIsNew(_) { return none }
}
