// How much one designer may store, since anyone can sign up.
import error
import settings
import sql { Row }
import server/db { Tx }
import server/http { SignedIn }
import server/rate
import server/row
import server/verbs
import ./access

pub data Quota { logs: Int, bytes: Int, keys_per_day: Int }

pub fn from_settings() -> Quota {
  Quota {
    logs: settings.int("QUOTA_LOGS", min: 1) else 1_000,
    bytes: settings.int("QUOTA_BYTES", min: 1) else (1 << 30),
    keys_per_day: settings.int("QUOTA_KEYS", min: 1, max: 1_000_000_000) else 20_000,
  }
}

// The caller of a route that saves. The library stores a write's idempotency key for a day, so
// those have a quota too.
pub check Writer { pub caller: SignedIn<Text> }

pub Writer is verbs.Caller<Text> {
  checks = ["key_quota"]

  fn enter(by: SignedIn<Text>, request: http.Request) {
    if request.header("idempotency-key") is none { return }
    allowed = settings.Given<Quota>.get().keys_per_day
    rate.enforce(rate.Rate { name: "keys", n: allowed, per: 24h }, by.id)
  }

  fn admit(take by: SignedIn<Text>, _given: (), edit _tx: verbs.NoDatabase) -> Writer {
    Writer { caller: by }
  }
}

data Usage is Row { logs: Int, bytes: Int }

// Fails if the designer's logs are over their quota, including any that this transaction has added.
// It waits for nobody, so by itself it misses other uploads that are under way.
pub fn check_usage(caller: SignedIn<Text>, edit tx: Tx) {
  quota = settings.Given<Quota>.get()
  used = row.required(tx.one<Usage>("""
    select count(*) as logs, coalesce(sum(bytes), 0)::bigint as bytes from {access.own_logs(caller)}
    """))
  if used.logs > quota.logs or used.bytes > quota.bytes {
    fail error.conflict(
      "you may keep {quota.logs} logs, of {quota.bytes} bytes in all",
      code: "over_quota",
    )
  }
}

// Every upload has to pass this after adding its log, in the same transaction. The designer's
// uploads take turns from here to their commits, so call it after the slow writes.
pub fn lock_and_check_usage(caller: SignedIn<Text>, edit tx: Tx) {
  tx.lock(caller.owner())
  check_usage(caller, edit tx)
}
