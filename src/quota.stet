// How much one designer may store, since anyone can sign up.
import error
import settings
import sql { Row }
import server/db { Tx }
import server/http { SignedIn }
import server/row
import ./access

pub data Quota { logs: Int, bytes: Int }

pub fn from_settings() -> Quota {
  Quota {
    logs: settings.int("QUOTA_LOGS", min: 1) else 1_000,
    bytes: settings.int("QUOTA_BYTES", min: 1) else (1 << 30),
  }
}

data Usage is Row { logs: Int, bytes: Int }

// Call this after adding a log, in the same transaction, which it fails if the log doesn't fit. The
// designer's uploads take turns from here to their commits, so call it after the slow writes.
pub fn enforce(caller: SignedIn<Text>, edit tx: Tx) {
  tx.lock(caller.owner())
  check_early(caller, edit tx)
}

// Like `enforce`, but it waits for nobody, and so misses any uploads that are under way.
pub fn check_early(caller: SignedIn<Text>, edit tx: Tx) {
  quota = settings.Given<Quota>.get()
  used = row.required(tx.one<Usage>("""
    select count(*) as logs, coalesce(sum(bytes), 0)::bigint as bytes from {access.own_logs(caller)}
    """))
  if used.logs > quota.logs or used.bytes > quota.bytes {
    fail error.conflict(
      "you may keep {quota.logs} logs, of {quota.bytes} bytes in all",
      code: "over_quota",
    )
  }
}
