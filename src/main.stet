// The credit flow path auditor: an HTTP API on Postgres. Any number of copies can share the
// database. NOTES.md lists the rules that must always hold.

import cores
import settings
import system
import tasks
import server/account
import server/config
import server/db { Db }
import server/http
import server/members_sql
import server/session { Sessions }
import server/session_sql
import ./accounts
import ./database
import ./exports
import ./logs
import ./queries
import ./quota
import ./revisions
import ./sharing
import ./uploads

fn add_routes(edit router: http.Router<Text>) {
  accounts.add_routes(edit router)
  uploads.add_routes(edit router)
  logs.add_routes(edit router)
  revisions.add_routes(edit router)
  exports.add_routes(edit router)
  sharing.add_routes(edit router)
  router.health("/healthz", can_reach_database)
}

// The pool keeps connections back from transactions, so this doesn't wait behind uploads.
fn can_reach_database() -> Bool {
  _ = tasks.limit_waits(3s, () => db.one<Int>("select 1")) catch _ { return false }
  true
}

// HOSTS lists the names that the server answers to, and DATABASE_URL names the database.
fn main() {
  system.private_file_modes()
  host = settings.host("HOST") else "127.0.0.1"
  port = settings.port("PORT") else 8080
  designer_quota = quota.from_settings()
  http_config = http.Config { max_body: 65_536 }

  // Check the settings first, since a migration can't be undone.
  http_config.validate(host)
  session.bearer_only()
  account.reserve_hash_memory()

  // A large upload is too slow to run again after each conflict, as a serializable one would be. So
  // a write has to lock whatever it checks, or leave the check to a constraint.
  var opened =
    db.open_from_settings(db.all_read_committed(), plain: db.plain_of<database.Migrations>)
  opened.migrate<database.Migrations>()

  cores.each(config.core_count(port), _ => {
    with Db = opened,
        Sessions = session_sql.in_db(),
        settings.Given = settings.give(designer_quota) {
      http.serve(
        host,
        port,
        http_config,
        request => members_sql.identify_caller(request, database.accounts),
        http.json_errors,
        add_routes,
        order: queries.Strict {},
      )
    }
  })
}
