// The tables, and the accounts that are kept in them.
import server/db
import server/idempotency_sql
import server/members_sql
import server/session_sql

pub const accounts = members_sql.Accounts {}

pub type Migrations {}

// At startup the server runs any of these that it hasn't run before. To change a table, add a step
// at the end, and never edit one that has run.
pub Migrations is db.Schema {
  steps = [
    db.app_id("9357349e018f81ce"),
    idempotency_sql.create_table,
    session_sql.create_table,
    members_sql.create_table,
    db.step(
      "create_log",
      """
        create table log (
          id bigserial primary key,
          owner_id text not null references st_member on delete cascade,
          design text not null,
          revision text not null,
          uploaded_at timestamptz not null default now(),
          bytes bigint not null,
          event_count bigint not null,
          finding_count bigint not null,
          credits_total bigint not null,
          credits_held bigint not null check (credits_held >= 0),
          credits_in_flight bigint not null check (credits_in_flight >= 0),
          constraint credits_balance check (credits_held + credits_in_flight = credits_total),
          constraint one_log_per_revision unique (owner_id, design, revision));
        create index log_by_owner on log (owner_id, id);
        create table log_source (
          log_id bigint primary key references log on delete cascade,
          body bytea not null);
        create table finding (
          log_id bigint not null references log on delete cascade,
          position bigint not null,
          kind text not null,
          channels text[] not null,
          event bigint not null,
          count bigint,
          detail text not null,
          primary key (log_id, position))
        """,
    ),
    db.step(
      "create_reviewer",
      """
        create table reviewer (
          log_id bigint not null references log on delete cascade,
          member_id text not null references st_member on delete cascade,
          primary key (log_id, member_id));
        create index reviewer_by_member on reviewer (member_id, log_id)
        """,
    ),
  ]
}
