// The tables, and the accounts that are kept in them.
import server/db
import server/db_rules
import server/idempotency_sql
import server/members_sql
import server/session_sql

pub const accounts = members_sql.Accounts {}

pub type Migrations {}

// At startup the server runs any of these that it hasn't run before. To change a table, add a step
// at the end, and never edit one that has run.
pub Migrations is db.Schema {
  steps = [
    db.app_id("9357349e018f81ce"),
    idempotency_sql.create_table,
    session_sql.create_table,
    members_sql.create_table,
    db.step(
      "create_log",
      """
        create table log (
          id bigserial primary key,
          owner_id text not null references st_member on delete cascade,
          design text not null,
          revision text not null,
          uploaded_at timestamptz not null default now(),
          bytes bigint not null,
          event_count bigint not null,
          finding_count bigint not null,
          credits_total bigint not null,
          credits_held bigint not null check (credits_held >= 0),
          credits_in_flight bigint not null check (credits_in_flight >= 0),
          constraint credits_balance check (credits_held + credits_in_flight = credits_total),
          constraint one_log_per_revision unique (owner_id, design, revision));
        create index log_by_owner on log (owner_id, id);
        create table log_source (
          log_id bigint primary key references log on delete cascade,
          body bytea not null);
        create table finding (
          log_id bigint not null references log on delete cascade,
          position bigint not null,
          kind text not null,
          channels text[] not null,
          event bigint not null,
          count bigint,
          detail text not null,
          primary key (log_id, position))
        """,
    ),
    db.step(
      "create_reviewer",
      """
        create table reviewer (
          log_id bigint not null references log on delete cascade,
          member_id text not null references st_member on delete cascade,
          primary key (log_id, member_id));
        create index reviewer_by_member on reviewer (member_id, log_id)
        """,
    ),
    // A list of flagged logs goes by `finding_count`. So triggers copy it beside their own tally of
    // the log's findings, and the two have to agree at each commit.
    db.step(
      "create_finding_tally",
      """
        create table finding_tally (
          log_id bigint primary key references log on delete cascade,
          stated bigint not null default 0,
          saved bigint not null default 0);

        create function tally_stated() returns trigger language plpgsql as $$
          begin
            insert into finding_tally (log_id, stated) values (new.id, new.finding_count)
            on conflict (log_id) do update set stated = excluded.stated;
            return null;
          end $$;
        create trigger tally_stated after insert or update on log
          for each row execute function tally_stated();

        create function tally_saved() returns trigger language plpgsql as $$
          begin
            if tg_op <> 'DELETE' then
              insert into finding_tally (log_id, saved)
              select log_id, count(*) from added group by log_id
              on conflict (log_id) do update set saved = finding_tally.saved + excluded.saved;
            end if;
            if tg_op <> 'INSERT' then
              update finding_tally set saved = saved - gone.n
              from (select log_id, count(*) as n from removed group by log_id) gone
              where finding_tally.log_id = gone.log_id;
            end if;
            return null;
          end $$;
        create trigger tally_inserts after insert on finding
          referencing new table as added execute function tally_saved();
        create trigger tally_updates after update on finding
          referencing old table as removed new table as added execute function tally_saved();
        create trigger tally_deletes after delete on finding
          referencing old table as removed execute function tally_saved();

        insert into finding_tally (log_id, stated, saved)
        select id, finding_count, (select count(*) from finding where log_id = log.id) from log
        """,
    ).ignorable(),
    db_rules.always("log_has_its_findings", "finding_tally", "stated = saved").ignorable(),
    db.step("add_finding_time", "alter table finding add column time bigint").ignorable(),
    db.step(
      "add_log_pending",
      """
        alter table log add column credits_pending bigint not null default 0,
          add constraint pending_in_flight check (credits_pending between 0 and credits_in_flight)
        """,
    ).ignorable(),
    // An older build can't read a `late` finding, so this keeps a deploy from going back to one.
    db.step("late_findings", "select 1 as late_findings"),
  ]

  // No statement may name a table directly. That keeps them all away from `finding_tally`, which is
  // only right if nothing but its triggers writes to it.
  plain = []
}
