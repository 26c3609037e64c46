#!/usr/bin/env python3
"""Checks that a request's work doesn't grow with what other designers have stored."""
import os
import shutil
import subprocess
import time

from logs import event, one_channel_log
from service import call, encode, running, sign_up, skip, upload

OTHER_LOGS = 20_000


def sql(statements):
    command = ["psql", "-qAtX", "-v", "ON_ERROR_STOP=1", "-c", statements, os.environ["DATABASE_URL"]]
    return subprocess.run(command, check=True, stdout=subprocess.PIPE, text=True).stdout.strip()


def add_other_designers():
    sql(f"""
        insert into st_member (id, name, stamp) select 'm' || n, 'm' || n, '0' from generate_series(0, 99) n;
        insert into log (
          owner_id, design, revision, bytes, event_count, finding_count,
          credits_total, credits_held, credits_in_flight)
        select 'm' || n % 100, 'ring', n, 0, 1, 1, 1, 0, 1 from generate_series(1, {OTHER_LOGS}) n;
        insert into log_source select id, '' from log where bytes = 0;
        insert into finding select id, 0, 'leak', array['a'], 1, 1, '' from log where bytes = 0;
        insert into reviewer select id, 'm' || id % 97 from log where bytes = 0
        """)
    sql("analyze")


def rows_read():
    """Postgres only has all of a connection's counts once it has closed."""
    others = """
        select count(*) from pg_stat_activity
        where datname = current_database() and backend_type = 'client backend' and pid <> pg_backend_pid()
        """
    while sql(others) != "0":
        time.sleep(0.05)
    return int(sql("""
        select (select sum(seq_tup_read) from pg_stat_user_tables)
          + (select sum(idx_tup_read) from pg_stat_user_indexes)
        """))


def expect_little_work(method, path, body=None, status=200):
    before = rows_read()
    with running():
        call(method, path, body, status)
    read = rows_read() - before
    assert read < OTHER_LOGS / 10, f"{method} {path} read {read} rows"


if not shutil.which("psql"):
    skip("psql isn't installed")

first, second, third = [one_channel_log(revision, [event("send")], buffer=1) for revision in ["r1", "r2", "r3"]]
with running():
    sign_up("bo")
    sign_up("ann")
    upload(first)
    log = f"/logs/{upload(second)['id']}"
add_other_designers()

expect_little_work("POST", "/logs", third, 201)
expect_little_work("POST", f"{log}/reviewers", encode({"name": "bo"}), 204)
for part in ["", "/source", "/findings", "/findings?kind=leak", "/findings.csv", "/comparison", "/reviewers"]:
    expect_little_work("GET", log + part)
for query in ["", "?flagged=true", "?flagged=false", "?design=ring", "?limit=1"]:
    expect_little_work("GET", "/logs" + query)
expect_little_work("DELETE", f"{log}/reviewers/bo", status=204)
expect_little_work("DELETE", log, status=204)
