#!/usr/bin/env python3
"""Sends more large logs at once than fit in the built server's memory."""
import concurrent.futures
import json
import time

from service import call, encode, get, running, send, sign_up, upload

SENDS = 350_000


def log_of(events, buffer=1_000_000):
    """A log whose revision is left for `revisions` to fill in."""
    channel = {"name": "a", "from": "x", "to": "x", "buffer": buffer}
    return encode({"design": "nightly", "revision": "@@", "channels": [channel], "events": events})


def named_sends(count):
    return log_of([{"channel": "a", "event": "send", "flit": str(at)} for at in range(count)])


def revisions(logs):
    return [log.replace(b"@@", b"%02d" % at, 1) for at, log in enumerate(logs)]


def send_at_once(bodies):
    """Returns each upload's status and content. The server stays healthy meanwhile."""
    with concurrent.futures.ThreadPoolExecutor(len(bodies)) as pool:
        uploads = [pool.submit(send, "POST", "/logs", body) for body in bodies]
        while not all(each.done() for each in uploads):
            assert call("GET", "/healthz") == b"ok"
            time.sleep(0.5)
    return [each.result() for each in uploads]


def expect_saved_or_turned_away(bodies):
    """Returns the bodies that were turned away."""
    replies = send_at_once(bodies)
    assert all(status in (201, 503) for status, _ in replies), replies

    saved = {json.loads(content)["id"]: body for body, (status, content) in zip(bodies, replies) if status == 201}
    assert {log["id"] for log in get("/logs")["items"]} == set(saved)
    for log_id, body in saved.items():
        assert call("GET", f"/logs/{log_id}/source") == body
    return [body for body, (status, _) in zip(bodies, replies) if status == 503]


def check_nightly_regression():
    log = named_sends(SENDS)
    sign_up("ann")
    for status, content in send_at_once(revisions([log] * 8)):
        assert status == 201, content
        found = get(f"/logs/{json.loads(content)['id']}/findings")["items"]
        assert [(f["kind"], f["event"], f["count"]) for f in found] == [("leak", 1, SENDS)]

    sign_up("bo")
    for body in expect_saved_or_turned_away(revisions([log] * 32)):
        upload(body)


with running(STET_MEMORY="1GiB"):
    check_nightly_regression()
