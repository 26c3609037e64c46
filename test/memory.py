#!/usr/bin/env python3
"""Sends more large logs at once than fit in the built server's memory."""
import concurrent.futures
import json
import os
import random
import socket
import time

import service
from logs import MAX_BYTES, event, one_channel_log
from service import call, encode, findings_of, get, running, send, sign_up, upload

SENDS = 350_000

# The revision of a log that `revisions` has yet to number.
UNNUMBERED = "@@"


def named_sends(count):
    return one_channel_log(UNNUMBERED, [event("send", flit=str(at)) for at in range(count)])


def refused_sends(count):
    return one_channel_log(UNNUMBERED, [event("send")] * count, buffer=1)


def many_findings(count):
    """For its size, this takes the most memory."""
    names = [f"{at:x}" for at in range(count)]
    steps = [{"event": "return", "held": 9}, {"event": "wait"}, {"event": "send"}, {"event": "send"}, {"event": "wait"}]
    events = [
        {"channel": name, **step, **({"on": name} if step["event"] == "wait" else {})}
        for name in names
        for step in steps
    ]
    channels = [{"name": name, "from": "x", "to": "x", "buffer": 1} for name in names]
    return encode({"design": "ring", "revision": UNNUMBERED, "channels": channels, "events": events})


def padded(size):
    """This takes more memory to save than to audit."""
    return one_channel_log(UNNUMBERED, []).ljust(size)


def revisions(logs):
    """Gives each log its own revision, since a designer can't upload the same one twice.

    Encoding every copy of a large log would be slow, so this patches the bytes. The number is as
    wide as what it replaces, so a log that's at the limit on size stays within it.
    """
    return [log.replace(UNNUMBERED.encode(), b"%02d" % at, 1) for at, log in enumerate(logs)]


def send_at_once(bodies):
    """Returns each upload's status and content. The server stays healthy meanwhile."""
    with concurrent.futures.ThreadPoolExecutor(len(bodies)) as pool:
        uploads = [pool.submit(send, "POST", "/logs", body) for body in bodies]
        while not all(each.done() for each in uploads):
            assert call("GET", "/healthz") == b"ok"
            time.sleep(0.5)
    return [each.result() for each in uploads]


def expect_saved_or_turned_away(bodies):
    """Returns the bodies that were turned away."""
    replies = send_at_once(bodies)
    assert all(status in (201, 503) for status, _ in replies), replies

    saved = {json.loads(content)["id"]: body for body, (status, content) in zip(bodies, replies) if status == 201}
    assert {log["id"] for log in get("/logs")["items"]} == set(saved)
    for log_id, body in saved.items():
        assert call("GET", f"/logs/{log_id}/source") == body
    return [body for body, (status, _) in zip(bodies, replies) if status == 503]


def check_nightly_regression():
    log = named_sends(SENDS)
    sign_up("ann")
    for status, content in send_at_once(revisions([log] * 8)):
        assert status == 201, content
        assert findings_of(json.loads(content)) == [("leak", 1, SENDS)]

    sign_up("bo")
    for body in expect_saved_or_turned_away(revisions([log] * 32)):
        upload(body)


def check_mixed_batch(largest):
    """Logs of every shape and size take turns, and none is turned away."""
    rng = random.Random(1)
    smaller = [shape(rng.randint(1, most // 4)) for shape, most in SHAPES for _ in range(4)]
    logs = largest * 2 + smaller
    rng.shuffle(logs)
    sign_up("cy")
    assert expect_saved_or_turned_away(revisions(logs)) == []


def check_slow_sender(largest):
    """An upload that's still arriving doesn't hold up the others."""
    sign_up("di")
    head = (
        f"POST /logs HTTP/1.1\r\nhost: localhost\r\nauthorization: Bearer {service.token}\r\n"
        f"content-length: {MAX_BYTES}\r\n\r\n"
    )
    with socket.create_connection(("127.0.0.1", int(os.environ["PORT"]))) as slow:
        slow.sendall(head.encode() + b" " * (1 << 20))
        upload(largest[0])


def check_no_room(largest):
    """Wherever an upload runs out of memory, it gets 503 and leaves nothing behind."""
    sign_up("ed")
    too_large = revisions(log for log in largest if len(log) > 16_000_000)
    for body in too_large:
        call("POST", "/logs", body, 503)
    assert get("/logs")["items"] == []
    upload(revisions([named_sends(10)])[0])


SHAPES = [(named_sends, SENDS), (refused_sends, 541_000), (many_findings, 5_000), (padded, MAX_BYTES)]
LARGEST = [shape(most) for shape, most in SHAPES]

with running(STET_MEMORY="1GiB"):
    check_nightly_regression()
    check_mixed_batch(LARGEST)
    check_slow_sender(LARGEST)

with running(STET_MEMORY="96MiB"):
    check_no_room(LARGEST)
