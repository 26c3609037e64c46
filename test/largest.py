#!/usr/bin/env python3
"""Sends the largest logs that the limits allow through each route of the built server."""
import concurrent.futures
import csv
import io
import random

from logs import MAX_BYTES, event, one_channel_log
from service import call, encode, findings_of, get, running, sign_up, upload

MAX_CHANNELS = 5000
BATCH = 32
MAX_TIME = 999_999_999_999_999


def widest_log(revision, ring_size, name_size=100):
    """The most channels, with the longest names, each with every kind of finding."""
    names = [f"{at:04}".ljust(name_size, '"') for at in range(MAX_CHANNELS)]
    channels = [{"name": name, "from": "x", "to": "x", "buffer": 1} for name in names]
    events = []
    for at, name in enumerate(names):
        wait = {"channel": name, "event": "wait", "on": names[at - at % ring_size + (at + 1) % ring_size]}
        send = {"channel": name, "event": "send", "held": -(2**63)}
        give_back = {"channel": name, "event": "return"}
        events += [give_back, wait, send, give_back, send, send, wait]
    events = [{**each, "time": MAX_TIME - len(events) + at} for at, each in enumerate(events)]
    log = {"design": "wide".ljust(100, '"'), "revision": revision.ljust(100, '"'), "deadline": 0}
    return encode({**log, "channels": channels, "events": events})


def audited(revision, events, **channel_fields):
    return findings_of(upload(one_channel_log(revision, events, **channel_fields)))


def check_longest():
    """As many sends as fit, of which the last 1,000 are refused."""
    count = (MAX_BYTES - 200) // (len(encode(event("send"))) + 1)
    events = [event("send")] * count
    body, *others = [one_channel_log(f"r{at}", events, buffer=count - 1000).ljust(MAX_BYTES) for at in range(5)]

    log = upload(body)
    assert log["event_count"] == count
    found = findings_of(log)
    assert found == [("leak", 1, count - 1000), ("refused_send", count - 999, 1000)], found
    assert call("GET", f"/logs/{log['id']}/source") == body

    with concurrent.futures.ThreadPoolExecutor(4) as pool:
        logs = list(pool.map(upload, others))
    assert [log["finding_count"] for log in logs] == [2] * 4


def sent_then_returned(sent, returned):
    """The events of flits that are all sent before any comes back. A name may be None."""
    return [event("send", flit=flit) for flit in sent] + [event("return", flit=flit) for flit in returned]


def check_flits():
    """Whatever the order of the returns, none has to search the credits in flight."""
    names = [f"f{number}" for number in range(1, 100_001)]
    newest_first = [name for name in reversed(names) if name != "f70000"]
    assert audited("newest first", sent_then_returned(names, newest_first)) == [("leak", 70_000, 1)]

    count = 175_000
    names = [f"{number:x}" for number in range(count)]
    shuffled = random.Random(1).sample(names[1:], count - 1)
    assert audited("shuffled", sent_then_returned(names, shuffled)) == [("leak", 1, 1)]

    events = sent_then_returned(["p"] * count, ["p", None] * (count // 2 - 1))
    assert audited("one name", events) == [("leak", count - 1, 2)]

    events = sent_then_returned(names, ["x"] * count)
    assert audited("no match", events) == [("leak", 1, count), ("refused_return", count + 1, count)]

    names = [f"{number:x}" for number in range(2 * count)]
    assert audited("all out", sent_then_returned(names, [])) == [("leak", 1, 2 * count)]


def check_saved_up():
    """A return takes time for the credits that it gives back, and a refused one doesn't count them."""
    events = [event("send")] * 300_000 + [event("return", credits=299_999)]
    assert audited("all but one", events) == [("leak", 300_000, 1)]

    count = 325_000
    events = [event("send", flit="p", time=0)] * count + [event("return", credits=count, flit="p", time=1)]
    assert audited("all late", events, deadline=0) == [("late", count + 1, count)]

    count = 162_000
    for revision, flit in [("too many", None), ("too many of a flit", "p")]:
        events = [event("send", flit=flit)] * count + [event("return", credits=count + 1, flit=flit)] * count
        assert audited(revision, events) == [("leak", 1, count), ("refused_return", count + 1, count)]


def check_widest():
    ring = upload(widest_log("r1", ring_size=MAX_CHANNELS))
    assert ring["finding_count"] == 6 * MAX_CHANNELS + 1
    [cycle] = get(f"/logs/{ring['id']}/findings?kind=cycle")["items"]
    assert len(cycle["channels"]) == MAX_CHANNELS

    loops = upload(widest_log("r2", ring_size=1))
    assert loops["finding_count"] == 7 * MAX_CHANNELS
    changes = get(f"/logs/{loops['id']}/comparison")["findings"]
    sizes = {group: len(findings) for group, findings in changes.items()}
    assert sizes == {"new": MAX_CHANNELS, "gone": 1, "remaining": 6 * MAX_CHANNELS}, sizes

    sheet = call("GET", f"/logs/{loops['id']}/findings.csv").decode("utf-8-sig")
    assert len(list(csv.reader(io.StringIO(sheet)))) == 1 + 7 * MAX_CHANNELS
    call("DELETE", f"/logs/{loops['id']}", status=204)


def check_batch():
    """A night's runs, sent at once by one designer, each with as many findings as a log can have."""
    bodies = [widest_log(f"run {at}", ring_size=1, name_size=4) for at in range(BATCH)]
    with concurrent.futures.ThreadPoolExecutor(BATCH) as pool:
        logs = list(pool.map(upload, bodies))
    assert [log["finding_count"] for log in logs] == [7 * MAX_CHANNELS] * BATCH


def check_malformed():
    """Millions of bad events get a 400, and don't run the request out of memory or time."""
    start = b'{"design":"d","revision":"r","channels":[],"events":['
    call("POST", "/logs", start + b"{}," * ((MAX_BYTES - 100) // 3) + b"{}]}", 400)


with running():
    sign_up("ann")
    check_longest()
    check_flits()
    check_saved_up()
    check_widest()
    check_batch()
    check_malformed()
