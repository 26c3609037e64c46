#!/usr/bin/env python3
"""Sends the largest logs that the limits allow through each route of the built server."""
import concurrent.futures
import csv
import io
import random

from service import call, encode, get, running, sign_up, upload

MAX_BYTES = 16 << 20
MAX_CHANNELS = 5000
BATCH = 32
MAX_TIME = 999_999_999_999_999


def longest_log(revision):
    """One channel, and as many sends as fit. The last 1,000 or so are refused."""
    event = {"channel": "a", "event": "send"}
    count = (MAX_BYTES - 200) // (len(encode(event)) + 1)
    channel = {"name": "a", "from": "x", "to": "y", "buffer": count - 1000}
    log = {"design": "long", "revision": revision, "channels": [channel], "events": [event] * count}
    return encode(log).ljust(MAX_BYTES), count


def widest_log(revision, ring_size, name_size=100):
    """The most channels, with the longest names, each with every kind of finding."""
    names = [f"{at:04}".ljust(name_size, '"') for at in range(MAX_CHANNELS)]
    channels = [{"name": name, "from": "x", "to": "x", "buffer": 1} for name in names]
    events = []
    for at, name in enumerate(names):
        wait = {"channel": name, "event": "wait", "on": names[at - at % ring_size + (at + 1) % ring_size]}
        send = {"channel": name, "event": "send", "held": -(2**63)}
        give_back = {"channel": name, "event": "return"}
        events += [give_back, wait, send, give_back, send, send, wait]
    events = [{**event, "time": MAX_TIME - len(events) + at} for at, event in enumerate(events)]
    log = {"design": "wide".ljust(100, '"'), "revision": revision.ljust(100, '"'), "deadline": 0}
    return encode({**log, "channels": channels, "events": events})


def flit_log(revision, sent, returned):
    """One channel, whose flits are all sent before any comes back. A name may be None."""
    events = [
        {"channel": "a", "event": event, **({"flit": flit} if flit else {})}
        for event, flits in [("send", sent), ("return", returned)]
        for flit in flits
    ]
    channel = {"name": "a", "from": "x", "to": "y", "buffer": 1_000_000}
    return encode({"design": "flits", "revision": revision, "channels": [channel], "events": events})


def saved_up_log(revision, sends, returns, **send_fields):
    """One channel, whose sends are all alike, and then returns that each have their own fields."""
    events = [{"channel": "a", "event": "send", **send_fields}] * sends
    events += [{"channel": "a", "event": "return", **fields} for fields in returns]
    channel = {"name": "a", "from": "x", "to": "y", "buffer": 1_000_000}
    if "time" in send_fields:
        channel["deadline"] = 0
    return encode({"design": "saved up", "revision": revision, "channels": [channel], "events": events})


def findings_of(log):
    return [(f["kind"], f["event"], f["count"]) for f in get(f"/logs/{log['id']}/findings")["items"]]


def check_longest():
    body, count = longest_log("r0")
    log = upload(body)
    assert log["event_count"] == count
    found = findings_of(log)
    assert found == [("leak", 1, count - 1000), ("refused_send", count - 999, 1000)], found
    assert call("GET", f"/logs/{log['id']}/source") == body

    with concurrent.futures.ThreadPoolExecutor(4) as pool:
        logs = list(pool.map(lambda at: upload(longest_log(f"r{at}")[0]), range(1, 5)))
    assert [log["finding_count"] for log in logs] == [2] * 4


def check_flits():
    """Whatever the order of the returns, none has to search the credits in flight."""
    names = [f"f{number}" for number in range(1, 100_001)]
    log = upload(flit_log("newest first", names, [name for name in reversed(names) if name != "f70000"]))
    assert findings_of(log) == [("leak", 70_000, 1)]

    count = 175_000
    names = [f"{number:x}" for number in range(count)]
    shuffled = random.Random(1).sample(names[1:], count - 1)
    assert findings_of(upload(flit_log("shuffled", names, shuffled))) == [("leak", 1, 1)]

    log = upload(flit_log("one name", ["p"] * count, ["p", None] * (count // 2 - 1)))
    assert findings_of(log) == [("leak", count - 1, 2)]

    log = upload(flit_log("no match", names, ["x"] * count))
    assert findings_of(log) == [("leak", 1, count), ("refused_return", count + 1, count)]

    names = [f"{number:x}" for number in range(2 * count)]
    assert findings_of(upload(flit_log("all out", names, []))) == [("leak", 1, 2 * count)]


def check_saved_up():
    """A return takes time for the credits that it gives back, and a refused one doesn't count them."""
    log = upload(saved_up_log("all but one", 300_000, [{"credits": 299_999}]))
    assert findings_of(log) == [("leak", 300_000, 1)]

    count = 325_000
    log = upload(saved_up_log("all late", count, [{"credits": count, "flit": "p", "time": 1}], flit="p", time=0))
    assert findings_of(log) == [("late", count + 1, count)]

    count = 162_000
    for revision, flit in [("too many", {}), ("too many of a flit", {"flit": "p"})]:
        log = upload(saved_up_log(revision, count, [{"credits": count + 1, **flit}] * count, **flit))
        assert findings_of(log) == [("leak", 1, count), ("refused_return", count + 1, count)]


def check_widest():
    ring = upload(widest_log("r1", ring_size=MAX_CHANNELS))
    assert ring["finding_count"] == 6 * MAX_CHANNELS + 1
    [cycle] = get(f"/logs/{ring['id']}/findings?kind=cycle")["items"]
    assert len(cycle["channels"]) == MAX_CHANNELS

    loops = upload(widest_log("r2", ring_size=1))
    assert loops["finding_count"] == 7 * MAX_CHANNELS
    changes = get(f"/logs/{loops['id']}/comparison")["findings"]
    sizes = {group: len(findings) for group, findings in changes.items()}
    assert sizes == {"new": MAX_CHANNELS, "gone": 1, "remaining": 6 * MAX_CHANNELS}, sizes

    sheet = call("GET", f"/logs/{loops['id']}/findings.csv").decode("utf-8-sig")
    assert len(list(csv.reader(io.StringIO(sheet)))) == 1 + 7 * MAX_CHANNELS
    call("DELETE", f"/logs/{loops['id']}", status=204)


def check_batch():
    """A night's runs, sent at once by one designer, each with as many findings as a log can have."""
    bodies = [widest_log(f"run {at}", ring_size=1, name_size=4) for at in range(BATCH)]
    with concurrent.futures.ThreadPoolExecutor(BATCH) as pool:
        logs = list(pool.map(upload, bodies))
    assert [log["finding_count"] for log in logs] == [7 * MAX_CHANNELS] * BATCH


def check_malformed():
    """Millions of bad events get a 400, and don't run the request out of memory or time."""
    start = b'{"design":"d","revision":"r","channels":[],"events":['
    call("POST", "/logs", start + b"{}," * ((MAX_BYTES - 100) // 3) + b"{}]}", 400)


with running():
    sign_up("ann")
    check_longest()
    check_flits()
    check_saved_up()
    check_widest()
    check_batch()
    check_malformed()
