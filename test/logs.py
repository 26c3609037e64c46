"""Builds the logs that the scripts in this folder upload."""
from service import encode

MAX_BYTES = 16 << 20


def event(kind, **fields):
    """An event for `one_channel_log`. A field that's None is left out."""
    given = {name: value for name, value in fields.items() if value is not None}
    return {"channel": "a", "event": kind, **given}


def one_channel_log(revision, events, **channel_fields):
    """A log of the design "ring". Its channel has the largest buffer, unless it's given another."""
    channel = {"name": "a", "from": "x", "to": "y", "buffer": 1_000_000, **channel_fields}
    return encode({"design": "ring", "revision": revision, "channels": [channel], "events": events})
