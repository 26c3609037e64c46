"""What the scripts in this folder share: the built server, and a client that's signed in to it."""
import contextlib
import json
import os
import subprocess
import time
import urllib.error
import urllib.request

token = None


def skip(reason):
    with open(os.environ["SKIP_FILE"], "w") as file:
        file.write(reason)
    raise SystemExit(0)


def encode(value):
    return json.dumps(value, separators=(",", ":")).encode()


def send(method, path, body=None):
    """Returns the reply's status and its content."""
    headers = {"content-type": "application/json"}
    if token:
        headers["authorization"] = f"Bearer {token}"
    request = urllib.request.Request(os.environ["URL"] + path, body, headers, method=method)
    began = time.monotonic()
    try:
        reply = urllib.request.urlopen(request, timeout=120)
    except urllib.error.HTTPError as error:
        reply = error
    content = reply.read()
    print(f"{method} {path}: {reply.status}, {len(content)} bytes, {time.monotonic() - began:.2f} s")
    return reply.status, content


def call(method, path, body=None, status=200):
    got, content = send(method, path, body)
    assert got == status, content[:500]
    return content


def get(path):
    return json.loads(call("GET", path))


def upload(body):
    return json.loads(call("POST", "/logs", body, 201))


def findings_of(log):
    return [(f["kind"], f["event"], f["count"]) for f in get(f"/logs/{log['id']}/findings")["items"]]


def wait_until_up():
    for _ in range(600):
        try:
            return call("GET", "/healthz")
        except urllib.error.URLError:
            time.sleep(0.1)
    raise SystemExit("the server didn't start")


def sign_up(name):
    """Later calls are made as this account."""
    global token
    token = json.loads(call("POST", "/signup", encode({"name": name, "password": "correct horse"})))["token"]


@contextlib.contextmanager
def running(**settings):
    server = subprocess.Popen([os.environ["PROGRAM"]], env={**os.environ, **settings})
    try:
        wait_until_up()
        yield
    finally:
        server.terminate()
        server.wait()
