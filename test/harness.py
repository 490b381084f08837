"""Starts the built server and calls it. This has no #! line, so it isn't run as a test."""
import contextlib
import http.client
import json
import os
import subprocess
import time
import urllib.request

JOIN_CODE = b"c" * 200  # the longest that's allowed


@contextlib.contextmanager
def launched(code=JOIN_CODE, data=None, log=None):
    """Runs the program, and kills it if it's still running at the end. `log` is its stderr."""
    env = {**os.environb, b"JOIN_CODE": code}
    if data:
        env[b"DATA"] = data.encode()
    server = subprocess.Popen([os.environ["PROGRAM"]], env=env, stdout=subprocess.PIPE, stderr=log)
    try:
        yield server
    finally:
        server.kill()
        server.wait()


@contextlib.contextmanager
def serving(**settings):
    """Does the same, and waits until the server is listening."""
    began = time.monotonic()
    with launched(**settings) as server:
        assert server.stdout.readline(), "the server didn't start"
        print(f"{time.monotonic() - began:6.2f} s  start")
        yield server


def stop(server):
    """Asks the server to stop. Returns the rest of its output, and its log if that's a pipe."""
    server.terminate()
    output, log = server.communicate(timeout=30)
    assert server.returncode == 0, "the server didn't stop cleanly"
    return output, log


def call(token, method, path, body=None, headers=None):
    """Returns the reply's JSON, or raises urllib's HTTPError if the request is refused."""
    data = None if body is None else json.dumps(body, separators=(",", ":")).encode()
    headers = {"content-type": "application/json", **(headers or {})}
    if token:
        headers["authorization"] = f"Bearer {token}"
    began = time.monotonic()
    request = urllib.request.Request(os.environ["URL"] + path, data, headers, method=method)
    with urllib.request.urlopen(request, timeout=120) as reply:
        answer = reply.read()
    print(f"{time.monotonic() - began:6.2f} s  {method} {path}, {len(data or b'')} bytes")
    return json.loads(answer) if answer else None


def connect():
    """Opens a connection, for a test that needs more control than `call` gives."""
    return http.client.HTTPConnection(os.environ["URL"].removeprefix("http://"), timeout=120)


def credentials(name):
    """The members in the saved data have these passwords too."""
    return {"name": name, "password": f"{name} password"}


def join(name):
    return call(None, "POST", "/join", credentials(name), {"join-code": JOIN_CODE})["token"]


def log_in(name):
    return call(None, "POST", "/login", credentials(name))["token"]


def submitted(token, episode, limits):
    """Submits one episode, and returns its path."""
    batch = call(token, "POST", "/batches", {"limits": limits, "episodes": [episode]})
    return "/episodes/" + batch["episodes"][0]["id"]
