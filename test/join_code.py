#!/usr/bin/env python3
"""Gives the built server join codes, and headers, that a simulated one can't be given."""
import http.client
import json
import os
import pathlib
import subprocess

CODE = b"platform-code-2027"
MALFORMED = [
    b"",
    b"x" * 15,
    b"x" * 201,
    b" " * 16,
    b"platform code 2027",
    b" " + CODE,
    CODE + b"\n",
    CODE + b"\t",
    CODE + b"\x7f",
    CODE + b"\xff",
    CODE + "화".encode(),
]


def launch(code):
    env = {**os.environb, b"JOIN_CODE": code}
    pipe = subprocess.PIPE
    return subprocess.Popen([os.environ["PROGRAM"]], env=env, stdout=pipe, stderr=pipe)


def files():
    return {
        path: (path.stat().st_mtime_ns, path.is_file() and path.read_bytes())
        for path in pathlib.Path().rglob("*")
    }


def check_malformed_codes():
    before = files()
    for code in MALFORMED:
        server = launch(code)
        try:
            output, log = server.communicate(timeout=30)
        finally:
            server.kill()
        assert server.returncode == 2 and not output and b"JOIN_CODE" in log, (code, log)
        assert not code.strip() or code.strip() not in log, log
        assert files() == before, f"{code} changed the data"


def join(codes):
    """Sends a Join-Code line for each of the codes, and returns the status and the error."""
    body = json.dumps({"name": "mina", "password": "a long password"}).encode()
    connection = http.client.HTTPConnection(os.environ["URL"].removeprefix("http://"), timeout=60)
    connection.putrequest("POST", "/join")
    connection.putheader("content-type", "application/json")
    connection.putheader("content-length", len(body))
    for code in codes:
        connection.putheader("Join-Code", code)
    connection.endheaders(body)
    reply = connection.getresponse()
    return reply.status, json.load(reply).get("error")


def check_odd_headers():
    server = launch(CODE)
    try:
        assert server.stdout.readline(), "the server didn't start"
        for codes in [[], [CODE + b"\xff"], [CODE, b"wrong"], [b"wrong", CODE], [CODE, CODE]]:
            assert join(codes) == (403, "bad_join_code"), codes
        assert join([CODE]) == (200, None)

        server.terminate()
        output, log = server.communicate(timeout=30)
        assert server.returncode == 0 and CODE not in output + log
    finally:
        server.kill()


check_malformed_codes()
check_odd_headers()
assert files(), "nothing was saved"
check_malformed_codes()
