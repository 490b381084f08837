#!/usr/bin/env python3
"""Gives the built server join codes, and headers, that a simulated one can't be given."""
import json
import pathlib
import subprocess

from harness import connect, credentials, launched, serving, stop

CODE = b"platform-code-2027"
MALFORMED = [
    b"",
    b"x" * 15,
    b"x" * 201,
    b" " * 16,
    b"platform code 2027",
    b" " + CODE,
    CODE + b"\n",
    CODE + b"\t",
    CODE + b"\x7f",
    CODE + b"\xff",
    CODE + "화".encode(),
]


def files():
    return {
        path: (path.stat().st_mtime_ns, path.is_file() and path.read_bytes())
        for path in pathlib.Path().rglob("*")
    }


def check_malformed_codes():
    before = files()
    for code in MALFORMED:
        with launched(code, log=subprocess.PIPE) as server:
            output, log = server.communicate(timeout=30)
        assert server.returncode == 2 and not output and b"JOIN_CODE" in log, (code, log)
        assert not code.strip() or code.strip() not in log, log
        assert files() == before, f"{code} changed the data"


def join_with(codes):
    """Sends a Join-Code line for each of the codes, and returns the status and the error."""
    body = json.dumps(credentials("mina")).encode()
    connection = connect()
    connection.putrequest("POST", "/join")
    connection.putheader("content-type", "application/json")
    connection.putheader("content-length", len(body))
    for code in codes:
        connection.putheader("Join-Code", code)
    connection.endheaders(body)
    reply = connection.getresponse()
    return reply.status, json.load(reply).get("error")


def check_odd_headers():
    with serving(code=CODE, log=subprocess.PIPE) as server:
        for codes in [[], [CODE + b"\xff"], [CODE, b"wrong"], [b"wrong", CODE], [CODE, CODE]]:
            assert join_with(codes) == (403, "bad_join_code"), codes
        assert join_with([CODE]) == (200, None)

        output, log = stop(server)
        assert CODE not in output + log


check_malformed_codes()
check_odd_headers()
assert files(), "nothing was saved"
check_malformed_codes()
