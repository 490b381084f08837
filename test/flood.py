#!/usr/bin/env python3
"""Floods the built server with each step of a review, while another member goes on working."""
import time
import urllib.error

from harness import call, join, serving, stop, submitted
from samples import LIMITS, episode


def check_flood(method, route, body, others_go_on):
    """Each step saves the whole episode, so a member has to wait after 128 MB and 2 MB a second."""
    name = "flooder_" + route
    member = join(name)
    comments = [{"id": f"{i:064}", "slice": 0, "x": 0, "y": 0} for i in range(50_000)]
    sent = {**episode(0), "artist": name, "panels": [], "comments": comments}
    path = f"{submitted(member, sent, LIMITS)}/{route}"

    began, saved = time.monotonic(), 0
    for _ in range(100):
        try:
            call(member, method, path, body)
        except urllib.error.HTTPError as refusal:
            assert refusal.code == 429
            others_go_on()
            time.sleep(int(refusal.headers["retry-after"]))
            call(member, method, path, body)
            return
        saved += 64 * len(comments)
        assert saved <= 128e6 + 2e6 * (time.monotonic() - began), f"{route} saved {saved} bytes"


def main():
    with serving() as server:
        dev = join("dev")
        sent = {**episode(50_000), "artist": "dev", "panels": []}
        path = submitted(dev, sent, LIMITS)

        for step in [
            ("POST", "approvals", {"cuts": []}),
            ("PUT", "protected", {"spans": []}),
            ("PUT", "pinned", {"cuts": []}),
            ("POST", "accept", None),
        ]:
            check_flood(*step, others_go_on=lambda: call(dev, "POST", path + "/accept"))

        stop(server)


main()
