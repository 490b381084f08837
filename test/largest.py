#!/usr/bin/env python3
"""Runs the largest inputs through every route of the built server, and across a kill."""
import http.client
import itertools
import json
import os
import statistics
import subprocess
import time
import urllib.request

HEIGHT = 1_000_000
OLD_HEIGHT = 100
LIMITS = {"max_height": 100, "min_height": 30}
JOIN_CODE = "c" * 200
PINS = list(range(20, HEIGHT, 500))


def start():
    began = time.monotonic()
    env = {**os.environ, "JOIN_CODE": JOIN_CODE}
    server = subprocess.Popen([os.environ["PROGRAM"]], env=env, stdout=subprocess.PIPE)
    assert server.stdout.readline(), "the server didn't start"
    print(f"{time.monotonic() - began:6.2f} s  start")
    return server


def call(token, method, path, body=None, key=None):
    data = None if body is None else json.dumps(body, separators=(",", ":")).encode()
    headers = {"content-type": "application/json"}
    if token:
        headers["authorization"] = f"Bearer {token}"
    if path == "/join":
        headers["join-code"] = JOIN_CODE
    if key:
        headers["idempotency-key"] = key
    began = time.monotonic()
    request = urllib.request.Request(os.environ["URL"] + path, data, headers, method=method)
    with urllib.request.urlopen(request, timeout=120) as reply:
        answer = reply.read()
    print(f"{time.monotonic() - began:6.2f} s  {method} {path}, {len(data or b'')} bytes")
    return json.loads(answer) if answer else None


def join(name):
    return call(None, "POST", "/join", {"name": name, "password": "a long password"})["token"]


def bands(offset, height):
    return [{"top": top, "bottom": top + height} for top in range(offset, HEIGHT, 500)]


def episode(comment_count):
    return {
        "title": "화" * 200,
        "artist": "mina",
        "slice_heights": [OLD_HEIGHT] * (HEIGHT // OLD_HEIGHT),
        "panels": bands(0, 490),
        "balloons": bands(50, 90),
        "comments": [
            {"id": str(i), "slice": i // 5, "x": i % 7, "y": i * 37 % OLD_HEIGHT}
            for i in range(comment_count)
        ],
    }


def check_manifest(manifest, sent, protected):
    heights = [new["height"] for new in manifest["slices"]]
    edges = [0, *itertools.accumulate(heights)]
    assert edges[-1] == HEIGHT and max(heights) <= LIMITS["max_height"]

    cuts = set(edges)
    assert cuts.issuperset(PINS)
    for span in sent["balloons"] + protected:
        assert cuts.isdisjoint(range(span["top"] + 1, span["bottom"]))

    rows = []
    for top, new in zip(edges, manifest["slices"]):
        for crop in new["crops"]:
            assert top + crop["target_y"] == len(rows)
            first = crop["old_slice"] * OLD_HEIGHT + crop["source_y"]
            rows.extend(range(first, first + crop["height"]))
    assert rows == list(range(HEIGHT))

    before = [(c["id"], c["x"], c["slice"] * OLD_HEIGHT + c["y"]) for c in sent["comments"]]
    assert [(c["id"], c["x"], edges[c["slice"]] + c["y"]) for c in manifest["comments"]] == before


def review(artist, path, protected):
    call(artist, "PUT", path + "/protected", {"spans": protected})
    call(artist, "PUT", path + "/pinned", {"cuts": PINS[::-1]})
    cuts = [cut["row"] for cut in call(artist, "GET", path + "/review")["cuts"]]
    call(artist, "POST", path + "/approvals", {"cuts": cuts})


def cuts_with_margin(dev, artist, sent, protected, margin):
    limits = {**LIMITS, "balloon_margin": margin}
    batch = call(dev, "POST", "/batches", {"limits": limits, "episodes": [sent]})
    path = "/episodes/" + batch["episodes"][0]["id"]
    review(artist, path, protected)
    shown = call(dev, "GET", path)
    check_manifest(call(dev, "POST", path + "/accept", {"cuts": shown["cuts"]}), sent, protected)
    assert shown["limits"] == limits
    return set(shown["cuts"])


def check_margins(dev, artist, sent, protected):
    # A balloon with 5 rows on each side exactly fills a slice, so a wider margin gets that much too.
    for margin in [5, 200]:
        cuts = cuts_with_margin(dev, artist, sent, protected, margin)
        for balloon in sent["balloons"]:
            assert cuts.isdisjoint(range(balloon["top"] - 4, balloon["bottom"] + 5))


def check_blank_strip(dev, artist):
    sent = {**episode(0), "slice_heights": [HEIGHT], "panels": [], "balloons": []}
    limits = {"max_height": 100, "min_height": 100}
    batch = call(dev, "POST", "/batches", {"limits": limits, "episodes": [sent]})
    path = "/episodes/" + batch["episodes"][0]["id"]

    call(artist, "PUT", path + "/protected", {"spans": bands(0, 500)[::-1]})
    assert call(dev, "GET", path)["protected"] == [{"top": 0, "bottom": HEIGHT}]
    call(artist, "PUT", path + "/protected", {"spans": []})

    manifest = call(dev, "POST", path + "/accept", {"cuts": list(range(100, HEIGHT, 100))})
    assert len(manifest["slices"]) == 10_000


def check_hidden(stranger, method, path):
    """Refusing someone else's episode takes about as long as refusing one that doesn't exist."""
    connection = http.client.HTTPConnection(os.environ["URL"].removeprefix("http://"), timeout=120)

    def time_to_refuse(target):
        began = time.monotonic()
        connection.request(method, target, headers={"authorization": f"Bearer {stranger}"})
        reply = connection.getresponse()
        assert reply.read() and reply.status == 404
        return time.monotonic() - began

    ratio = statistics.median(time_to_refuse(path) / time_to_refuse(path + "0") for _ in range(200))
    assert ratio < 2, f"{method} takes {ratio:.1f} times as long"


def main():
    server = start()
    try:
        dev, artist = join("dev"), join("mina")

        # The first episode is at every limit, and the batch comes close to the limit on a body.
        largest = episode(50_000)
        with_gutters = {**episode(0), "slice_heights": [HEIGHT]}
        with_seams = {**with_gutters, "panels": bands(0, 500)}
        rest = [with_gutters] * 49 + [with_seams] * 50
        batch = call(dev, "POST", "/batches", {"limits": LIMITS, "episodes": [largest, *rest]})
        path = "/episodes/" + batch["episodes"][0]["id"]
        assert len(call(artist, "GET", "/episodes?status=in_review")["episodes"]) == 100

        protected = bands(200, 60)
        review(artist, path, protected)
        manifest = call(dev, "POST", path + "/accept", key="accept")
        check_manifest(manifest, largest, protected)
        assert call(dev, "POST", path + "/accept", key="accept") == manifest

        check_margins(dev, artist, largest, protected)
        check_blank_strip(dev, artist)

        # Nobody has to wait for their allowance in reviewing the rest.
        for listed in batch["episodes"][1:]:
            review(artist, f"/episodes/{listed['id']}", protected)
            call(dev, "POST", f"/episodes/{listed['id']}/accept")

        server.kill()
        server.wait()
        server = start()
        shown = call(dev, "GET", path)
        assert shown["status"] == "accepted" and shown["pinned"] == PINS
        assert call(dev, "GET", path + "/manifest") == manifest
        assert call(dev, "POST", path + "/accept", key="accept") == manifest

        stranger = join("stranger")
        check_hidden(stranger, "GET", path)
        check_hidden(stranger, "DELETE", path)
        call(dev, "DELETE", path)

        server.terminate()
        assert server.wait(30) == 0, "the server didn't stop cleanly"
    finally:
        server.kill()


if __name__ == "__main__":
    main()
