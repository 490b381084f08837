#!/usr/bin/env python3
"""Runs the largest inputs through every route of the built server, and across a kill."""
import itertools
import statistics
import time

from harness import call, connect, join, serving, stop, submitted
from samples import HEIGHT, LIMITS, OLD_HEIGHT, bands, episode

KEYED = {"idempotency-key": "accept"}
PINS = list(range(20, HEIGHT, 500))


def check_manifest(manifest, sent, protected):
    heights = [new["height"] for new in manifest["slices"]]
    edges = [0, *itertools.accumulate(heights)]
    assert edges[-1] == HEIGHT and max(heights) <= LIMITS["max_height"]

    cuts = set(edges)
    assert cuts.issuperset(PINS)
    for span in sent["balloons"] + protected:
        assert cuts.isdisjoint(range(span["top"] + 1, span["bottom"]))

    rows = []
    for top, new in zip(edges, manifest["slices"]):
        for crop in new["crops"]:
            assert top + crop["target_y"] == len(rows)
            first = crop["old_slice"] * OLD_HEIGHT + crop["source_y"]
            rows.extend(range(first, first + crop["height"]))
    assert rows == list(range(HEIGHT))

    before = [(c["id"], c["x"], c["slice"] * OLD_HEIGHT + c["y"]) for c in sent["comments"]]
    assert [(c["id"], c["x"], edges[c["slice"]] + c["y"]) for c in manifest["comments"]] == before


def review(artist, path, protected):
    call(artist, "PUT", path + "/protected", {"spans": protected})
    call(artist, "PUT", path + "/pinned", {"cuts": PINS[::-1]})
    cuts = [cut["row"] for cut in call(artist, "GET", path + "/review")["cuts"]]
    call(artist, "POST", path + "/approvals", {"cuts": cuts})


def cuts_with_margin(dev, artist, sent, protected, margin):
    limits = {**LIMITS, "balloon_margin": margin}
    path = submitted(dev, sent, limits)
    review(artist, path, protected)
    shown = call(dev, "GET", path)
    check_manifest(call(dev, "POST", path + "/accept", {"cuts": shown["cuts"]}), sent, protected)
    assert shown["limits"] == limits
    return set(shown["cuts"])


def check_margins(dev, artist, sent, protected):
    # A balloon with 5 rows on each side exactly fills a slice, so a wider margin gets that much too.
    for margin in [5, 200]:
        cuts = cuts_with_margin(dev, artist, sent, protected, margin)
        for balloon in sent["balloons"]:
            assert cuts.isdisjoint(range(balloon["top"] - 4, balloon["bottom"] + 5))


def check_blank_strip(dev, artist):
    sent = {**episode(0), "slice_heights": [HEIGHT], "panels": [], "balloons": []}
    limits = {"max_height": 100, "min_height": 100}
    path = submitted(dev, sent, limits)

    call(artist, "PUT", path + "/protected", {"spans": bands(0, 500)[::-1]})
    assert call(dev, "GET", path)["protected"] == [{"top": 0, "bottom": HEIGHT}]
    call(artist, "PUT", path + "/protected", {"spans": []})

    manifest = call(dev, "POST", path + "/accept", {"cuts": list(range(100, HEIGHT, 100))})
    assert len(manifest["slices"]) == 10_000


def check_hidden(stranger, method, path):
    """Refusing someone else's episode takes about as long as refusing one that doesn't exist."""
    connection = connect()

    def time_to_refuse(target):
        began = time.monotonic()
        connection.request(method, target, headers={"authorization": f"Bearer {stranger}"})
        reply = connection.getresponse()
        assert reply.read() and reply.status == 404
        return time.monotonic() - began

    ratio = statistics.median(time_to_refuse(path) / time_to_refuse(path + "0") for _ in range(200))
    assert ratio < 2, f"{method} takes {ratio:.1f} times as long"


def main():
    with serving():
        dev, artist = join("dev"), join("mina")

        # The first episode is at every limit, and the batch comes close to the limit on a body.
        largest = episode(50_000)
        with_gutters = {**episode(0), "slice_heights": [HEIGHT]}
        with_seams = {**with_gutters, "panels": bands(0, 500)}
        rest = [with_gutters] * 49 + [with_seams] * 50
        batch = call(dev, "POST", "/batches", {"limits": LIMITS, "episodes": [largest, *rest]})
        path = "/episodes/" + batch["episodes"][0]["id"]
        assert len(call(artist, "GET", "/episodes?status=in_review")["episodes"]) == 100

        protected = bands(200, 60)
        review(artist, path, protected)
        manifest = call(dev, "POST", path + "/accept", headers=KEYED)
        check_manifest(manifest, largest, protected)
        assert call(dev, "POST", path + "/accept", headers=KEYED) == manifest

        check_margins(dev, artist, largest, protected)
        check_blank_strip(dev, artist)

        # Nobody has to wait for their allowance in reviewing the rest.
        for listed in batch["episodes"][1:]:
            review(artist, f"/episodes/{listed['id']}", protected)
            call(dev, "POST", f"/episodes/{listed['id']}/accept")

    # The first server has been killed, with no chance to save anything more.
    with serving() as server:
        shown = call(dev, "GET", path)
        assert shown["status"] == "accepted" and shown["pinned"] == PINS
        assert call(dev, "GET", path + "/manifest") == manifest
        assert call(dev, "POST", path + "/accept", headers=KEYED) == manifest

        stranger = join("stranger")
        check_hidden(stranger, "GET", path)
        check_hidden(stranger, "DELETE", path)
        call(dev, "DELETE", path)

        stop(server)


main()
