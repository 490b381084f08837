#!/usr/bin/env python3
"""Runs the built server on data that earlier releases wrote.

In each folder, `dev` has submitted episodes of `mina`'s, at limits of 1000 and 300. This isn't a
scene, since those can't check a real password.
"""
import contextlib
import pathlib
import shutil

from harness import call, log_in, serving

OLD_CUTS = [[900], [900], [900, 1500, 2500]]
OLD_MANIFEST = {
    "slices": [
        {
            "top": top,
            "height": height,
            "crops": [{"old_slice": 0, "source_y": top, "target_y": 0, "height": height}],
        }
        for top, height in [(0, 900), (900, 600)]
    ],
    "comments": [],
}


def check_cuts_on_seams(dev, artist):
    """Each of the three has the panels 0-550, 650-900 and 900-1500, and the first is accepted.

    The third also has the panel 1500-3000, whose cut is approved.
    """
    listed = call(dev, "GET", "/episodes")["episodes"]
    assert [episode["status"] for episode in listed] == ["accepted", "ready", "ready"]
    accepted, ready, approved = paths = [f"/episodes/{episode['id']}" for episode in listed]

    def cuts():
        return [call(dev, "GET", path)["cuts"] for path in paths]

    assert cuts() == OLD_CUTS
    assert [call(dev, "GET", path)["pinned"] for path in paths] == [[], [], []]
    assert [call(dev, "GET", path)["limits"]["balloon_margin"] for path in paths] == [0, 0, 0]
    assert call(dev, "GET", accepted + "/manifest") == OLD_MANIFEST
    assert call(artist, "GET", approved + "/review")["cuts"] == [
        {"row": 2500, "is_approved": True, "is_pinned": False, "old_slice": 0, "old_y": 2500}
    ]

    # Neither approving nor accepting plans an episode again.
    call(artist, "POST", approved + "/approvals", {"cuts": [2500]})
    call(dev, "POST", approved + "/accept")
    assert call(dev, "POST", accepted + "/accept") == OLD_MANIFEST
    assert cuts() == OLD_CUTS

    # Setting its protected rows does, even if they're the same as before.
    call(artist, "PUT", ready + "/protected", {"spans": []})
    [cut] = call(dev, "GET", ready)["cuts"]
    assert 550 <= cut <= 650

    call(artist, "PUT", ready + "/pinned", {"cuts": [900]})
    assert call(dev, "GET", ready)["cuts"] == [900]


def check_split_spans(dev, artist, paths):
    """Each is README.md's episode. Its cut at 1800 is approved in two, and pinned in the third."""
    split = [{"top": 1700, "bottom": 1800}, {"top": 1800, "bottom": 1900}]
    as_saved = ("ready", split, [900, 1800])

    def shown(path):
        episode = call(dev, "GET", path)
        return episode["status"], episode["protected"], episode["cuts"]

    assert [shown(path) for path in paths] == [as_saved] * 3
    untouched, approved, pinned = paths
    manifest = call(dev, "POST", untouched + "/accept")
    assert [new["top"] for new in manifest["slices"]] == [0, 900, 1800]

    # Pinning plans an episode again, but doesn't join its spans.
    assert call(dev, "GET", pinned)["pinned"] == [1800]
    call(artist, "PUT", pinned + "/pinned", {"cuts": [1800]})
    assert shown(pinned) == as_saved

    for path in [approved, pinned]:
        call(artist, "PUT", path + "/protected", {"spans": split})
        assert shown(path) == ("in_review", [{"top": 1700, "bottom": 1900}], [900, 1700])


def check_shaved_balloon(dev, artist, path):
    """It has the balloons 100-700 and 738-1400, with a margin of 20."""
    assert call(dev, "GET", path)["cuts"] == [738]
    call(artist, "PUT", path + "/pinned", {"cuts": []})
    assert call(dev, "GET", path)["cuts"] == [719]


def check_email_name(dev):
    name = "mina@example.com"
    blank = {"slice_heights": [500], "panels": [], "balloons": [], "comments": []}
    batch = {
        "limits": {"max_height": 1000, "min_height": 300},
        "episodes": [{"title": "2화", "artist": name, **blank}],
    }
    submitted = call(dev, "POST", "/batches", batch)["episodes"]
    assert call(log_in(name), "GET", "/episodes")["episodes"] == submitted


@contextlib.contextmanager
def team_from(folder):
    """Serves a copy of the folder, since opening saved data may upgrade it."""
    shutil.copytree(pathlib.Path(__file__).with_name(folder), folder)
    with serving(data=folder):
        yield log_in("dev"), log_in("mina")


def main():
    # This is from the last release that took a seam for blank space.
    with team_from("before_seams") as (dev, artist):
        check_cuts_on_seams(dev, artist)

    # This is from the last one that didn't join protected spans. `mina@example.com` is a member.
    with team_from("before_joined_spans") as (dev, artist):
        paths = [f"/episodes/{it['id']}" for it in call(dev, "GET", "/episodes")["episodes"]]
        check_split_spans(dev, artist, paths[:3])
        check_shaved_balloon(dev, artist, paths[3])
        check_email_name(dev)


main()
