#!/usr/bin/env python3
"""Inspects random tangles of links that often loop, and checks each link's reason."""
import collections
import os
import random
import re

from gate import inspect, write

FOLDERS = [(), ("a",)]
FILE = ("a", "f")
NAMES = ["..", "..", ".", "a", "f", "new", "x", "x", "x", "y", "y", "y", "z"]

LEAVES = "link leaves the add-on"
LOOPS = "link loops, or passes through too many"
BROKEN = "link to nothing"


def follow(targets, link, seen, begun=()):
    """Follows a link afresh, and through missing names. Adds to the counts in `seen`.

    Returns where it ends, which may be LEAVES or LOOPS, and the names that were left unread.
    """
    if link in begun:
        return LOOPS, []

    seen["hops"] += 1
    place, names = link[:-1], targets[link].split("/")
    while names and place not in (LEAVES, LOOPS):
        name = names.pop(0)
        seen["missing"] += place not in FOLDERS
        if name == "..":
            place = place[:-1] if place else LEAVES
        elif name != ".":
            place += (name,)
            if place in targets:
                place, _ = follow(targets, place, seen, (*begun, link))
    seen["missing"] += place not in (*FOLDERS, FILE)
    return place, names


def model(targets, link):
    """The reason against a link, if there's one, and whether that's for climbing after a loop."""
    seen = collections.Counter()
    place, unread = follow(targets, link, seen)
    if place == LOOPS and ".." in unread:
        return LEAVES, True
    if place in (LEAVES, LOOPS):
        return place, False
    return BROKEN if seen["missing"] else LOOPS if seen["hops"] > 40 else None, False


os.umask(0o022)
counts = collections.Counter()
for seed in range(300):
    rng, upload = random.Random(seed), os.path.realpath(str(seed))
    write(os.path.join(upload, *FILE))
    links = rng.sample([(*folder, name) for folder in FOLDERS for name in "xyz"], 4)
    targets = {link: "/".join(rng.choices(NAMES, k=rng.randint(1, 4))) for link in links}
    for link, target in targets.items():
        os.symlink(target, os.path.join(upload, *link))

    report = inspect(upload, "--fingerprint", "--list-all")
    fingerprint = report[-1].split()[1]

    # Unlike Linux, realpath reads on past a loop, as many programs that check a path do.
    if fingerprint != "none":
        assert inspect(upload, "--approved", fingerprint)[0] == "accept", (seed, report)
        for link in links:
            end = os.path.realpath(os.path.join(upload, *link))
            assert f"{end}/".startswith(f"{upload}/"), (seed, "approved, but leads out", report)
        counts["approved with a loop"] += any(LOOPS in line for line in report)

    charges = [re.match(r'\w+: (.*?): "(.*?)"', line) for line in report[1:-1]]
    reasons = {tuple(charge[2].split("/")): charge[1] for charge in charges}
    for link in links:
        reason, climbs_after_loop = model(targets, link)
        assert reasons.get(link) == reason, (seed, link, reason, report)
        counts["climbs after a loop" if climbs_after_loop else reason] += 1

assert len(counts) == 6 and min(counts.values()) >= 10, counts
