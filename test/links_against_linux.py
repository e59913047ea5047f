#!/usr/bin/env python3
"""Inspects random tangles of links, and then installs each and asks Linux where they lead."""
import collections
import ctypes
import errno
import os
import random
import struct

from gate import inspect, write

OPENAT2 = 437
RESOLVE_BENEATH = 8
libc = ctypes.CDLL(None, use_errno=True)

FOLDERS = [".", "a", "a/a"]
NAMES = ["..", "..", ".", "a", "a", "x", "x", "y", "f"]


def outcome_in_linux(folder, link):
    """Follows the link with a lookup that Linux refuses as soon as it leaves the folder."""
    how = struct.pack("3Q", os.O_PATH, 0, RESOLVE_BENEATH)
    top = os.open(folder, os.O_PATH)
    opened, error = -1, errno.EAGAIN
    while opened < 0 and error == errno.EAGAIN:  # A rename anywhere on the machine can cause this.
        opened = libc.syscall(OPENAT2, top, link.encode(), how, ctypes.c_size_t(len(how)))
        error = ctypes.get_errno()
    os.close(top)

    if opened >= 0:
        os.close(opened)
        return "inside"
    assert error in (errno.EXDEV, errno.ENOENT, errno.ENOTDIR, errno.ELOOP), os.strerror(error)
    return "escapes" if error == errno.EXDEV else "nowhere"


def add_links(upload, rng):
    """Adds a few links. Most random ones lead nowhere, so those that work are favored."""
    links = rng.sample([f"{folder}/{name}" for folder in FOLDERS for name in "xy"], 5)
    for link in links:
        while True:
            os.symlink("/".join(rng.choices(NAMES, k=rng.randint(1, 4))), f"{upload}/{link}")
            odds = {"inside": 1, "escapes": 0.1, "nowhere": 0.03}[outcome_in_linux(upload, link)]
            if rng.random() < odds:
                break
            os.remove(f"{upload}/{link}")
    return links


os.umask(0o022)
os.makedirs("installed")
verdicts = collections.Counter()
for seed in range(200):
    write("held/a/a/f")
    links = add_links("held", random.Random(seed))
    installed = os.path.abspath(f"installed/{seed}")
    report = inspect("held", install_at=installed)
    os.rename("held", installed)
    outcomes = {outcome_in_linux(installed, link) for link in links}

    # Where Linux stops at a missing name, the inspector goes on, and may reject or ask for review.
    assert (report[0] == "accept") == (outcomes == {"inside"}), (seed, report, outcomes)
    assert report[0] == "reject" or "escapes" not in outcomes, (seed, report, outcomes)
    verdicts[report[0]] += 1

assert len(verdicts) == 3 and min(verdicts.values()) >= 10, verdicts
