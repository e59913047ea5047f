#!/usr/bin/env python3
"""Runs the costliest uploads that the default budgets allow, and some that they don't."""
import hashlib
import os
import shutil
import time

from gate import expect, inspect, write

MAX_ENTRIES = 50_000
MAX_DEPTH = 32
MAX_BYTES = 1 << 30


def timed(upload, *options):
    started = time.monotonic()
    report = inspect(upload, *options)
    print(upload, *options, f"took {time.monotonic() - started:.2f} s")
    return report


def nest(top, name, levels):
    """Makes folders inside each other, past the longest path, and opens the deepest."""
    os.mkdir(top)
    folder = os.open(top, os.O_RDONLY)
    for _ in range(levels):
        os.mkdir(name, dir_fd=folder)
        parent, folder = folder, os.open(name, os.O_RDONLY, dir_fd=folder)
        os.close(parent)
    return folder


os.umask(0o022)

# Each link has a target of nearly the greatest length, which names the next link 680 times.
os.mkdir("chain")
for number in range(MAX_ENTRIES - 2):
    os.symlink("/".join([str(number + 1)] * 680), f"chain/{number}")
os.symlink(".", f"chain/{MAX_ENTRIES - 2}")
os.symlink("0/..", "chain/x")

report = timed("chain")
assert report[1].startswith('reject: link leaves the add-on: "x" -> "0/..", through "0"'), report
assert report[2].startswith('review: link loops, or passes through too many: "0"'), report
assert len(report) == 3 and len("".join(report)) < 1500, report

# Only the link to "." has nothing against it.
listed = timed("chain", "--list-all")
assert listed[:2] == report[:2] and len(listed) == 1 + MAX_ENTRIES - 1, listed[:3]

report = timed("chain", "--max-time", "50ms")
assert 'review: time budget exhausted: "." (the limit is 50ms)' in report, report

os.symlink(".", "chain/one too many")
assert 'review: entry budget exhausted: "." (the limit is 50000)' in timed("chain")
shutil.rmtree("chain")

# Every entry has the longest name and path, and something wrong with it.
deepest = nest("long", "d" * 255, MAX_DEPTH - 1)
for number in range(MAX_ENTRIES - MAX_DEPTH + 1):
    os.mknod(f"{number:0255}", 0o104755, dir_fd=deepest)
example = f'"{"d" * 40}"..."{"0" * 40}" (mode 4755), and 49968 more'
expect(timed("long"), "reject", f"reject: setuid or setgid file: {example}")
shutil.rmtree("long")

# Linux can't watch a path of over 4,095 bytes.
nest("unwatchable", "d" * 255, 17)
example = '"." (the path or the operation is invalid)'
expect(timed("unwatchable"), "review", f"review: couldn't be watched for changes: {example}")

nest("deep", "d", 500)
example = f'"{"/".join("d" * MAX_DEPTH)}" (the limit is 32)'
expect(timed("deep"), "review", f"review: depth budget exhausted: {example}")
expect(timed("deep", "--max-depth", "500"), "accept")

# Accepting takes a watch for each entry, and other programs here may be using some.
with open("/proc/sys/fs/inotify/max_user_watches") as limit:
    count = min(MAX_ENTRIES, int(limit.read()) // 2)
os.mkdir("wide")
for number in range(count):
    os.mknod(f"wide/{number}")
expect(timed("wide"), "accept")


def fingerprint_of_zeros(names, size):
    """The last line for an upload whose files each hold `size` zeros."""
    contents = hashlib.sha256()
    for at in range(0, size, 1 << 20):
        contents.update(bytes(min(1 << 20, size - at)))
    records = "".join(f"f 0000 {name}\0{contents.hexdigest()}\0" for name in sorted(names))
    return "fingerprint: " + hashlib.sha256(f"d 0100 .\0\0{records}".encode()).hexdigest()


# The byte budget is spread over every entry, and then all in one file.
names = os.listdir("wide")
for name in names:
    os.truncate(f"wide/{name}", MAX_BYTES // count)
report = timed("wide", "--fingerprint", "--max-holes", "1G")
expect(report, "accept", fingerprint_of_zeros(names, MAX_BYTES // count))

# An approval stands for a reason at every entry.
for name in names:
    os.chmod(f"wide/{name}", 0o666)
fingerprint = inspect("wide", "--fingerprint", "--max-holes", "1G")[-1]
report = timed("wide", "--approved", fingerprint.split()[1], "--max-holes", "1G")
example = f'"0" (mode 0666), and {count - 1} more'
expect(report, "accept", f"approved: unusual mode: {example}", fingerprint)
report = timed("wide", "--list-all", "--approved", fingerprint.split()[1], "--max-holes", "1G")
lines = [f'approved: unusual mode: "{name}" (mode 0666)' for name in sorted(names)]
expect(report, "accept", *lines, fingerprint)

write("large/file", "")
os.truncate("large/file", MAX_BYTES)
reading = ["large", "--fingerprint", "--max-holes", "1T"]
expect(timed(*reading), "accept", fingerprint_of_zeros(["file"], MAX_BYTES))

os.truncate("large/file", MAX_BYTES + 1)
exhausted = f'review: byte budget exhausted: "." (the limit is {MAX_BYTES})'
expect(timed(*reading), "review", exhausted, "fingerprint: none")

# A run that had to be ended from outside wouldn't report the mode.
os.truncate("large/file", 1 << 40)
os.chmod("large/file", 0o666)
expect(
    timed(*reading, "--max-bytes", "1T", "--max-time", "1s"),
    "review",
    'review: time budget exhausted: "." (the limit is 1s)',
    'review: unusual mode: "file" (mode 0666)',
    "fingerprint: none",
)
