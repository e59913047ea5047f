#!/usr/bin/env python3
"""Approves uploads by hand on a real disk, and checks what the approval then lets through."""
import os
import subprocess

from gate import expect, inspect, write


def expect_no_approval(upload, approved, verdict, reason, *options, **place):
    report = inspect(upload, "--approved", approved, *options, **place)
    assert report[0] == verdict and report[1].startswith(f"{verdict}: {reason}: "), report
    expect(report, *inspect(upload, "--expect", approved, *options, **place))


os.umask(0o022)

write("held/run", "hi\n")
os.mkdir("held/cache")
os.chmod("held/cache", 0o777)
os.symlink("cache/today", "held/log")
approved = "3bbc54ea7fd47a04e08d4a45e8bcd8364781b92bf0399f62a06986c35ea563ba"
subprocess.run(["cp", "-a", "held", "staged"], check=True)
expect(
    inspect("staged", "--approved", approved, install_at="/opt/up"),
    "accept",
    'approved: unusual mode: "cache" (mode 0777)',
    'approved: link to nothing: "log" -> "cache/today"',
    f"fingerprint: {approved}",
)

write("staged/run", "ho\n")
expect_no_approval("staged", approved, "reject", "not the expected upload")

# None of what follows is in a fingerprint's records: a writer, a name outside, holes, or the
# install folder.
with open("held/run", "a"):
    expect_no_approval("held", approved, "review", "still open for writing")
os.link("held/run", "beside")
expect_no_approval("held", approved, "reject", "hard link to something outside")

for name in ["odd/a", "odd/b"]:
    write(name, "")
    os.truncate(name, 1 << 20)
os.symlink("loop", "odd/loop")
os.symlink("/opt/chat/new/log", "odd/log")
os.chmod("odd", 0o2755)
approved = inspect("odd", "--fingerprint")[-1].split()[1]
expect(
    inspect("odd", "--approved", approved, "--max-holes", "1M"),
    "accept",
    'approved: unusual mode: "." (mode 2755)',
    'approved: sparse files that are enormous together: "." (2097152 bytes of holes)',
    'approved: link to nothing: "log" -> "/opt/chat/new/log"',
    'approved: link loops, or passes through too many: "loop" -> "loop", through "loop" -> "loop"',
    f"fingerprint: {approved}",
)
expect_no_approval("odd", approved, "reject", "enormous sparse file", "--max-holes", "1K")
expect_no_approval("odd", approved, "reject", "link leaves the add-on", install_at="/opt/other")
