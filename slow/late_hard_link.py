#!/usr/bin/env python3
"""Makes a hard link inside an upload mid-walk, with a time budget that's aimed at the walk's end.

It takes a few minutes. Run it in an empty folder, with the built program's path in PROGRAM.
"""
import concurrent.futures
import fcntl
import os
import pathlib
import signal
import sys
import time

sys.path.append(str(pathlib.Path(__file__).parent.parent / "test"))
from gate import expect, inspect, write


def inspect_and_link_at_m(milliseconds):
    """A lease on m holds the walk there, and Linux sends SIGIO if it gets that far."""
    with open("up/m") as held, concurrent.futures.ThreadPoolExecutor() as pool:
        fcntl.fcntl(held, fcntl.F_SETLEASE, fcntl.F_WRLCK)
        report = pool.submit(inspect, "up", "--max-time", f"{milliseconds}ms")
        while not report.done():
            if signal.sigtimedwait([signal.SIGIO], 0.01):
                os.link("up/z/two", "up/a/copy")
                fcntl.fcntl(held, fcntl.F_SETLEASE, fcntl.F_UNLCK)
                break
        lines = report.result()

    pathlib.Path("up/a/copy").unlink(missing_ok=True)
    signal.sigtimedwait([signal.SIGIO], 0.02)
    return lines


os.umask(0o022)
signal.pthread_sigmask(signal.SIG_BLOCK, [signal.SIGIO])
for name in ["a/one", "m", "z/two", *(f"b/{number}" for number in range(49_000))]:
    write(f"up/{name}", "")

started = time.monotonic()
expect(inspect("up"), "accept")
milliseconds = int((time.monotonic() - started) * 750)

hits = 0
for _ in range(250):
    report = inspect_and_link_at_m(milliseconds)
    assert report[0] == "review", report
    has_changed = any("changed during inspection" in line for line in report)
    hits += not has_changed and any("other names weren't seen" in line for line in report)
    milliseconds += -6 if has_changed else 6
print(f"time ran out between the last name and the watches in {hits} runs")

os.link("up/z/two", "beside")
outside = 'reject: hard link to something outside: "z/two" (found 1 of its 2 names)'
expect(inspect("up"), "reject", outside)
