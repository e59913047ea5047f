#!/usr/bin/env python3
"""Makes a hard link inside an upload mid-walk, with a time budget that's aimed at the walk's end.

It takes a few minutes. Run it in an empty folder, with the built program's path in PROGRAM.
"""
import os
import pathlib
import sys
import time

sys.path.append(str(pathlib.Path(__file__).parent.parent / "test"))
from gate import expect, inspect, inspect_and_change_at, write


def inspect_and_link_at_m(milliseconds):
    def link():
        os.link("up/z/two", "up/a/copy")

    budget = "--max-time", f"{milliseconds}ms"
    lines = inspect_and_change_at("up", "m", link, *budget, may_end_first=True)
    pathlib.Path("up/a/copy").unlink(missing_ok=True)
    return lines


os.umask(0o022)
for name in ["a/one", "m", "z/two", *(f"b/{number}" for number in range(49_000))]:
    write(f"up/{name}", "")

started = time.monotonic()
expect(inspect("up"), "accept")
milliseconds = int((time.monotonic() - started) * 750)

hits = 0
for _ in range(250):
    report = inspect_and_link_at_m(milliseconds)
    assert report[0] == "review", report
    has_changed = any("changed during inspection" in line for line in report)
    hits += not has_changed and any("other names weren't seen" in line for line in report)
    milliseconds += -6 if has_changed else 6
print(f"time ran out between the last name and the watches in {hits} runs")

os.link("up/z/two", "beside")
outside = 'reject: hard link to something outside: "z/two" (found 1 of its 2 names)'
expect(inspect("up"), "reject", outside)
