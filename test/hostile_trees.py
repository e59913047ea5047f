#!/usr/bin/env python3
"""Builds each kind of hostile upload on a real disk, and checks the whole report."""
import os

from gate import expect, inspect, write

os.umask(0o022)

write("plain/lib/main.js")
write(b"plain/not utf-8 \xff/new\nline")
for spelling in ["plain", "plain/", "plain/.", os.path.abspath("plain")]:
    expect(inspect(spelling), "accept")

expect(
    inspect("plain", "--max-entries", "3"),
    "review",
    r'review: entry budget exhausted: "not utf-8 \xff" (the limit is 3)',
)
