#!/usr/bin/env python3
"""Builds each kind of hostile upload on a real disk, and checks the whole report."""
import fcntl
import os
import signal
import socket
import struct
import time

from gate import expect, inspect, write

os.umask(0o022)

write("plain/lib/main.js")
write(b"plain/not utf-8 \xff/new\nline")
for spelling in ["plain", "plain/", "plain/.", os.path.abspath("plain")]:
    expect(inspect(spelling), "accept")

expect(
    inspect("plain", "--max-entries", "3"),
    "review",
    r'review: entry budget exhausted: "not utf-8 \xff" (the limit is 3)',
)

os.mkdir("special")
os.mkfifo("special/pipe")
socket.socket(socket.AF_UNIX).bind("special/socket")
expect(inspect("special"), "reject", 'reject: special file: "pipe" (named pipe), and 1 more')

write("modes/bin/run")
os.chmod("modes/bin/run", 0o4755)
os.chmod("modes/bin", 0o777)
expect(
    inspect("modes"),
    "reject",
    'reject: setuid or setgid file: "bin/run" (mode 4755)',
    'review: unusual mode: "bin" (mode 0777)',
)

write("capable/ping")
raw_sockets = struct.pack("<5I", 0x02000001, 1 << 13, 0, 0, 0)
try:
    os.setxattr("capable/ping", "security.capability", raw_sockets)
except OSError as error:
    print(f"left out capabilities, which can't be set here: {error}")
else:
    expect(inspect("capable"), "reject", 'reject: file with capabilities: "ping"')

write("sparse/big", "")
os.truncate("sparse/big", 1 << 40)
expect(
    inspect("sparse"),
    "reject",
    'reject: enormous sparse file: "big" (1099511627776 bytes of holes)',
)
expect(inspect("sparse", "--max-holes", "1T"), "accept")
expect(inspect("sparse", "--max-holes", str((1 << 40) - 1))[:1], "reject")

write("hard/a")
os.link("hard/a", "hard/b")
expect(inspect("hard"), "accept")
os.link("hard/a", "outside")
expect(
    inspect("hard"),
    "reject",
    'reject: hard link to something outside: "a" (found 2 of its 3 names), and 1 more',
)

# A lease makes whoever opens the file wait for its holder, who here never lets go.
write("leased/file")
signal.signal(signal.SIGIO, signal.SIG_IGN)
with open("leased/file") as held:
    fcntl.fcntl(held, fcntl.F_SETLEASE, fcntl.F_WRLCK)
    started = time.monotonic()
    report = inspect("leased", "--max-time", "1s")
    assert time.monotonic() - started < 10
expect(report[:2], "review", 'review: time budget exhausted: "." (the limit is 1s)')

# Where a link leads today, in the holding folder, doesn't count.
write("absolute/lib")
os.symlink("/opt/chat/lib", "absolute/x")
expect(inspect("absolute", install_at="/opt/chat"), "accept")
expect(
    inspect("absolute", install_at="/opt/other"),
    "reject",
    'reject: link leaves the add-on: "x" -> "/opt/chat/lib"',
)
os.symlink(os.path.abspath("absolute/lib"), "absolute/y")
expect(inspect("absolute")[:1], "reject")

# Only the last byte of the longest target makes it leave.
os.mkdir("longest")
os.symlink("./" * 2046 + "/..", "longest/x")
example = f'"{"./" * 20}"..."{"/." * 18}//.."'
expect(inspect("longest"), "reject", f'reject: link leaves the add-on: "x" -> {example}')
