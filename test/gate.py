"""Runs the built program, and makes uploads, for the scripts in this folder."""
import concurrent.futures
import fcntl
import os
import re
import signal
import struct
import subprocess

EXIT_CODES = {"accept": 0, "review": 3, "reject": 4}
TAGS = {"u": 0x01, "named u": 0x02, "g": 0x04, "named g": 0x08, "m": 0x10, "o": 0x20}
RIGHTS = {"r": 4, "w": 2, "x": 1, "-": 0}


def inspect(upload, *options, install_at="/opt/chat", stderr=""):
    """Returns the report's lines, once its verdict has been checked against the exit code.

    Standard error has to match the pattern `stderr`.
    """
    command = [os.environ["PROGRAM"], upload, "--install-at", install_at, *options]
    done = subprocess.run(command, capture_output=True, text=True, timeout=120)
    lines = [line.strip() for line in done.stdout.splitlines()]
    assert lines and done.returncode == EXIT_CODES[lines[0]], done
    assert re.fullmatch(stderr, done.stderr), done
    return lines


def inspect_and_change_at(upload, name, change, *options, may_end_first=False):
    """Like `inspect`, but calls `change` while the walk is at the file `name`.

    A lease on that file holds the walk there, and Linux sends SIGIO when it arrives. The walk has to
    get that far, unless `may_end_first`.
    """
    signal.pthread_sigmask(signal.SIG_BLOCK, [signal.SIGIO])
    with open(f"{upload}/{name}") as held, concurrent.futures.ThreadPoolExecutor() as pool:
        fcntl.fcntl(held, fcntl.F_SETLEASE, fcntl.F_WRLCK)
        report = pool.submit(inspect, upload, *options)
        has_arrived = False
        while not has_arrived and not report.done():
            has_arrived = signal.sigtimedwait([signal.SIGIO], 0.01) is not None
        if has_arrived:
            change()
        fcntl.fcntl(held, fcntl.F_SETLEASE, fcntl.F_UNLCK)
        lines = report.result()

    # A signal that came as the run ended mustn't be taken for the next run's.
    signal.sigtimedwait([signal.SIGIO], 0.02)
    assert has_arrived or may_end_first, lines
    return lines


def expect(actual, *expected):
    assert actual == list(expected), f"expected {list(expected)}, but got {actual}"


def write(path, text="text"):
    os.makedirs(os.path.dirname(path), exist_ok=True)
    with open(path, "w") as file:
        file.write(text)


def set_acl(path, text, kinds=("access",)):
    """Takes the ACL in setfacl's form."""
    value = struct.pack("<I", 2)
    for rule in text.split(","):
        who, number, rights = rule.split(":")
        tag = TAGS[f"named {who}" if number else who]
        value += struct.pack("<HHi", tag, sum(map(RIGHTS.get, rights)), int(number or -1))
    for kind in kinds:
        os.setxattr(path, f"system.posix_acl_{kind}", value)
