"""Runs the built program, and makes uploads, for the scripts in this folder."""
import os
import re
import struct
import subprocess

EXIT_CODES = {"accept": 0, "review": 3, "reject": 4}
TAGS = {"u": 0x01, "named u": 0x02, "g": 0x04, "named g": 0x08, "m": 0x10, "o": 0x20}
RIGHTS = {"r": 4, "w": 2, "x": 1, "-": 0}


def inspect(upload, *options, install_at="/opt/chat", stderr=""):
    """Returns the report's lines, once its verdict has been checked against the exit code.

    Standard error has to match the pattern `stderr`.
    """
    command = [os.environ["PROGRAM"], upload, "--install-at", install_at, *options]
    done = subprocess.run(command, capture_output=True, text=True, timeout=120)
    lines = [line.strip() for line in done.stdout.splitlines()]
    assert lines and done.returncode == EXIT_CODES[lines[0]], done
    assert re.fullmatch(stderr, done.stderr), done
    return lines


def expect(actual, *expected):
    assert actual == list(expected), f"expected {list(expected)}, but got {actual}"


def write(path, text="text"):
    os.makedirs(os.path.dirname(path), exist_ok=True)
    with open(path, "w") as file:
        file.write(text)


def set_acl(path, text, kinds=("access",)):
    """Takes the ACL in setfacl's form."""
    value = struct.pack("<I", 2)
    for rule in text.split(","):
        who, number, rights = rule.split(":")
        tag = TAGS[f"named {who}" if number else who]
        value += struct.pack("<HHi", tag, sum(map(RIGHTS.get, rights)), int(number or -1))
    for kind in kinds:
        os.setxattr(path, f"system.posix_acl_{kind}", value)
