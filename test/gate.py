"""Runs the built program for the scripts in this folder."""
import os
import re
import subprocess

EXIT_CODES = {"accept": 0, "review": 3, "reject": 4}


def inspect(upload, *options, install_at="/opt/chat", stderr=""):
    """Returns the report's lines, once its verdict has been checked against the exit code.

    Standard error has to match the pattern `stderr`.
    """
    command = [os.environ["PROGRAM"], upload, "--install-at", install_at, *options]
    done = subprocess.run(command, capture_output=True, text=True, timeout=120)
    lines = [line.strip() for line in done.stdout.splitlines()]
    assert lines and done.returncode == EXIT_CODES[lines[0]], done
    assert re.fullmatch(stderr, done.stderr), done
    return lines


def expect(actual, *expected):
    assert actual == list(expected), f"expected {list(expected)}, but got {actual}"


def write(path, text="text"):
    os.makedirs(os.path.dirname(path), exist_ok=True)
    with open(path, "w") as file:
        file.write(text)
