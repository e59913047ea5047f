#!/usr/bin/env python3
"""Follows README.md's own steps for the installer, and looks at the copy that they check."""
import os
import pathlib
import re
import shutil
import stat
import subprocess
import sys

from gate import inspect, write

STRANGER = 1234
INSTALLER = (os.geteuid(), os.getegid())
README = (pathlib.Path(__file__).parent.parent / "README.md").read_text()

# Each set of steps, by its option, and the upload that it copies.
UPLOADS = {"--expect": "tmp/notes", "--approved": "tmp/up"}


def steps_for(option):
    blocks = re.findall(r"(?:^    .*\n)+", README, re.MULTILINE)
    [steps] = [block for block in blocks if f'{option} "$approved"' in block]
    return re.sub(r" *approved=\w+\n", "", steps)


def start_over():
    """Makes the staging folder, with a program in it that notes which copy it was given."""
    shutil.rmtree("tmp", ignore_errors=True)
    write("tmp/main", '#!/bin/sh\nprintf %s "$1" > checked\nexec "$PROGRAM" "$@"\n')
    os.chmod("tmp/main", 0o755)


def moderate(upload):
    return inspect(upload, "--fingerprint")[-1].split()[1]


def install(option, approved):
    """Returns the exit code, and the path of the copy that was checked."""
    write("./checked", "")
    environment = {**os.environ, "approved": approved}
    done = subprocess.run(["bash", "-c", steps_for(option)], env=environment, capture_output=True)
    return done.returncode, pathlib.Path("checked").read_text()


def rights(top):
    """The owner, group and mode of each entry, by its path from `top`."""
    paths = [top]
    for folder, subfolders, files in os.walk(top):
        paths += [f"{folder}/{name}" for name in subfolders + files]
    found = {os.path.relpath(path, top): os.lstat(path) for path in paths}
    return {path: (it.st_uid, it.st_gid, stat.S_IMODE(it.st_mode)) for path, it in found.items()}


if os.geteuid() != 0:
    write(os.environ["SKIP_FILE"], "only root can give a file to a stranger")
    sys.exit()

os.umask(0o022)

# Neither change is in the fingerprint.
for option, upload in UPLOADS.items():
    start_over()
    write(f"{upload}/run")
    approved = moderate(upload)
    os.chmod(f"{upload}/run", 0o664)
    os.chown(f"{upload}/run", STRANGER, STRANGER)
    code, copy = install(option, approved)
    assert code == 0, (option, code)
    assert rights(copy) == {".": (*INSTALLER, 0o755), "run": (*INSTALLER, 0o644)}, rights(copy)
