#!/usr/bin/env python3
"""Follows README.md's own steps for the installer, and looks at the copy that they check."""
import errno
import os
import pathlib
import random
import re
import shutil
import stat
import subprocess
import sys

from gate import inspect, set_acl, write

STRANGER = 1234
INSTALLER = (os.geteuid(), os.getegid())
README = (pathlib.Path(__file__).parent.parent / "README.md").read_text()

# Each set of steps, by its option, and the upload that it copies.
UPLOADS = {"--expect": "tmp/notes", "--approved": "tmp/up"}

# Before each command, this notes what others than its owner can reach in the staging folder.
NOTE_REACHABLE = "trap 'find tmp -mindepth 1 -maxdepth 1 -perm /077 >> reachable' DEBUG\n"


def steps_for(option):
    blocks = re.findall(r"(?:^    .*\n)+", README, re.MULTILINE)
    [steps] = [block for block in blocks if f'{option} "$approved"' in block]
    return re.sub(r" *approved=\w+\n", "", steps)


def start_over():
    """Makes the staging folder, with a program in it that notes which copy it was given."""
    shutil.rmtree("tmp", ignore_errors=True)
    write("tmp/main", '#!/bin/sh\nprintf %s "$1" > checked\nexec "$PROGRAM" "$@"\n')
    os.chmod("tmp/main", 0o755)


def moderate(upload):
    return inspect(upload, "--fingerprint")[-1].split()[1]


def install(option, approved, umask=0o022):
    """Returns the exit code, and the path of the copy that was checked.

    Whatever comes of them, the steps have to keep others from what they make, and alter nothing else.
    """
    write("./checked", "")
    write("./reachable", "")
    others = ["outside", *(f"tmp/{name}" for name in os.listdir("tmp"))]
    before = [rights(path) for path in others]

    command = ["bash", "-c", NOTE_REACHABLE + steps_for(option)]
    environment = {**os.environ, "approved": approved}
    done = subprocess.run(command, env=environment, umask=umask, capture_output=True)

    exposed = set(pathlib.Path("reachable").read_text().split()) - set(others)
    assert not exposed, f"others could reach {exposed}"
    assert [rights(path) for path in others] == before, "something but the copy was altered"
    return done.returncode, pathlib.Path("checked").read_text()


def rights(top):
    """The owner, group and mode of each entry, by its path from `top`."""
    paths = [top]
    for folder, subfolders, files in os.walk(top):
        paths += [f"{folder}/{name}" for name in subfolders + files]
    found = {os.path.relpath(path, top): os.lstat(path) for path in paths}
    return {path: (it.st_uid, it.st_gid, stat.S_IMODE(it.st_mode)) for path, it in found.items()}


def fill(folder, rng, is_odd, depth=0):
    """Makes an upload that can be approved, and that's accepted anyway unless `is_odd`."""
    os.mkdir(folder)
    write(f"{folder}/first")
    for name in rng.sample(["a", "-R", "b c", "\n", ".hidden"], rng.randrange(6)):
        path, kind = f"{folder}/{name}", rng.randrange(4)
        if kind == 0 and depth < 3:
            fill(path, rng, is_odd, depth + 1)
        elif kind == 1:
            os.symlink(rng.choice(["first", ".", "gone" if is_odd else "./first"]), path)
        elif kind == 2:
            os.link(f"{folder}/first", path)
        else:
            write(path)
            os.chmod(path, rng.choice([0o400, 0o644, 0o755, 0o666 if is_odd else 0o600]))
    os.chmod(folder, rng.choice([0o755, 0o2775, 0o1777, 0o4755] if is_odd else [0o755, 0o700]))


def hand_out(upload, rng):
    """Gives strangers some of the rights that a fingerprint leaves out."""
    for name, (_, _, mode) in rights(upload).items():
        path = f"{upload}/{name}"
        os.lchown(path, rng.choice([-1, STRANGER]), rng.choice([-1, STRANGER]))
        if not os.path.islink(path):
            os.chmod(path, mode | rng.choice([0, 0o020, 0o070]))


if os.geteuid() != 0:
    write(os.environ["SKIP_FILE"], "only root can give a file to a stranger")
    sys.exit()

os.umask(0o022)
write("outside/file")
for path, mode in [("outside", 0o2775), ("outside/file", 0o664)]:
    os.chown(path, STRANGER, STRANGER)
    os.chmod(path, mode)

# Neither change is in the fingerprint.
for option, upload in UPLOADS.items():
    start_over()
    write(f"{upload}/run")
    approved = moderate(upload)
    os.chmod(f"{upload}/run", 0o664)
    os.chown(f"{upload}/run", STRANGER, STRANGER)
    code, copy = install(option, approved)
    assert code == 0, (option, code)
    assert rights(copy) == {".": (*INSTALLER, 0o755), "run": (*INSTALLER, 0o644)}, rights(copy)

# In a setgid staging folder, only the folder that was approved so is setgid.
start_over()
write("tmp/up/run")
for name, mode in [("lib", 0o755), ("shared", 0o2775)]:
    os.mkdir(f"tmp/up/{name}")
    os.chmod(f"tmp/up/{name}", mode)
approved = moderate("tmp/up")
os.chmod("tmp/up/run", 0o664)
os.chown("tmp/up/run", STRANGER, STRANGER)
os.chmod("tmp", 0o2750)
code, copy = install("--approved", approved)
assert code == 0, code
modes = {".": 0o755, "lib": 0o755, "shared": 0o2755, "run": 0o644}
assert rights(copy) == {name: (*INSTALLER, mode) for name, mode in modes.items()}, rights(copy)

# The copy is the installer's, and has the upload's modes but for group write, whatever the staging
# folder and the umask would hand down.
for seed in range(40):
    rng = random.Random(seed)
    option, upload = rng.choice(list(UPLOADS.items()))
    start_over()
    fill(upload, rng, is_odd=option == "--approved")
    approved = moderate(upload)
    hand_out(upload, rng)
    os.chown("tmp", -1, rng.choice([-1, STRANGER]))
    os.chmod("tmp", rng.randrange(8) << 9 | rng.choice([0o700, 0o750, 0o755]))
    code, copy = install(option, approved, umask=rng.choice([0, 0o002, 0o022, 0o077]))
    assert code == 0, (seed, code)
    assert rights(copy) == {
        name: (*INSTALLER, mode if os.path.islink(f"{upload}/{name}") else mode & ~0o020)
        for name, (_, _, mode) in rights(upload).items()
    }, (seed, rights(copy))


def swap_for_link(upload):
    shutil.rmtree(upload)
    os.symlink(os.path.abspath("outside"), upload)


# The steps hide no tampering from the check, follow no link, and stop if the copy can't be made.
for option, upload in UPLOADS.items():
    for tamper, expected in [
        (lambda: os.symlink(os.path.abspath("outside"), f"{upload}/link"), 4),
        (lambda: os.symlink(os.path.abspath("outside/file"), f"{upload}/link"), 4),
        (lambda: os.chmod(f"{upload}/run", 0o4644), 4),
        (lambda: os.chmod(f"{upload}/run", 0o646), 4),
        (lambda: os.chmod(upload, 0o2755), 4),
        (lambda: swap_for_link(upload), 2),
        (lambda: shutil.rmtree(upload), 1),
    ]:
        start_over()
        write(f"{upload}/run")
        approved = moderate(upload)
        tamper()
        code, _ = install(option, approved)
        assert code == expected, (option, code, expected)

# An ACL that's added after moderation either loses its write to the mask, or holds the copy up.
OPEN_ACL = f"u::rwx,u:{STRANGER}:rwx,g::r-x,m::rwx,o::r-x"
try:
    set_acl("tmp/main", OPEN_ACL)
except OSError as error:
    if error.errno != errno.EOPNOTSUPP:
        raise
    print("left out ACLs, which this disk doesn't keep")
    sys.exit()

for option, upload in UPLOADS.items():
    for kind, expected in [("access", 0), ("default", 3)]:
        start_over()
        os.mkdir(upload)
        approved = moderate(upload)
        set_acl(upload, OPEN_ACL, [kind])
        code, copy = install(option, approved)
        assert (code, rights(copy)) == (expected, {".": (*INSTALLER, 0o755)}), (option, kind, code)

# The staging folder's default ACL neither opens the private folder, nor stays on the copy.
for option, upload in UPLOADS.items():
    start_over()
    write(f"{upload}/lib/run")
    set_acl("tmp", OPEN_ACL, ["default"])
    code, copy = install(option, moderate(upload))
    assert (code, rights(copy)) == (0, rights(upload)), (option, code, rights(copy))
