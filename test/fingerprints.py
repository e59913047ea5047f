#!/usr/bin/env python3
"""Checks fingerprints on a real disk, against a plain model and while the upload changes."""
import concurrent.futures
import ctypes
import hashlib
import mmap
import os
import random
import select
import stat
import subprocess

from gate import expect, inspect, write

IN_ACCESS = 0x01
NONE = "fingerprint: none"

libc = ctypes.CDLL(None, use_errno=True)


def records(place, path):
    mode = os.lstat(place).st_mode
    names = []
    if stat.S_ISLNK(mode):
        kind, value = b"l", os.readlink(place)
    elif stat.S_ISDIR(mode):
        kind, value, names = b"d", b"", sorted(os.listdir(place))
    else:
        with open(place, "rb") as file:
            kind, value = b"f", hashlib.sha256(file.read()).hexdigest().encode()

    yield b"%s %04o %s\0%s\0" % (kind, mode & 0o7102, path, value)
    for name in names:
        yield from records(place + b"/" + name, name if path == b"." else path + b"/" + name)


def model(upload):
    return hashlib.sha256(b"".join(records(upload.encode(), b"."))).hexdigest()


os.umask(0o022)

write("named/run", "hi\n")
os.chmod("named/run", 0o755)
os.mkdir("named/cache")
os.chmod("named/cache", 0o777)
os.link("named/run", "named/start")
os.symlink("/opt/up/run", "named/latest")
known = "550591fce5355da258c95279253be3e99c9ec4c8f958c3207bee116e121244cb"
unusual = 'review: unusual mode: "cache" (mode 0777)'
for options in [["--fingerprint"], ["--fingerprint", "--expect", known]]:
    report = inspect("named", *options, "--max-bytes", "6", install_at="/opt/up")
    expect(report, "review", unusual, f"fingerprint: {known}")
expect(
    inspect("named", "--fingerprint", "--max-bytes", "5", install_at="/opt/up"),
    "review",
    'review: byte budget exhausted: "." (the limit is 5)',
    unusual,
    NONE,
)
expect(
    inspect("named", "--expect", "0" * 64, install_at="/opt/up"),
    "reject",
    'reject: not the expected upload: "."',
    unusual,
    f"fingerprint: {known}",
)

write("hostile/big", "")
os.truncate("hostile/big", 1 << 40)
os.mkfifo("hostile/p")
expect(
    inspect("hostile", "--expect", "0" * 64, install_at="/opt/up"),
    "reject",
    'reject: special file: "p" (named pipe)',
    'reject: enormous sparse file: "big" (1099511627776 bytes of holes)',
    'review: byte budget exhausted: "." (the limit is 1073741824)',
    NONE,
)

# These sort on both sides of a slash, or aren't text, or could be taken for an escape.
NAMES = [b"a", b"a.b", b"a b", b"a0", b"B", b"\n", b"\xff", b"\xc3\xa9", b"\\xff", b"\xef\x9b\xbf"]


def fill(folder, rng, depth, files):
    os.mkdir(folder)
    os.chmod(folder, rng.choice([0o700, 0o755, 0o775, 0o777, 0o1755, 0o2755]))
    for name in rng.sample(NAMES, rng.randrange(7)):
        path, kind = folder + b"/" + name, rng.randrange(5)
        if kind == 0 and depth < 3:
            fill(path, rng, depth + 1, files)
        elif kind == 1:
            os.symlink(rng.choice([b"", b"./", b".//"]) + rng.choice(NAMES), path)
        elif kind == 2 and files:
            os.link(rng.choice(files), path)
        else:
            with open(path, "wb") as file:
                file.seek(rng.choice([0, 0, 65_535, 200_000]))
                file.write(rng.randbytes(rng.choice([0, 1, 64, 65_536, 70_000])))
            os.chmod(path, rng.choice([0o400, 0o644, 0o654, 0o666, 0o755, 0o1644]))
            files.append(path)


for seed in range(60):
    upload = f"random{seed}"
    fill(upload.encode(), random.Random(seed), 0, [])
    report = inspect(upload, "--fingerprint")
    assert report[-1] == f"fingerprint: {model(upload)}", (seed, report)

# A plain copy has other times, no hard links and another umask's modes.
write("original/lib/main.js")
os.link("original/lib/main.js", "original/start")
os.symlink("lib/main.js", "original/latest")
approved = inspect("original", "--fingerprint")[-1]
subprocess.run(["cp", "-R", "original", "staged"], umask=0o077, check=True)
expect(inspect("staged", "--expect", approved.split()[1]), "accept", approved)


def inspect_and_change_while_reading(upload, change):
    """Calls `change` once "early" has been read, and the reading of "large" has begun."""
    for name in ["early", "large", "later/file"]:
        write(f"{upload}/{name}")
    os.truncate(f"{upload}/large", 1 << 31)

    events = libc.inotify_init()
    assert libc.inotify_add_watch(events, f"{upload}/large".encode(), IN_ACCESS) >= 0
    options = ["--fingerprint", "--max-bytes", "3G", "--max-holes", "3G", "--max-time", "100s"]
    with concurrent.futures.ThreadPoolExecutor() as pool:
        report = pool.submit(inspect, upload, *options)
        assert select.select([events], [], [], 60)[0]
        change(upload)
        os.close(events)
        return report.result()


def write_through_mapping(upload):
    with open(f"{upload}/early", "r+b") as file, mmap.mmap(file.fileno(), 0) as mapping:
        mapping[:1] = b"T"


def swap_for_pipe(upload):
    os.mkfifo("pipe")
    os.rename("pipe", f"{upload}/later/file")


for number, (change, example) in enumerate([
    (write_through_mapping, '"early"'),
    (lambda upload: os.truncate(f"{upload}/large", 5), '"large"'),
    (lambda upload: os.truncate(f"{upload}/large", 1 << 40), '"large"'),
    (swap_for_pipe, '"later", and 1 more'),
]):
    report = inspect_and_change_while_reading(f"changing{number}", change)
    expect(report, "review", f"review: changed during inspection: {example}", NONE)
