#!/usr/bin/env python3
"""Changes an upload on a real disk while the built program inspects it."""
import concurrent.futures
import ctypes
import mmap
import os
import select
import subprocess
import threading
import time

from gate import expect, inspect, inspect_and_change_at, write

AT_FDCWD = -100
RENAME_EXCHANGE = 2
IN_CLOSE_NOWRITE = 0x10
# The runtime says this when it refuses to set a watch through the link that was swapped in.
REFUSED_WATCH = r"(A link that points outside its folder was denied.*\n)?"

libc = ctypes.CDLL(None, use_errno=True)

os.umask(0o022)
for number in range(200):
    write(f"up/folder/sub/{number}")

# The same names outside are pipes, so a report would show if any of them had been examined.
os.makedirs("outside/sub")
for number in range(200):
    os.mkfifo(f"outside/sub/{number}")
os.symlink(os.path.abspath("outside"), "spare")


def swap(folder=b"up/folder", link=b"spare"):
    result = libc.renameat2(AT_FDCWD, folder, AT_FDCWD, link, RENAME_EXCHANGE)
    assert result == 0, os.strerror(ctypes.get_errno())


def keep_swapping(stop):
    while not stop.is_set():
        swap()
        swap()


stop = threading.Event()
swapper = threading.Thread(target=keep_swapping, args=[stop], daemon=True)
swapper.start()
reports = ["\n".join(inspect("up", stderr=REFUSED_WATCH)) for _ in range(150)]
assert swapper.is_alive()
stop.set()
swapper.join()
assert not any("special file" in report for report in reports), reports
assert any("changed during inspection" in report for report in reports), reports
expect(inspect("up"), "accept")

# A mapping can change a file at any moment without leaving a stamp.
with open("up/folder/sub/7", "r+b") as file, mmap.mmap(file.fileno(), 0):
    expect(inspect("up"), "review", 'review: still open for writing: "folder/sub/7"')


def inspect_and_write_mid_walk(upload, mapping):
    """Writes to a page that's already dirty, and unmaps it, while the walk is at its first file."""

    def write_and_unmap():
        mapping[:1] = b"b"
        mapping.close()

    mapping[:1] = b"a"
    return inspect_and_change_at(upload, "first", write_and_unmap)


def map_file(path):
    with open(path, "r+b") as file:
        return mmap.mmap(file.fileno(), 0)


write("mapped/first")
write("mapped/later/file")
expect(
    inspect_and_write_mid_walk("mapped", map_file("mapped/later/file")),
    "review",
    'review: changed during inspection: "later"',
)

# The folder's watch isn't told about a file that was opened by another name.
os.link("mapped/later/file", "alias")
mapping = map_file("alias")
os.remove("alias")
expect(
    inspect_and_write_mid_walk("mapped", mapping),
    "review",
    'review: changed during inspection: "later/file"',
)
expect(inspect("mapped"), "accept")


def make_upload(upload):
    for name in ["a/one", "m", "z/two"]:
        write(f"{upload}/{name}")


def inspect_and_link_mid_walk(upload):
    names = f"{upload}/z/two", f"{upload}/a/copy"
    return inspect_and_change_at(upload, "m", lambda: os.link(*names))


# A name that comes or goes mid-walk isn't a name outside.
changed = 'review: changed during inspection: "a"'
unseen = 'review: hard link whose other names weren\'t seen: "z/two" (found 1 of its 2 names)'
make_upload("linked")
expect(inspect_and_link_mid_walk("linked"), "review", changed, unseen)
expect(inspect("linked"), "accept")
expect(
    inspect_and_change_at("linked", "m", lambda: os.remove("linked/z/two")),
    "review",
    'review: changed during inspection: "a/copy"',
    unseen.replace("z/two", "a/copy"),
)

make_upload("piped")
os.mkfifo("piped/p")
pipe = 'reject: special file: "p" (named pipe)'
expect(inspect_and_link_mid_walk("piped"), "reject", pipe, changed, unseen)

# The second look stops at a file that's open for writing, before it comes to the change.
make_upload("busy")
with open("busy/0", "w"):
    expect(
        inspect_and_link_mid_walk("busy"),
        "review",
        'review: changed during inspection: "z/two"',
        'review: still open for writing: "0"',
        unseen,
    )

# A true name outside is only rejected when nothing changes.
make_upload("shared")
os.link("shared/z/two", "beside")
report = inspect_and_change_at("shared", "m", lambda: write("shared/a/new"))
expect(report, "review", changed, unseen)
outside = 'reject: hard link to something outside: "z/two" (found 1 of its 2 names)'
expect(inspect("shared"), "reject", outside)
with open("shared/m", "a"):
    expect(inspect("shared"), "reject", outside, 'review: still open for writing: "m"')


def inspect_and_swap_in_maze():
    """Swaps a folder for a link into the maze, once it's listed and its files are being watched."""
    events = libc.inotify_init()
    assert libc.inotify_add_watch(events, b"slow/folder", IN_CLOSE_NOWRITE) >= 0
    with concurrent.futures.ThreadPoolExecutor() as pool:
        report = pool.submit(inspect, "slow", "--max-time", "1s")
        assert select.select([events], [], [], 60)[0]
        os.rename("maze", "slow/maze")
        swap(b"slow/folder", b"entrance")
        verdict = report.result()[0]

    os.close(events)
    swap(b"slow/folder", b"entrance")
    os.rename("slow/maze", "maze")
    return verdict


# One lookup through these links takes many seconds, since each step is 1,900 folders down.
bottom = "maze" + "/a" * 1900
subprocess.run(["mkdir", "-p", bottom, "slow/folder"], check=True)
for number in range(36):
    os.symlink("../a/" * 800 + str(number + 1), f"{bottom}/{number}")
os.symlink(f"{bottom}/0", "entrance")
for number in range(20_000):
    os.mknod(f"slow/folder/{number}")

for _ in range(3):
    started = time.monotonic()
    assert inspect_and_swap_in_maze() == "review"
    seconds = time.monotonic() - started
    assert seconds < 4, f"a budget of 1 s took {seconds:.1f} s"
subprocess.run(["rm", "-r", "maze"], check=True)
