# Reviews

## 2027-01-08, of 5aba4d9 (after `--approved`)
**No bug found.**

### Tried, on the built program
- 2,800 random uploads on ext4 and tmpfs, with `--approved`, against a separate model of escapes and
  fingerprints. They had odd names, odd modes, hard-linked links, and absolute, broken and looping links.
- Empty, malformed, repeated, zero and huge options. Some 40 spellings of the upload's path, some
  through links. A full or closed output.
- Every `--max-time` from 18 to 109 ms on one approved upload, a file held under a lease, and eight
  runs at once on one upload.
- A file cut or replaced while it was read, the upload moved away and back, a busy writer and a busy
  reader. In 600 runs with a folder and a link being swapped, nothing outside was opened.
- An approval beside ACLs, capabilities and another `--install-at`. 40 and 41 hops. Holes at the
  limit, and a byte over.
- 50,000 entries with 4 KB paths (16 s), 200,000 in one folder (1 s), and 1,900 levels (1 s).

Not tried: mounts, denied permissions, and a user other than root.

### For the owner to decide
Each was seen, and none breaks a stated rule. The likeliest to hurt comes first.

1. **An approval covers entries that the report never named.** With `cache` and `bin/run` both mode
   0777, the moderator sees only `unusual mode: "cache" (mode 0777), and 1 more`. `--approved` then
   exits with 0, and a program that anyone can rewrite is installed. A member can always make the
   harmless one the example. Should a moderator be able to list all that they're approving?
2. **Who can write a file can change without changing the fingerprint.** After `chmod 664 run` and
   `chown 1234:1234 run`, `--expect` still exits with 0. README.md's `cp -a`, as root, keeps both, so
   that user and group can rewrite the installed file. Added `user.*` and `trusted.*` attributes pass
   too. Should the installer be told to reset these on its copy?
3. **A loop turns a link that climbs out from a reject into something that can be approved.**
   `secret -> loop/../../../etc/passwd` is rejected. Add `loop -> loop`, and the report names only
   `loop`, "and 1 more", and `--approved` exits with 0. Linux refuses to follow `secret`, but
   `realpath -m` and Python's `os.path.realpath` both give a path outside the add-on. Should it be
   rejected, as a path through a missing name is?
4. **An approved link to nothing can be pointed outside later.** In README.md's own example, anyone
   can make `cache/today` a link to `/etc/passwd`, and `log` then leads there. Should that be the
   example of what to approve?
5. **A wrong `--install-at` can be approved.** An upload with `l -> /opt/up/lib/f` was accepted for
   `/opt/up`. With `--approved` and `--install-at /opt`, it exits with 0, and says
   `approved: link to nothing`, which no moderator saw.

An ACL that lets others write still gives exit code 3 under `--approved`. That's the open question in
NOTES.md, and it agrees with the owner's earlier rule that such an upload is never accepted.

Three limits that the owner has already settled were seen too, each with exit code 0:
- A file was rewritten through a mapping a quarter of a second before a 1.5 s `--expect` run ended.
- A symbolic link was given a name outside in the last tenth of such a run.
- A file with 512M of holes had 256M reserved past its end.

## 2027-01-08, of a214378 (a second review of the same code)
**One small bug.** It turns away a harmless upload. I found no new way to get a bad one accepted.

### The bug: a false charge of an outside hard link, when time runs out as the walk ends
**Input.** The upload has the empty files `a/one`, `m` and `z/two`, and 49,000 more in `b`. While the
walk is at `m`, run `ln z/two a/copy` in it. A lease on `m` times that, as in test/races.py. Give a
`--max-time` that runs out just as the walk ends, which was about 1.1 s here. To find it, take 6 ms
off after each run that says `changed`, and add 6 ms after any other review.

**Right answer.** A review, with exit code 3. The file never had a name outside, and a second run
accepts the upload. README.md says that a name that's made inside never gets a watched upload
rejected. Its limit on hard links is for "when nothing could tell whether the upload changed", but
here every watch was set before the change. With a little more time, or a little less, it's a review.

**What it did,** in 5 of 150 such runs, with exit code 4:

    reject
      reject: hard link to something outside: "z/two" (found 1 of its 2 names)
      review: time budget exhausted: "." (the limit is 1.178s)

It does the same without `b`, if the program is paused past its budget as it closes the walk's last
folder.

### Tried, on the built program
- Twenty kinds of change, each made at every system call of an `--approved` run in turn (4,300 runs).
  They included swapping a file, a folder, the upload or the holding folder for a link. Nothing was
  listed or read through a link. Only changes in or after the second look got through, as Limits allows.
- Time running out at every system call in turn, with and without an outside hard link.
- Single system calls made to fail, with seven errors (917 runs). A listing that's made to fail with
  ENOENT is taken as ended. Linux gives that for a removed folder, and real removals were noticed.
- Listings cut short by signals, and a run that's stopped and resumed again and again.
- Denied permissions, as root without its capabilities. Real mounts and devices. One core, few file
  descriptors, a small stack and an empty environment.
- 150 random trees, with the depth, entry and byte budgets exactly met, and with each one short.
- 273 odd names, including each single byte, as the upload, its entries and the install folder.
- Extreme modification times, files of 2^63 - 1 bytes, 400 long attribute names on one file, an ACL of
  64 KB under 50,000 names (5 s), and 49,900 files reached through a linked holding folder (5 s).

Not tried: bind mounts, disks other than ext4 and tmpfs for the uploads, and a user other than root.

### For the owner to decide
Each was seen, and each holds up a harmless upload. In the first two the program keeps its rules, but
README.md's `cp -a` doesn't make the faithful copy that the installer expects.

1. **In a setgid staging folder, the copy doesn't match.** With `chmod 2750` on that folder, the copy's
   folders inherit the bit, and `cp -a` leaves it on. An accepted upload then gets
   `not the expected upload` and exit code 4, as if it had been tampered with. Should README.md warn of
   that, as it does of an inherited ACL?
2. **The copy can be an enormous sparse file when the upload wasn't.** A file with 300M of written
   zeros and then a 1M hole is accepted. GNU `cp -a` turns its zeros into holes, so the copy is rejected,
   even with `--approved`. Should the example use `--sparse=never`, with which it matched?
3. **The limit of 4,095 bytes on a path counts the upload's own path too.** An upload with a path of
   4,090 bytes is accepted as `up`, but goes to review by its absolute path. So one that was accepted
   can fail at installation. Should NOTES.md say so?
