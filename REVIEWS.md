# Reviews

## 2027-01-08, of 5aba4d9 (after `--approved`)
**No bug found.**

### Tried, on the built program
- 2,800 random uploads on ext4 and tmpfs, with `--approved`, against a separate model of escapes and
  fingerprints. They had odd names, odd modes, hard-linked links, and absolute, broken and looping links.
- Empty, malformed, repeated, zero and huge options. Some 40 spellings of the upload's path, some
  through links. A full or closed output.
- Every `--max-time` from 18 to 109 ms on one approved upload, a file held under a lease, and eight
  runs at once on one upload.
- A file cut or replaced while it was read, the upload moved away and back, a busy writer and a busy
  reader. In 600 runs with a folder and a link being swapped, nothing outside was opened.
- An approval beside ACLs, capabilities and another `--install-at`. 40 and 41 hops. Holes at the
  limit, and a byte over.
- 50,000 entries with 4 KB paths (16 s), 200,000 in one folder (1 s), and 1,900 levels (1 s).

Not tried: mounts, denied permissions, and a user other than root.

### For the owner to decide
Each was seen, and none breaks a stated rule. The likeliest to hurt comes first.

1. **An approval covers entries that the report never named.** With `cache` and `bin/run` both mode
   0777, the moderator sees only `unusual mode: "cache" (mode 0777), and 1 more`. `--approved` then
   exits with 0, and a program that anyone can rewrite is installed. A member can always make the
   harmless one the example. Should a moderator be able to list all that they're approving?
2. **Who can write a file can change without changing the fingerprint.** After `chmod 664 run` and
   `chown 1234:1234 run`, `--expect` still exits with 0. README.md's `cp -a`, as root, keeps both, so
   that user and group can rewrite the installed file. Added `user.*` and `trusted.*` attributes pass
   too. Should the installer be told to reset these on its copy?
3. **A loop turns a link that climbs out from a reject into something that can be approved.**
   `secret -> loop/../../../etc/passwd` is rejected. Add `loop -> loop`, and the report names only
   `loop`, "and 1 more", and `--approved` exits with 0. Linux refuses to follow `secret`, but
   `realpath -m` and Python's `os.path.realpath` both give a path outside the add-on. Should it be
   rejected, as a path through a missing name is?
4. **An approved link to nothing can be pointed outside later.** In README.md's own example, anyone
   can make `cache/today` a link to `/etc/passwd`, and `log` then leads there. Should that be the
   example of what to approve?
5. **A wrong `--install-at` can be approved.** An upload with `l -> /opt/up/lib/f` was accepted for
   `/opt/up`. With `--approved` and `--install-at /opt`, it exits with 0, and says
   `approved: link to nothing`, which no moderator saw.

An ACL that lets others write still gives exit code 3 under `--approved`. That's the open question in
NOTES.md, and it agrees with the owner's earlier rule that such an upload is never accepted.

Three limits that the owner has already settled were seen too, each with exit code 0:
- A file was rewritten through a mapping a quarter of a second before a 1.5 s `--expect` run ended.
- A symbolic link was given a name outside in the last tenth of such a run.
- A file with 512M of holes had 256M reserved past its end.
