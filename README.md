# addon-gate

Inspects an unpacked add-on in its holding folder, and answers accept, review or reject, with one
small example for each reason. It runs on Linux and writes no file. It only reads files' contents
if it's asked for a fingerprint.

    stet build    # writes tmp/main

    mkdir -p tmp/chat/lib
    ln -s .. tmp/chat/lib/up
    ln -s lib/up/.. tmp/chat/data
    mkfifo tmp/chat/lib/events
    tmp/main tmp/chat --install-at /opt/app/addons/chat

That prints:

    reject
      reject: link leaves the add-on: "data" -> "lib/up/..", through "lib/up" -> ".."
      reject: special file: "lib/events" (named pipe)

It exits with **0 for accept, 3 for review and 4 for reject**. Any other code means that there's no
verdict, such as 2 for a bad option or an upload that can't be opened. `--help` exits with 0 too, so
it has to be given alone.

| Option | Default | Meaning |
|-|-|-|
| `--install-at FOLDER` | required | the absolute path that the upload's folder will have once installed |
| `--max-depth N` | 32 | how many levels deep an entry may be |
| `--max-entries N` | 50000 | how many files, folders and links there may be |
| `--max-time TIME` | 30s | how long the inspection may take |
| `--max-holes SIZE` | 256M | how many bytes of holes sparse files may have |
| `--fingerprint` | | read the files' contents too, and print the upload's fingerprint |
| `--expect HEX` | | the same, and reject an upload that has another. HEX is 64 hex digits, in either case |
| `--approved HEX` | | in place of `--expect`, if a moderator approved that upload by hand. Giving both is a bad option |
| `--max-bytes SIZE` | 1G | how many bytes may be read for a fingerprint. It needs one of those three |

| Verdict | Reasons |
|-|-|
| reject | Not the expected upload. A link that leaves the add-on. A pipe, socket or device. A file that's setuid or setgid, or has capabilities. An enormous sparse file. A hard link to something outside. A mounted folder. |
| review | An exhausted budget. A change during inspection, or a file that's still open for writing. Something that couldn't be examined or watched. A world-writable or sticky entry, or a setuid or setgid folder. An ACL that lets others write. Sparse files that are enormous together. A link that leads nowhere or loops. A symbolic or hard link that depends on a part that wasn't seen. |

A name that comes or goes during the walk can't be told from one outside. So a report that says
`changed during inspection` gives `hard link whose other names weren't seen`, a review, in place of
`hard link to something outside`. Run it again once the upload is still. Every other reason to
reject stands, change or no change.

An ACL **lets others write** if it gives write to any named user or named group, and its mask allows
write. A folder's default ACL also does if it gives write to everyone else (`other`). That goes for
every file and folder, including the upload's own. No other ACL is a reason, so moderators may be
given one to read.

The costliest trees tried within the default budgets took about 16 seconds and 280 MB.

## From moderation to installation
A fingerprint ties a verdict to what gets installed. With `--fingerprint`, `--expect` or
`--approved`, every report ends with one more line. The moderator keeps it with the approval:

    mkdir -p tmp/notes/lib
    echo a > tmp/notes/lib/a.txt; echo hello > tmp/notes/lib.txt; touch tmp/notes/Z
    tmp/main tmp/notes --install-at /opt/app/addons/notes --fingerprint

That prints:

    accept
    fingerprint: 48519de0c844db7ea845ef698189c5373e8ccec519202afb722ae6492039c939

Days later, the installer copies the upload to where nobody else can write, checks **that copy**,
and installs it if the exit code is 0:

    approved=48519de0c844db7ea845ef698189c5373e8ccec519202afb722ae6492039c939
    cp -a tmp/notes tmp/staged
    tmp/main tmp/staged --install-at /opt/app/addons/notes --expect "$approved"

If it isn't what the moderator read, the verdict is reject, the first reason is
`not the expected upload`, and the last line has the fingerprint that it has now.

**An upload that was approved by hand** is installed with `--approved` in place of `--expect`, which
would send it to review again. Say that a moderator has read this one, and approved its fingerprint:

    mkdir -p tmp/up/cache; chmod 777 tmp/up/cache
    ln -s cache/today tmp/up/log; echo hi > tmp/up/run
    approved=3bbc54ea7fd47a04e08d4a45e8bcd8364781b92bf0399f62a06986c35ea563ba

The installer checks its copy, and again goes by the exit code alone:

    cp -a tmp/up tmp/staged-up
    tmp/main tmp/staged-up --install-at /opt/up --approved "$approved"

That exits with 0, and prints:

    accept
      approved: unusual mode: "cache" (mode 0777)
      approved: link to nothing: "log" -> "cache/today"
    fingerprint: 3bbc54ea7fd47a04e08d4a45e8bcd8364781b92bf0399f62a06986c35ea563ba

If the upload has another fingerprint, or none, the report and the exit code are those of `--expect`.
So **exit code 3 doesn't mean a match,** and an upload with no fingerprint can't be approved.

**No approval stands for an ACL that lets others write.** ACLs aren't in the fingerprint, so one could
have been added since the moderator looked. Its line stays `review:`, and the exit code is 3. Take the
ACLs off the copy, as with `setfacl -R -b`, and the same approval counts.

**When there's none.** An upload only has a fingerprint if it was seen and read whole within every
budget, was watched, didn't change, had no file open for writing, and has no reason to reject but a
mismatch. Otherwise the line is `fingerprint: none`, and a reason says why. These reviews do get one:
an unusual mode, an ACL that lets others write, sparse files that are enormous together, and a link
that leads nowhere or loops.

**Budgets.** Reading counts toward `--max-time`. `--max-bytes` limits the sum of the files' sizes,
with holes, counting each name. Over it, or once there's a reason to reject, no contents are read.
Reading 1G took about a second, and no more memory than an empty file.

**What it is.** It's the SHA-256 of a record for the upload's own folder and one for each entry, depth
first, with a folder's names in byte order. A record is `KIND MODE PATH`, a zero byte, VALUE and
another zero byte.
- KIND is `d` for a folder, `f` for a file and `l` for a symbolic link.
- MODE is four octal digits, keeping only the bits 7102, so that the usual umasks don't matter.
- PATH is the whole path in raw bytes, or `.` for the upload's own folder.
- VALUE is empty for a folder, the SHA-256 of a file's contents in lowercase hex, or a link's target.

Times, owners, ACLs, the upload's own name and which names share a file don't count, so a faithful
copy matches. Nor does `--install-at`, so give the same one as at moderation.

## Running it well
- **A verdict is about the upload as it was.** Nobody untrusted should be able to write to it between
  its last inspection and installation, or while a moderator reads it.
- **Keep the holding folder, and every folder above it, closed to members.**
- **Uploads inherit a default ACL from the holding folder.** If that lets others write, every upload
  goes to review.
- Run it as the user who owns the upload. Linux tells only that user and root whether a file is still
  open for writing, and where it won't tell, the upload goes to review.
- An inspection takes /proc, and an inotify watch for each file and folder. Keep
  `fs.inotify.max_user_watches` above `--max-entries` for each run at a time, or large uploads will
  go to review.
- Keep the holding folder on a local disk, since changes are dated by this machine's clock.
- If a member chose the upload's name, put `./` or its folder before it, so it can't be an option.

## What's proved, and what's tested
The inspector reads the upload into a tree in memory, and judges that. It's **proved** that:
- The tree never has more entries or levels than the budgets allow.
- Without an approval, the verdict is accept exactly when nothing was found. Given more than one
  argument, the program only exits with 0 after an inspection that found nothing, or that gave the
  approved fingerprint and only reasons that can be approved. In that second case it does exit with
  0, once the report is written.
- If nothing was found, every folder in the tree is marked as fully listed, and no check of the time
  budget failed.
- A check of the time fails exactly when the deadline has come. One has to pass between any two
  watches, any two batches of a folder's names, and any two entries of the walk or the second look.
- If nothing was found, every entry in the tree got a second look. It showed the same file, mode,
  size, count of links and change time, no change time after the start, and no writer.
- If nothing was found, watching was set up before the walk, and a read of the watches after the
  second look gave no change.
- Opening a folder fails unless it then has the device and inode that it had when it was examined.
- The upload's path is checked to still lead to the same folder before each watch is set and, if
  nothing was found, after the second look.
- If nothing was found, the tree has no special file, no setuid, setgid, sticky or world-writable
  file or folder, no file with capabilities or more holes than the limit, and no file with more hard
  links than it has names in the tree. Holes are taken to be a file's size less its space on disk.
- If nothing was found, every file in the tree has a judgment of its ACL, and every folder of both
  of its own, and all are harmless. An ACL is only judged harmless if Linux says that there's none, or
  its bytes don't let others write.
- If nothing was found, every link ends at an entry of the installed add-on, and never leaves it on
  the way. That's by a model of Linux's lookup, in src/lookup.stet.
- If all that was found can be approved, the tree has no special file, no setuid or setgid file, and
  no file with capabilities, more holes than the limit or more hard links than names in the tree. Every
  file and folder has its ACLs judged harmless. Every link with no finding against it stays inside.
- No inspection finds both a change and a hard link to something outside. The step that sees to that
  drops no finding, alters no other kind, and alters none unless there was a change.
- A report has one line for the verdict and one for each reason found, all in printable ASCII,
  whatever names and targets hold. That assumes that the inspector's own words in brackets are
  printable. A path or a target is shown in at most 327 bytes. A fingerprint takes one printable line.
- Once the options give an expected or approved fingerprint, the exit code is only 0 if the
  inspection gave that one. A mismatch is found exactly when it gave a different one.
- If there's a fingerprint, it's the one that was read from the judged tree, every folder in that is
  marked as fully listed, and no check of the time failed. Watching was set up before the walk, the
  second look came after the reading and found nothing, and the watches then gave no change.
- A fingerprint that was asked for is missing exactly when a reason that rules one out was found.
- Contents are only read if a fingerprint was asked for, in one pass, and only if the files' sizes are
  within the byte budget and no reason to reject has been found.
- Only an entry that was seen to be a regular file is read, once it has been opened with the device
  and inode that it had. A read asks for at most 64 KB, and for nothing past the size that was seen.
  A check of the time has to pass between any two entries, and any two reads of a file.
- The program only reads the disk.

These are **only tested**:
- That the tree and its listings match the disk, that harmless uploads are accepted, and which reason
  is given.
- That an entry gets the judgments of its own ACLs, on random ACLs on the simulated disk and on
  examples on a real one. ACLs that can't be read or understood, and a disk that keeps none, are
  only simulated.
- That relative links resolve as they really do in Linux, on 200 random tangles. Absolute ones have
  examples.
- That every file and folder gets a watch, that the second look reads the right entry, that changes
  are noticed, and that a swapped link never leads to a listing outside. Changes and swaps are tried
  before each call to a simulated disk. On a real one, swaps are raced, and a mapped file is written
  and closed in the middle of the walk.
- That a name which is made, moved or removed inside never gets a watched upload rejected. That's
  tried before each look at a name on the simulated disk, and mid-walk on a real one.
- That the deadline is the one that was asked for, that resolving links stops at it, and that a run
  that's stuck in one call ends a second after it.
- Mounts, bind mounts, denied permissions and writers that Linux won't tell about, on the simulated
  disk alone.
- That a fingerprint is the hash described above, on examples and against a plain model on 60 random
  uploads, and that edits change it.
- Which reasons rule out a fingerprint, how the options are read, and that every report has the last
  line, even a stuck run's.
- Which reasons can be approved, how they're shown, and that `--approved` answers as `--expect` does
  when there's no match. That a link which is reported as leading nowhere or looping, and so can be
  approved, doesn't leave the add-on.
- That a change during reading is noticed, and that nothing is read through a link. Changes, swaps and
  failures are tried at each call to the simulated disk. On a real one, a file is written through a
  mapping, cut, grown and swapped for a pipe in the middle of the reading.
- That each example is the smallest, and names at most three other links.

## Limits
Inspection runs from when the watches are set until the second look begins, which is about the last
quarter of a run that reads no contents. Most changes before and after that are noticed too, but these **can be missed**:
- At the start of a run, a write through a memory mapping that's closed before its watch is set.
  Watching 24,000 folders takes about half a second.
- At the end, after an entry's second look, a write through a new mapping that stays open, or a hard
  link from outside to a symbolic link.

There are four other limits:
- Someone who can write to the holding folder, or to one above it, can swap a folder for a link and
  send **one stray watch** or open outside. Nothing there is listed or read.
- Holes are a file's size less its space on disk, so space that's reserved past its end can hide
  them.
- A hard link **stays rejected when nothing could tell whether the upload changed.** That takes
  watches that couldn't be set or read, and a second look that ends early, as at a file that's open
  for writing. A name that was made inside mid-walk is then taken for one outside.
- A mounted file isn't judged, since no upload can bring one.
