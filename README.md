# addon-gate

Inspects an unpacked add-on in its holding folder, and answers accept, review or reject, with one
small example for each reason. It runs on Linux and writes no file. It only reads files' contents
if it's asked for a fingerprint.

    stet build    # writes tmp/main

    mkdir -p tmp/chat/lib
    ln -s .. tmp/chat/lib/up
    ln -s lib/up/.. tmp/chat/data
    mkfifo tmp/chat/lib/events
    tmp/main tmp/chat --install-at /opt/app/addons/chat

That prints:

    reject
      reject: link leaves the add-on: "data" -> "lib/up/..", through "lib/up" -> ".."
      reject: special file: "lib/events" (named pipe)

It exits with **0 for accept, 3 for review and 4 for reject**. Any other code means that there's no
verdict, such as 2 for a bad option or an upload that can't be opened. `--help` exits with 0 too, so
it has to be given alone.

| Option | Default | Meaning |
|-|-|-|
| `--install-at FOLDER` | required | the absolute path that the upload's folder will have once installed |
| `--max-depth N` | 32 | how many levels deep an entry may be |
| `--max-entries N` | 50000 | how many files, folders and links there may be |
| `--max-time TIME` | 30s | how long the inspection may take |
| `--max-holes SIZE` | 256M | how many bytes of holes sparse files may have |
| `--fingerprint` | | read the files' contents too, and print the upload's fingerprint |
| `--expect HEX` | | the same, and reject an upload that has another. HEX is 64 hex digits, in either case |
| `--approved HEX` | | in place of `--expect`, if a moderator approved that upload by hand. Giving both is a bad option |
| `--max-bytes SIZE` | 1G | how many bytes may be read for a fingerprint. It needs one of those three |
| `--list-all` | | give each occurrence of a reason its own line, in place of one example and `, and N more` |

| Verdict | Reasons |
|-|-|
| reject | Not the expected upload. A link that leaves the add-on. A pipe, socket or device. A file that's setuid or setgid, or has capabilities. An enormous sparse file. A hard link to something outside. A mounted folder. |
| review | An exhausted budget. A change during inspection, or a file that's still open for writing. Something that couldn't be examined or watched. A world-writable or sticky entry, or a setuid or setgid folder. An ACL that lets others write. Sparse files that are enormous together. A link that leads nowhere or loops. A symbolic or hard link that depends on a part that wasn't seen. |

A link whose own target has a `..` anywhere after a link that leads into a loop **leaves the add-on**,
wherever that `..` might land. Programs such as `realpath -m` read on past a loop. So this can reject
a link that Linux could never follow out, such as `loop/x/..`. A link that only passes through such a
link just loops, and a chain that's merely over 40 hops isn't a loop.

A name that comes or goes during the walk can't be told from one outside. So a report that says
`changed during inspection` gives `hard link whose other names weren't seen`, a review, in place of
`hard link to something outside`. So does one that says `time budget exhausted`, since there may have
been no time to notice a change. Run it again once the upload is still, or with more time. Every
other reason to reject stands.

An ACL **lets others write** if it gives write to any named user or named group, and its mask allows
write. A folder's default ACL also does if it gives write to everyone else (`other`). That goes for
every file and folder, including the upload's own. No other ACL is a reason, so moderators may be
given one to read.

The costliest trees tried within the default budgets took about 16 seconds and 280 MB. With
`--list-all`, the longest report tried had 120 MB, and took another 2 seconds and 240 MB. That time
is outside `--max-time`, and grows with the depth: 48,000 links at 1,900 levels took 15 seconds.

## From moderation to installation
A fingerprint ties a verdict to what gets installed. With `--fingerprint`, `--expect` or
`--approved`, every report ends with one more line. The moderator keeps it with the approval:

    mkdir -p tmp/notes/lib
    echo a > tmp/notes/lib/a.txt; echo hello > tmp/notes/lib.txt; touch tmp/notes/Z
    tmp/main tmp/notes --install-at /opt/app/addons/notes --fingerprint

That prints:

    accept
    fingerprint: 48519de0c844db7ea845ef698189c5373e8ccec519202afb722ae6492039c939

Days later, the installer copies the upload into a new private folder, and checks **that copy**. The
staging folder, which is `tmp` here, has to be one that nobody else can write to.

    approved=48519de0c844db7ea845ef698189c5373e8ccec519202afb722ae6492039c939
    private=$(mktemp -d tmp/staged.XXXXXX) &&
      chmod g-s "$private" &&
      cp -a --no-preserve=ownership tmp/notes "$private/copy" &&
      chmod -R g-w "$private" &&
      tmp/main "$private/copy" --install-at /opt/app/addons/notes --expect "$approved"

If the exit code is 0, move `"$private/copy"` into place. Either way, then remove `"$private"`.

**The check itself doesn't cover owners or group write,** so leave out none of those steps. They make
the copy wholly the installer's, with nothing but links writable by its group, and nobody else can
reach it until it's moved. `chmod -R` is given the private folder, since it would follow the copy if
the upload had been swapped for a link. `chmod g-s` keeps a setgid staging folder from handing its bit
and its group down to the copy. A folder that's setgid in the upload stays so.

If the copy isn't what the moderator read, the verdict is reject, the first reason is
`not the expected upload`, and the last line has the fingerprint that it has now.

**Moderators: use `--list-all` before you approve an upload by hand.** An approval stands for every
occurrence of a reason, and without that option you're shown only one of each. A reason's lines go
depth first, with a folder's names in byte order.

    mkdir -p tmp/up/cache; chmod 777 tmp/up/cache
    ln -s cache/today tmp/up/log; echo hi > tmp/up/run
    tmp/main tmp/up --install-at /opt/up --fingerprint --list-all

That prints:

    review
      review: unusual mode: "cache" (mode 0777)
      review: link to nothing: "log" -> "cache/today"
    fingerprint: 3bbc54ea7fd47a04e08d4a45e8bcd8364781b92bf0399f62a06986c35ea563ba

**An upload that was approved by hand** is installed with `--approved` in place of `--expect`, which
would send it to review again. The installer takes the same steps, and goes by the exit code alone:

    approved=3bbc54ea7fd47a04e08d4a45e8bcd8364781b92bf0399f62a06986c35ea563ba
    private=$(mktemp -d tmp/staged.XXXXXX) &&
      chmod g-s "$private" &&
      cp -a --no-preserve=ownership tmp/up "$private/copy" &&
      chmod -R g-w "$private" &&
      tmp/main "$private/copy" --install-at /opt/up --approved "$approved"

That exits with 0, and prints:

    accept
      approved: unusual mode: "cache" (mode 0757)
      approved: link to nothing: "log" -> "cache/today"
    fingerprint: 3bbc54ea7fd47a04e08d4a45e8bcd8364781b92bf0399f62a06986c35ea563ba

If the upload has another fingerprint, or none, the report and the exit code are those of `--expect`.
So **exit code 3 doesn't mean a match,** and an upload with no fingerprint can't be approved.

**No approval stands for an ACL that lets others write.** ACLs aren't in the fingerprint, so one could
have been added since the moderator looked. Its line stays `review:`, and the exit code is 3. Take the
ACLs off the copy, as with `setfacl -R -b "$private"`, and the same approval counts. The `chmod` above
takes write out of each access ACL's mask, so in the installer's copy only a default ACL can still let
others write.

**When there's none.** An upload only has a fingerprint if it was seen and read whole within every
budget, was watched, didn't change, had no file open for writing, and has no reason to reject but a
mismatch. Otherwise the line is `fingerprint: none`, and a reason says why. These reviews do get one:
an unusual mode, an ACL that lets others write, sparse files that are enormous together, and a link
that leads nowhere or loops.

**Budgets.** Reading counts toward `--max-time`. `--max-bytes` limits the sum of the files' sizes,
with holes, counting each name. Over it, or once there's a reason to reject, no contents are read.
Reading 1G took about a second, and no more memory than an empty file.

**What it is.** It's the SHA-256 of a record for the upload's own folder and one for each entry, depth
first, with a folder's names in byte order. A record is `KIND MODE PATH`, a zero byte, VALUE and
another zero byte.
- KIND is `d` for a folder, `f` for a file and `l` for a symbolic link.
- MODE is four octal digits, keeping only the bits 7102, so that the usual umasks don't matter.
- PATH is the whole path in raw bytes, or `.` for the upload's own folder.
- VALUE is empty for a folder, the SHA-256 of a file's contents in lowercase hex, or a link's target.

Times, owners, group write, ACLs, the upload's own name and which names share a file don't count, so a
faithful copy matches. Nor does `--install-at`, so give the same one as at moderation.

## Running it well
- **A verdict is about the upload as it was.** Nobody untrusted should be able to write to it between
  its last inspection and installation, or while a moderator reads it.
- **Keep the holding folder, and every folder above it, closed to members.**
- **Uploads inherit a default ACL from the holding folder.** If that lets others write, every upload
  goes to review.
- Run it as the user who owns the upload. Linux tells only that user and root whether a file is still
  open for writing, and where it won't tell, the upload goes to review.
- An inspection takes /proc, and an inotify watch for each file and folder. Keep
  `fs.inotify.max_user_watches` above `--max-entries` for each run at a time, or large uploads will
  go to review.
- Keep the holding folder on a local disk, since changes are dated by this machine's clock.
- If a member chose the upload's name, put `./` or its folder before it, so it can't be an option.

## What's proved, and what's tested
The inspector reads the upload into a tree in memory, and judges that. The proofs are about that tree,
and about the order of the inspector's steps. They all rest on two things that are **only tested**:
- **That the tree matches the disk.** It has every name in each folder that it marks as fully listed,
  and each entry's own mode, target and ACLs.
- **That the inspection uses what you asked for:** your upload, install folder, budgets and limits,
  and the fingerprint that you gave.

[Limits](#limits) says what can still be missed. Below, an inspection is *clean* if it found no reason
to review or reject.

### The exit code
Proved:
- Without an approval, the verdict is accept exactly when the inspection is clean.
- Exit code 0 takes a clean inspection, or one with the approved fingerprint and only reasons that can
  be approved. The exception is a run with a single argument, such as `--help`.
- With the approved fingerprint and only such reasons, it does exit with 0, once the report is written.
- With `--expect` or `--approved`, it only exits with 0 if the inspection gave that fingerprint.
  `not the expected upload` is found exactly when it gave a different one.

Only tested: that harmless uploads are accepted, which reason is given, whether that's a review or a
reject, and which reasons can be approved. Also that `--approved` answers as `--expect` does when
there's no match.

### What an accepted upload can hold
Proved:
- Even with an approval, it has no special file, no setuid or setgid file, and no file with
  capabilities, more holes than the limit, or a hard link from outside.
- Even with an approval, all its ACLs were judged harmless. An ACL is only judged so if Linux says
  that there's none, or if it doesn't let others write.
- If the inspection is clean, no file or folder is setuid, setgid, sticky or world-writable.
- Each link that has no reason against it ends at an entry of the installed add-on, and never leaves
  it on the way. In a clean inspection that's every link. This goes by a model of how Linux follows
  links, in src/lookup.stet.

Only tested:
- **That an approved link doesn't leave the add-on.** Nothing is proved of a link that's reported as
  leading nowhere or looping.
- **That a link which climbs after a loop is rejected.** That's tried on examples, and on 300 random
  tangles against a plain model and Python's `realpath`.
- That links resolve as they really do in Linux: relative ones on 200 random tangles, and absolute
  ones on examples.
- Finding sparse files that are enormous together.
- Mounts, denied permissions, ACLs that can't be read or understood, and a disk that keeps no ACLs.
  These are tried on a simulated disk alone.

### Budgets
Proved:
- The tree never has more entries or levels than the budgets allow.
- If the inspection is clean or gives a fingerprint, every folder is marked as fully listed, and no
  check of the time found that it had run out.
- The time is checked between any two watches, batches of a folder's names or reads of a file, and
  between any two entries of the walk, the reading or the second look.

Only tested:
- **That an upload over the depth or entry budget isn't accepted.** That depends on noticing that a
  folder has more names than there's room for.
- That resolving links stops when time runs out, and that a stuck run ends a second later.

### Changes and swaps
The inspector has Linux watch the upload for changes, and ends with a second look at each entry.

Proved:
- If the inspection is clean or gives a fingerprint, the second look covered every entry. Each had the
  same inode, mode, size, count of hard links and change time as before. None had a change time after
  the start, or was open for writing. The upload's path then still led to the same folder.
- In such an inspection, watching began before the walk, and had shown no change after the second look.
- A folder is only opened for use if it's still the one that was examined. The upload's path is checked
  to still lead to the same folder before each watch is set.
- No inspection that finds a change, or that the time budget is exhausted, also finds a hard link to
  something outside. That hard link gets another reason, and no other reason that was found is altered.

Only tested, on a simulated disk and by races on a real one:
- **That changes are noticed,** during the walk and the reading. That includes that every file and
  folder gets a watch, and that the second look reads the right entry.
- **That a swapped link never leads to a listing or a read outside.**
- That a name which is made, moved or removed inside never gets a watched upload rejected, whenever
  time runs out.
- Writers that Linux won't tell about, on the simulated disk alone.

### Reading and fingerprints
Proved:
- The program never writes to a file or a folder.
- Contents are only read if a fingerprint was asked for, the files' sizes are within the byte budget,
  and no reason to reject has been found. They're read in one pass, before the second look.
- Only regular files are read, and each is first checked to be the one that was examined. A read takes
  at most 64 KB, and nothing past the size that was seen.
- A fingerprint comes from the same tree as the verdict. One that was asked for is missing exactly when
  a reason that rules one out was found.

Only tested:
- **That a fingerprint is the hash described above, and that edits change it.** That's tried on
  examples, and against a plain model on 60 random uploads.
- Which reasons rule out a fingerprint.

### The report
Proved, for all but a stuck run's report, which shows no names:
- No name or target can add a line. A report has a first line, one for each reason, and one for any
  fingerprint. With `--list-all`, it has as many lines for reasons as there are occurrences. All are
  printable ASCII, as long as the inspector's own words in brackets are.
- A path or a target is shown in at most 327 bytes.

Only tested: what the lines say, including that the first agrees with the exit code. Also that each
example is the smallest and names at most three other links, and that a fingerprint's line is always
printed when it's asked for. For `--list-all`, that the option is heeded, and that **each line names
its own occurrence,** in order.

### The installer's steps
Nothing is proved of them. They're taken from this page and tested as root, with GNU coreutils, on 40
random uploads and staging folders, and on some uploads that were tampered with.

## Limits
Inspection runs from when the watches are set until the second look begins, which is about the last
quarter of a run that reads no contents. Most changes before and after that are noticed too, but these **can be missed**:
- At the start of a run, a write through a memory mapping that's closed before its watch is set.
  Watching 24,000 folders takes about half a second.
- At the end, after an entry's second look, a write through a new mapping that stays open, or a hard
  link from outside to a symbolic link.

There are four other limits:
- Someone who can write to the holding folder, or to one above it, can swap a folder for a link and
  send **one stray watch** or open outside. Nothing there is listed or read.
- Holes are a file's size less its space on disk, so space that's reserved past its end can hide
  them.
- A hard link **stays rejected when nothing could tell whether the upload changed.** That takes
  watches that couldn't be set or read, and a second look that ends early with time to spare, as at a
  file that's open for writing. A name that was made inside mid-walk is then taken for one outside.
- A mounted file isn't judged, since no upload can bring one.
