# addon-gate

addon-gate checks the add-ons that members of a vendor's community upload, before anyone installs
them. It inspects an upload's folder for such things as links that lead out of it, special files and
privileged modes, and answers accept, review or reject. It doesn't judge what the add-on's code
does. It runs on Linux, and writes no file.

It's run twice on each add-on:
1. **A moderator** runs it once the upload is unpacked into its holding folder. It gives a verdict
   and a *fingerprint*, which is a hash of the whole upload.
2. **The installer** runs it days later on a private copy, with that fingerprint, so that what's
   installed is what the moderator saw.

## Inspecting an upload
Build the program with `stet build`, which writes tmp/main. Then give it an upload, and the folder
that the add-on will be installed as. Run this page's examples from the project's top, in order.

    mkdir -p tmp/chat/lib
    ln -s .. tmp/chat/lib/up
    ln -s lib/up/.. tmp/chat/data
    mkfifo tmp/chat/lib/events
    tmp/main tmp/chat --install-at /opt/app/addons/chat

That exits with 4, and prints:

    reject
      reject: link leaves the add-on: "data" -> "lib/up/..", through "lib/up" -> ".."
      reject: special file: "lib/events" (named pipe)

The first line is the verdict, and each other line is a reason with one small example. The exit code
is **0 for accept, 3 for review and 4 for reject**. Any other code means that there's no verdict,
such as 2 for a bad option or an upload that can't be opened.

A symbolic link **leaves the add-on** if following it after installation would step outside the
add-on's folder, even if it then came back in. Here `lib/up` stays inside, since it leads to the
add-on's own folder, but `data` goes on from there to the folder above.

| Verdict | Reasons |
|-|-|
| reject | Not the expected upload. A link that leaves the add-on. A pipe, socket or device. A file that's setuid or setgid, or has capabilities. An enormous sparse file. A hard link to something outside. A mounted folder. |
| review, which a moderator can approve | An unusual mode: a world-writable or sticky entry, or a setuid or setgid folder. Sparse files that are enormous together. A link that leads nowhere or loops. |
| review, which nobody can approve | An exhausted budget. A change during inspection, or a file that's still open for writing. Something that couldn't be examined or watched. An ACL that lets others write. A symbolic or hard link that depends on a part that wasn't seen. |

### Moderating
Ask for the fingerprint, and keep it with your approval.

    mkdir -p tmp/notes/lib
    echo a > tmp/notes/lib/a.txt; echo hello > tmp/notes/lib.txt; touch tmp/notes/Z
    tmp/main tmp/notes --install-at /opt/app/addons/notes --fingerprint

That exits with 0, and prints:

    accept
    fingerprint: 48519de0c844db7ea845ef698189c5373e8ccec519202afb722ae6492039c939

**Use `--list-all` before you approve a review by hand.** An approval stands for every occurrence of
a reason, and without that option you're shown only one of each.

    mkdir -p tmp/up/cache; chmod 777 tmp/up/cache
    ln -s cache/today tmp/up/log; echo hi > tmp/up/run
    tmp/main tmp/up --install-at /opt/up --fingerprint --list-all

That exits with 3, and prints:

    review
      review: unusual mode: "cache" (mode 0777)
      review: link to nothing: "log" -> "cache/today"
    fingerprint: 3bbc54ea7fd47a04e08d4a45e8bcd8364781b92bf0399f62a06986c35ea563ba

**Don't approve a real upload like this one.** Anyone could later make `cache/today` a link to
`/etc/passwd`, and `log` would then lead there.

### Installing
The installer copies the upload into a new private folder, and checks **that copy**, with the same
`--install-at` as the moderator gave. The staging folder, which is `tmp` here, has to be one that
nobody else can write to. Leave out none of these steps.

    approved=48519de0c844db7ea845ef698189c5373e8ccec519202afb722ae6492039c939
    private=$(mktemp -d tmp/staged.XXXXXX) &&
      chmod g-s "$private" &&
      cp -a --no-preserve=ownership tmp/notes "$private/copy" &&
      chmod -R g-w "$private" &&
      tmp/main "$private/copy" --install-at /opt/app/addons/notes --expect "$approved"

If the exit code is 0, move `"$private/copy"` into place. Either way, then remove `"$private"`.

An upload that was approved by hand takes the same steps, with `--approved` in place of `--expect`,
which would send it to review again.

    approved=3bbc54ea7fd47a04e08d4a45e8bcd8364781b92bf0399f62a06986c35ea563ba
    private=$(mktemp -d tmp/staged.XXXXXX) &&
      chmod g-s "$private" &&
      cp -a --no-preserve=ownership tmp/up "$private/copy" &&
      chmod -R g-w "$private" &&
      tmp/main "$private/copy" --install-at /opt/up --approved "$approved"

That exits with 0, and prints:

    accept
      approved: unusual mode: "cache" (mode 0757)
      approved: link to nothing: "log" -> "cache/today"
    fingerprint: 3bbc54ea7fd47a04e08d4a45e8bcd8364781b92bf0399f62a06986c35ea563ba

With either option, a copy that has another fingerprint is rejected as `not the expected upload`,
and no approval counts for one that has none. So go by exit code 0 alone: **3 doesn't mean a
match.**

## What's proved, and what's only tested
The inspector has Linux watch the upload for changes, walks it into a tree in memory, judges that
tree, and ends with a second look at each entry. The proofs are about the tree, and the order of
those steps. They all rest on two things that are **only tested**: that the tree matches the disk,
and that the inspection uses the upload and the options that you gave.

Below, an inspection is *clean* if it found no reason to review or reject.

### Proved
- **The exit code.** Without an approval, the verdict is accept exactly when the inspection is
  clean. With the approved fingerprint, it's accept exactly when every reason can be approved.
  Nothing else exits with 0, except a run with a single argument, such as `--help`. With `--expect`
  or `--approved`, exit code 0 takes that fingerprint, and `not the expected upload` is found
  exactly when there's another.
- **What's accepted.** Even with an approval, the upload has no special file, no ACL that lets
  others write, and no file that's setuid or setgid, or has capabilities, too many holes or a hard
  link from outside. If the inspection is clean, it has no unusual mode either.
- **Links.** In an accepted upload, each link with no reason against it ends at an entry of the
  add-on, and never leaves on the way. This goes by a model of how Linux follows links, in
  src/lookup.stet.
- **Budgets.** The tree never has more entries or levels than the budgets allow. The time is checked
  between any two watches, batches of names, reads of a file, or entries of the walk, the reading or
  the second look.
- **Seen whole and unchanged.** If the inspection is clean or gives a fingerprint, every folder is
  marked as fully listed, and no check of the time failed. The second look found each entry with the
  same inode, mode, size, count of hard links and change time, no change time after the start, and
  no writer. The upload's path still led to the same folder, and watches that were set before the
  walk showed nothing.
- **Swaps.** A folder is only opened for use, and a file only read, if it's still the one that was
  examined. The upload's path is checked before each watch is set.
- **No false charge.** An inspection that finds a change, or that time ran out, never also finds a
  hard link to something outside. Deciding that drops no reason, and alters no other.
- **Reading.** The program never writes to a file or a folder. It only reads contents for a
  fingerprint, within the byte budget, with no reason to reject found, and before the second look.
  It reads only regular files, at most 64 KB at a time, and nothing past the size that it saw.
- **Fingerprints.** A fingerprint comes from the same tree as the verdict. One that was asked for is
  missing exactly when a reason that rules one out was found.
- **The report.** No name can add a line to it. It has one for the verdict, one for each reason (or
  each occurrence, with `--list-all`) and one for any fingerprint. All are printable ASCII if the
  inspector's own words in brackets are, and a path takes at most 327 bytes. This leaves out a stuck
  run's report, which shows no names.

### Only tested
- Harmless uploads are accepted, and the others get the right reasons. That includes which reasons
  reject, can be approved or rule out a fingerprint, and finding sparse files that are enormous
  together.
- **An approved link doesn't leave the add-on,** and one that climbs after a loop is rejected. Links
  are tried on examples, and on 500 random tangles against Linux, a plain model or Python's
  `realpath`.
- **An upload over the depth or entry budget isn't accepted.** Resolving links stops when time runs
  out, and a stuck run ends a second later.
- **Changes are noticed, and a swapped link never leads to a listing or a read outside.** A name
  that comes or goes inside never gets a watched upload rejected. These are tried on a simulated
  disk, and by races on a real one.
- **A fingerprint is the hash that's described below,** and edits change it. That's tried on
  examples, and against a plain model on 60 random uploads. Without a match, `--approved` answers as
  `--expect` does.
- The report's lines say the right things, its first agrees with the exit code, and the options for
  it are heeded. With `--list-all`, **each line names its own occurrence.**
- Mounts, denied permissions, ACLs that can't be read or understood, a disk that keeps none, and
  writers that Linux won't tell about are tried on a simulated disk alone.
- The examples and the installer's steps are run from this page, with GNU coreutils. The steps are
  also tried as root on 40 random uploads and staging folders, and on some that were tampered with.

## Fine points
### Options
| Option | Default | Meaning |
|-|-|-|
| `--install-at FOLDER` | required | the absolute path that the upload's folder will have once installed |
| `--max-depth N` | 32 | how many levels deep an entry may be |
| `--max-entries N` | 50000 | how many files, folders and links there may be |
| `--max-time TIME` | 30s | how long the inspection may take, including reading but not writing the report |
| `--max-holes SIZE` | 256M | how many bytes of holes sparse files may have |
| `--fingerprint` | | read the files' contents too, and end the report with the upload's fingerprint |
| `--expect HEX` | | the same, and reject an upload that has another. HEX is 64 hex digits, in either case |
| `--approved HEX` | | in place of `--expect`, if a moderator approved that upload by hand. Giving both is a bad option |
| `--max-bytes SIZE` | 1G | the most that the files' sizes may add up to, counting holes and each name. It needs one of those three |
| `--list-all` | | give each occurrence its own line, in the fingerprint's order, in place of one example and `, and N more` |

`--help` exits with 0 as accept does, so it has to be given alone. If a member chose the upload's
name, put `./` or its folder before it, so that it can't be an option.

### Links
- An absolute link is inside only if it goes straight down into the install folder and stays there.
- A link is followed through names that don't exist yet, since the add-on could make them. So
  `new/../..` leaves, though Linux would stop at `new` today.
- A link leaves if its own target has a `..` anywhere after a link that leads into a loop, as in
  `loop/x/..`. Linux stops at a loop, but programs such as `realpath -m` read on. A link that only
  passes through such a link just loops.
- A chain of over 40 hops isn't a loop in that sense. It goes to review, unless it would then leave.
- A hard link's name that comes or goes during the walk can't be told from one outside. So after a
  change, or when time runs out, the reason is `hard link whose other names weren't seen`, a review.
  Run it again once the upload is still, or with more time. Every other reason to reject stands.

### ACLs
An ACL **lets others write** if it gives write to a named user or group, and its mask allows write.
A folder's default ACL also does if it gives write to everyone else (`other`). That goes for the
upload's own folder too. No other ACL is a reason, so moderators may be given one to read.

No approval stands for such an ACL, since it could have been added after the moderator looked. Take
the ACLs off the copy, as with `setfacl -R -b "$private"`, and the same approval counts. The
installer's `chmod` takes write out of each access ACL's mask, so only a default ACL can hold the
copy up.

### Fingerprints
A fingerprint is the SHA-256 of a record for the upload's own folder and one for each entry, depth
first, with a folder's names in byte order. A record is `KIND MODE PATH`, a zero byte, VALUE and
another zero byte.
- KIND is `d` for a folder, `f` for a file and `l` for a symbolic link.
- MODE is four octal digits, keeping only the bits 7102, so that the usual umasks don't matter.
- PATH is the whole path in raw bytes, or `.` for the upload's own folder.
- VALUE is empty for a folder, the SHA-256 of a file's contents in lowercase hex, or a link's
  target.

Times, owners, group write, ACLs, the upload's own name and which names share a file don't count, so
a faithful copy matches. Any reason but a mismatch, an ACL that lets others write, or one that can
be approved rules a fingerprint out. The last line is then `fingerprint: none`.

### Why the installer takes those steps
The check doesn't cover owners or group write. So the steps make the copy wholly the installer's,
with nothing but links writable by its group, and nobody else can reach it until it's moved.
`chmod -R` is given the private folder, since it would follow the copy if the upload had been
swapped for a link. `chmod g-s` keeps a setgid staging folder from handing its bit and its group
down to the copy. A folder that's setgid in the upload stays so.

### Setting up the machine
- **Keep the holding folder, and every folder above it, closed to members.** A verdict is about the
  upload as it was, so nobody untrusted should be able to write to it afterward, or while a
  moderator reads it.
- Uploads inherit a default ACL from the holding folder. If that lets others write, they all go to
  review.
- Keep the holding folder on a local disk, since changes are dated by this machine's clock.
- Run the program as root or as the upload's owner. Linux tells nobody else whether a file is still
  open for writing, and the upload then goes to review.
- An inspection needs /proc, and an inotify watch for each file and folder. Keep
  `fs.inotify.max_user_watches` above `--max-entries` for each run at a time, or large uploads go to
  review.
- The costliest trees that were tried within the default budgets took about 16 seconds and 280 MB,
  and reading 1G took a second. `--list-all` added up to 2 seconds and 240 MB, or 15 seconds at
  1,900 levels.

## Limits
These can let through something that you wouldn't want:
- **An approved link to nothing can be pointed outside later** by whoever can make the missing name.
- **Holes and `--install-at` aren't in the fingerprint,** so `--approved` can stand for a reason
  that the moderator never saw.
- Inspection runs from when the watches are set until the second look begins, which is about the
  last quarter of a run that reads no contents. Most changes outside that span are noticed too. But
  before it, a write through a memory mapping that's closed before its watch is set can be missed.
  After an entry's second look, so can a write through a new mapping that stays open, or a hard link
  from outside to a symbolic link.
- Someone who can write to the holding folder, or to one above it, can swap a folder for a link and
  send one stray watch or open outside. Nothing there is listed or read.
- Holes are a file's size less its space on disk, so space that's reserved past its end can hide
  them.
- A mounted file isn't judged, since no upload can bring one.

These can hold up a harmless upload:
- GNU `cp -a` can turn written zeros into holes, so the copy of an accepted upload can be rejected.
  With `--sparse=never` it matched.
- A path of over 4,095 bytes can't be watched. That counts the upload's own path, so a staged copy
  can go to review when the upload didn't.
- A name that's made inside mid-walk is taken for a hard link to something outside if nothing could
  tell that the upload changed. That takes watches that couldn't be set or read, and a second look
  that ends early with time to spare, as at a file that's open for writing.
