# addon-gate

Inspects an unpacked add-on in its holding folder, and answers accept, review or reject, with one
small example for each reason. It runs on Linux, reads no file's contents, and writes no file.

    stet build    # writes tmp/main

    mkdir -p tmp/chat/lib
    ln -s .. tmp/chat/lib/up
    ln -s lib/up/.. tmp/chat/data
    mkfifo tmp/chat/lib/events
    tmp/main tmp/chat --install-at /opt/app/addons/chat

That prints:

    reject
      reject: link leaves the add-on: "data" -> "lib/up/..", through "lib/up" -> ".."
      reject: special file: "lib/events" (named pipe)

It exits with **0 for accept, 3 for review and 4 for reject**. Any other code means that there's no
verdict, such as 2 for a bad option or an upload that can't be opened.

| Option | Default | Meaning |
|-|-|-|
| `--install-at FOLDER` | required | the absolute path that the upload's folder will have once installed |
| `--max-depth N` | 32 | how many levels deep an entry may be |
| `--max-entries N` | 50000 | how many files, folders and links there may be |
| `--max-time TIME` | 30s | how long the inspection may take |
| `--max-holes SIZE` | 256M | how many bytes of holes sparse files may have |

| Verdict | Reasons |
|-|-|
| reject | A link that leaves the add-on. A pipe, socket or device. A file that's setuid or setgid, or has capabilities. An enormous sparse file. A hard link to something outside. A mounted folder. |
| review | An exhausted budget. A change during inspection, or a file that's still open for writing. Something that couldn't be examined or watched. A world-writable or sticky entry, or a setuid or setgid folder. Sparse files that are enormous together. A link that leads nowhere or loops. A symbolic or hard link that depends on a part that wasn't seen. |

The costliest trees tried within the default budgets took under 3 seconds and 240 MB.

## Running it well
- **A verdict is about the upload as it was.** Nobody untrusted should be able to write to it between
  inspection and installation.
- Run it as the user who owns the upload. Linux tells only that user and root whether a file is still
  open for writing, and where it won't tell, the upload goes to review.
- Accepting an upload takes /proc, and an inotify watch for each file and folder. Keep
  `fs.inotify.max_user_watches` above `--max-entries` for each run at a time, or large uploads will
  go to review.
- Keep the holding folder on a local disk. The time budget is checked between system calls, so it
  can't end one that hangs, and changes are dated by this machine's clock.

## What's proved, and what's tested
The inspector reads the upload into a tree in memory, and judges that. It's **proved** that:
- The tree never has more entries or levels than the budgets allow.
- The verdict is accept exactly when nothing was found, and no other verdict has exit code 0.
- If nothing was found, every folder in the tree is marked as fully listed, no check of the time
  budget failed, and the check for changes ran and reported none.
- If nothing was found, the tree has no special file, no setuid, setgid, sticky or world-writable
  file or folder, no file with capabilities or more holes than the limit, and no file with more hard
  links than it has names in the tree.
- If nothing was found, every link ends at an entry of the installed add-on, and never leaves it on
  the way. That's by a model of Linux's lookup, in src/lookup.stet.
- The program only reads the disk.

These are **only tested**:
- That the tree and its listings match the disk, that harmless uploads are accepted, and which reason
  is given.
- That relative links resolve as they really do in Linux, on 200 random tangles. Absolute ones have
  examples.
- That changes are noticed, that time runs out when it should, and that a swapped link never leads
  outside. Those are tried before each call to a simulated disk, and swaps are raced on a real one.
- Mounts and denied permissions, on the simulated disk alone.
- That the report stays small, and that no name can forge a line of it.
