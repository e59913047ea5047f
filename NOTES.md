# Notes

## Open questions
None.

## Rules that must always hold
1. An upload that exhausts a budget, or that couldn't be seen whole, is never accepted.
2. An upload that changes during inspection is never accepted.
3. An upload with a link that leaves the installed add-on's folder is never accepted, even if the
   link only leaves with the help of other links, and even if it comes back in. A link whose own
   target has a `..` after a link that leads into a loop counts as leaving. No approval changes that.
4. Swapping a folder for a link mid-walk never leads the inspector outside, but for the one stray
   watch in README.md's limits.
5. An upload with a special file, a privileged mode, an enormous sparse file or a hard link to
   something outside is never accepted.
6. However hostile the tree, the inspector stays within its budgets, and changes nothing.
7. Each reason comes with one small example, and no file name can forge a line of the report. With
   `--list-all`, each occurrence has its own line, and so does all that an approval would stand for.
8. Whatever an upload is named, it only gets exit code 0 by being inspected and accepted.
9. An upload with an ACL that lets others write, as README.md defines it, is never accepted, even
   with an approval.
10. No report that says `changed during inspection` or `time budget exhausted` also says
    `hard link to something outside`.
11. With `--expect` or `--approved`, an upload is only accepted if it has that fingerprint.
12. A fingerprint is only given for a whole upload that held still while it was judged and read.
13. Reading keeps to the budgets, and never reads a special file or through a link.
14. Without `--fingerprint`, `--expect` or `--approved`, no contents are read.
15. Without `--approved`, an upload with any reason against it is never accepted.
16. README.md's steps for the installer check a copy that's wholly the installer's, in which nothing
    but a link is writable by its group. Nobody else can reach it before it has passed, and the steps
    alter neither the upload nor anything that a link leads to.

## Other rules
- An upload may use all of its depth and entry budgets. Only needing more exhausts them. Its own
  folder has depth 0, and isn't an entry.
- An exhausted budget, a change or a stuck run is a review.
- When time runs out, the entries seen so far are judged by their metadata, but no more links are
  resolved, and even a true hard link to something outside is only a review. A run that's still going
  a second later ends as a review, whatever it had found.
- The upload's own folder can't be a link. That gets no verdict. The folders above it may be links,
  so `link/.` names the folder that the link leads to.
- An upload has changed if its path has come to lead to another folder.
- The install folder is compared byte for byte, and is never looked up on this machine.
- An absolute link that goes straight down into the install folder, and stays there, is inside.
  Every other absolute link escapes.
- A link is followed through names that don't exist yet, since the add-on could make them. So
  `new/../..` is rejected, though Linux would stop at `new` today.
- A link that needs more than Linux's 40 hops goes to review, or is rejected if it would then escape.
- Inspection runs from when the watches are set until the second look begins. Every folder and file
  gets a watch, and before the walk there's a wait of 20 ms for the disk's clock to tick (2 s if it
  keeps whole seconds). Both count toward the time budget.
- The second look ends at its first objection, which may come before a change. So if a hard link's
  other names are missing, a change that the watches saw during the walk is reported as well.
- An entry whose change time is in the future counts as changed. Its modification time may be.
- That an upload couldn't be watched is only reported if there's no other reason, or if a
  fingerprint was asked for and no other reason says why there's none.
- Contents are read after the links are judged, and before the second look. None are read if a reason
  that was found by then rules out a fingerprint, and reading ends at the first file that fails.
- A file is read up to the size that the walk saw, and once for each of its names. That may update
  its access time, as listing does a folder's.
- The byte budget is judged on the files that were seen, even if the walk was cut short.
- An upload with a path of over 4,095 bytes can't be watched, and so goes to review.
- Holes are a file's size less its space on disk, so what a disk compresses away counts as holes.
- README.md's steps give a match in a setgid staging folder too, and keep an approved setgid folder.
- Owners, and extended attributes other than capabilities and POSIX ACLs, aren't judged.
- An entry counts once for its ACLs that let others write, and once for those that can't be read or
  understood, which are `couldn't be examined`. A disk that keeps no ACLs is no objection.
- Whatever is reported as `couldn't be examined` rules out a fingerprint, even if it's only an ACL.
- A privileged mode, in rule 5, is a file's setuid or setgid bit, or its capabilities. On a folder
  those bits are an unusual mode, which can be approved.
- A reason's example is its shallowest, and then the one with the shortest name and target. It shows
  up to three links on the way, 40 bytes from each end of a long path, and `\xNN` for any byte that
  isn't printable ASCII.
- `--list-all` words each line as an example, so two long paths that differ only in the middle get
  two lines that read alike. Sparse files that are enormous together are one occurrence, at `.`.
  The report is written once the inspection is over, and doesn't count toward the time budget.
