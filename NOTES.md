# Notes

## Open questions
None.

## Rules that must always hold
1. **Budgets.** However hostile the tree, the inspector stays within its budgets, also while it
   reads contents, and changes nothing. An upload that exhausts a budget, or that couldn't be seen
   whole, is never accepted.
2. **What's accepted.** Whatever an upload is named, it only gets exit code 0 by being inspected and
   accepted. That takes the fingerprint that was given with `--expect` or `--approved`, if any, and
   no reason against it but those that `--approved` stands for.
3. **What's never accepted, even with an approval.** That's an upload with a special file, a file
   that's setuid or setgid or has capabilities, an enormous sparse file, a hard link to something
   outside, an ACL that lets others write, or a link that leaves the installed add-on's folder. A
   link leaves even if it takes other links to do so, even if it comes back in, and whenever its own
   target has a `..` after a link that leads into a loop.
4. **Changes.** An upload that changes during inspection is never accepted. A fingerprint is only
   given for a whole upload that held still while it was judged and read.
5. **What the inspector reaches.** Swapping a folder for a link mid-walk never leads it outside, but
   for the one stray watch in README.md's limits. It reads contents only for a fingerprint that was
   asked for, and never from a special file or through a link.
6. **Reports.** Each reason comes with one small example, and no file name can forge a line. With
   `--list-all`, each occurrence has its own line, and so does all that an approval would stand for.
7. **No false charge.** No report that says `changed during inspection` or `time budget exhausted`
   also says `hard link to something outside`.
8. **The installer's steps** in README.md check a copy that's wholly the installer's, in which
   nothing but a link is writable by its group. Nobody else can reach it before it has passed, and
   the steps alter neither the upload nor anything that a link leads to.

## Other rules
### Budgets
- An upload may use all of a budget. Only needing more exhausts it. Its own folder has depth 0, and
  isn't an entry.
- When time runs out, the entries seen so far are judged by their metadata, but no more links are
  resolved. A run that's still going a second later ends as a review, whatever it had found.
- Before the walk there's a wait of 20 ms for the disk's clock to tick (2 s if it keeps whole
  seconds). That and setting the watches count toward the time budget.
- The byte budget is judged on the files that were seen, even if the walk was cut short.

### Paths
- The upload's own folder can't be a link. That gets no verdict. The folders above it may be links,
  so `link/.` names the folder that the link leads to.
- The install folder is compared byte for byte, and is never looked up on this machine.

### Changes
- An upload has changed if its path has come to lead to another folder, or if an entry's change time
  is in the future. A modification time may be.
- The second look ends at its first objection, which may come before a change. So if a hard link's
  other names are missing, a change that the watches saw during the walk is reported as well.
- That an upload couldn't be watched is only reported if there's no other reason, or if a
  fingerprint was asked for and no other reason says why there's none.

### Reading
- Contents are read after the links are judged. None are read if a reason that was found by then
  rules out a fingerprint, and reading ends at the first file that fails.
- A file is read once for each of its names. That may update its access time, as listing does a
  folder's.

### Metadata
- What a disk compresses away counts as holes.
- Extended attributes other than capabilities and POSIX ACLs aren't judged.
- An entry counts once for its ACLs that let others write, and once for those that can't be read or
  understood, which are `couldn't be examined`. A disk that keeps no ACLs is no objection.
- Whatever is reported as `couldn't be examined` rules out a fingerprint, even if it's only an ACL.

### Reports
- A reason's example is its shallowest, and then the one with the shortest name and target. It shows
  up to three links on the way, 40 bytes from each end of a long path, and `\xNN` for any byte that
  isn't printable ASCII.
- `--list-all` words each line as an example, so two long paths that differ only in the middle get
  two lines that read alike. Sparse files that are enormous together are one occurrence, at `.`.
