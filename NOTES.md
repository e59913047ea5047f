# Notes

## Open questions
- **Should a hard link be rejected if nothing could tell whether the upload changed?** Here it is,
  since the report doesn't say `changed during inspection`. That takes watches that couldn't be set
  or read, and a second look that ends early, as at a file that's open for writing. A name that was
  made inside mid-walk is then still taken for one outside. A review there would also go for a true
  outside link in an unchanging upload, which has to be rejected.
- **Does "during inspection" include the time that it takes to set the watches?** Here inspection
  begins once they're all set. An earlier change is still noticed by its stamp, but a write through
  a memory mapping may leave none, and is missed if the file is closed before its folder is watched.
  The folders take some tens of milliseconds for 40,000 files in 200 folders, and about half a
  second for 24,000 folders. A file that was opened by a name that's since been removed needs its
  own watch, which comes after those. Only watching the whole disk would close this gap, and that
  takes root's privileges.
- **Does it include the second look, which is about the last quarter of a run?** Here inspection
  ends as that begins. Later changes are noticed too, until a last read of the watches, but two kinds
  wake no watch, and are missed once the entry has had its second look: a write through a new memory
  mapping that stays open, and a hard link from outside to a symbolic link. A third look would only
  move the gap. Watches set by a helper in C could see both, but it would be outside the proofs and
  the simulated disk.
- **Does one stray watch count as being led outside?** Stet sets a watch by its path. If the upload's
  own folder, or one above it, is swapped for a link between the check of that path and its use,
  one thing outside is watched or opened. It isn't listed or read, and the next check stops the
  pass. The same helper could watch by open handles.
- **Should holes be measured exactly?** Here they're a file's size less its space on the disk. So
  600 MB of holes is accepted if another 600 MB is reserved past the file's end, by `fallocate -n`.
  Asking Linux where the holes are would take that helper too.
- **Is a mounted file like a hard link to something outside?** Here it isn't judged, and only
  folders are checked for mounts. It could be sent to review instead.
- **Is an absolute link into the install folder an escape?** The spec judges links "by where the
  add-on will be installed", and also says that leaving counts "even if it comes back in". Here a
  target that goes straight down from `/` to the install folder, and then stays in it, is inside.
  Otherwise the install folder could never affect a verdict. Every other absolute target escapes.
- **Should an exhausted budget or a change be a review or a reject?** The spec only says "never
  accepted". Here it's a review, since a slow disk or an unpacker that's still running isn't the
  member's fault.

## Rules that must always hold
1. An upload that exhausts a budget, or that couldn't be seen whole, is never accepted.
2. An upload that changes during inspection is never accepted.
3. An upload with a link that leaves the installed add-on's folder is never accepted, even if the
   link only leaves with the help of other links, and even if it comes back in.
4. Swapping a folder for a link mid-walk never leads the inspector outside, but for the one stray
   watch above.
5. An upload with a special file, a privileged mode, an enormous sparse file or a hard link to
   something outside is never accepted.
6. However hostile the tree, the inspector stays within its budgets, and changes nothing.
7. Each reason comes with one small example, and no file name can forge a line of the report.
8. Whatever an upload is named, it only gets exit code 0 by being inspected and accepted.
9. An upload with an ACL that lets others write, as README.md defines it, is never accepted.
10. No report says both `changed during inspection` and `hard link to something outside`.

## Other rules
- An upload may use all of its depth and entry budgets. Only needing more exhausts them. Its own
  folder has depth 0, and isn't an entry.
- When time runs out, the entries seen so far are judged by their metadata, but no more links are
  resolved. A run that's still going a second later ends as a review, whatever it had found.
- The upload's own folder can't be a link. That gets no verdict. The folders above it may be links,
  so `link/.` names the folder that the link leads to.
- An upload has changed if its path has come to lead to another folder.
- The install folder is compared byte for byte, and is never looked up on this machine.
- A link is followed through names that don't exist yet, since the add-on could make them. So
  `new/../..` is rejected, though Linux would stop at `new` today.
- A link that needs more than Linux's 40 hops goes to review, or is rejected if it would then escape.
- Inspection begins with the walk. Before it, every folder and file gets a watch, and there's a wait
  of 20 ms for the disk's clock to tick (2 s if it keeps whole seconds). Both count toward the time
  budget.
- The second look ends at its first objection, which may come before a change. So if a hard link's
  other names are missing, a change that the watches saw during the walk is reported as well.
- An entry whose change time is in the future counts as changed. Its modification time may be.
- That an upload couldn't be watched is only reported if there's no other reason.
- An upload with a path of over 4,095 bytes can't be watched, and so goes to review.
- What a disk compresses away counts as holes.
- Owners, and extended attributes other than capabilities and POSIX ACLs, aren't judged.
- An entry counts once for its ACLs that let others write, and once for those that can't be read or
  understood, which are `couldn't be examined`. A disk that keeps no ACLs is no objection.
- A reason's example is its shallowest, and then the one with the shortest name and target. It shows
  up to three links on the way, 40 bytes from each end of a long path, and `\xNN` for any byte that
  isn't printable ASCII.
