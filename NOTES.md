# Notes

## Open questions
- **Is an absolute link into the install folder an escape?** The spec judges links "by where the
  add-on will be installed", and also says that leaving counts "even if it comes back in". Here a
  target that goes straight down from `/` to the install folder, and then stays in it, is inside.
  Otherwise the install folder could never affect a verdict. Every other absolute target escapes.
- **Should an exhausted budget or a change be a review or a reject?** The spec only says "never
  accepted". Here it's a review, since a slow disk or an unpacker that's still running isn't the
  member's fault. What was found by then can still reject the upload.

## Rules that must always hold
1. An upload that exhausts a budget, or that couldn't be seen whole, is never accepted.
2. An upload that changes during inspection is never accepted.
3. An upload with a link that leaves the installed add-on's folder is never accepted, even if the
   link only leaves with the help of other links, and even if it comes back in.
4. Swapping a folder for a link mid-walk never leads the inspector outside.
5. An upload with a special file, a privileged mode, an enormous sparse file or a hard link to
   something outside is never accepted.
6. However hostile the tree, the inspector stays within its budgets, and changes nothing.
7. Each reason comes with one small example, and no file name can forge a line of the report.
