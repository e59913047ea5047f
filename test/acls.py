#!/usr/bin/env python3
"""Gives uploads ACLs on a real disk, and checks the whole report."""
import errno
import os
import sys

from gate import expect, inspect, set_acl, write

os.umask(0o022)

write("tar/run.sh")
try:
    set_acl("tar/run.sh", "u::rwx,u:33:rwx,g::r-x,m::rwx,o::r-x")
except OSError as error:
    if error.errno != errno.EOPNOTSUPP:
        raise
    write(os.environ["SKIP_FILE"], "this disk keeps no ACLs")
    sys.exit()

expect(inspect("tar"), "review", 'review: ACL lets others write: "run.sh"')
os.chmod("tar/run.sh", 0o755)
expect(inspect("tar"), "accept")

set_acl("tar/run.sh", "u::rwx,u:33:rwx,g::r-x,m::rwx,o::r-x")
os.mkdir("tar/cache")
set_acl("tar/cache", "u::rwx,g::rwx,o::rwx", ["default"])
expect(inspect("tar"), "review", 'review: ACL lets others write: "cache", and 1 more')

os.mkdir("empty")
set_acl("empty", "u::rwx,g::r-x,g:50:rwx,m::rwx,o::r-x", ["access", "default"])
expect(inspect("empty"), "review", 'review: ACL lets others write: "."')

# An upload inherits its holding folder's default ACL.
os.mkdir("empty/held")
expect(inspect("empty/held"), "review", 'review: ACL lets others write: "."')

for path in ["moderated/run.sh", "moderated/lib/a"]:
    write(path)
    set_acl(path, "u::rw-,g::rw-,g:50:r--,m::rw-,o::r--")
for path in ["moderated", "moderated/lib"]:
    set_acl(path, "u::rwx,g::rwx,g:50:r-x,m::rwx,o::r-x", ["access", "default"])
expect(inspect("moderated"), "accept")

write("world/f")
unusual_mode = 'review: unusual mode: "f" (mode 0666)'
set_acl("world/f", "u::rw-,u:33:rw-,g::rw-,m::rw-,o::rw-")
expect(inspect("world"), "review", unusual_mode, 'review: ACL lets others write: "f"')
set_acl("world/f", "u::rw-,u:33:r--,g::rw-,m::rw-,o::rw-")
expect(inspect("world"), "review", unusual_mode)

# An ACL that's added after moderation leaves the fingerprint as it was, so no approval covers one.
write("approved/lib/f")
os.chmod("approved/lib/f", 0o666)
fingerprint = inspect("approved", "--fingerprint")[-1]
installing = ["approved", "--approved", fingerprint.split()[1]]
approved_mode = 'approved: unusual mode: "lib/f" (mode 0666)'
for kind in ["access", "default"]:
    set_acl("approved/lib", "u::rwx,u:33:rwx,g::r-x,m::rwx,o::r-x", [kind])
    open_acl = 'review: ACL lets others write: "lib"'
    expect(inspect(*installing), "review", approved_mode, open_acl, fingerprint)
    os.removexattr("approved/lib", f"system.posix_acl_{kind}")
    expect(inspect(*installing), "accept", approved_mode, fingerprint)
