#!/usr/bin/env python3
"""Makes new offices in shared folders, on a real disk, and works out who else could get in."""
import os
import pathlib
import struct
import subprocess
import sys

# No process runs as these. What they may do is worked out from the owners, modes and ACLs.
OTHER_USER, STAFF = 4242, 4343

# A POSIX ACL is a list of (tag, rights, id), which Linux keeps in an extended attribute.
OWNER, USER, OWNING_GROUP, GROUP, MASK, OTHERS = 1, 2, 4, 8, 16, 32
NO_ID = 0xFFFFFFFF

if os.geteuid() != 0:
    print("skipped: only root can give a folder to another group")
    sys.exit()


def set_acl(folder, kind, named, others=0o5):
    entries = [(OWNER, 0o7, NO_ID), (OWNING_GROUP, 0o5, NO_ID), (MASK, 0o7, NO_ID)]
    entries += [named, (OTHERS, others, NO_ID)]
    packed = b"".join(struct.pack("<HHI", *entry) for entry in sorted(entries))
    os.setxattr(folder, f"system.posix_acl_{kind}", struct.pack("<I", 2) + packed)


def rights_of_outsiders(folder):
    """All that anyone may do in a folder, besides the mailroom's user and its own group."""
    found = folder.stat()
    if found.st_uid != os.geteuid():
        return 0o7
    rights, group_rights = found.st_mode & 0o7, found.st_mode >> 3 & 0o7
    if found.st_gid != os.getegid():
        rights |= group_rights
    if "system.posix_acl_access" in os.listxattr(folder):
        acl = os.getxattr(folder, "system.posix_acl_access")
        for tag, named_rights, _ in struct.iter_unpack("<HHI", acl[4:]):
            if tag in (USER, GROUP):
                rights |= named_rights & group_rights  # With an ACL, those bits are its mask.
    return rights


def mailroom(office, umask, *arguments):
    command = [os.environ["PROGRAM"], str(office), *arguments]
    subprocess.run(command, umask=umask, check=True, stdout=subprocess.DEVNULL)


def check_new_office(office, umask):
    mailroom(office, umask, "rules", "rules.txt")
    mailroom(office, umask, "post", "pay.txt", "ann", "bob", "--personal")
    mailroom(office, umask, "deliver")

    private = ["rules", "drafts", "spool", "returned", "delivered", "desks/ann", "desks/bob"]
    for name in private:
        assert rights_of_outsiders(office / name) == 0, f"others can enter {office / name}"
    assert not rights_of_outsiders(office / "desks") & 0o2, f"others can change {office}/desks"


def setgid(folder):
    os.chown(folder, -1, STAFF)
    folder.chmod(0o2755)


def staff_reads(folder):
    set_acl(folder, "default", (GROUP, 0o5, STAFF))


pathlib.Path("rules.txt").write_text("person ann bob\n")
pathlib.Path("pay.txt").write_text("Pay for January.\n")

for share, umask in [(setgid, 0o022), (setgid, 0o002), (staff_reads, 0o077)]:
    srv = pathlib.Path(f"{share.__name__}-{umask:03o}")
    srv.mkdir()
    share(srv)
    check_new_office(srv / "office", umask)
