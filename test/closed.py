#!/usr/bin/env python3
"""Makes new offices in shared folders, on a real disk, and works out who else could get in."""
import itertools
import os
import pathlib
import struct
import subprocess
import sys

# No process runs as these. What they may do is worked out from the owners, modes and ACLs.
OTHER_USER, STAFF = 4242, 4343

# A POSIX ACL is a list of (tag, rights, id), which Linux keeps in an extended attribute.
OWNER, USER, OWNING_GROUP, GROUP, MASK, OTHERS = 1, 2, 4, 8, 16, 32
NO_ID = 0xFFFFFFFF

if os.geteuid() != 0:
    pathlib.Path(os.environ["SKIP_FILE"]).write_text("only root can give a folder away")
    sys.exit()


def set_acl(folder, kind, named, others=0o5):
    entries = [(OWNER, 0o7, NO_ID), (OWNING_GROUP, 0o5, NO_ID), (MASK, 0o7, NO_ID)]
    entries += [named, (OTHERS, others, NO_ID)]
    packed = b"".join(struct.pack("<HHI", *entry) for entry in sorted(entries))
    os.setxattr(folder, f"system.posix_acl_{kind}", struct.pack("<I", 2) + packed)


def rights_of_outsiders(folder):
    """All that anyone may do in a folder, besides the mailroom's user and its own group."""
    found = folder.stat()
    if found.st_uid != os.geteuid():
        return 0o7
    rights, group_rights = found.st_mode & 0o7, found.st_mode >> 3 & 0o7
    if found.st_gid != os.getegid():
        rights |= group_rights
    if "system.posix_acl_access" in os.listxattr(folder):
        acl = os.getxattr(folder, "system.posix_acl_access")
        for tag, named_rights, _ in struct.iter_unpack("<HHI", acl[4:]):
            if tag in (USER, GROUP):
                rights |= named_rights & group_rights  # With an ACL, those bits are its mask.
    return rights


def mailroom(office, umask, *arguments):
    command = [os.environ["PROGRAM"], str(office), *arguments]
    subprocess.run(command, umask=umask, check=True, stdout=subprocess.DEVNULL)


def check_new_office(office, umask):
    mailroom(office, umask, "rules", "rules.txt")
    mailroom(office, umask, "post", "pay.txt", "ann", "bob", "--personal")
    mailroom(office, umask, "deliver")

    private = ["rules", "drafts", "spool", "returned", "delivered", "desks/ann", "desks/bob"]
    for name in private:
        assert rights_of_outsiders(office / name) == 0, f"others can enter {office / name}"
    assert not rights_of_outsiders(office / "desks") & 0o2, f"others can change {office}/desks"

    # In a sticky folder, only its owner can move other users' folders.
    is_sticky = office.stat().st_mode & 0o1000 and office.stat().st_uid == os.geteuid()
    assert is_sticky or not rights_of_outsiders(office) & 0o2, f"others can swap {office}/desks"
    assert len(list(office.glob("desks/*/*-pay.txt"))) == 2


def setgid(folder):
    os.chown(folder, -1, STAFF)
    folder.chmod(0o2755)


def staff_writes(folder):
    os.chown(folder, -1, STAFF)
    folder.chmod(0o2775)


def all_write(folder):
    folder.chmod(0o777)


def another_owns(folder):
    os.chown(folder, OTHER_USER, -1)


def acl_lets_user_write(folder):
    set_acl(folder, "access", (USER, 0o7, OTHER_USER))


def default_lets_staff_read(folder):
    set_acl(folder, "default", (GROUP, 0o5, STAFF))


def default_lets_all_write(folder):
    set_acl(folder, "default", (USER, 0o7, OTHER_USER), others=0o7)


def in_every_way(folder):
    for share in (staff_writes, another_owns, acl_lets_user_write, default_lets_all_write):
        share(folder)


WAYS = [setgid, staff_writes, all_write, another_owns, acl_lets_user_write]
WAYS += [default_lets_staff_read, default_lets_all_write, in_every_way]

# The folder that's shared, and the office. Only the first is there beforehand.
PLACES = [("srv", "srv/office"), ("srv", "srv/north/office"), ("office", "office")]
PLACES += [(f"office/{name}", "office") for name in ("rules", "spool", "desks", "desks/ann")]

pathlib.Path("rules.txt").write_text("person ann bob\n")
pathlib.Path("pay.txt").write_text("Pay for January.\n")

for share, (shared, office), umask in itertools.product(WAYS, PLACES, [0o022, 0o002, 0o077]):
    case = pathlib.Path(f"{share.__name__}-{shared}-{office}-{umask:03o}".replace("/", "."))
    (case / shared).mkdir(parents=True)
    share(case / shared)
    check_new_office(case / office, umask)

# An office that's made right in a folder is 775 at most, even where the umask counts for nothing.
pathlib.Path("open").mkdir()
default_lets_all_write(pathlib.Path("open"))
mailroom("open/office", 0o022, "rules", "rules.txt")
assert pathlib.Path("open/office").stat().st_mode & 0o7777 == 0o775
