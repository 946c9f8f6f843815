#!/usr/bin/env python3
"""Races `readdress` against real deliverers, a post and a resend, for each of many letters."""
import pathlib
import random
import time

from commands import finish, mailroom, office, start

LETTERS = 120

pathlib.Path("rules.txt").write_text("person ann bob dora\ndepartment sales: ann bob\n")
mailroom("rules", "rules.txt")

for number in range(LETTERS):
    pathlib.Path("bill.txt").write_text(f"bill {number}")

    # Every other letter has returned, so that it's the resend that addresses it to sales.
    is_returned = number % 2 == 1
    post = ["post", "bill.txt", "nobody" if is_returned else "sales"]
    letter = mailroom(*post)
    if is_returned:
        mailroom("deliver")

    commands = [["resend", letter, "sales"], ["deliver"], post, ["deliver"]]
    place = number % (len(commands) + 1)
    commands.insert(place, ["readdress", letter, "dora"])
    processes = []
    for arguments in commands:
        processes.append(start(*arguments))
        time.sleep(random.uniform(0, 0.004))
    code, out, error = [finish(process) for process in processes][place]
    mailroom("deliver")

    holders = sorted(copy.parent.name for copy in office.glob(f"desks/*/{letter}-*"))
    if code == 0:
        assert (out, holders) == (f"{letter} is now addressed to dora\n", ["dora"]), (out, holders)
    else:
        assert (code, out, holders) == (1, "", ["ann", "bob"]), (code, out, holders)
        assert error.endswith(f"there's no letter {letter} in spool/\n"), error
    assert (office / "delivered" / letter / "receipt.txt").exists()
