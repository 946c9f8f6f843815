#!/usr/bin/env python3
"""Races a late `post --personal` against real deliverers and a resend, for each of many letters."""
import pathlib
import random
import time

from commands import finish, mailroom, office, start

LETTERS = 100

pathlib.Path("rules.txt").write_text(
    "person carl dora eve fred\n"
    "forward carl 2000-01-01..2999-12-31: dora\n"
    "forward fred 2000-01-01..: eve\n"
)
mailroom("rules", "rules.txt")

# The unknown address returns each letter, so that a resend can join in.
post = ["post", "pay.txt", "carl", "fred", "nobody"]
for number in range(LETTERS):
    pathlib.Path("pay.txt").write_text(f"payslip {number}")
    letter = mailroom(*post)
    commands = [["deliver"], ["resend", letter], post, ["deliver"]]
    place = number % (len(commands) + 1)
    commands.insert(place, post + ["--personal"])
    processes = []
    for arguments in commands:
        processes.append(start(*arguments))
        time.sleep(random.uniform(0, 0.002))
    code, out, error = [finish(process) for process in processes][place]
    mailroom("deliver")

    holders = sorted(copy.parent.name for copy in office.glob(f"desks/*/{letter}-*"))
    if code == 0:
        assert (out, holders) == (f"{letter}\n", ["carl"]), (out, holders)
    else:
        assert (code, out, holders) == (1, "", ["dora", "eve"]), (code, out, holders)
        assert error.endswith("it has already gone out as an ordinary letter\n"), error
    assert (office / "returned" / letter / f"{letter}-pay.txt").exists()
