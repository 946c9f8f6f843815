#!/usr/bin/env python3
"""Races a late `post --personal` against real deliverers and a resend, for each of many letters."""
import os
import pathlib
import random
import subprocess
import time

LETTERS = 100

office = pathlib.Path("office")
command = [os.environ["PROGRAM"], str(office)]


def start(*arguments):
    pipe = subprocess.PIPE
    return subprocess.Popen(command + list(arguments), stdout=pipe, stderr=pipe, text=True)


def finish(process):
    try:
        out, error = process.communicate(timeout=30)
    finally:
        process.kill()
    return process.returncode, out, error


def mailroom(*arguments):
    code, out, error = finish(start(*arguments))
    assert code == 0, error
    return out.strip()


pathlib.Path("rules.txt").write_text(
    "person carl dora eve fred\n"
    "forward carl 2000-01-01..2999-12-31: dora\n"
    "forward fred 2000-01-01..: eve\n"
)
mailroom("rules", "rules.txt")

# The unknown address returns each letter, so that a resend can join in.
post = ["post", "pay.txt", "carl", "fred", "nobody"]
for number in range(LETTERS):
    pathlib.Path("pay.txt").write_text(f"payslip {number}")
    letter = mailroom(*post)
    commands = [["deliver"], ["resend", letter], post, ["deliver"]]
    place = number % (len(commands) + 1)
    commands.insert(place, post + ["--personal"])
    processes = []
    for arguments in commands:
        processes.append(start(*arguments))
        time.sleep(random.uniform(0, 0.002))
    code, out, error = [finish(process) for process in processes][place]
    mailroom("deliver")

    holders = sorted(copy.parent.name for copy in office.glob(f"desks/*/{letter}-*"))
    if code == 0:
        assert (out, holders) == (f"{letter}\n", ["carl"]), (out, holders)
    else:
        assert (code, out, holders) == (1, "", ["dora", "eve"]), (code, out, holders)
        assert error.endswith("it has already gone out as an ordinary letter\n"), error
    assert (office / "returned" / letter / f"{letter}-pay.txt").exists()
