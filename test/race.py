#!/usr/bin/env python3
"""Races real deliverers, and kills them at random, while the rules change and people take their mail."""
import collections
import os
import pathlib
import random
import re
import subprocess
import threading
import time

LETTERS = 150
DELIVERERS = 4
PEOPLE = [f"p{n}" for n in range(60)]

# The two versions of the rules overlap, so a letter that mixed them would match neither.
STAFFS = [PEOPLE[:40], PEOPLE[20:]]

office = pathlib.Path("office")
command = [os.environ["PROGRAM"], str(office)]
is_over = threading.Event()
taken = collections.defaultdict(list)


def mailroom(*arguments):
    done = subprocess.run(command + list(arguments), check=True, stdout=subprocess.PIPE, text=True)
    return done.stdout


def install_rules(staff):
    pathlib.Path("rules.txt").write_text(
        f"person {' '.join(PEOPLE)}\n"
        f"group day: {' '.join(staff[:30])}\n"
        f"group night: {' '.join(staff[10:])}\n"
        "group staff: day night\n"
    )
    return mailroom("rules", "rules.txt").split()[1]


def collect_mail():
    for copy in office.glob("desks/*/*"):
        taken[copy.name.split("-")[0]].append((copy.parent.name, copy.read_text()))
        if random.random() < 0.5:
            copy.unlink()
        else:
            copy.rename(f"filed-{copy.parent.name}-{copy.name}")


def run_and_kill_a_deliverer():
    deliverer = subprocess.Popen(command + ["deliver", "--watch"], stdout=subprocess.DEVNULL)
    time.sleep(random.uniform(0, 0.04))
    deliverer.kill()
    assert deliverer.wait() == -9


def repeat(work):
    while not is_over.is_set():
        work()


crashes = []
threading.excepthook = crashes.append
staff_by_version = {install_rules(staff): staff for staff in STAFFS}
jobs = [run_and_kill_a_deliverer] * DELIVERERS
jobs += [collect_mail, lambda: install_rules(random.choice(STAFFS))]
threads = [threading.Thread(target=repeat, args=[job]) for job in jobs]
for thread in threads:
    thread.start()

texts = {}
try:
    for number in range(LETTERS):
        pathlib.Path("scan.txt").write_text(f"letter {number}")
        texts[mailroom("post", "scan.txt", "staff", "day").strip()] = f"letter {number}"
finally:
    is_over.set()
    for thread in threads:
        thread.join()

assert not crashes, crashes
mailroom("deliver")
collect_mail()

assert len(texts) == LETTERS and taken.keys() == texts.keys() and not os.listdir(office / "spool")
for letter, text in texts.items():
    receipt = (office / "delivered" / letter / "receipt.txt").read_text()
    staff = sorted(staff_by_version[re.search(r"by rules (\w+)", receipt)[1]])
    assert sorted(taken[letter]) == [(person, text) for person in staff], (letter, taken[letter])
    assert sorted(re.findall(r"^  to (\w+):", receipt, re.M)) == staff, receipt
