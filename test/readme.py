#!/usr/bin/env python3
"""Runs README.md's examples in order, and checks that they print what it shows, apart from the day."""
import pathlib
import re
import subprocess

readme = (pathlib.Path(__file__).parent.parent / "README.md").read_text()
examples = re.findall(r"```sh\n([^`]*)```\n```text\n([^`]*)```", readme)
assert examples, "README.md shows no example with its output"


def without_day(text):
    return re.sub(r"Routed on \S+", "Routed on DAY", text)


script = 'mailroom() { "$PROGRAM" "$@"; }\n' + "".join(commands for commands, _ in examples)
printed = subprocess.run(["sh", "-ec", script], check=True, stdout=subprocess.PIPE, text=True).stdout
assert without_day(printed) == without_day("".join(shown for _, shown in examples)), printed
