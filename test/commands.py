"""Helpers for the scripts that race the built program's commands against each other."""
import os
import pathlib
import subprocess

office = pathlib.Path("office")
command = [os.environ["PROGRAM"], str(office)]


def start(*arguments):
    pipe = subprocess.PIPE
    return subprocess.Popen(command + list(arguments), stdout=pipe, stderr=pipe, text=True)


def finish(process):
    try:
        out, error = process.communicate(timeout=30)
    finally:
        process.kill()
    return process.returncode, out, error


def mailroom(*arguments):
    code, out, error = finish(start(*arguments))
    assert code == 0, error
    return out.strip()
