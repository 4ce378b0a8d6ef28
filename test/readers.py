#!/usr/bin/env python3
"""Checks on the built program that a command which prints holds up no change."""
import os
import subprocess

PROGRAM = os.environ["PROGRAM"]


def run(command, rows="", timeout=60):
    return subprocess.run([PROGRAM, *command.split()], input=rows.encode(), stdout=subprocess.PIPE,
                          timeout=timeout, check=True).stdout


def stalled(command):
    """Starts a command, and leaves it waiting for its reader. Returns it, and what it has printed."""
    reader = subprocess.Popen([PROGRAM, *command.split()], stdout=subprocess.PIPE, bufsize=0)
    return reader, reader.stdout.read(1)


run("import s a -", "".join(f"{i} 0 corner\n" for i in range(100_000)))
wanted = run("view s a")
reader, start = stalled("view s a")
run("replace s a - --first 1 --last 1", "1 1\n", timeout=20)
assert start + reader.stdout.read() == wanted and reader.wait() == 0
