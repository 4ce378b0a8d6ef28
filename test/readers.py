#!/usr/bin/env python3
"""Checks on the built program that a command which prints holds up no change."""
import fcntl
import itertools
import os
import shutil
import subprocess
import time

PROGRAM = os.environ["PROGRAM"]


def run(command, rows="", timeout=60):
    return subprocess.run([PROGRAM, *command.split()], input=rows.encode(), stdout=subprocess.PIPE,
                          timeout=timeout, check=True).stdout


def stalled(command):
    """Starts a command, and leaves it waiting for its reader. Returns it, and what it has printed."""
    reader = subprocess.Popen([PROGRAM, *command.split()], stdout=subprocess.PIPE, bufsize=0)
    return reader, reader.stdout.read(1)


def change_everything():
    """Each kind of change, often enough to use again any block that one of them frees."""
    for _ in range(4):
        run("replace s a - --first 1 --last 1", "1 1\n", timeout=20)
        run("restore s a --to 1", timeout=20)
        run(f"import s line{next(numbers)} -", "0 0\n1 1\n2 0\n", timeout=20)


# Each command prints more than a pipe holds, and the history does so before its last page.
numbers = itertools.count()
run("import s a -", "".join(f"{i} 0 corner\n" for i in range(100_000)))
run("replace s a - --first 1 --last 100000", "".join(f"{i} {i % 7}\n" for i in range(100_000)))
for _ in range(130):
    run(f"restore s a --to 2 --note {'long' * 1000}")
for _ in range(20):
    run(f"import s {'long' * 5000}{next(numbers)} -", "0 0\n1 1\n")

for command in ["view s a", "view s a --revision 131", "view s a --first 9 --last 99000 -t 0.5",
                "diff s a 1 132", "hierarchy s a", "history s a", "list s"]:
    wanted = run(command)
    reader, start = stalled(command)
    change_everything()
    assert reader.poll() is None, command
    assert start + reader.stdout.read() == wanted and reader.wait() == 0, command

# A backup holds the lock that keeps changes out, and lets views in.
backup = os.open("s", os.O_RDONLY)
fcntl.flock(backup, fcntl.LOCK_SH)
wanted = run("history s a")
writer = subprocess.Popen([PROGRAM, *"restore s a --to 2".split()])
time.sleep(0.5)
shutil.copytree("s", "copy")
assert writer.poll() is None and run("history s a") == wanted
os.close(backup)
assert writer.wait() == 0
assert run("check s") == run("check copy") == b"ok\n" and run("history copy a") == wanted
