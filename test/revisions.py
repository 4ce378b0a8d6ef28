#!/usr/bin/env python3
"""Checks a long line's history on the built program: its answers, its page counts and its size.

    revisions.py [POINTS REVISIONS]
"""
import os
import random
import re
import subprocess
import sys

POINTS, REVISIONS = map(int, sys.argv[1:] or [1_000_000, 400])


def run(command, *args, rows=()):
    """Returns what a command prints about the river, and the pages that it reads and writes."""
    place = ["store"] if command in ("list", "check") else ["store", "river"]
    done = subprocess.run([os.environ["PROGRAM"], "--stats", command, *place, *map(str, args)],
                          input="\n".join([*rows, ""]), capture_output=True, text=True, timeout=60)
    assert done.returncode == 0, done.stderr
    return done.stdout, *map(int, re.findall(r"pages \w+: (\d+)", done.stderr))


def store_size():
    return os.path.getsize("store/pages")


def plain_diff(a, b):
    """A line is a list of places in `surveyed`, so two lines share the places that they both have."""
    shared, blocks, i, j = set(a) & set(b), [], 0, 0
    while i < len(a) or j < len(b):
        gone, come = [], []
        while i < len(a) and a[i] not in shared:
            gone.append((i := i + 1, surveyed[a[i - 1]]))
        while j < len(b) and b[j] not in shared:
            come.append((j := j + 1, surveyed[b[j - 1]]))
        i, j = i + 1, j + 1
        for end in (0, -1):
            while gone and come and gone[end][1] == come[end][1]:
                del gone[end], come[end]
        if gone or come:
            blocks.append("".join(f"{mark} {number} {row}\n"
                                  for mark, side in [("-", gone), ("+", come)] for number, row in side))
    return "\n".join(blocks)


# Every row that was ever imported or used in a replacement.
random.seed(1)
surveyed, x, y = [], 500_000, 7_000_000
for at in range(POINTS):
    x, y = x + random.getrandbits(4) - 5, y + random.getrandbits(4) - 8
    surveyed.append(f"{x} {y}{'' if at % 5000 else ' corner'}")
run("import", "-", "--note", "Survey", rows=surveyed)
imported_size = store_size()

x, y = map(int, surveyed[POINTS // 3].split()[:2])
REQUESTS = [("-t", 2000), ("-t", 50, "-n"), ("-w", x - 200, y - 200, x + 200, y + 200)]
line, history = list(range(POINTS)), [f"revision 1: {POINTS} points, imported; Survey"]
milestones = {}  # some revisions' lines, and the answers that they gave as the latest
pages_written = imported_pages = run("check")[1]

for number in range(2, REVISIONS + 1):
    if (number - 2) % (REVISIONS // 4) == 0:
        milestones[number - 1] = list(line), [run("view", *request) for request in REQUESTS]

    if number == REVISIONS * 7 // 8:
        back, before = sorted(milestones)[2], store_size()
        _, read, written = run("restore", "--to", back, "--revision", number - 1)
        assert read <= 2 and written == 1 and store_size() - before <= 20_000
        line, what = list(milestones[back][0]), f"restored revision {back}"
    else:
        # It restates a point, and moves the next or leaves it out.
        at = random.randrange(len(line) - 1)
        x, y, *mark = surveyed[line[at + 1]].split()
        rows = [surveyed[line[at]], " ".join([x, str(int(y) + 1), *mark])][:random.choice([1, 2, 2])]
        _, read, written = run("replace", "-", "--first", at + 1, "--last", at + 2, rows=rows)
        line[at:at + 2] = range(len(surveyed), len(surveyed) + len(rows))
        surveyed += rows
        what = f"replaced {at + 1} to {at + 2} with {len(rows)}"
    pages_written += written
    history.append(f"revision {number}: {len(line)} points, {what}")

assert pages_written - imported_pages <= 5 * REVISIONS
assert store_size() - imported_size <= 80_000 * REVISIONS
assert run("history")[0].splitlines() == history
assert run("list") == (f"river: {len(line)} points, revision {REVISIONS}\n", 0, 0)

for number, (had, answers) in milestones.items():
    assert run("view", "--revision", number)[0].splitlines() == [surveyed[each] for each in had]
    for request, (rows, read, _) in zip(REQUESTS, answers):
        assert run("view", *request, "--revision", number) == (rows, read + 1, 0)

first, *_, undone = milestones
assert run("diff", first, REVISIONS)[0] == plain_diff(milestones[first][0], line)
assert run("diff", REVISIONS, undone)[0] == plain_diff(line, milestones[undone][0])
assert run("diff", REVISIONS - 1, REVISIONS)[1] <= 9

# It reads each page once, apart from the latest revision's upper pages.
rows, read, _ = run("check")
assert rows == "ok\n" and read <= pages_written, (read, pages_written)
