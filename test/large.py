#!/usr/bin/env python3
"""Checks the spec's promises on the built program, at full size and with Python's own arithmetic."""
import math
import os
import random
import re
import subprocess


def run(*args, rows=()):
    """Returns the rows that a command prints, and its counts of work."""
    done = subprocess.run([os.environ["PROGRAM"], "--stats", *map(str, args)],
                          input="\n".join([*rows, ""]), capture_output=True, text=True, timeout=60)
    assert done.returncode == 0, done.stderr
    counts = re.findall(r"([\w-]+): (\d+)", done.stderr)
    return done.stdout.splitlines(), {name: int(count) for name, count in counts}


def metres(millimetres):
    return f"{millimetres / 1000:.3f}".rstrip("0").rstrip(".")


def row(x, y):
    return f"{metres(x)} {metres(y)}"


def is_within(tolerance, point, start, end):
    u, v = end[0] - start[0], end[1] - start[1]
    x, y = point[0] - start[0], point[1] - start[1]
    whole = u * u + v * v or 1
    part = min(max(u * x + v * y, 0), whole)
    return (x * whole - u * part) ** 2 + (y * whole - v * part) ** 2 <= (tolerance * whole) ** 2


def stands_for(tolerance, stretch):
    return all(is_within(tolerance, point, stretch[0], stretch[-1]) for point in stretch)


# A river of two million points, with 40 corners.
random.seed(1)
points = [(500_000_000, 7_000_000_000)]
while len(points) < 2_000_000:
    x, y = points[-1]
    points.append((x + random.getrandbits(11) - 1000, y + random.getrandbits(11) - 1024))
rows = [row(*point) for point in points]
corners = random.sample(range(len(points)), 40)
for at in corners:
    rows[at] += " corner"
run("import", "store", "river", "-", rows=rows)
assert run("view", "store", "river")[0] == rows

# An overview is near every point, has every corner, and reads few pages.
overview, work = run("view", "store", "river", "--numbers", "--tolerance", 200)
kept = [int(each.split()[0]) - 1 for each in overview]
assert overview == [f"{at + 1} {rows[at]}" for at in sorted(set(kept))]
assert {0, len(points) - 1, *corners} <= set(kept)
for start, end in zip(kept, kept[1:]):
    assert all(is_within(200_000, point, points[start], points[end]) for point in points[start:end])
assert work["read"] <= 66, work  # the top page, and those just below it

# An extract has every point in its window.
x, y = points[1_234_567]
window = [metres(edge) for edge in (x - 5000, y - 5000, x + 5000, y + 5000)]
extract, work = run("view", "store", "river", "--numbers", "--window", *window)
inside = [at for at, (px, py) in enumerate(points) if abs(px - x) <= 5000 and abs(py - y) <= 5000]
assert {f"{at + 1} {rows[at]}" for at in inside} <= set(extract)
assert work["read"] <= 40, work

# A stretch has its ends and the overview's points, and others only where those would lose a point.
for first, last in [(1_234_567, 1_234_667), (123_456, 1_876_543), (2, 2), (len(points) - 1, len(points))]:
    span = ["--first", first, "--last", last]
    exact, exact_work = run("view", "store", "river", *span)
    assert exact == rows[first - 1:last]

    stretch, work = run("view", "store", "river", *span, "--numbers", "--tolerance", 200)
    shown = [int(each.split()[0]) - 1 for each in stretch]
    assert stretch == [f"{at + 1} {rows[at]}" for at in sorted(set(shown))]
    wanted = sorted({first - 1, last - 1, *(at for at in kept if first <= at < last)})
    assert (shown[0], shown[-1]) == (first - 1, last - 1) and set(wanted) <= set(shown)
    assert all(stands_for(200_000, points[start:end + 1]) for start, end in zip(shown, shown[1:]))
    for start, end in zip(wanted, wanted[1:]):
        if any(start < at < end for at in shown):
            assert not stands_for(200_000, points[start:end + 1])
    assert work["read"] <= 66, work
    if last - first <= 100:
        assert max(work["read"], exact_work["read"]) <= 4, (work, exact_work)

# Corrections stay local, even to a corner or an end, and leave the hierarchy of a fresh import.
for at, most_pages in [(len(points) - 1, 100), (1_234_567, 10), (min(corners), 300)]:
    x, y = points[at]
    fix = [row(x + 100, y) + (" corner" if at in corners else ""), row(x + 200, y + 100)]
    _, work = run("replace", "store", "river", "-", "--first", at + 1, "--last", at + 1, rows=fix)
    assert work["read"] <= most_pages and work["written"] <= 30 and work["re-ranked"] <= 500, work
    rows[at:at + 1] = fix
run("import", "fresh", "river", "-", rows=rows)
assert run("view", "store", "river")[0] == rows
assert run("hierarchy", "store", "river")[0] == run("hierarchy", "fresh", "river")[0]

# Very deep hierarchies take neither quadratic time nor the whole stack.
zigzag = [row(i, i * (-1) ** i) for i in range(500_000)]
spiral = [row(round(i * math.cos(i / 20)), round(i * math.sin(i / 20))) for i in range(500_000)]
for name, shape in [("zigzag", zigzag), ("spiral", spiral)]:
    run("import", "store", name, "-", rows=shape)
    run("replace", "store", name, "-", "--first", 1, "--last", 1, rows=["0.001 0"])
    assert run("view", "store", name)[0] == ["0.001 0"] + shape[1:]
    stretch, _ = run("view", "store", name, "--first", 12_345, "--last", 456_789, "--tolerance", 600)
    assert (stretch[0], stretch[-1]) == (shape[12_344], shape[456_788])
assert run("check", "store")[0] == ["ok"]
