#!/usr/bin/env python3
"""Times the built program on curved lines with very deep hierarchies."""
import cmath
import hashlib
import os
import random
import resource
import subprocess

# This leaves room for a slow machine. Measuring whole hulls takes three times as long, or more.
SECONDS_PER_MILLION_POINTS = 30


def run(size, *args, rows=""):
    """Returns what a command prints about a line of this size. It's killed if it works too long."""
    seconds = SECONDS_PER_MILLION_POINTS * size // 1_000_000
    return subprocess.run([os.environ["PROGRAM"], *map(str, args)], input=rows.encode(), check=True,
                          preexec_fn=lambda: resource.setrlimit(resource.RLIMIT_CPU, (seconds,) * 2),
                          stdout=subprocess.PIPE).stdout


def try_line(store, points, first):
    """Imports a line, checks it and moves its first point. Returns its hierarchy as imported."""
    size = len(points)
    run(size, "import", store, "a", "-", rows="".join("%.9f %.9f\n" % point for point in points))
    hierarchy = run(size, "hierarchy", store, "a")
    run(size, "check", store)
    run(size, "replace", store, "a", "-", "--first", 1, "--last", 1, rows="%.9f %.9f\n" % first)
    return hierarchy


def bent_staircase(i):
    x = (i + 1) // 2 / 10
    return x, i // 2 / 10 + x * x / 12.8e6


# The digest is from a release that measured every vertex of each hull.
hierarchy = try_line("bend", list(map(bent_staircase, range(1_000_000))), (0.01, 0))
assert hashlib.sha256(hierarchy).hexdigest().startswith("d0947a8e9766e1e4")

# Patterns that repeat along an arc, of any size and heading, and bent either way.
PATTERNS = {
    "stairs": lambda i: complex((i + 1) // 2, i // 2),
    "saw": lambda i: complex(i, i % 3),
    "battlement": lambda i: complex(i // 2, (i + 1) // 2 % 2),
}
random.seed(1)
for name, pattern in PATTERNS.items():
    for side in (-1, 1):
        step = cmath.rect(10 ** random.uniform(-1, 1), random.uniform(0, 7))
        radius = side * 10 ** random.uniform(8.5, 9.5)
        line = [step * (p + 1j * p.real ** 2 / radius) for p in map(pattern, range(100_000))]
        try_line(f"{name}{side}", [(p.real, p.imag) for p in line], (step.real / 10, step.imag / 10))
