#!/usr/bin/env python3
"""Times the built program on lines with very deep hierarchies."""
import hashlib
import os
import resource
import subprocess


def run(*args, rows=""):
    """Returns what a command prints. It's killed after 10 s of the processor's time."""
    return subprocess.run([os.environ["PROGRAM"], *map(str, args)], input=rows.encode(), check=True,
                          preexec_fn=lambda: resource.setrlimit(resource.RLIMIT_CPU, (10, 10)),
                          stdout=subprocess.PIPE).stdout


def text(points):
    return "".join("%.9f %.9f\n" % point for point in points)


def bent_staircase(i):
    x = (i + 1) // 2 / 10
    return x, i // 2 / 10 + x * x / 12.8e6


# The digest is from a release that measured every vertex of each hull.
run("import", "bend", "a", "-", rows=text(map(bent_staircase, range(1_000_000))))
assert hashlib.sha256(run("hierarchy", "bend", "a")).hexdigest().startswith("d0947a8e9766e1e4")
run("check", "bend")
run("replace", "bend", "a", "-", "--first", 1, "--last", 1, rows="0.01 0\n")
