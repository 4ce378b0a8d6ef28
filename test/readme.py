#!/usr/bin/env python3
"""Runs the examples in README.md in order, and checks that each prints just what's shown."""
import os
import pathlib
import re
import subprocess

readme = (pathlib.Path(__file__).resolve().parent.parent / "README.md").read_text()
examples = re.findall(r"^    \$ (.*)\n((?:    [^$].*\n)*)", readme, re.MULTILINE)
assert examples

os.symlink(os.environ["PROGRAM"], "boundary")
for command, shown in examples:
    done = subprocess.run(command, shell=True, text=True, capture_output=True)
    wanted = "".join(row[4:] for row in shown.splitlines(keepends=True))
    assert (done.returncode, done.stdout, done.stderr) == (0, wanted, ""), done
