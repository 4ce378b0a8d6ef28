#!/bin/sh
set -eu
# Runs test/revisions.py on five million points with 10,000 revisions, which takes 600 MB of disk.
# PROGRAM has to be the full path of the built program.

script=$(cd "$(dirname "$0")/../test" && pwd)/revisions.py
folder=$(mktemp -d)
trap 'rm -r "$folder"' EXIT
cd "$folder"
python3 "$script" 5000000 10000
