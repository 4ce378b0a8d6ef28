#!/bin/sh
set -eu
# Input that's unfinished or in pieces changes no line, even if it only shows after a million points.
# By then an import from a file has written most of its pages.

awk 'BEGIN { for (i = 0; i < 1000000; i++) print i ".5", i * 7 % 977 (i % 5000 ? "" : " corner") }' \
  > survey.txt
"$PROGRAM" import sound line survey.txt
cp sound/pages sound/journal .

expect_refused() {
  for file in - input.txt; do
    for command in "import sound other $file" "replace sound line $file --first 1 --last 1000000"; do
      code=0
      cat input.txt | "$PROGRAM" $command 2> message.txt || code=$?
      [ "$code" = 1 ] && grep -q "$1" message.txt \
        || { echo "$command exited with $code"; cat message.txt; exit 1; }
      cmp pages sound/pages
      cmp journal sound/journal
    done
  done
}

{ cat survey.txt; printf '500060.25 70'; } > input.txt
expect_refused 'row 1000001: .*cut short'

{ cat survey.txt; echo; cat survey.txt; } > input.txt
expect_refused 'row 1000001: a blank row separates pieces'

"$PROGRAM" import damaged line survey.txt
dd if=/dev/zero of=damaged/pages bs=512 seek=$(($(wc -c < pages) / 1024)) count=200 conv=notrunc \
  2> /dev/null
code=0
"$PROGRAM" view damaged line > input.txt 2> /dev/null || code=$?
rows=$(($(wc -l < input.txt)))
[ "$code" = 4 ] && [ "$rows" -gt 100000 ] || { echo "view exited with $code at row $rows"; exit 1; }
expect_refused "row $rows: the input is incomplete\$"
