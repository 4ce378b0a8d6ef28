#!/bin/sh
set -eu
# Tries the built program, $PROGRAM, on real files and pipes.

printf '0 0\n10 0.2\n20 0 corner\n30 9\n40 0\n' > creek.txt
"$PROGRAM" import council creek creek.txt
"$PROGRAM" view council creek | diff creek.txt -

"$PROGRAM" view council creek --tolerance 1 | "$PROGRAM" import council outline -
printf '0 0\n20 0 corner\n30 9\n40 0\n' > outline.txt
"$PROGRAM" view council outline | diff outline.txt -

printf '30 8\n' | "$PROGRAM" replace council creek - --first 4 --last 4 --note 'New post'

# Output that can't be written gives exit code 3, whichever command prints it.
for command in 'view council creek' 'hierarchy council creek' 'list council' 'check council' \
  'history council creek' 'diff council creek 1 2'; do
  code=0
  "$PROGRAM" $command > /dev/full 2> message.txt || code=$?
  [ "$code" = 3 ] || { echo "$command exited with $code"; exit 1; }
  echo 'boundary: "standard output": the disk is full' | diff - message.txt
done

# A view only exits with 4 if it could print the row that says so. It reports the damage either way.
mkdir broken
echo junk > broken/journal
code=0
"$PROGRAM" view broken creek > /dev/full 2> message.txt || code=$?
[ "$code" = 3 ] || { echo "a damaged view exited with $code"; exit 1; }
diff - message.txt <<END
boundary: the store is damaged: its journal can't be read
boundary: "standard output": the disk is full
END
