# boundary

A store for surveyed lines with millions of points. It splits each line again and again at the point
farthest from the straight shortcut, and files that hierarchy with legal corners and other important
points on the upper pages. So an overview reads few pages, and a correction re-ranks only the
branches that it affects.

## Using it

    stet build -o tmp/boundary
    cd tmp

    printf '0 0\n10 0.2\n20 0\n30 0 corner\n40 0\n50 25.5\n60 0\n' > creek.txt
    ./boundary import council creek creek.txt

    ./boundary view council creek                                # every point
    ./boundary view council creek --tolerance 30                 # 0 0, 30 0 corner, 60 0
    ./boundary view council creek --window 45 10 55 30 --numbers # points 5, 6 and 7

    printf '50 24\n55 20\n' | ./boundary replace council creek - --first 6 --last 6 --revision 1
    ./boundary list council                                      # creek: 8 points, revision 2
    ./boundary hierarchy council creek                           # DEPTH NUMBER X Y for each split
    ./boundary check council --stats                             # ok

- A store is a folder, here `council`, and holds any number of named lines.
- A point is a row `X Y`, or `X Y corner`. Coordinates lie on a flat grid, from -1e9 to 1e9, with up
  to nine decimal places. Any other number is refused, and never rounded.
- A window is `WEST SOUTH EAST NORTH`. Each piece of the line that reaches it is printed, with a
  blank row between pieces. Segments aren't cut at its edge.
- `replace` swaps the points `--first` to `--last`, as `view --numbers` counts them, for those in the
  file. A correction can renumber later points, so pass the `--revision` that `list` showed when you
  looked them up. That also makes it safe to repeat a command that was cut off.
- `--stats` reports the pages read and written, and the branches re-ranked.
- The exit code is 1 for a refused request, 2 for a wrong command line, 3 for a file that can't be
  read or written, and 4 for a damaged store. Output is only complete if it's 0.

A winding line of a million points imports in about half a second, and takes 14 MB. A 40-point
overview reads 1 of its 8,000 pages, and a small correction reads and writes about 4. Moving a corner
or an end takes more, and on a nearly straight line it can read every page. An import holds its line
in memory, at about 70 MB for each million points.

## What's proved, and what's tested

These single steps are proved, for every input:
- The distance from a point to a segment is compared with the tolerance exactly, with no rounding.
- When two points compete to split a stretch, a corner beats a plain point, and otherwise the nearer
  never beats the farther.
- Given a stretch's highest-ranked point, a view takes the shortcut only if that loses no corner and
  no point beyond the tolerance, and never at zero tolerance.
- A stretch that a correction treats as untouched has just the points that it had.
- A new page gets only blocks that are listed as free, and they then stop being listed.
- A commit writes to the page file only after its journal is saved, and removes the journal only
  after a sync and a save have succeeded.

The rules in NOTES.md, for whole lines and commands, are only tested. That includes finding the
highest-ranked point, windows, reading and printing numbers, and the page format.
- Hierarchies, views and runs of corrections are compared with a plain version (src/plain.tests) on
  generated lines that are full of ties, repeats and straight runs.
- Imports and corrections are tried with simulated kills, power cuts and disk failures, and with two
  commands running at once.
- test/large.py checks the built program's answers and page counts on two million points.

At run time, each page, catalog and journal is tested against its checksum as it's read. `check`
also chooses every split again, and accounts for every block.

## The code

| In src/ | Its job |
|-|-|
| wide, geometry, hull | exact distances and shapes |
| ranking, search | the rule for a split, and finding the point that it picks |
| page, filing | a hierarchy, and its division into pages |
| space, store | free blocks, the files and the journal |
| view, audit | reading and checking a line |
| splice, previous, correction | replacing a stretch |
| notation, main | text and the command line |
