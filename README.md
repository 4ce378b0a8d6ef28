# boundary

A store for surveyed lines with millions of points. It splits each line again and again at the point
farthest from the straight shortcut, and files that hierarchy with legal corners and other important
points on the upper pages. So an overview reads few pages, and a correction re-ranks only the
branches that it affects.

## Using it

    stet build -o tmp/boundary
    cd tmp

    printf '0 0\n10 0.2\n20 0\n30 0 corner\n40 0\n50 25.5\n60 0\n' > creek.txt
    ./boundary import council creek creek.txt

    ./boundary view council creek                                # every point
    ./boundary view council creek --tolerance 30                 # 0 0, 30 0 corner, 60 0
    ./boundary view council creek --window 45 10 55 30 --numbers # points 5, 6 and 7

    printf '50 24\n55 20\n' | ./boundary replace council creek - --first 6 --last 6 --revision 1
    ./boundary list council                                      # creek: 8 points, revision 2
    ./boundary hierarchy council creek                           # DEPTH NUMBER X Y for each split
    ./boundary check council --stats                             # ok

- A store is a folder, here `council`, and holds any number of named lines.
- A point is a row `X Y`, or `X Y corner`. Coordinates lie on a flat grid, from -1e9 to 1e9, with up
  to nine decimal places. Any other number is refused, and never rounded.
- A window is `WEST SOUTH EAST NORTH`. Each piece of the line that reaches it is printed, with a
  blank row between pieces. Segments aren't cut at its edge.
- `replace` swaps the points `--first` to `--last`, as `view --numbers` counts them, for those in the
  file. A correction can renumber later points, so pass the `--revision` that `list` showed when you
  looked them up. That also makes it safe to repeat a command that was cut off.
- `--stats` reports the pages read and written, and the branches re-ranked. A page that's read only
  in part counts as one.
- The exit code is 1 for a refused request, 2 for a wrong command line, 3 for a file that can't be
  read or written, and 4 for a damaged store. Output is only complete if it's 0.

A store that the first version wrote still opens. Its first change converts it, and the first
version can't read it after that. The pages that no correction rewrites stay in their old, slower
form, so for full speed import its lines into a new store.

## Speed

`bench/load.py` makes and times a council's load: three boundaries of five million points, with a
corner about every 5,000. Its 3,247 commands take about 3.3 seconds. For one such boundary:

| Command | Time | Pages read, of about 1,100 |
|-|-|-|
| import, making 38 MB | 120 ms | |
| view at 100 or 1,000 metres | 0.7 ms | 66 |
| view at 1 metre | 4 ms | 750, mostly in part |
| exact view of a 500-metre window | 0.4 ms | 3 |
| exact view of it all | 60 ms | nearly all |
| small correction | 1 ms, with its two syncs | 3 |
| check | 80 ms | all |

Each of those takes about 3 MB of memory or less. An import holds the points between two corners at
a time, or all of them if they come from a pipe, at about 20 MB for each million. Moving a corner or
an end takes more than a small correction, and on a nearly straight line it can read every page.

## What's proved, and what's tested

These single steps are proved, for every input:
- The exact test of a point's distance from a segment against the tolerance has no rounding.
- When two points compete exactly to split a stretch, a corner beats a plain point, and otherwise
  the nearer never beats the farther.
- Given a stretch's highest-ranked point, the exact test for a view takes the shortcut only if that
  loses no corner and no point beyond the tolerance, and never at zero tolerance.
- A stretch that a splice calls untouched has just the points that it had.
- A new page gets only blocks that are listed as free, and they then stop being listed.
- A commit adds its entry to the journal only after a sync has succeeded. It seals that entry, trims
  the page file or succeeds only after the entry has been synced too.

For speed, most distances are measured in floats, and only close cases go to those exact steps. That
floats never decide a case wrongly is only tested. So is that each sync covers the right writes.

The rules in NOTES.md, for whole lines and commands, are only tested. That includes finding the
highest-ranked point, the branches that a correction keeps, windows, reading and printing numbers,
and the page format.
- Hierarchies, views and runs of corrections are compared with a plain version (src/plain.tests) on
  generated lines that are full of ties, repeats and straight runs.
- The code that uses floats is compared with the exact steps, on near ties and huge coordinates. The
  fast reading and printing are compared with the plain ones in src/notation.stet.
- Imports and corrections are tried with simulated kills, power cuts and disk failures, and with two
  commands running at once. So is the first change to a store of the first version.
- test/large.py checks the built program's answers and page counts on two million points.

At run time, each page or part of one, catalog and journal entry is tested against its checksum as
it's read. `check` also chooses every split again, and accounts for every block.

## The code

| In src/ | Its job |
|-|-|
| wide, geometry, hull | exact distances and shapes |
| ranking, search | the rule for a split, and finding the point that it picks |
| sheet, grid, scan, sieve | points in columns, and measuring and ranking them in floats |
| page, filing | a hierarchy, and its division into pages |
| leaf, outline | the page for a stretch with no corners, and copies of its most important points |
| wire, catalog, space | small values as bytes, the list of lines, and free blocks |
| store, journal, legacy | the files, committing a change, and the first version's files |
| intake, view, audit | importing, reading and checking a line |
| splice, descent, previous, mending, correction | replacing a stretch |
| notation, reading, printing | points as text, plainly and quickly |
| arguments, main | the command line |
