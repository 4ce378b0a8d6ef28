# boundary

A store for surveyed lines with millions of points. It splits each line again and again at the point
farthest from the straight shortcut, and files that hierarchy with legal corners and other important
points on the upper pages. So an overview reads few pages, and a correction re-ranks only the
branches that it affects. Every revision of a line is kept.

## Using it

    stet build -o tmp/boundary
    cd tmp

    printf '0 0\n10 0.2\n20 0\n30 0 corner\n40 0\n50 25.5\n60 0\n' > creek.txt
    ./boundary import council creek creek.txt

    ./boundary view council creek                                # every point
    ./boundary view council creek --tolerance 30                 # 0 0, 30 0 corner, 60 0
    ./boundary view council creek --window 45 10 55 30 --numbers # points 5, 6 and 7
    ./boundary view council creek --first 2 --last 5             # points 2 to 5

    printf '50 24\n55 20\n' | ./boundary replace council creek - --first 6 --last 6 --revision 1
    ./boundary list council                                      # creek: 8 points, revision 2
    ./boundary hierarchy council creek                           # DEPTH NUMBER X Y for each split
    ./boundary check council --stats                             # ok

    ./boundary view council creek --revision 1                   # as it was imported
    ./boundary diff council creek 1 2                            # - 6 50 25.5, + 6 50 24, + 7 55 20
    ./boundary restore council creek --to 1 --revision 2 --note 'Back to the signed line'
    ./boundary history council creek                             # a row for each revision

- A store is a folder, here `council`, and holds any number of named lines.
- A point is a row `X Y`, or `X Y corner`. Coordinates lie on a flat grid, from -1e9 to 1e9, with up
  to nine decimal places. Any other number is refused, and never rounded.
- A window is `WEST SOUTH EAST NORTH`. Each piece of the line that reaches it is printed, with a
  blank row between pieces. Segments aren't cut at its edge.
- `view --first N --last N` prints a stretch as one piece, numbered as in the whole line at that
  revision. Either defaults to that end of the line, and neither goes with `--window`. A number
  beyond the end is refused. The stretch begins and ends with those very points, and between them
  has the whole view's at that tolerance. It always keeps the tolerance, so **it can have extra
  points anywhere along a segment that's cut short,** but only where that segment would otherwise be
  too far from a point that it leaves out.
- `replace` swaps the points `--first` to `--last`, as `view --numbers` counts them, for those in the
  file. A correction can renumber later points, so pass the `--revision` that `list` showed when you
  looked them up. That also makes it safe to repeat a command that was cut off.
- A point number below 1 is a wrong command line, and so is a number that doesn't fit in 64 bits.
- `view` and `hierarchy` take `--revision R`, and print what they did when R was the latest.
- `restore --to R` adds a revision with the very points of R, and those in between stay. Its
  `--revision` is the same safeguard as for `replace`.
- `import`, `replace` and `restore` take `--note TEXT`. `history` prints a row for each revision,
  oldest first, as `revision R: N points, WHAT`, and then `; NOTE` if it has one. WHAT is
  `imported`, `replaced FIRST to LAST with COUNT`, `restored revision R` or `carried over`.
- `diff A B` compares any two revisions, in either order. They share a point if it came from the
  same row of the same import or replacement. In each gap before, between or after those, it drops
  the equal points from the start and then from the end. It prints the rest as `view --numbers`
  would, A's after `- ` and then B's after `+ `, with a blank row between gaps. It exits with 0
  whether or not they differ.
- A revision that isn't kept is refused, and the message says which are.
- `--stats` reports the pages read and written, and the branches re-ranked. A page that's read only
  in part counts as one. So does a page of history, which has up to 128 revisions, and each note.
- The exit code is 1 for a refused request, 2 for a wrong command line, 3 for a file that can't be
  read or written, and 4 for a damaged store. Output is only complete if it's 0. A `journal` of the
  wrong size counts as damage.
- A view or a diff that exits with 4 ends with the row `incomplete`.
- `import` and `replace` refuse input that shows it's unfinished or in several pieces, and name the
  row. That's the row `incomplete`, a last row with no line break (LF or CRLF), or a blank row with
  a point anywhere before it and a point anywhere after it. A row of only white space is blank.
  Other blank rows are skipped, and so are rows that begin with `#`.
- **A cut exactly between rows can't be seen,** and the rows before it are stored. A view that's
  killed can leave such a cut, so if in doubt, save the view and check its exit code first.

`view`, `diff`, `hierarchy`, `history` and `list` print the store as it was when they began, and no
change waits for their printing. A change does wait for `check`, for another change, and for a
backup that's made by `flock -s STORE cp -r STORE COPY`. A store's own files are `journal` and
`pages`, and any of yours in its folder are left alone.

A store that an earlier version wrote still opens, and each line's history starts at the revision
that it had reached, as `carried over`. Its first change converts it. After that, earlier versions
report it as damaged, and leave its pages alone. The first version's pages stay in their old, slower
form until a correction rewrites them, so for full speed import its lines into a new store.

## Speed

`bench/load.py` makes and times a council's load: three boundaries of five million points, with a
corner about every 5,000. Its 3,247 commands take about 3 seconds. For one such boundary:

| Command | Time | Pages read, of about 1,100 |
|-|-|-|
| import, making 38 MB | 120 ms | |
| view at 100 or 1,000 metres | 0.7 ms | 66 |
| view at 1 metre | 4 ms | 750, mostly in part |
| exact view of a 500-metre window | 0.4 ms | 3 |
| exact view of it all | 60 ms | nearly all |
| small correction | 1 ms, with its three syncs | 3, and one of history |
| check | 80 ms | all |

Each of those takes about 3 MB of memory or less. An import holds the points between two corners at
a time, or all of them if they come from a pipe, at about 20 MB for each million. A window adds no
reading to a view, except where its edges cut the line. A short stretch reads 3 pages at any
tolerance, as a small window does, and takes under 2 ms.

Revisions share the pages that a change leaves alone. A small correction adds about 50 KB to the
store, and a restore about 100 bytes. With 10,000 revisions, which made that store 550 MB, `list`, a
correction and a view take as long as before, and a view of an earlier revision reads one more page.
`history` then takes 2 ms, and `check` 0.9 s. A diff reads the history between its two revisions and
the pages around its gaps, which takes 0.5 ms for one correction and 26 ms for all 10,000.

A store grows in proportion to its lines and corrections: 5,000 lines of five points take 5 MB. One
that an earlier release let swell doesn't shrink, but its free room is used again.

Some things cost more:
- A correction that changes an upper split, as moving a corner or an end may, takes longer. On a
  nearly straight line it can read every page.
- An overview of a line that was built up by many corrections can read about three times the pages
  that it would after a fresh import.
- Where a stretch cuts a long segment short, and the line there strays by over a quarter of the
  tolerance, it may read and hold all of that segment's points. That took 90 ms and 84 MB for a
  slanting fence of five million points with no corner.
- A long run with no corner that repeats one pattern exactly, such as a raster's staircase, can have
  a very deep hierarchy with a page for every few points. One of three million points took 516 MB on
  disk and 330 MB of memory to import, and moving one of its points took up to 22 s and 1 GB. A
  small window or a short stretch of such a run can read thousands of pages.
- A pattern that repeats along a gentle curve has a deep hierarchy too. A bent staircase of a
  million points takes about 4 s to import or check, and 5 s and 270 MB to move its first point.

## What's proved, and what's tested

The rules are numbered as in NOTES.md. Three gaps are shared by all that follows:
- **It's only tested that an import or a correction stores the line rightly:** the right points,
  with the right splits and summaries of them, as src/agreement.stet sets out. The proofs about
  views, stretches and diffs suppose that it did, and that the pages read back as they were written.
- It's only tested that a command hands your options to the proved code, and prints its answer.
- Most proofs are about calls that return, so they don't rule out a panic, or a wrong report of
  damage.

**Views (rules 1 to 3).** For a view, it's proved that:
- Its segments join surveyed points, in order.
- Each point of the line, or of its part in the window, is either kept, or is no corner and lies
  within the tolerance of a segment. Rounding never makes an exception to that.
- At zero tolerance it has each surveyed segment with an end in the window, edges included. With no
  window or stretch, it's the survey itself.

It's only tested that a view has no needless points, and that it has the segments which cross the
window with neither end in it.

**Stretches (rule 12).** It's proved that a stretch of two points or more keeps its corners and its
tolerance, and is one piece from the very point `--first` to `--last`, with none from outside them.
Where an end cuts a segment short, the program may search that segment for its farthest point. The
proof supposes that it finds it, which is only tested. It's also proved that `view` refuses a number
as beyond the line's end just when it is.

It's only tested that a stretch has the whole view's points and no needless others, and that a
stretch of one point prints that point.

**Splits.** These steps are proved, for all coordinates:
- Distances are compared exactly. A corner beats a plain point, and otherwise the nearer never beats
  the farther.
- A scan in floats passes over a point only if another is really farther.
- A search returns a highest-ranked point among those in its index, whatever rectangles, hulls and
  arcs of hulls it passes over. An index has just the points that went into it.
- The sieve, which ranks a *leaf* (a page of points with no corner among them), finds a farthest
  point for each stretch that it's given, if the leaf is small enough to count exactly. That means
  less than 2^28 steps of the last decimal place from its first point, or 268 km for a survey to the
  millimetre. The limit itself is only tested.

The rest of ranking is only tested: the sieve on a leaf that reaches farther, and its queues of
stretches; a search through pages that a correction hasn't read yet; the index of corners that
`check` makes; which points go into an index; and which of equally ranked points wins.

**Leaves.** It's proved that a leaf's bytes give back the points and splits that went into them.
Writing the copies of its most important points, which a coarse view reads, is only tested. So are
the bytes of other pages, and of the *catalog*, which lists a store's lines and its free blocks.

**Corrections (rule 4).** It's only tested that a corrected line has a fresh import's hierarchy. One
step is proved: a stretch that a correction takes to be untouched has just the points that it had.

**Commits (rules 5 and 9).** A commit writes its pages, adds an entry to the journal, and then
*seals* that entry by writing spare copies of it. Apart from converting a store of the first
version, it's proved that:
- A write to the page file, or a trim of it, touches only blocks that the committed catalog lists as
  free. The new catalog frees no blocks but those and the ones that the change gave up.
- The page file is synced before the journal gets the new entry, and no page is written after that.
- A seal never overwrites its own entry. A commit seals its entry, trims the page file or succeeds
  only after the entry has been synced.
- A commit that succeeds with no warning has sealed its entry, and has synced every write.
- Only the functions listed in src/main_claims.stet change a file.

It's only tested that these steps add up to recovery from a crash, with or without damage to the
journal. So are the locks, and that conversion.

**Revisions (rule 10).** It's proved that:
- The only pages that are ever given up are the earlier catalog, and a history's last page, whose
  bytes then begin the page that takes its place.
- Adding a revision keeps the history's start and its other pages, and changes no other line's
  entry.
- A revision is refused as not kept just when it's outside the line's history, and the one that a
  view or a restore finds has the number that was asked for.

The rest of the rule is only tested: that giving up a page frees just that page's blocks, that a
revision reads back as it was written and so gives the same answers, and that an import never takes
the name of a line that's there. So are notes, and what a restore saves.

**Diffs (rule 11).** A diff doesn't compare the points that two revisions share. It works out from
the history which points each replacement left alone, and combines those lists. It's proved that a
list only pairs a point with an equal one, and that combining two lists keeps that true, keeps their
order and loses no point that's in both. The rest of the rule is only tested: that a list is
complete, that the right replacements are used, and trimming and reading the gaps.

**Damage (rule 6).** Each page or part of one, catalog and journal entry is checked against its
checksum at run time, as it's read. For pages, it's proved that no bytes are returned without that
check. Two more checks run on every commit, and stop it with a panic: that no block is freed twice,
and that the catalog fits its blocks. `check` reads every revision and note, chooses every split of
the latest again, and accounts for every block. It's proved that a view or a diff which fails
because of damage has printed `incomplete` and a line break last. That the row has a line of its
own, and that the exit code is then 4, are only tested.

**Size (rule 13).** Two steps are proved. A page is only given new blocks at the end of the file if
no hole fits it, or if using one would leave less spare room than was asked for. The room that's
worked out for a catalog either stays the same or grows by a quarter or more, and then is at most a
quarter more than it needs. That these keep a store in proportion is only tested.

**Printing (rule 14).** It's proved that only a change or `check` opens the store in a way that
keeps its lock. The other commands take a *snapshot*, which has let go of it. That a snapshot gives
the same answers while changes are made is only tested.

**Your files (rule 15).** It's proved that a file is only removed just after the first version's
catalog has been read and found sound, and that only starting a journal saves a file whole. Which
names those go by, and that only a conversion removes one, are only tested.

**Only tested** are also the page counts (rule 7), refusing unfinished input or several
pieces (rule 8), that the second version's reader refuses a new catalog (rule 10), reading and
printing numbers, and the command line. The tests are these:
- Hierarchies, views, stretches and runs of corrections are compared with a plain version
  (src/plain.tests) on generated lines that are full of ties, repeats and straight runs, and with
  windows whose edges run through points.
- Diffs between all pairs of generated revisions are compared with a plain version
  (src/surveys.tests), and applied to A to get B.
- The pages that imports and corrections write are tested against src/agreement.stet.
- The code that uses floats is compared with the exact steps, on near ties and huge coordinates. The
  fast reading and printing are compared with the plain ones in src/notation.stet.
- Imports, corrections and restores are tried with simulated kills, power cuts and disk failures,
  and with two commands running at once. The first change to a store of each earlier version is
  tried with those failures too.
- Each command that prints is paused before each of its file operations, while changes are made.
  test/readers.py does so on the built program with a full pipe, and makes a backup.
- A store's size is followed through generated orders of changes, and by test/lots.sh through 5,000
  imports. Files of the user's are put in stores that are damaged, cut off or of the first version.
- A change that gave no warning is followed by a power cut, and by damage to each choice of the
  journal's copies.
- Generated surveys are cut at any byte, and mixed with blank rows and comments. Views and diffs
  that meet damage or a failing disk are given to `import` and `replace`.
- test/large.py checks the built program's answers and page counts on two million points, and
  test/refusals.sh its refusals on a million, from a file and from a pipe.
- test/deep.py times patterns that repeat along arcs, among them the bent staircase.
- test/revisions.py checks its history, earlier views, diffs and costs on a million points with 400
  revisions. slow/revisions.sh, which the gate doesn't run, does so on five million with 10,000.

## The code

| In src/ | Its job |
|-|-|
| wide, geometry, hull | exact distances and shapes |
| ranking, search, survivors | the rule for a split, and finding the point that it picks |
| sheet, grid, scan, sieve | points in columns, and measuring and ranking them in floats |
| page, filing | a hierarchy, and its division into pages |
| leaf, outline | the page for a stretch with no corners, and copies of its most important points |
| wire, catalog, space | small values as bytes, the list of lines, and free blocks |
| store, journal, legacy | the files, committing a change, and the first version's files |
| history | a line's revisions and their notes |
| sharing, lookup, diff | the points that two revisions share, finding others by number, and comparing |
| intake, view, audit | importing, reading and checking a line |
| excerpt | the segments that a stretch's ends cut short |
| splice, descent, previous, mending, correction | replacing a stretch |
| notation, reading, printing | points as text, plainly and quickly |
| arguments, main | the command line |
| promise, agreement | for proofs: what a view has to be, and what its pages have to hold |
| lemmas/ | the longer proofs, such as the bounds on rounding |
