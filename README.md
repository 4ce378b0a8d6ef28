# boundary

`boundary` keeps surveyed boundary lines for people who need both overview maps and exact extracts,
such as a land council's legal team. A line can have millions of points. You can ask for all of it
at a coarse scale, or for a small part exactly as it was surveyed, and either takes about a
millisecond. An overview stays within the distance that you choose, and always keeps the legal
corners. When a stretch is surveyed again you can correct it, and every earlier revision is kept.

It's quick because it files the most important points of a line first. It splits the line again and
again at the point farthest from the straight shortcut, and saves that *hierarchy* in *pages*, with
the corners and the largest bends on the top ones. So an overview reads few pages, and a correction
only ranks again the branches that it affects.

## An example

Build the program, and go to its folder:

    stet build -o tmp/boundary
    cd tmp

A survey is a text file with a point on each row, and the word `corner` marks a legal corner. This
imports one as the line `creek`. It goes in a *store*, which is the new folder `council`.

    $ printf '0 0\n10 0.2\n20 0\n30 0 corner\n40 0\n50 25.5\n60 0\n' > creek.txt
    $ ./boundary import council creek creek.txt --note 'Survey of 1998'
    $ ./boundary list council
    creek: 7 points, revision 1

For an overview, give a *tolerance*, which is how far from the result a point that's left out may
be. The corner stays, even though it's on a straight line with the ends.

    $ ./boundary view council creek --tolerance 30
    0 0
    30 0 corner
    60 0

For an extract, give a *window*, as its west, south, east and north edges. With no tolerance, you
get the surveyed segments that touch it. `--numbers` puts each point's number before it.

    $ ./boundary view council creek --window 45 10 55 30 --numbers
    5 40 0
    6 50 25.5
    7 60 0

The east bank has been surveyed again, so replace point 6 with two new points. With `--revision 1`,
the correction is refused if someone else has changed the line since you looked up that number.

    $ printf '50 24\n55 20\n' > bank.txt
    $ ./boundary replace council creek bank.txt --first 6 --last 6 --revision 1 --note 'East bank'

Now see what changed. The line as it was imported is still there.

    $ ./boundary history council creek
    revision 1: 7 points, imported; Survey of 1998
    revision 2: 8 points, replaced 6 to 6 with 2; East bank
    $ ./boundary diff council creek 1 2
    - 6 50 25.5
    + 6 50 24
    + 7 55 20
    $ ./boundary view council creek --revision 1 --first 5 --last 7
    40 0
    50 25.5
    60 0

## The commands

Each command names a store, which holds any number of named lines. `boundary COMMAND --help` lists
its options, and NOTES.md has the finer rules.

### import

`import STORE LINE FILE` adds a new line, and makes the store if there's none. A FILE of `-` is
standard input. `--note TEXT` saves a note for the history, as it does for `replace` and `restore`.

Each point is a row `X Y`, or `X Y corner`. Coordinates lie on a flat grid, from -1e9 to 1e9, with
up to nine decimal places. Any other number is refused, and is never rounded. Rows that begin with
`#` are skipped, and so are blank rows before and after the points. A row of only white space is
blank.

Input is refused if it shows that it's unfinished or in several pieces, and the message names the
row. The signs are the row `incomplete`, a last row with no line break (LF or CRLF), and a blank row
with a point anywhere before it and a point anywhere after it.

**A cut exactly between rows can't be seen,** and the rows before it are stored. A view that's
killed can leave such a cut. So if you're in doubt, save the view and check its exit code before you
use it.

### view

`view STORE LINE` prints every point of a line. These options narrow that:

- `--tolerance DISTANCE` leaves out points that are within that distance of the result.
- `--window WEST SOUTH EAST NORTH` prints each piece of the line that reaches the rectangle, with a
  blank row between pieces. Segments aren't cut at its edge.
- `--first N` and `--last N` print a *stretch*, which is the part between two numbered points, as
  one piece. Either defaults to that end of the line, and neither goes with `--window`. A number
  beyond the end is refused.
- `--numbers` puts each point's number in the whole line before it, counting from 1.
- `--revision R` prints what the view did when R was the latest, with the numbers that it had then.

A stretch begins and ends with the very points that you name, and between them it has the whole
view's points at that tolerance. Where an end cuts a segment short, **the stretch can have extra
points anywhere along that segment.** It only gets them where it would otherwise be too far from a
point that it leaves out.

### replace

`replace STORE LINE FILE --first N --last N` swaps those points, and the ones between them, for the
points in the file. It reads the file as `import` does, and refuses the same input.

The numbers are those that `view --numbers` prints. A correction can renumber later points, so pass
the `--revision` that `list` showed when you looked them up. That also makes it safe to repeat a
command that was cut off.

A closed boundary repeats its first point as its last. Those count as two points, so if you move one
of them, move the other too.

### list and history

`list STORE` prints each line's name, its number of points and its latest revision.

`history STORE LINE` prints a row for each revision, oldest first. A row is
`revision R: N points, WHAT`, and then `; NOTE` if it has one. WHAT is `imported`,
`replaced FIRST to LAST with COUNT`, `restored revision R` or `carried over`.

Any command refuses a revision that isn't kept, and its message says which are.

### diff

`diff STORE LINE A B` compares any two revisions, in either order. They share a point if it came
from the same row of the same import or replacement. In each gap before, between or after those
points, the diff drops the equal points from the start and then from the end. It prints the rest as
`view --numbers` would, A's after `- ` and then B's after `+ `, with a blank row between gaps. It
exits with 0 whether or not they differ.

### restore

`restore STORE LINE --to R` adds a revision with the very points of revision R, and the revisions in
between stay. Its `--revision` is the same safeguard as for `replace`.

### hierarchy

`hierarchy STORE LINE` prints a line's splits from the top down, each as `DEPTH NUMBER X Y`. It
takes `--revision R`, as `view` does.

### check

`check STORE` prints `ok` if the store is sound. It reads every revision and note, chooses every
split of the latest revisions again, and accounts for every block of the store's space.

Other commands report damage only in the parts of pages that they read. A restore doesn't read the
points that it brings back, and a diff doesn't read the shared ones. So a line whose latest points
are damaged can be restored to a sound revision. But damage to the last page of a line's history
stops any correction or restore of that line.

### Exit codes and `--stats`

| Code | What it means |
|-|-|
| 0 | The command succeeded. Its output is only complete with this code. |
| 1 | The request was refused. |
| 2 | The command line is wrong, as with a point number below 1 or a number too large for 64 bits. |
| 3 | A file couldn't be read or written. |
| 4 | The store is damaged. That includes a `journal` of the wrong size. |

A view or a diff that exits with 4 ends with the row `incomplete`, so that its output can't be
imported by mistake. `history` and `hierarchy` never print that row, so check their exit codes.

With `--stats`, a command reports the pages that it read and wrote, and a correction also reports
the branches that it ranked again. A page that's read only in part counts as one. So does each note,
and each page of history, which has up to 128 revisions.

## Looking after a store

A store's own files are `journal` and `pages`. Any files of yours in its folder are left alone. But
don't start a store in a folder that has your own `catalog` or `pages`. That can't be told from a
damaged store, so the import is refused and changes nothing.

Several commands can run at once. `view`, `diff`, `hierarchy`, `history` and `list` print the store
as it was when they began, and no change waits for their printing. A change does wait for `check`,
for another change, and for a backup.

### Backing it up

Copy the whole folder to a name that isn't in use, and do it under `flock -s`. That makes changes
wait until the copy is done, while views carry on. Then check the copy.

    $ flock -s council cp -r council backup
    $ ./boundary check backup
    ok

**A plain `cp` during corrections may give a copy that doesn't open,** because it can take the two
files from different moments. Backups matter even though every revision is kept. A store has only
one copy of its list of lines, and damage to that shuts all of them.

### Putting it back

Stop any commands that are using the store. Move it aside, and copy the whole backup into its place.
The store is then as it was at the backup, without any later change.

    $ mv council council.old
    $ cp -r backup council
    $ ./boundary check council
    ok

**Never put back just one of the files.** An older `journal` alone can silently undo later changes.
`list` then shows the earlier revision and `check` prints `ok`, and the next change can destroy the
later pages for good. To undo a mistaken correction, use `restore` and not a backup.

### Stores from earlier versions

A store that an earlier version wrote still opens. Each line's history starts at the revision that
it had reached, as `carried over`. The store's first change converts it, and after that earlier
versions report it as damaged and leave its pages alone.

A line from the first version stays in its old, slower form, except where a correction rewrites it.
For full speed, import such lines into a new store.

## Speed

`bench/load.py` makes and times a council's load: three boundaries of five million points, with a
corner about every 5,000. Its 3,247 commands take about 3 seconds. For one such boundary:

| Command | Time | Pages read, of about 1,100 |
|-|-|-|
| import, making 38 MB | 120 ms | |
| view at 100 or 1,000 metres | 0.7 ms | 66 |
| view at 1 metre | 4 ms | 750, mostly in part |
| exact view of a 500-metre window | 0.4 ms | 3 |
| exact view of it all | 60 ms | nearly all |
| small correction | 1 ms, with its three syncs | 3, and one of history |
| check | 80 ms | all |

Each of those takes about 3 MB of memory or less. An import holds the points between two corners at
a time, or all of them if they come from a pipe, at about 20 MB for each million. A window adds no
reading to a view, except where its edges cut the line. A short stretch reads 3 pages at any
tolerance, as a small window does, and takes under 2 ms.

Revisions share the pages that a change leaves alone, and its new pages take room for good. A small
correction adds about 50 KB to the store, and a restore about 100 bytes. With 10,000 revisions,
which made that store 550 MB, `list`, a correction and a view take as long as before, and a view of
an earlier revision reads one more page. `history` then takes 2 ms, and `check` 0.9 s. A diff reads
the history between its two revisions and the pages around its gaps, which takes 0.5 ms for one
correction and 26 ms for all 10,000.

A store grows in proportion to its lines and corrections: 5,000 lines of five points take 5 MB. One
that an earlier release let swell doesn't shrink, but its free room is used again.

Some things cost more:
- A correction that changes an upper split, as moving a corner or an end may, takes longer. On a
  nearly straight line it can read every page.
- An overview of a line that was built up by many corrections can read about three times the pages
  that it would after a fresh import.
- Where a stretch cuts a long segment short, and the line there strays by over a quarter of the
  tolerance, it may read and hold all of that segment's points. That took 90 ms and 84 MB for a
  slanting fence of five million points with no corner.
- A long run with no corner that repeats one pattern exactly, such as a raster's staircase, can have
  a very deep hierarchy with a page for every few points. One of three million points took 516 MB on
  disk and 330 MB of memory to import, and moving one of its points took up to 22 s and 1 GB. A
  small window or a short stretch of such a run can read thousands of pages.
- A pattern that repeats along a gentle curve has a deep hierarchy too. A bent staircase of a
  million points takes about 4 s to import or check, and 5 s and 270 MB to move its first point.

## What's proved, and what's tested

The rules are numbered as in NOTES.md. Three gaps are shared by all that follows:
- **It's only tested that an import or a correction stores the line rightly:** the right points,
  with the right splits and summaries of them, as src/agreement.stet sets out. The proofs about
  views, stretches and diffs suppose that it did, and that the pages read back as they were written.
- It's only tested that a command hands your options to the proved code, and prints its answer.
- Most proofs are about calls that return, so they don't rule out a panic, or a wrong report of
  damage.

**Views (rules 1 to 3).** For a view, it's proved that:
- Its segments join surveyed points, in order.
- Each point of the line, or of its part in the window, is either kept, or is no corner and lies
  within the tolerance of a segment. Rounding never makes an exception to that.
- At zero tolerance it has each surveyed segment with an end in the window, edges included. With no
  window or stretch, it's the survey itself.

It's only tested that a view has no needless points, and that it has the segments which cross the
window with neither end in it.

**Stretches (rule 12).** It's proved that a stretch of two points or more keeps its corners and its
tolerance, and is one piece from the very point `--first` to `--last`, with none from outside them.
Where an end cuts a segment short, the program may search that segment for its farthest point. The
proof supposes that it finds it, which is only tested. It's also proved that `view` refuses a number
as beyond the line's end just when it is.

It's only tested that a stretch has the whole view's points and no needless others, and that a
stretch of one point prints that point.

**Splits.** These steps are proved, for all coordinates:
- Distances are compared exactly. A corner beats a plain point, and otherwise the nearer never beats
  the farther.
- A scan in floats passes over a point only if another is really farther.
- A search returns a highest-ranked point among those in its index, whatever rectangles, hulls and
  arcs of hulls it passes over. An index has just the points that went into it.
- The sieve, which ranks a *leaf* (a page of points with no corner among them), finds a farthest
  point for each stretch that it's given, if the leaf is small enough to count exactly. That means
  less than 2^28 steps of the last decimal place from its first point, or 268 km for a survey to the
  millimetre. The limit itself is only tested.

The rest of ranking is only tested: the sieve on a leaf that reaches farther, and its queues of
stretches; a search through pages that a correction hasn't read yet; the index of corners that
`check` makes; which points go into an index; and which of equally ranked points wins.

**Leaves.** It's proved that a leaf's bytes give back the points and splits that went into them.
Writing the copies of its most important points, which a coarse view reads, is only tested. So are
the bytes of other pages, and of the *catalog*, which lists a store's lines and its free blocks.

**Corrections (rule 4).** It's only tested that a corrected line has a fresh import's hierarchy. One
step is proved: a stretch that a correction takes to be untouched has just the points that it had.

**Commits (rules 5 and 9).** A commit writes its pages, adds an entry to the journal, and then
*seals* that entry by writing spare copies of it. Apart from converting a store of the first
version, it's proved that:
- A write to the page file, or a trim of it, touches only blocks that the committed catalog lists as
  free. The new catalog frees no blocks but those and the ones that the change gave up.
- The page file is synced before the journal gets the new entry, and no page is written after that.
- A seal never overwrites its own entry. A commit seals its entry, trims the page file or succeeds
  only after the entry has been synced.
- A commit that succeeds with no warning has sealed its entry, and has synced every write.
- Only the functions listed in src/main_claims.stet change a file.

It's only tested that these steps add up to recovery from a crash, with or without damage to the
journal. So are the locks, and that conversion.

**Revisions (rule 10).** It's proved that:
- The only pages that are ever given up are the earlier catalog, and a history's last page, whose
  bytes then begin the page that takes its place.
- Adding a revision keeps the history's start and its other pages, and changes no other line's
  entry.
- A revision is refused as not kept just when it's outside the line's history, and the one that a
  view or a restore finds has the number that was asked for.

The rest of the rule is only tested: that giving up a page frees just that page's blocks, that a
revision reads back as it was written and so gives the same answers, and that an import never takes
the name of a line that's there. So are notes, and what a restore saves.

**Diffs (rule 11).** A diff doesn't compare the points that two revisions share. It works out from
the history which points each replacement left alone, and combines those lists. It's proved that a
list only pairs a point with an equal one, and that combining two lists keeps that true, keeps their
order and loses no point that's in both. The rest of the rule is only tested: that a list is
complete, that the right replacements are used, and trimming and reading the gaps.

**Damage (rule 6).** Each page or part of one, catalog and journal entry is checked against its
checksum at run time, as it's read. For pages, it's proved that no bytes are returned without that
check. Two more checks run on every commit, and stop it with a panic: that no block is freed twice,
and that the catalog fits its blocks. `check` reads every revision and note, chooses every split of
the latest again, and accounts for every block. It's proved that a view or a diff which fails
because of damage has printed `incomplete` and a line break last. That the row has a line of its
own, and that the exit code is then 4, are only tested.

**Size (rule 13).** Two steps are proved. A page is only given new blocks at the end of the file if
no hole fits it, or if using one would leave less spare room than was asked for. The room that's
worked out for a catalog either stays the same or grows by a quarter or more, and then is at most a
quarter more than it needs. That these keep a store in proportion is only tested.

**Printing (rule 14).** It's proved that only a change or `check` opens the store in a way that
keeps its lock. The other commands take a *snapshot*, which has let go of it. That a snapshot gives
the same answers while changes are made is only tested.

**Your files (rule 15).** It's proved that a file is only removed just after the first version's
catalog has been read and found sound, and that only starting a journal saves a file whole. Which
names those go by, and that only a conversion removes one, are only tested.

**Only tested** are also the page counts (rule 7), refusing unfinished input or several
pieces (rule 8), that the second version's reader refuses a new catalog (rule 10), reading and
printing numbers, and the command line. The tests are these:
- Hierarchies, views, stretches and runs of corrections are compared with a plain version
  (src/plain.tests) on generated lines that are full of ties, repeats and straight runs, and with
  windows whose edges run through points.
- Diffs between all pairs of generated revisions are compared with a plain version
  (src/surveys.tests), and applied to A to get B.
- The pages that imports and corrections write are tested against src/agreement.stet.
- The code that uses floats is compared with the exact steps, on near ties and huge coordinates. The
  fast reading and printing are compared with the plain ones in src/notation.stet.
- Imports, corrections and restores are tried with simulated kills, power cuts and disk failures,
  and with two commands running at once. The first change to a store of each earlier version is
  tried with those failures too.
- Each command that prints is paused before each of its file operations, while changes are made.
  test/readers.py does so on the built program with a full pipe, and makes a backup.
- A store's size is followed through generated orders of changes, and by test/lots.sh through 5,000
  imports. Files of the user's are put in stores that are damaged, cut off or of the first version.
- A change that gave no warning is followed by a power cut, and by damage to each choice of the
  journal's copies.
- Generated surveys are cut at any byte, and mixed with blank rows and comments. Views and diffs
  that meet damage or a failing disk are given to `import` and `replace`.
- test/large.py checks the built program's answers and page counts on two million points, and
  test/refusals.sh its refusals on a million, from a file and from a pipe.
- test/deep.py times patterns that repeat along arcs, among them the bent staircase.
- test/revisions.py checks its history, earlier views, diffs and costs on a million points with 400
  revisions. slow/revisions.sh, which the gate doesn't run, does so on five million with 10,000.

## The code

| In src/ | Its job |
|-|-|
| wide, geometry, hull | exact distances and shapes |
| ranking, search, survivors | the rule for a split, and finding the point that it picks |
| sheet, grid, scan, sieve | points in columns, and measuring and ranking them in floats |
| page, filing | a hierarchy, and its division into pages |
| leaf, outline | the page for a stretch with no corners, and copies of its most important points |
| wire, catalog, space | small values as bytes, the list of lines, and free blocks |
| store, journal, legacy | the files, committing a change, and the first version's files |
| history | a line's revisions and their notes |
| sharing, lookup, diff | the points that two revisions share, finding others by number, and comparing |
| intake, view, audit | importing, reading and checking a line |
| excerpt | the segments that a stretch's ends cut short |
| splice, descent, previous, mending, correction | replacing a stretch |
| notation, reading, printing | points as text, plainly and quickly |
| arguments, main | the command line |
| promise, agreement | for proofs: what a view has to be, and what its pages have to hold |
| lemmas/ | the longer proofs, such as the bounds on rounding |
