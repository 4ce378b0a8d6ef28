# boundary

`boundary` keeps surveyed boundary lines for people who need both overview maps and exact extracts,
such as a land council's legal team. A line can have millions of points. You can ask for all of it
at a coarse scale, or for a small part exactly as it was surveyed, and either takes about a
millisecond. An overview stays within the distance that you choose, and always keeps the legal
corners. When a stretch is surveyed again you can correct it, and every earlier revision is kept.

It's quick because it files the most important points of a line first. It splits the line again and
again at the point farthest from the straight shortcut, and saves that *hierarchy* in *pages*, with
the corners and the largest bends on the top ones. So an overview reads few pages, and a correction
only ranks again the branches that it affects.

## An example

Build the program, and go to its folder:

    stet build -o tmp/boundary
    cd tmp

A survey is a text file with a point on each row, and the word `corner` marks a legal corner. This
imports one as the line `creek`. It goes in a *store*, which is the new folder `council`.

    $ printf '0 0\n10 0.2\n20 0\n30 0 corner\n40 0\n50 25.5\n60 0\n' > creek.txt
    $ ./boundary import council creek creek.txt --note 'Survey of 1998'
    $ ./boundary list council
    creek: 7 points, revision 1

For an overview, give a *tolerance*, which is how far from the result a point that's left out may
be. The corner stays, even though it's on a straight line with the ends.

    $ ./boundary view council creek --tolerance 30
    0 0
    30 0 corner
    60 0

For an extract, give a *window*, as its west, south, east and north edges. With no tolerance, you
get the surveyed segments that touch it. `--numbers` puts each point's number before it.

    $ ./boundary view council creek --window 45 10 55 30 --numbers
    5 40 0
    6 50 25.5
    7 60 0

The east bank has been surveyed again, so replace point 6 with two new points. With `--revision 1`,
the correction is refused if someone else has changed the line since you looked up that number.

    $ printf '50 24\n55 20\n' > bank.txt
    $ ./boundary replace council creek bank.txt --first 6 --last 6 --revision 1 --note 'East bank'

Now see what changed. The line as it was imported is still there.

    $ ./boundary history council creek
    revision 1: 7 points, imported; Survey of 1998
    revision 2: 8 points, replaced 6 to 6 with 2; East bank
    $ ./boundary diff council creek 1 2
    - 6 50 25.5
    + 6 50 24
    + 7 55 20
    $ ./boundary view council creek --revision 1 --first 5 --last 7
    40 0
    50 25.5
    60 0

## The commands

Each command names a store, which holds any number of named lines. `boundary COMMAND --help` lists
its options, and NOTES.md has the finer rules.

### import

`import STORE LINE FILE` adds a new line, and makes the store if there's none. A FILE of `-` is
standard input. `--note TEXT` saves a note for the history, as it does for `replace` and `restore`.

Each point is a row `X Y`, or `X Y corner`. Coordinates lie on a flat grid, from -1e9 to 1e9, with
up to nine decimal places. Any other number is refused, and is never rounded. Rows that begin with
`#` are skipped, and so are blank rows before and after the points. A row of only white space is
blank.

Input is refused if it shows that it's unfinished or in several pieces, and the message names the
row. The signs are the row `incomplete`, a last row with no line break (LF or CRLF), and a blank row
with a point anywhere before it and a point anywhere after it.

**A cut exactly between rows can't be seen,** and the rows before it are stored. A view that's
killed can leave such a cut. So if you're in doubt, save the view and check its exit code before you
use it.

### view

`view STORE LINE` prints every point of a line. These options narrow that:

- `--tolerance DISTANCE` leaves out points that are within that distance of the result.
- `--window WEST SOUTH EAST NORTH` prints each piece of the line that reaches the rectangle, with a
  blank row between pieces. Segments aren't cut at its edge.
- `--first N` and `--last N` print a *stretch*, which is the part between two numbered points, as
  one piece. Either defaults to that end of the line, and neither goes with `--window`. A number
  beyond the end is refused.
- `--numbers` puts each point's number in the whole line before it, counting from 1.
- `--revision R` prints what the view did when R was the latest, with the numbers that it had then.

A stretch begins and ends with the very points that you name, and between them it has the whole
view's points at that tolerance. Where an end cuts a segment short, **the stretch can have extra
points anywhere along that segment.** It only gets them where it would otherwise be too far from a
point that it leaves out.

### replace

`replace STORE LINE FILE --first N --last N` swaps those points, and the ones between them, for the
points in the file. It reads the file as `import` does, and refuses the same input.

The numbers are those that `view --numbers` prints. A correction can renumber later points, so pass
the `--revision` that `list` showed when you looked them up. That also makes it safe to repeat a
command that was cut off.

A closed boundary repeats its first point as its last. Those count as two points, so if you move one
of them, move the other too.

### list and history

`list STORE` prints each line's name, its number of points and its latest revision.

`history STORE LINE` prints a row for each revision, oldest first. A row is
`revision R: N points, WHAT`, and then `; NOTE` if it has one. WHAT is `imported`,
`replaced FIRST to LAST with COUNT`, `restored revision R` or `carried over`.

Any command refuses a revision that isn't kept, and its message says which are.

### diff

`diff STORE LINE A B` compares any two revisions, in either order. They share a point if it came
from the same row of the same import or replacement. In each gap before, between or after those
points, the diff drops the equal points from the start and then from the end. It prints the rest as
`view --numbers` would, A's after `- ` and then B's after `+ `, with a blank row between gaps. It
exits with 0 whether or not they differ.

### restore

`restore STORE LINE --to R` adds a revision with the very points of revision R, and the revisions in
between stay. Its `--revision` is the same safeguard as for `replace`.

### hierarchy

`hierarchy STORE LINE` prints a line's splits from the top down, each as `DEPTH NUMBER X Y`. It
takes `--revision R`, as `view` does.

### check

`check STORE` prints `ok` if the store is sound. It reads every revision and note, chooses every
split of the latest revisions again, and accounts for every block of the store's space. If a page
can't be read, it doesn't say which line or revision has it.

Other commands report damage only in the parts of pages that they read. A restore doesn't read the
points that it brings back, and a diff doesn't read the shared ones. So a line whose latest points
are damaged can be restored to a sound revision. But damage to the last page of a line's history
stops any correction or restore of that line.

### Exit codes and `--stats`

| Code | What it means |
|-|-|
| 0 | The command succeeded. Its output is only complete with this code. |
| 1 | The request was refused. |
| 2 | The command line is wrong, as with a point number below 1 or a number too large for 64 bits. |
| 3 | A file couldn't be read or written. |
| 4 | The store is damaged. That includes a `journal` of the wrong size. |

A view or a diff that exits with 4 ends with the row `incomplete`, so that its output can't be
imported by mistake. `history` and `hierarchy` never print that row, so check their exit codes.

With `--stats`, a command reports the pages that it read and wrote, and a correction also reports
the branches that it ranked again. A page that's read only in part counts as one. So does each note,
and each page of history, which has up to 128 revisions.

## Looking after a store

A store's own files are `journal` and `pages`. Any files of yours in its folder are left alone. But
don't start a store in a folder that has your own `catalog` or `pages`. That can't be told from a
damaged store, so the import is refused and changes nothing.

Several commands can run at once. `view`, `diff`, `hierarchy`, `history` and `list` print the store
as it was when they began, and no change waits for their printing. A change does wait for `check`,
for another change, and for a backup.

### Backing it up

Copy the whole folder to a name that isn't in use, and do it under `flock -s`. That makes changes
wait until the copy is done, while views carry on. Then check the copy.

    $ flock -s council cp -r council backup
    $ ./boundary check backup
    ok

**A plain `cp` during corrections may give a copy that doesn't open,** because it can take the two
files from different moments. Backups matter even though every revision is kept. A store has only
one copy of its list of lines, and damage to that shuts all of them.

### Putting it back

Stop any commands that are using the store. Move it aside, and copy the whole backup into its place.
The store is then as it was at the backup, without any later change.

    $ mv council council.old
    $ cp -r backup council
    $ ./boundary check council
    ok

**Never put back just one of the files.** An older `journal` alone can silently undo later changes.
`list` then shows the earlier revision and `check` prints `ok`, and the next change can destroy the
later pages for good. To undo a mistaken correction, use `restore` and not a backup.

### Stores from earlier versions

A store that an earlier version wrote still opens. Each line's history starts at the revision that
it had reached, as `carried over`. The store's first change converts it, and after that earlier
versions report it as damaged and leave its pages alone.

A line from the first version stays in its old, slower form, except where a correction rewrites it.
For full speed, import such lines into a new store.

## Speed and size

`bench/load.py` makes and times a council's load: three boundaries of five million points, with a
corner about every 5,000. Its 3,247 commands take about 3 seconds. For one such boundary:

| Command | Time | Pages read, of about 1,100 |
|-|-|-|
| import, making 38 MB | 120 ms | |
| view at 100 or 1,000 metres | 0.7 ms | 66 |
| view at 1 metre | 4 ms | 750, mostly in part |
| exact view of a 500-metre window | 0.4 ms | 3 |
| exact view of it all | 60 ms | nearly all |
| small correction | 1 ms, with its three syncs | 3, and one of history |
| check | 80 ms | all |

Each of those takes about 3 MB of memory or less. An import holds the points between two corners at
a time, or all of them if they come from a pipe, at about 20 MB for each million. A window adds no
reading to a view, except where its edges cut the line. A short stretch reads 3 pages at any
tolerance, as a small window does, and takes under 2 ms.

Revisions share the pages that a change leaves alone, and its new pages take room for good. A small
correction adds about 50 KB to the store, and a restore about 100 bytes. With 10,000 revisions,
which made that store 550 MB, `list`, a correction and a view take as long as before, and a view of
an earlier revision reads one more page. `history` then takes 2 ms, and `check` 0.9 s. A diff reads
the history between its two revisions and the pages around its gaps, which takes 0.5 ms for one
correction and 26 ms for all 10,000.

A store grows in proportion to its lines and corrections: 5,000 lines of five points take 5 MB. One
that an earlier release let swell doesn't shrink, but its free room is used again.

Some things cost more:
- A correction that changes an upper split, as moving a corner or an end may, takes longer. On a
  nearly straight line it can read every page. It can also take megabytes for good: marking one
  corner on an arc of a million points doubled that store, to 15 MB.
- An overview of a line that was built up by many corrections can read about three times the pages
  that it would after a fresh import.
- Where a stretch cuts a long segment short, and the line there strays by over a quarter of the
  tolerance, it may read and hold all of that segment's points. That took 90 ms and 84 MB for a
  slanting fence of five million points with no corner.
- A long run with no corner that repeats one pattern exactly, such as a raster's staircase, can have
  a very deep hierarchy with a page for every few points. One of three million points took 516 MB on
  disk and 330 MB of memory to import, and moving one of its points took up to 22 s and 1 GB. A
  small window or a short stretch of such a run can read thousands of pages.
- A pattern that repeats along a gentle curve has a deep hierarchy too. A bent staircase of a
  million points takes about 4 s to import or check, and 5 s and 270 MB to move its first point.
- So does a long, regular wave with no corner. Eleven points of one with five million read from
  about 90 to 540 pages.
- A zigzag that widens at every point is the slowest shape known. Marking one corner on a million
  such points took 16 s.

## What's proved, and what's only tested

*Proved* means that the compiler has checked it for every input, and *tested* that it held on the
inputs that were tried. The rules are numbered as in NOTES.md.

| Rule | Short answer |
|-|-|
| 1. A view keeps its tolerance. | It's proved, if the line was stored rightly. |
| 2. Zero tolerance gives every point back. | It's proved, if the line was stored rightly. |
| 3. A corner is never left out. | It's proved, if the line was stored rightly. |
| 4. A correction gives a fresh import's hierarchy. | It's tested, and some steps are proved. |
| 5. A change is saved whole or not at all. | The order of its writes is proved. Recovery is tested. |
| 6. Damage is reported. | Checksums are compared on every read. The rest is mostly tested. |
| 7. Small requests do little work. | It's only tested. |
| 8. Unfinished input changes no line. | It's only tested. |
| 9. A saved change is never silently lost. | Its syncs are proved. Recovery is tested. |
| 10. A kept revision never changes. | That none loses a page is mostly proved. Its answers are tested. |
| 11. A diff turns A into B. | It's tested, and some steps are proved. |
| 12. A stretch has just the ends that I asked for. | It's proved as rule 1 is, but tested for one point. |
| 13. A store's size stays in proportion. | It's tested, and two steps are proved. |
| 14. Printing holds up no change. | Letting go of the lock is proved. The answers are tested. |
| 15. My own files are left alone. | When a file may be removed is proved. Which file is tested. |

### Gaps in every proof

- **It's only tested that an import or a correction stores a line rightly,** with the right points,
  splits and summaries of them (src/agreement.stet). The proofs about views, stretches and diffs
  suppose that it did, and that the pages read back as they were written.
- It's only tested that a command reads your options and numbers rightly, hands them to the proved
  code, and prints its answer rightly.
- Most proofs are about work that finishes. They don't rule out a crash of the program, or a wrong
  report of damage.

### Where each proof stops

**Views (rules 1 to 3).** It's proved that a view joins surveyed points in order, and that each
point that it leaves out of the line or the window is no corner and is within the tolerance.
Rounding makes no exception. At zero tolerance it has every surveyed segment with an end in the
window or on its edge. It's only tested that a view has no needless points, and that it has the
segments which cross the window with neither end in it.

**Stretches (rules 1 and 12).** The same is proved of a stretch of two points or more, and that it's
one piece between the very points that you named. So is that `view` refuses a number as beyond the
end just when it is. The proof supposes that a search of a segment that's cut short finds its
farthest point, which is only tested. So are a stretch of one point, and that a stretch has the
whole view's points and no needless others.

**Choosing splits (rule 4).** It's proved that distances are compared exactly, that a corner beats a
plain point, and that otherwise a nearer point never beats a farther one. The quick searches are
proved to find a best point among those that they're given, and a part of a line that a correction
takes to be untouched is proved to have the points that it had. These are only tested:
- A corrected line as a whole has a fresh import's hierarchy, and ties go to the right point.
- Each search is given the right points, including the corners that `check` gathers. A search that
  reads pages as it goes finds the best point.
- The ranking of a *leaf*, which is a page of points with no corner, visits each of its stretches.
- That ranking is right for a very wide leaf, and the limit for those is right. It's 2^28 steps of
  the last decimal place from the leaf's first point, or 268 km for a survey to the millimetre.

**Stored bytes.** It's proved that a leaf gives back the points and splits that went into it.
Writing the copies of its main points, which an overview reads, is only tested. So are the bytes of
other pages, and of the *catalog*, which lists a store's lines and its free space.

**Saving a change (rules 5 and 9).** Apart from converting a store of the first version, it's proved
that a change overwrites or cuts off only free space, and frees only what it gave up. Its pages are
on the disk before the journal records it, and none is written afterwards. That record is on the
disk before the change copies it, shortens the store or succeeds, and copying it never overwrites
it. A change that succeeds with no warning has made those copies and synced every write. Only the
functions listed in src/main_claims.stet change a file. It's only tested that all this adds up to
recovery from a crash, with or without damage to the journal. So are the locks, and that conversion.

**Damage (rule 6).** Each page or part of one, each catalog and each journal entry is compared with
its checksum as it's read. For pages, it's proved that this is never skipped. Every change also
checks that no space is freed twice and that the catalog fits its room, and crashes if not. It's
proved that a view or a diff which meets damage prints `incomplete` last. It's only tested that the
word has a row of its own, and that the exit code is then 4.

**Revisions (rule 10).** It's proved that the only pages ever given up are an old catalog, and a
history's last page, which is copied. A new revision keeps the rest of its history, and changes no
other line. A revision is refused as not kept just when it isn't, and a view or a restore finds the
one with the number that you gave. It's only tested that giving up a page frees just its own space,
that a revision reads back as it was written, and that an import never takes an existing line's
name. So are notes, what a restore saves, and that the second version refuses a converted store.

**Diffs (rule 11).** A diff works out from the history which points each replacement left alone.
It's proved that this only pairs equal points, and that combining replacements keeps that true,
keeps the order and loses no pair. It's only tested that no pair is missed to begin with, that the
right replacements are used, and that the gaps are trimmed and read rightly.

**Size (rule 13).** It's proved that the store only grows if no free space fits a page, or if using
that would leave too little to spare. The catalog's room is proved to stay the same or grow by a
quarter or more, to at most a quarter more than it needs. That this is enough is only tested.

**Printing (rule 14).** It's proved that only a change or `check` keeps the store locked. That the
other commands give the same answers while changes are made is only tested.

**Your files (rule 15).** It's proved that a file is only removed by a conversion, just after the
first version's catalog has been found sound, and that only starting a journal replaces a file. It's
only tested that those go by the right names, and that no other store is taken for the first
version's.

### How it's tested

`stet prove --thorough` checks the proofs, and `stet test --thorough --scripts` runs these tests:

- Hierarchies, views, stretches, corrections and diffs are compared with slow, plain versions
  (src/plain.tests and src/surveys.tests), on generated lines full of ties, repeats and straight
  runs. The fast arithmetic, reading and printing are compared with exact, plain versions too.
- The tests in src/commands/ run whole commands on a simulated machine. They try kills, power cuts,
  failing disks, damage, cut input, commands that overlap, and stores of both earlier versions.
- The scripts in test/ run the built program on up to two million points, on 5,000 lines and on 400
  revisions. They check its answers, page counts, size and speed, and the examples on this page.

slow/revisions.sh tries five million points with 10,000 revisions, and has to be run by hand.

## The code

| In src/ | Its job |
|-|-|
| main, arguments, exits | reading the command line, and ending with a message and an exit code |
| changes, queries | the commands that change a store, and those that only read one |
| refusals, wording | finding what a command names, and the text of some rows |
| main_claims | which functions may change a file, take the lock or give up a page |
| opening, store, writer | opening a store, to read it or to make and commit a change |
| page_file, journal, damage | a store's two files, and the failure for damage to them |
| legacy, conversion | reading a store of the first version, and converting it |
| wire, catalog, space | small values as bytes, the list of lines, and free blocks |
| history | a line's revisions and their notes |
| intake, view, audit | importing, viewing and checking a line |
| excerpt | the segments that a stretch's ends cut short |
| splice, descent, mending, correction | replacing a stretch |
| sharing, lookup, diff | the points that two revisions share, finding others by number, and comparing |
| page, filing, section | a hierarchy, its division into pages, and walking down it |
| leaf, outline | the page for a stretch with no corners, and copies of its most important points |
| ranking, search | the rule for a split, and finding the point that it picks |
| stored_tree, indexer | reading a stored line only as far as a search needs |
| sheet, grid, scan, sieve | points in columns, and measuring and ranking them in floats |
| wide, geometry, hull | exact distances and shapes |
| notation, reading, printing | points as text, plainly and quickly |
| promise, agreement | for proofs: what a view has to be, and what its pages have to hold |
| lemmas/ | the longer proofs, such as the bounds on rounding |
| commands/, samples/ | tests of whole commands by subject, and stores that earlier versions wrote |
