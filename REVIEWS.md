# Reviews

## 2027-01-09, at 5d488ff

Three bugs were found. None gives a wrong boundary or loses a point.

### Bugs, worst first

**1. A store of many small lines takes gigabytes.**

    for i in $(seq 5000); do
      printf '0 0\n40 0\n40 30\n0 30\n0 0\n' | boundary import lots "lot $i" -
    done
    du -sm lots

- Right: a few megabytes. README.md says that a store "holds any number of named lines", and this is
  120 KB of input. The release at 32fb1e0 takes 6 MB for the same commands.
- Seen: 43 MB after 1,000 lines, and **1,072 MB** after 5,000, all of it really on the disk. `check`
  prints `ok`, and no command gives the room back. With other five-point parcels it took 24 MB for
  1,000, 95 MB for 2,000 and 2.2 GB for 10,000, and grew slowly after that.

**2. A gently bent staircase takes minutes to import, check or correct.** This is like the edge of a
10 cm raster after a change of map projection. It bends with about the earth's radius.

    python3 -c "
    for i in range(1000000):
        x = (i+1)//2 / 10
        print('%.9f %.9f' % (x, i//2 / 10 + x*x/12.8e6))" > bend.txt
    boundary import bend a bend.txt
    boundary check bend
    echo 0.01 0 | boundary replace bend a - --first 1 --last 1

- Right: seconds each. The spec is for millions of points, and the same staircase with no bend
  imports in 0.8 s. README.md only warns of a pattern that repeats exactly, and of 22 s at most.
- Seen: **120 s** to import, 120 s to check, and 96 s to move the one point. Five million points
  hadn't been imported after 400 s. They took 99 s with six decimal places, and 4 s with three.
  Other commands on the store wait for such an import, even `list`.

**3. A journal that's one byte short or long shuts the whole store.** This one is minor.

    printf '0 0\n10 0\n20 5\n' | boundary import s a -
    truncate -s -1 s/journal        # or: echo >> s/journal
    boundary view s a

- Right: the three points. NOTES.md says that damage which leaves one of the journal's copies whole
  isn't reported, and here every copy of the entry is whole.
- Seen: `view`, `list`, `check`, `restore` and `import` exit with 4, "its journal can't be read".
  Setting the file's size back to 2,048 bytes by hand brings the store back. Rule 9 allows the exit
  code, so it may be the line in NOTES.md that should change.

### For the owner to decide

Each of these was seen. All but the second are gaps that README.md or NOTES.md names.

- **A stretch can look nothing like the overview** (the open question in NOTES.md). Take 200,000
  points, 0.1 apart along the x axis, with y random within 0.5 of it and 0 at both ends. At `-t 0.6`
  the overview has 2 points, and `--first 1000 --last 150000` has 23,068. They run all along the
  stretch, though README.md says "near its ends". The ticket asks for 2.
- **An older `journal` undoes a saved change without warning.** Copy that file, make a correction,
  and put the copy back, as a partial restore from a backup might. `list` shows the earlier
  revision, and `check` prints `ok`. The next writing command, even one that's refused, cuts the
  correction's pages off the file.
- **Rule 14 fails on more lines than README.md says.** It names only patterns that repeat exactly.
  Eleven points of a five-million-point wave, `x = i/2, y = 20 sin(i/17.3)` to the millimetre, read
  88 to 348 pages, and eleven of the line in bug 2 read 200. A small window on the wave is no better.
- **Damage to the last page of a history stops every correction of that line,** though its latest
  points can still be viewed. The way out is to import that view under another name.
- **Restoring a damaged revision exits with 0,** and leaves a line whose exact view fails. Another
  restore undoes that.
- **A replacement that's cut exactly between rows is stored,** so the rest of its stretch is gone
  until someone notices and restores the earlier revision.
- **Correcting the first point of a closed boundary leaves it open,** with no warning.

### What was tried, and held

- About 800 generated lines of up to 40,000 points, each with up to 25 corrections and restores,
  against a separate model in exact arithmetic: hierarchies, views, windows, stretches, earlier
  revisions and diffs. They had ties, repeats, rings, spirals, corners, coordinates at the limits,
  and tolerances within a billionth of a point's distance.
- 40 stores written by builds of the two earlier versions, and then corrected. Those builds refused
  the converted stores, and changed nothing in them.
- 600 flipped bits, zeroed sectors and cut files. Each command gave the right answer or exit code 4,
  and `check` saw all of the damage that another command did.
- Six writers and readers at once, with half of the writers killed at random. No change that was
  reported as saved was lost.
- A limit on file size, closed and full outputs, a store reached by a link, inside another or
  swapped while a writer waited, and a view piped into the same store.
- Odd numbers, rows, names, notes and options, and 17 regular shapes of 500,000 points for speed.

## 2027-01-09, a second look, at dbda84c

One more bug was found. It gives no wrong boundary and loses no point. The code hasn't changed since
the review above, so its three bugs are still open.

### The bug

**A correction waits for as long as views keep overlapping, even views that start after it.**

    seq 5000000 | awk '{printf "%.3f %.3f\n", $1/2, 500*sin($1/3000)+rand()}' > long.txt
    boundary import busy long long.txt
    printf '0 0\n10 0\n20 5\n' | boundary import busy lot -
    for i in 1 2 3 4; do
      timeout 300 sh -c 'while :; do boundary view busy long | gzip -1 > /dev/null; done' &
    done
    sleep 1; time (echo 10 1 | boundary replace busy lot - --first 2 --last 2)

- Right: about 2 s, when the four views that were running have ended. Alone, the correction takes
  3 ms. NOTES.md says that a writer waits for other commands, but also that readers wait for a
  writer. A batch of extracts shouldn't shut out every correction, least of all to another line.
- Seen: **299 s**, which is until the loops were stopped. Nearly 700 views went ahead of it. Two
  loops of exact views with no `gzip`, or eight of `-t 1`, each held it off until it was killed at
  60 s. Sixteen loops of `-t 100` let it in within about a second.
- After 10 s it prints "waiting for the lock on busy/: end the run that has it", with advice about
  WASI and a `.saving~` file. No one run is the cause, and neither applies here.

### For the owner to decide

Each of these was seen.

- **A loop that corrects a line while it reads a long view never ends.** On a million points with
  10,000 corners, `view -n -t 1000 | while read n x y c; do … boundary replace …; done` had made no
  correction when it was killed at 30 s. The view waits for the loop, and the correction waits for
  the view, as NOTES.md says it will. Saving the view to a file first avoids that.
- **A backup that's copied during corrections may not open,** and README.md doesn't say how to make
  one. All 20 copies by `cp STORE/* COPY` during a run of corrections exited with 4. All 20 by
  `flock -s STORE cp -r STORE COPY` opened.
- **One flipped bit in the catalog shuts every line and revision,** with exit code 4, and nothing
  gets them back. The journal's entry has four copies, but the catalog that it points to has one.
- **`check` doesn't say which line or revision has a damaged page,** only "the page at block 0 can't
  be read". So it doesn't show which revision is safe to restore.
- **A file of your own named `catalog` in a store's folder can be deleted without a word.** The next
  writer does that after one that was killed just before its seal, or after damage to one of the
  journal's copies. If `catalog` is another store, writers exit with 3 instead, each time.
- **A one-point correction can take megabytes for good,** where README.md says about 50 KB and only
  warns of the time. Moving one point by 4 mm added 4.9 MB to a straight line of 11.7 MB. Marking a
  corner on a long arc doubled its store.
- **Two lines can have names that look the same.** `Uluṟu` with `ṟ` as one character, and with `r`
  and a combining mark, are different lines, and `list` shows both.

### What was tried, and held

- 188 generated lines of 60,000 to a million points, with 1,880 corrections, often at upper splits
  and with runs at the sizes where a page fills. Exact views and diffs were compared with the input,
  and hierarchies, windows and stretches with a fresh import's.
- About 3,000 runs of the built program with one system call failed, interrupted or killed, among
  them first changes to stores of both earlier versions. Each left the store as it was or wholly
  changed, no exit code 0 was false, and repeating a lost change saved it.
- 1.5 million rows in changing layouts, from a file and from a pipe, came back with the same values.
- Pipes that don't block, a named pipe, a terminal that hangs up, input that's already partly read,
  a 30 MB comment, and paths that aren't UTF-8. A store whose `pages` is a link out of its folder is
  refused with exit code 3.
- 20,000 corrections in stores of 3 to 1,000 small lines. Each added under 1 KB on average.
- 26 shapes of up to two million points, timing imports, stretches, new corners, whole replacements,
  diffs and checks. The slowest was a zigzag that widens at every point, as no real boundary does.
  At four million points it took 11 s to import, and 116 s to mark one corner.
