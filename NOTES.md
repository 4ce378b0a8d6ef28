# Notes

## Open questions
None.

## Rules that must always hold
1. No point that a view leaves out of my window or my stretch is farther from the returned line than
   my tolerance, even where that takes more points than the overview has.
2. At zero tolerance I get every surveyed point back, exactly and in order.
3. A legal corner is never simplified away.
4. A corrected line has the same hierarchy as a fresh import of the same points.
5. A change is saved whole or not at all, whatever fails, and it harms no other line.
6. A damaged store is reported, and never gives me a wrong boundary at any revision.
7. An overview, a small window or a short stretch reads few pages, however long the line is, and a
   local correction re-ranks only the branches that it affects.
8. Input that shows it's unfinished, or in several pieces, never changes a line.
9. A change that was reported as saved is never silently lost. Once it exits with 0 and no warning,
   a power cut and then damage to any of the journal's copies give that change or exit code 4.
10. A kept revision always gives exactly the answers that it gave as the latest, whatever is done or
    fails afterwards. An earlier release of the program never discards or spoils it either.
11. Taking a diff's `-` points out of A, and putting its `+` points in at their numbers, gives
    exactly B.
12. A stretch begins and ends at the very points that I asked for, and has no point from outside
    them.
13. A store's size stays in proportion to what I've put in it.
14. A view gives exactly the revision that it began with, and its printing holds up no change.
15. No command deletes or alters a file that the program didn't write.

## Other rules

### Lines and their input
- A line has at least two points.
- Coordinates may be in any one unit, and a tolerance is in that unit too.
- A coordinate comes back with the same value, but not the same spelling: 1.50 prints as 1.5.
- White space in input is spaces, tabs, form feeds and carriage returns. It may surround any row,
  including `incomplete` and a comment.
- Input with several mistakes is refused for the first that shows, reading from the top. A blank row
  only shows as one at the next point. A last row with no line break is cut short, and isn't read.
- An import never overwrites a line. A name or a note is printable text that isn't blank, and any
  other is a wrong command line. Names are compared byte for byte, so two can look the same.
- A refused import changes no line. If its mistake is late in a long file, it may leave a new
  folder, which commands still report as having no store.

### Splits and views
- Corners rank above all other points: a stretch with corners inside it is split at its farthest
  corner.
- Distance is measured to the shortcut as a segment, so a line that doubles back keeps its tip.
- Equally far points are decided by a fixed hash of their coordinates. Among copies of one point,
  the one nearest the middle of the stretch wins, and then the earlier.
- A point exactly at the tolerance may be left out, unless the tolerance is zero.
- A window includes its edges. At zero tolerance it gives just the segments that touch it. Above
  zero it gives a part of the whole line's view, which may include segments that only pass near it.
- What a stretch has of an overview's segment is simplified as a line of its own would be. So a
  point is measured from the segment that stands for it, even if another one passes nearer.

### Changes and revisions
- A correction may move or remove a legal corner.
- A replacement has at least one point. To insert or delete, restate a neighboring point.
- A line starts at revision 1, and each replacement or restore adds 1, even if it changes no point.
- A replacement's history row has the numbers that it was given, and every point that it was given
  is a new one to a diff, even if it restates an old one.
- A restore has only the note that it's given, and not that of the revision that it brings back.
- A restore that names a revision which isn't kept is refused for that, whatever its `--revision`.
- Any command that starts during a change waits for it. An import of a long file becomes a change
  while it's still reading. A pipe is read to its end first.
- A change counts once its entry in the journal is synced. If the disk fails after that, the command
  may warn and exit with 0, and the next change tidies up. Until then the entry may lack its spare
  copies, so it outlasts a power cut, but maybe not damage as well. A command that's killed or exits
  with 3 may still have saved its whole change, which `list` shows.
- Converting a store of the first version removes the file `catalog` only if it's a sound catalog of
  that version.

### Damage and failures
- The journal keeps copies of its entry, and damage that leaves one whole isn't reported.
- A view that can't read the disk after it has printed some rows ends with `incomplete` too, and
  exits with 3. A view that meets damage and can't write that row reports both, and exits with 3. If
  its reader has gone, it ends quietly with 141, as any view does. A diff does all of that too.
