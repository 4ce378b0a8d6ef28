# Notes

## Open questions
- **Do legal corners change where a line is split?** The spec splits at the farthest point, and also
  wants corners in every view and important points on the upper pages. Here a stretch that has
  corners inside it is split at its farthest *corner*, so corners rank above all other points.
- **May a correction move or remove a legal corner?** It may. The spec only protects corners from
  being simplified away.
- **What are the coordinates?** They're taken to lie on a flat grid, such as a map projection's, in
  any one unit. A tolerance is in that unit too.
- **Is a line cut at the window's edge?** No, since that would make up points that nobody surveyed.
  A segment that crosses the edge comes back whole.

## Rules that must always hold
1. No point that a view leaves out of my window is farther from the returned line than my tolerance.
2. At zero tolerance I get every surveyed point back, exactly and in order.
3. A legal corner is never simplified away.
4. A corrected line has the same hierarchy as a fresh import of the same points.
5. A change is saved whole or not at all, whatever fails, and it harms no other line.
6. A damaged store is reported, and never gives me a wrong boundary.
7. An overview reads few pages, and a local correction re-ranks only the branches that it affects.
