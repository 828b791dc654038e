# Notes

## Open questions about the spec

- Where may a cork start, and where the duck? The spec doesn't say. A cork may start on any patch.
  The duck has to start on the west coast, with the harbor on the east, so that it stays distant.
- When is a paddle stroke taken? Here a stroke names a patch, and not a day, since a player who
  reads a chart thinks in places.

## Rules that must always hold

1. A cork's report is the truth: the exact beach and number of days that the hidden currents give,
   or "circles forever" only if it would never land.
2. A hint calls an arrow certain only if every sea that fits my reports has that arrow.
3. Nothing that I pencil, erase or plan changes the sea.
4. I never get more corks or strokes than the level allows, and a refused command costs me nothing.
5. The replay shows what really happens: each day the duck follows the current or one of my strokes.
6. Every sea can be won, and the right corks make a winning route certain.
7. Until I launch, I see nothing of the currents but what my corks reported.
