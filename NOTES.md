# Notes

## Open questions
None.

## Rules that must always hold
1. No stored height is below any source height that it covers, even after rounding or changing units. That holds where tiles overlap, however distant a tile is, and at any tolerance.
2. A block with unmeasured ground in it is marked incomplete, whether that's a hole in a tile or ground that no tile covers. That holds however distant the tile is, and at any tolerance.
3. At any tolerance, and however I name my output file, it ends up as just the new chart, within my budget, or nothing is saved and the file that I had is left alone.
4. Along my routes I get the detail that the tiles have, unless I ask for less.
5. A profile never shows a stretch as lower, or better measured, than the ground in its corridor, right to the leg's end. Leaving a row out says that it's low, so `--hide-below FEET` prints every row that's at FEET or higher, `INCOMPLETE` or `unknown`.
6. A damaged tile is refused, and never read as lower ground.
7. A file of mine that has something in it, and isn't a chart, is never replaced. Any file that begins with `CUT1` counts as a chart, so that a damaged one gets replaced.
8. Anywhere in my corridors, the stored height is at most the printed tolerance above the finest chart's. Within the corridor's reach of a strip, it's the same as the finest chart's.
9. Anywhere in my corridors, ground is marked incomplete, or has no height, just where the finest chart says so.
10. `--hide-below` never changes the chart, or whether it fits my budget.
11. The order in which I name my tiles never changes the chart.

## Other rules
These are the ones that neither SPEC.md nor README.md gives.

### Options and routes
- An option that's given twice is refused. Several routes go in one file.
- The refusal of a budget suggests `--fit`, unless that was given.
- Any Unicode space, such as a no-break space, ends the first word of a waypoint's name. A line with a bad position is refused for that, whatever its name.
- The word `strip` has to be in lowercase.

### Blocks
- Block widths are the spacing of the tile that sets the smallest block, doubled any number of times, and blocks line up with its cells. If every tile is distant, it's the finest of all. A tie goes to the tile that's farthest west, and then south.
- In a corridor, another tile gets blocks that are no wider than its cells. Where those don't line up, a peak or a hole spreads by less than a cell.
- Where tiles overlap, the higher one counts, so a coarse tile can hide a valley that a finer one shows.
- A tile lends its height to another's hole, but the block stays incomplete, since a coarse tile can miss a peak.
- Ground that's all alike, such as a lake or a large hole, may stay one block even in a corridor.
- Whether a square is level goes by stored feet, and counts its blocks outside the corridors too. Even a tolerance of 0 can merge blocks.
- All the budget is used while there's detail left to keep, in squares that aren't level. Outside the corridors, the next block to be split is the one that's widest for its distance from them.

### Edges
- Ground that only touches the edge of a corridor, or is within a millimeter of that, counts as inside it.
- A square that only touches a strip's circle has a tolerance of 0, and a tile that's exactly at the limit isn't distant. Both are measured to the micron.

### The output
- An output that isn't a chart, can't be read or needs its own name is reported after any bad input, and in place of a budget that's too small.
- An output needs its own name if it's a regular file that's named from /dev (other than /dev/shm) or /sys, as `/dev/stdin` and `/dev/fd/3/c.cut` may be. That's said only of a chart or an empty file.
- No file is created by such a name, since a failed save would leave part of it. The command says that there's no such file, and exits with 3.

### Profiles
- Profiles are printed only after the chart has been saved.
- A route's bars run from sea level to its highest point, whichever rows are hidden. An incomplete row is filled to the full width with `?`.
- Columns are as wide as their headings and printed rows need.
- `--hide-below 0` hides ground that's below sea level.
- With `--hide-below`, its height is in the last of the opening lines, even if no row was left out.
