# Notes

## Open questions
None.

## Rules that must always hold
1. No stored height is below any source height that it covers, even after rounding or changing units, and even where tiles overlap.
2. A block with unmeasured ground in it is marked incomplete, whether that's a hole in a tile or ground that no tile covers.
3. The file fits my budget, or nothing is written and the file that I had is left alone.
4. Along my routes I get the detail that the tiles have, unless I ask for less.
5. A profile never shows a stretch as lower, or better measured, than the ground in its corridor, right to the leg's end. That goes for a stretch that it says is below some height by leaving it out.
6. A damaged tile is refused, and never read as lower ground.
7. A file of mine that has something in it, and isn't a chart, is never replaced. Any file that begins with `CUT1` counts as a chart, so that a damaged one gets replaced.
8. No stored height is below any tile that I gave, and no hole is hidden, however distant the tile.
9. Anywhere in my corridors, the stored height is at most the printed tolerance above the finest chart's. Within the corridor's reach of a strip, it's the same as the finest chart's.
10. Anywhere in my corridors, ground is marked incomplete, or has no height, just where the finest chart says so.
11. No tolerance lowers any ground, hides a hole or takes the file over my budget.
12. `--hide-below` never changes the chart, or whether it fits my budget.
13. With `--hide-below FEET`, every row at FEET or higher is printed.
14. However I name my output file, it ends up as just the new chart, within my budget, or nothing is saved to it.
15. The order in which I name my tiles never changes the chart.
16. `--hide-below` never hides an `INCOMPLETE` or `unknown` row.

## Other rules
- Tiles and routes use whole meters east and north on one flat map, such as Alaska Albers. Latitudes and longitudes have to be projected first.
- A budget that's too tight for the detail asked for is refused, and never blurs the route. The pilot can ask for less, with `--corridor`, `--detail`, `--tolerance` or `--fit`. The refusal suggests `--fit`, unless that was given.
- One tile doesn't clear another's hole. It lends its height, but the block stays incomplete, since a coarse tile can miss a peak.
- An output file that is also one of the inputs, or is where the profiles are printed, is refused.
- An output that isn't a chart, can't be read or needs its own name is reported after any bad input, and in place of a budget that's too small.
- An output needs its own name if it's a regular file that's named from /dev (other than /dev/shm) or /sys, as `/dev/stdin` and `/dev/fd/3/c.cut` may be. That's said only of a chart or an empty file.
- No file is created by such a name, since a failed save would leave part of it. The command says that there's no such file, and exits with 3.
- An option that's given twice is refused. Several routes go in one file.
- Any Unicode space, such as a no-break space, ends the first word of a waypoint's name. A line with a bad position is refused for that, whatever its name.
- A tile is distant if all of it is farther from every leg than the corridor's reach plus twice the widest spacing of any tile given. A tile at exactly that distance, to the micron, isn't distant.
- Block widths are the spacing of the finest tile that isn't distant, doubled any number of times, and blocks line up with that tile's cells. If every tile is distant, it's the finest of all. A tie goes to the tile that's farthest west, and then south.
- No block is narrower than that spacing, however much budget is left, so a distant tile may lose its finer detail.
- In a corridor, another tile gets blocks that are no wider than its cells. Where those don't line up, a peak or a hole spreads by less than a cell.
- Where tiles overlap, the higher one counts, so a coarse tile can hide a valley that a finer one shows.
- Ground that's all alike, such as a lake or a large hole, may stay one block even in a corridor.
- The finest chart is what the same command would write with an unlimited budget, and without `--tolerance` or `--fit`.
- A square is level if the finest chart's blocks in it, even those outside the corridors, are all complete or all incomplete, and either have no heights or all have heights within the tolerance of each other, in stored feet. With either option, a level square is never split. So even a tolerance of 0 can merge blocks.
- The tolerance is 0 for a square that's within the corridor's reach of a strip, or touches that circle, to the micron. Only the word `strip`, in lowercase at the start of a waypoint's line, makes a strip.
- `--fit` takes the least tolerance at which the corridors fit, up to `--tolerance` or else 32,000 ft, and writes and prints just what that tolerance would. If none fits, the refusal gives the bytes needed at the most.
- All the budget is used while there's detail left to keep, in squares that aren't level. Outside the corridors, the next block to be split is the one that's widest for its distance from them.
- A route may leave the tiles. Those stretches are incomplete, and their height is `unknown` if nothing near them was measured.
- Ground that only touches the edge of a corridor, or is within a millimeter of that, counts as inside it.
- A route's bars share one scale, from sea level to its highest point, whichever rows are hidden. An incomplete row is filled to the full width with `?`.
- `--hide-below` leaves out just the rows that are complete and lower than FEET, in the chart that's written. So 0 hides ground that's below sea level.
- `--hide-below` joins no rows, and no gap is marked. Columns are as wide as their headings and printed rows need. A leg with no rows left has no headings, but keeps its title and its last line, which is about the whole leg.
- With `--hide-below`, the last of the opening lines gives its height, even if no row was left out.
- Profiles are printed only after the file has been written.
