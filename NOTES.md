# Notes

## Open questions
- **Are positions on a flat map enough?** The spec names no coordinates. Tiles and routes use whole meters east and north on one flat map, such as Alaska Albers. Latitudes and longitudes have to be projected first.
- **Should a tight budget blur the route itself?** It doesn't: the command refuses, and says what budget would do. The pilot can ask for less, with `--corridor` or `--detail`.
- **May one tile fill a hole in another?** It lends its height, but the block stays incomplete, since a coarse tile can miss a peak.

## Rules that must always hold
1. No stored height is below any source height that it covers, even after rounding or changing units, and even where tiles overlap.
2. A block with unmeasured ground in it is marked incomplete, whether that's a hole in a tile or ground that no tile covers.
3. The file fits my budget, or nothing is written and the file that I had is left alone.
4. Along my routes I get the detail that the tiles have, unless I ask for less.
5. A profile never shows a stretch as lower, or better measured, than the ground in its corridor.
6. A damaged tile is refused, and never read as lower ground.

## Other rules
- An output file that is also one of the inputs is refused.
