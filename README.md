# terrain-cut

Shrinks elevation tiles into one indexed file for a small device, without ever lowering the ground. It keeps the tiles' detail in a corridor along your routes, merges more distant ground into larger blocks that carry their highest point, and prints a height profile for each leg. [FORMATS.md](FORMATS.md) describes the tiles, the routes and the output.

## Running it

    stet build -o tmp/terrain-cut
    python3 demo/make_tiles.py tmp/demo
    tmp/terrain-cut tmp/demo/*.tile --routes demo/routes.txt --budget 256K --out tmp/demo/windy.cut

Each row of a profile has the highest block in the corridor around that part of the leg. `INCOMPLETE` means that some ground there was never measured, and may be higher. The demo ends with:

    Windy Pass, leg 3: Summit to Mine
    from nm  to nm  top ft
       0.00   1.00   3,925  ########################################
       1.00   2.00   3,914  ########################################
       2.00   3.00   3,520  ####################################
       3.00   4.00   2,898  ##############################
       4.00   5.00   2,795  #############################??????????? INCOMPLETE
       5.00   5.51   1,996  #####################??????????????????? INCOMPLETE
    Highest measured: 3,925 ft. INCOMPLETE: unmeasured ground may be higher.

If a leg's last row would show the same distance under both headings, it's joined to the row before, which then runs to the leg's true end and has the ground of both. That's done before `--hide-below` leaves any out. A leg's only row stays, even from `0.00` to `0.00`.

| Option | Meaning | Default |
|-|-|-|
| `--budget BYTES` | The most that the file may take. `64K` is 64,000, and `64KiB` is 65,536 | |
| `--corridor NM` | How far the corridor reaches to each side of a leg, and past its ends | 0.5 |
| `--detail METERS` | A block that's no wider than this isn't split, even in the corridor | 1 |
| `--tolerance FEET` | Ground whose heights differ by no more than this stays one block. A whole number from 0 to 32000 | none |
| `--fit` | Use the least tolerance at which the corridors fit, up to `--tolerance` if that's given | |
| `--step NM` | The length of a profile's rows | 1 |
| `--hide-below FEET` | Leave out the rows that are lower than this, unless they're `INCOMPLETE`. A whole number from 0 to 30000 | none |

If the corridor's detail doesn't fit, the command writes nothing, says what budget would do, and exits with 1. It exits with 2 for a bad option or input, and with 3 if it can't write.

### Printing only the high stretches

With `--hide-below 3000`, the demo writes the same file, and prints:

    Wrote 256,000 of 256,000 bytes. Blocks: 109,702 (263 incomplete).
    Each row has the highest ground within 0.50 nm of that part of the leg.
    Stretches that aren't listed are below 3,000 ft.

    Windy Pass, leg 1: Lake to The forks
    Highest: 1,880 ft.

    Windy Pass, leg 2: The forks to Summit
    from nm  to nm  top ft
       2.00   3.00   3,580  #####################################
       3.00   4.00   3,682  ######################################
       4.00   4.98   3,596  #####################################
    Highest: 3,682 ft.

    Windy Pass, leg 3: Summit to Mine
    from nm  to nm  top ft
       0.00   1.00   3,925  ########################################
       1.00   2.00   3,914  ########################################
       2.00   3.00   3,520  ####################################
       4.00   5.00   2,795  #############################??????????? INCOMPLETE
       5.00   5.51   1,996  #####################??????????????????? INCOMPLETE
    Highest measured: 3,925 ft. INCOMPLETE: unmeasured ground may be higher.

A row at exactly that height is printed. So is every `INCOMPLETE` row, since its unmeasured ground may be higher. Nothing marks a gap, so read the distances. A leg's last line is still about the whole leg. The rows come from the chart that's written, so a tolerance can raise one enough to be printed.

### Fitting a tight budget

The demo's corridor needs 143,304 bytes. With `--budget 64K --fit`, it gives up some height instead, and says how much:

    Tolerance: 20 ft. In the corridors, it raises no height by more than that.

That's measured against the *finest chart*, which is what the same command would write with an unlimited budget, and without `--tolerance` or `--fit`. So it comes on top of anything that `--detail` costs. A square is *level* if that chart's blocks in it are all complete or all incomplete, and either have no heights or are all within the tolerance of each other. A level square stays one block, at its highest point, however much budget is left. Outside the corridors, a block can be any amount higher, as it can without a tolerance.

Where you land, begin the waypoint's line with `strip`, as in `strip 2000 9700 Lake`. Within the corridor's reach of it, the tolerance is 0, so you get the finest chart's heights. Without either option, the word changes nothing.

`--fit` never gives up a strip or the edge of a hole, so it can still be refused. It then gives the bytes needed at the most that it may choose. It usually takes one to three times as long as a cut with the corridors' full detail.

### Inputs and output

If `--out` names a regular file, or a link to one, it's replaced only if it's empty or begins with `CUT1`, as a chart does. Any other such file is left alone, and the command exits with 2, or with 3 if it can't read the file.

Give the file's own name. If `/dev/stderr`, `/dev/fd/3` or the like leads to a regular file, the command saves nothing and exits with 2, since it couldn't replace that file whole. `/dev/null` is fine, and so is standard error if it's a pipe or a terminal. If you send standard error to a chart, any message still goes there, and damages it.

Write a waypoint's numbers without spaces. If its name has several words, the first can't be only digits, with or without a sign, since `2 100 900 Mine` could mean two places. So write `40 Mile` as `40-Mile`. The names `7` and `Mile 101` are fine, and so is `route 40 Mile`. That leaves `2 100 900`, with the name forgotten, as a waypoint named `900` at (2, 100). Nor is a number noticed if something is stuck to its end, so `9000 11 000, Forks` is at (9000, 11).

The word `strip` counts only at the start of a line. In `2000 9700 strip Lake`, it's just part of the name. A file of routes needs its final newline before another is joined to it, or the next `route` line becomes part of the last waypoint's name, and the two routes become one.

You can name all your tiles without sorting them, even where they overlap. Their order never changes the chart, and makes little difference to the time. The finest tile that isn't distant sets the smallest block. A tile is distant if it's beyond every corridor by more than twice the widest spacing of any tile that you name. It's still checked, and lends its heights and holes to the blocks over it, but its own cells don't set their widths unless every tile is distant.

All the tiles are held in memory. Cutting 640 MB of them down to 8 MB, along 300 waypoints, took 5 seconds and 1 GB. A corridor that's miles wide takes more of both. Hundreds of routes can take minutes, and so can thousands of legs or a short `--step` in a wide corridor.

Write the file to your computer's own disk, and then copy it to the device. On a FAT or exFAT card, a power cut during the save can lose both the old file and the new. A disk error at the very end of a save exits with 3, and prints no profiles, though the new chart is in place.

## What's proved

**The tiles.** src/tile_format.stet restates their format for the proofs.

- A tile's heights, holes, unit, spacing and position are read just as its bytes give them.
- The reader accepts every tile that follows FORMATS.md, and refuses every other. No file can make it panic. Damage that leaves a valid tile with the right checksum can't be seen.
- Nothing is saved until every tile on the command line has been read and accepted.

**The saved file.** The first two rules hold for every point that a device could look up, and every tile, however distant. They compare the tiles' bytes with the bytes that are saved. src/handheld.stet restates the device's lookup for the proofs.

- The stored height is never below any tile's height at that point, after changing units and rounding.
- The point's block is marked incomplete if a tile has a hole there, or if no tile covers it.
- The bytes that are saved are no more than the budget. That the file then holds just those, however it's named, is only tested. Turning a budget such as `2MiB` into bytes is only tested.
- Only the `--out` file is ever saved, and not even that if the budget or an input is refused.
- Before it's saved, it's checked not to be one of your tiles, your file of routes or standard output.
- A regular file is replaced only if it was empty, or began with `CUT1`, when it was read after the cut. Another program could still change it between that and the save. That an old chart does get replaced is only tested.
- Changing a height to feet raises it by less than a foot.
- Every leg and strip that was read reaches the code that chooses the blocks, and so do `--detail`, `--tolerance` and `--fit`. That it then keeps the detail along those legs, and the true heights at those strips, is only tested.
- `--fit` never reports a tolerance above `--tolerance`, or above 32,000 ft.

All of that holds at any tolerance, so none can lower the ground, hide a hole or take the file over the budget. That it raises heights by no more than it says is only tested.

**The profiles.**

- A leg's rows cover it from its start to its true end with no gap, counting any that are hidden.
- A row's height is never below any tile's height in its corridor. It says `INCOMPLETE` if a tile has a hole there, or if no tile covers some of it.
- A bar is never too short for its row's height, and no height is off the end of its scale.
- `--hide-below` leaves out just the rows that are complete and lower than its height. Every other row is kept, in order. Without it, all are kept.
- A leg's last line is no lower than any of its rows, hidden or not, and says `INCOMPLETE` if any of them has unmeasured ground.

Three things that these rules rely on are only tested:

- Which ground is in a row's corridor. The proofs wouldn't notice a corridor that was too narrow or out of place.
- The distances that a row shows under `from nm` and `to nm`, and that they differ unless it's the leg's only row.
- The printing: that each leg's rows and last line reach the screen, under that leg's title.

## What's only tested

- A corridor takes in all the ground within its reach. That covers nautical miles, a leg's length, where each row's part of it lies, and the floating-point distances in src/tracks.stet. Random flights, at many scales and all over the map, are compared with a model that has its own geometry.
- Every route's profile is printed, with its rows lined up under the right leg and its bars on one scale.
- `--hide-below` changes neither the chart nor whether it fits, and the opening lines give its height. A leg with no rows left has no headings.
- Routes and options are read correctly, including a budget's units, and a waypoint such as `2 100 900 Mine` is refused.
- A block is no higher than its highest point, and isn't marked incomplete without cause. A row has no block from outside its corridor.
- Every route's corridor keeps the detail that's asked for, spare bytes go to the nearest ground, and a budget is refused only if it's too small.
- In the corridors, a height is at most the printed tolerance above the finest chart's, and the same as it around a strip. Ground there is incomplete, or has no height, just where that chart says so. Random cuts are compared with a model that looks at every block.
- No level square is split, and `--fit` writes and prints just what the least tolerance that fits would.
- The finest tile that isn't distant sets the blocks' widths. A fine tile that's far away costs only the splits of a larger root. At full detail, a distant tile's peaks and holes stay out of the corridors.
- The tiles' order doesn't change the chart. A coarse tile under thousands of fine ones takes at most about three times as long as they do alone, and two sets of the same ground as they do sorted by place.
- The file's layout is the one in FORMATS.md. A separate reader in Python checks that.
- However the output is named, it ends up as just the new chart, or nothing is saved to it.
- A crash leaves the old file or the new one, and so does a power cut if the disk has a journal.

## What's checked at run time

Outside the tile reader, nothing is proved about panics. An overflow or a bad index is caught as it happens, and stops the command with exit code 101.
