# terrain-cut

terrain-cut is a command for a pilot who studies routes on a handheld with very little storage. You give it elevation tiles, your routes and a budget in bytes. It writes one small file for the device, called a *chart*, and prints a height profile for each leg.

The chart keeps the tiles' detail in a *corridor* along your routes, and merges more distant ground into larger *blocks*. Each block carries its highest point, so no ground is ever lowered. [FORMATS.md](FORMATS.md) describes the tiles, the routes and the chart.

## Making a chart

The example uses three tiles of made-up mountains, and this file of routes, which is demo/routes.txt:

    # Meters east, meters north and a name. A strip keeps its true heights at any tolerance.
    route Windy Pass
    strip 2000 9700 Lake
    9000 11000 The forks
    18000 9000 Summit
    28000 7000 Mine

From the project's top folder, build the command, make the tiles and cut them down to 256,000 bytes:

    stet build -o tmp/terrain-cut
    python3 demo/make_tiles.py tmp/demo
    tmp/terrain-cut tmp/demo/*.tile --routes demo/routes.txt --budget 256K --out tmp/demo/windy.cut

That saves the chart as tmp/demo/windy.cut, and prints:

    Wrote 256,000 of 256,000 bytes. Blocks: 109,702 (263 incomplete).
    Each row has the highest ground within 0.50 nm of that part of the leg.

    Windy Pass, leg 1: Lake to The forks
    from nm  to nm  top ft
       0.00   1.00   1,497  ################
       1.00   2.00   1,497  ################
       2.00   3.00   1,798  ###################
       3.00   3.84   1,880  ####################
    Highest: 1,880 ft.

    Windy Pass, leg 2: The forks to Summit
    from nm  to nm  top ft
       0.00   1.00   2,254  #######################
       1.00   2.00   2,930  ##############################
       2.00   3.00   3,580  #####################################
       3.00   4.00   3,682  ######################################
       4.00   4.98   3,596  #####################################
    Highest: 3,682 ft.

    Windy Pass, leg 3: Summit to Mine
    from nm  to nm  top ft
       0.00   1.00   3,925  ########################################
       1.00   2.00   3,914  ########################################
       2.00   3.00   3,520  ####################################
       3.00   4.00   2,898  ##############################
       4.00   5.00   2,795  #############################??????????? INCOMPLETE
       5.00   5.51   1,996  #####################??????????????????? INCOMPLETE
    Highest measured: 3,925 ft. INCOMPLETE: unmeasured ground may be higher.

### Options

Name one or more tiles, and give the first three of these options.

| Option | Meaning | Default |
|-|-|-|
| `--routes FILE` | The routes to keep detail along | |
| `--budget BYTES` | The most that the chart may take. `64K` is 64,000, and `64KiB` is 65,536 | |
| `--out FILE` | Where to save the chart | |
| `--corridor NM` | How far the corridor reaches to each side of a leg, and past its ends | 0.5 |
| `--detail METERS` | A block that's no wider than this isn't split, even in the corridor | 1 |
| `--tolerance FEET` | Ground whose heights differ by no more than this stays one block. A whole number from 0 to 32000 | none |
| `--fit` | Use the least tolerance at which the corridors fit, up to `--tolerance` if that's given | |
| `--step NM` | The length of a profile's rows | 1 |
| `--hide-below FEET` | Leave out the rows that are lower than this, unless they're `INCOMPLETE`. A whole number from 0 to 30000 | none |

The command exits with 1 if the corridors don't fit the budget, with 2 for a bad option or input, and with 3 if it can't write.

## Writing your routes

A line such as `route Windy Pass` begins a route. Each line after it is a waypoint, with whole meters east and north and then a name. They're on the same flat map as the tiles, such as Alaska Albers, so latitudes and longitudes have to be projected first.

- **Write numbers without spaces.** The line `2 100 900 Mine` could mean two places, so it's refused. If a name has several words, the first can't be only digits, with or without a sign. So write `40 Mile` as `40-Mile`. The names `7` and `Mile 101` are fine, and so is `route 40 Mile`.
- **Two slips with spaces aren't caught.** With its name forgotten, `2 100 900` is a waypoint named `900` at (2, 100). A number isn't noticed if something is stuck to its end, so `9000 11 000, Forks` is at (9000, 11).
- **Put `strip` first** to mark a place where you land. In `2000 9700 strip Lake`, the word is just part of the name.
- **End a file with a newline before you join another to it.** Otherwise the next `route` line becomes part of the last waypoint's name, and the two routes become one.

## Choosing your tiles

You can name all your tiles without sorting them, even where they overlap. Their order never changes the chart, and makes little difference to the time.

The finest tile that isn't distant sets the smallest block. A tile is *distant* if it's beyond every corridor by more than twice the widest spacing of any tile that you name. It's still checked, and lends its heights and holes to the blocks over it, but its own cells don't set their widths unless every tile is distant.

A damaged tile is refused, but damage that leaves a valid tile with the right checksum can't be seen.

## Reading a profile

Each row has the highest block in the corridor around that part of the leg. `INCOMPLETE` means that some ground there was never measured, and may be higher. A route may leave the tiles, and a row's height is `unknown` if none of its ground was measured.

If a leg's last row would show the same distance under both headings, it's joined to the row before, which then runs to the leg's true end and has the ground of both. A leg's only row stays, even from `0.00` to `0.00`.

### Printing only the high stretches

With `--hide-below 3000`, the example saves the same chart, and prints:

    Wrote 256,000 of 256,000 bytes. Blocks: 109,702 (263 incomplete).
    Each row has the highest ground within 0.50 nm of that part of the leg.
    Stretches that aren't listed are below 3,000 ft.

    Windy Pass, leg 1: Lake to The forks
    Highest: 1,880 ft.

    Windy Pass, leg 2: The forks to Summit
    from nm  to nm  top ft
       2.00   3.00   3,580  #####################################
       3.00   4.00   3,682  ######################################
       4.00   4.98   3,596  #####################################
    Highest: 3,682 ft.

    Windy Pass, leg 3: Summit to Mine
    from nm  to nm  top ft
       0.00   1.00   3,925  ########################################
       1.00   2.00   3,914  ########################################
       2.00   3.00   3,520  ####################################
       4.00   5.00   2,795  #############################??????????? INCOMPLETE
       5.00   5.51   1,996  #####################??????????????????? INCOMPLETE
    Highest measured: 3,925 ft. INCOMPLETE: unmeasured ground may be higher.

A row at exactly that height is printed. So is every `INCOMPLETE` row, since its unmeasured ground may be higher. Nothing marks a gap, so read the distances. A leg's last line is still about the whole leg.

The rows come from the chart that's saved, so a tolerance can raise one enough to be printed. A last row of no length is joined before any are left out.

## Fitting a tight budget

If the corridors' detail doesn't fit, the command saves nothing, and says what budget would do. You can raise the budget, narrow `--corridor`, allow larger blocks with `--detail`, or let heights be raised with `--tolerance` or `--fit`.

The example's corridor needs 143,304 bytes. With `--budget 64K --fit`, the command gives up some height instead, and says how much:

    Tolerance: 20 ft. In the corridors, it raises no height by more than that.

That's measured against the *finest chart*, which is what the same command would write with an unlimited budget, and without `--tolerance` or `--fit`. So it comes on top of anything that `--detail` costs. Outside the corridors, a block can be any amount higher, as it can without a tolerance.

A square is *level* if the finest chart's blocks in it are all complete or all incomplete, and either have no heights or are all within the tolerance of each other. With either option, a level square stays one block, at its highest point, however much budget is left.

Where you land, begin the waypoint's line with `strip`, as the example does at the lake. Within the corridor's reach of it, the tolerance is 0, so you get the finest chart's heights. Without either option, the word changes nothing.

`--fit` never gives up a strip or the edge of a hole, so it can still be refused. It then gives the bytes needed at the most that it may choose, which is `--tolerance` or else 32,000 ft.

## Saving the chart

- **Save to your computer's own disk,** and then copy the chart to the device. On a FAT or exFAT card, a power cut during the save can lose both the old file and the new.
- **Only a chart or an empty file is replaced.** If `--out` names a regular file, or a link to one, it has to be empty or begin with `CUT1`, as a chart does. Any other such file is left alone, and the command exits with 2, or with 3 if it can't read the file. Another program could still change the file between that check and the save.
- **The output can't be an input,** or be where the profiles are printed.
- **Give the file's own name.** If `/dev/stderr`, `/dev/fd/3` or the like leads to a regular file, the command saves nothing and exits with 2, since it couldn't replace that file whole. `/dev/null` is fine, and so is standard error if it's a pipe or a terminal.
- **Don't send standard error to a chart.** Any message still goes there, and damages it.
- **A late disk error can leave the new chart in place.** If one comes at the very end of a save, the command still exits with 3, and prints no profiles.

## Time and memory

All the tiles are held in memory. Cutting 640 MB of them down to 8 MB, along 300 waypoints, took 5 seconds and 1 GB. A corridor that's miles wide takes more of both. Hundreds of routes can take minutes, and so can thousands of legs or a short `--step` in a wide corridor. `--fit` usually takes one to three times as long as a cut with the corridors' full detail.

## What's proved

`stet prove` shows that these hold for every input. For the proofs, src/tile_format.stet restates the tiles' format, and src/handheld.stet restates the device's lookup.

**The tiles**

- A tile's heights, holes, unit, spacing and position are read just as its bytes give them.
- The reader accepts every tile that follows FORMATS.md, and refuses every other. No file can make it panic.
- Changing a height to feet raises it by less than a foot.

**The chart.** The first two rules compare the tiles' bytes with the bytes that are saved. They hold for every point that a device could look up, and every tile, however distant. No tolerance can break the first three.

- The stored height is never below any tile's height at that point, after changing units and rounding.
- The point's block is marked incomplete if a tile has a hole there, or if no tile covers it.
- The bytes that are saved are no more than the budget that was read.
- Every leg and strip that was read is passed to the code that cuts the chart, and so are `--corridor`, `--detail`, `--tolerance` and `--fit`.
- `--fit` never reports a tolerance above `--tolerance`, or above 32,000 ft.

**The save**

- Nothing is saved until every tile on the command line has been read and accepted.
- Only the `--out` file is ever saved, and not even that if the budget or an input is refused.
- Before it's saved, it's checked not to be one of your tiles, your file of routes or standard output.
- A regular file is replaced only if it was empty, or began with `CUT1`, when it was read after the cut.

**The profiles.** Here a row's corridor is the ground that the program measures to be within reach.

- A leg's rows cover it from its start to its true end with no gap, counting any that are hidden.
- A row's height is never below any tile's height in its corridor. It says `INCOMPLETE` if a tile has a hole there, or if no tile covers some of it.
- A bar is never too short for its row's height, and no height is off the end of its scale.
- `--hide-below` leaves out just the rows that are complete and lower than its height. Every other row is kept, in order. Without it, all are kept.
- A leg's last line is no lower than any of its rows, hidden or not, and says `INCOMPLETE` if any of them has unmeasured ground.

## What's only tested

`stet test --scripts` tries these on examples and on random inputs.

**Routes and options**

- Routes and options are read correctly, and a waypoint such as `2 100 900 Mine` is refused.
- A budget such as `2MiB` is turned into the right number of bytes.

**The chart**

- A block is no higher than its highest point, and isn't marked incomplete without cause.
- Every route's corridor keeps the detail that's asked for, spare bytes go to the nearest ground, and a budget is refused only if it's too small.
- In the corridors, a height is at most the printed tolerance above the finest chart's, and the same as it around a strip. Ground there is incomplete, or has no height, just where that chart says so. Random cuts are compared with a model that looks at every block.
- No level square is split, and `--fit` writes and prints just what the least tolerance that fits would.
- The finest tile that isn't distant sets the blocks' widths. A fine tile that's far away costs only the splits of a larger root. At full detail, a distant tile's peaks and holes stay out of the corridors.
- The tiles' order doesn't change the chart. A coarse tile under thousands of fine ones takes at most about three times as long as they do alone, and two sets of the same ground as they do sorted by place.
- `--hide-below` changes neither the chart nor whether it fits.
- The file's layout is the one in FORMATS.md. A separate reader in Python checks that.

**The save**

- An old chart does get replaced.
- However the output is named, it ends up as just the new chart, or nothing is saved to it.
- A crash leaves the old file or the new one, and so does a power cut if the disk has a journal.

**The profiles.** The proved rules about profiles rely on the first three of these.

- A corridor takes in all the ground within its reach. The proofs wouldn't notice one that was too narrow or out of place. That covers nautical miles, a leg's length, where each row's part of it lies, and the floating-point distances in src/tracks.stet. Random flights, at many scales and all over the map, are compared with a model that has its own geometry.
- A row shows the right distances under `from nm` and `to nm`, and they differ unless it's the leg's only row.
- Every leg's rows and last line reach the screen, lined up under that leg's title, and a route's bars share one scale.
- A row has no block from outside its corridor.
- With `--hide-below`, the opening lines give its height, and a leg with no rows left has no headings.

## What's checked at run time

Outside the tile reader, nothing is proved about panics. An overflow or a bad index is caught as it happens, and stops the command with exit code 101.
