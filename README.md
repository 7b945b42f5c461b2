# terrain-cut

Shrinks elevation tiles into one indexed file for a small device, without ever lowering the ground. It keeps the tiles' detail in a corridor along your routes, merges more distant ground into larger blocks that carry their highest point, and prints a height profile for each leg. [FORMATS.md](FORMATS.md) describes the tiles, the routes and the output.

## Running it

    stet build -o tmp/terrain-cut
    python3 demo/make_tiles.py tmp/demo
    tmp/terrain-cut tmp/demo/*.tile --routes demo/routes.txt --budget 256K --out tmp/demo/windy.cut

Each row of a profile has the highest block in the corridor around that part of the leg. `INCOMPLETE` means that some ground there was never measured, and may be higher. The demo ends with:

    Windy Pass, leg 3: Summit to Mine
    from nm  to nm  top ft
       0.00   1.00   3,925  ########################################
       1.00   2.00   3,914  ########################################
       2.00   3.00   3,520  ####################################
       3.00   4.00   2,898  ##############################
       4.00   5.00   2,795  #############################??????????? INCOMPLETE
       5.00   5.51   1,996  #####################??????????????????? INCOMPLETE
    Highest measured: 3,925 ft. INCOMPLETE: unmeasured ground may be higher.

| Option | Meaning | Default |
|-|-|-|
| `--budget BYTES` | The most that the file may take. `64K` is 64,000, and `64KiB` is 65,536 | |
| `--corridor NM` | How far the corridor reaches to each side of a leg, and past its ends | 0.5 |
| `--detail METERS` | A block that's no wider than this isn't split, even in the corridor | 1 |
| `--step NM` | The length of a profile's rows | 1 |

If the corridor's detail doesn't fit, the command writes nothing, says what budget would do, and exits with 1. It exits with 2 for a bad option or input, and with 3 if it can't write.

All the tiles are held in memory. Cutting 650 MB of them down to 8 MB, along 300 waypoints, took 15 seconds and 1 GB.

## What's proved

These hold for any tiles, once they've been read. The first two are about the bytes that are saved, for every point that a device could look up in them.

- The stored height is never below any tile's height at that point, after changing units and rounding.
- The point's block is marked incomplete if a tile has a hole there, or if no tile covers it.
- No file that the command saves is larger than the budget.
- Changing a height to feet raises it by less than a foot.
- No file, however damaged, can make the tile reader panic.

## What's only tested

- Tiles, routes and options are read correctly, and a damaged tile is refused.
- A block is no higher than its highest point, and isn't marked incomplete without cause.
- The corridor keeps its detail, spare bytes go to the nearest ground, and a budget is refused only if it's too small.
- A profile is never lower, or better measured, than the ground in its corridor.
- The file's layout is the one in FORMATS.md. A separate reader in Python checks that.
- A crash or a power cut leaves the old file or the new one.
