# Reviews

## 2027-01-08, of 4dedb40

One bug, which is about time. No height was too low, no hole was hidden and no file was over its budget.

### What was tried

- About 15,000 random sets of tiles, against a model in Python with its own reader and geometry. They had mixed units and spacings, overlaps, gaps, holes and strips, and some were at the map's edge. Every block and row was compared exactly. So were the least budget, the tolerance's limit, `--fit` and `--hide-below`.
- Odd spellings of options and budgets, and odd text in routes.
- Tiles that were cut short, piped in or named twice, and a chart given as a tile.
- As the output: a hard link to an input, standard output, standard error and a device. Also a save that fails partway, a full or closed standard output, and six runs at once. A power cut wasn't tried.
- Up to 10,000 tiles, 5,000 legs and a corridor of 5 nm.

### Bug: one coarse tile under many fine ones turns seconds into minutes

The input is a 300 km square of 30 m cells in 10,000 tiles (200 MB), and one 300 m tile of the same square, such as a pilot would add to fill gaps. From the project's top, after `stet build`:

    python3 -B - <<'END'
    import sys; sys.path.insert(0, "demo")
    from make_tiles import FEET, write_tile
    rows = [[500 + r * c % 997 for c in range(100)] for r in range(100)]
    for n in range(10_000):
        write_tile(f"tmp/fine-{n:04}.tile", FEET, 30, n % 100 * 3000, n // 100 * 3000, rows)
    write_tile("tmp/coarse.tile", FEET, 300, 0, 0, [[100] * 1000] * 1000)
    open("tmp/routes", "w").write("route R\n20000 20000 A\n280000 280000 B\n")
    END
    time tmp/main tmp/fine-*.tile -r tmp/routes -b 8M --tolerance 20 -o tmp/a.cut
    time tmp/main tmp/coarse.tile tmp/fine-*.tile -r tmp/routes -b 8M --tolerance 20 -o tmp/b.cut

**Right:** both take a few seconds. The coarse tile adds 1% to the input, and is lower than the others everywhere, so the two charts are the same, byte for byte. SPEC.md expects tiles of different spacings. README.md says to name all your tiles, and that 640 MB of them took 5 seconds.

**What it did:** the first took 4 seconds, and the second 3.5 minutes, printing nothing until the end. It's slow whether the coarse tile is named first or last, and with other options too:

| Options | Fine tiles alone | With the coarse tile, named last |
|-|-|-|
| `-b 8M --tolerance 20` | 3 s | 161 s |
| `-b 8M` | 2 s | 31 s |
| `-b 32M` | 8 s | 125 s |
| `-b 256K --fit` | 0.7 s | 25 s |

With 4,900 fine tiles and `-b 8M`, it went from 2 s to about 20 s.

### For the owner to decide

These follow the documents, but could hurt a pilot. The waypoints were tried with the demo's tiles.

1. **Should a number with a space in it be refused even if something is stuck to its end?** `9000 11 000, Forks` and `9000 11 000m Forks` are read as (9000, 11), and `28 000 7,000 Mine` as (28, 0). So is `2 100 900` as (2, 100), which README.md mentions. The command exits with 0, and gives the detail and the profile of the wrong ground. The only sign is an odd name in the title, such as `Lake to 000, Forks`.
2. **Should the output say which waypoints are strips?** In `2000 9700 strip Lake`, the word is only part of the name, though the title then reads `strip Lake to …`. With `--tolerance 500`, the lake was stored as 1,132 ft. With the word first, it's 854 ft.
3. **Are four bytes enough to tell a chart?** A text file that held `CUT1 was too coarse; try again` was replaced when it was named as `--out`. README.md says so, but rule 7 in NOTES.md says that a file that isn't a chart never is.
4. **Is a minute all right for a GPS track with a wide corridor?** With 5,000 legs over 130 nm and `--corridor 5`, a cut took 64 s. With one leg it took 5 s. README.md warns only that a wide corridor takes longer.
5. **Should a route that begins in the middle of a line be noticed?** If two files of routes are joined with `cat` and the first has no final newline, `9000 11000 Forksroute B` is a waypoint. The two routes become one, with an extra leg between them that takes some of the budget.
