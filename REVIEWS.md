# Reviews

## 2027-01-08, of 4dedb40

One bug, which is about time. No height was too low, no hole was hidden and no file was over its budget.

### What was tried

- About 15,000 random sets of tiles, against a model in Python with its own reader and geometry. They had mixed units and spacings, overlaps, gaps, holes and strips, and some were at the map's edge. Every block and row was compared exactly. So were the least budget, the tolerance's limit, `--fit` and `--hide-below`.
- Odd spellings of options and budgets, and odd text in routes.
- Tiles that were cut short, piped in or named twice, and a chart given as a tile.
- As the output: a hard link to an input, standard output, standard error and a device. Also a save that fails partway, a full or closed standard output, and six runs at once. A power cut wasn't tried.
- Up to 10,000 tiles, 5,000 legs and a corridor of 5 nm.

### Bug: one coarse tile under many fine ones turns seconds into minutes

The input is a 300 km square of 30 m cells in 10,000 tiles (200 MB), and one 300 m tile of the same square, such as a pilot would add to fill gaps. From the project's top, after `stet build`:

    python3 -B - <<'END'
    import sys; sys.path.insert(0, "demo")
    from make_tiles import FEET, write_tile
    rows = [[500 + r * c % 997 for c in range(100)] for r in range(100)]
    for n in range(10_000):
        write_tile(f"tmp/fine-{n:04}.tile", FEET, 30, n % 100 * 3000, n // 100 * 3000, rows)
    write_tile("tmp/coarse.tile", FEET, 300, 0, 0, [[100] * 1000] * 1000)
    open("tmp/routes", "w").write("route R\n20000 20000 A\n280000 280000 B\n")
    END
    time tmp/main tmp/fine-*.tile -r tmp/routes -b 8M --tolerance 20 -o tmp/a.cut
    time tmp/main tmp/coarse.tile tmp/fine-*.tile -r tmp/routes -b 8M --tolerance 20 -o tmp/b.cut

**Right:** both take a few seconds. The coarse tile adds 1% to the input, and is lower than the others everywhere, so the two charts are the same, byte for byte. SPEC.md expects tiles of different spacings. README.md says to name all your tiles, and that 640 MB of them took 5 seconds.

**What it did:** the first took 4 seconds, and the second 3.5 minutes, printing nothing until the end. It's slow whether the coarse tile is named first or last, and with other options too:

| Options | Fine tiles alone | With the coarse tile, named last |
|-|-|-|
| `-b 8M --tolerance 20` | 3 s | 161 s |
| `-b 8M` | 2 s | 31 s |
| `-b 32M` | 8 s | 125 s |
| `-b 256K --fit` | 0.7 s | 25 s |

With 4,900 fine tiles and `-b 8M`, it went from 2 s to about 20 s.

### For the owner to decide

These follow the documents, but could hurt a pilot. The waypoints were tried with the demo's tiles.

1. **Should a number with a space in it be refused even if something is stuck to its end?** `9000 11 000, Forks` and `9000 11 000m Forks` are read as (9000, 11), and `28 000 7,000 Mine` as (28, 0). So is `2 100 900` as (2, 100), which README.md mentions. The command exits with 0, and gives the detail and the profile of the wrong ground. The only sign is an odd name in the title, such as `Lake to 000, Forks`.
2. **Should the output say which waypoints are strips?** In `2000 9700 strip Lake`, the word is only part of the name, though the title then reads `strip Lake to …`. With `--tolerance 500`, the lake was stored as 1,132 ft. With the word first, it's 854 ft.
3. **Are four bytes enough to tell a chart?** A text file that held `CUT1 was too coarse; try again` was replaced when it was named as `--out`. README.md says so, but rule 7 in NOTES.md says that a file that isn't a chart never is.
4. **Is a minute all right for a GPS track with a wide corridor?** With 5,000 legs over 130 nm and `--corridor 5`, a cut took 64 s. With one leg it took 5 s. README.md warns only that a wide corridor takes longer.
5. **Should a route that begins in the middle of a line be noticed?** If two files of routes are joined with `cat` and the first has no final newline, `9000 11000 Forksroute B` is a waypoint. The two routes become one, with an extra leg between them that takes some of the budget.

## 2027-01-08, second review, of a878326

Two bugs: a file over its budget, by an unusual way of naming the output, and another slow set of tiles. The program hasn't changed since the review above, so its bug and its questions are still open.

### What was tried

I read all the program's code, but didn't repeat the comparison with a model.

- Old charts reached through open descriptors, and outputs with a final `/`, 255 letters or bytes that aren't UTF-8. Numbers with commas and points in the options.
- A kill, and a disk error, at each sync of the save and at its rename. The chart was always the old one or the new, and the next run removed the hidden file that a kill left. A text file that replaced the output during a cut was left alone. A real power cut still wasn't tried.
- About 100 timed cuts of 130 to 260 MB, with and without `--tolerance` and `--fit`: mountains, rough plains, coasts, open sea and scattered holes, under tiles that don't line up. With few tiles and one route, each took under 5 seconds.
- Thousands of tiles in two layers, shuffled or named twice, hundreds of routes, short steps, and a corridor of 500 nm.

### Bug 1: through standard error, the file is over its budget and still begins with the old chart

From the project's top, after `stet build`:

    python3 -B demo/make_tiles.py tmp/demo
    tmp/main tmp/demo/west.tile -r demo/routes.txt -b 400K -o tmp/c.cut
    tmp/main tmp/demo/*.tile -r demo/routes.txt -b 150K -o /dev/stderr 2>>tmp/c.cut
    wc -c tmp/c.cut

**Right:** tmp/c.cut is the new chart, of at most 150,000 bytes, or the command refuses and leaves it alone, as it does for standard output. SPEC.md says "The file fits the budget, or the command refuses to write it", and so does rule 3 in NOTES.md.

**What it did:** it exited with 0 and printed `Wrote 149,992 of 150,000 bytes`, but the file had 549,988 bytes. The first 399,996 were the old chart, so a device would read that one, and not the one that the profiles describe. `-o /dev/fd/2` does the same. With `2<>` in place of `2>>`, the file kept its old size of 399,996 bytes. `-o /dev/fd/3 3>>tmp/c.cut` gave the right size. Few pilots would type this, but nothing warns one who does.

### Bug 2: two sets of tiles of the same ground turn seconds into minutes

This is like the earlier review's bug, but has no large tile, so try both after a fix. The input is a 300 km square as 2,500 tiles of 30 m cells (200 MB), and again as 2,500 tiles of 60 m cells (50 MB). The script also makes the files for questions 6 and 7.

    mkdir -p tmp/review && python3 -B - <<'END'
    import sys; sys.path.insert(0, "demo")
    from make_tiles import FEET, write_tile
    def rows(side): return [[500 + r * c % 997 for c in range(side)] for r in range(side)]
    fine, coarse = rows(200), [[100] * 100] * 100
    for n in range(2500):
        write_tile(f"tmp/review/fine-{n:04}", FEET, 30, n % 50 * 6000, n // 50 * 6000, fine)
        write_tile(f"tmp/review/coarse-{n:04}", FEET, 60, n % 50 * 6000, n // 50 * 6000, coarse)
    write_tile("tmp/review/whole", FEET, 30, 0, 0, [row * 8 for row in rows(1000)] * 8)
    open("tmp/review/one", "w").write("route R\n20000 20000 A\n220000 160000 B\n")
    open("tmp/review/shared", "w").write("".join(
        f"route R{n}\n20000 20000 A\n220000 160000 B\n{220000 + 10 * n} 161000 C\n" for n in range(200)))
    END
    cd tmp/review
    time ../main fine-* coarse-* -r one -b 8M --tolerance 20 -o a.cut
    time ../main $(ls fine-* coarse-* | sort -t- -k2) -r one -b 8M --tolerance 20 -o b.cut

**Right:** both take seconds. They name the same tiles, and write the same chart, byte for byte. README.md says "You can name all your tiles without sorting them."

**What it did,** with up to three runs going at once:

| Tiles, in the order named | `-b 8M --tolerance 20` | `-b 8M` |
|-|-|-|
| `fine-*` | 9 s | 4 s |
| `fine-* coarse-*` | 207 s | 44 s |
| The same tiles, sorted by number | 14 s | |
| `fine-* fine-*`, as with two folders of the same tiles | 209 s | |

Shuffling matters less: 10,000 tiles that overlap by six cells took 15 s in order, and 62 s shuffled.

### For the owner to decide

These go on from the earlier review's five.

6. **Is it all right for hundreds of routes to take over a minute?** With `whole -b 8M`, the route in `one` took 5 s, and the 200 in `shared`, which all begin with that same leg, took 72 s. 300 crossing routes among 25 places took 98 s with `-b 1M --fit`.
7. **Should README.md warn that a short `--step` is slow in a wide corridor?** `whole -r one -b 16M --corridor 5` took 10 s, but 46 s with `--step 0.1` and nearly 7 minutes with `--step 0.01`, for the same chart.
8. **Should a failed save say that the old chart may be gone?** If the disk reports an error at the last sync, the command exits with 3 and prints no profiles, but the new chart has replaced the old. And `-o /dev/fd/3` is written in place: when that write failed partway, the old chart was lost, and only 51,200 bytes were left.
9. **Should a row of no length be printed?** The demo's tiles with a leg from `1000 9000` to `16742 9000`, which is exactly 8.5 nm, and `--step 0.1` end with an extra row from `8.50` to `8.50`. It understates nothing.
