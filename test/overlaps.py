#!/usr/bin/env python3
"""Tiles that overlap take little longer than tiles that don't, in any order."""
import os
import pathlib
import random
import subprocess
import sys

sys.dont_write_bytecode = True
sys.path.insert(0, str(pathlib.Path(__file__).resolve().parent.parent / "demo"))
from make_tiles import FEET, write_tile


def write_set(name, spacing, rows):
    """Covers a square of 60 km with 2,500 tiles."""
    names = [f"{name}-{number}" for number in range(2500)]
    for number, tile in enumerate(names):
        write_tile(tile, FEET, spacing, number % 50 * 1200, number // 50 * 1200, rows)

    return names


def cut(tiles, options):
    """Returns the seconds of work in the quicker of two runs, and the chart."""
    times = []
    for _ in range(2):
        before = sum(os.times()[2:4])
        command = [os.environ["PROGRAM"], *tiles, "-r", "routes", "-o", "chart", *options.split()]
        subprocess.run(command, check=True, stdout=subprocess.DEVNULL)
        times.append(sum(os.times()[2:4]) - before)

    return min(times), pathlib.Path("chart").read_bytes()


pathlib.Path("routes").write_text("route R\n5000 5000 A\n55000 55000 B\n")
fine = write_set("fine", 30, [[500 + row * column % 997 for column in range(40)] for row in range(40)])

# These are lower everywhere, so they change no chart.
coarse = write_set("coarse", 60, [[100] * 20] * 20)
write_tile("under", FEET, 300, 0, 0, [[100] * 200] * 200)

by_place = [tile for pair in zip(fine, coarse) for tile in pair]
shuffled = random.Random(1).sample([*by_place, "under"], len(by_place) + 1)

slow = []
for options in ["-b 1M --tolerance 20", "-b 1M", "-b 64K --fit"]:
    fine_alone, expected = cut(fine, options)
    in_order, chart = cut(by_place, options)
    assert chart == expected, options

    for name, tiles, quick in [
        ("a coarse tile first", ["under", *fine], fine_alone),
        ("a coarse tile last", [*fine, "under"], fine_alone),
        ("one set after the other", fine + coarse, in_order),
        ("one set twice", fine + fine, in_order),
        ("all of them shuffled", shuffled, in_order),
    ]:
        seconds, chart = cut(tiles, options)
        assert chart == expected, (name, options)
        if seconds > 3 * quick + 0.1:
            slow.append(f"{name}, {options}: {seconds:.2f} s against {quick:.2f} s")

assert not slow, "\n".join(["too slow:", *slow])
