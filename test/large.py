#!/usr/bin/env python3
"""Runs the built program on a lot of ground, and at the limits of the formats."""
import math
import os
import pathlib
import subprocess
import sys

sys.dont_write_bytecode = True
sys.path.insert(0, str(pathlib.Path(__file__).resolve().parent.parent / "demo"))
from make_tiles import FEET, write_tile


def cut(tiles, waypoints, budget, *options, spelled=None):
    """Returns the last line of the profile. `spelled` is the budget as the pilot types it."""
    pathlib.Path("routes").write_text("route R\n" + "".join(f"{x} {y} W\n" for x, y in waypoints))
    command = [os.environ["PROGRAM"], *tiles, "-r", "routes", "-b", spelled or str(budget), "-o", "chart"]
    output = subprocess.run([*command, *options], check=True, stdout=subprocess.PIPE, text=True)
    assert os.path.getsize("chart") <= budget
    return output.stdout.splitlines()[-1]


# A spire that's one meter wide isn't lost among 26 million cells in 400 tiles.
rows = [[(row * column) % 997 for column in range(256)] for row in range(256)]
tiles = [f"{number}.tile" for number in range(400)]
for number, name in enumerate(tiles):
    write_tile(name, FEET, 30, number % 20 * 7680, number // 20 * 7680, rows)

write_tile("spire", FEET, 1, 70_001, 70_801, [[9000]])
diagonal = [(5000, 5000), (150_000, 150_000)]
assert cut(tiles, diagonal, 2_000_000) == "Highest: 996 ft."
assert cut([*tiles, "spire"], diagonal, 64_000, "--detail", "500") == "Highest: 9,000 ft."

# These tiles have more detail than fits, so each budget is filled to within one split, of 14 bytes.
for spelled, budget in [("900K", 900_000), ("900KiB", 921_600), ("1M", 10**6), ("1MiB", 2**20)]:
    cut(tiles, diagonal, budget, "--corridor", "0.1", spelled=spelled)
    assert os.path.getsize("chart") > budget - 14, spelled


def cpu_seconds(waypoints, budget=1_000_000, *options, tiles=tiles):
    before = os.times().children_user
    cut(tiles, waypoints, budget, "--corridor", "0.05", *options)
    return os.times().children_user - before


# A track from a GPS has thousands of legs, and each square mustn't be measured against them all.
one_leg = cpu_seconds(diagonal)
steps = range(5000, 150_000, 29)
for shape, waypoints in {
    "winding": [(at, 75_000 + int(20_000 * math.sin(at / 7000))) for at in steps],
    "northward": [(75_000 + int(20_000 * math.sin(at / 7000)), at) for at in steps],
    "there and back, ten times": [(5000 + abs(at * 20 % 290_000 - 145_000), 75_000) for at in steps],
    "straight": [(at, at) for at in steps],
}.items():
    assert cpu_seconds(waypoints) < 20 * one_leg, shape

# A fit has to judge blocks far outside the corridor, without building them all. On the checkered
# plain, every block of 60 m has a low cell and is level, so that no search can end early.
write_tile("plain", FEET, 30, 0, 0, [[(row + column) % 2 * 50 for column in range(4096)] for row in range(2)] * 2048)
for ground, options, full_detail in [(tiles, [], 220_000), (["plain"], ["--detail", "60"], 55_000)]:
    full = min(cpu_seconds(diagonal, full_detail, *options, tiles=ground) for _ in range(3))
    for budget in [full_detail, full_detail // 5, 2000]:
        fit = min(cpu_seconds(diagonal, budget, "--fit", *options, tiles=ground) for _ in range(3))
        assert fit < 6 * full + 0.1, (ground[0], budget, fit, full)

# The widest tile and the tallest, with the least spacing and the most, at opposite ends of the map.
EDGE = 100_000_000
write_tile("wide", FEET, 1, -EDGE, -EDGE, [[column % 7 - 2000 for column in range(65_535)]])
write_tile("tall", FEET, 3000, 0, -EDGE, [[row % 7] for row in range(65_535)])
write_tile("coarse", FEET, 65_535, EDGE - 65_535, EDGE - 65_535, [[30_000]])
for corridor in ["0", "90000000000000000"]:
    ends = [(-EDGE, -EDGE), (EDGE, EDGE)]
    for leeway in [[], ["--fit"], ["--tolerance", "32000"]]:
        options = ["--corridor", corridor, "--step", "50000", *leeway]
        verdict = cut(["wide", "tall", "coarse"], ends, 2**63 - 1, *options)
        assert verdict == "Highest measured: 30,000 ft. INCOMPLETE: unmeasured ground may be higher."

# A leg of 76,000 rows begins over low ground, which is hidden, and then leaves the tiles.
ends = [(100_000, 100_000), (EDGE, EDGE)]
pathlib.Path("routes").write_text("route R\n" + "".join(f"{x} {y} W\n" for x, y in ends))
command = [os.environ["PROGRAM"], *tiles, "-r", "routes", "-b", "1M", "-o"]
whole = subprocess.check_output([*command, "whole"], text=True).splitlines()
high = subprocess.check_output([*command, "high", "--hide-below", "997"], text=True).splitlines()
assert pathlib.Path("high").read_bytes() == pathlib.Path("whole").read_bytes()
assert 76_000 < len(high) < len(whole)
assert high[6:] == [line for line in whole if "INCOMPLETE" in line]
