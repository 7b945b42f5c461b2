#!/usr/bin/env -S python3 -B
"""Runs the built program on a lot of ground, and at the limits of the formats."""
import math

from support import FEET, cut, write_route, write_tile

EDGE = 100_000_000
DIAGONAL = [(5000, 5000), (150_000, 150_000)]


def write_hills():
    """Writes 26 million cells in 400 tiles, none above 996 ft, and returns the tiles' names."""
    rows = [[(row * column) % 997 for column in range(256)] for row in range(256)]
    tiles = [f"{number}.tile" for number in range(400)]
    for number, name in enumerate(tiles):
        write_tile(name, FEET, 30, number % 20 * 7680, number // 20 * 7680, rows)

    return tiles


def fly(tiles, waypoints, budget, options=""):
    """Cuts along one route, checks that the chart fits, and returns the run."""
    write_route(waypoints)
    run, chart = cut(tiles, f"-b {budget} {options}")
    assert len(chart) <= budget
    return run


def check_spire(hills):
    """A spire that's one meter wide isn't lost."""
    write_tile("spire", FEET, 1, 70_001, 70_801, [[9000]])
    assert fly(hills, DIAGONAL, 2_000_000).lines()[-1] == "Highest: 996 ft."
    assert fly([*hills, "spire"], DIAGONAL, 64_000, "--detail 500").lines()[-1] == "Highest: 9,000 ft."


def check_budgets_are_filled(hills):
    """There's more detail than fits, so each budget is filled to within one split, of 14 bytes."""
    write_route(DIAGONAL)
    for spelled, budget in [("900K", 900_000), ("900KiB", 921_600), ("1M", 10**6), ("1MiB", 2**20)]:
        _, chart = cut(hills, f"-b {spelled} --corridor 0.1")
        assert budget - 14 < len(chart) <= budget, spelled


def check_many_legs(hills):
    """A track from a GPS has thousands of legs, and no square may be measured against them all."""
    def seconds(waypoints):
        return fly(hills, waypoints, 1_000_000, "--corridor 0.05").user_seconds

    one_leg = seconds(DIAGONAL)
    steps = range(5000, 150_000, 29)
    for shape, waypoints in {
        "winding": [(at, 75_000 + int(20_000 * math.sin(at / 7000))) for at in steps],
        "northward": [(75_000 + int(20_000 * math.sin(at / 7000)), at) for at in steps],
        "there and back, ten times": [(5000 + abs(at * 20 % 290_000 - 145_000), 75_000) for at in steps],
        "straight": [(at, at) for at in steps],
    }.items():
        assert seconds(waypoints) < 20 * one_leg, shape


def check_fit_is_quick(hills):
    """A fit has to judge blocks far outside the corridor, without building them all."""
    def seconds(tiles, budget, options):
        return min(fly(tiles, DIAGONAL, budget, f"--corridor 0.05 {options}").user_seconds for _ in range(3))

    # On this checkered plain, every block of 60 m has a low cell and is level, so that no search
    # can end early.
    checks = [[(row + column) % 2 * 50 for column in range(4096)] for row in range(2)]
    write_tile("plain", FEET, 30, 0, 0, checks * 2048)

    for tiles, options, full_detail in [(hills, "", 220_000), (["plain"], "--detail 60", 55_000)]:
        full = seconds(tiles, full_detail, options)
        for budget in [full_detail, full_detail // 5, 2000]:
            fit = seconds(tiles, budget, f"--fit {options}")
            assert fit < 6 * full + 0.1, (tiles[0], budget, fit, full)


def check_limits():
    """The widest tile and the tallest, the least spacing and the most, at opposite ends of the map."""
    write_tile("wide", FEET, 1, -EDGE, -EDGE, [[column % 7 - 2000 for column in range(65_535)]])
    write_tile("tall", FEET, 3000, 0, -EDGE, [[row % 7] for row in range(65_535)])
    write_tile("coarse", FEET, 65_535, EDGE - 65_535, EDGE - 65_535, [[30_000]])
    ends = [(-EDGE, -EDGE), (EDGE, EDGE)]
    for corridor in ["0", "90000000000000000"]:
        for leeway in ["", "--fit", "--tolerance 32000"]:
            options = f"--corridor {corridor} --step 50000 {leeway}"
            verdict = fly(["wide", "tall", "coarse"], ends, 2**63 - 1, options).lines()[-1]
            assert verdict == "Highest measured: 30,000 ft. INCOMPLETE: unmeasured ground may be higher."


def check_long_leg_hides_rows(hills):
    """A leg of 76,000 rows begins over low ground, which is hidden, and then leaves the tiles."""
    write_route([(100_000, 100_000), (EDGE, EDGE)])
    whole, whole_chart = cut(hills, "-b 1M")
    high, high_chart = cut(hills, "-b 1M --hide-below 997")
    assert high_chart == whole_chart
    assert 76_000 < len(high.lines()) < len(whole.lines())
    assert high.lines()[6:] == [line for line in whole.lines() if "INCOMPLETE" in line]


def main():
    hills = write_hills()
    check_spire(hills)
    check_budgets_are_filled(hills)
    check_many_legs(hills)
    check_fit_is_quick(hills)
    check_limits()
    check_long_leg_hides_rows(hills)


main()
