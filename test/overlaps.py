#!/usr/bin/env -S python3 -B
"""Tiles that overlap take little longer than tiles that don't, in any order."""
import random

from support import FEET, cut, write_route, write_tile


def write_set(name, spacing, rows):
    """Covers a square of 60 km with 2,500 tiles."""
    names = [f"{name}-{number}" for number in range(2500)]
    for number, tile in enumerate(names):
        write_tile(tile, FEET, spacing, number % 50 * 1200, number // 50 * 1200, rows)

    return names


def quicker_of_two(tiles, options):
    """Returns the seconds of work in the quicker run, and the chart."""
    (first, _), (second, chart) = cut(tiles, options), cut(tiles, options)
    return min(first.cpu_seconds, second.cpu_seconds), chart


write_route([(5000, 5000), (55_000, 55_000)])
fine = write_set("fine", 30, [[500 + row * column % 997 for column in range(40)] for row in range(40)])

# These are lower everywhere, so they change no chart.
coarse = write_set("coarse", 60, [[100] * 20] * 20)
write_tile("under", FEET, 300, 0, 0, [[100] * 200] * 200)

by_place = [tile for pair in zip(fine, coarse) for tile in pair]
shuffled = random.Random(1).sample([*by_place, "under"], len(by_place) + 1)

slow = []
for options in ["-b 1M --tolerance 20", "-b 1M", "-b 64K --fit"]:
    fine_alone, expected = quicker_of_two(fine, options)
    in_order, chart = quicker_of_two(by_place, options)
    assert chart == expected, options

    for name, tiles, quick in [
        ("a coarse tile first", ["under", *fine], fine_alone),
        ("a coarse tile last", [*fine, "under"], fine_alone),
        ("one set after the other", fine + coarse, in_order),
        ("one set twice", fine + fine, in_order),
        ("all of them shuffled", shuffled, in_order),
    ]:
        seconds, chart = quicker_of_two(tiles, options)
        assert chart == expected, (name, options)
        if seconds > 3 * quick + 0.1:
            slow.append(f"{name}, {options}: {seconds:.2f} s against {quick:.2f} s")

assert not slow, "\n".join(["too slow:", *slow])
