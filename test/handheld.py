#!/usr/bin/env -S python3 -B
"""Reads the built program's charts as a device would, from FORMATS.md: one of the demo, and one
with a distant tile."""
import pathlib
import random
import struct
import zlib

from support import DEMO, FEET, cut, write_demo, write_tile

MICRONS = [1_000_000, 100_000, 304_800]


def look_up(chart, x, y):
    """Returns the height in feet or None, whether the block is incomplete, and its width."""
    west, south, east, _, splits = struct.unpack_from("<4iI", chart, 4)
    side, node = east - west, 0
    while True:
        count, mask = struct.unpack_from("<II", chart, 24 + 8 * (node // 32))
        rank = count + bin(mask % (1 << node % 32)).count("1")
        if not mask >> node % 32 & 1:
            (word,) = struct.unpack_from("<H", chart, 32 + 8 * (splits // 8) + 2 * (node - rank))
            return (word & 0x7FFF) - 2001 if word & 0x7FFF else None, word >= 0x8000, side

        side //= 2
        is_east, is_north = x >= west + side, y >= south + side
        west, south = west + side * is_east, south + side * is_north
        node = 1 + 4 * rank + is_east + 2 * is_north


def check_tile(chart, tile):
    """Looks up a point in every hole, and in a sample of the other cells."""
    unit, spacing, west, south, columns, rows = struct.unpack_from("<HHiiHH", tile, 4)
    for cell, height in enumerate(struct.unpack_from(f"<{columns * rows}h", tile, 20)):
        if height != -32768 and random.random() > 0.2:
            continue

        x = west + cell % columns * spacing + random.randrange(spacing)
        y = south + cell // columns * spacing + random.randrange(spacing)
        feet, is_incomplete, _ = look_up(chart, x, y)
        if height == -32768:
            assert is_incomplete, (x, y)
        else:
            assert feet * 304_800 >= height * MICRONS[unit], (x, y)


def check_demo():
    tiles = ["east.tile", "pass.tile", "west.tile"]
    _, chart = cut(tiles, "--budget 256K", routes=DEMO / "routes.txt")
    assert 256_000 - 14 < len(chart) <= 256_000  # One more split would take at most 14 bytes.
    assert chart[-4:] == struct.pack("<I", zlib.crc32(chart[:-4]))
    for tile in tiles:
        check_tile(chart, pathlib.Path(tile).read_bytes())

    # The slope beside each waypoint has the detail of its own tile, and a far corner is merged.
    assert look_up(chart, 9_000, 11_800)[2] == 30
    assert look_up(chart, 18_000, 9_800)[2] == 15
    assert look_up(chart, 28_000, 6_200)[2] == 60
    assert look_up(chart, 500, 500)[2] >= 240


def check_distant_tile():
    """The west tile needs 77,990 bytes. A distant 1 m tile doubles the root twice, for two splits."""
    write_tile("far.tile", FEET, 1, 100_000, 100_000, [[9020]])
    _, chart = cut(["west.tile", "far.tile"], "--budget 78002", routes=DEMO / "routes.txt")
    assert look_up(chart, 9_000, 11_800)[2] == 30
    assert look_up(chart, 100_000, 100_000)[:2] == (9020, True)


random.seed(1)
write_demo(pathlib.Path())
check_demo()
check_distant_tile()
