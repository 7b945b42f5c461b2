"""Writes three tiles of made-up mountains into a folder: python3 demo/make_tiles.py FOLDER"""
import math
import pathlib
import struct
import sys
import zlib

HOLE = -32768
METERS, DECIMETERS, FEET = 0, 1, 2
METERS_PER_UNIT = {METERS: 1, DECIMETERS: 0.1, FEET: 0.3048}


def write_tile(path, unit, spacing, west, south, rows):
    """Writes a tile as FORMATS.md describes. The rows go from south to north."""
    header = struct.pack("<4sHHiiHH", b"ETL1", unit, spacing, west, south, len(rows[0]), len(rows))
    body = header + b"".join(struct.pack(f"<{len(row)}h", *row) for row in rows)
    pathlib.Path(path).write_bytes(body + struct.pack("<I", zlib.crc32(body)))


def sample(x, y, unit):
    """A valley winds east from a lake and over a pass. Beyond it, a cloud hid one slope."""
    if math.hypot(x - 27_000, y - 7_900) < 500:
        return HOLE

    floor = 200 + 750 * math.exp(-(((x - 18_000) / 8_000) ** 2))
    wall = 1 - math.exp(-(((y - 9_000 - 2_000 * math.sin(x / 5_700)) / 2_800) ** 2))
    ridges = 1_100 + 350 * math.sin(x / 900 + y / 2_100) + 60 * math.sin(x / 130) * math.cos(y / 170)
    return round(max(260, floor + wall * ridges) / METERS_PER_UNIT[unit])


def write_demo(folder):
    folder.mkdir(parents=True, exist_ok=True)
    for name, unit, spacing, west, south, side in [
        ("west", METERS, 30, 0, 0, 18_000),
        ("east", FEET, 75, 18_000, 0, 18_000),
        ("pass", DECIMETERS, 15, 16_500, 7_500, 3_000),
    ]:
        centers = range(spacing // 2, side, spacing)
        rows = [[sample(west + x, south + y, unit) for x in centers] for y in centers]
        write_tile(folder / f"{name}.tile", unit, spacing, west, south, rows)


if __name__ == "__main__":
    write_demo(pathlib.Path(sys.argv[1]))
