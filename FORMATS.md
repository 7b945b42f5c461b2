# File formats

Positions are whole meters east and north on one flat map, such as Alaska Albers, and are within 100,000 km of its origin. Binary numbers are little-endian. A checksum is the CRC-32 that zip and PNG use, of all the bytes before it.

## Elevation tiles

| Offset | Type | Holds |
|-|-|-|
| 0 | 4 bytes | `ETL1` |
| 4 | u16 | The unit of the heights: 0 for meters, 1 for decimeters, 2 for feet |
| 6 | u16 | The spacing, which is the side of a cell in meters |
| 8 | i32 | The tile's west edge |
| 12 | i32 | Its south edge |
| 16 | u16 | The number of columns |
| 18 | u16 | The number of rows |
| 20 | i16 for each cell | The heights: rows from south to north, each from west to east |
| last | u32 | The checksum |

A height stands for its whole cell, and -32768 marks a hole. Any other height has to come to between -2,000 and 30,000 feet, or the tile is refused. Messages count rows and columns from 0.

## Routes

A text file in UTF-8, whose lines end with LF or CR LF. Any other line break within a line is refused. A line `route NAME` begins a route, and is followed by at least two waypoints, each a line `EAST NORTH NAME`, or `strip EAST NORTH NAME` for a place where you land, and want the true heights whatever `--tolerance` or `--fit` allows. If a waypoint's name has several words, the first can't be only digits, with or without a `+` or `-`. A leg is the straight line from one waypoint to the next. Blank lines, and lines that begin with `#`, are ignored.

    route Windy Pass
    strip 2000 9000 Lake
    14000 11500 The forks

## The chart

The command's output is a quadtree. Each node is a square, which is either one *block* of ground or is *split* into four quarters. Nodes are numbered breadth first from the root, which is 0. Below, S is the number of splits, and `/` rounds down.

| Offset | Type | Holds |
|-|-|-|
| 0 | 4 bytes | `CUT1` |
| 4 | 4 × i32 | The root's west, south, east and north edges |
| 20 | u32 | S |
| 24 | S / 8 + 1 entries | The index |
| after it | (3S + 1) × u16 | The blocks, in the order of their nodes |
| last | u32 | The checksum |

An index entry covers 32 nodes. It's a u32 that counts the splits before the first of them, and then a u32 mask whose bit *k* is set if the *k*th of them is split.

A block's top bit is set if it's **incomplete**: some of its ground wasn't measured, and may be higher. Its other 15 bits are its highest measured point in feet, plus 2,001, or 0 if none of it was measured.

A device needs one small read for each level to look up a point, and no memory. A square includes its west and south edges, and ground outside the root is unmeasured. Start with *n* = 0:

1. Read entry *n* / 32. Let *r* be its count, plus the number of set bits in its mask below bit *n* mod 32.
2. If that bit is clear, the answer is block *n* − *r*.
3. Otherwise, go on with node 1 + 4*r* + *q*, where *q* is 0 if the point is in the southwest quarter, 1 in the southeast, 2 in the northwest and 3 in the northeast.
