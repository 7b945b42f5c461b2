# File formats

Positions are whole meters east and north on one flat map, such as Alaska Albers, and are within 100,000 km of its origin. Binary numbers are little-endian. A checksum is the CRC-32 that zip and PNG use, of all the bytes before it.

## Elevation tiles

| Offset | Type | Holds |
|-|-|-|
| 0 | 4 bytes | `ETL1` |
| 4 | u16 | The unit of the heights: 0 for meters, 1 for decimeters, 2 for feet |
| 6 | u16 | The spacing, which is the side of a cell in meters |
| 8 | i32 | The tile's west edge |
| 12 | i32 | Its south edge |
| 16 | u16 | The number of columns |
| 18 | u16 | The number of rows |
| 20 | i16 for each cell | The heights: rows from south to north, each from west to east |
| last | u32 | The checksum |

A height stands for its whole cell, and -32768 marks a hole. Any other height has to come to between -2,000 and 30,000 feet, or the tile is refused. Messages count rows and columns from 0.

## Routes

A text file in UTF-8. A line `route NAME` begins a route, and is followed by at least two waypoints, each a line `EAST NORTH NAME`. A leg is the straight line from one waypoint to the next. Blank lines, and lines that begin with `#`, are ignored.

    route Windy Pass
    2000 9000 Lake strip
    14000 11500 The forks
