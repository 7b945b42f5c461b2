// Places on the map, in whole meters east (x) and north (y) of its origin.

// Far more than any map of the Earth needs. It lets a square around all the tiles fit in 32 bits.
pub const max_coordinate = 100_000_000

pub type Coordinate = i32 where -max_coordinate <= it <= max_coordinate

// A rectangle, which includes its west and south edges but not the other two. There may be millions
// of these in memory, so the fields are narrow.
pub data Area { west: i32, south: i32, east: i32, north: i32 }

// Whether it has the square meter whose southwest corner is (x, y).
pub spec fn Area.contains(self, x: Int, y: Int) -> Bool {
  @west <= x < @east and @south <= y < @north
}

pub fn Area.width(self) -> Int { Int(@east) - @west }

pub fn Area.is_empty(self) -> Bool { @west >= @east or @south >= @north }

pub fn Area.intersection(self, other: Area) -> Area {
  Area {
    west: max(@west, other.west),
    south: max(@south, other.south),
    east: min(@east, other.east),
    north: min(@north, other.north),
  }
}

pub fn Area.overlaps(self, other: Area) -> Bool { not @intersection(other).is_empty() }

// 0 is the southwest, 1 the southeast, 2 the northwest and 3 the northeast.
pub type Quadrant = Int where 0 <= it < 4

pub fn Area.quarter(self, quadrant: Quadrant) -> Area {
  (west, east) = half(@west, @east, is_upper: quadrant % 2 == 1)
  (south, north) = half(@south, @north, is_upper: quadrant >= 2)
  Area { west, south, east, north }
}

fn half(low: i32, high: i32, is_upper: Bool) -> (i32, i32) {
  middle = i32((Int(low) + high).floor_div(2))
  if is_upper { (middle, high) } else { (low, middle) }
}

pub fn Area.encloses(self, other: Area) -> Bool { @intersection(other) == other }
