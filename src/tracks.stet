// Straight lines over the map, and how far they pass from an area. Distances are in meters.
import ./areas { Area }

// Rounding errors are under a micron anywhere on the map. Allowing a millimeter for them means that
// ground at the very edge of a corridor counts as inside it.
const millimeter = 0.001
const micron = 1e-6

pub data Point { x: F64, y: F64 }
pub data Track { from: Point, to: Point }

pub fn Point.new(x: Int, y: Int) -> Point { Point { x: F64(x), y: F64(y) } }

fn Point.distance_to(self, other: Point) -> F64 {
  ((other.x - @x) * (other.x - @x) + (other.y - @y) * (other.y - @y)).sqrt()
}

fn Point.nearest_in(self, area: Area) -> Point {
  Point {
    x: @x.clamp(F64(area.west), F64(area.east)),
    y: @y.clamp(F64(area.south), F64(area.north)),
  }
}

pub fn Track.length(self) -> F64 { @from.distance_to(@to) }

// Returns the point that's this fraction of the way along.
pub fn Track.point_at(self, fraction: F64) -> Point {
  Point { x: @from.x + (@to.x - @from.x) * fraction, y: @from.y + (@to.y - @from.y) * fraction }
}

// Returns the part that's from `start` to `end` meters along.
pub fn Track.between(self, start: F64, end: F64) -> Track {
  length = @length()
  if length == 0.0 { return self }
  Track { from: @point_at(start / length), to: @point_at(end / length) }
}

fn Track.nearest_to(self, point: Point) -> Point {
  dx = @to.x - @from.x
  dy = @to.y - @from.y
  if dx == 0.0 and dy == 0.0 { return @from }

  fraction = ((point.x - @from.x) * dx + (point.y - @from.y) * dy) / (dx * dx + dy * dy)
  @point_at(fraction.clamp(0.0, 1.0))
}

// Returns the distance between the nearest points of the two, which is 0 if they meet.
pub fn Track.distance_to(self, area: Area) -> F64 {
  corners = [
    Point(area.west, area.south),
    Point(area.east, area.south),
    Point(area.west, area.north),
    Point(area.east, area.north),
  ]

  // They meet unless the track is wholly beyond one edge, or the area is wholly to one side of it.
  (dx, dy) = @beyond_edges(area)
  is_beyond_an_edge = dx > 0.0 or dy > 0.0
  is_to_one_side =
    corners.all(corner => @side_of(corner) > 0.0) or corners.all(corner => @side_of(corner) < 0.0)
  if not is_beyond_an_edge and not is_to_one_side { return 0.0 }

  var distance =
    min(@from.distance_to(@from.nearest_in(area)), @to.distance_to(@to.nearest_in(area)))
  for corner in corners {
    distance = min(distance, corner.distance_to(@nearest_to(corner)))
  }

  distance
}

// Returns the distance from the area to the box around the track. That's quick to find, and is
// never more than the distance to the track.
pub fn Track.gap_to(self, area: Area) -> F64 {
  (dx, dy) = @beyond_edges(area)
  Point(0, 0).distance_to(Point { x: max(dx, 0.0), y: max(dy, 0.0) })
}

// Returns how far the whole track is east or west of the area, and how far north or south. Each is
// negative if it isn't.
fn Track.beyond_edges(self, area: Area) -> (F64, F64) {
  dx = max(F64(area.west) - max(@from.x, @to.x), min(@from.x, @to.x) - F64(area.east))
  dy = max(F64(area.south) - max(@from.y, @to.y), min(@from.y, @to.y) - F64(area.north))
  (dx, dy)
}

// This is positive to the left of the track, and negative to the right.
fn Track.side_of(self, point: Point) -> F64 {
  (@to.x - @from.x) * (point.y - @from.y) - (@to.y - @from.y) * (point.x - @from.x)
}

// Whether ground at this distance from a track is in a corridor that extends `reach` all around it.
pub fn is_in_corridor(distance: F64, reach: F64) -> Bool { distance <= reach + millimeter }

// Whether a distance is over the limit by more than a rounding error. A millimeter would be too
// much here, since a point that's 1,200 m east and 1 m north is only 0.4 mm beyond 1,200 m.
pub fn is_beyond(distance: F64, limit: F64) -> Bool { distance > limit + micron }

// Whether the track's corridor takes in any ground outside the area.
pub fn Track.corridor_leaves(self, area: Area, reach: F64) -> Bool {
  [@from, @to].any(end => {
    margin = min(
      min(end.x - F64(area.west), F64(area.east) - end.x),
      min(end.y - F64(area.south), F64(area.north) - end.y),
    )
    is_in_corridor(margin, reach)
  })
}

// Whether the square meter at (x, y) is in the track's corridor, as this module measures it: every
// area that has it is within reach, and the corridor leaves every other. The claims about profiles
// stop here. That it's true of all the ground that's really within reach is only tested.
pub spec fn Track.takes_in(self, reach: F64, x: Int, y: Int) -> Bool {
  every area: Area {
    if area.contains(x, y) {
      is_in_corridor(@distance_to(area), reach)
    } else {
      @corridor_leaves(area, reach)
    }
  }
}
