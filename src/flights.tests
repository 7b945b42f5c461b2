// Flights for tests, at any scale and anywhere on the map, and a slow model of their corridors that
// shares none of the program's geometry.
import sim
import ./areas { Area, max_coordinate }
import ./fixtures { Sketch, includes, model_ground, random_sketches, square_at }
import ./heights { Ground }
import ./tracks { Point, Track }

// Tiles that are within 60 × `scale` meters of (x, y).
pub data Region { sketches: List<Sketch>, x: Int, y: Int, scale: Int }

pub fn random_region(seed: u64) -> Region {
  scale = sim.one_of([1, 30, 463, 13_107])
  limit = max_coordinate - 60 * scale
  x = sim.one_of([0, -limit, limit, Sim.below(2 * limit) - limit])
  y = sim.one_of([0, -limit, limit, Sim.below(2 * limit) - limit])
  sketches = random_sketches(seed).map(sketch => {
    scaled = sketch.scaled(scale)
    Sketch { ..scaled, west: x + scaled.west, south: y + scaled.south }
  })

  Region { sketches, x, y, scale }
}

// Most are on a tile, and often on the edge of a cell. A few are on the far side of the map.
pub fn Region.random_waypoint(self) -> Point {
  sketch = @sketches[Sim.below(@sketches.size)]
  match Sim.below(8) {
    0 => Point(Sim.below(2 * max_coordinate) - max_coordinate, -@y)
    1 | 2 => Point(@x + (Sim.below(80) - 30) * @scale, @y + (Sim.below(80) - 30) * @scale)
    else => Point(
      sketch.west + random_offset(sketch.rows[0].size, sketch.spacing),
      sketch.south + random_offset(sketch.rows.size, sketch.spacing),
    )
  }
}

fn random_offset(cell_count: Int, spacing: Int) -> Int {
  Sim.below(cell_count) * spacing + sim.one_of([0, Sim.below(spacing)])
}

// A file of routes, and all its legs in order.
pub data FlightPlan { text: Text, legs: List<Track> }

pub fn Region.random_plan(self) -> FlightPlan {
  var text = "", legs = List<Track>()
  for _ in 0..1 + Sim.below(3) {
    waypoints = List.filled_by(2 + Sim.below(4), _ => @random_waypoint())
    text.add("route R\n")
    for i, point in waypoints {
      text.add("{point.x} {point.y} W\n")
      if i > 0 { legs.push(Track { from: waypoints[i - 1], to: point }) }
    }
  }

  FlightPlan { text, legs }
}

// In meters, from nothing to more than the width of a tile.
pub fn Region.random_reach(self) -> Int {
  sim.one_of([0, Sim.below(@scale), Sim.below(6) * @scale, Sim.below(50 * @scale)])
}

// Cuts the whole plane along the edges of all the cells, so that each patch is all alike.
pub fn Region.patches(self) -> List<(Area, Ground)> {
  xs = edges(@sketches.map(sketch => (sketch.west, sketch.spacing, sketch.rows[0].size)))
  ys = edges(@sketches.map(sketch => (sketch.south, sketch.spacing, sketch.rows.size)))
  var patches = List<(Area, Ground)>()
  for column in 1..xs.size {
    for row in 1..ys.size {
      patch = Area { west: xs[column - 1], south: ys[row - 1], east: xs[column], north: ys[row] }
      patches.push((patch, model_ground(@sketches, square_at(patch.west, patch.south, 1))))
    }
  }

  patches
}

fn edges(grids: [(Int, Int, Int)]) -> List<i32> {
  var found = Set.of([i32.min_value(), i32.max_value()])
  for (first, spacing, cell_count) in grids {
    for cell in 0..=cell_count { found.add(i32(first + cell * spacing)) }
  }

  found.keys().sorted()
}

// Merges the patches that are within `reach` of the leg, between `start` and `end` meters along it.
pub fn model_corridor(
  patches: [(Area, Ground)],
  leg: Track,
  start: F64,
  end: F64,
  reach: F64,
) -> Ground {
  var found = Ground {}
  for (area, ground) in patches {
    if includes(found, ground) { continue }

    // The 10 microns keep this model's own rounding from leaving out ground that only just touches.
    if model_distance(leg, start, end, area) <= reach + 1e-5 { found = found.merged(ground) }
  }

  found
}

pub fn model_length(leg: Track) -> F64 { (leg.to.x - leg.from.x).hypot(leg.to.y - leg.from.y) }

// The distance to a rectangle falls and then rises along a line, so this closes in on its minimum.
pub fn model_distance(leg: Track, start: F64, end: F64, area: Area) -> F64 {
  var low = start, high = end
  while high - low > 1e-6 {
    third = (high - low) / 3.0
    if distance_after(leg, low + third, area) < distance_after(leg, high - third, area) {
      high -= third
    } else {
      low += third
    }
  }

  min(distance_after(leg, low, area), distance_after(leg, high, area))
}

fn distance_after(leg: Track, flown: F64, area: Area) -> F64 {
  heading = (leg.to.x - leg.from.x).atan2(leg.to.y - leg.from.y)
  x = leg.from.x + flown * heading.sin()
  y = leg.from.y + flown * heading.cos()
  (x - x.clamp(F64(area.west), F64(area.east))).hypot(y - y.clamp(F64(area.south), F64(area.north)))
}
