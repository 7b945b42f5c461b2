import sim

const square = Area { west: 0, south: 0, east: 10, north: 10 }

fn track(from_x: Int, from_y: Int, to_x: Int, to_y: Int) -> Track {
  Track { from: Point(from_x, from_y), to: Point(to_x, to_y) }
}

test "a track may cross an area, lie inside it or graze a corner" {
  expect track(-5, 5, 15, 6).distance_to(square) == 0.0
  expect track(4, 4, 5, 5).distance_to(square) == 0.0
  expect track(0, 20, 20, 0).distance_to(square) == 0.0
}

test "a track may pass an area, stop short of it or go nowhere" {
  expect track(-5, 13, 15, 13).distance_to(square) == 3.0
  expect track(5, 30, 5, 12).distance_to(square) == 2.0
  expect track(13, 14, 13, 14).distance_to(square) == 5.0
}

test "a corridor leaves an area as soon as it reaches an edge" {
  expect not track(3, 5, 6, 5).corridor_leaves(square, 2.9)
  expect track(3, 5, 6, 5).corridor_leaves(square, 3.0)
  expect track(5, 5, 5, 50).corridor_leaves(square, 0.0)
}

test "the distance matches a walk along the track" (from_x: i8, from_y: i8, to_x: i8, to_y: i8) {
  var nearest = F64.infinity()
  for step in 0..=2000 {
    x = F64(from_x) + F64((Int(to_x) - from_x) * step) / 2000.0
    y = F64(from_y) + F64((Int(to_y) - from_y) * step) / 2000.0
    nearest = min(nearest, max((x - 5.0).abs() - 5.0, 0.0).hypot(max((y - 5.0).abs() - 5.0, 0.0)))
  }

  // No track here is longer than 361 m, so the walk comes within 0.1 m of every point on it.
  expect (track(from_x, from_y, to_x, to_y).distance_to(square) - nearest).abs() < 0.1
}

// From 0 to about 2^bits, with every magnitude as likely as the next.
fn any_size(bits: Int) -> Int { Sim.below(1 << Sim.below(bits + 1)) }

fn any_fraction() -> F64 { sim.one_of([0.0, 1.0, F64(Sim.below(1000)) / 1000.0]) }

fn any_coordinate_near(origin: Int) -> Int {
  (origin + sim.one_of([-1, 1]) * any_size(28)).clamp(-areas.max_coordinate, areas.max_coordinate)
}

// This is the link that the proofs leave out, from true distances to `takes_in`.
test "a corridor takes in every point within its reach, whatever area is around that" (_seed: u64) {
  for _ in 0..300 {
    origin = sim.one_of([0, -areas.max_coordinate, areas.max_coordinate])
    (from_x, from_y) = (any_coordinate_near(origin), any_coordinate_near(-origin))
    leg = track(from_x, from_y, any_coordinate_near(from_x), any_coordinate_near(from_y))
    part = Track { from: leg.point_at(any_fraction()), to: leg.point_at(any_fraction()) }
    reach = F64(any_size(24)) * sim.one_of([1.0, 18.52])

    above = part.point_at(any_fraction())
    offset = reach * any_fraction()
    abeam = (leg.to.y - leg.from.y).atan2(leg.from.x - leg.to.x)
    bearing = sim.one_of([0.0, abeam]) + F64(sim.one_of([1, 90]) * Sim.below(360)).to_radians()
    x = i32((above.x + offset * bearing.sin()).floor().to_int() else never)
    y = i32((above.y + offset * bearing.cos()).floor().to_int() else never)

    around = Area {
      west: x - i32(any_size(29)),
      south: y - i32(any_size(29)),
      east: x + 1 + i32(any_size(29)),
      north: y + 1 + i32(any_size(29)),
    }

    // The point is hardest to find when it's in a corner.
    for area in [
      around,
      Area { ..around, west: x, south: y },
      Area { ..around, west: x, north: y + 1 },
      Area { ..around, east: x + 1, south: y },
      Area { ..around, east: x + 1, north: y + 1 },
    ] {
      expect is_in_corridor(part.distance_to(area), reach)
    }

    for area in [
      Area { ..around, west: x + 1 },
      Area { ..around, east: x },
      Area { ..around, south: y + 1 },
      Area { ..around, north: y },
    ] {
      expect part.corridor_leaves(area, reach)
    }
  }
}
