const square = Area { west: 0, south: 0, east: 10, north: 10 }

fn track(from_x: Int, from_y: Int, to_x: Int, to_y: Int) -> Track {
  Track { from: Point(from_x, from_y), to: Point(to_x, to_y) }
}

test "a track may cross an area, lie inside it or graze a corner" {
  expect track(-5, 5, 15, 6).distance_to(square) == 0.0
  expect track(4, 4, 5, 5).distance_to(square) == 0.0
  expect track(0, 20, 20, 0).distance_to(square) == 0.0
}

test "a track may pass an area, stop short of it or go nowhere" {
  expect track(-5, 13, 15, 13).distance_to(square) == 3.0
  expect track(5, 30, 5, 12).distance_to(square) == 2.0
  expect track(13, 14, 13, 14).distance_to(square) == 5.0
}

test "a corridor leaves an area as soon as it reaches an edge" {
  expect not track(3, 5, 6, 5).corridor_leaves(square, 2.9)
  expect track(3, 5, 6, 5).corridor_leaves(square, 3.0)
  expect track(5, 5, 5, 50).corridor_leaves(square, 0.0)
}

test "the distance matches a walk along the track" (from_x: i8, from_y: i8, to_x: i8, to_y: i8) {
  var nearest = F64.infinity()
  for step in 0..=2000 {
    x = F64(from_x) + F64((Int(to_x) - from_x) * step) / 2000.0
    y = F64(from_y) + F64((Int(to_y) - from_y) * step) / 2000.0
    nearest = min(nearest, max((x - 5.0).abs() - 5.0, 0.0).hypot(max((y - 5.0).abs() - 5.0, 0.0)))
  }

  // No track here is longer than 361 m, so the walk comes within 0.1 m of every point on it.
  expect (track(from_x, from_y, to_x, to_y).distance_to(square) - nearest).abs() < 0.1
}

test "skipping distant tracks doesn't change which is nearest" (ends: List<(i8, i8, i8, i8)>) {
  legs = ends.map(end => track(end.0, end.1, end.2, end.3))
  var nearest = F64.infinity()
  for leg in legs { nearest = min(nearest, leg.distance_to(square)) }
  expect nearest_distance(legs, square) == nearest
}
