import ./fixtures { square_at }

test "skipping distant tracks doesn't change which is nearest" (
  first: (i8, i8, i8, i8),
  others: List<(i8, i8, i8, i8)>,
  west: i8,
  south: i8,
) {
  square = square_at(west, south, 10)
  legs = ([first] + others).map(end => Track { from: Point(end.0, end.1), to: Point(end.2, end.3) })
  var nearest = F64.infinity()
  for leg in legs { nearest = min(nearest, leg.distance_to(square)) }
  expect Bundle(legs).distance_to(square) == nearest
}
