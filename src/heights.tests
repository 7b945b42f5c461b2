test "heights round up, above and below the sea" {
  expect Unit.meters.to_feet(6190) == 20_309  // 20,308.4
  expect Unit.meters.to_feet(-1) == -3        // -3.28
  expect Unit.decimeters.to_feet(1) == 1
  expect Unit.decimeters.to_feet(-1) == 0
}

test "a whole number of feet isn't raised" {
  expect Unit.meters.to_feet(381) == 1250
  expect Unit.decimeters.to_feet(-381) == -125
  expect Unit.feet.to_feet(4321) == 4321
}

test "a height that no land has is refused, and not clamped" {
  expect Unit.meters.to_feet(9144) == 30_000
  expect Unit.meters.to_feet(9145) is none
  expect Unit.feet.to_feet(-2000) == -2000
  expect Unit.feet.to_feet(-2001) is none
}

test "merging keeps the higher top and the mark" {
  low = Ground { top: -5 }
  high = Ground { top: 7 }
  expect low.merged(high) == high and high.merged(low) == high
  expect low.merged(unmeasured) == Ground { top: -5, is_incomplete: true }
  expect unmeasured.merged(low) == Ground { top: -5, is_incomplete: true }
}
