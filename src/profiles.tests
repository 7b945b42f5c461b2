import sim
import ./areas { Area }
import ./cutter
import ./fixtures { Sketch, includes, model_ground, random_sketches, square_at }
import ./flights { model_corridor, model_length, random_region }
import ./planner { Request }
import ./tracks { Point }
import ./tiles

fn fly(sketches: [Sketch], track: Track, reach: F64, step: F64, detail: Int = 1) -> List<Stretch> {
  request = Request { tracks: [track], reach, detail, budget: 100_000 }
  profile(cutter.cut(sketches.map(sketch => sketch.tile()), request).chart, track, reach, step)
}

const valley = Sketch {
  spacing: 1000,
  rows: [[90, 90, 90, 95], [1, 2, tiles.hole, 4], [80, 80, 80, 80]],
}

const up_the_valley = Track { from: Point(700, 1500), to: Point(3300, 1500) }

test "each stretch has the highest ground on it, and the last may be short" {
  expect fly([valley], up_the_valley, 0.0, 1200.0) == [
    Stretch { start: 0.0, end: 1200.0, ground: Ground { top: 2 } },
    Stretch { start: 1200.0, end: 2400.0, ground: Ground { top: 4, is_incomplete: true } },
    Stretch { start: 2400.0, end: 2600.0, ground: Ground { top: 4 } },
  ]
}

test "a last stretch that would show no length is part of the one before" {
  expect fly([valley], up_the_valley, 0.0, 1299.0) == [
    Stretch { start: 0.0, end: 1299.0, ground: Ground { top: 2 } },
    Stretch { start: 1299.0, end: 2600.0, ground: Ground { top: 4, is_incomplete: true } },
  ]
}

test "a corridor that just reaches the valley's walls includes them" {
  expect fly([valley], up_the_valley, 499.99, 10_000.0)[0].ground.top == 4
  expect fly([valley], up_the_valley, 500.0, 10_000.0)[0].ground.top == 95
}

test "a small tile's peak doesn't fill the coarse cell that it stands in" {
  plain = Sketch { spacing: 2000, rows: [[100, 100], [100, 100]] }
  spire = Sketch { west: 1200, south: 1200, rows: [[9000]] }
  far_from_it = Track { from: Point(100, 100), to: Point(1000, 100) }
  expect fly([plain, spire], far_from_it, 20.0, 1000.0)[0].ground == Ground { top: 100 }
}

test "a leg that goes nowhere has one stretch" {
  expect fly([valley], Track { from: Point(500, 1500), to: Point(500, 1500) }, 0.0, 1000.0)
    == [Stretch { start: 0.0, end: 0.0, ground: Ground { top: 1 } }]
}

test "ground beyond the chart is unmeasured" {
  stretches = fly([valley], Track { from: Point(3500, 1500), to: Point(5500, 1500) }, 0.0, 1000.0)
  expect stretches.map(stretch => stretch.ground)
    == [Ground { top: 4, is_incomplete: true }, heights.unmeasured]
}

test "no stretch is lower, or better measured, than the tiles in its corridor" (seed: u64) {
  // At the second scale, even the shortest step shows a length, so few stretches are joined.
  scale = each(1, 20)
  sketches = random_sketches(seed).map(sketch => sketch.scaled(scale))
  from = Point((Sim.below(40) - 20) * scale, (Sim.below(40) - 20) * scale)
  heading = F64(Sim.below(360)).to_radians()
  length = F64(Sim.below(30) * scale)
  to = Point { x: from.x + length * heading.sin(), y: from.y + length * heading.cos() }
  reach = F64(Sim.below(5) * scale)
  (step, detail) = (F64((1 + Sim.below(9)) * scale), (1 + Sim.below(8)) * scale)

  for stretch in fly(sketches, Track { from, to }, reach, step, detail) {
    for tenth in 0..=10 {
      flown = stretch.start + (stretch.end - stretch.start) * F64(tenth) / 10.0
      for degrees in 0..360 by 30 {
        bearing = F64(degrees).to_radians()
        x = from.x + flown * heading.sin() + reach * bearing.sin()
        y = from.y + flown * heading.cos() + reach * bearing.cos()
        below = square_at(x.floor().to_int() else never, y.floor().to_int() else never, 1)
        expect includes(stretch.ground, model_ground(sketches, below))
      }
    }
  }
}

test "anywhere on the map, a stretch has all of its corridor, and no block outside it" (seed: u64) {
  region = random_region(seed)
  patches = region.patches()
  for _ in 0..4 {
    leg = Track { from: region.random_waypoint(), to: region.random_waypoint() }
    length = model_length(leg)
    reach = F64(region.random_reach())
    step = max((length / F64(1 + Sim.below(5))).round(), 1.0)
    detail = sim.one_of([1, 8 * region.scale])
    request = Request { tracks: [leg], reach, detail, budget: 100_000 }
    chart = cutter.cut(region.sketches.map(sketch => sketch.tile()), request).chart
    blocks = chart.nodes.filter_map(node => node.block.map(ground => (node.area, ground)))

    var flown = 0.0
    stretches = profile(chart, leg, reach, step)
    for i, Stretch { start, end, ground } in stretches {
      // Only the last may be over a step long, and then by too little to show.
      is_joined = i == stretches.size - 1 and hundredths(start + step) == hundredths(end)
      expect start == flown and (end - start <= step or is_joined)
      expect includes(ground, model_corridor(patches, leg, start, end, reach))

      most = model_corridor(blocks + beyond(chart.bounds()), leg, start, end, reach + 0.001)
      expect includes(most, ground)
      flown = end
    }

    expect (flown - length).abs() < 1e-6
  }
}

// A distance in the hundredths of a nautical mile that a row shows.
fn hundredths(meters: F64) -> F64 { (meters / 18.52).round() }

fn beyond(bounds: Area) -> List<(Area, Ground)> {
  far = i32.max_value()
  plane = Area { west: -far, south: -far, east: far, north: far }
  [
    Area { ..plane, east: bounds.west },
    Area { ..plane, west: bounds.east },
    Area { ..plane, north: bounds.south },
    Area { ..plane, south: bounds.north },
  ].map(side => (side, heights.unmeasured))
}
