import ./charts { Chart }
import ./fixtures { Sketch }
import ./tracks { Point }

// 64 by 64 cells of 10 m, no two alike.
fn slope() -> Tile {
  Sketch {
    rows: List.filled_by(64, row => List.filled_by(64, column => i16(64 * row + column))),
  }.tile()
}

// Flies along the southern row of the slope, with the row beside it in the corridor too.
fn along_the_south(budget: Int, detail: Int = 1) -> Request {
  Request { tracks: [Track { from: Point(5, 5), to: Point(635, 5) }], reach: 10.0, detail, budget }
}

// Returns the widths of the blocks on the slope's west edge, from south to north.
fn block_widths(request: Request) -> List<Int> {
  tile = slope()
  corridors = Corridors(request.tracks, request.strips, request.reach, request.detail)
  splits = choose_splits([tile], tile.area, corridors, request.tolerance, request.budget)
  chart = Chart([tile], tile.area, splits)
  blocks = chart.nodes.filter(node => not node.is_split() and node.area.west == 0)
  blocks.sorted_by(node => node.area.south).map(node => node.area.width())
}

test "the bounds line up with the finest tile" {
  coarse = Sketch { west: -95, south: -95, spacing: 90, rows: [[1]] }.tile()
  fine = Sketch { west: 3, south: 5, rows: [[1, 2]] }.tile()
  expect grid_tile([coarse, fine], along_the_south(0)).area == fine.area
  expect bounds_around([coarse, fine], fine) == Area { west: -97, south: -95, east: 63, north: 65 }
  expect bounds_around([coarse], coarse) == coarse.area
}

// Whether a 1 m tile at (x, y) sets the grid, in place of a 600 m tile at the start of the leg.
fn sets_the_grid(x: Int, y: Int, from: (Int, Int), to: (Int, Int), reach: F64) -> Bool {
  coarse = Sketch { west: from.0, south: from.1, spacing: 600, rows: [[1]] }.tile()
  fine = Sketch { west: x, south: y, spacing: 1, rows: [[2]] }.tile()
  leg = Track { from: Point(from.0, from.1), to: Point(to.0, to.1) }
  grid_tile([coarse, fine], Request { tracks: [leg], reach, detail: 1, budget: 0 }).spacing == 1
}

test "a tile at exactly the limit isn't distant, and one that's barely beyond it is" {
  at = each(0, -99_000_000, 77_777_777)
  expect sets_the_grid(at + 1200, at, (at - 900, at), (at, at), 0.0)
  expect not sets_the_grid(at + 1200, at + 1, (at - 900, at), (at, at), 0.0)

  // This corner is 2,126 m abeam of a slanting leg.
  from = (at, at + 40_000)
  to = (at + 30_000, at)
  expect sets_the_grid(at + 4_000, at + 38_210, from, to, 926.0)
  expect not sets_the_grid(at + 4_001, at + 38_209, from, to, 926.0)
}

test "the corridor keeps its cells, or the budget is refused" {
  // That takes 1 + 2 + 4 + 8 + 16 + 32 splits.
  expect block_widths(along_the_south(472)) == [10, 10, 20, 40, 80, 160, 320]
  expect block_widths(along_the_south(each(0, 471))) fails OverBudget { needed: 472 }
}

test "asking for less detail takes less room" {
  expect block_widths(along_the_south(136, detail: 40)) == [40, 40, 80, 160, 320]
}

test "spare bytes go to the ground nearest the route" {
  // There are 62 blocks outside the corridor. The 32 that are beside it are split first.
  expect block_widths(along_the_south(696)) == [10, 10, 10, 10, 40, 80, 160, 320]
  expect block_widths(along_the_south(908)) == [10, 10, 10, 10, 20, 20, 40, 40, 80, 80, 160, 160]
  expect block_widths(along_the_south(each(1000, 2000, 4000))).is_sorted()
}

test "a large budget keeps every cell, and splits none of them" {
  expect block_widths(along_the_south(Int.max_value())) == List.filled(64, 10)
}

test "a square that touches a strip's circle keeps its heights, and one just beyond doesn't" {
  at = each(0, -99_000_000, 77_777_777)
  tile = Sketch { west: at, south: at, rows: [[1, 2], [3, 4]] }.tile()

  // The last is half a millimeter beyond the circle.
  for (x, y, split_count) in [(5, 5, 1), (-926, 0, 1), (946, 20, 1), (-927, 0, 0), (-926, -1, 0)] {
    strip = Point(at + x, at + y)
    leg = Track { from: strip, to: Point(at, at) }
    corridors = Corridors([leg], [strip], reach: 926.0, detail: 1)
    expect choose_splits([tile], tile.area, corridors, tolerance: 3, budget: 99).size == split_count
  }
}
