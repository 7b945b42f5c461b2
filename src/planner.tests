import ./charts { Chart }
import ./fixtures { Sketch }
import ./tracks { Point }

// 64 by 64 cells of 10 m, no two alike.
fn slope() -> Tile {
  Sketch {
    rows: List.filled_by(64, row => List.filled_by(64, column => i16(64 * row + column))),
  }.tile()
}

// Flies along the southern row of the slope, with the row beside it in the corridor too.
fn along_the_south(budget: Int, detail: Int = 1) -> Request {
  Request { tracks: [Track { from: Point(5, 5), to: Point(635, 5) }], reach: 10.0, detail, budget }
}

// Returns the widths of the blocks on the slope's west edge, from south to north.
fn block_widths(request: Request) -> List<Int> {
  tile = slope()
  chart = Chart([tile], tile.area, choose_splits([tile], tile.area, request))
  blocks = chart.nodes.filter(node => not node.is_split() and node.area.west == 0)
  blocks.sorted_by(node => node.area.south).map(node => node.area.width())
}

test "the bounds line up with the finest tile" {
  coarse = Sketch { west: -95, south: -95, spacing: 90, rows: [[1]] }.tile()
  fine = Sketch { west: 3, south: 5, rows: [[1, 2]] }.tile()
  expect bounds_around([coarse, fine]) == Area { west: -97, south: -95, east: 63, north: 65 }
  expect bounds_around([coarse]) == coarse.area
}

test "the corridor keeps its cells, or the budget is refused" {
  // That takes 1 + 2 + 4 + 8 + 16 + 32 splits.
  expect block_widths(along_the_south(472)) == [10, 10, 20, 40, 80, 160, 320]
  expect block_widths(along_the_south(each(0, 471))) fails OverBudget { needed: 472 }
}

test "asking for less detail takes less room" {
  expect block_widths(along_the_south(136, detail: 40)) == [40, 40, 80, 160, 320]
}

test "spare bytes go to the ground nearest the route" {
  // There are 62 blocks outside the corridor. The 32 that are beside it are split first.
  expect block_widths(along_the_south(696)) == [10, 10, 10, 10, 40, 80, 160, 320]
  expect block_widths(along_the_south(908)) == [10, 10, 10, 10, 20, 20, 40, 40, 80, 80, 160, 160]
  expect block_widths(along_the_south(each(1000, 2000, 4000))).is_sorted()
}

test "a large budget keeps every cell, and splits none of them" {
  expect block_widths(along_the_south(Int.max_value())) == List.filled(64, 10)
}
