import sim
import ./finest { blocks_in, finest_chart, gentle_sketches, model_is_level }
import ./fixtures { Sketch, random_sketches }
import ./planner { Request }
import ./tracks { Point, Track }

// Returns the least tolerance at which the first tile's square is level.
fn spread_of(sketches: [Sketch], detail: Int = 1) -> Int? {
  sources = sketches.map(sketch => sketch.tile())
  site = Site(sources, sources[0].area)
  [0, 1, 2, 3, 4, 5, max_tolerance].first_where(feet => is_level(site, sources, detail, feet))
}

test "a square is level if its blocks' stored feet are within the tolerance" {
  expect spread_of([Sketch { rows: [[7, 9], [8, 10]] }]) == 3
  expect spread_of([Sketch { rows: [[-2000, 0], [0, 30_000]] }]) == 32_000

  // These are stored as 1, 1, 1 and 1 ft, and then as 1, 1, 1 and 2.
  expect spread_of([Sketch { unit: :decimeters, rows: [[1, 2], [3, 3]] }]) == 0
  expect spread_of([Sketch { unit: :decimeters, rows: [[3, 3], [3, 4]] }]) == 1
}

test "a low cell that the finest chart doesn't show doesn't count" {
  pitted = Sketch { rows: [[0, 7, 0, 8], [0, 0, 0, 0], [0, 9, 0, 9], [0, 0, 0, 0]] }
  expect spread_of([pitted], detail: 20) == 2
  expect spread_of([pitted, Sketch { spacing: 40, rows: [[5]] }]) == 4
}

test "blocks are level only if they're alike in being incomplete, and in having a height" {
  holed = Sketch { rows: [[5, 5], [5, tiles.hole]] }
  void = Sketch { spacing: 20, rows: [[tiles.hole]] }
  cover = Sketch { spacing: 20, rows: [[1]] }
  expect spread_of([holed]) is none
  expect spread_of([holed, cover]) is none
  expect spread_of([holed, void]) is none
  expect spread_of([holed, void, cover]) == 4
  expect spread_of([void]) == 0
}

test "no blocks at all are level, so a search can start from them" {
  expect no_blocks.spread() == 0
}

test "the search agrees with a look at every block of the finest chart" (seed: u64) {
  for sketches in [random_sketches(seed), gentle_sketches(seed)] {
    sources = sketches.map(sketch => sketch.tile())
    tracks = [Track { from: Point(0, 0), to: Point(1, 1) }]
    request = Request { tracks, reach: 200.0, detail: sim.one_of([1, 1, 2, 5]), budget: 0 }
    chart = finest_chart(sources, request)
    for node in chart.nodes {
      if not node.is_split() { continue }

      blocks = blocks_in(chart, node.area)
      tops = blocks.filter_map(block => block.top)
      spread = Int(tops.max() else 0) - (tops.min() else 0)
      for tolerance in [0, max(spread - 1, 0), spread, max_tolerance] {
        expect is_level(Site(sources, node.area), sources, request.detail, tolerance)
          == model_is_level(blocks, tolerance)
      }
    }
  }
}
