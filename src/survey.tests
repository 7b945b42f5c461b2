import sim
import ./fixtures { Sketch, model_ground, random_sketches }

fn between(west: i32, east: i32) -> Area { Area { west, south: 0, east, north: 10 } }

fn ground_in(sources: [Tile], area: Area) -> Ground { Site(sources, area).ground(sources) }

fn has_finer_detail(sources: [Tile], square: Area) -> Bool {
  Site(sources, square).has_finer_detail(sources)
}

test "one meter of a cell counts, but touching its edge doesn't" {
  sources = [Sketch { rows: [[1, 900, tiles.hole]] }.tile()]
  expect ground_in(sources, between(0, 10)) == Ground { top: 1 }
  expect ground_in(sources, between(0, 11)) == Ground { top: 900 }
  expect ground_in(sources, between(19, 21)) == Ground { top: 900, is_incomplete: true }
  expect ground_in(sources, between(20, 30)) == heights.unmeasured
}

test "a gap of one meter between tiles is unmeasured ground" {
  gap = each(0, 1)
  sources = [Sketch { rows: [[1]] }.tile(), Sketch { west: 10 + gap, rows: [[2]] }.tile()]
  expect ground_in(sources, between(0, 20)) == Ground { top: 2, is_incomplete: gap == 1 }
}

test "overlapping tiles are compared in one unit" {
  sources = [Sketch { rows: [[300]] }.tile(), Sketch { unit: :meters, rows: [[100]] }.tile()]
  expect ground_in(sources, between(0, 10)) == Ground { top: 329 }
}

test "a hole stays incomplete under another tile" {
  sources = [Sketch { rows: [[tiles.hole]] }.tile(), Sketch { spacing: 90, rows: [[50]] }.tile()]
  expect ground_in(sources, between(0, 10)) == Ground { top: 50, is_incomplete: true }
}

test "matches a look at each square meter" (seed: u64) {
  sketches = random_sketches(seed)
  sources = sketches.map(sketch => sketch.tile())
  for _ in 0..20 {
    west = i32(Sim.below(40)) - 20
    south = i32(Sim.below(40)) - 20
    area = Area { west, south, east: west + i32(Sim.below(20)), north: south + i32(Sim.below(20)) }
    expect ground_in(sources, area) == model_ground(sketches, area)
  }
}

test "a square has finer detail only where small cells differ" {
  square = Area { west: 0, south: 0, east: 20, north: 20 }
  lake = Sketch { rows: [[5], [5]] }.tile()
  same_lake = Sketch { west: 10, rows: [[5], [5]] }.tile()
  shore = Sketch { west: 10, rows: [[6], [6]] }.tile()
  void = Sketch { rows: [[tiles.hole, tiles.hole], [tiles.hole, tiles.hole]] }.tile()
  coarse = Sketch { west: -10, spacing: 20, rows: [[1, 2]] }.tile()

  expect has_finer_detail([Sketch { rows: [[5, 5], [5, 6]] }.tile()], square)
  expect has_finer_detail([lake, shore], square)
  expect has_finer_detail([lake], square)
  expect not has_finer_detail([lake, same_lake], square)
  expect not has_finer_detail([void, coarse], square)
  expect not has_finer_detail([], square)
}
