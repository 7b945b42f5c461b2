// The proofs would accept a file that called everything high and incomplete. These tests show that
// it's exact, and that the detail is where it should be.
import random
import sim
import ./areas { Area }
import ./finest { blocks_in, finest_chart, gentle_sketches, model_is_level }
import ./fixtures { Sketch, includes, model_ground, random_sketches, read_blocks, square_at }
import ./flights { model_distance, model_length, random_region }
import ./heights { Ground }
import ./tracks { Point, Track }

fn random_request() -> Request {
  from = Point(Sim.below(60) - 30, Sim.below(60) - 30)
  to = Point(Sim.below(60) - 30, Sim.below(60) - 30)
  Request { tracks: [Track { from, to }], reach: F64(Sim.below(6)), detail: 1, budget: 0 }
}

// Returns the budget that a refusal asks for.
fn least_budget(sources: [Tile], request: Request) -> Int {
  _ = cut(sources, Request { ..request, budget: 0 }) catch refusal { return refusal.needed }
  panic("no file is empty")
}

test "each block is exactly its highest point, and is incomplete only if it should be" (
  seed: u64,
  spare: u8,
) {
  sketches = random_sketches(seed)
  sources = sketches.map(sketch => sketch.tile())
  var request = random_request()
  request.budget = least_budget(sources, request) + spare

  for (square, ground) in read_blocks(cut(sources, request).file) {
    expect ground == model_ground(sketches, square)
  }
}

test "a refusal names the least budget that works" (seed: u64) {
  sources = random_sketches(seed).map(sketch => sketch.tile())
  request = random_request()
  needed = least_budget(sources, request)

  expect cut(sources, Request { ..request, budget: needed }).file.size == needed
  expect cut(sources, Request { ..request, budget: needed - 1 }) fails OverBudget { .. }
}

test "in the corridor, a block is wider than a tile's cells only if they're all alike" (seed: u64) {
  sketches = random_sketches(seed)
  sources = sketches.map(sketch => sketch.tile())
  var request = random_request()
  request.tracks.append(random_request().tracks)
  request.budget = least_budget(sources, request)

  for (square, _) in read_blocks(cut(sources, request).file) {
    if request.tracks.all(track => track.distance_to(square) > request.reach) { continue }
    for i, tile in sources {
      if square.width() <= tile.spacing { continue }
      overlap = square.intersection(tile.area)
      whole = model_ground([sketches[i]], overlap)
      for x in overlap.west..overlap.east {
        for y in overlap.south..overlap.north {
          expect model_ground([sketches[i]], square_at(x, y, 1)) == whole
        }
      }
    }
  }
}

test "in the corridor, a peak or a hole spreads by less than one of its own cells" (seed: u64) {
  sketches = random_sketches(seed)
  sources = sketches.map(sketch => sketch.tile())

  // This corridor takes in all the tiles.
  var request = Request { ..random_request(), reach: 200.0 }
  request.budget = least_budget(sources, request)

  for (square, ground) in read_blocks(cut(sources, request).file) {
    for x in square.west..square.east {
      for y in square.south..square.north {
        expect includes(ground_within_a_cell(sketches, x, y), ground)
      }
    }
  }
}

// Merges all that may spread to a square meter: each cell that's less than its own width away, and
// any gap that's that near for every tile under it.
fn ground_within_a_cell(sketches: [Sketch], x: Int, y: Int) -> Ground {
  var found = Ground {}, spacings_here = List<Int>()
  for sketch in sketches {
    margin = sketch.spacing - 1
    cells = square_at(x - margin, y - margin, 1 + 2 * margin).intersection(sketch.area())
    found = found.merged(model_ground([sketch], cells))
    if sketch.area().overlaps(square_at(x, y, 1)) { spacings_here.push(sketch.spacing) }
  }

  least_margin = (spacings_here.min() else 1) - 1
  nearest = square_at(x - least_margin, y - least_margin, 1 + 2 * least_margin)
  found.merged(Ground { is_incomplete: model_ground(sketches, nearest).is_incomplete })
}

test "at any scale, every leg's whole corridor keeps its detail" (seed: u64) {
  region = random_region(seed)
  sources = region.sketches.map(sketch => sketch.tile())
  for _ in 0..10 {
    legs = List.filled_by(1 + Sim.below(4), _ => {
      Track { from: region.random_waypoint(), to: region.random_waypoint() }
    })

    var request = Request { tracks: legs, reach: F64(region.random_reach()), detail: 1, budget: 0 }
    request.budget = least_budget(sources, request)
    for (square, _) in read_blocks(cut(sources, request).file) {
      if not region.sketches.any(sketch => hides_detail(square, sketch)) { continue }
      expect legs.all(leg => model_distance(leg, 0.0, model_length(leg), square) > request.reach)
    }
  }
}

// Whether the square is wider than the tile's cells, and has two that differ.
fn hides_detail(square: Area, sketch: Sketch) -> Bool {
  var samples = Set<i16>()
  for row, row_samples in sketch.rows {
    south = sketch.south + row * sketch.spacing
    if not square.south - sketch.spacing < south < square.north { continue }
    for column, sample in row_samples {
      west = sketch.west + column * sketch.spacing
      if square.west - sketch.spacing < west < square.east { samples.add(sample) }
    }
  }

  square.width() > sketch.spacing and samples.size > 1
}

test "any tile that's far away adds at most one split for each doubling of the root" (seed: u64) {
  sketches = random_sketches(seed)
  start = Point(sketches[0].west, sketches[0].south)
  var request = random_request()
  request.tracks[0].from = start

  // It's to the northeast, so that the root keeps its corner.
  far = Sketch {
    ..random_sketches(seed +% 1)[0],
    west: 1000 + Sim.below(1_000_000),
    south: 1000 + Sim.below(1_000_000),
    spacing: 1 + Sim.below(sketches[0].spacing),
  }

  without = least_chart(sketches, request)
  with_far = least_chart(sketches + [far], request)
  added_splits = max(Int(with_far.split_count) - without.split_count, 0)
  expect without.bounds().width() << added_splits <= with_far.bounds().width()
}

test "a distant tile lends its height to a block that's as wide as the grid's cells" {
  valley = Sketch { spacing: 600, rows: [[1100, 1300]] }
  far = Sketch { west: 20_000, south: 20_000, spacing: 1, rows: [[9020]] }
  leg = Track { from: Point(300, 300), to: Point(900, 300) }
  request = Request { tracks: [leg], reach: 0.0, detail: 1, budget: Int.max_value() }
  expect read_blocks(cut([valley.tile(), far.tile()], request).file).has(
    (
      Area { west: 19_800, south: 19_800, east: 20_400, north: 20_400 },
      Ground { top: 9020, is_incomplete: true },
    )
  )
}

fn least_chart(sketches: [Sketch], request: Request) -> Chart {
  sources = sketches.map(sketch => sketch.tile())
  cut(sources, Request { ..request, budget: least_budget(sources, request) }).chart
}

// Returns the tiles that aren't distant, which NOTES.md says is measured to the micron.
fn model_nearby(sketches: [Sketch], request: Request) -> List<Sketch> {
  widest = sketches.map(sketch => sketch.spacing).max() else never
  sketches.filter(sketch => request.tracks.any(leg => {
    model_distance(leg, 0.0, model_length(leg), sketch.area())
      <= request.reach + F64(2 * widest) + 1e-6
  }))
}

test "with any budget, blocks are whole cells of the finest tile that isn't distant" (seed: u64) {
  region = random_region(seed)
  sources = region.sketches.map(sketch => sketch.tile())
  for _ in 0..10 {
    legs = List.filled_by(1 + Sim.below(2), _ => {
      from = region.random_waypoint()
      Track { from, to: sim.one_of([from, region.random_waypoint()]) }
    })

    reach = F64(region.random_reach())
    request = Request { tracks: legs, reach, detail: 1, budget: Int.max_value() }
    var candidates = model_nearby(region.sketches, request)
    if candidates.is_empty() { candidates = region.sketches }
    finest = candidates.sorted_by(sketch => (sketch.spacing, sketch.west, sketch.south))[0]

    for (square, _) in read_blocks(cut(sources, request).file) {
      for edge in [square.west, square.east] { expect (edge - finest.west) % finest.spacing == 0 }
      for edge in [square.south, square.north] {
        expect (edge - finest.south) % finest.spacing == 0
      }

      expect square.width() == finest.spacing
        or not region.sketches.any(sketch => hides_detail(square, sketch))
    }
  }
}

test "a distant tile's peaks and holes never spread into a corridor" (seed: u64) {
  sketches = random_sketches(seed)
  for _ in 0..10 {
    request = random_request()
    nearby = model_nearby(sketches, request)
    for node in least_chart(sketches, request).nodes {
      ground = node.block else continue
      if request.tracks[0].distance_to(node.area) > request.reach { continue }

      expect includes(model_ground(nearby, node.area), ground)
    }
  }
}

// ## Tolerances

fn any_sources(seed: u64) -> List<Tile> {
  sketches = if Sim.below(4) == 0 { random_sketches(seed) } else { gentle_sketches(seed) }
  sketches.map(sketch => sketch.tile())
}

// A route that's mostly over those tiles.
fn tolerant_request() -> Request {
  waypoints = List.filled_by(2 + Sim.below(2), _ => Point(Sim.below(30) - 8, Sim.below(30) - 8))
  Request {
    tracks: List.filled_by(waypoints.size - 1, i => Track {
      from: waypoints[i],
      to: waypoints[i + 1],
    }),
    reach: F64(Sim.below(6)),
    detail: sim.one_of([1, 1, 2, 5]),
    budget: 0,
    tolerance: sim.one_of([0, 21, Sim.below(60), 31_999, 32_000]),
    strips: waypoints.filter(_ => Sim.below(4) == 1),
  }
}

fn model_is_within(reach: F64, legs: [Track], area: Area) -> Bool {
  legs.any(leg => model_distance(leg, 0.0, model_length(leg), area) <= reach)
}

// NOTES.md says that a corridor is measured to the millimeter, and a strip's circle to the micron.
fn model_is_in_corridor(request: Request, area: Area) -> Bool {
  model_is_within(request.reach + 1e-3, request.tracks, area)
}

fn model_tolerance(request: Request, area: Area) -> Int {
  landings = request.strips.map(strip => Track { from: strip, to: strip })
  is_at_a_strip = model_is_within(request.reach + 1e-6, landings, area)
  if is_at_a_strip { 0 } else { request.tolerance else never }
}

fn split_squares(chart: Chart) -> Set<Area> {
  Set.of(chart.nodes.filter(node => node.is_split()).map(node => node.area))
}

test "the squares that aren't level are split: those in a corridor, and then the rest" (seed: u64) {
  sources = any_sources(seed)
  request = tolerant_request()
  finest = finest_chart(sources, request)
  uneven = split_squares(finest).filter(square => {
    not model_is_level(blocks_in(finest, square), model_tolerance(request, square))
  })

  needed = uneven.filter(square => model_is_in_corridor(request, square))
  expect least_budget(sources, request) == chart_file.size_for(needed.size)
  for count in [needed.size, (needed.size + uneven.size) / 2, uneven.size, uneven.size + 1000] {
    budget = chart_file.size_for(count)
    splits = split_squares(cut(sources, Request { ..request, budget }).chart)
    expect splits.has_all(needed) and uneven.has_all(splits)
    expect splits.size == min(count, uneven.size)
  }
}

test "in a corridor, a tolerance only raises heights, by at most itself and never at a strip" (
  seed: u64,
  spare: u8,
) {
  sources = any_sources(seed)
  var request = tolerant_request()
  request.budget = least_budget(sources, request) + sim.one_of([0, Int(spare)])
  blocks = read_blocks(cut(sources, request).file)

  for node in finest_chart(sources, request).nodes {
    truth = node.block else continue
    if not model_is_in_corridor(request, node.area) { continue }

    (_, stored) = blocks.first_where(((square, _)) => square.encloses(node.area)) else never
    expect stored.is_incomplete == truth.is_incomplete
    expect (stored.top is none) == (truth.top is none)
    raised = Int(stored.top else 0) - (truth.top else 0)
    expect 0 <= raised <= model_tolerance(request, node.area)
  }
}

test "a fit is the cut with the least tolerance that fits, or is refused as the most is" (
  seed: u64,
) {
  sources = any_sources(seed)
  request = Request { ..tolerant_request(), tolerance: sim.one_of([none, none, Sim.below(60)]) }
  most = request.tolerance else 32_000
  smallest = least_budget(sources, Request { ..request, tolerance: most })
  largest = least_budget(sources, Request { ..request, tolerance: 0 })
  expect least_budget(sources, Request { ..request, should_fit: true }) == smallest

  for budget in [smallest, smallest + Sim.below(largest - smallest + 1), largest, largest + 50] {
    fitted = cut(sources, Request { ..request, budget, should_fit: true })
    feet = fitted.tolerance else panic("a fit has a tolerance")
    expect feet <= most
    expect fitted.file == cut(sources, Request { ..request, budget, tolerance: feet }).file
    expect feet == 0 or least_budget(sources, Request { ..request, tolerance: feet - 1 }) > budget
  }
}

// ## The tiles' order

test "neither the tiles' order nor a repeat changes the chart, with or without a tolerance or a fit" (
  seed: u64,
  spare: u8,
) {
  var tolerant = tolerant_request()
  tolerant.tolerance = sim.one_of([tolerant.tolerance, none])
  tolerant.should_fit = Sim.below(2) == 1

  var rng = random.new(seed)
  for (sources, asked) in [
    (random_sketches(seed).map(sketch => sketch.tile()), random_request()),
    (any_sources(seed) + any_sources(seed +% 1), tolerant),
  ] {
    request = Request { ..asked, budget: least_budget(sources, asked) + spare }
    var shuffled = sources + sources.filter(_ => Sim.below(3) == 1)
    rng.shuffle(edit shuffled)

    file = cut(sources, request).file
    expect cut(sources.reversed(), request).file == file and cut(shuffled, request).file == file
  }
}
