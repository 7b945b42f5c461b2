// What a set of tiles says about an area. They may overlap, leave gaps and differ in spacing.
import ./areas { Area, Quadrant }
import ./heights { Ground }
import ./tiles { Tile }

// The two safety rules, for one point. `ground` is no lower than any tile's height there, and it's
// incomplete if any tile has a hole there, or if no tile covers the point.
pub spec fn is_safe_at(ground: Ground, sources: [Tile], x: Int, y: Int) -> Bool {
  (every tile in sources { tile.is_respected_by(ground, x, y) })
    and (ground.is_incomplete or any tile in sources { tile.area.contains(x, y) })
}

pub spec fn is_safe_in(ground: Ground, sources: [Tile], area: Area) -> Bool {
  every x: Int, y: Int {
    if area.contains(x, y) { is_safe_at(ground, sources, x, y) }
  }
}

// A square, and the positions of the tiles that overlap it. Most small squares are under the same
// few tiles as the square that they're in, and share its list.
pub data Site { area: Area, nearby: Frozen<List<u32>> }

pub spec fn Site.misses_no_tile(self, sources: [Tile]) -> Bool {
  every i, tile in sources {
    if tile.area.overlaps(@area) {
      any listed in @nearby.value { listed == i }
    }
  }
}

// So the work on a square depends on the tiles that are there, and not on the rest or their order.
spec fn Site.has_no_stray_tile(self, sources: [Tile]) -> Bool {
  every i in @nearby.value { i < sources.size and sources[i].area.overlaps(@area) }
}

pub fn Site.new(sources: [Tile], area: Area) -> Site {
  claim result.area == area
  claim result.misses_no_tile(sources) and result.has_no_stray_tile(sources)

  all_tiles = List.filled_by(sources.size, i => u32(i))
  Site { area, nearby: Frozen.of(all_tiles) }.narrowed(sources, area)
}

pub fn Site.quarters(self, sources: [Tile]) -> [Site; 4] {
  [@quarter(sources, 0), @quarter(sources, 1), @quarter(sources, 2), @quarter(sources, 3)]
}

fn Site.quarter(self, sources: [Tile], quadrant: Quadrant) -> Site {
  claim result.area == @area.quarter(quadrant)
  claim if @misses_no_tile(sources) { result.misses_no_tile(sources) }
  claim result.has_no_stray_tile(sources)

  @narrowed(sources, @area.quarter(quadrant))
}

inline fn Site.narrowed(self, sources: [Tile], area: Area) -> Site {
  if @nearby.all(i => sources[i].area.overlaps(area)) { return Site { area, nearby: @nearby } }
  Site { area, nearby: Frozen.of(@nearby.filter(i => sources[i].area.overlaps(area))) }
}

// Finds the highest point, and whether any of the ground is unmeasured.
pub fn Site.ground(self, sources: [Tile]) -> Ground {
  claim if @misses_no_tile(sources) { is_safe_in(result, sources, @area) }

  var ground = Ground { is_incomplete: not is_covered(sources, @nearby.value, @area) }
  for i in @nearby.value { ground = ground.merged(sources[i].ground_in(@area)) }
  ground
}

fn is_covered(sources: [Tile], candidates: [u32], area: Area) -> Bool {
  claim if result {
    every x: Int, y: Int {
      if area.contains(x, y) {
        any tile in sources { tile.area.contains(x, y) }
      }
    }
  }

  if area.is_empty() { return true }
  first = candidates.find_where(i => sources[i].area.overlaps(area)) else return false

  done = area.intersection(sources[candidates[first]].area)
  if done == area { return true }

  // The later tiles have to cover what this one leaves on each side.
  later = candidates[first + 1..]
  is_covered(sources, later, Area { ..area, east: done.west })
    and is_covered(sources, later, Area { ..area, west: done.east })
    and is_covered(sources, later, Area { ..done, south: area.south, north: done.south })
    and is_covered(sources, later, Area { ..done, south: done.north, north: area.north })
}

// Whether a chart with an unlimited budget splits it, if no block of `detail` meters is split.
pub fn Site.is_split_in_finest(self, sources: [Tile], detail: Int) -> Bool {
  @area.width() > detail and @has_finer_detail(sources)
}

// Whether smaller blocks could show more than this square does. They can't if its tiles have no
// smaller cells, or if it's all alike, as a lake or a large hole is.
fn Site.has_finer_detail(self, sources: [Tile]) -> Bool {
  var has_tile_edge = false
  for i in @nearby.value {
    tile = sources[i]
    if tile.spacing >= @area.width() { continue }
    if not tile.is_all_alike_in(@area) { return true }
    if not tile.area.encloses(@area) { has_tile_edge = true }
  }

  if not has_tile_edge { return false }

  // Each of those is all alike, but where one ends, a gap or another tile may show, however coarse.
  whole = @ground(sources)
  @nearby.any(i => sources[i].ground_in(@area) != whole)
}
