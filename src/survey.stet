// What a set of tiles says about an area. They may overlap, leave gaps and differ in spacing.
import ./areas { Area, Quadrant }
import ./heights { Ground }
import ./tiles { Tile }

// The two safety rules, for one point. `ground` is no lower than any tile's height there, and it's
// incomplete if any tile has a hole there, or if no tile covers the point.
pub spec fn is_safe_at(ground: Ground, sources: [Tile], x: Int, y: Int) -> Bool {
  (every tile in sources { tile.is_respected_by(ground, x, y) })
    and (ground.is_incomplete or any tile in sources { tile.area.contains(x, y) })
}

pub spec fn is_safe_in(ground: Ground, sources: [Tile], area: Area) -> Bool {
  every x: Int, y: Int {
    if area.contains(x, y) { is_safe_at(ground, sources, x, y) }
  }
}

// Finds the area's highest point, and whether any of it is unmeasured.
pub fn ground_in(sources: [Tile], area: Area) -> Ground {
  claim is_safe_in(result, sources, area)

  var ground = Ground { is_incomplete: not is_covered(sources, area) }
  for tile in sources { ground = ground.merged(tile.ground_in(area)) }
  ground
}

fn is_covered(sources: [Tile], area: Area) -> Bool {
  claim if result {
    every x: Int, y: Int {
      if area.contains(x, y) {
        any tile in sources { tile.area.contains(x, y) }
      }
    }
  }

  if area.is_empty() { return true }
  first = sources.find_where(tile => tile.area.overlaps(area)) else return false

  // The later tiles have to cover what this one leaves on each side.
  done = area.intersection(sources[first].area)
  later = sources[first + 1..]
  is_covered(later, Area { ..area, east: done.west })
    and is_covered(later, Area { ..area, west: done.east })
    and is_covered(later, Area { ..done, south: area.south, north: done.south })
    and is_covered(later, Area { ..done, south: done.north, north: area.north })
}

// Whether smaller blocks could show more than this square does. They can't if its tiles have no
// smaller cells, or if it's all alike, as a lake or a large hole is.
pub fn has_finer_detail(sources: [Tile], square: Area) -> Bool {
  var has_tile_edge = false
  for tile in sources {
    has_smaller_cells = tile.area.overlaps(square) and tile.spacing < square.width()
    if not has_smaller_cells { continue }
    if not tile.is_level_in(square) { return true }
    if not tile.area.encloses(square) { has_tile_edge = true }
  }

  if not has_tile_edge { return false }

  // Those tiles are level, but where one ends, a gap or any other tile may show, however coarse.
  whole = ground_in(sources, square)
  sources.any(tile => tile.area.overlaps(square) and tile.ground_in(square) != whole)
}

// A square, and a run of the tiles that includes all those that overlap it. Most small squares are
// inside one tile, so this saves searching all the tiles for each of them.
pub data Site { area: Area, first_tile: u32, end_tile: u32 }

pub spec fn Site.misses_no_tile(self, sources: [Tile]) -> Bool {
  @first_tile <= @end_tile <= sources.size and every i, tile in sources {
    if tile.area.overlaps(@area) { @first_tile <= i < @end_tile }
  }
}

pub fn Site.new(sources: [Tile], area: Area) -> Site {
  Site { area, first_tile: 0, end_tile: u32(sources.size) }
}

pub fn Site.tiles(self, sources: [Tile]) -> [Tile] { sources[@first_tile..@end_tile] }

pub fn Site.ground(self, sources: [Tile]) -> Ground {
  proved require @misses_no_tile(sources)
  claim is_safe_in(result, sources, @area)

  ground_in(@tiles(sources), @area)
}

// Whether a chart with an unlimited budget splits it, if no block of `detail` meters is split.
pub fn Site.is_split_in_finest(self, sources: [Tile], detail: Int) -> Bool {
  @area.width() > detail and has_finer_detail(@tiles(sources), @area)
}

pub fn Site.quarters(self, sources: [Tile]) -> [Site; 4] {
  [@quarter(sources, 0), @quarter(sources, 1), @quarter(sources, 2), @quarter(sources, 3)]
}

fn Site.quarter(self, sources: [Tile], quadrant: Quadrant) -> Site {
  claim result.area == @area.quarter(quadrant)
  claim if @misses_no_tile(sources) { result.misses_no_tile(sources) }

  // So the work on a square depends on the tiles that are there, and not on the rest or their
  // order.
  claim every tile in result.tiles(sources) { tile.area.overlaps(result.area) }

  area = @area.quarter(quadrant)
  var first_tile = @first_tile, end_tile = @end_tile
  while first_tile < end_tile and not sources[first_tile].area.overlaps(area) { first_tile += 1 }
  while first_tile < end_tile and not sources[end_tile - 1].area.overlaps(area) { end_tile -= 1 }
  Site { area, first_tile, end_tile }
}
