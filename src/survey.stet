// What a set of tiles says about an area. They may overlap, leave gaps and differ in spacing.
import ./areas { Area }
import ./heights { Ground }
import ./tiles { Tile }

// The two safety rules, for one point. `ground` is no lower than any tile's height there, and it's
// incomplete if any tile has a hole there, or if no tile covers the point.
pub spec fn is_safe_at(ground: Ground, sources: [Tile], x: Int, y: Int) -> Bool {
  (every tile in sources { tile.is_respected_by(ground, x, y) })
    and (ground.is_incomplete or any tile in sources { tile.area.contains(x, y) })
}

pub spec fn is_safe_in(ground: Ground, sources: [Tile], area: Area) -> Bool {
  every x: Int, y: Int {
    if area.contains(x, y) { is_safe_at(ground, sources, x, y) }
  }
}

// Finds the area's highest point, and whether any of it is unmeasured.
pub fn ground_in(sources: [Tile], area: Area) -> Ground {
  claim is_safe_in(result, sources, area)

  var ground = Ground { is_incomplete: not is_covered(sources, area) }
  for tile in sources { ground = ground.merged(tile.ground_in(area)) }
  ground
}

fn is_covered(sources: [Tile], area: Area) -> Bool {
  claim if result {
    every x: Int, y: Int {
      if area.contains(x, y) {
        any tile in sources { tile.area.contains(x, y) }
      }
    }
  }

  if area.is_empty() { return true }
  first = sources.find_where(tile => tile.area.overlaps(area)) else return false

  // The later tiles have to cover what this one leaves on each side.
  done = area.intersection(sources[first].area)
  later = sources[first + 1..]
  is_covered(later, Area { ..area, east: done.west })
    and is_covered(later, Area { ..area, west: done.east })
    and is_covered(later, Area { ..done, south: area.south, north: done.south })
    and is_covered(later, Area { ..done, south: done.north, north: area.north })
}

// Whether smaller blocks could show more than this square does. They can't if its tiles have no
// smaller cells, or if it's all alike, as a lake or a large hole is.
pub fn has_finer_detail(sources: [Tile], square: Area) -> Bool {
  var has_tile_edge = false
  for tile in sources {
    if not has_smaller_cells(tile, square) { continue }
    if not tile.is_level_in(square) { return true }
    if not tile.area.encloses(square) { has_tile_edge = true }
  }

  if not has_tile_edge { return false }

  // Each tile is level, but the ground may still change where one of them ends.
  whole = ground_in(sources, square)
  sources.any(tile => has_smaller_cells(tile, square) and tile.ground_in(square) != whole)
}

fn has_smaller_cells(tile: Tile, square: Area) -> Bool {
  tile.area.overlaps(square) and tile.spacing < square.width()
}
