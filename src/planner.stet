// Decides where a chart gets detail. It chooses only the squares, and never their heights.
import ./areas { Area }
import ./chart_file
import ./survey
import ./tiles { Tile }
import ./tracks { Track }

pub data Request {
  tracks: List<Track>,
  reach: F64,   // how far the corridor extends from each track, in meters
  detail: Int,  // a block that's no wider than this many meters is fine enough
  budget: Int,  // in bytes
}

// The smallest file that has full detail in the corridors is larger than the budget.
pub data OverBudget { needed: Int }

// Returns a square around all the tiles. Halving it again and again arrives at the very cells of
// the finest tile, so that those needn't be blurred.
pub fn bounds_around(sources: [Tile]) -> Area {
  require not sources.is_empty()
  claim every tile in sources { result.encloses(tile.area) }

  // The position breaks ties, so that the order of the tiles doesn't matter.
  finest = sources.min_by(tile => (tile.spacing, tile.area.west, tile.area.south)) else never
  extent = extent_of(sources)
  west = extent.west - (Int(extent.west) - finest.area.west).floor_mod(finest.spacing)
  south = extent.south - (Int(extent.south) - finest.area.south).floor_mod(finest.spacing)

  var side: Int = finest.spacing
  while west + side < extent.east or south + side < extent.north { side *= 2 }
  Area { west: i32(west), south: i32(south), east: i32(west + side), north: i32(south + side) }
}

fn extent_of(sources: [Tile]) -> Area {
  require not sources.is_empty()
  claim every tile in sources { result.encloses(tile.area) }

  var extent = sources[0].area
  for tile in sources {
    extent.west = min(extent.west, tile.area.west)
    extent.south = min(extent.south, tile.area.south)
    extent.east = max(extent.east, tile.area.east)
    extent.north = max(extent.north, tile.area.north)
  }

  extent
}

// Returns the squares to split.
pub fn choose_splits(sources: [Tile], bounds: Area, request: Request) -> Set<Area>
    fails OverBudget {
  var splits = Set<Area>(), pending: List<Area> = [bounds]
  while pending.pop() is some(square) {
    if request.is_worth_splitting(sources, square)
        and tracks.is_in_corridor(request.distance_to(square), request.reach) {
      splits.add(square)
      pending.extend(square.quarters())
    }
  }

  needed = chart_file.size_for(splits.size)
  if needed > request.budget { fail OverBudget { needed } }

  splits
}

fn Request.is_worth_splitting(self, sources: [Tile], square: Area) -> Bool {
  square.width() > @detail and survey.has_finer_detail(sources, square)
}

// Returns the distance from the nearest track.
fn Request.distance_to(self, square: Area) -> F64 {
  var nearest = F64.infinity()
  for track in @tracks { nearest = min(nearest, track.distance_to(square)) }
  nearest
}
