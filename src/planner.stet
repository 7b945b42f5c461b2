// Decides where a chart gets detail. It chooses only the squares, and never their heights.
import ./areas { Area }
import ./bundles { Bundle }
import ./chart_file
import ./corridors { Corridors }
import ./levels { Tolerance }
import ./survey { Site }
import ./tiles { Tile }
import ./tracks { Point, Track }

pub data Request {
  tracks: List<Track>,
  reach: F64,                    // how far the corridor extends from each track, in meters
  detail: Int,                   // a block that's no wider than this many meters is fine enough
  budget: Int,                   // in bytes
  tolerance: Tolerance? = none,  // what the pilot allows: with one, no level square is split
  should_fit: Bool = false,      // use the least tolerance that fits, up to any that's allowed
  strips: List<Point> = [],      // within `reach` of these, the tolerance is 0
}

// The smallest file that has the detail asked for in the corridors is larger than the budget.
pub data OverBudget { needed: Int }

// Returns the tile whose cells are the smallest blocks: the finest that isn't distant, or the
// finest of all if they all are.
pub fn grid_tile(sources: [Tile], request: Request) -> read Tile {
  require not sources.is_empty(), not request.tracks.is_empty()

  // A block that's as wide as the widest cell can't reach across this margin, even on its diagonal.
  margin = 2 * (sources.map(tile => tile.spacing).max() else never)
  limit = request.reach + F64(margin)
  legs = Bundle(request.tracks)
  sources.min_by(tile => {
    is_distant = legs.is_beyond(tile.area, limit)

    // The position breaks ties, so that the order of the tiles doesn't matter.
    (is_distant, tile.spacing, tile.area.west, tile.area.south)
  }) else never
}

// Returns a square around all the tiles. Halving it again and again arrives at the very cells of
// `grid`, so that those needn't be blurred.
pub fn bounds_around(sources: [Tile], grid: Tile) -> Area {
  require not sources.is_empty()
  claim every tile in sources { result.encloses(tile.area) }

  extent = extent_of(sources)
  west = extent.west - (Int(extent.west) - grid.area.west).floor_mod(grid.spacing)
  south = extent.south - (Int(extent.south) - grid.area.south).floor_mod(grid.spacing)

  var side: Int = grid.spacing
  while west + side < extent.east or south + side < extent.north { side *= 2 }
  Area { west: i32(west), south: i32(south), east: i32(west + side), north: i32(south + side) }
}

fn extent_of(sources: [Tile]) -> Area {
  require not sources.is_empty()
  claim every tile in sources { result.encloses(tile.area) }

  var extent = sources[0].area
  for tile in sources {
    extent.west = min(extent.west, tile.area.west)
    extent.south = min(extent.south, tile.area.south)
    extent.east = max(extent.east, tile.area.east)
    extent.north = max(extent.north, tile.area.north)
  }

  extent
}

// Returns the squares to split: all that have detail to show in a corridor, and then as many others
// as the budget has room for.
pub fn choose_splits(
  sources: [Tile],
  bounds: Area,
  corridors: Corridors,
  tolerance: Tolerance?,
  budget: Int,
) -> Set<Area> fails OverBudget {
  claim if succeeds { chart_file.size_for(result.size) <= budget }

  var splits = Set<Area>(), queue = Queue {}
  queue.offer(Site(sources, bounds), sources, corridors, tolerance)
  while queue.in_corridor.pop() is some(site) {
    splits.add(site.area)
    for quarter in site.quarters(sources) { queue.offer(quarter, sources, corridors, tolerance) }
  }

  needed = chart_file.size_for(splits.size)
  if needed > budget { fail OverBudget { needed } }

  while chart_file.size_for(splits.size + 1) <= budget {
    Outlying { site, .. } = queue.outlying.pop(is_more_urgent) else break
    splits.add(site.area)
    for quarter in site.quarters(sources) { queue.offer(quarter, sources, corridors, tolerance) }
  }

  splits
}

// The squares that are worth splitting, and haven't been split yet.
type Queue { in_corridor: List<Site> = [], outlying: Heap<Outlying> = Heap() }

// `remoteness` is how many of its own widths the square is from a corridor. Splitting the least
// remote first makes blocks grow in proportion to their distance.
data Outlying { site: Site, remoteness: F64 }

fn is_more_urgent(a: Outlying, b: Outlying) -> Bool { a.remoteness < b.remoteness }

fn Queue.offer(
  edit self,
  site: Site,
  sources: [Tile],
  corridors: Corridors,
  tolerance: Tolerance?,
) {
  match corridors.split_for(site, sources, tolerance) {
    :not_useful => {}
    :required => @in_corridor.push(site)
    :optional(gap) => {
      @outlying.push(Outlying { site, remoteness: gap / F64(site.area.width()) }, is_more_urgent)
    }
  }
}
