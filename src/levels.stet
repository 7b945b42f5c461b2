// Which squares are level. That's judged by the blocks of the finest chart, which is the one that
// an unlimited budget would buy. It's far too large to build, so it's searched.
import arrays
import ./heights { Feet, Ground }
import ./survey { Site }
import ./tiles { Tile }

pub const max_tolerance = 32_000

// How many feet a block may be above those that it replaces.
pub type Tolerance = Int where 0 <= it <= max_tolerance

// The range of some blocks: what they all have in common, and all of them merged.
pub data Relief { lowest: Ground, highest: Ground }

// Merging this with a relief leaves that as it was.
pub const no_blocks = Relief {
  lowest: Ground { top: heights.highest_feet, is_incomplete: true },
  highest: Ground {},
}

fn Relief.new(block: Ground) -> Relief { Relief { lowest: block, highest: block } }

pub fn Relief.merged(self, other: Relief) -> Relief {
  Relief { lowest: @lowest.shared_with(other.lowest), highest: @highest.merged(other.highest) }
}

// Returns the least tolerance at which the blocks are level, or none if there's no such tolerance.
pub fn Relief.spread(self) -> Tolerance? {
  if @lowest.is_incomplete != @highest.is_incomplete { return none }
  highest = @highest.top else return 0
  highest - try @lowest.top
}

fn Relief.is_level(self, tolerance: Tolerance) -> Bool {
  @spread() is some(feet) and feet <= tolerance
}

// Whether the finest chart's blocks in one of its squares are level.
pub fn is_level(site: Site, sources: [Tile], detail: Int, tolerance: Tolerance) -> Bool {
  square = Outline(site, sources, detail)

  // Starting from the lowest block that's allowed lets the search skip all the ground above that.
  top = square.ground.top.map(feet => Feet(max(feet - tolerance, heights.lowest_feet)))
  var relief = Relief { lowest: Ground { ..square.ground, top }, highest: square.ground }
  relief.search(square, sources, detail, tolerance)
  relief.is_level(tolerance)
}

// Adds the finest chart's blocks in one of its squares, but may stop once they're too uneven to be
// level at `most`.
pub fn Relief.add_blocks(edit self, site: Site, sources: [Tile], detail: Int, most: Tolerance) {
  if self == no_blocks or @is_level(most) {
    @search(Outline(site, sources, detail), sources, detail, most)
  }
}

fn Relief.search(edit self, square: Outline, sources: [Tile], detail: Int, most: Tolerance) {
  self = @merged(Relief(square.ground))
  is_settled = square.floor.shared_with(@lowest) == @lowest
  if is_settled or not @is_level(most) { return }

  // The lowest quarter usually settles the other three.
  var quarters = arrays.map(square.site.quarters(sources), site => Outline(site, sources, detail))
  quarters.sort_by(quarter => quarter.floor.top else i16.min_value())
  for quarter in quarters { @search(quarter, sources, detail, most) }
}

// What a pass over its cells says about a square of the finest chart. Its lowest cell can't stand
// in for its lowest block, since a block may take in several cells, or several tiles.
data Outline {
  site: Site,
  ground: Ground,
  floor: Ground,  // none of its blocks is lower than this, or better measured
}

fn Outline.new(site: Site, sources: [Tile], detail: Int) -> Outline {
  ground = survey.ground_in(site.tiles(sources), site.area)
  if not site.is_split_in_finest(sources, detail) { return Outline { site, ground, floor: ground } }

  var floor = Ground {}, lowest_cell = ground
  for tile in site.tiles(sources) {
    if not tile.area.overlaps(site.area) { continue }
    lowest = tile.lowest_in(site.area)
    lowest_cell = lowest_cell.shared_with(lowest)
    if tile.area.encloses(site.area) { floor = floor.merged(lowest) }
  }

  // Where there's no gap between the tiles, every block has a cell of one of them.
  if not ground.is_incomplete { floor = floor.merged(lowest_cell) }
  Outline { site, ground, floor }
}
