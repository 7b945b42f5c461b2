// Which squares are level. That's judged by the blocks of the finest chart, which is the one that
// an unlimited budget would buy. It's far too large to build, so it's searched.
import ./heights { Feet, Ground }
import ./survey { Site }
import ./tiles { Tile }

pub const max_tolerance = 32_000

// How many feet a block may be above those that it replaces.
pub type Tolerance = Int where 0 <= it <= max_tolerance

// The range of some blocks: what they all have in common, and all of them merged.
pub data Relief { lowest: Ground, highest: Ground }

// Merging this with a relief leaves that as it was. It's level at any tolerance.
pub const no_blocks = Relief {
  lowest: Ground { top: heights.highest_feet, is_incomplete: true },
  highest: Ground {},
}

fn Relief.new(block: Ground) -> Relief { Relief { lowest: block, highest: block } }

pub fn Relief.merged(self, other: Relief) -> Relief {
  Relief { lowest: @lowest.shared_with(other.lowest), highest: @highest.merged(other.highest) }
}

// Returns the least tolerance at which the blocks are level, or none if there's no such tolerance.
pub fn Relief.spread(self) -> Tolerance? {
  // Storing `highest` in place of any of the blocks raises it by no more, and changes nothing else.
  claim every block: Ground {
    if result is some(feet) and block.includes(@lowest) and @highest.includes(block) {
      block.is_incomplete == @highest.is_incomplete and match (block.top, @highest.top) {
        (some(own), some(stored)) => own <= stored <= own + feet
        (none, none) => true
        else => false
      }
    }
  }

  // Some of the blocks are incomplete, and some aren't.
  if @highest.is_incomplete and not @lowest.is_incomplete { return none }

  highest = @highest.top else return 0
  highest - try @lowest.top
}

fn Relief.is_level(self, tolerance: Tolerance) -> Bool {
  @spread() is some(feet) and feet <= tolerance
}

// Whether the finest chart's blocks in one of its squares are level.
pub fn is_level(site: Site, sources: [Tile], detail: Int, tolerance: Tolerance) -> Bool {
  highest = site.ground(sources)

  // Starting from the lowest block that's allowed lets the search skip all the ground above that.
  top = highest.top.map(feet => Feet(max(feet - tolerance, heights.lowest_feet)))
  var relief = Relief { lowest: Ground { ..highest, top }, highest }
  relief.search(site, relief.floor_of(site, sources), sources, detail, tolerance)
  relief.is_level(tolerance)
}

// Adds the finest chart's blocks in one of its squares, but may stop once they're too uneven to be
// level at `most`.
pub fn Relief.add_blocks(edit self, site: Site, sources: [Tile], detail: Int, most: Tolerance) {
  if not @is_level(most) { return }

  self = @merged(Relief(site.ground(sources)))
  @search(site, @floor_of(site, sources), sources, detail, most)
}

// Looks for lower blocks in a square that `highest` already takes in. Its lowest cell won't do in
// place of its lowest block, since a block may take in several cells, or several tiles.
fn Relief.search(
  edit self,
  site: Site,
  floor: Ground,
  sources: [Tile],
  detail: Int,
  most: Tolerance,
) {
  if @is_settled(floor, most) { return }

  if not site.is_split_in_finest(sources, detail) {
    @lowest = @lowest.shared_with(site.ground(sources))
    return
  }

  var quarters = site.quarters(sources).map(part => (part, @floor_of(part, sources)))
  quarters.sort_by(((_, bound)) => bound.top else i16.min_value())

  // The lowest quarter usually settles the other three.
  @search(quarters[0].0, quarters[0].1, sources, detail, most)
  if @is_settled(floor, most) or @is_under_a_tile(site, floor, sources, detail) { return }
  for (part, bound) in quarters[1..] { @search(part, bound, sources, detail, most) }
}

// Whether blocks that are no lower than `floor` can't change the answer.
fn Relief.is_settled(self, floor: Ground, most: Tolerance) -> Bool {
  not @is_level(most) or floor.shared_with(@lowest) == @lowest
}

// No block in the square is lower than this, or better measured. `highest` has to take it in.
fn Relief.floor_of(self, site: Site, sources: [Tile]) -> Ground {
  var floor = Ground {}, lowest_cell = @highest
  for i in site.nearby.value {
    tile = sources[i]
    lowest = tile.lowest_in(site.area)
    lowest_cell = lowest_cell.shared_with(lowest)
    if tile.area.encloses(site.area) { floor = floor.merged(lowest) }
  }

  // Where there's no gap between the tiles, every block has a cell of one of them.
  if @highest.is_incomplete { floor } else { floor.merged(lowest_cell) }
}

// Whether one tile keeps all the square's blocks from being below `lowest`. Flat, rough ground has
// low cells everywhere, and this saves following each down to a block that has a higher one too.
fn Relief.is_under_a_tile(self, site: Site, floor: Ground, sources: [Tile], detail: Int) -> Bool {
  if @lowest.is_incomplete and not floor.is_incomplete { return false }
  feet = @lowest.top else return false

  // No block is narrower than this.
  var width = site.area.width()
  for i in site.nearby.value {
    while width > max(sources[i].spacing, detail) { width /= 2 }
  }

  // A cell that's twice that wide has a part to itself, so a look at the parts would only be slow.
  site.nearby.any(i => {
    tile = sources[i]
    tile.area.encloses(site.area)
      and tile.spacing < 2 * width
      and tile.reaches_in_each(site.area, width, feet)
  })
}
