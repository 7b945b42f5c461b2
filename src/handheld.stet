// What a device finds in a chart file if it follows FORMATS.md. None of this runs: it's here so
// that the claims can be about the file's bytes. It shares no offsets with the writer, on purpose.
import ./areas { Area }
import ./heights { Feet, Ground }
import ./survey
import ./tile_format
import ./tiles { Tile }

// Looking up any point at all gives an answer, and that answer is safe.
pub spec fn is_safe_everywhere(file: [u8], sources: [Tile]) -> Bool {
  every x: Int, y: Int {
    look_up(file, x, y) is some(ground) and survey.is_safe_at(ground, sources, x, y)
  }
}

// No lookup is lower than a height in this tile's file, or hides one of its holes.
pub spec fn respects_tile(file: [u8], tile_file: [u8]) -> Bool {
  every x: Int, y: Int {
    look_up(file, x, y) is some(ground) and tile_format.is_respected_by(tile_file, ground, x, y)
  }
}

// Returns none if the file is malformed.
pub spec fn look_up(file: [u8], x: Int, y: Int) -> Ground? {
  area = try bounds(file)
  if area.contains(x, y) { descend(file, 0, area, x, y) } else { heights.unmeasured }
}

pub spec fn descend(file: [u8], node: Int, area: Area, x: Int, y: Int) -> Ground? {
  decreases 4 * file.size - node

  if not 0 <= node < 4 * file.size { return none }
  earlier = try splits_before(file, node)
  if not try is_split(file, node) { return block(file, node - earlier) }

  quadrant = quadrant_of(area, x, y)
  next = 1 + 4 * earlier + quadrant
  if next <= node { return none }
  descend(file, next, area.quarter(quadrant), x, y)
}

pub spec fn quadrant_of(area: Area, x: Int, y: Int) -> Int {
  is_east = x >= (Int(area.west) + area.east).floor_div(2)
  is_north = y >= (Int(area.south) + area.north).floor_div(2)
  Int(is_east) + 2 * Int(is_north)
}

pub spec fn bounds(file: [u8]) -> Area? {
  Area {
    west: i32.wrap(try file.le32(4)),
    south: i32.wrap(try file.le32(8)),
    east: i32.wrap(try file.le32(12)),
    north: i32.wrap(try file.le32(16)),
  }
}

pub spec fn is_split(file: [u8], node: Int) -> Bool? {
  has_bit(try file.le32(28 + 8 * (node / 32)), node % 32)
}

pub spec fn splits_before(file: [u8], node: Int) -> Int? {
  before_entry = try file.le32(24 + 8 * (node / 32))
  mask = try file.le32(28 + 8 * (node / 32))
  before_entry + ones_below(mask, node % 32)
}

pub spec fn has_bit(mask: u32, bit: Int) -> Bool { 0 <= bit < 32 and (mask >> bit) & 1 == 1 }

pub spec fn ones_below(mask: u32, bit: Int) -> Int {
  if bit <= 0 { 0 } else { ones_below(mask, bit - 1) + Int(has_bit(mask, bit - 1)) }
}

pub spec fn block(file: [u8], number: Int) -> Ground? {
  entry_count = (try file.le32(20)) / 8 + 1
  unpack(try file.le16(24 + 8 * entry_count + 2 * number))
}

pub spec fn unpack(word: u16) -> Ground? {
  is_incomplete = word >= 32_768
  code = word % 32_768
  if code == 0 {
    Ground { is_incomplete }
  } else {
    Ground { top: try Feet.of(code - 2_001), is_incomplete }
  }
}
